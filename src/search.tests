import random
import ./samples { Block, manuals }

// Shows each chosen passage as its length and the positions of its copies.
fn chosen(texts: [Str], min_saving: Int = 1) -> List<Text> {
  documents = manuals(texts)
  choose_from(documents, min_saving).map(passage => "{passage.length} at {passage.starts}")
}

fn choose_from(documents: [corpus.Document], min_saving: Int) -> List<Passage> {
  source = corpus.read(documents)
  choose(source, List.filled(source.entries.size, false), min_saving)
}

const a = "- Isolate the drive before you open the cabinet.\n"
const b = "- Measure the gap between the brake and its drum.\n"
const c = "- Record the result in the log book of the lift.\n"

test "the passage that saves the most goes first, and takes its blocks from the others" {
  expect chosen([a + b + c, a + b + c, a + b]) == ["2 at [0, 3, 6]", "1 at [2, 5]"]
  expect chosen([a + b + c, a + b + c, b]) == ["3 at [0, 3]"]
}

test "a passage doesn't overlap itself, or run from one manual into the next" {
  expect chosen([a + b + a + b + a]) == ["2 at [0, 2]"]
  expect chosen([a, b, a, b]) == ["1 at [1, 3]", "1 at [0, 2]"]
}

test "the blank lines inside a passage have to match" {
  expect chosen([a + b, a + "\n" + b]) == ["1 at [1, 3]", "1 at [0, 2]"]
}

test "a passage has to save enough" {
  expect chosen(["# Brakes", "# Brakes"]).is_empty()
  expect chosen([a, a], 19) == ["1 at [0, 1]"]
  expect chosen([a, a], 20).is_empty()
}

test "a passage leaves out a table whose labels would cost more than it saves" {
  texts = ["1", "2"].map(model => {
    rows = List.filled_by(60, row => "| M | \{\{mm:{model}{row}}} |\n")
    "{rows.join("")}\n{a}{b}"
  })

  expect chosen([texts[0], texts[1]]) == ["2 at [1, 4]"]
}

// The model tries every run of blocks in every round, and writes each one out to see what it saves.
data Placed { manual: Int, block: Block, is_free: Bool = true }

fn is_copy(placed: [Placed], first: Int, other: Int, length: Int) -> Bool {
  if other + length > placed.size { return false }
  for offset in 0..length {
    (one, two) = (placed[first + offset], placed[other + offset])
    if not two.is_free or two.manual != placed[other].manual { return false }
    if one.block.kind != two.block.kind or one.block.pattern() != two.block.pattern() {
      return false
    }

    if offset > 0 and one.block.gap() != two.block.gap() { return false }
  }

  true
}

// As NOTES.md says, it leaves out a label's #2 after its first use, and the file's final CR.
fn model_saving(placed: [Placed], passage: Passage) -> Int {
  copies = passage.starts.map(at => placed[at..at + passage.length].map(each_one => each_one.block))
  var fragment = "", passed = Set<List<Text>>()
  var references: List<Text> = List.filled(copies.size, "@fragment 0000")
  for offset, block in copies[0] {
    if offset > 0 { fragment.add(block.gap()) }
    var text = block.pattern()
    for mark in [`{{model:@}}`, `{{part:@}}`, `{{model:%}}`, `{{drawing:%}}`] {
      if not text.contains(mark) { continue }
      values = copies.map(blocks => blocks[offset].filled(mark))
      if values.all(value => value == values[0]) { continue }
      name = mark.cut(':').0
      number = passed.keys().count(other => other[0].starts_with(name)) + 1
      label = if passed.has(values) or number == 1 { "{name}" } else { "{name}#{number}" }
      text = text.replace(mark, label + "}}")
      if passed.has(values) { continue }
      passed.add(values)
      for at, value in values { references[at] += " {value}" }
    }

    fragment.add(block.filled(text))
  }

  before = copies.sum(blocks => samples.written(blocks).size)
  before - "{fragment}\n".size - references.sum(reference => reference.size)
}

fn model_best(placed: [Placed], min_saving: Int) -> Passage? {
  var best: Passage? = none, to_beat = min_saving - 1
  for first in 0..placed.size {
    for length in reverse 1..placed.size {
      if not is_copy(placed, first, first, length) { continue }
      var starts = List<Size>(), free_from = 0
      for other in 0..placed.size {
        if other >= free_from and is_copy(placed, first, other, length) {
          starts.push(other)
          free_from = other + length
        }
      }

      passage = Passage { starts, length }
      if starts.size >= 2 and starts[0] == first and model_saving(placed, passage) > to_beat {
        to_beat = model_saving(placed, passage)
        best = passage
      }
    }
  }

  best
}

fn model(made: [List<Block>], min_saving: Int, is_taken: [Bool] = []) -> List<Passage> {
  var placed = List<Placed>(), passages = List<Passage>()
  for manual, blocks in made { placed.append(blocks.map(block => Placed { manual, block })) }
  for at, taken in is_taken { placed[at].is_free = not taken }
  while model_best(placed, min_saving) is some(passage) {
    for start in passage.starts {
      for at in start..start + passage.length { placed[at].is_free = false }
    }

    passages.push(passage)
  }

  passages
}

fn expect_same_as_model(seed: u64, min_saving: Int) {
  made = samples.copied_manuals(seed)
  documents = samples.documents_of(made)
  expect choose_from(documents, min_saving) == model(made, min_saving)
}

test "the choice is the same as trying every run in every round" (seed: u64, extra: u8) {
  expect_same_as_model(seed, 1 + Int(extra))
}

test "the choice is the model's when any saving will do" {
  set_time_limit(120s)
  for seed in 0..2000 { expect_same_as_model(u64(seed), 1) }
}

test "the choice is the model's when some blocks are taken from the start" {
  set_time_limit(120s)
  for seed in 0..1000 {
    made = samples.copied_manuals(u64(seed))
    documents = samples.documents_of(made)
    source = corpus.read(documents)
    var rng = random.new(u64(seed))
    is_taken = source.entries.map(_ => rng.below(5) == 0)
    expect choose(source, is_taken, 1) == model(made, 1, is_taken)
  }
}
