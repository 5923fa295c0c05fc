// Draws manuals of blocks that are worded much alike, and reads near-matches.txt as an editor
// would.
import random { Rng }

// `wording` is the block's text with its values left out, and `place` is its file and lines.
// `words` has the name of each value, and `read_words` its text.
data Block { words: List<Text>, read_words: List<Text>, wording: Text, place: Text }

pub data Drawn { manuals: List<(Text, Text)>, blocks: List<Block> }

const vocabulary: List<Text> = ["brake", "door", "counterweight", "handrail", "model", "warning"]

// Returns a block's words and its wording. "model" is written as a marked value.
fn draw_wording(edit rng: Rng) -> (List<Text>, Text) {
  words = List.filled_by(1 + rng.below(6), _ => vocabulary[rng.below(vocabulary.size)])
  sentence = words.join([" ", ", ", "\n"][rng.below(3)]).replace("model", `{{model}}`)
  match rng.below(4) {
    0 => (words, "- {sentence}")
    1 => (words + ["warning"], "::: warning\n{sentence}\n\n:::")
    2 => (words, sentence.replace("brake", "BRAKE") + "!")
    else => (words, sentence)
  }
}

// Returns the wording with a value in each mark, and its words as they then read.
fn draw_values(edit rng: Rng, words: [Text], wording: Str) -> (Text, List<Text>) {
  var text = "", read_words = words.filter(word => word != "model")
  for at, part in wording.split_text("}}").list() {
    if at > 0 {
      value = List.filled_by(rng.below(4), _ => vocabulary[rng.below(vocabulary.size)])
      text.add(":{value.join(" ")}}}")
      read_words.extend(value)
    }

    text.add(part)
  }

  (text, read_words)
}

// Wordings recur, so that they have many places, and some of them go into fragments.
pub fn draw(seed: u64) -> Drawn {
  var rng = random.new(seed), drawn = Drawn { manuals: [], blocks: [] }
  stock = List.filled_by(1 + rng.below(10), _ => draw_wording(edit rng))
  for name in ["a.md", "de/b.md", "c.txt"] {
    var text = ""
    for _ in 0..rng.below(12) {
      (words, wording) = stock[rng.below(stock.size)]
      first = text.count("\n") + 1
      last = first + wording.count("\n")
      place = if first == last { "{name}:{first}" } else { "{name}:{first}-{last}" }
      (written, read_words) = draw_values(edit rng, words, wording)
      drawn.blocks.push(Block { words, read_words, wording, place })
      text.add(written + "\n".repeat(2 + rng.below(2)))
    }

    drawn.manuals.push((name, text))
  }

  drawn
}

fn share_enough(one: [Text], other: [Text], similarity: Int) -> Bool {
  shared = vocabulary.sum(word => min(one.count(w => w == word), other.count(w => w == word)))
  shared > 0 and shared * 100 >= max(one.size, other.size) * similarity
}

fn is_near(one: Block, other: Block, similarity: Int) -> Bool {
  one.wording != other.wording
    and (share_enough(one.words, other.words, similarity)
      or share_enough(one.read_words, other.read_words, similarity))
}

// Returns the text that's left once the changes that it shows are made.
fn with_changes_made(shown: Str) -> Text {
  kept = shown.split_text("[-").map(part => part.cut_text("-]").1 else part)
  kept.join("").replace(`{+`, "").replace("+}", "").replace(`\n`, "\n")
}

// Returns the group and the wording under which each place is listed.
fn listed_places(report: Str) -> Map<Text, (Int, Text)> {
  var listed = Map<Text, (Int, Text)>(), group = 0, shown = List<Str>()
  for line in report.lines() {
    if line.starts_with("Near match") { group += 1 }
    if line.starts_with("  Wording") { shown.clear() }
    if line.strip_prefix("    |") is some(text) { shown.push(text.trim_prefix(" ")) }
    places = line.strip_prefix("    at ") else continue
    for place in places.split_text(", ") {
      expect not listed.has(place)
      listed[place] = (group, with_changes_made(shown.join("\n")))
    }
  }

  listed
}

// Returns the number of places that are listed.
pub fn expect_every_near_block(report: Str, drawn: Drawn, similarity: Int) -> Int {
  listed = listed_places(report)
  var near_blocks = 0
  for block in drawn.blocks {
    copies = drawn.blocks.filter(other => other.wording == block.wording)
    others = drawn.blocks.filter(other => copies.any(own => is_near(own, other, similarity)))
    if others.is_empty() { continue }
    near_blocks += 1
    (group, wording) = listed.get(block.place) else panic("{block.place} isn't listed")
    expect wording == block.wording
    expect others.all(other => listed.get(other.place) == (group, other.wording))
  }

  expect listed.size == near_blocks
  near_blocks
}
