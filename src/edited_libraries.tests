// Draws libraries as editors might leave them. A fragment is any lines of a manual, even from the
// middle of a block, with some of its values made into parameters.
import random { Rng }
import ./corpus { Document }
import ./layout { Library }
import ./markup
import ./outlines
import ./samples

// `reference` stands for the bytes at `start..end` of a whole manual.
pub data Cut { manual: Size, start: Size, end: Size, name: Text, reference: Text }

// The last manual is the one to add, so it has no cuts and isn't in the library.
pub data Drawn { whole: List<Document>, files: Map<Text, Text>, cuts: List<Cut> }

pub fn Drawn.library(self) -> Library {
  Library { manuals: copy @cut_manuals()[..@whole.size - 1], files: @files }
}

pub fn Drawn.cut_manuals(self) -> List<Document> {
  var manuals = copy @whole
  for cut in @cuts.sorted_by(cut => -cut.start) {
    text = manuals[cut.manual].text
    manuals[cut.manual].text = text[..cut.start] + cut.reference + text[cut.end..]
  }

  manuals
}

pub fn Drawn.is_free(self, manual: Size, start: Size, end: Size) -> Bool {
  @cuts.all(cut => cut.manual != manual or cut.end < start or end < cut.start)
}

// Returns what's inside each pair of double braces. Drawn texts have no other braces.
pub fn marks_of(text: Str) -> List<Text> {
  text.split_text("\{\{").list()[1..].map(part => "{part.cut('}').0}")
}

pub fn with_marks(text: Str, insides: [Text]) -> Text {
  var written = ""
  for at, part in text.split_text("\{\{").list() {
    written.add(if at == 0 { "{part}" } else { "\{\{{insides[at - 1]}}{part.cut('}').1 else ""}" })
  }

  written
}

pub fn name_of(inside: Str) -> Text { "{inside.cut(':').0.cut('#').0}" }

// Returns the label of the parameter at this index, among parameters with these names.
pub fn label_of(names: [Text], at: Size) -> Text {
  number = names[..at + 1].count(name => name == names[at])
  if number == 1 { names[at] } else { "{names[at]}#{number}" }
}

pub fn reference_to(name: Str, values: [Text]) -> Text {
  "@fragment {name}" + values.map(value => " \{\{{value}}}").join("")
}

fn draw_manuals(edit rng: Rng, seed: u64) -> List<Document> {
  var texts = if rng.below(2) == 0 {
    outlines.draw(seed).map(outline => outline.text.replace("}}", "}} or \{\{model:EX-200}}"))
  } else {
    samples.copied_manuals(seed).map(blocks => samples.written(blocks))
  }

  texts.push(texts[rng.below(texts.size)])
  texts = texts.map(text => {
    with_marks(text, marks_of(text).map(value => {
      if rng.below(4) == 0 { "{name_of(value)}:{rng.below(2)}" } else { value }
    }))
  })

  samples.manuals(texts.map(text => text[..]))
}

// Returns a fragment's body, and the values that give this passage back.
fn draw_body(edit rng: Rng, passage: Str) -> (Text, List<Text>) {
  var passed = List<Text>(), sources = List<Size?>()
  for value in marks_of(passage) {
    if rng.below(3) == 0 {
      sources.push(none)
    } else if passed.find(value) is some(earlier) and rng.below(4) > 0 {
      sources.push(earlier)
    } else {
      // A parameter's number needn't follow its place in the fragment.
      at = if rng.below(4) == 0 { 0 } else { passed.size }
      passed.insert(at, value)
      sources =
        sources.map(source => source.map(index => Size(if at == 0 { index + 1 } else { index })))
      sources.push(at)
    }
  }

  names = passed.map(value => name_of(value))
  var insides = marks_of(passage)
  for place, source in sources {
    if source is some(index) { insides[place] = label_of(names, index) }
  }

  (with_marks(passage, insides), passed)
}

pub fn draw(seed: u64) -> Drawn {
  var rng = random.new(seed)
  var drawn = Drawn { whole: draw_manuals(edit rng, seed), files: Map(), cuts: [] }
  for name in ["brake", "0002", "12", "Z_1", "0001", "door-3"] {
    manual = rng.below(drawn.whole.size - 1)
    text = drawn.whole[manual].text
    spans = if rng.below(3) == 0 {
      markup.lines(text).map(line => (line.start, line.end))
    } else {
      markup.parse(text).map(block => (block.start, block.end))
    }

    if spans.is_empty() { continue }
    first = rng.below(spans.size)
    (start, end) = (spans[first].0, spans[min(first + rng.below(3), spans.size - 1)].1)
    (body, values) = draw_body(edit rng, text[start..end])
    drawn.files[name] = ["", "\u{feff}"][rng.below(2)] + body + ["", "\n", "\r\n"][rng.below(3)]
    if body.ends_with("\n") { drawn.files[name] = body + "\n" }

    // Otherwise the fragment is left unused.
    if is_sound(text[start..end]) and drawn.is_free(manual, start, end) and rng.below(4) > 0 {
      reference = reference_to(name, values) + ["", " "][rng.below(2)]
      drawn.cuts.push(Cut { manual, start, end, name, reference })
    }
  }

  drawn
}

fn is_sound(passage: Str) -> Bool {
  markup.check(passage) catch _ { return false }
  true
}
