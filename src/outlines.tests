// Draws manuals whose items and boxes are known by how they were written, and not by parsing them.
// They're made of few sentences, so the insides of different items and boxes often match.
import random { Rng }
import ./corpus { Document }
import ./samples

// `blocks` has where each outermost block starts and ends in `text`.
pub data Outline { text: Text, blocks: List<(Size, Size)> }

const sentences: List<Text> = [
  "Isolate the drive before you open the cabinet, and lock the switch.",
  `Replace any bolt of the {{model:EX-200}} that shows rust or a crack.`,
  "1.5 mm is the most that the lining of the brake may have worn.",
]

const markers: List<Text> =
  "- * + • 1. 2) 10. 123) a) Z) b. A. (z) (C) 2.1. 10.2.33.".words().map(word => "{word}")

const margins: List<Text> = ["", "", " ", "   ", "\t"]
const indents: List<Text> = [" ", "  ", "   ", "    ", "\t", " \t", "\t\t"]
const blank_lines: List<Text> = ["", "", " ", "\t", "      ", "\u{c}"]
const deepest = 2

type Shape = paragraph | heading | item | box | listing

fn pick(edit rng: Rng, choices: [Text]) -> Text { choices[rng.below(choices.size)] }

// Returns the lines of a block whose first line begins with `margin`.
fn block(edit rng: Rng, shape: Shape, margin: Str, depth: Int) -> List<Text> {
  sentence = pick(edit rng, sentences)
  match shape {
    :paragraph => [margin + sentence] + wrapped_lines(edit rng)
    :heading => ["{margin}## {sentence}"]
    :item => item(edit rng, margin, depth)
    :box => box(edit rng, margin, depth)
    :listing => listing(edit rng, margin)
  }
}

fn inner_block(edit rng: Rng, margin: Str, depth: Int) -> List<Text> {
  shape = if depth == deepest { Shape.paragraph } else { Shape.all[rng.below(Shape.all.size)] }
  List.filled_by(rng.below(3), _ => pick(edit rng, blank_lines))
    + block(edit rng, shape, margin, depth + 1)
}

fn wrapped_lines(edit rng: Rng) -> List<Text> {
  List.filled_by(rng.below(2), _ => pick(edit rng, margins) + pick(edit rng, sentences))
}

fn item(edit rng: Rng, margin: Str, depth: Int) -> List<Text> {
  marker = margin + pick(edit rng, markers)
  opening = marker + pick(edit rng, [" ", "  ", "\t"])
  var lines: List<Text> = match rng.below(6) {
    0 => [marker]
    1 => box(edit rng, opening, depth)
    2 => listing(edit rng, opening)
    else => [opening + pick(edit rng, sentences)]
  }

  lines.append(wrapped_lines(edit rng))
  for _ in 0..rng.below(3) {
    page_break = if rng.below(8) == 0 { "\u{c}" } else { "" }
    indent = page_break + margin + pick(edit rng, indents)
    lines.append(inner_block(edit rng, indent, depth))
  }

  lines
}

// What's inside a box or a listing needn't be indented, even if that's in an item.
fn box(edit rng: Rng, opening: Str, depth: Int) -> List<Text> {
  var lines = List<Text>()
  lines.push(opening + pick(edit rng, ["::: warning", ":::caution", ":::: note Read this"]))
  for _ in 0..rng.below(3) {
    margin = pick(edit rng, margins)
    lines.append(inner_block(edit rng, margin, depth))
  }

  lines.push(pick(edit rng, margins) + pick(edit rng, [":::", "::::", "::: "]))
  lines
}

fn listing(edit rng: Rng, opening: Str) -> List<Text> {
  fence = pick(edit rng, ["```", "````", "~~~"])
  contents: List<Text> = ["", ":::", "::: warning", "- a", fence[1..], "{fence} a", sentences[0]]
  [opening + fence + pick(edit rng, ["", " text"])]
    + List.filled_by(rng.below(4), _ => pick(edit rng, contents))
    + [pick(edit rng, margins) + fence]
}

// Returns manuals that take their blocks from one small stock. A copy often has one of its
// sentences reworded, so that a fragment would gain by taking only the rest.
pub fn draw(seed: u64) -> List<Outline> {
  var rng = random.new(seed)
  margin = pick(edit rng, margins)
  endings: List<Text> = match rng.below(3) {
    0 => ["\n"]
    1 => ["\r\n"]
    else => ["\n", "\r\n"]
  }

  stock = [Shape.item, :item, :item, :box, :box, :paragraph, :heading, :listing].map(shape => {
    lines = block(edit rng, shape, margin, 0)
    (shape, lines[0] + lines[1..].map(line => pick(edit rng, endings) + line).join(""))
  })

  List.filled_by(3, _ => {
    var text = pick(edit rng, ["", "\u{feff}", "\n"]), blocks = List<(Size, Size)>()
    for at in 0..rng.below(8) {
      (shape, original) = stock[rng.below(stock.size)]
      written = original.replace(pick(edit rng, ["drive", "bolt", "brake", "rope"]), "car {at}")
      if at > 0 { text.add(pick(edit rng, endings)) }

      // With no blank line above it, a paragraph would be more of the block before.
      if shape is :paragraph or rng.below(2) == 0 { text.add(pick(edit rng, endings)) }
      blocks.push((text.size, text.size + written.size))
      text.add(written)
    }

    if rng.below(2) == 0 { text.add(pick(edit rng, endings)) }
    Outline { text, blocks }
  })
}

// Returns the manuals that `draw` makes from this seed, named a.md, b.md and c.md.
pub fn draw_documents(seed: u64) -> List<Document> {
  drawn = draw(seed)
  samples.manuals(drawn.map(outline => outline.text[..]))
}
