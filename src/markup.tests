import ./outlines

fn outline(text: Str) -> Text {
  parse(text).map(block => "{block.kind.name} {block.first_line}-{block.last_line}").join(", ")
}

test outline {
  ""                                         => ""
  " \n\t\n"                                  => ""
  "# Title\nOne\ntwo\n\n\nThree"             => "heading 1-1, paragraph 2-3, paragraph 6-6"
  "Steps:\n1. a\n2) b\n-"                    => "paragraph 1-1, item 2-2, item 3-3, item 4-4"
  "-5 V\n1.5 mm\n*bold*\n#7"                 => "paragraph 1-4"
  "- a\nwrapped\n\n  more\n  - b\n\nAfter"   => "item 1-5, paragraph 7-7"
  "  - a\n  - b\n\n\tmore"                   => "item 1-1, item 2-4"
  "   - a\n\n\tmore\n\n    - b"              => "item 1-5"
  "    - a\n\n  \tAfter"                     => "item 1-1, paragraph 3-3"
  "- a\n\n\u{c}  more\n\u{c}- b"             => "item 1-3, item 4-4"
  "- a\n  ::: warning\nx\n\ny\n:::\n- b"     => "item 1-6, item 7-7"
  "- ::: warning\n\nx\n  :::\n- b"           => "item 1-4, item 5-5"
  "a\n::: warning\n\n- b\n\n:::\nc"          => "paragraph 1-1, box 2-6, paragraph 7-7"
  "::: warning\n::: note\n:::\n\nx\n:::"     => "box 1-6"
  "::: warning\n```\n:::\n```\n:::"          => "box 1-5"
  "````\n```\n\n~~~~\n````\n```x``` is code" => "listing 1-5, paragraph 6-6"
  "\u{feff}- a\r\n\r\n::: warning\r\n:::\r"  => "item 1-1, box 3-4"
}

fn holds_indented_text(word: Str) -> Bool { outline("{word} Open.\n\n    Wait.") == "item 1-3" }

test "a bullet, a letter or a dotted number is a marker" {
  expect holds_indented_text(each("•", "a)", "z.", "(a)", "A)", "Z.", "(Z)", "2.1.", "12.0.345."))
}

test "a word that only looks like a marker starts no item" {
  words = `2.1 (3) iv. Step !!! ab) (a (a). a (ab) () é) [) @. a.b. 2.a. 2.1) 2..1. .1. . ) •• ◦ •a`
  for word in words.words() { expect (word, holds_indented_text(word)) == (word, false) }
}

test "a no-break space is no indent, and doesn't end a marker" {
  expect outline("a) Open.\n\n\u{a0}\u{a0}Wait.") == "item 1-1, paragraph 3-3"
  expect outline("•\u{a0}Open.\n\n  Wait.") == "paragraph 1-1, paragraph 3-3"
}

test "a block leaves out the byte-order mark and its last line ending" {
  text = "\u{feff}é\r\nb \r\n\r\n  c\r"
  expect parse(text).map(block => text[block.start..block.end]) == ["é\r\nb ", "  c\r"]
}

fn heading_lines(text: Str) -> List<Int> {
  parse(text).filter(block => block.kind is :heading).map(block => block.first_line)
}

test heading_lines {
  "# Care\n## Pit\nSweep.\n#######\tTest"     => [1, 2, 4]
  "\u{feff}# Care\r\n\r\n\u{c}  # Pit\r\n"    => [1, 3]
  "#5 bolts\n#\n## \n- # Pit\nSee # 2"        => []
  "- a\n\n  # Pit\n::: warning\n# Pit\n:::"   => []
  "```\n# a\n```\n# Pit\n- ~~~\n  # b\n  ~~~" => [4]
  "::: note\n```\n# a\n```\n# Pit\n:::"       => []
}

test "boxes and listings have to be balanced" {
  expect parse("a\n::: warning\nb") fails Invalid { line: 2, problem: :unclosed_box }
  expect parse("a\n\n:::\nb") fails Invalid { line: 3, problem: :unopened_box }
  expect parse("~~~\n```") fails Invalid { line: 1, problem: :unclosed_listing }
}

table Part | text: Str {
  prose    | "Some text."
  steps    | "- one\n- two"
  heading  | "# Inside"
  box      | "::: note\n\nNested.\n\n:::"
  listing  | "```\n:::\n\n```"
}

type Container = item(List<Part>) | box(List<Part>)

fn written(container: Container) -> Text {
  match container {
    :item(parts) => "1. Step" + parts.map(p => "\n\n{p.text}".replace("\n", "\n   ")).join("")
    :box(parts) => "::: warning" + parts.map(p => "\n\n{p.text}").join("") + "\n:::"
  }
}

test "an item or a box is one block, whatever it holds" (
  containers: List<Container>,
  is_spaced: Bool,
) {
  pieces = containers.map(container => written(container))
  text = pieces.join(if is_spaced { "\n\n" } else { "\n" })
  expect parse(text).map(block => "{text[block.start..block.end]}") == pieces
}

test "blocks are found whatever their markers, indents and line endings" (seed: u64) {
  for drawn in outlines.draw(seed) {
    expect parse(drawn.text).map(block => (block.start, block.end)) == drawn.blocks
  }
}
