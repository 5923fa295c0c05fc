import random
import ./markup
import ./outlines
import ./plain_marks
import ./samples { manuals }

fn extracted(documents: [Document], min_saving: Int = 1, by_section: Bool = false) -> Extraction {
  var source = corpus.read(documents)
  extract(edit source, min_saving, by_section)
}

fn expect_round_trip(documents: [Document], source: Corpus, by_section: Bool = false) {
  extraction = extracted(documents, 1, by_section)
  expect expand(layout.library_in(checked_files(extraction.library, [], documents))) == documents
  for fragment in extraction.shared {
    // With the values left out, every copy reads exactly as the fragment does.
    for start in fragment.passage.starts {
      passage = source.text_of(start, fragment.passage.length)
      expect without_values(fragments.file_of(passage)) == without_values(fragment.file)
    }
  }
}

// Shows a value, and a parameter that stands for one, by just its name.
fn without_values(text: Str) -> Text {
  wording = plain_marks.wording(text) else panic("a value was left open")
  parts = wording.split_text("<?").list()
  parts[0]
    + parts[1..]
      .map(part => {
        (label, rest) = part.cut('>')
        "<{label.cut('#').0}>{rest else ""}"
      })
      .join("")
}

test "copied manuals come back exactly" (seed: u64) {
  documents = samples.documents_of(samples.copied_manuals(seed))
  expect_round_trip(documents, corpus.read(documents), by_section: each(false, true))
}

// An @ stands for a value, which differs from one manual to the next.
table Piece   | text: Str {
  sentence    | "Isolate the drive before you open the cabinet, and lock the switch."
  value       | `{{nm:@}}`
  other_value | `{{nm:@@} é{}}`
  same_value  | `{{nm:}}`
  open_value  | `{{nm:`
  parameter   | `{{nm}`
  open_brace  | `{`
  close_brace | `}`
  number      | "#2"
  newline     | "\n"
  blank_line  | "\n\n"
  carriage    | "\r"
  space       | " "
  item        | "\n- "
  box         | "\n::: warning\n\n:::\n"
  order_mark  | "\u{feff}"
  keyword     | "@fragment"
  capitals    | "@FragmenT"
}

// The pieces make no box or listing that's left open, so these are the only reasons to refuse one.
fn has_mistake(text: Str) -> Bool {
  wording = plain_marks.wording(text) else return true
  wording.contains("<?") or has_keyword(text)
}

fn has_keyword(text: Str) -> Bool {
  spaced = text.replace("\r\n", " ").replace("\n", " ").replace("\t", " ")
  lines = text.lines().map(line => line.trim().lower_ascii())
  "{spaced} ".contains("@fragment ") or lines.any(line => line.starts_with("@fragment"))
}

// Returns whether the manuals were accepted.
fn expect_round_trip_or_mistake(pieces: [Piece], cut: Size) -> Bool {
  texts = [pieces, pieces, pieces.last_items(cut)].map(some_pieces => {
    some_pieces.map(piece => piece.text).join("")
  })

  documents = manuals([texts[0], texts[1].replace(":@", ":x"), texts[2].replace("@}", "y}")])
  mistaken = documents.first_where(manual => has_mistake(manual.text))
  source = corpus.read(documents) catch e {
    expect mistaken?.name == e.manual
    return false
  }

  expect mistaken is none
  expect_round_trip(documents, source)
  true
}

test "odd manuals come back exactly, and are refused only for a mistake" (
  pieces: List<Piece>,
  cut: u8,
) {
  set_time_limit(120s)
  _ = expect_round_trip_or_mistake(pieces, cut)
}

test "odd manuals that are long enough to share a passage come back exactly, or have a mistake" {
  set_time_limit(120s)
  var rng = random.new(1), accepted = 0
  for _ in 0..2000 {
    var pieces = List.filled_by(rng.below(12), _ => Piece.all[rng.below(Piece.all.size)])
    pieces.insert(rng.below(pieces.size + 1), :sentence)
    if expect_round_trip_or_mistake(pieces, rng.below(12)) { accepted += 1 }
  }

  expect 1000 < accepted < 1900
}

// Returns copies of a table, in which some values recur, and a paragraph that may come after it.
fn drawn_tables(seed: u64) -> List<Document> {
  var rng = random.new(seed)
  ending = ["\n", "\r\n"][rng.below(2)]
  (rows, values) = (1 + rng.below(40), 1 + rng.below(40))
  lines = List.filled_by(rows, _ => "{"x".repeat(rng.below(12))}|\{\{mm:@{rng.below(values)}}}")
  text = lines.join(ending) + ending + ending + "Note. ".repeat(rng.below(10))
  texts = List.filled_by(2 + rng.below(2), at => text.replace("@", "{at}"))
  manuals(texts.map(each_text => each_text[..]))
}

// Returns by how many bytes the files shrink, and the number of fragments.
fn shrinkage(documents: [Document], min_saving: Int) -> (Int, Size) {
  library = extracted(documents, min_saving).library
  after = layout.files_of(library).sum(file => file.text.size)
  (documents.sum(manual => manual.text.size) - after, library.files.size)
}

test "the files shrink by at least the smallest saving for each fragment" (seed: u64) {
  documents = each(drawn_tables(seed), samples.documents_of(samples.copied_manuals(seed)))
  best = shrinkage(documents, 1).0
  for min_saving in [1, max(best, 1), max(best + 1, 1)] {
    (saved, count) = shrinkage(documents, min_saving)
    expect saved >= count * min_saving
  }
}

// Returns the same lines as another editor might save them.
fn saved_again(file: Str, mark: Str, ending: Str) -> Text {
  "{mark}{file.strip_suffix("\r\n") else file.trim_suffix("\n")}{ending}"
}

test "how an editor begins and ends a fragment's file changes no manual" (seed: u64) {
  (mark, ending) = (each("", "\u{feff}"), each("", "\n", "\r\n"))
  documents = outlines.draw_documents(seed)
  var library = extracted(documents).library
  library.files =
    Map.of_pairs(library.files.map((name, file) => (name, saved_again(file, mark, ending))))
  expect expand(library) == documents
}

fn files_named(manual: Str, fragment: Str) -> List<Document> {
  [Document { name: manual, text: "@fragment 1\n" }, Document { name: fragment, text: "a\n" }]
}

test "the check notices a changed byte, a missing fragment and a missing manual" {
  files = files_named("manuals/a.md", "fragments/1.md")
  expect expands_to(files, manuals(["a\n"]))
  expect not expands_to(files, manuals(["a"]))
  expect not expands_to(files, manuals(["a\n", "b\n"]))
  expect not expands_to(files[..1], manuals(["a\n"]))
}

test "the check notices a file that expand wouldn't read, or would give another name" {
  (manual, fragment) = each(
    ("a.md", "fragments/1.md"),
    ("manuals/A.md", "fragments/1.md"),
    ("manuals/a.md", "fragments/1.txt"),
    ("manuals/a.md", "fragment/1.md"),
  )

  expect not expands_to(files_named(manual, fragment), manuals(["a\n"]))
}

// Returns where the text that each reference stands for starts and ends in the whole manual.
fn replaced_spans(rewritten: Str, files: Map<Text, Text>) -> List<(Size, Size)> {
  var spans = List<(Size, Size)>(), at = 0
  while rewritten.bytes[at..].find_bytes("@fragment") is some(distance) {
    start = at + distance
    at = start + rewritten[start..].lines()[0].size
    before = expansion.expand(rewritten[..start], files).text
    spans.push((before.size, expansion.expand(rewritten[..at], files).text.size))
  }

  spans
}

test "no fragment begins or ends inside an item or a box" {
  set_time_limit(120s)
  by_section = each(false, true)
  var references = 0
  for seed in 0..400 {
    library = extracted(outlines.draw_documents(u64(seed)), by_section: by_section).library
    for at, outline in outlines.draw(u64(seed)) {
      for (start, end) in replaced_spans(library.manuals[at].text, library.files) {
        expect outline.blocks.any(block => block.0 == start)
        expect outline.blocks.any(block => block.1 == end)
        references += 1
      }
    }
  }

  expect references > 1000
}

// Returns the text with a line added above one of its blocks, and the number of that line.
fn with_line_added(edit rng: random.Rng, text: Str, added: Str) -> (Text, Int) {
  blocks = markup.parse(text)
  block = rng.choice(blocks) else return ("{added}\n{text}", 1)
  ("{text[..block.start]}{added}\n{text[block.start..]}", block.first_line)
}

fn refusal(library: Library) -> corpus.Invalid? {
  _ = expand(library) catch e { return e }
  none
}

// No drawn listing has a fence that's long enough to close this one.
const mistakes: List<Text> = [
  "::: warning",
  ":::",
  "~~~~~~",
  `Set {{gap}}.`,
  `Set {{gap:3.`,
  "  @fragment 0001",
  "@fragment\t0001",
  "@fragment",
  "@FRAGMENT 0001",
  "\t@fragment0001",
]

fn drawn_library(seed: u64) -> Library { extracted(outlines.draw_documents(seed)).library }

test "a mistake in a library's manual is refused at its own line" (seed: u64) {
  var rng = random.new(seed), library = drawn_library(seed)
  at = rng.below(library.manuals.size)
  (text, line) = with_line_added(edit rng, library.manuals[at].text, each(mistakes))
  library.manuals[at].text = text
  error = refusal(library)
  expect error?.manual == library.manuals[at].name and error?.line == line
  expect error is some(e) and not e.message.starts_with("fragment ")
}

test "a mistake in a fragment is refused by its name, but only if it's used" (seed: u64) {
  var rng = random.new(seed), library = drawn_library(seed)
  mistake = each(mistakes)
  library.files["unused"] = mistake
  expect refusal(library) is none
  for name, file in library.files {
    if name == "unused" { continue }
    var damaged = copy library
    damaged.files[name] = with_line_added(edit rng, file, mistake).0
    expect refusal(damaged) is some(e) and e.message.starts_with("fragment {name}")
  }
}

fn refused_by_read(text: Str) -> corpus.Invalid? {
  documents = manuals([text])
  _ = corpus.read(documents) catch e { return e }
  none
}

fn is_accepted(text: Str) -> Bool { refused_by_read(text) is none }

// Returns every text of up to `count` of these lines.
fn texts_of(lines: [Str], count: Size) -> List<Text> {
  var texts: List<Text> = [""], longest: List<Text> = [""]
  for _ in 0..count {
    longest = longest.flat_map(text => lines.map(line => "{text}{line}\n"))
    texts.extend(longest)
  }

  texts
}

test "expand refuses exactly if extract would refuse the whole manual or the fragment" {
  set_time_limit(120s)
  lines = ["::: warning", ":::", "```", "```text"]
  for file in texts_of(lines, 3) {
    body = file.trim_suffix("\n")
    for manual in texts_of(["::: warning", ":::", "```", "@fragment 1"], 4) {
      library = Library { manuals: manuals([manual]), files: Map.of_pairs([("1", file)]) }
      whole = manual.replace("@fragment 1", body)
      if is_accepted(whole) and (whole == manual or is_accepted(body)) {
        expect expand(library) == manuals([whole])
      } else {
        expect refusal(library) is some(e) and 1 <= e.line <= manual.count("\n")
      }
    }
  }
}

fn refused_line(manual: Str, fragment: Str) -> Int? {
  refusal(Library { manuals: manuals([manual]), files: Map.of_pairs([("1", fragment)]) })?.line
}

test refused_line {
  "@fragment 1\r\n@fragment 1\r\n\{\{a}}", "a\r\n\r\nb\r\n" => 3
  "\u{feff}@fragment 1\n\{\{a}}", ""                        => 2
  "::: warning\n@fragment 1\n:::", "a"                      => none
  "::: warning\n@fragment 1\n::: note\n:::", ":::"          => 2
  "a\n```\n@fragment 1", "```\nb\n```"                      => 2
  "a\n```\n@fragment 1\n", "~~~\n```\n~~~"                  => 2
  "a\n~~~~\n@fragment 1\n~~~~", "```\n~~~~\n:::\n```"       => 3
}

test "a passage that only looks open in its fragment's file comes back" {
  opening = each("``` \{\{key:`@}}", "~~~ \{\{key:~@}}", "\u{feff}::: warning", "\u{feff}```")
  text = "@\n\n{opening}\n{Piece.sentence.text}\n"
  documents = manuals([text.replace("@", "A"), text.replace("@", "B")])
  source = corpus.read(documents)
  expect extracted(documents).shared.size == 1
  expect_round_trip(documents, source)
}

// Each % stands for the keyword and what follows it.
const keyword_places: List<Text> = [
  " %",
  "\t%",
  "\u{c}\r %",
  "\u{a0}%",
  "\u{feff}%",
  "- %",
  "help%",
  "@%",
  "a\r%",
  "@fragments %",
  `{{note:%}}`,
]

// Tries a text as a manual, as a library's manual and as a fragment's file.
fn expect_refused_only_for_mistake(text: Str, line: Int) {
  as_manual = Library { manuals: manuals([text]), files: Map() }
  as_fragment = Library { manuals: manuals(["\n@fragment 1"]), files: Map.of_pairs([("1", text)]) }
  if has_mistake(text) {
    expect refused_by_read(text)?.line == line and refusal(as_manual)?.line == line
    expect refusal(as_fragment) is some(e) and e.message.starts_with("fragment 1")
  } else {
    expect is_accepted(text) and expand(as_manual) == manuals([text])
    expect expand(as_fragment) == manuals(["\n" + text.trim_prefix("\u{feff}")])
  }
}

test "the keyword is refused as a word or at a line's start, and is otherwise text" {
  after = each(" 1", "\t1", "", "\nb", "\r\nb", "\r", "\rb", ".example", "s", "\u{a0}1")
  (opening, closing) = each(("a", ""), ("```", "\n```"), ("::: warning", "\r\n:::"))
  word = each("@fragment", "@Fragment", "@fragmen")
  expect_refused_only_for_mistake(
    "{opening}\n{each(keyword_places).replace("%", word + after)}{closing}",
    2,
  )
}

test "on a first line, the keyword is refused only where it's a mistake, in any capitals" (
  capitals: [Bool; 8],
) {
  var word = "@"
  for at, c in "fragment".bytes {
    word.push(if capitals[at] { c.upper_ascii() } else { c })
  }

  place = each("", "\u{feff}") + each(["%"] + keyword_places)
  expect_refused_only_for_mistake(place.replace("%", "{word}:1"), 1)
}

test "the keyword in a reference's value is the manual's mistake" {
  manual = "a\n@fragment 1 \{\{note:see @fragment 2}}"
  error = refusal(Library { manuals: manuals([manual]), files: Map.of_pairs([("1", `{{note}}`)]) })
  expect error is some(e) and e.line == 2 and not e.message.starts_with("fragment ")
}
