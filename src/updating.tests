import random
import ./edited_libraries { Cut, Drawn, label_of, marks_of, name_of, reference_to, with_marks }
import ./markup
import ./samples { is_heading, manuals }

// Updates a library of these manuals and fragments, and checks that it expands as it did. It fails
// only if the old library doesn't expand.
fn updated(texts: [Str], files: [(Str, Str)]) -> Library {
  before = Library {
    manuals: manuals(texts),
    files: Map.of(files, ((name, file)) => ("{name}", "{file}")),
  }

  whole = extraction.expand(before)
  var source = corpus.read(whole) catch _ { panic("what expand writes can be read") }
  after = update(before, edit source, 1, by_section: false).library
  expect extraction.expands_to(layout.files_of(after), whole)
  after
}

const a = "- Isolate the drive before you open the cabinet.\n"
const b = "- Measure the gap between the brake and its drum.\n"

test "free blocks are shared, and numbered on from the highest name" {
  after = updated([a + "@fragment 7\n", a], [("7", b), ("spare-9", "Spare.")])
  expect after.manuals == manuals(["@fragment 0008\n@fragment 7\n", "@fragment 0008\n"])
  expect after.files.get("0008") == a and after.files.size == 3
}

test "a block isn't free if a reference supplies any of it" {
  text = each(
    "{a}@fragment part\n",
    "{a}\n@fragment part\n",
    "@fragment part\nand then wait for the brake to cool.\n",
    "::: warning\n{a}@fragment part\n:::\n",
    "```\n{a}@fragment empty\n```\n",
    "{a}@fragment empty\n  Hang your own padlock on it.\n",
  )

  files: List<(Str, Str)> = [("part", "  Lock it.\n"), ("empty", "")]
  expect updated([text, text], files).manuals == manuals([text, text])
}

test "no new reference reaches across one that stands for blank lines" {
  file = each("", "\n", " \n\n")
  text = "{a}@fragment space\n{b}"
  shared = "@fragment 0002\n@fragment space\n@fragment 0001\n"
  expect updated([text, text], [("space", file)]).manuals == manuals([shared, shared])
}

test "a block is free beside a reference that ends or begins with blank lines" {
  text = "{a}@fragment note\n{a}"
  expect updated([text], [("note", "\nNote.\n\n")]).manuals
    == manuals(["@fragment 0001\n@fragment note\n@fragment 0001\n"])
}

test "the largest file goes first, and then the first name" {
  files: List<(Str, Str)> = [("z", a), ("y", a), ("x", b), ("long", b + a)]
  expect updated([a + b + a, b], files).manuals
    == manuals(["@fragment y\n@fragment long\n", "@fragment x\n"])
}

test "a fragment's copies are taken from the top down, and within one manual" {
  expect updated([a + a + a, a], [("two", a + a)]).manuals
    == manuals(["@fragment two\n@fragment 0001\n", "@fragment 0001\n"])
}

test "an old fragment is used however little it saves, but only for its exact wording" {
  texts = ["# Go\n- a", "# Go\n\n- a", "# Go\r\n- a", "# Go\n- a\n\n  b", "- b\n  # Go\n- a"]
  expect updated(texts, [("go", "# Go\n- a\n"), ("spaced", "# Go\n- a\n\n")]).manuals
    == manuals(["@fragment go", texts[1], texts[2], texts[3], texts[4]])
}

test "a new use of an old fragment doesn't reach across a reference" {
  text = "{a}@fragment space\n{b}"
  expect updated([text], [("space", ""), ("both", "{a}\n{b}")]).manuals == manuals([text])
}

test "a fragment is used where its values make it whole blocks, and nowhere else" {
  file = "``` \{\{key}}\n{a}```\n{b}```\n"
  texts = [file.replace("key", "key:`"), file.replace("key", "key:x") + "```\n"]
  expect updated([texts[0], texts[1]], [("keys", file)]).manuals
    == manuals(["@fragment keys \{\{key:`}}\n", texts[1]])
}

test "widening reaches an old reference in a listing, and only then is one rewritten" {
  listed = "```\n@fragment set  \{\{b:1}} \n```\n"
  files: List<(Str, Str)> = [("set", `Set {{a:1}} and {{b}}.`)]
  expect updated([listed, `Set {{a:1}} and {{b:2}}.`], files).manuals
    == manuals([listed, `@fragment set {{b:2}}`])
  expect updated([listed, `Set {{a:2}} and {{b:1}}.`], files).manuals
    == manuals(["```\n@fragment set \{\{a:1}} \{\{b:1}}\n```\n", `@fragment set {{a:2}} {{b:1}}`])
}

// The model follows the three steps under "What an update shares" in README.md. It works on the
// manuals' text, and tries every run of blocks.
fn wording_of(text: Str) -> Text { with_marks(text, marks_of(text).map(mark => name_of(mark))) }

fn passage_of(model: Drawn, cut: Cut) -> Str { model.whole[cut.manual].text[cut.start..cut.end] }

fn cut_free_copies(edit model: Drawn, name: Str, body: Str) {
  for manual, whole in copy model.whole {
    blocks = markup.parse(whole.text)
    for at, first in blocks {
      for last in blocks[at..] {
        if model.is_free(manual, first.start, last.end)
            and wording_of(whole.text[first.start..last.end]) == wording_of(body) {
          model.cuts.push(Cut { manual, start: first.start, end: last.end, name, reference: "" })
        }
      }
    }
  }
}

// Returns the marks that a fragment needs for copies with these values, or none if it has them.
fn wider_marks(marks: [Text], copies: [List<Text>]) -> List<Text>? {
  var wider = copy marks, firsts = List<Size>(), is_widened = false
  for place, mark in marks {
    is_fixed = mark.contains(":")
    if is_fixed and copies.all(values => values[place] == mark) { continue }
    alike = firsts.filter(other => marks[other] == mark)
    same = alike.first_where(other => copies.all(values => values[other] == values[place]))
    if same is some(other) {
      wider[place] = wider[other]
      continue
    }

    if is_fixed or not alike.is_empty() { is_widened = true }
    firsts.push(place)
    wider[place] = label_of(firsts.map(first => name_of(marks[first])), firsts.size - 1)
  }

  if is_widened { wider } else { none }
}

fn model_reference(name: Str, marks: [Text], values: [Text]) -> Text {
  names = Set.of(marks.filter(mark => not mark.contains(":"))).keys().map(label => name_of(label))
  reference_to(name, List.filled_by(names.size, at => {
    values[marks.find(label_of(names, at)) else panic("the labels have no gaps")]
  }))
}

// Returns whether the fragment was widened.
fn model_reuse(edit model: Drawn, name: Str, file: Str) -> Bool {
  text = file.trim_prefix("\u{feff}")
  cut_free_copies(edit model, name, text.strip_suffix("\r\n") else text.trim_suffix("\n"))
  copies = model.cuts.filter(cut => cut.name == name).map(cut => marks_of(passage_of(model, cut)))
  wider = wider_marks(marks_of(file), copies)
  marks = wider else marks_of(file)
  model.files[name] = with_marks(file, marks)
  for at, cut in copy model.cuts {
    if cut.name == name and (wider is not none or cut.reference == "") {
      model.cuts[at].reference = model_reference(name, marks, marks_of(passage_of(model, cut)))
    }
  }

  wider is not none
}

// Gives extract each stretch of free blocks as a manual of its own. By section, a heading begins
// another stretch.
fn model_share(edit model: Drawn, min_saving: Int, by_section: Bool) {
  var stretches = List<Cut>()
  for manual, whole in model.whole {
    var is_parted = false
    for block in markup.parse(whole.text) {
      if by_section and is_heading(whole.text[block.start..block.end]) { is_parted = true }
      if not replace(edit is_parted, false)
          and stretches.last() is some(last)
          and last.manual == manual
          and model.is_free(manual, last.start, block.end) {
        stretches[stretches.size - 1].end = block.end
      } else if model.is_free(manual, block.start, block.end) {
        stretches.push(Cut { manual, start: block.start, end: block.end, name: "", reference: "" })
      }
    }
  }

  documents = stretches.map(cut => Document { name: "", text: passage_of(model, cut) })
  var source = corpus.read(documents)
  highest = model.files.keys().filter_map(name => name.to_int()).max() else 0
  shared = extraction.extract(edit source, min_saving, by_section: false).shared
  for index, fragment in shared {
    name = (highest + index + 1).zero_pad(4)
    model.files[name] = fragment.file
    for at, first in fragment.passage.starts {
      stretch = stretches[source.entries[first].manual]
      (start, end) = source.span(first, fragment.passage.length)
      model.cuts.push(Cut {
        manual: stretch.manual,
        start: stretch.start + start,
        end: stretch.start + end,
        name,
        reference: fragment.references[at].replace(" {fragment.name}", " {name}"),
      })
    }
  }
}

fn expect_same_as_model(seed: u64, min_saving: Int, by_section: Bool) -> Changes {
  drawn = edited_libraries.draw(seed)
  expect extraction.expand(drawn.library()) == drawn.whole[..drawn.whole.size - 1]
  var model = copy drawn, widened = Set<Text>()
  for old_file in drawn.files.entry_list().sorted_by(file => (-file.value.size, file.key[..])) {
    if model_reuse(edit model, old_file.key, old_file.value) { widened.add(old_file.key) }
  }

  model_share(edit model, min_saving, by_section)
  var source = corpus.read(drawn.whole)
  made = update(drawn.library(), edit source, min_saving, by_section)
  expect made.library == Library { manuals: model.cut_manuals(), files: model.files }
  expect extraction.expand(made.library) == drawn.whole
  expect made.changes == Changes {
    added_manuals: 1,
    added_references: model.cuts.size - drawn.cuts.size,
    added_fragments: Set.of(model.files.keys().filter(name => not drawn.files.has(name))),
    widened,
  }

  for at, uses in made.uses {
    expect uses.all(use => use.line == drawn.whole[at].text[..use.cut.start].count("\n") + 1)
  }

  made.changes
}

test "an edited library is updated as the model says" (seed: u64, extra: u8) {
  _ = expect_same_as_model(seed, 1 + Int(extra), by_section: each(false, true))
}

test "many libraries that need widening or new fragments are updated as the model says" {
  set_time_limit(120s)
  by_section = each(false, true)
  changes = List.filled_by(600, seed => expect_same_as_model(u64(seed), 1, by_section))
  expect changes.count(made => not made.widened.is_empty()) > 100
  expect changes.count(made => not made.added_fragments.is_empty()) > 100
}

// A % stands for a value.
const odd_pieces: List<Text> = [
  "Isolate the drive before you open the cabinet, and lock the switch.",
  `{{a:%}}`,
  `{{a:%}}`,
  `{{b:%}}`,
  "\{",
  "}",
  "\n",
  "\n",
  "\n\n",
  "\r",
  " ",
  "- ",
  "```",
  "\u{feff}",
  "\n::: warning\n\n:::\n",
]

fn with_odd_values(edit rng: random.Rng, text: Str) -> Text {
  parts = text.split('%').list()
  parts[0] + parts[1..].map(part => ["1", "2", "`", "", "\r\{"][rng.below(5)] + part).join("")
}

test "an odd library that expands is updated, and expands the same" {
  set_time_limit(120s)
  var rng = random.new(1), reused = 0
  for _ in 0..5000 {
    text = List.filled_by(rng.below(7), _ => odd_pieces[rng.below(odd_pieces.size)]).join("")
    file = with_odd_values(edit rng, text.replace("b:%", "b"))
    reference = if text.contains("b:%") { "@fragment x \{\{b:%}}" } else { "@fragment x" }
    gap = ["\n", "\r\n", "\n\n", "\r\n\r\n"][rng.below(4)]
    texts = List.filled_by(3, _ => {
      lines =
        List.filled_by(1 + rng.below(3), _ => if rng.below(3) == 0 { reference } else { text })
      with_odd_values(edit rng, lines.join(gap))
    })

    after = updated([texts[0], texts[1], texts[2]], [("x", file)]) catch _ { continue }
    uses = after.manuals.sum(manual => manual.text.count("@fragment x"))
    if uses > texts.sum(manual => manual.count("@fragment x")) { reused += 1 }
  }

  expect reused > 1000
}
