// Writes what an editor reads. Line numbers are those of the original manuals.
import diff
import ./corpus { Corpus, Document }
import ./extraction { Extraction }
import ./fragments { Use }
import ./markup
import ./near
import ./updating { Update }

const places_per_line = 4

pub fn summary(source: Corpus, extracted: Extraction, groups: [near.Group]) -> Text {
  before = source.manuals.sum(manual => manual.text.size)
  after = extracted.library.manuals.sum(manual => manual.text.size)
    + extracted.shared.sum(fragment => fragment.file.size)
  references = extracted.shared.sum(fragment => fragment.references.size)
  """
    Manuals:       {source.manuals.size.with_commas()}
    Fragments:     {extracted.shared.size.with_commas()}, with {references.with_commas()} references
    Size:          {before.with_noun("byte")} before, {after.with_commas()} after
    Near matches:  {groups.size.with_noun("group", "groups")}
    """
}

pub fn update_summary(source: Corpus, updated: Update, groups: [near.Group]) -> Text {
  (library, made) = (updated.library, updated.changes)
  before = source.manuals.sum(manual => manual.text.size)
  after = library.manuals.sum(manual => manual.text.size)
    + library.files.map((_, file) => file.size).sum()
  references = updated.uses.sum(uses => uses.size)
  added = [
    made.added_manuals.with_noun("manual"),
    made.added_fragments.size.with_noun("fragment"),
    made.added_references.with_noun("reference"),
  ]

  """
    Manuals:       {source.manuals.size.with_commas()}
    Fragments:     {library.files.size.with_commas()}, with {references.with_noun("reference")}
    Size:          {before.with_noun("byte")} before, {after.with_commas()} after
    Near matches:  {groups.size.with_noun("group")}
    Added:         {added.join(", ")}
    Widened:       {made.widened.size.with_noun("fragment")}
    """
}

// Says what each fragment saves and where it's used, in the order they were chosen.
pub fn fragment_uses(source: Corpus, extracted: Extraction) -> Document {
  sections = extracted.shared.map(fragment => {
    passage = fragment.passage
    saved = fragment.saving(source)
    blocks = passage.length.with_noun("block", "blocks")
    var text = "Fragment {fragment.name}: {blocks}, saves {saved.with_noun("byte", "bytes")}\n"
    for at, start in passage.starts {
      text.add("  {place(source, start, passage.length)}  {fragment.references[at]}\n")
    }

    text
  })

  Document { name: "fragments.txt", text: sections.join("\n") }
}

// A reference, with the name of its manual and the passage that it stands for.
data Placed { manual: Str, use: read Use, passage: Str }

// Says the same of every fragment in an updated library, in order of their names.
pub fn library_uses(source: Corpus, updated: Update) -> Document {
  var by_name = Map<Text, List<Placed>>()
  for at, manual in source.manuals {
    for use in updated.uses[at] {
      passage = manual.text[use.cut.start..use.cut.end]
      by_name.get_or_insert(use.name, []).push(Placed { manual: manual.name, use, passage })
    }
  }

  files = updated.library.files
  sections = files.keys().sorted().map(name => {
    uses = by_name.get(name) else return "Fragment {name}: unused\n"
    file = files.get(name) else panic("the name is one of the keys")
    var text = "Fragment {name}: {worth(file, uses)}"
    if updated.changes.added_fragments.has(name) { text.add(", new") }
    if updated.changes.widened.has(name) { text.add(", widened") }
    text.add("\n")
    for Placed { manual, use, passage } in uses {
      text.add("  {lines_of(manual, use.line, use.line + passage.count("\n"))}")
      text.add("  {use.cut.text.trim_end()}\n")
    }

    text
  })

  Document { name: "fragments.txt", text: sections.join("\n") }
}

// An old fragment may be used inside a block of a manual, so its blocks are counted by themselves.
fn worth(file: Str, uses: [Placed]) -> Text {
  blocks = markup.parse(fragments.file_of(uses[0].passage)) catch _ { panic("the library expands") }
  saved = uses.sum(placed => placed.passage.size - placed.use.cut.text.size) - file.size
  verb = if saved < 0 { "costs" } else { "saves" }
  "{blocks.size.with_noun("block")}, {verb} {saved.abs().with_noun("byte")}"
}

// Shows the first wording of each group as it is, and each variant as changes to an earlier one.
pub fn near_matches(source: Corpus, groups: [near.Group]) -> Document {
  var text = ""
  for index, group in groups {
    first = source.wordings[group.first]
    if index > 0 { text.add("\n") }
    text.add("Near match {index + 1}\n")
    text.add(wording_section(source, "Wording 1", first, first.text))
    var numbers = Map.of_pairs([(group.first, 1)])
    for variant in group.variants {
      number = numbers.size + 1
      numbers[variant.wording] = number
      base =
        numbers.get(variant.near) else panic("a variant comes after the wording that it's near")
      wording = source.wordings[variant.wording]
      changed = changes(source.wordings[variant.near].text, wording.text)
      text.add(wording_section(source, "Wording {number}, against {base}", wording, changed))
    }
  }

  Document { name: "near-matches.txt", text }
}

fn wording_section(source: Corpus, title: Str, wording: corpus.Wording, shown: Str) -> Text {
  kind = source.entries[wording.positions[0]].block.kind
  var text = "  {title} ({kind.title}, {wording.positions.size.with_noun("copy", "copies")})\n"
  for line in shown.lines() {
    text.add(if line.is_empty() { "    |\n" } else { "    | {line}\n" })
  }

  for positions in wording.positions.chunks(places_per_line) {
    text.add("    at {positions.map(position => place(source, position, 1)).join(", ")}\n")
  }

  text
}

// Marks text as [-removed-] or {+added+}.
fn changes(before: Str, after: Str) -> Text {
  pieces = diff.words(before, after).map(segment => match segment.kind {
    :same | :collapsed => "{segment.text}"
    :removed => "[-{visible(segment.text)}-]"
    :added => "\{+{visible(segment.text)}+}"
  })

  pieces.join("")
}

// A change may be only in a line ending or a tab, which an editor couldn't otherwise see.
fn visible(text: Str) -> Text {
  text.replace("\r", `\r`).replace("\n", `\n`).replace("\t", `\t`)
}

fn place(source: Corpus, start: Size, length: Size) -> Text {
  entry = source.entries[start]
  last = source.entries[start + length - 1].block.last_line
  lines_of(source.manuals[entry.manual].name, entry.block.first_line, last)
}

fn lines_of(manual: Str, first: Int, last: Int) -> Text {
  if first == last { "{manual}:{first}" } else { "{manual}:{first}-{last}" }
}
