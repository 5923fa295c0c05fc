// Writes what an editor reads. Line numbers are those of the original manuals.
import diff
import ./corpus { Corpus, Document, Passage }
import ./extraction { Extraction }
import ./fragments
import ./layout { Library }
import ./markup
import ./near
import ./origins { Use }
import ./updating { Update }

const places_per_line = 4

pub fn extract_summary(source: Corpus, extracted: Extraction, groups: [near.Group]) -> Text {
  references = extracted.shared.sum(fragment => fragment.references.size)
  totals(source, extracted.library, references, groups)
}

pub fn update_summary(source: Corpus, updated: Update, groups: [near.Group]) -> Text {
  made = updated.changes
  added = [
    made.added_manuals.with_noun("manual"),
    made.added_fragments.size.with_noun("fragment"),
    made.added_references.with_noun("reference"),
  ]

  """
    {totals(source, updated.library, updated.uses.sum(uses => uses.size), groups)}
    Added:         {added.join(", ")}
    Widened:       {made.widened.size.with_noun("fragment")}
    """
}

// The lines that begin both summaries.
fn totals(source: Corpus, library: Library, references: Int, groups: [near.Group]) -> Text {
  before = source.manuals.sum(manual => manual.text.size)
  after = library.manuals.sum(manual => manual.text.size)
    + library.files.map((_, file) => file.size).sum()
  """
    Manuals:       {source.manuals.size.with_commas()}
    Fragments:     {library.files.size.with_commas()}, with {references.with_noun("reference")}
    Size:          {before.with_noun("byte")} before, {after.with_commas()} after
    Near matches:  {groups.size.with_noun("group")}
    """
}

// What fragments.txt says of a fragment that's used. `uses` has each reference, after its place.
data Usage {
  blocks: Int,
  saved: Int,
  uses: List<(Text, Str)>,
  is_new: Bool = false,
  is_widened: Bool = false,
}

// Says what each fragment saves and where it's used, in the order they were chosen.
pub fn extracted_fragments(source: Corpus, extracted: Extraction) -> Document {
  fragments_report(extracted.shared.map(fragment => {
    Passage { starts, length } = fragment.passage
    uses = List.filled_by(
      starts.size,
      at => (place(source, starts[at], length), fragment.references[at][..]),
    )
    describe_fragment(fragment.name, Usage { blocks: length, saved: fragment.saving(source), uses })
  }))
}

// A reference, with the name of its manual and the passage that it stands for.
data Placed { manual: Str, use: read Use, passage: Str }

// Says the same of every fragment in an updated library, in order of their names.
pub fn updated_fragments(source: Corpus, updated: Update) -> Document {
  var by_name = Map<Text, List<Placed>>()
  for at, manual in source.manuals {
    for use in updated.uses[at] {
      passage = manual.text[use.cut.start..use.cut.end]
      by_name.get_or_insert(use.name, []).push(Placed { manual: manual.name, use, passage })
    }
  }

  fragments_report(updated.library.files.keys().sorted().map(name => {
    copies = by_name.get(name) else return describe_fragment(name, none)
    describe_fragment(name, usage_after(updated, name, copies))
  }))
}

// An old fragment may be used inside a block of a manual, so its blocks are counted by themselves.
fn usage_after(updated: Update, name: Str, copies: [Placed]) -> Usage {
  file = updated.library.files.get(name) else panic("the library has each fragment that it uses")
  blocks = markup.parse(fragments.file_of(copies[0].passage)) catch _ {
    panic("the library expands")
  }

  Usage {
    blocks: blocks.size,
    saved: copies.sum(placed => placed.passage.size - placed.use.cut.text.size) - file.size,
    uses: copies.map(placed => {
      Placed { manual, use, passage } = placed
      (lines_of(manual, use.line, use.line + passage.count("\n")), use.cut.text.trim_end())
    }),
    is_new: updated.changes.added_fragments.has(name),
    is_widened: updated.changes.widened.has(name),
  }
}

fn fragments_report(descriptions: [Text]) -> Document {
  Document { name: "fragments.txt", text: descriptions.join("\n") }
}

fn describe_fragment(name: Str, usage: Usage?) -> Text {
  var text = "Fragment {name}: "
  Usage { blocks, saved, uses, is_new, is_widened } = usage else return text + "unused\n"
  verb = if saved < 0 { "costs" } else { "saves" }
  text.add("{blocks.with_noun("block")}, {verb} {saved.abs().with_noun("byte")}")
  if is_new { text.add(", new") }
  if is_widened { text.add(", widened") }
  text.add("\n")
  for (lines, reference) in uses { text.add("  {lines}  {reference}\n") }
  text
}

// Shows the first wording of each group as it is, and each variant as changes to an earlier one.
pub fn near_matches(source: Corpus, groups: [near.Group]) -> Document {
  var text = ""
  for index, group in groups {
    first = source.wordings[group.first]
    if index > 0 { text.add("\n") }
    text.add("Near match {index + 1}\n")
    text.add(describe_wording(source, "Wording 1", first, first.text))
    var numbers = Map.of_pairs([(group.first, 1)])
    for variant in group.variants {
      number = numbers.size + 1
      numbers[variant.wording] = number
      base =
        numbers.get(variant.near) else panic("a variant comes after the wording that it's near")
      wording = source.wordings[variant.wording]
      changed = changes(source.wordings[variant.near].text, wording.text)
      text.add(describe_wording(source, "Wording {number}, against {base}", wording, changed))
    }
  }

  Document { name: "near-matches.txt", text }
}

fn describe_wording(source: Corpus, title: Str, wording: corpus.Wording, shown: Str) -> Text {
  kind = source.entries[wording.positions[0]].block.kind
  var text = "  {title} ({kind.title}, {wording.positions.size.with_noun("copy", "copies")})\n"
  for line in shown.lines() {
    text.add(if line.is_empty() { "    |\n" } else { "    | {line}\n" })
  }

  for positions in wording.positions.chunks(places_per_line) {
    text.add("    at {positions.map(position => place(source, position, 1)).join(", ")}\n")
  }

  text
}

// Marks text as [-removed-] or {+added+}.
fn changes(before: Str, after: Str) -> Text {
  pieces = diff.words(before, after).map(segment => match segment.kind {
    :same | :collapsed => "{segment.text}"
    :removed => "[-{visible(segment.text)}-]"
    :added => "\{+{visible(segment.text)}+}"
  })

  pieces.join("")
}

// A change may be only in a line ending or a tab, which an editor couldn't otherwise see.
fn visible(text: Str) -> Text {
  text.replace("\r", `\r`).replace("\n", `\n`).replace("\t", `\t`)
}

fn place(source: Corpus, start: Size, length: Size) -> Text {
  entry = source.entries[start]
  last = source.entries[start + length - 1].block.last_line
  lines_of(source.manuals[entry.manual].name, entry.block.first_line, last)
}

fn lines_of(manual: Str, first: Int, last: Int) -> Text {
  if first == last { "{manual}:{first}" } else { "{manual}:{first}-{last}" }
}
