// Writes what an editor reads. Line numbers are those of the original manuals.
import diff
import ./corpus { Corpus, Document }
import ./extraction { Extraction }
import ./near

const places_per_line = 4

pub fn summary(source: Corpus, extracted: Extraction, groups: [near.Group]) -> Text {
  before = source.manuals.sum(manual => manual.text.size)
  after = extracted.library.manuals.sum(manual => manual.text.size)
    + extracted.shared.sum(fragment => fragment.file.size)
  references = extracted.shared.sum(fragment => fragment.references.size)
  """
    Manuals:       {source.manuals.size.with_commas()}
    Fragments:     {extracted.shared.size.with_commas()}, with {references.with_commas()} references
    Size:          {before.with_commas()} bytes before, {after.with_commas()} after
    Near matches:  {groups.size.with_noun("group", "groups")}
    """
}

// Says what each fragment saves and where it's used, in the order they were chosen.
pub fn fragment_uses(source: Corpus, extracted: Extraction) -> Document {
  sections = extracted.shared.map(fragment => {
    passage = fragment.passage
    saved = fragment.saving(source)
    blocks = passage.length.with_noun("block", "blocks")
    var text = "Fragment {fragment.name}: {blocks}, saves {saved.with_noun("byte", "bytes")}\n"
    for at, start in passage.starts {
      text.add("  {place(source, start, passage.length)}  {fragment.references[at]}\n")
    }

    text
  })

  Document { name: "fragments.txt", text: sections.join("\n") }
}

// Shows the first wording of each group as it is, and each variant as changes to an earlier one.
pub fn near_matches(source: Corpus, groups: [near.Group]) -> Document {
  var text = ""
  for index, group in groups {
    first = source.wordings[group.first]
    if index > 0 { text.add("\n") }
    text.add("Near match {index + 1}\n")
    text.add(wording_section(source, "Wording 1", first, first.text))
    var numbers = Map.of_pairs([(group.first, 1)])
    for variant in group.variants {
      number = numbers.size + 1
      numbers[variant.wording] = number
      base =
        numbers.get(variant.near) else panic("a variant comes after the wording that it's near")
      wording = source.wordings[variant.wording]
      changed = changes(source.wordings[variant.near].text, wording.text)
      text.add(wording_section(source, "Wording {number}, against {base}", wording, changed))
    }
  }

  Document { name: "near-matches.txt", text }
}

fn wording_section(source: Corpus, title: Str, wording: corpus.Wording, shown: Str) -> Text {
  kind = source.entries[wording.positions[0]].block.kind
  var text = "  {title} ({kind.title}, {wording.positions.size.with_noun("copy", "copies")})\n"
  for line in shown.lines() {
    text.add(if line.is_empty() { "    |\n" } else { "    | {line}\n" })
  }

  for positions in wording.positions.chunks(places_per_line) {
    text.add("    at {positions.map(position => place(source, position, 1)).join(", ")}\n")
  }

  text
}

// Marks text as [-removed-] or {+added+}.
fn changes(before: Str, after: Str) -> Text {
  pieces = diff.words(before, after).map(segment => match segment.kind {
    :same | :collapsed => "{segment.text}"
    :removed => "[-{visible(segment.text)}-]"
    :added => "\{+{visible(segment.text)}+}"
  })

  pieces.join("")
}

// A change may be only in a line ending or a tab, which an editor couldn't otherwise see.
fn visible(text: Str) -> Text {
  text.replace("\r", `\r`).replace("\n", `\n`).replace("\t", `\t`)
}

fn place(source: Corpus, start: Size, length: Size) -> Text {
  entry = source.entries[start]
  (first, last) = (entry.block.first_line, source.entries[start + length - 1].block.last_line)
  name = source.manuals[entry.manual].name
  if first == last { "{name}:{first}" } else { "{name}:{first}-{last}" }
}
