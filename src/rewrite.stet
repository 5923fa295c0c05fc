// Turns the chosen passages into fragments, and replaces their copies with references.
import big
import ./corpus { Corpus, Document, Passage }
import ./edits { Edit }
import ./fragments
import ./marks
import ./markup
import ./parameters
import ./sections

// `references` has a line for each copy of the passage.
pub data Fragment { name: Text, passage: Passage, file: Text, references: List<Text> }

pub const name_digits = 4

// Says whether a fragment's file holds whole blocks of a manual, with nothing changed but marks.
pub spec fn is_cut_whole(manuals: [Document], file: [u8]) -> Bool {
  any manual in manuals {
    any start: Size, end: Size {
      start <= end <= manual.text.size
        and markup.is_whole_span(manual.text, start, end)
        and holds(file, manual.text.bytes[start..end])
    }
  }
}

// Says whether the file holds such blocks, and no section starts below their first line.
pub spec fn is_cut_from_section(manuals: [Document], file: [u8]) -> Bool {
  any manual in manuals {
    any start: Size, end: Size {
      start <= end <= manual.text.size
        and markup.is_whole_span(manual.text, start, end)
        and markup.starts_no_section(manual.text, start + 1, end)
        and holds(file, manual.text.bytes[start..end])
    }
  }
}

spec fn holds(file: [u8], passage: [u8]) -> Bool {
  any changes: List<Edit>, body: Text {
    edits.turn(changes, passage, body)
      and (every change in changes { is_at_mark(passage, change) })
      and fragments.is_file_of(body, file)
  }
}

pub spec fn is_at_mark(text: [u8], change: Edit) -> Bool {
  change.end <= text.size and marks.is_braced(text[change.start..change.end])
}

// Says whether a manual was changed only by replacing runs of whole blocks, each with a reference.
pub spec fn keeps_blocks_whole(original: [u8], rewritten: [u8]) -> Bool {
  any cuts: List<Edit> {
    edits.turn(cuts, original, rewritten) and every cut in cuts { is_whole_cut(original, cut) }
  }
}

pub spec fn is_whole_cut(manual: [u8], cut: Edit) -> Bool {
  markup.is_whole_span(manual, cut.start, cut.end) and fragments.is_reference_line(cut.text)
}

// Returns the highest of the names that are all digits, or 0. An editor's may be too long for an
// Int.
pub fn highest_number(names: [Text]) -> big.Integer {
  var highest = big.Integer.from_int(0)
  for name in names {
    if not name.bytes.all(c => c.is_digit()) { continue }
    number = big.Integer.parse_decimal(name) else continue
    if number.compare(highest) > 0 { highest = number }
  }

  highest
}

pub fn name_of(number: big.Integer) -> fragments.Name {
  number.decimal().pad_start(name_digits, '0')
}

pub fn make_fragment(source: Corpus, passage: Passage, name: fragments.Name) -> Fragment {
  proved require source.has_copies(passage)
  claim result.passage == passage and is_cut_whole(source.manuals, result.file)
  claim every line in result.references { fragments.is_reference_line(line) }
  claim if sections.is_in_one(source, passage.starts[0], passage.length) {
    is_cut_from_section(source.manuals, result.file)
  }

  text = source.text_of(passage.starts[0], passage.length)
  found = marks.find_in_checked(text)
  binding = parameters.bind(source.columns(passage))
  var changes = List<Edit>(), labels = List<Text>(), numbering = fragments.Labels {}
  for place, mark in found {
    invariant every change in changes { is_at_mark(text, change) }

    parameter = binding.sources[place] else continue
    if parameter == labels.size { labels.push(numbering.next(mark.label)) }
    changes.push(Edit {
      start: mark.start,
      end: mark.end,
      text: marks.parameter(labels[parameter]),
    })
  }

  references = List.filled_by(passage.starts.size, at => {
    fragments.reference(name, binding.parameters.map(column => source.values[column[at]].text[..]))
  })

  file = fragments.file_of(edits.apply(text, changes))
  Fragment { name, passage, file, references }
}

// Returns the bytes of the copies, less those of the references and the file.
pub fn Fragment.saving(self, source: Corpus) -> Int {
  @passage.starts.sum(start => source.text_of(start, @passage.length).size)
    - @references.sum(reference => reference.size)
    - @file.size
}

// Returns every manual, with each copy of a fragment's passage replaced by its reference.
pub fn with_references(source: Corpus, shared: [Fragment]) -> List<Document> {
  proved require every fragment in shared { source.has_copies(fragment.passage) }
  proved require every fragment in shared {
    every line in fragment.references { fragments.is_reference_line(line) }
  }

  claim result.size == source.manuals.size
  claim every at, manual in source.manuals { keeps_blocks_whole(manual.text, result[at].text) }

  var cuts = List.filled(source.manuals.size, List<Edit>())
  for fragment in shared {
    invariant are_whole(source.manuals, cuts)

    for at, first in fragment.passage.starts {
      invariant are_whole(source.manuals, cuts)

      (start, end) = source.span(first, fragment.passage.length)
      cuts[source.entries[first].manual].push(Edit { start, end, text: fragment.references[at] })
    }
  }

  List.filled_by(cuts.size, at => {
    manual = source.manuals[at]
    Document { name: manual.name, text: with_cuts(manual.text, cuts[at]) }
  })
}

spec fn are_whole(manuals: [Document], cuts: [List<Edit>]) -> Bool {
  cuts.size == manuals.size and every at, manual in manuals {
    every cut in cuts[at] { is_whole_cut(manual.text, cut) }
  }
}

fn with_cuts(manual: Str, cuts: [Edit]) -> Text {
  proved require every cut in cuts { is_whole_cut(manual, cut) }
  claim keeps_blocks_whole(manual, result)

  edits.apply(manual, cuts.sorted_by(cut => cut.start))
}
