// Turns the chosen passages into fragments, and replaces their copies with references.
import ./corpus { Corpus, Document, Passage }
import ./fragments
import ./marks
import ./parameters

// `references` has a line for each copy of the passage.
pub data Fragment { name: Text, passage: Passage, file: Text, references: List<Text> }

pub const name_digits = 4

// Fragments are numbered from 1, in the order of the passages.
pub fn make_fragments(source: Corpus, passages: [Passage]) -> List<Fragment> {
  List.filled_by(passages.size, at => {
    make_fragment(source, passages[at], (at + 1).zero_pad(name_digits))
  })
}

fn make_fragment(source: Corpus, passage: Passage, name: Str) -> Fragment {
  text = source.text_of(passage.starts[0], passage.length)
  found = marks.find_all(text) catch _ { panic("the corpus has no unclosed values") }
  copies = passage.starts.map(start => {
    source.entries[start..start + passage.length].flat_map(entry => entry.values)
  })

  binding = parameters.bind(List.filled_by(found.size, place => copies.map(ids => ids[place])))
  var labels = List<Text>(), numbering = fragments.Labels {}
  body = marks.replace(text, found, (place, mark) => {
    parameter = binding.sources[place] else return text[mark.start..mark.end]
    if parameter == labels.size { labels.push(numbering.next(mark.label)) }
    marks.parameter(labels[parameter])
  })

  references = List.filled_by(copies.size, at => {
    fragments.reference(name, binding.parameters.map(column => source.values[column[at]].text[..]))
  })

  Fragment { name, passage, file: fragments.file_of(body), references }
}

// Returns every manual, with each copy of a fragment's passage replaced by its reference.
pub fn with_references(source: Corpus, shared: [Fragment]) -> List<Document> {
  var replacements = List<(Size, Size, Str)>()
  for fragment in shared {
    for at, start in fragment.passage.starts {
      replacements.push((start, fragment.passage.length, fragment.references[at]))
    }
  }

  replacements.sort_by_int(replacement => replacement.0)
  var rewritten = source.manuals.map(manual => Document { name: manual.name, text: "" })
  var done = List.filled(rewritten.size, 0)
  for (start, length, reference) in replacements {
    manual = source.entries[start].manual
    (from, to) = source.span(start, length)
    rewritten[manual].text.add(source.manuals[manual].text[done[manual]..from])
    rewritten[manual].text.add(reference)
    done[manual] = to
  }

  for at, manual in source.manuals { rewritten[at].text.add(manual.text[done[at]..]) }

  rewritten
}
