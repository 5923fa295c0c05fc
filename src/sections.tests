import ./corpus { Document }
import ./extraction
import ./outlines
import ./samples { is_heading }

// The model makes each section a manual of its own.
fn sections_of(text: Str) -> List<Text> {
  var spans = List<(Size, Size)>()
  for block in markup.parse(text) {
    if spans.is_empty() or is_heading(text[block.start..block.end]) {
      spans.push((block.start, block.end))
    } else {
      spans[spans.size - 1].1 = block.end
    }
  }

  spans.map(((start, end)) => "{text[start..end]}")
}

// Returns each fragment's file and references.
fn fragments_of(documents: [Document], min_saving: Int, by_section: Bool) -> List<List<Text>> {
  var source = corpus.read(documents)
  shared = extraction.extract(edit source, min_saving, by_section).shared
  shared.map(fragment => [fragment.file] + fragment.references)
}

// Returns whether the option made a difference.
fn expect_same_as_model(documents: [Document], min_saving: Int) -> Bool {
  made = fragments_of(documents, min_saving, by_section: true)
  for texts in made { expect sections_of(texts[0]).size == 1 }
  apart = documents
    .flat_map(manual => sections_of(manual.text))
    .map(text => { Document { name: "", text } })

  expect made == fragments_of(apart, min_saving, by_section: false)
  made != fragments_of(documents, min_saving, by_section: false)
}

fn drawn_manuals(seed: u64) -> List<Document> {
  if seed % 2 == 0 { return samples.documents_of(samples.copied_manuals(seed)) }
  outlines.draw_documents(seed)
}

test "sections are shared as if each were a manual of its own" (seed: u64, extra: u8) {
  _ = expect_same_as_model(drawn_manuals(seed), 1 + Int(extra))
}

test "sections are shared as the model says in many sets where the option matters" {
  set_time_limit(120s)
  are_different = List.filled_by(1700, seed => expect_same_as_model(drawn_manuals(u64(seed)), 1))
  expect are_different.count(is_different => is_different) > 150
}

// This one doesn't rely on the parser: the drawn blocks are known by how they were written.
test "manuals of one section are shared as they are without the option" (seed: u64) {
  documents = outlines.draw(seed).map(drawn => {
    blocks = drawn.blocks.map(((start, end)) => drawn.text[start..end])
    below = blocks.filter(block => not is_heading(block)).map(block => "\n\n{block}")
    Document { name: "", text: "# Care" + below.join("") }
  })

  expect fragments_of(documents, 1, by_section: true)
    == fragments_of(documents, 1, by_section: false)
}
