// Puts the steps together: from manuals to a library of fragments and references, and back.
import ./corpus { Corpus, Document }
import ./fragments
import ./rewrite { Fragment }
import ./search

// Manuals that have references, and the text of each fragment's file by the fragment's name.
pub data Library { manuals: List<Document>, files: Map<Text, Text> }

pub data Extraction { library: Library, shared: List<Fragment> }

pub fn extract(source: Corpus, min_saving: Int) -> Extraction {
  claim expands_to(result.library, source.manuals)

  shared = rewrite.make_fragments(source, search.choose(source, min_saving))
  library = Library {
    manuals: rewrite.with_references(source, shared),
    files: Map.of(shared, fragment => (fragment.name, fragment.file)),
  }

  if not expands_to(library, source.manuals) { panic("the references don't expand to the manuals") }
  Extraction { library, shared }
}

pub fn expands_to(library: Library, originals: [Document]) -> Bool {
  expanded = expand(library) catch _ { return false }
  expanded == originals
}

pub fn expand(library: Library) -> List<Document> {
  library.manuals.map(manual => {
    text = fragments.expand(manual.text, library.files) catch e {
      fail corpus.Invalid { manual: manual.name, line: e.line, message: e.problem.message() }
    }

    Document { name: manual.name, text }
  })
}
