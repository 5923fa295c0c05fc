// Puts the steps together: from manuals to a library of fragments and references, and back.
import ./corpus { Corpus, Document }
import ./fragments
import ./layout { Library }
import ./rewrite { Fragment }
import ./search

pub data Extraction { library: Library, shared: List<Fragment> }

pub fn extract(source: Corpus, min_saving: Int) -> Extraction {
  shared = rewrite.make_fragments(source, search.choose(source, min_saving))
  library = Library {
    manuals: rewrite.with_references(source, shared),
    files: Map.of(shared, fragment => (fragment.name, fragment.file)),
  }

  Extraction { library, shared }
}

// Returns all the files to save, once they've been seen to expand to the original manuals.
pub fn checked_files(
  take library: Library,
  reports: [Document],
  originals: [Document],
) -> List<Document> {
  claim expands_to(result, originals)

  var files = layout.files_of(library)
  files.extend(reports)
  if not expands_to(files, originals) { panic("the references don't expand to the manuals") }
  files
}

pub fn expands_to(files: [Document], originals: [Document]) -> Bool {
  claim if result and layout.library_in(files) returns library {
    are_expansions(library, originals)
  }

  expanded = expand(layout.library_in(files)) catch _ { return false }
  expanded == originals
}

spec fn are_expansions(library: Library, whole: [Document]) -> Bool {
  whole.size == library.manuals.size and every at, manual in library.manuals {
    whole[at].name == manual.name
      and fragments.is_expansion(manual.text, library.files, whole[at].text)
  }
}

pub fn expand(library: Library) -> List<Document> {
  claim if succeeds { are_expansions(library, result) }

  library.manuals.map(manual => {
    text = fragments.expand(manual.text, library.files) catch e {
      fail corpus.Invalid { manual: manual.name, line: e.line, message: e.problem.message() }
    }

    Document { name: manual.name, text }
  })
}
