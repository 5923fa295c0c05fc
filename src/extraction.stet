// Puts the steps together: from manuals to a library of fragments and references, and back.
import big
import ./corpus { Corpus, Document }
import ./expansion
import ./fragments
import ./layout { Library }
import ./origins
import ./rewrite { Fragment }
import ./search
import ./sections

pub data Extraction { library: Library, shared: List<Fragment> }

// Says whether every fragment, and every place where one was taken out, is whole blocks.
pub spec fn cuts_no_block(library: Library, originals: [Document]) -> Bool {
  library.manuals.size == originals.size
    and (every at, original in originals {
      rewrite.keeps_blocks_whole(original.text, library.manuals[at].text)
    })
    and every _, file in library.files { rewrite.is_cut_whole(originals, file) }
}

pub spec fn keeps_to_sections(library: Library, originals: [Document]) -> Bool {
  every _, file in library.files { rewrite.is_cut_from_section(originals, file) }
}

pub fn extract(edit source: Corpus, min_saving: Int, by_section: Bool) -> Extraction {
  claim source.manuals == old source.manuals and cuts_no_block(result.library, source.manuals)
  claim if by_section { keeps_to_sections(result.library, source.manuals) }
  claim every i, later in result.shared {
    every earlier in result.shared[..i] { search.are_apart(earlier.passage, later.passage) }
  }

  if by_section { sections.divide(edit source) }
  is_taken = List.filled(source.entries.size, false)
  shared = share(source, is_taken, min_saving, big.Integer.from_int(0))
  library = Library {
    manuals: rewrite.with_references(source, shared),
    files: Map.of(shared, fragment => (fragment.name, fragment.file)),
  }

  Extraction { library, shared }
}

// Makes fragments of the blocks that aren't taken, and numbers them on from `last_number`.
pub fn share(
  source: Corpus,
  is_taken: [Bool],
  min_saving: Int,
  last_number: big.Integer,
) -> List<Fragment> {
  claim every fragment in result {
    source.has_copies(fragment.passage)
      and rewrite.is_cut_whole(source.manuals, fragment.file)
      and every line in fragment.references { fragments.is_reference_line(line) }
  }

  claim if sections.is_divided(source) {
    every fragment in result { rewrite.is_cut_from_section(source.manuals, fragment.file) }
  }

  claim every i, later in result {
    every earlier in result[..i] { search.are_apart(earlier.passage, later.passage) }
  }

  var shared = List<Fragment>()
  chosen = search.choose(source, is_taken, min_saving)
  for at, passage in chosen {
    invariant every kept in shared { chosen[..at].has(kept.passage) }

    name = rewrite.name_of(last_number.add_int(shared.size + 1))
    fragment = rewrite.make_fragment(source, passage, name)

    // The search doesn't count every byte.
    if fragment.saving(source) >= min_saving { shared.push(fragment) }
  }

  shared
}

// Returns all the files to save, once they've been seen to expand to the original manuals.
pub fn checked_files(
  take library: Library,
  reports: [Document],
  originals: [Document],
) -> List<Document> {
  claim expands_to(result, originals)

  var files = layout.files_of(library)
  files.extend(reports)
  if not expands_to(files, originals) { panic("the references don't expand to the manuals") }
  files
}

pub fn expands_to(files: [Document], originals: [Document]) -> Bool {
  claim if result and layout.library_in(files) returns library {
    are_expansions(library, originals)
  }

  expanded = expand(layout.library_in(files)) catch _ { return false }
  expanded == originals
}

pub spec fn are_expansions(library: Library, whole: [Document]) -> Bool {
  whole.size == library.manuals.size and every at, manual in library.manuals {
    whole[at].name == manual.name
      and expansion.is_expansion(manual.text, library.files, whole[at].text)
  }
}

pub fn expand(library: Library) -> List<Document> {
  claim if succeeds { are_expansions(library, result) }
  claim if succeeds {
    every manual in result { corpus.is_finished(manual.text) }
  }

  library.manuals.map(manual => {
    expanded = expansion.expand(manual.text, library.files) catch e {
      fail corpus.Invalid { manual: manual.name, line: e.line, message: e.problem.message() }
    }

    whole = Document { name: manual.name, text: take expanded.text }
    corpus.check(whole) catch e {
      // If the manual leaves a listing open, a fragment's fence may close it and take the blame.
      corpus.check_nesting(manual)
      fail corpus.Invalid { ..e, line: origins.source_line(manual.text, expanded.passages, e.line) }
    }

    whole
  })
}
