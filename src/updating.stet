// Makes a new library from an old one and any manuals that are added to it.
import ./corpus { Corpus, Document, Run }
import ./edits { Edit }
import ./extraction
import ./fragments { Use }
import ./layout { Library }
import ./rewrite

// `uses` has each manual's references, from the top down.
pub data Update { library: Library, uses: List<List<Use>>, changes: Changes }

// What's different from the old library.
pub data Changes {
  added_manuals: Int,
  added_references: Int = 0,
  added_fragments: Set<Text> = Set(),
  widened: Set<Text> = Set(),
}

// `source` has the old library's manuals, expanded, and the added ones. Its blocks are parted
// wherever an old reference is.
pub fn update(before: Library, edit source: Corpus, min_saving: Int) -> Update {
  kept = old_uses(before, source.manuals)
  is_taken = set_aside(edit source, kept)
  var files = copy before.files, added = List.filled(kept.size, List<Use>())
  var changes = Changes { added_manuals: kept.size - before.manuals.size }
  last_number = rewrite.highest_number(files.keys())
  for fragment in extraction.share(source, is_taken, min_saving, last_number) {
    if files.has(fragment.name) { panic("a new fragment's number is above every old one") }
    files[fragment.name] = fragment.file
    changes.added_fragments.add(fragment.name)
    for at, start in fragment.passage.starts {
      run = Run { start, length: fragment.passage.length }
      add_use(edit added, source, run, fragment.name, fragment.references[at])
    }
  }

  changes.added_references = added.sum(uses => uses.size)
  uses = List.filled_by(kept.size, at => (kept[at] + added[at]).sorted_by(use => use.cut.start))
  manuals = List.filled_by(uses.size, at => with_uses(source.manuals[at], uses[at]))
  Update { library: Library { manuals, files }, uses, changes }
}

// Returns the references that each of these manuals has in the old library.
fn old_uses(before: Library, manuals: [Document]) -> List<List<Use>> {
  texts = Map.of(before.manuals, manual => (manual.name, manual.text))
  manuals.map(whole => {
    text = texts.get(whole.name) else return []
    fragments.uses_in(text, before.files)
  })
}

// Says of each block whether a reference supplies any of it. A reference may also stand for just
// blank lines, so the block after each one is parted from those above.
fn set_aside(edit source: Corpus, uses: [List<Use>]) -> List<Bool> {
  var is_taken = List.filled(source.entries.size, false)
  for manual, own in uses {
    for use in own {
      first = source.entries.partition_point(e => (e.manual, e.block.end) < (manual, use.cut.start))
      next = source.entries.partition_point(e => (e.manual, e.block.start) <= (manual, use.cut.end))
      for at in first..next { is_taken[at] = true }
      if next < source.entries.size { source.part_above(next) }
    }
  }

  is_taken
}

fn add_use(edit uses: [List<Use>], source: Corpus, run: Run, name: Str, reference: Str) {
  first = source.entries[run.start]
  (start, end) = source.span(run.start, run.length)
  cut = Edit { start, end, text: reference }
  uses[first.manual].push(Use { name, cut, line: first.block.first_line })
}

fn with_uses(whole: Document, uses: [Use]) -> Document {
  Document { name: whole.name, text: edits.apply(whole.text, uses.map(use => use.cut)) }
}
