// Makes a new library from an old one and any manuals that are added to it.
import ./corpus { Corpus, Document, Run }
import ./edits { Edit }
import ./extraction
import ./fragments { Use }
import ./layout { Library }
import ./matching
import ./reuse { Template }
import ./rewrite

// `uses` has each manual's references, from the top down.
pub data Update { library: Library, uses: List<List<Use>>, changes: Changes }

// What's different from the old library.
pub data Changes {
  added_manuals: Int,
  added_references: Int = 0,
  added_fragments: Set<Text> = Set(),
  widened: Set<Text> = Set(),
}

// The new library's fragments so far. `added` has each manual's new references, in no order.
data Draft { files: Map<Text, Text>, is_taken: List<Bool>, added: List<List<Use>> }

// `source` has the old library's manuals, expanded, and the added ones. Its blocks are parted
// wherever an old reference is.
pub fn update(before: Library, edit source: Corpus, min_saving: Int) -> Update {
  kept = old_uses(before, source.manuals)
  is_taken = set_aside(edit source, kept)
  var draft = Draft { files: before.files, is_taken, added: List.filled(kept.size, []) }
  widened = draft.reuse_fragments(source)
  added_fragments = draft.make_fragments(source, min_saving)
  uses = List.filled_by(kept.size, at => {
    refitted = kept[at].map(use => refit(use, source.manuals[at].text, widened))
    (refitted + draft.added[at]).sorted_by(use => use.cut.start)
  })

  changes = Changes {
    added_manuals: kept.size - before.manuals.size,
    added_references: draft.added.sum(added => added.size),
    added_fragments,
    widened: Set.of(widened.keys()),
  }

  manuals = List.filled_by(uses.size, at => with_uses(source.manuals[at], uses[at]))
  Update { library: Library { manuals, files: draft.files }, uses, changes }
}

// Returns the references that each of these manuals has in the old library.
fn old_uses(before: Library, manuals: [Document]) -> List<List<Use>> {
  texts = Map.of(before.manuals, manual => (manual.name, manual.text))
  manuals.map(whole => {
    text = texts.get(whole.name) else return []
    fragments.uses_in(text, before.files)
  })
}

// Says of each block whether a reference supplies any of it. A reference may also stand for just
// blank lines, so the block after each one is parted from those above.
fn set_aside(edit source: Corpus, uses: [List<Use>]) -> List<Bool> {
  var is_taken = List.filled(source.entries.size, false)
  for manual, own in uses {
    for use in own {
      first = source.entries.partition_point(e => (e.manual, e.block.end) < (manual, use.cut.start))
      next = source.entries.partition_point(e => (e.manual, e.block.start) <= (manual, use.cut.end))
      for at in first..next { is_taken[at] = true }
      if next < source.entries.size { source.part_above(next) }
    }
  }

  is_taken
}

// Puts the old fragments in place of their free copies. Returns those that had to be widened, as
// they now are.
fn Draft.reuse_fragments(edit self, source: Corpus) -> Map<Text, Template> {
  templates = @files
    .filter_map((name, file) => reuse.template_of(name, file))
    .sorted_by(template => (-@file(template.name).size, template.name[..]))
  found = matching.find_runs(source, @is_taken, templates.map(template => template.wording))
  var widened = Map<Text, Template>()
  for old_template in templates {
    var template = copy old_template
    name = old_template.name
    matches = found.get(template.wording) else panic("each wording was sought")
    runs = matching.take_free(edit @is_taken, matches)
    copies = runs.map(run => source.text_of(run.start, run.length))
    if reuse.widen(@file(name), copies) is some(wider) {
      template = reuse.template_of(name, wider) else panic("a widened file's labels are in order")
      widened[name] = template
      @files[name] = wider
    }

    for at, run in runs { @add_use(source, run, name, template.reference(copies[at])) }
  }

  widened
}

fn Draft.file(self, name: Str) -> Str { @files.get(name) else panic("no fragment is dropped") }

// Shares what's still free, as extract would. Returns the names of the new fragments.
fn Draft.make_fragments(edit self, source: Corpus, min_saving: Int) -> Set<Text> {
  last_number = rewrite.highest_number(@files.keys())
  shared = extraction.share(source, @is_taken, min_saving, last_number)
  for fragment in shared {
    if @files.has(fragment.name) { panic("a new fragment's number is above every old one") }
    @files[fragment.name] = fragment.file
    for at, start in fragment.passage.starts {
      run = Run { start, length: fragment.passage.length }
      @add_use(source, run, fragment.name, fragment.references[at])
    }
  }

  Set.of(shared.map(fragment => fragment.name))
}

fn Draft.add_use(edit self, source: Corpus, run: Run, name: Str, reference: Str) {
  first = source.entries[run.start]
  (start, end) = source.span(run.start, run.length)
  cut = Edit { start, end, text: reference }
  @added[first.manual].push(Use { name, cut, line: first.block.first_line })
}

// If its fragment was widened, an old reference gains the values that it stood for.
fn refit(use: Use, whole: Str, widened: Map<Text, Template>) -> Use {
  template = widened.get(use.name) else return use
  text = template.reference(whole[use.cut.start..use.cut.end])
  Use { ..use, cut: Edit { ..use.cut, text } }
}

fn with_uses(whole: Document, uses: [Use]) -> Document {
  Document { name: whole.name, text: edits.apply(whole.text, uses.map(use => use.cut)) }
}
