// Makes a new library from an old one and any manuals that are added to it.
part updating_rules

import ./corpus { Corpus, Document, Run }
import ./edits { Edit }
import ./extraction
import ./fragments
import ./layout { Library }
import ./matching
import ./origins { Use }
import ./reuse { Template }
import ./rewrite
import ./sections

// `uses` has each manual's references, from the top down.
pub data Update { library: Library, uses: List<List<Use>>, changes: Changes }

// What's different from the old library.
pub data Changes {
  added_manuals: Int,
  added_references: Int,
  added_fragments: Set<Text>,
  widened: Set<Text>,
}

// The new library's fragments so far. `added` has each manual's new references, in no order.
data Draft { files: Map<Text, Text>, is_taken: List<Bool>, added: List<List<Use>> }

// `source` has the old library's manuals, expanded, and the added ones. Its blocks are parted
// wherever an old reference is, and with `by_section` above each heading too.
pub fn update(before: Library, edit source: Corpus, min_saving: Int, by_section: Bool) -> Update {
  claim builds_on(before, result.library, old source.manuals, old_uses(before, old source.manuals))
  claim if by_section {
    adds_by_section(before.files, result.library.files, old source.manuals)
  }

  kept = old_uses(before, source.manuals)
  is_taken = set_aside(edit source, kept)
  var draft = Draft { files: before.files, is_taken, added: List.filled(kept.size, []) }
  widened = draft.reuse_fragments(source, before.files)

  // This has to come after the old fragments are used, since they may cover several sections.
  if by_section { sections.divide(edit source) }
  added_fragments = draft.make_fragments(source, min_saving)
  var manuals = List<Document>(), uses = List<List<Use>>()
  for at, whole in source.manuals {
    invariant manuals.size == at and every done in 0..at {
      is_recut(source.manuals[done].text, kept[done], manuals[done].text)
    }

    (text, own) = with_uses(whole.text, kept[at], draft.added[at], widened)
    manuals.push(Document { name: whole.name, text })
    uses.push(own)
  }

  changes = Changes {
    added_manuals: kept.size - before.manuals.size,
    added_references: draft.added.sum(added => added.size),
    added_fragments,
    widened: Set.of(widened.keys()),
  }

  Update { library: Library { manuals, files: draft.files }, uses, changes }
}

// Returns the references that each of these manuals has in the old library.
pub fn old_uses(before: Library, manuals: [Document]) -> List<List<Use>> {
  claim result.size == manuals.size
  claim every own in result {
    every use in own { fragments.names(use.cut.text, use.name) }
  }

  claim every at, whole in manuals {
    namesakes = before.manuals.filter(manual => manual.name == whole.name)
    if namesakes.is_empty() {
      result[at].is_empty()
    } else {
      any manual in namesakes { result[at] == origins.uses_in(manual.text, before.files) }
    }
  }

  texts = Map.of(before.manuals, manual => (manual.name, manual.text))
  manuals.map(whole => {
    text = texts.get(whole.name) else return []
    origins.uses_in(text, before.files)
  })
}

// Says of each block whether a reference supplies any of it. A reference may also stand for just
// blank lines, so the block after each one is parted from those above.
fn set_aside(edit source: Corpus, uses: [List<Use>]) -> List<Bool> {
  claim source.manuals == old source.manuals

  var is_taken = List.filled(source.entries.size, false)
  for manual, own in uses {
    for use in own {
      first = source.entries.partition_point(e => (e.manual, e.block.end) < (manual, use.cut.start))
      next = source.entries.partition_point(e => (e.manual, e.block.start) <= (manual, use.cut.end))
      for at in first..next { is_taken[at] = true }
      if next < source.entries.size { source.part_above(next) }
    }
  }

  is_taken
}

// Puts the old fragments in place of their free copies. Returns those that had to be widened, as
// they now are.
fn Draft.reuse_fragments(edit self, source: Corpus, files: Map<Text, Text>) -> Map<Text, Template> {
  proved require are_whole(source.manuals, @added) and keeps_fragments(files, @files)
  claim are_whole(source.manuals, @added) and keeps_fragments(files, @files)
  claim are_by_name(result)
  claim every name, _ in @files { files.has(name) or (old @files).has(name) }

  templates = files
    .filter_map((name, file) => reuse.template_of(name, file))
    .sorted_by(template => (-file_named(files, template.name).size, template.name[..]))
  found = matching.find_runs(source, @is_taken, templates.map(template => template.wording))
  var widened = Map<Text, Template>()
  for old_template in templates {
    invariant are_whole(source.manuals, @added) and keeps_fragments(files, @files)
    invariant are_by_name(widened)
    invariant every name, _ in @files { files.has(name) or (old @files).has(name) }

    var template = copy old_template
    name = old_template.name
    matches = found.get(template.wording) else panic("each wording was sought")
    runs = matching.take_free(edit @is_taken, matches)
    copies = runs.map(run => source.text_of(run.start, run.length))
    if reuse.widen(file_named(files, name), copies) is some(wider) {
      template = reuse.template_of(name, wider) else panic("a widened file's labels are in order")
      widened[name] = template
      @files[name] = wider
    }

    for at, run in runs { @add_use(source, run, name, template.reference(copies[at])) }
  }

  widened
}

fn file_named(files: Map<Text, Text>, name: Str) -> Str {
  files.get(name) else panic("each template is made from a file")
}

// Shares what's still free, as extract would. Returns the names of the new fragments.
fn Draft.make_fragments(edit self, source: Corpus, min_saving: Int) -> Set<Text> {
  proved require are_whole(source.manuals, @added)
  claim are_whole(source.manuals, @added)
  claim every name, file in old @files { @files.get(name) == file }
  claim if sections.is_divided(source) { adds_by_section(old @files, @files, source.manuals) }

  last_number = rewrite.highest_number(@files.keys())
  shared = extraction.share(source, @is_taken, min_saving, last_number)
  for fragment in shared {
    if @files.has(fragment.name) { panic("a new fragment's number is above every old one") }
    @files[fragment.name] = fragment.file
    for at, start in fragment.passage.starts {
      run = Run { start, length: fragment.passage.length }
      @add_use(source, run, fragment.name, fragment.references[at])
    }
  }

  Set.of(shared.map(fragment => fragment.name))
}

fn Draft.add_use(edit self, source: Corpus, run: Run, name: Str, reference: Str) {
  proved require source.is_run(run.start, run.length) and fragments.is_reference_line(reference)
  proved require are_whole(source.manuals, @added)
  claim are_whole(source.manuals, @added) and identical(@files, old @files)

  first = source.entries[run.start]
  (start, end) = source.span(run.start, run.length)
  cut = Edit { start, end, text: reference }
  @added[first.manual].push(Use { name, cut, line: first.block.first_line })
}

// If its fragment was widened, an old reference gains the values that it stood for.
fn refit(use: Use, whole: Str, widened: Map<Text, Template>) -> Use {
  proved require are_by_name(widened) and fragments.names(use.cut.text, use.name)
  claim stands_in_for(result.cut, use)

  template = widened.get(use.name) else return use
  text = template.reference(whole[use.cut.start..use.cut.end])
  Use { ..use, cut: Edit { ..use.cut, text } }
}

// Returns a manual with its old and new references, and all of those from the top down.
fn with_uses(
  whole: Str,
  kept: [Use],
  added: [Use],
  widened: Map<Text, Template>,
) -> (Text, List<Use>) {
  proved require are_by_name(widened)
  proved require every use in kept { fragments.names(use.cut.text, use.name) }
  proved require every use in added { rewrite.is_whole_cut(whole, use.cut) }
  claim is_recut(whole, kept, result.0)

  var uses = kept.map(use => refit(use, whole, widened))
  uses.extend(added)
  uses.sort_by(use => use.cut.start)
  cuts = uses.map(use => use.cut)
  prove are_recuts(whole, kept, cuts)
  (edits.apply(whole, cuts), uses)
}
