// Keeps passages from running over a heading, for --by-section.
import ./corpus { Corpus, Document, Entry }
import ./markup

// Says whether a run of blocks has no heading but on its first line.
pub spec fn is_in_one(source: Corpus, start: Int, length: Int) -> Bool {
  source.is_run(start, length)
    and markup.has_no_heading(
      source.manuals[source.entries[start].manual].text,
      source.entries[start].block.start + 1,
      source.entries[start + length - 1].block.end,
    )
}

// Says whether every run of blocks that aren't taken lies within one section.
pub spec fn is_divided(source: Corpus, is_taken: [Bool]) -> Bool {
  is_taken.size == source.entries.size and every start: Int, length: Int {
    if source.is_run(start, length) and every at in start..start + length { not is_taken[at] } {
      is_in_one(source, start, length)
    }
  }
}

// Parts the blocks just above each heading. A box or an item with a heading inside it can't be cut
// there, so it's set aside.
pub fn divide(edit source: Corpus, edit is_taken: List<Bool>) {
  require is_taken.size == source.entries.size
  claim source.manuals == old source.manuals and is_divided(source, is_taken)

  headings = source.manuals.map(manual => headings_of(manual.text))
  for at in 0..source.entries.size {
    invariant every done in 0..at { is_clear(source.entries, is_taken, headings, done) }

    (manual, block) = (source.entries[at].manual, source.entries[at].block)
    if has_any_in(headings[manual], block.start + 1, block.end) { is_taken[at] = true }
    if source.entries[at].gap is none { continue }
    above = source.entries[at - 1].block
    if has_any_in(headings[manual], above.end, block.start + 1) { source.part_above(at) }
  }

  prove every start: Int, length: Int {
    if source.is_run(start, length) and every at in start..start + length { not is_taken[at] } {
      is_in_one(source, start, length)
    }
  } by {
    clear_run_has_none(source, is_taken, headings, start, length)
  }
}

fn headings_of(manual: Str) -> List<Size> {
  claim markup.lists_headings(manual, result)

  markup.headings(manual) catch _ { panic("the corpus has no box that's closed but not opened") }
}

fn has_any_in(offsets: [Size], from: Int, to: Int) -> Bool {
  proved require offsets.is_sorted()
  claim result == not has_none_in(offsets, from, to)

  offsets.get(offsets.partition_point(offset => offset < from)) is some(next) and next < to
}

spec fn has_none_in(offsets: [Size], from: Int, to: Int) -> Bool {
  every offset in offsets { not from <= offset < to }
}

// Says whether a run meets no heading by going through this block, or on into it.
spec fn is_clear(entries: [Entry], is_taken: [Bool], headings: [List<Size>], at: Int) -> Bool {
  if not (0 <= at < entries.size == is_taken.size and entries[at].manual < headings.size) {
    return false
  }

  (own, block) = (headings[entries[at].manual], entries[at].block)
  (is_taken[at] or has_none_in(own, block.start + 1, block.end))
    and (entries[at].gap is none
      or (at > 0 and has_none_in(own, entries[at - 1].block.end, block.start + 1)))
}

proof fn clear_run_has_none(
  source: Corpus,
  is_taken: [Bool],
  headings: [List<Size>],
  start: Int,
  length: Int,
) {
  require source.is_run(start, length)
  require every at in start..start + length {
    is_clear(source.entries, is_taken, headings, at) and not is_taken[at]
  }

  claim source.entries[start + length - 1].manual == source.entries[start].manual
  claim has_none_in(
    headings[source.entries[start].manual],
    source.entries[start].block.start + 1,
    source.entries[start + length - 1].block.end,
  )

  if length > 1 {
    clear_run_has_none(source, is_taken, headings, start, length - 1)
  }
}
