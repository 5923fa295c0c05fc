// Keeps passages from running over a heading, for --by-section.
import ./corpus { Corpus }
import ./markup

// Parts the blocks just above each heading. A box or an item with a heading inside it can't be cut
// there, so it's set aside.
pub fn divide(edit source: Corpus, edit is_taken: List<Bool>) {
  headings = source.manuals.map(manual => headings_of(manual.text))
  for at in 0..source.entries.size {
    (manual, block) = (source.entries[at].manual, source.entries[at].block)
    if has_any_in(headings[manual], block.start + 1, block.end) { is_taken[at] = true }
    if source.entries[at].gap is none { continue }
    above = source.entries[at - 1].block
    if has_any_in(headings[manual], above.end, block.start + 1) { source.part_above(at) }
  }
}

fn headings_of(manual: Str) -> List<Size> {
  markup.headings(manual) catch _ { panic("the corpus has no box that's closed but not opened") }
}

// Says whether any of these offsets, which are in order, is in `from..to`.
fn has_any_in(offsets: [Size], from: Int, to: Int) -> Bool {
  offsets.get(offsets.partition_point(offset => offset < from)) is some(next) and next < to
}
