// Keeps passages from running from one section into the next, for --by-section.
import ./corpus { Corpus, Entry }
import ./markup

// Says whether no section starts in a run of blocks, below its first line.
pub spec fn is_in_one(source: Corpus, start: Int, length: Int) -> Bool {
  source.is_run(start, length)
    and markup.starts_no_section(
      source.manuals[source.entries[start].manual].text,
      source.entries[start].block.start + 1,
      source.entries[start + length - 1].block.end,
    )
}

// Says whether every run of blocks lies within one section.
pub spec fn is_divided(source: Corpus) -> Bool {
  every start: Int, length: Int {
    if source.is_run(start, length) { is_in_one(source, start, length) }
  }
}

// Parts the blocks just above each heading. One inside a box or an item isn't a block of its own,
// so it starts no section.
pub fn divide(edit source: Corpus) {
  claim source.manuals == old source.manuals and is_divided(source)

  for at in 0..source.entries.size {
    if source.entries[at].block.kind is :heading { source.part_above(at) }
  }

  prove every start: Int, length: Int {
    if source.is_run(start, length) { is_in_one(source, start, length) }
  } by {
    parted_run_is_in_one(source, start, length)
  }
}

spec fn is_parted(entry: Entry) -> Bool { entry.block.kind is not :heading or entry.gap is none }

proof fn parted_run_is_in_one(source: Corpus, start: Int, length: Int) {
  require source.is_run(start, length)
  require every entry in source.entries { is_parted(entry) }
  claim source.entries[start + length - 1].manual == source.entries[start].manual
  claim is_in_one(source, start, length)

  if length > 1 { parted_run_is_in_one(source, start, length - 1) }
}
