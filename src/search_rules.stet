part of search

// The terms and lemmas for the proof that no block goes into two fragments. The search keeps a best
// candidate for each opening, so the proof shows that none is kept once one of its blocks is taken.

// Says whether a passage has at least two copies, each within one manual and clear of the next.
spec fn is_passage(source: Corpus, passage: Passage) -> Bool {
  source.has_copies(passage) and every i in 1..passage.starts.size {
    passage.starts[i - 1] + passage.length <= passage.starts[i]
  }
}

pub spec fn are_apart(one: Passage, other: Passage) -> Bool {
  every a in one.starts {
    every b in other.starts { a + one.length <= b or b + other.length <= a }
  }
}

// Says whether none of a passage's blocks is taken.
pub spec fn avoids(passage: Passage, is_taken: [Bool]) -> Bool {
  every start in passage.starts {
    start + passage.length <= is_taken.size
      and every at in start..start + passage.length { not is_taken[at] }
  }
}

spec fn Search.is_free(self, start: Int, length: Int) -> Bool {
  0 <= start
    and start + length <= @is_taken.size
    and every at in start..start + length { not @is_taken[at] }
}

spec fn Search.has_taken(self, passage: Passage) -> Bool {
  every start in passage.starts {
    start + passage.length <= @is_taken.size
      and every at in start..start + passage.length { @is_taken[at] }
  }
}

// Says whether a run is free, has this opening and is no longer than was measured. Only the
// last opening at a position relies on its reach, since that's the one that resets it.
spec fn Search.watches(self, source: Corpus, id: Int, start: Int, length: Int) -> Bool {
  source.is_run(start, length)
    and @is_free(start, length)
    and @fits(source)
    and 0 <= id < @openings.all.size
    and @openings.at[start].has(id)
    and (length <= @openings.all[id].length
      or (@openings.at[start].last() == id and length <= @reach[start]))
}

// Says whether a candidate could be taken now, and would be looked at again if that changed.
spec fn Search.is_current(self, source: Corpus, id: Int, best: Candidate?) -> Bool {
  best is not some(candidate)
    or (is_passage(source, candidate.passage)
      and candidate.saving >= @min_saving
      and every start in candidate.passage.starts {
        @watches(source, id, start, candidate.passage.length)
      })
}

spec fn Search.is_repeat(self, source: Corpus, opening: Opening, repeat: Repeat) -> Bool {
  (repeat.length == opening.length or not opening.is_slight) and every start in repeat.starts {
    source.is_run(start, repeat.length)
      and @is_free(start, repeat.length)
      and opening.positions.has(start)
  }
}

spec fn Search.can_step_to(self, source: Corpus, next: Int) -> Bool {
  0 <= next < source.entries.size and source.entries[next].gap is not none and @is_free(next, 1)
}

spec fn Search.fits(self, source: Corpus) -> Bool {
  @is_taken.size == @reach.size == @openings.at.size == source.entries.size
}

// Says whether a run of this opening that starts at `from` may go on into the block at `to`.
spec fn Search.runs_into(self, source: Corpus, id: Int, from: Int, to: Int) -> Bool {
  source.is_run(from, to - from + 1) and @is_free(from, to - from) and @reaches(id, from, to)
}

spec fn Search.reaches(self, id: Int, from: Int, to: Int) -> Bool {
  0 <= from < @reach.size
    and 0 <= id < @openings.all.size
    and from + max(@openings.all[id].length, @reach[from]) > to
}

// Says whether `affected` has the opening of each run that starts in this copy or goes on into it.
spec fn Search.notices(self, source: Corpus, affected: Set<Size>, start: Int, length: Int) -> Bool {
  every at, ids in @openings.at {
    every id in ids {
      if start <= at < start + length or (at < start and @runs_into(source, id, at, start)) {
        affected.has(id)
      }
    }
  }
}

// Says whether the only change since `before` is that this passage's blocks are taken.
spec fn Search.took(self, before: Search, passage: Passage) -> Bool {
  identical(self, Search { ..before, is_taken: @is_taken })
    and @is_taken.size == before.is_taken.size
    and every at, was_taken in before.is_taken {
      @is_taken[at]
        == (was_taken or any start in passage.starts { start <= at < start + passage.length })
    }
}

proof fn free_is_apart_from_taken(search: Search, taken: Passage, free: Passage) {
  require taken.length > 0 and free.length > 0 and search.has_taken(taken)
  require every start in free.starts { search.is_free(start, free.length) }
  claim are_apart(taken, free)
}

// A run that meets a copy either starts in it or goes on into it, and both are noticed.
proof fn unaffected_stays_current(
  before: Search,
  after: Search,
  source: Corpus,
  passage: Passage,
  affected: Set<Size>,
  id: Size,
  best: Candidate?,
) {
  require after.took(before, passage) and before.is_current(source, id, best)
  require every start in passage.starts { before.notices(source, affected, start, passage.length) }
  claim affected.has(id) or after.is_current(source, id, best)
}
