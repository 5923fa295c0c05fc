// Chooses the passages to share, greedily: first the one that saves the most, then the one that
// saves the most among the blocks that are still free, and so on.
part search_rules

import ./corpus { Corpus, Passage }
import ./openings { Opening, Openings }
import ./saving { Meter }

data Candidate { passage: Passage, saving: Int }

// All the places where one run of free blocks occurs. Unlike a passage's copies, they may overlap.
data Repeat { starts: List<Size>, length: Size }

// Of two passages that save the same, the one that starts first wins, and then the longer one.
type Rank = (Int, Int, Int)

fn Candidate.rank(self) -> Rank { (@saving, -@passage.starts[0], @passage.length) }

// `best` has the best passage of each opening, and `queue` their ranks, along with some that are
// out of date. `reach` has, for each position, the length of the longest run that was measured from
// there.
type Search {
  min_saving: Int,
  openings: Openings,
  is_taken: List<Bool>,
  reach: List<Size>,
  best: List<Candidate?>,
  queue: Heap<(Rank, Size)> = Heap(),
}

fn comes_first(one: (Rank, Size), other: (Rank, Size)) -> Bool { one > other }

// Returns the passages in the order they were chosen. Each saves at least `min_saving` bytes.
// `is_taken` says of each block whether it's out of bounds from the start.
pub fn choose(source: Corpus, is_taken: [Bool], min_saving: Int) -> List<Passage> {
  require is_taken.size == source.entries.size
  claim every passage in result { is_passage(source, passage) }
  claim every passage in result { avoids(passage, is_taken) }
  claim every i in 0..result.size {
    every j in 0..i { are_apart(result[j], result[i]) }
  }

  found = openings.find(source)
  count = found.all.size
  var search = Search {
    min_saving,
    openings: found,
    is_taken,
    reach: List.filled(source.entries.size, 0),
    best: List.filled(count, none),
  }

  for id in 0..count { search.update(source, id) }

  var chosen = List<Passage>()
  while search.queue.pop(comes_first) is some((rank, opening)) {
    invariant every id, best in search.best { search.is_current(source, id, best) }
    invariant every earlier in chosen { is_passage(source, earlier) and search.has_taken(earlier) }

    // A block that's taken stays so, and so nothing that's chosen has one that began that way.
    invariant search.is_taken.size == is_taken.size
    invariant every at, was_taken in is_taken { search.is_taken[at] or not was_taken }
    invariant every earlier in chosen { avoids(earlier, is_taken) }

    candidate = search.best[opening] else continue
    if candidate.rank() != rank { continue }
    passage = candidate.passage
    affected = search.affected_by(source, passage)
    prove every earlier in chosen { are_apart(earlier, passage) } by {
      free_is_apart_from_taken(search, earlier, passage)
    }

    spec before = search
    search.take_copies(passage)
    prove every id, best in search.best {
      affected.has(id) or search.is_current(source, id, best)
    } by {
      unaffected_stays_current(before, search, source, passage, affected, id, best)
    }

    for stale in affected {
      invariant every id, best in search.best {
        _rest.has(id) or search.is_current(source, id, best)
      }

      search.update(source, stale)
    }

    chosen.push(passage)
  }

  chosen
}

fn Search.take_copies(edit self, passage: Passage) {
  proved require every start in passage.starts { @is_free(start, passage.length) }
  claim @took(old self, passage) and @has_taken(passage)

  for start in passage.starts {
    for at in start..start + passage.length { @is_taken[at] = true }
  }
}

// Returns the openings whose best passage may change when this one is taken. A saving can rise as
// well as fall, as when the one copy that made a value into a parameter goes.
fn Search.affected_by(self, source: Corpus, passage: Passage) -> Set<Size> {
  claim every start in passage.starts { @notices(source, result, start, passage.length) }

  var affected = Set<Size>(), previous = 0
  for start in passage.starts {
    invariant @notices(source, affected, previous, 0)

    spec earlier = affected

    // The block after the copy counts too, since runs from there can no longer start earlier.
    end = start + passage.length
    for at in start..end {
      invariant every id in earlier { affected.has(id) }
      invariant every done in start..at {
        done < @openings.at.size and every id in @openings.at[done] { affected.has(id) }
      }

      affected.extend(@openings.at[at])
    }

    if @step_to(source, end) is not none { affected.extend(@openings.at[end]) }

    // A run from before the previous copy was noticed where it went into that one.
    spec inside = affected
    var at = start
    while at != previous and source.entries[at].gap is not none and not @is_taken[at - 1] {
      invariant at <= start and every id in inside { affected.has(id) }
      invariant every done in at..start {
        every id in @openings.at[done] {
          if @runs_into(source, id, done, start) { affected.has(id) }
        }
      }

      at -= 1
      @add_reaching(edit affected, at, start)
    }

    previous = start
  }

  affected
}

// Adds the openings at `from` whose runs were measured as far as the block at `to`.
fn Search.add_reaching(self, edit affected: Set<Size>, from: Size, to: Size) {
  claim every id in old affected { affected.has(id) }
  claim every id in @openings.at[from] {
    if @reaches(id, from, to) { affected.has(id) }
  }

  for id in @openings.at[from] {
    if from + max(@openings.all[id].length, @reach[from]) > to { affected.add(id) }
  }
}

// Finds the best passage of this opening. Every length is measured, since a block with many
// parameters can cost more than it saves.
fn Search.update(edit self, source: Corpus, id: Size) {
  proved require @fits(source)
  claim @is_taken == old @is_taken and @min_saving == old @min_saving
  claim id < @best.size and @is_current(source, id, @best[id])
  claim @best == (old @best).with_item_at(id, @best[id])
  claim @fits(source) and identical(@openings, old @openings)
  claim every at, ids in @openings.at {
    if ids.last() != id { @reach[at] == (old @reach)[at] }
  }

  opening = @openings.all[id]
  if opening.is_slight and @is_too_varied(source, opening) {
    @best[id] = none
    return
  }

  whole = @free_runs(source, opening.positions, opening.length)
  if not opening.is_slight {
    for start in whole.starts { @reach[start] = 0 }
  }

  var pending: List<Repeat> = [whole]
  var best: Candidate? = none, meter = Meter()
  while pending.pop() is some(repeat) {
    invariant @fits(source) and @is_current(source, id, best)
    invariant every at, ids in @openings.at {
      if ids.last() != id { @reach[at] == (old @reach)[at] }
    }

    invariant every waiting in pending { @is_repeat(source, opening, waiting) }

    passage = Passage { starts: without_overlaps(repeat), length: repeat.length }
    if passage.starts.size < 2 or @is_better_from_earlier(source, repeat) { continue }

    saved = meter.measure(source, passage.starts, passage.length)
    candidate = Candidate { passage, saving: saved }
    if saved >= @min_saving and (best is not some(other) or candidate.rank() > other.rank()) {
      best = candidate
    }

    if opening.is_slight { continue }
    @note_reach(repeat)
    pending.append(@lengthen(source, repeat))
  }

  if best is some(found) { @queue.push((found.rank(), id), comes_first) }
  @best[id] = best
}

// Returns the runs of this length that are free, of those that start at these positions.
fn Search.free_runs(self, source: Corpus, positions: [Size], length: Size) -> Repeat {
  starts = positions.filter(start => @has_room(source, start, length))
  Repeat { starts, length }
}

fn Search.has_room(self, source: Corpus, start: Size, length: Size) -> Bool {
  claim if result and length > 0 and @fits(source) {
    source.is_run(start, length) and @is_free(start, length)
  }

  if @is_taken[start] { return false }
  for next in start + 1..start + length {
    if @step_to(source, next) is none { return false }
  }

  true
}

// Says whether a slight opening's copies differ in all their values, so that it can't save
// anything. There may be very many, and the first few are usually enough to tell.
fn Search.is_too_varied(self, source: Corpus, opening: Opening) -> Bool {
  var count = 2
  while count < opening.positions.size {
    sample = @free_runs(source, opening.positions[..count], opening.length)
    passage = Passage { starts: without_overlaps(sample), length: opening.length }
    if passage.starts.size >= 2 and saving.passes_every_value(source, passage) { return true }
    count *= 2
  }

  false
}

fn Search.note_reach(edit self, repeat: Repeat) {
  claim identical(self, Search { ..old self, reach: @reach }) and @reach.size == old @reach.size
  claim every start in repeat.starts { start < @reach.size and @reach[start] >= repeat.length }
  claim every at, length in old @reach {
    @reach[at] == length or (@reach[at] > length and repeat.starts.has(at))
  }

  for start in repeat.starts { @reach[start] = max(@reach[start], repeat.length) }
}

// Says whether this run, and every longer one, would save more by starting a block earlier.
// Skipping those keeps two long manuals that are alike from being compared from each of their
// blocks. It only holds for copies in different manuals, which can't come to overlap.
fn Search.is_better_from_earlier(self, source: Corpus, repeat: Repeat) -> Bool {
  first = source.entries[repeat.starts[0]]
  gap = first.gap else return false
  before = source.entries[repeat.starts[0] - 1]
  for index, start in repeat.starts {
    entry = source.entries[start]
    if entry.gap != gap or @is_taken[start - 1] { return false }
    if source.entries[start - 1].wording != before.wording { return false }
    if index > 0 and source.entries[repeat.starts[index - 1]].manual == entry.manual {
      return false
    }
  }

  saving.always_gains(source, before, gap)
}

// Returns the gap and the wording by which a run would go on to `next`, if it can.
fn Search.step_to(self, source: Corpus, next: Size) -> (Size, Size)? {
  if next == source.entries.size or @is_taken[next] { return none }
  ((try source.entries[next].gap).id, source.entries[next].wording)
}

// Returns the repeats that are one block longer, one for each way in which this one goes on.
fn Search.lengthen(self, source: Corpus, repeat: Repeat) -> List<Repeat> {
  claim every longer in result {
    longer.length == repeat.length + 1 and every start in longer.starts {
      repeat.starts.has(start) and @can_step_to(source, start + repeat.length)
    }
  }

  var longer = Map<(Size, Size), Repeat>()
  for start in repeat.starts {
    step = @step_to(source, start + repeat.length) else continue
    longer.get_or_insert(step, Repeat { starts: [], length: repeat.length + 1 }).starts.push(start)
  }

  longer.values()
}

// Where a run overlaps itself, taking its copies from the left keeps as many as possible.
fn without_overlaps(repeat: Repeat) -> List<Size> {
  claim every i in 1..result.size { result[i - 1] + repeat.length <= result[i] }
  claim every start in result { repeat.starts.has(start) }

  var kept = List<Size>()
  for start in repeat.starts {
    if kept.last() is not some(last) or last + repeat.length <= start { kept.push(start) }
  }

  kept
}
