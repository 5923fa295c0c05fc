// Chooses the passages to share, greedily: first the one that saves the most, then the one that
// saves the most among the blocks that are still free, and so on.
part search_rules

import ./corpus { Corpus, Passage }
import ./saving { Meter }

data Candidate { passage: Passage, saving: Int }

// All the places where one run of free blocks occurs. Unlike a passage's copies, they may overlap.
data Repeat { starts: List<Size>, length: Size }

// Of two passages that save the same, the one that starts first wins, and then the longer one.
type Rank = (Int, Int, Int)

fn Candidate.rank(self) -> Rank { (@saving, -@passage.starts[0], @passage.length) }

// `best` has the best passage that begins with each wording, and `queue` their ranks, along with
// some that are out of date. `reach` has, for each position, the length of the longest run that
// was measured from there.
type Search {
  min_saving: Int,
  is_taken: List<Bool>,
  reach: List<Size>,
  best: List<Candidate?>,
  queue: Heap<(Rank, Size)> = Heap(),
}

fn comes_first(one: (Rank, Size), other: (Rank, Size)) -> Bool { one > other }

// Returns the passages in the order they were chosen. Each saves at least `min_saving` bytes.
pub fn choose(source: Corpus, min_saving: Int) -> List<Passage> {
  claim every passage in result { is_passage(source, passage) }
  claim every i in 0..result.size {
    every j in 0..i { are_apart(result[j], result[i]) }
  }

  var search = Search {
    min_saving,
    is_taken: List.filled(source.entries.size, false),
    reach: List.filled(source.entries.size, 0),
    best: List.filled(source.wordings.size, none),
  }

  for wording in 0..source.wordings.size { search.update(source, wording) }

  var chosen = List<Passage>()
  while search.queue.pop(comes_first) is some((rank, wording)) {
    invariant every id, best in search.best { search.is_current(source, id, best) }
    invariant every earlier in chosen { is_passage(source, earlier) and search.has_taken(earlier) }

    candidate = search.best[wording] else continue
    if candidate.rank() != rank { continue }
    passage = candidate.passage
    affected = search.affected_by(source, passage)
    prove every earlier in chosen { are_apart(earlier, passage) } by {
      free_is_apart_from_taken(search, earlier, passage)
    }

    spec before = search
    search.take_copies(passage)
    prove every id, best in search.best {
      affected.has(id) or search.is_current(source, id, best)
    } by {
      unaffected_stays_current(before, search, source, passage, affected, id, best)
    }

    for stale in affected {
      invariant every id, best in search.best {
        _rest.has(id) or search.is_current(source, id, best)
      }

      search.update(source, stale)
    }

    chosen.push(passage)
  }

  chosen
}

fn Search.take_copies(edit self, passage: Passage) {
  proved require every start in passage.starts { @is_free(start, passage.length) }
  claim @took(old self, passage) and @has_taken(passage)

  for start in passage.starts {
    for at in start..start + passage.length { @is_taken[at] = true }
  }
}

// Returns the wordings whose best passage may change when this one is taken. A saving can rise as
// well as fall, as when the one copy that made a value into a parameter goes.
fn Search.affected_by(self, source: Corpus, passage: Passage) -> Set<Size> {
  claim every start in passage.starts { @notices(source, result, start, passage.length) }

  var affected = Set<Size>()
  for start in passage.starts {
    spec earlier = affected

    // The block after the copy counts too, since runs from there can no longer start earlier.
    end = start + passage.length
    for at in start..end {
      invariant every wording in earlier { affected.has(wording) }
      invariant every done in start..at {
        done < source.entries.size and affected.has(source.entries[done].wording)
      }

      affected.add(source.entries[at].wording)
    }

    if @step_to(source, end) is some((_, wording)) { affected.add(wording) }

    spec inside = affected
    var at = start
    while source.entries[at].gap is not none and not @is_taken[at - 1] {
      invariant at <= start and every wording in inside { affected.has(wording) }
      invariant every done in at..start {
        if @runs_into(source, done, start) { affected.has(source.entries[done].wording) }
      }

      at -= 1
      if at + @reach[at] > start { affected.add(source.entries[at].wording) }
    }
  }

  affected
}

// Finds the best passage that begins with this wording. Every length is measured, since a block
// with many parameters can cost more than it saves.
fn Search.update(edit self, source: Corpus, wording: Size) {
  proved require @fits(source)
  claim @is_taken == old @is_taken and @min_saving == old @min_saving
  claim wording < @best.size and @is_current(source, wording, @best[wording])
  claim @best == (old @best).with_item_at(wording, @best[wording])
  claim @fits(source)
  claim every at, entry in source.entries {
    if entry.wording != wording { @reach[at] == (old @reach)[at] }
  }

  starts = source.wordings[wording].positions.filter(at => not @is_taken[at])
  for start in starts { @reach[start] = 0 }

  var pending: List<Repeat> = [Repeat { starts, length: 1 }]
  var best: Candidate? = none, meter = Meter()
  while pending.pop() is some(repeat) {
    invariant @fits(source) and @is_current(source, wording, best)
    invariant every waiting in pending { @is_repeat(source, wording, waiting) }

    passage = Passage { starts: without_overlaps(repeat), length: repeat.length }
    if passage.starts.size < 2 or @is_better_from_earlier(source, repeat) { continue }
    @note_reach(repeat)

    saved = meter.measure(source, passage.starts, passage.length)
    candidate = Candidate { passage, saving: saved }
    if saved >= @min_saving and (best is not some(other) or candidate.rank() > other.rank()) {
      best = candidate
    }

    pending.append(@lengthen(source, repeat))
  }

  if best is some(found) { @queue.push((found.rank(), wording), comes_first) }
  @best[wording] = best
}

fn Search.note_reach(edit self, repeat: Repeat) {
  claim identical(self, Search { ..old self, reach: @reach }) and @reach.size == old @reach.size
  claim every start in repeat.starts { start < @reach.size and @reach[start] >= repeat.length }
  claim every at, length in old @reach {
    @reach[at] == length or (@reach[at] > length and repeat.starts.has(at))
  }

  for start in repeat.starts { @reach[start] = max(@reach[start], repeat.length) }
}

// Says whether this run, and every longer one, would save more by starting a block earlier.
// Skipping those keeps two long manuals that are alike from being compared from each of their
// blocks. It only holds for copies in different manuals, which can't come to overlap.
fn Search.is_better_from_earlier(self, source: Corpus, repeat: Repeat) -> Bool {
  first = source.entries[repeat.starts[0]]
  gap = first.gap else return false
  before = source.entries[repeat.starts[0] - 1]
  for index, start in repeat.starts {
    entry = source.entries[start]
    if entry.gap != gap or @is_taken[start - 1] { return false }
    if source.entries[start - 1].wording != before.wording { return false }
    if index > 0 and source.entries[repeat.starts[index - 1]].manual == entry.manual {
      return false
    }
  }

  saving.always_gains(source, before, gap)
}

// Returns the gap and the wording by which a run would go on to `next`, if it can.
fn Search.step_to(self, source: Corpus, next: Size) -> (Size, Size)? {
  if next == source.entries.size or @is_taken[next] { return none }
  ((try source.entries[next].gap).id, source.entries[next].wording)
}

// Returns the repeats that are one block longer, one for each way in which this one goes on.
fn Search.lengthen(self, source: Corpus, repeat: Repeat) -> List<Repeat> {
  claim every longer in result {
    longer.length == repeat.length + 1 and every start in longer.starts {
      repeat.starts.has(start) and @can_step_to(source, start + repeat.length)
    }
  }

  var longer = Map<(Size, Size), Repeat>()
  for start in repeat.starts {
    step = @step_to(source, start + repeat.length) else continue
    longer.get_or_insert(step, Repeat { starts: [], length: repeat.length + 1 }).starts.push(start)
  }

  longer.values()
}

// Where a run overlaps itself, taking its copies from the left keeps as many as possible.
fn without_overlaps(repeat: Repeat) -> List<Size> {
  claim every i in 1..result.size { result[i - 1] + repeat.length <= result[i] }
  claim every start in result { repeat.starts.has(start) }

  var kept = List<Size>()
  for start in repeat.starts {
    if kept.last() is not some(last) or last + repeat.length <= start { kept.push(start) }
  }

  kept
}
