// Chooses the passages to share, greedily: first the one that saves the most, then the one that
// saves the most among the blocks that are still free, and so on.
import ./corpus { Corpus, Passage }
import ./saving { Meter }

data Candidate { passage: Passage, saving: Int }

// All the places where one run of free blocks occurs. Unlike a passage's copies, they may overlap.
data Repeat { starts: List<Size>, length: Size }

type Search { is_taken: List<Bool>, min_saving: Int }

// Returns the passages in the order they were chosen. Each saves at least `min_saving` bytes.
pub fn choose(source: Corpus, min_saving: Int) -> List<Passage> {
  var search = Search { is_taken: List.filled(source.entries.size, false), min_saving }
  var chosen = List<Passage>()
  loop {
    var best: Candidate? = none
    for wording in 0..source.wordings.size {
      candidate = search.best_from(source, wording) else continue
      if best is not some(other) or is_better(candidate, other) { best = candidate }
    }

    passage = best?.passage else return chosen
    for start in passage.starts {
      for at in start..start + passage.length { search.is_taken[at] = true }
    }

    chosen.push(passage)
  }
}

// Of two passages that save the same, the one that starts first wins, and then the longer one.
fn is_better(one: Candidate, other: Candidate) -> Bool { rank(one) > rank(other) }

fn rank(candidate: Candidate) -> (Int, Int, Int) {
  (candidate.saving, -candidate.passage.starts[0], candidate.passage.length)
}

// Returns the best passage that begins with this wording. Every length is measured, since a block
// with many parameters can cost more than it saves.
fn Search.best_from(self, source: Corpus, wording: Size) -> Candidate? {
  starts = source.wordings[wording].positions.filter(at => not @is_taken[at])
  var pending: List<Repeat> = [Repeat { starts, length: 1 }]
  var best: Candidate? = none, meter = Meter()
  while pending.pop() is some(repeat) {
    passage = Passage { starts: without_overlaps(repeat), length: repeat.length }
    if passage.starts.size < 2 { continue }
    saving = meter.measure(source, passage.starts, passage.length)
    candidate = Candidate { passage, saving }
    if saving >= @min_saving and (best is not some(other) or is_better(candidate, other)) {
      best = candidate
    }

    pending.append(@lengthen(source, repeat))
  }

  best
}

// Returns the repeats that are one block longer, one for each way in which this one goes on.
fn Search.lengthen(self, source: Corpus, repeat: Repeat) -> List<Repeat> {
  var longer = Map<(Size, Size), Repeat>()
  for start in repeat.starts {
    next = start + repeat.length
    if next == source.entries.size or @is_taken[next] { continue }
    gap = source.entries[next].gap else continue
    key = (gap.id, source.entries[next].wording)
    longer.get_or_insert(key, Repeat { starts: [], length: repeat.length + 1 }).starts.push(start)
  }

  longer.values()
}

// Where a run overlaps itself, taking its copies from the left keeps as many as possible.
fn without_overlaps(repeat: Repeat) -> List<Size> {
  var kept = List<Size>()
  for start in repeat.starts {
    if kept.last() is not some(last) or last + repeat.length <= start { kept.push(start) }
  }

  kept
}
