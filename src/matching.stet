// Finds the runs of blocks that have the wordings of old fragments.
//
// A wording is compared as text, and never split into blocks. How a fragment splits may depend on
// its values, since a backtick in one can stop its line from being a fence.
import ./corpus { Corpus, Run }

// Returns all the runs that have each wording and no taken block, in order. They may overlap.
pub fn find_runs(source: Corpus, is_taken: [Bool], wordings: [Text]) -> Map<Text, List<Run>> {
  claim every _, found in result { are_runs(source, found) }

  sorted = Set.of(wordings).keys().sorted()
  var runs = List.filled(sorted.size, List<Run>())
  for start in 0..source.entries.size {
    invariant every found in runs { are_runs(source, found) }

    var prefix = Prefix { size: 0, first: 0, end: sorted.size }, length = 0
    while prefix.first < prefix.end and can_add(source, is_taken, start, length) {
      invariant every found in runs { are_runs(source, found) }
      invariant length == 0 or source.is_run(start, length)

      if length > 0 { prefix.add(sorted, source.gap_above(start + length)) }
      prefix.add(sorted, source.wordings[source.entries[start + length].wording].text)
      length += 1
      if prefix.first < prefix.end and sorted[prefix.first].size == prefix.size {
        runs[prefix.first].push(Run { start, length })
      }
    }
  }

  Map.of_pairs(List.filled_by(sorted.size, at => (sorted[at], runs[at])))
}

spec fn are_runs(source: Corpus, runs: [Run]) -> Bool {
  every run in runs { source.is_run(run.start, run.length) }
}

fn can_add(source: Corpus, is_taken: [Bool], start: Size, length: Size) -> Bool {
  next = source.entries.get(start + length) else return false
  not is_taken[start + length] and (length == 0 or next.gap is not none)
}

// The first `size` bytes of a run's wording. Those that begin so are `sorted[first..end]`.
data Prefix { size: Size, first: Size, end: Size }

fn Prefix.add(edit self, sorted: [Text], more: [u8]) {
  size = @size
  @first += sorted[@first..@end].partition_point(text => text.bytes[size..] < more)
  @end = @first + sorted[@first..@end].partition_point(text => text.bytes[size..].starts_with(more))
  @size += more.size
}

// Takes each of these runs that's still free, from the top down, and returns those.
pub fn take_free(edit is_taken: List<Bool>, runs: [Run]) -> List<Run> {
  claim every run in result { runs.has(run) }

  var taken = List<Run>()
  for run in runs {
    if is_taken[run.start..run.start + run.length].has(true) { continue }
    for at in run.start..run.start + run.length { is_taken[at] = true }
    taken.push(run)
  }

  taken
}
