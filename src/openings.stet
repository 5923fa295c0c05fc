// Sorts the places where a passage could start by how they begin, so that the search can look at
// one small group again when a block is taken.
//
// Most places are told apart by the wording of their first block. But a short heading may begin
// thousands of different passages and never be shared itself, so its places are sorted again by
// what follows it.
import ./corpus { Corpus }
import ./saving

// A run of wordings, and all the positions where it occurs, in order. A slight opening stands for
// just that run, and any other for that run and all that go on from it.
pub data Opening { length: Length, is_slight: Bool, positions: List<Size> }

// Blocks of nothing but values can stay slight for ever, so there has to be a limit.
const max_length = 8
type Length = Int where 1 <= it <= max_length

// `at` has the openings that begin at each position, shortest first. Only the last isn't slight.
pub type Openings { pub readonly all: List<Opening>, pub readonly at: List<List<Size>> }
  claim are_indexed(@all, @at)

spec fn are_indexed(all: [Opening], at: [List<Size>]) -> Bool {
  every id, opening in all {
    every start in opening.positions {
      start < at.size and at[start].has(id) and (opening.is_slight or at[start].last() == id)
    }
  }
}

pub fn find(source: Corpus) -> Openings {
  claim result.at.size == source.entries.size

  // The key is the opening that's one block shorter with the gap after it, and the last wording.
  var ids = Map<((Size, Size)?, Size), Size>()
  var all = List<Opening>(), at = List<List<Size>>()
  for start in 0..source.entries.size {
    invariant at.size == start and are_indexed(all, at)

    at.push([])
    var before: (Size, Size)? = none
    for length in 1..=max_length {
      invariant every opening in all { opening.is_slight or not opening.positions.has(start) }

      next = start + length
      id = ids.get_or_insert((before, source.entries[next - 1].wording), all.size)
      if id == all.size {
        is_slight = length < max_length and saving.is_slight(source, start, length)
        all.push(Opening { length, is_slight, positions: [] })
      }

      all[id].positions.push(start)
      at[start].push(id)
      if not all[id].is_slight { break }
      gap = source.entries.get(next)?.gap else break
      before = (id, gap.id)
    }
  }

  Openings { all, at }
}
