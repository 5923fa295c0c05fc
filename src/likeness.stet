// Finds the wordings that share enough words with a given one, without comparing every pair.
//
// A wording may have many readings, one for each copy. They're ruled out together, by the words
// that they all have, so sixty copies of a block cost little more than one.
import ./vocabulary { Words }

pub type Percent = Int where 1 <= it <= 100

// `is_settled` says that the wording needn't be compared with others that are settled too.
pub data Readings { all: List<Words>, is_settled: Bool }

// One reading, or what the `parts` readings that are listed after it have in common. Its words are
// sorted, and rarer ones have lower numbers. It's indexed by those in `rare`.
data Entry { sketch: Sketch, words: Words, rare: Words, parts: Size }

// What's needed to rule out most pairs without reading their words. Each word sets one bit. `size`
// is that of the entry's longest reading, which has `varying` words that the entry lacks.
data Sketch { wording: Size, entry: Size, size: Size, varying: Size, bits: [u64; 2] }

// `firsts` has each wording's first entry. `by_rare_word` keeps the settled wordings apart.
pub type Index {
  similarity: Percent,
  entries: List<Entry> = [],
  firsts: List<Size> = [],
  is_settled: List<Bool> = [],
  by_rare_word: Map<(Size, Bool), List<Sketch>> = Map(),
  compared_with: List<Size?> = [],
}

// Every word's number has to be below `word_count`.
pub fn Index.new(take wordings: List<Readings>, word_count: Size, similarity: Percent) -> Index {
  ranks = ranks_by_rarity(wordings, word_count)
  var index = Index { similarity }
  for readings in take wordings {
    index.add_wording(
      readings.all.map(words => words.map(word => ranks[word]).sorted()),
      readings.is_settled,
    )
  }

  index
}

// A word counts once for each wording, however many of its readings have it.
fn ranks_by_rarity(wordings: [Readings], word_count: Size) -> List<Size> {
  var counts = List.filled(word_count, 0), last_in: List<Size?> = List.filled(word_count, none)
  for wording, readings in wordings {
    for words in readings.all {
      for word in words {
        if replace(edit last_in[word], wording) != wording { counts[word] += 1 }
      }
    }
  }

  var ranks: List<Size> = List.filled(word_count, 0)
  for rank, word in List.filled_by(word_count, at => at).sorted_by(at => counts[at]) {
    ranks[word] = rank
  }

  ranks
}

// A rare word that all the readings have is indexed once, and any other for each reading.
fn Index.add_wording(edit self, take readings: List<Words>, is_settled: Bool) {
  @firsts.push(@entries.size)
  @is_settled.push(is_settled)
  common = readings[0].filter(word => readings[1..].all(words => has_word(words, word)))
  rare =
    common.filter(word => readings.any(words => has_word(rare_words(words, @similarity), word)))
  size = readings.map(words => words.size).max() else panic("a wording has a reading")
  parts = if size == common.size { 0 } else { readings.size }
  @add_entry(common, rare, size, parts)
  for words in readings[..parts] {
    own_rare = rare_words(words, @similarity).filter(word => not has_word(common, word))
    @add_entry(words, own_rare, words.size, 0)
  }
}

// Adds an entry to the last wording.
fn Index.add_entry(edit self, take words: Words, take rare: Words, size: Size, parts: Size) {
  var bits: [u64; 2] = [0, 0]
  for word in words { bits[word % 2] |= u64(1) << (word / 2 % 64) }

  wording = @firsts.size - 1
  sketch = Sketch { wording, entry: @entries.size, size, varying: size - words.size, bits }
  for word in rare {
    @by_rare_word.get_or_insert((word, @is_settled[wording]), []).push(sketch)
  }

  @entries.push(Entry { sketch, words, rare, parts })
  @compared_with.push(none)
}

// Returns the wordings that aren't taken and have a reading that's near one of this wording's, and
// marks them as taken. The wording itself has to be taken already, and none may be put back.
pub fn Index.take_near(edit self, wording: Size, edit is_taken: List<Bool>) -> List<Size> {
  require is_taken[wording]

  var found = List<Size>()
  first = @firsts[wording]
  for at in first..=first + @entries[first].parts {
    own = @entries[at].sketch
    for word in @entries[at].rare {
      for are_settled in [false, true] {
        if are_settled and @is_settled[wording] { continue }
        edit others = @by_rare_word.get((word, are_settled)) else continue
        others.retain(other => not is_taken[other.wording])
        for other in others {
          if not may_be_near(own, other, @similarity) { continue }
          if replace(edit @compared_with[other.entry], at) == at { continue }
          if is_taken[other.wording] or not are_near(@entries, at, other.entry, @similarity) {
            continue
          }

          is_taken[other.wording] = true
          found.push(other.wording)
        }
      }
    }
  }

  found
}

fn has_word(words: [Size], word: Size) -> Bool {
  words.get(words.partition_point(other => other < word)) == word
}

fn words_needed(size: Size, similarity: Percent) -> Int { (size * similarity).ceil_div(100) }

// Returns one more of the rarest words than a near reading may lack. The rarest word that two near
// readings share is among these for both, so only readings that have one in common are compared.
fn rare_words(words: [Size], similarity: Percent) -> [Size] {
  words.first_items(words.size - words_needed(words.size, similarity) + 1)
}

// Each bit that differs stands for at least one word that only one of the two has, unless it's
// among the other's varying words.
fn may_be_near(one: Sketch, other: Sketch, similarity: Percent) -> Bool {
  differing =
    (one.bits[0] ^ other.bits[0]).count_ones() + (one.bits[1] ^ other.bits[1]).count_ones()
  differing - one.varying - other.varying
    <= one.size + other.size - 2 * words_needed(max(one.size, other.size), similarity)
}

// Says whether any reading of one entry is near any of another's. At best, all their varying words
// would match. A shorter reading needs fewer words, but has at least that many fewer to offer.
fn are_near(entries: [Entry], at: Size, other_at: Size, similarity: Percent) -> Bool {
  (one, other) = (entries[at], entries[other_at])
  needed = words_needed(max(one.sketch.size, other.sketch.size), similarity)
  if not share(one.words, other.words, needed - one.sketch.varying - other.sketch.varying) {
    return false
  }

  if one.parts == 0 and other.parts == 0 { return needed > 0 }
  (whole, rest) = if one.parts > 0 { (at, other_at) } else { (other_at, at) }
  entries[whole + 1..whole + 1 + entries[whole].parts].any(part => {
    may_be_near(part.sketch, entries[rest].sketch, similarity)
      and are_near(entries, part.sketch.entry, rest, similarity)
  })
}

// Says whether two sorted lists have at least `count` words in common.
fn share(one: [Size], other: [Size], count: Int) -> Bool {
  var needed = count, i = 0, j = 0
  while needed > 0 {
    if one.size - i < needed or other.size - j < needed { return false }
    (left, right) = (one[i], other[j])
    if left == right { needed -= 1 }
    if left <= right { i += 1 }
    if right <= left { j += 1 }
  }

  true
}
