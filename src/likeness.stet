// Finds the wordings that share enough words with a given one, without comparing every pair.
//
// A wording may have many readings, one for each copy. They're ruled out together, by the words
// that they all have, so sixty copies of a block cost little more than one.
import ./vocabulary { Words }

pub type Percent = Int where 1 <= it <= 100

// Wordings are indexed twice, by their values' names and then by their texts. Those that have no
// values read the same both times, so the second index has them in the `compared` pool. They're
// not compared with each other again, but only with those in the other pool.
pub type Pool = uncompared | compared

fn may_pair(one: Pool, other: Pool) -> Bool { one is :uncompared or other is :uncompared }

pub data Readings { all: List<Words>, pool: Pool }

// A wording is indexed as a tree of two levels. The root has the words that all its readings have,
// and each reading is a child of that. If they all have the same words, the root has no children.
data Tree { root: Size, pool: Pool }

// A node's words are sorted, and rarer ones have lower numbers. It's indexed by those in `rare`.
data Node { sketch: Sketch, words: Words, rare: Words, children: Span = Span {} }

// The nodes at `start..end` of the index's list.
data Span { start: Size = 0, end: Size = 0 }

fn Span.is_empty(self) -> Bool { @start == @end }

// What's needed to rule out most pairs without reading their words. Each word sets one bit. `size`
// is that of the node's longest reading, which has `varying` words that the node lacks.
data Sketch { wording: Size, node: Size, size: Size, varying: Size, bits: [u64; 2] }

// Each pool is listed apart, so that a search can pass over a whole one.
data RareWord { word: Size, pool: Pool }

// `trees` has one for each wording. `compared_with` has the last node that each was compared with.
pub type Index {
  similarity: Percent,
  trees: List<Tree> = [],
  nodes: List<Node> = [],
  by_rare_word: Map<RareWord, List<Sketch>> = Map(),
  compared_with: List<Size?> = [],
}

// Every word's number has to be below `word_count`.
pub fn Index.new(take wordings: List<Readings>, word_count: Size, similarity: Percent) -> Index {
  ranks = ranks_by_rarity(wordings, word_count)
  var index = Index { similarity }
  for readings in take wordings {
    index.add_wording(
      readings.all.map(words => words.map(word => ranks[word]).sorted()),
      readings.pool,
    )
  }

  index
}

// A word counts once for each wording, however many of its readings have it.
fn ranks_by_rarity(wordings: [Readings], word_count: Size) -> List<Size> {
  var counts = List.filled(word_count, 0), last_in: List<Size?> = List.filled(word_count, none)
  for wording, readings in wordings {
    for words in readings.all {
      for word in words {
        if replace(edit last_in[word], wording) != wording { counts[word] += 1 }
      }
    }
  }

  var ranks: List<Size> = List.filled(word_count, 0)
  for rank, word in List.filled_by(word_count, at => at).sorted_by(at => counts[at]) {
    ranks[word] = rank
  }

  ranks
}

// A rare word that all the readings have is indexed once, and any other for each reading.
fn Index.add_wording(edit self, take readings: List<Words>, pool: Pool) {
  root = @nodes.size
  @trees.push(Tree { root, pool })
  common = readings[0].filter(word => readings[1..].all(words => has_word(words, word)))
  rare =
    common.filter(word => readings.any(words => has_word(rare_words(words, @similarity), word)))
  size = readings.map(words => words.size).max() else panic("a wording has a reading")
  @add_node(common, rare, size)
  if size == common.size { return }
  for words in readings {
    own_rare = rare_words(words, @similarity).filter(word => not has_word(common, word))
    @add_node(words, own_rare, words.size)
  }

  @nodes[root].children = Span { start: root + 1, end: @nodes.size }
}

// Adds a node to the last wording.
fn Index.add_node(edit self, take words: Words, take rare: Words, size: Size) {
  var bits: [u64; 2] = [0, 0]
  for word in words { bits[word % 2] |= u64(1) << (word / 2 % 64) }

  wording = @trees.size - 1
  sketch = Sketch { wording, node: @nodes.size, size, varying: size - words.size, bits }
  for word in rare {
    @by_rare_word.get_or_insert(RareWord { word, pool: @trees[wording].pool }, []).push(sketch)
  }

  @nodes.push(Node { sketch, words, rare })
  @compared_with.push(none)
}

// Returns the wordings that aren't taken and have a reading that's near one of this wording's, and
// marks them as taken. The wording itself has to be taken already, and none may be put back.
pub fn Index.take_near(edit self, wording: Size, edit is_taken: List<Bool>) -> List<Size> {
  require is_taken[wording]

  root = @trees[wording].root
  var found = @take_near_node(root, edit is_taken)
  children = @nodes[root].children
  for child in children.start..children.end { found.append(@take_near_node(child, edit is_taken)) }
  found
}

// Takes the near wordings that share one of this node's rare words.
fn Index.take_near_node(edit self, at: Size, edit is_taken: List<Bool>) -> List<Size> {
  var found = List<Size>()
  own = @nodes[at].sketch
  for word in @nodes[at].rare {
    for pool in Pool.all {
      if not may_pair(@trees[own.wording].pool, pool) { continue }
      edit others = @by_rare_word.get(RareWord { word, pool }) else continue
      others.retain(other => not is_taken[other.wording])
      for other in others {
        if not may_be_near(own, other, @similarity) { continue }
        if replace(edit @compared_with[other.node], at) == at { continue }
        if is_taken[other.wording] or not are_near(@nodes, at, other.node, @similarity) { continue }
        is_taken[other.wording] = true
        found.push(other.wording)
      }
    }
  }

  found
}

fn has_word(words: [Size], word: Size) -> Bool {
  words.get(words.partition_point(other => other < word)) == word
}

fn words_needed(size: Size, similarity: Percent) -> Int { (size * similarity).ceil_div(100) }

// Returns one more of the rarest words than a near reading may lack. The rarest word that two near
// readings share is among these for both, so only readings that have one in common are compared.
fn rare_words(words: [Size], similarity: Percent) -> [Size] {
  words.first_items(words.size - words_needed(words.size, similarity) + 1)
}

// Each bit that differs stands for at least one word that only one of the two has, unless it's
// among the other's varying words.
fn may_be_near(one: Sketch, other: Sketch, similarity: Percent) -> Bool {
  differing =
    (one.bits[0] ^ other.bits[0]).count_ones() + (one.bits[1] ^ other.bits[1]).count_ones()
  differing - one.varying - other.varying
    <= one.size + other.size - 2 * words_needed(max(one.size, other.size), similarity)
}

// Says whether any reading of one node is near any of another's. At best, all their varying words
// would match. A shorter reading needs fewer words, but has at least that many fewer to offer.
fn are_near(nodes: [Node], at: Size, other_at: Size, similarity: Percent) -> Bool {
  (one, other) = (nodes[at], nodes[other_at])
  needed = words_needed(max(one.sketch.size, other.sketch.size), similarity)
  if not have_in_common(
    one.words,
    other.words,
    needed - one.sketch.varying - other.sketch.varying,
  ) {
    return false
  }

  if one.children.is_empty() and other.children.is_empty() { return needed > 0 }
  (parent, rest) = if one.children.is_empty() { (other_at, at) } else { (at, other_at) }
  children = nodes[parent].children
  nodes[children.start..children.end].any(child => {
    may_be_near(child.sketch, nodes[rest].sketch, similarity)
      and are_near(nodes, child.sketch.node, rest, similarity)
  })
}

// Says whether two sorted lists have at least `count` words in common.
fn have_in_common(one: [Size], other: [Size], count: Int) -> Bool {
  var needed = count, i = 0, j = 0
  while needed > 0 {
    if one.size - i < needed or other.size - j < needed { return false }
    (left, right) = (one[i], other[j])
    if left == right { needed -= 1 }
    if left <= right { i += 1 }
    if right <= left { j += 1 }
  }

  true
}
