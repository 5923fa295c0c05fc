// Finds the wordings that are nearly the same. Two are near if a given share of the longer one's
// words are also in the other, whatever their order, case and punctuation.
import unicode
import ./corpus { Wording }

pub type Percent = Int where 1 <= it <= 100

// A wording, and an earlier one of its group that it's near. Both are indexes into the wordings.
pub data Variant { wording: Size, near: Size }

// Wordings that are linked by being near each other. `first` is the one that the most blocks have.
pub data Group { first: Size, variants: List<Variant> }

// A wording's words, as sorted numbers. Rarer words have lower numbers, and each repeat of a word
// counts as another word, so no number occurs twice.
type Words = List<Size>

// What's needed to rule out most pairs without reading their words. Each word sets one bit.
data Sketch { wording: Size, size: Size, bits: [u64; 2] }

// Every wording that's near another is in exactly one group.
pub fn find_groups(wordings: [Wording], similarity: Percent) -> List<Group> {
  words = number_words(wordings)
  sketches = List.filled_by(words.size, wording => sketch_of(wording, words[wording]))
  var by_rare_word = Map<Size, List<Sketch>>()
  for wording, own in words {
    for word in rare_words(own, similarity) {
      by_rare_word.get_or_insert(word, []).push(sketches[wording])
    }
  }

  var is_grouped = List.filled(wordings.size, false), groups = List<Group>()
  var compared_with: List<Size?> = List.filled(wordings.size, none)
  for first in commonest_first(wordings) {
    if is_grouped[first] { continue }
    is_grouped[first] = true
    var variants = List<Variant>(), waiting = Deque<Size>()
    waiting.push_back(first)
    while waiting.pop_front() is some(near) {
      for word in rare_words(words[near], similarity) {
        edit others = by_rare_word.get(word) else panic("every rare word is indexed")
        others.retain(other => not is_grouped[other.wording])
        for other in others {
          if not may_be_near(sketches[near], other, similarity) { continue }
          wording = other.wording
          if replace(edit compared_with[wording], near) == near { continue }
          if not is_near(words[near], words[wording], similarity) { continue }
          is_grouped[wording] = true
          variants.push(Variant { wording, near })
          waiting.push_back(wording)
        }
      }
    }

    if not variants.is_empty() { groups.push(Group { first, variants }) }
  }

  groups
}

fn commonest_first(wordings: [Wording]) -> List<Size> {
  List.filled_by(wordings.size, at => Size(at)).sorted_by(at => -wordings[at].positions.size)
}

fn words_needed(size: Size, similarity: Percent) -> Int { (size * similarity).ceil_div(100) }

// Returns one more of the rarest words than a near wording may lack. The rarest word that two near
// wordings share is among these for both, so only wordings that have one in common are compared.
fn rare_words(words: [Size], similarity: Percent) -> [Size] {
  words.first_items(words.size - words_needed(words.size, similarity) + 1)
}

fn sketch_of(wording: Size, words: [Size]) -> Sketch {
  var bits: [u64; 2] = [0, 0]
  for word in words { bits[word % 2] |= u64(1) << (word / 2 % 64) }

  Sketch { wording, size: words.size, bits }
}

// Each bit that differs stands for at least one word that only one of the two has.
fn may_be_near(one: Sketch, other: Sketch, similarity: Percent) -> Bool {
  differing =
    (one.bits[0] ^ other.bits[0]).count_ones() + (one.bits[1] ^ other.bits[1]).count_ones()
  differing <= one.size + other.size - 2 * words_needed(max(one.size, other.size), similarity)
}

fn is_near(one: [Size], other: [Size], similarity: Percent) -> Bool {
  var needed = words_needed(max(one.size, other.size), similarity), i = 0, j = 0
  while needed > 0 {
    if one.size - i < needed or other.size - j < needed { return false }
    (left, right) = (one[i], other[j])
    if left == right { needed -= 1 }
    if left <= right { i += 1 }
    if right <= left { j += 1 }
  }

  true
}

fn number_words(wordings: [Wording]) -> List<Words> {
  var ids = Map<(Text, Int), Size>(), counts = List<Int>(), numbered = List<Words>()
  for wording in wordings {
    var own = List<Size>(), repeats = Map<Text, Int>()
    for word in words_of(wording.text) {
      edit repeat = repeats.get_or_insert(word, 0)
      repeat += 1
      id = ids.get_or_insert((word, repeat), counts.size)
      if id == counts.size { counts.push(0) }
      counts[id] += 1
      own.push(id)
    }

    numbered.push(own)
  }

  var ranks: List<Size> = List.filled(counts.size, 0)
  for rank, id in List.filled_by(counts.size, at => at).sorted_by(at => counts[at]) {
    ranks[id] = rank
  }

  numbered.map(own => own.map(id => ranks[id]).sorted())
}

// Chinese and Japanese have no spaces, so each wide letter counts as a word.
fn words_of(text: Str) -> List<Text> {
  var words = List<Text>(), is_in_word = false
  for c in unicode.name_key(text).chars {
    is_word_part = unicode.is_letter(c) or unicode.is_digit(c)
    is_wide = unicode.char_width(c) == 2
    if is_word_part {
      if is_wide or not is_in_word { words.push("") }
      words[words.size - 1].push_char(c)
    }

    is_in_word = is_word_part and not is_wide
  }

  words
}
