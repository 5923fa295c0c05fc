// Splits text into words, whatever their case and punctuation, and gives each word a number.
import unicode

// A text's words, as numbers. Each repeat of a word counts as another word, so none occurs twice.
pub type Words = List<Size>

// `ids` has a number for each word so far, and for each repeat of it in one text.
pub type Vocabulary { ids: Map<(Text, Int), Size> }

pub fn Vocabulary.new() -> Vocabulary { Vocabulary { ids: Map() } }

// Every word's number is below this.
pub fn Vocabulary.size(self) -> Size { @ids.size }

pub fn Vocabulary.number_words(edit self, text: Str) -> Words {
  var own = List<Size>(), repeats = Map<Text, Int>()
  for word in words_of(text) {
    edit repeat = repeats.get_or_insert(word, 0)
    repeat += 1
    next = @ids.size
    own.push(@ids.get_or_insert((word, repeat), next))
  }

  own
}

// `wide` is a letter or a digit that's a word by itself, and `letter` includes a mark on one.
type CharKind = letter | digit | wide | other

fn words_of(text: Str) -> List<Text> {
  var words = List<Text>(), previous = CharKind.other
  for c in unicode.name_key(text).chars {
    kind = kind_of(c, previous)
    if kind is not :other {
      if kind is :wide or previous is :wide | :other { words.push("") }
      words[words.size - 1].push_char(c)
    }

    previous = kind
  }

  words
}

// Chinese and Japanese have no spaces, so each wide letter counts as a word. Korean has them.
fn kind_of(c: Char, previous: CharKind) -> CharKind {
  is_letter = unicode.is_letter(c)
  if not is_letter and not unicode.is_digit(c) {
    is_mark = unicode.category(c) is :nonspacing_mark | :spacing_mark | :enclosing_mark
    return if is_mark and previous is :letter { :letter } else { :other }
  }

  if unicode.char_width(c) == 2 and unicode.script(c) is not :hangul { return :wide }
  if is_letter { :letter } else { :digit }
}
