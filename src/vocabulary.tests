import random

// The first and last of some letters of a script that puts spaces between words, and of its marks.
table Script     | letters: (Char, Char)    | marks: (Char, Char)? {
  latin          | ('a', 'z')               | ('\u{300}', '\u{33f}')
  cyrillic       | ('а', 'я')               | ('\u{483}', '\u{489}')
  hebrew         | ('\u{5d0}', '\u{5ea}')   | ('\u{5b0}', '\u{5bd}')
  arabic         | ('\u{621}', '\u{63a}')   | ('\u{64b}', '\u{652}')
  devanagari     | ('क', 'ह')               | ('\u{93e}', '\u{94d}')
  bengali        | ('ক', 'ন')               | ('\u{9be}', '\u{9c4}')
  tamil          | ('ம', 'ஹ')               | ('\u{bbe}', '\u{bc2}')
  korean         | ('가', '힣')             | none
  korean_jamo    | ('\u{1100}', '\u{11ff}') | ('\u{302e}', '\u{302f}')
  korean_letters | ('ㄱ', 'ㅣ')             | none
}

fn draw_char(edit rng: random.Rng, range: (Char, Char)) -> Char {
  code = Int(range.0) + rng.below(Int(range.1) - Int(range.0) + 1)
  Char.of(u32(code)) else panic("each range has only characters")
}

fn draw_word(edit rng: random.Rng, script: Script) -> Text {
  var word = ["", "", "200"][rng.below(3)] + ""
  for _ in 0..1 + rng.below(5) {
    word.push_char(draw_char(edit rng, script.letters))
    marks = script.marks else continue
    for _ in 0..rng.below(3) { word.push_char(draw_char(edit rng, marks)) }
  }

  word
}

const separators: List<Text> = [" ", "\n", ", ", "-", "।", "\u{a0}", "\u{3000}", " ⚠\u{fe0f}"]

test "in a script that has spaces, words are parted by just those and punctuation" (seed: u64) {
  var rng = random.new(seed)
  words = List.filled_by(8, _ => draw_word(edit rng, Script.all[rng.below(Script.all.size)]))
  text = words.map(word => word + separators[rng.below(separators.size)]).join("")
  expect words_of(each(text, unicode.nfd(text))) == words.map(word => unicode.name_key(word))
}

test words_of {
  "切断EX200电源"                 => ["切", "断", "ex200", "电", "源"]
  "ブレーキか\u{3099}葛\u{e0100}" => ["ブ", "レ", "ー", "キ", "が", "葛"]
  "電源을 EX200에서"              => ["電", "源", "을", "ex200에서"]
  "1\u{fe0f}\u{20e3}Open \u{301}" => ["1", "open"]
}
