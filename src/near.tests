import random
import ./corpus { Document }

// Each text is a manual of one block, or none.
fn groups_of(texts: [Text], similarity: Percent = 75) -> List<Group> {
  documents = texts.map(text => Document { name: "", text })
  source = corpus.read(documents) catch e { panic("{e}") }
  find_groups(source, similarity)
}

fn are_near(one: Str, other: Str) -> Bool { groups_of([one, other]).size == 1 }

test are_near {
  "Open the main switch.", "Close the main switch."  => true
  "Open the main switch.", "Close the main valve."   => false
  "Do open the door.", "Do not open the door."       => true
  "Open the door.", "Open the door of the car."      => false
  "3. Lock the switch.", "4. Lock the switch."       => true
  "TÜR öffnen", "tür\r\nöffnen!"                     => true
  `Stop the {{model:A}} now.`, "Stop the EX200 now." => true
  `Set {{torque:45 Nm}}.`, "Set 45 Nm."              => true
  `Set {{torque:45 Nm}}.`, `Set {{load:45 Nm}}.`     => true
  `Set {{torque:45 Nm}}.`, `Set {{torque:60 Nm}}.`   => false
  `Set {{torque:45 Nm}}.`, `Set {{torque:9}}!`       => true
  `Set {{torque:45 Nm}}.`, `Set {{load:torque}}.`    => false
  `Use M{{size:8}}x20 bolts`, "Use M8x20 bolts"      => true
  `{{a:}}`, `{{b:}}`                                 => false
  "no no no no", "no yes yes yes"                    => false
  "请先切断电源", "请先接断电源"                     => true
  "Schließen Sie die große Tür", "SCHLIESSEN SIE DIE GROSSE TÜR" => true
  "Tür öffnen", "Tu\u{308}r o\u{308}ffnen"           => true
  "작업 전에 컨트롤러를 끄십시오.", "작업 전에 전원을 끄십시오." => true
  "पहले नियंत्रक बंद करें।", "पहले पंखा बंद करें।"              => true
  "ब्रेक को कसें", "ब्रेक की कसो"                          => false
  "---", "***"                                       => false
}

test "a group starts from its commonest wording, and follows a chain" {
  expect groups_of(["a b x y", "a b c y", "q", "a b c d", "a b c d"]) == [
    Group {
      first: 3,
      variants: [Variant { wording: 1, near: 3 }, Variant { wording: 0, near: 1 }],
    },
  ]
}

test "a wording is shown against one that it's near by name, if there is one" {
  expect groups_of([`a b c {{x:y}}`, "a b c d", "a b d y"]) == [
    Group {
      first: 0,
      variants: [Variant { wording: 1, near: 0 }, Variant { wording: 2, near: 1 }],
    },
  ]
}

type Word = brake | door | car | rope | pit
type Sentence = List<Word> where it.size <= 8

// A block of words and then marked values, each with its name and its text.
data Written { words: Sentence, values: List<(Word, List<Word>)> }

fn spelled(words: [Word]) -> Text { words.map(word => word.name).join(" ") }

fn Written.text(self) -> Text {
  marked = @values.map(((name, value)) => " \{\{{name.name}:{spelled(value)}}}")
  "- " + spelled(@words) + marked.join("")
}

fn Written.wording(self) -> (List<Word>, List<Word>) { (@words, @values.map(value => value.0)) }

fn Written.by_name(self) -> List<Word> { @words + @values.map(value => value.0) }

fn Written.by_text(self) -> List<Word> { @words + @values.flat_map(value => value.1) }

fn share_enough(one: [Word], other: [Word], similarity: Percent) -> Bool {
  shared = Word.all.sum(word => min(one.count(w => w == word), other.count(w => w == word)))
  shared > 0 and shared * 100 >= max(one.size, other.size) * similarity
}

fn model_is_near(copies: [Written], others: [Written], similarity: Percent) -> Bool {
  copies.any(one => others.any(other => {
    share_enough(one.by_name(), other.by_name(), similarity)
      or share_enough(one.by_text(), other.by_text(), similarity)
  }))
}

fn expect_same_as_model(blocks: [Written], similarity: Percent) {
  wordings = blocks.group_by(block => block.wording()).values()
  var group_of = Map<Size, Size>()
  for number, group in groups_of(blocks.map(block => block.text()), similarity) {
    expect not group_of.has(group.first) and not group.variants.is_empty()
    group_of[group.first] = number
    for variant in group.variants {
      expect not group_of.has(variant.wording) and group_of.get(variant.near) == number
      expect model_is_near(wordings[variant.wording], wordings[variant.near], similarity)
      group_of[variant.wording] = number
    }
  }

  for i, one in wordings {
    for j, other in wordings[..i] {
      if model_is_near(one, other, similarity) {
        expect group_of.has(i) and group_of.get(i) == group_of.get(j)
      }
    }
  }
}

test "the groups are those from comparing every pair" (
  sentences: List<Sentence>,
  similarity: Percent,
) {
  expect_same_as_model(sentences.map(words => Written { words, values: [] }), similarity)
}

fn draw_words(edit rng: random.Rng, most: Int) -> List<Word> {
  List.filled_by(rng.below(most + 1), _ => Word.all[rng.below(Word.all.size)])
}

// There are few wordings, so that a missed pair isn't hidden by a chain.
test "the groups are those from comparing every pair of copies that have their own values" {
  set_time_limit(120s)
  var rng = random.new(1)
  for _ in 0..3000 {
    stock =
      List.filled_by(2 + rng.below(3), _ => (draw_words(edit rng, 8), draw_words(edit rng, 2)))
    blocks = List.filled_by(rng.below(10), _ => {
      (words, names) = stock[rng.below(stock.size)]
      Written { words, values: names.map(name => (name, draw_words(edit rng, 4))) }
    })

    expect_same_as_model(blocks, 50 + rng.below(51))
  }
}

test "long wordings, whose words share bits of a sketch, are compared exactly" {
  size = each(100, 400)
  original = List.filled_by(size, at => "w{at}").join(" ")
  for changed in [size / 4, size / 4 + 1] {
    edited = List.filled_by(size, at => if at < changed { "x{at}" } else { "w{at}" }).join(" ")
    expect are_near(original, edited) == (changed == size / 4)
  }
}
