fn wordings_of(texts: [Text]) -> List<Wording> {
  texts.map(text => Wording { text, positions: [] })
}

fn are_near(one: Str, other: Str) -> Bool { find_groups(wordings_of([one, other]), 75).size == 1 }

test are_near {
  "Open the main switch.", "Close the main switch." => true
  "Open the main switch.", "Close the main valve."  => false
  "Do open the door.", "Do not open the door."      => true
  "Open the door.", "Open the door of the car."     => false
  "3. Lock the switch.", "4. Lock the switch."      => true
  "TÜR öffnen", "tür\r\nöffnen!"                    => true
  `Stop the {{model}} now.`, "Stop the EX200 now."  => true
  "no no no no", "no yes yes yes"                   => false
  "请先切断电源", "请先接断电源"                    => true
  "Schließen Sie die große Tür", "SCHLIESSEN SIE DIE GROSSE TÜR" => true
  "Tür öffnen", "Tu\u{308}r o\u{308}ffnen"          => true
  "---", "***"                                      => false
}

test "a group starts from its commonest wording, and follows a chain" {
  var wordings = wordings_of(["a b x y", "a b c y", "q", "a b c d"])
  wordings[3].positions = [0, 1]
  expect find_groups(wordings, 75) == [
    Group {
      first: 3,
      variants: [Variant { wording: 1, near: 3 }, Variant { wording: 0, near: 1 }],
    },
  ]
}

type Word = brake | door | car | rope | pit
type Sentence = List<Word> where it.size <= 8

fn model_is_near(one: [Word], other: [Word], similarity: Percent) -> Bool {
  shared = Word.all.sum(word => min(one.count(w => w == word), other.count(w => w == word)))
  shared > 0 and shared * 100 >= max(one.size, other.size) * similarity
}

test "the groups are those from comparing every pair" (
  sentences: List<Sentence>,
  similarity: Percent,
) {
  texts = sentences.map(sentence => sentence.map(word => word.name).join(" "))
  var group_of = Map<Size, Size>()
  for number, group in find_groups(wordings_of(texts), similarity) {
    expect not group_of.has(group.first) and not group.variants.is_empty()
    group_of[group.first] = number
    for variant in group.variants {
      expect not group_of.has(variant.wording) and group_of.get(variant.near) == number
      expect model_is_near(sentences[variant.wording], sentences[variant.near], similarity)
      group_of[variant.wording] = number
    }
  }

  for i, one in sentences {
    for j, other in sentences[..i] {
      if model_is_near(one, other, similarity) {
        expect group_of.has(i) and group_of.get(i) == group_of.get(j)
      }
    }
  }
}

test "long wordings, whose words share bits of a sketch, are compared exactly" {
  size = each(100, 400)
  original = List.filled_by(size, at => "w{at}").join(" ")
  for changed in [size / 4, size / 4 + 1] {
    edited = List.filled_by(size, at => if at < changed { "x{at}" } else { "w{at}" }).join(" ")
    expect are_near(original, edited) == (changed == size / 4)
  }
}
