// Finds the wordings that are nearly the same. Two are near if a given share of the longer one's
// words are also in the other, whatever their order, case and punctuation. They're compared twice:
// with each marked value read as its name, and then with each read as its text, in every copy.
import ./corpus { Corpus, Wording }
import ./likeness { Index, Percent, Readings }
import ./vocabulary { Vocabulary }

// A wording, and an earlier one of its group that it's near. Both are indexes into the wordings.
pub data Variant { wording: Size, near: Size }

// Wordings that are linked by being near each other. `first` is the one that the most blocks have.
pub data Group { first: Size, variants: List<Variant> }

// Every wording that's near another is in exactly one group.
pub fn find_groups(source: Corpus, similarity: Percent) -> List<Group> {
  var (by_name, by_text) = indexes_of(source, similarity)
  var is_grouped = List.filled(source.wordings.size, false), groups = List<Group>()
  for first in commonest_first(source.wordings) {
    if is_grouped[first] { continue }
    is_grouped[first] = true
    var variants = List<Variant>(), waiting = Deque<Size>(), waiting_for_text = Deque<Size>()
    waiting.push_back(first)

    // Links by name go first, since the report shows values by their names.
    loop {
      is_by_name = not waiting.is_empty()
      near = waiting.pop_front() else waiting_for_text.pop_front() else break
      if is_by_name { waiting_for_text.push_back(near) }
      edit index = if is_by_name { by_name } else { by_text }
      for wording in index.take_near(near, edit is_grouped) {
        variants.push(Variant { wording, near })
        waiting.push_back(wording)
      }
    }

    if not variants.is_empty() { groups.push(Group { first, variants }) }
  }

  groups
}

fn commonest_first(wordings: [Wording]) -> List<Size> {
  List.filled_by(wordings.size, at => Size(at)).sorted_by(at => -wordings[at].positions.size)
}

// Indexes the wordings by their values' names, and by their texts. Two that have no values read the
// same both ways, so the first index settles them.
fn indexes_of(source: Corpus, similarity: Percent) -> (Index, Index) {
  var known = Vocabulary()
  names = source.wordings.map(wording => {
    Readings { all: [known.number_words(wording.text)], is_settled: false }
  })

  texts = List.filled_by(names.size, wording => {
    if not source.has_values(wording) { return Readings { ..names[wording], is_settled: true } }
    all = source.readings(wording).map(text => known.number_words(text))
    Readings { all, is_settled: false }
  })

  (Index(names, known.size(), similarity), Index(texts, known.size(), similarity))
}
