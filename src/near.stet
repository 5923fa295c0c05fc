// Finds the wordings that are nearly the same. Two are near if a given share of the longer one's
// words are also in the other, whatever their order, case and punctuation. They're compared twice:
// with each marked value read as its name, and then with each read as its text, in every copy.
import ./corpus { Corpus, Wording }
import ./likeness { Index, Percent, Readings }
import ./vocabulary { Vocabulary }

// A wording, and an earlier one of its group that it's near. Both are indexes into the wordings.
pub data Variant { wording: Size, near: Size }

// Wordings that are linked by being near each other. `first` is the one that the most blocks have.
pub data Group { first: Size, variants: List<Variant> }

// The two comparisons, and the wordings that they've put into groups so far.
data Search { by_name: Index, by_text: Index, is_grouped: List<Bool> }

// Every wording that's near another is in exactly one group.
pub fn find_groups(source: Corpus, similarity: Percent) -> List<Group> {
  var search = Search(source, similarity), groups = List<Group>()
  for first in commonest_first(source.wordings) {
    if search.is_grouped[first] { continue }
    variants = search.take_variants(first)
    if not variants.is_empty() { groups.push(Group { first, variants }) }
  }

  groups
}

// Returns every wording that a chain of links leads to from `first`. Each link by text waits until
// there's no link by name left to follow, since the report shows values by their names.
fn Search.take_variants(edit self, first: Size) -> List<Variant> {
  @is_grouped[first] = true
  var group = Group { first, variants: [] }, tried_by_name = 0, tried_by_text = 0
  while tried_by_text < group.size() {
    while tried_by_name < group.size() {
      group.add_near(tried_by_name, edit @by_name, edit @is_grouped)
      tried_by_name += 1
    }

    group.add_near(tried_by_text, edit @by_text, edit @is_grouped)
    tried_by_text += 1
  }

  group.variants
}

fn Group.size(self) -> Int { 1 + @variants.size }

// Adds the wordings that are near one of the group's, and in no group yet. Member 0 is `first`.
fn Group.add_near(edit self, member: Size, edit index: Index, edit is_grouped: List<Bool>) {
  near = if member == 0 { @first } else { @variants[member - 1].wording }
  for wording in index.take_near(near, edit is_grouped) {
    @variants.push(Variant { wording, near })
  }
}

fn commonest_first(wordings: [Wording]) -> List<Size> {
  List.filled_by(wordings.size, at => Size(at)).sorted_by(at => -wordings[at].positions.size)
}

fn Search.new(source: Corpus, similarity: Percent) -> Search {
  var known = Vocabulary()
  names = source.wordings.map(wording => {
    Readings { all: [known.number_words(wording.text)], pool: :uncompared }
  })

  texts = List.filled_by(names.size, wording => {
    if not source.has_values(wording) { return Readings { ..names[wording], pool: :compared } }
    all = source.readings(wording).map(text => known.number_words(text))
    Readings { all, pool: :uncompared }
  })

  Search {
    by_name: Index(names, known.size(), similarity),
    by_text: Index(texts, known.size(), similarity),
    is_grouped: List.filled(source.wordings.size, false),
  }
}
