// Makes a new library from an old one and any manuals that are added to it.
import ./corpus { Corpus }
import ./edits
import ./fragments { Use }
import ./layout { Library }

// `uses` has each manual's references, from the top down.
pub data Update { library: Library, uses: List<List<Use>>, changes: Changes }

// What's different from the old library.
pub data Changes {
  added_manuals: Int,
  added_references: Int = 0,
  added_fragments: Set<Text> = Set(),
  widened: Set<Text> = Set(),
}

// `source` has the old library's manuals, expanded, and the added ones.
pub fn update(before: Library, source: Corpus) -> Update {
  uses = old_uses(before, source.manuals)
  manuals = List.filled_by(uses.size, at => {
    whole = source.manuals[at]
    corpus.Document {
      name: whole.name,
      text: edits.apply(whole.text, uses[at].map(use => use.cut)),
    }
  })

  changes = Changes { added_manuals: manuals.size - before.manuals.size }
  Update { library: Library { manuals, files: before.files }, uses, changes }
}

// Returns the references that each of these manuals has in the old library.
fn old_uses(before: Library, manuals: [corpus.Document]) -> List<List<Use>> {
  texts = Map.of(before.manuals, manual => (manual.name, manual.text))
  manuals.map(whole => {
    text = texts.get(whole.name) else return []
    fragments.uses_in(text, before.files)
  })
}
