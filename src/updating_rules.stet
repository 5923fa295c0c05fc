part of updating

// The terms for the proof that an update keeps what the old library had, and cuts no block.

// Says whether the new library has all that the old one had, and cuts no block that it didn't.
// `whole` has all the new library's manuals, expanded, and `kept` their old references.
pub spec fn builds_on(
  before: Library,
  after: Library,
  whole: [Document],
  kept: [List<Use>],
) -> Bool {
  keeps_fragments(before.files, after.files)
    and after.manuals.size == kept.size == whole.size
    and every at, manual in whole { is_recut(manual.text, kept[at], after.manuals[at].text) }
}

// Says whether each fragment that's new lies within one section of a whole manual.
pub spec fn adds_by_section(
  before: Map<Text, Text>,
  after: Map<Text, Text>,
  whole: [Document],
) -> Bool {
  every name, file in after { before.has(name) or rewrite.is_cut_from_section(whole, file) }
}

spec fn keeps_fragments(before: Map<Text, Text>, after: Map<Text, Text>) -> Bool {
  every name, file in before {
    after.get(name) is some(now) and reuse.keeps_wording(file, now)
  }
}

// Says whether each old reference is in its place, and all else that's replaced is whole blocks.
spec fn is_recut(whole: [u8], kept: [Use], rewritten: [u8]) -> Bool {
  any cuts: List<Edit> {
    edits.turn(cuts, whole, rewritten) and are_recuts(whole, kept, cuts)
  }
}

spec fn are_recuts(whole: [u8], kept: [Use], cuts: [Edit]) -> Bool {
  (every use in kept {
    any cut in cuts { stands_in_for(cut, use) }
  })
    and every cut in cuts {
      rewrite.is_whole_cut(whole, cut) or any use in kept { stands_in_for(cut, use) }
    }
}

spec fn stands_in_for(cut: Edit, use: Use) -> Bool {
  cut.start == use.cut.start and cut.end == use.cut.end and fragments.names(cut.text, use.name)
}

spec fn are_whole(manuals: [Document], added: [List<Use>]) -> Bool {
  added.size == manuals.size and every at, manual in manuals {
    every use in added[at] { rewrite.is_whole_cut(manual.text, use.cut) }
  }
}

spec fn are_by_name(templates: Map<Text, Template>) -> Bool {
  every name, template in templates { template.name == name }
}
