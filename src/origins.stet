// Traces the text and the lines of a whole manual back to the manual that it was expanded from.
import ./edits { Edit }
import ./expansion
import ./fragments { reference_prefix }
import ./marks

// A reference to the fragment `name`. Its `cut` puts the reference back in the whole manual, in
// place of the passage that it stands for, which begins on `line`.
pub data Use { name: Text, cut: Edit, line: Int }

// Returns a manual's references, from the top down. The manual has to expand.
pub fn uses_in(manual: Str, files: Map<Text, Text>) -> List<Use> {
  claim every use in result { fragments.names(use.cut.text, use.name) }

  // Putting them back gives the manual again, so none is missed.
  claim if expansion.expand(manual, files) returns whole {
    edits.turn(result.map(use => use.cut), whole.text, manual)
  }

  passages = expansion.passages_for(manual, files) catch _ { panic("the manual expands") }
  cuts = edits.undoing(manual, passages)
  lines = lines_filled(manual, passages)
  var uses = List<Use>()
  for at, cut in cuts {
    invariant uses.map(use => use.cut) == cuts[..at]

    name = cut.text[reference_prefix.size..cut.text.skip(reference_prefix.size, marks.name_bytes)]
    uses.push(Use { name, cut, line: lines[at].first })
  }

  uses
}

// Returns the line of a manual that a line of its expansion came from. A passage takes the one line
// of its reference, so only the lines below its first have been added.
pub fn source_line(manual: Str, passages: [Edit], expanded_line: Int) -> Int {
  begun = lines_filled(manual, passages).filter(lines => lines.first < expanded_line)
  expanded_line - begun.sum(lines => min(lines.last, expanded_line) - lines.first)
}

data Lines { first: Int, last: Int }

// Returns the lines of the whole manual that each passage fills.
fn lines_filled(manual: Str, passages: [Edit]) -> List<Lines> {
  var filled = List<Lines>(), done = 0, line = 1
  for passage in passages {
    first = line + manual[done..passage.start].count("\n")
    line = first + passage.text.count("\n")
    filled.push(Lines { first, last: line })
    done = passage.end
  }

  filled
}
