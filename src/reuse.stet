// Fits a fragment that's already written, and perhaps edited, to more copies of its passage.
//
// A *place* is the index of a mark in the fragment, and of the value that each copy has for it.
import ./edits { Edit }
import ./fragments { Labels }
import ./marks
import ./rewrite

// `wording` is in the form of a block's. A reference gives the values at the places in `passed`.
pub data Template { name: fragments.Name, wording: Text, passed: List<Size> }

// Returns none if no reference could give the fragment its values. `expand` only refuses such a
// fragment if it's used.
pub fn template_of(name: Str, file: Str) -> Template? {
  claim if result is some(template) { template.name == name }

  if not fragments.is_name(name) { return none }
  body = fragments.body_of(file)
  found = marks.find_all(body) catch _ { return none }
  var first_places = Map<Text, Size>()
  for place, mark in found {
    if mark.kind is :parameter and not first_places.has(mark.label) {
      first_places[mark.label] = place
    }
  }

  // The first value of a name fills `{{name}}`, even if an editor has put `{{name#2}}` above that.
  var passed = List<Size>(), numbering = Labels {}
  for label, _ in first_places {
    passed.push(try first_places.get(numbering.next(name_in(label))))
  }

  wording = marks.replace(body, found, (_, mark) => marks.parameter(name_in(mark.label)))
  Template { name, wording, passed }
}

fn name_in(label: Str) -> Str { label.cut('#').0 }

// The passage has to have this wording, and fit the fragment without widening it.
pub fn Template.reference(self, passage: Str) -> Text {
  claim fragments.is_reference_line(result) and fragments.names(result, @name)

  values = values_in(passage)
  fragments.reference(@name, @passed.map(place => values[place]))
}

fn values_in(passage: Str) -> List<Str> {
  marks.find_in_checked(passage).map(mark => passage[mark.start..mark.end])
}

// Says whether a fragment's file is as it was, but for parameters in place of some of its marks.
pub spec fn keeps_wording(file: [u8], wider: [u8]) -> Bool {
  wider == file or any changes: List<Edit> {
    edits.turn(changes, file, wider) and every change in changes { is_relabeling(file, change) }
  }
}

spec fn is_relabeling(file: [u8], change: Edit) -> Bool {
  rewrite.is_at_mark(file, change) and marks.is_parameter(change.text)
}

// Returns the file with the parameters that these new copies need, or none if it has them already.
// The old copies needn't be read, since they all agree wherever the file has the same mark twice.
pub fn widen(file: Str, copies: [Str]) -> Text? {
  claim if result is some(wider) { keeps_wording(file, wider) }

  rows = copies.map(passage => values_in(passage))
  var labels = Map<(Str, List<Str>), Text>(), numbering = Labels {}
  var changes = List<Edit>(), old_labels = Set<Text>()
  for place, mark in marks.find_in_checked(file) {
    invariant every change in changes { is_relabeling(file, change) }
    invariant every _, label in labels { marks.is_label(label) }

    written = file[mark.start..mark.end]
    column = rows.map(values => values[place])
    if mark.kind is :value and column.all(value => value == written) { continue }
    if mark.kind is :parameter { old_labels.add(mark.label) }
    label = labels.get_or_insert_by((written, column), () => numbering.next(name_in(mark.label)))
    changes.push(Edit { start: mark.start, end: mark.end, text: marks.parameter(label) })
  }

  if labels.size == old_labels.size { return none }
  edits.apply(file, changes)
}
