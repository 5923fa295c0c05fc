// Replaces a manual's references with the passages that they stand for.
import ./edits { Edit }
import ./fragments {
  Reference, body_of, file_of, is_reference, names, parse_reference, reference_prefix,
}
import ./keywords
import ./marks
import ./markup

pub type Problem =
  | bad_reference
  | stray_keyword(keywords.Kind)
  | unknown_fragment(name: Text)
  | bad_fragment(name: Text)
  | badly_nested(name: Text, mistake: markup.Invalid)
  | nested_reference(name: Text)
  | missing_value(name: Text, label: Text)
  | unused_value(name: Text, label: Text)

pub fn Problem.message(self) -> Text {
  match self {
    :bad_reference => "a reference has to be a fragment's name, followed only by marked values"
    :stray_keyword(kind) => kind.message
    :unknown_fragment(name) => "there's no fragment {name}"
    :bad_fragment(name) => "fragment {name} has a marked value that isn't closed"
    :badly_nested(name, mistake) =>
      "fragment {name}, line {mistake.line}: {mistake.problem.message}"
    :nested_reference(name) =>
      "fragment {name} refers to another fragment, or has a stray @fragment"
    :missing_value(name, label) => "fragment {name} needs a value for {marks.parameter(label)}"
    :unused_value(name, label) => "fragment {name} has no parameter {marks.parameter(label)}"
  }
}

pub data Invalid { line: Int, problem: Problem }

// Says whether a passage is a fragment's body with marked values in place of parameters, and with
// nothing else changed.
spec fn is_filled_in(body: [u8], passage: [u8]) -> Bool {
  any fillings: List<Edit> {
    edits.turn(fillings, body, passage) and every filling in fillings { fills(body, filling) }
  }
}

spec fn fills(body: [u8], change: Edit) -> Bool {
  change.end <= body.size
    and marks.is_parameter(body[change.start..change.end])
    and marks.is_value(change.text)
}

// Says whether an edit replaces one line, a reference, with the fragment that it names, filled in.
spec fn expands(manual: [u8], files: Map<Text, Text>, change: Edit) -> Bool {
  markup.is_whole_line(manual, markup.Line { start: change.start, end: change.end })
    and any name, file in files {
      names(manual[change.start..change.end], name) and is_filled_in(body_of(file), change.text)
    }
}

// Says whether `whole` is the manual with references expanded, and with nothing else changed.
pub spec fn is_expansion(manual: [u8], files: Map<Text, Text>, whole: [u8]) -> Bool {
  any passages: List<Edit> {
    edits.turn(passages, manual, whole)
      and every passage in passages { expands(manual, files, passage) }
  }
}

// A whole manual, and the edits that made it by putting a passage in place of each reference.
pub data Expanded { text: Text, passages: List<Edit> }

// Replaces each reference in a manual. `files` maps each fragment's name to its file's text.
pub fn expand(manual: Str, files: Map<Text, Text>) -> Expanded {
  claim if succeeds { is_expansion(manual, files, result.text) }

  passages = passages_for(manual, files)
  Expanded { text: edits.apply(manual, passages), passages }
}

// Returns an edit for each reference, which puts its passage in its place.
pub fn passages_for(manual: Str, files: Map<Text, Text>) -> List<Edit> {
  claim if succeeds {
    every passage in result { expands(manual, files, passage) }
  }

  var passages = List<Edit>()
  for index, line in markup.lines(manual) {
    content = manual[line.start..line.end]
    after_prefix = line.start + if is_reference(content) { reference_prefix.size } else { 0 }
    if keywords.find(manual[..line.end], after_prefix) is some((_, kind)) {
      fail Invalid { line: index + 1, problem: :stray_keyword(kind) }
    }

    if not is_reference(content) { continue }
    call = parse_reference(content) else fail Invalid { line: index + 1, problem: :bad_reference }
    text = fill(call, files) catch problem { fail Invalid { line: index + 1, problem } }

    passages.push(Edit { start: line.start, end: line.end, text })
  }

  passages
}

fn fill(call: Reference, files: Map<Text, Text>) -> Text {
  proved require every _, value in call.arguments { marks.is_value(value) }
  claim if succeeds {
    files.get(call.name) is some(file) and is_filled_in(body_of(file), result)
  }

  name = call.name
  file = files.get(name) else fail Problem.unknown_fragment(name)
  if keywords.find(file) is not none { fail Problem.nested_reference(name) }
  body = body_of(file)
  found = marks.find_all(body) catch _ { fail Problem.bad_fragment(name) }
  var used = Set<Text>(), fillings = List<Edit>()
  for mark in found {
    invariant every filling in fillings { fills(body, filling) }

    if mark.kind is :value { continue }
    used.add(mark.label)
    text = call.arguments.get(mark.label) else fail Problem.missing_value(name, mark.label)
    fillings.push(Edit { start: mark.start, end: mark.end, text })
  }

  for label, _ in call.arguments {
    if not used.has(label) { fail Problem.unused_value(name, label) }
  }

  // The passage is checked once it's filled in, since a backtick in a value can stop its line from
  // being a fence. It's checked as a file, so that a byte-order mark isn't dropped from it.
  passage = edits.apply(body, fillings)
  markup.check(file_of(passage)) catch mistake { fail Problem.badly_nested(name, mistake) }
  passage
}
