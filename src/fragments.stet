// The format of fragments and of references to them, and how references are expanded.
//
// A reference is a line such as `@fragment 0001 {{model:EX-200}} {{torque:45}} {{torque:60}}`. In
// the fragment, `{{torque}}` stands for the first value of that name, and `{{torque#2}}` for the
// second.
import ./marks
import ./markup

pub const keyword = "@fragment "

pub type Problem =
  | bad_reference
  | unknown_fragment(name: Text)
  | bad_fragment(name: Text)
  | nested_reference(name: Text)
  | missing_value(name: Text, label: Text)
  | unused_value(name: Text, label: Text)

pub fn Problem.message(self) -> Text {
  match self {
    :bad_reference => "a reference has to be a fragment's name, followed only by marked values"
    :unknown_fragment(name) => "there's no fragment {name}"
    :bad_fragment(name) => "fragment {name} has a marked value that isn't closed"
    :nested_reference(name) => "fragment {name} refers to another fragment"
    :missing_value(name, label) => "fragment {name} needs a value for {marks.parameter(label)}"
    :unused_value(name, label) => "fragment {name} has no parameter {marks.parameter(label)}"
  }
}

pub data Invalid { line: Int, problem: Problem }

// `arguments` maps each parameter's label to its marked value, with the braces.
data Reference { name: Str, arguments: Map<Text, Str> }

// Gives each parameter of a fragment its label, when it's asked in their order.
pub data Labels { uses: Map<Text, Int> = Map() }

pub fn Labels.next(edit self, name: Str) -> Text {
  edit count = @uses.get_or_insert(name, 0)
  count += 1
  if count == 1 { name } else { "{name}#{count}" }
}

pub fn reference(name: Str, values: [Str]) -> Text {
  var line = "{keyword}{name}"
  for value in values { line.add(" {value}") }
  line
}

// A fragment's file ends with one line ending that isn't part of the passage. Where the passage
// itself ends with CR, a bare LF would be read as CR LF.
pub fn file_of(body: Str) -> Text {
  if body.contains("\r\n") or body.ends_with("\r") { "{body}\r\n" } else { "{body}\n" }
}

fn body_of(file: Str) -> Str { file.strip_suffix("\r\n") else file.trim_suffix("\n") }

// Returns the number of the first line that's a reference.
pub fn find_reference(text: Str) -> Int? {
  index = try markup.lines(text).find_where(line => is_reference(text[line.start..line.end]))
  index + 1
}

fn is_reference(line: Str) -> Bool { line.starts_with(keyword) }

// Replaces each reference in a manual. `files` maps each fragment's name to its file's text.
pub fn expand(manual: Str, files: Map<Text, Text>) -> Text {
  var expanded = "", done = 0
  for index, line in markup.lines(manual) {
    content = manual[line.start..line.end]
    if not is_reference(content) { continue }
    passage = fill(parse_reference(content), files) catch problem {
      fail Invalid { line: index + 1, problem }
    }

    expanded.add(manual[done..line.start])
    expanded.add(passage)
    done = line.end
  }

  expanded.add(manual[done..])
  expanded
}

fn parse_reference(line: Str) -> Reference {
  var done = line.skip(keyword.size, marks.name_bytes)
  name = line[keyword.size..done]
  found = marks.find_all(line) catch _ { fail Problem.bad_reference }
  var arguments = Map<Text, Str>(), labels = Labels {}
  for mark in found {
    if mark.kind is :parameter or not line[done..mark.start].is_blank() {
      fail Problem.bad_reference
    }

    arguments[labels.next(mark.label)] = line[mark.start..mark.end]
    done = mark.end
  }

  if name.is_empty() or not line[done..].is_blank() { fail Problem.bad_reference }
  Reference { name, arguments }
}

fn fill(call: Reference, files: Map<Text, Text>) -> Text {
  name = call.name
  body = body_of(files.get(name) else fail Problem.unknown_fragment(name))
  if body.split('\n').any(line => is_reference(line)) { fail Problem.nested_reference(name) }
  found = marks.find_all(body) catch _ { fail Problem.bad_fragment(name) }
  var used = Set<Text>()
  passage = marks.replace(body, found, (_, mark) => {
    if mark.kind is :value { return body[mark.start..mark.end] }
    used.add(mark.label)
    call.arguments.get(mark.label) else fail Problem.missing_value(name, mark.label)
  })

  for label, _ in call.arguments {
    if not used.has(label) { fail Problem.unused_value(name, label) }
  }

  passage
}
