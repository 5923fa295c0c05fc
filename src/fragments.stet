// The format of fragments and of references to them.
//
// A reference is a line such as `@fragment 0001 {{model:EX-200}} {{torque:45}} {{torque:60}}`. In
// the fragment, `{{torque}}` stands for the first value of that name, and `{{torque#2}}` for the
// second.
import ./marks
import ./markup { byte_order_mark }

pub const keyword = "@fragment"
pub const reference_prefix = "{keyword} "

// A name that a reference can give.
pub type Name = Text where is_name(it)

pub fn is_name(name: [u8]) -> Bool { name.size > 0 and name.all(c => marks.name_bytes.has(c)) }

// `arguments` maps each parameter's label to its marked value, with the braces.
pub data Reference { name: Str, arguments: Map<Text, Str> }

// Gives each parameter of a fragment its label, when it's asked in their order.
pub data Labels { uses: Map<Text, Int> = Map() }

pub fn Labels.next(edit self, name: Str) -> Text {
  claim if marks.is_label(name) { marks.is_label(result) }

  edit count = @uses.get_or_insert(name, 0)
  count += 1
  if count == 1 { name } else { "{name}#{count}" }
}

pub spec fn is_reference_line(text: [u8]) -> Bool {
  text.starts_with(reference_prefix) and not text.has('\n')
}

pub spec fn names(line: [u8], name: [u8]) -> Bool {
  line.starts_with(reference_prefix)
    and name == line[reference_prefix.size..line.skip(reference_prefix.size, marks.name_bytes)]
}

pub fn reference(name: Str, values: [Str]) -> Text {
  proved require not name.has('\n') and every value in values { not value.has('\n') }
  claim is_reference_line(result)
  claim if is_name(name) { names(result, name) }

  var line = "{reference_prefix}{name}"
  for value in values { line.add(" {value}") }
  line
}

pub fn is_reference(line: Str) -> Bool { line.starts_with(reference_prefix) }

// Returns none unless the name is followed only by marked values.
pub fn parse_reference(line: Str) -> Reference? {
  claim if result is some(call) and line.starts_with(reference_prefix) { names(line, call.name) }
  claim if result is some(call) {
    every _, value in call.arguments { marks.is_value(value) }
  }

  var done = line.skip(reference_prefix.size, marks.name_bytes)
  name = line[reference_prefix.size..done]
  found = marks.find_all(line) catch _ { return none }
  var arguments = Map<Text, Str>(), labels = Labels {}
  for mark in found {
    if mark.kind is :parameter or not line[done..mark.start].is_blank() { return none }

    arguments[labels.next(mark.label)] = line[mark.start..mark.end]
    done = mark.end
  }

  if name.is_empty() or not line[done..].is_blank() { return none }
  Reference { name, arguments }
}

// A fragment's file ends with one line ending that isn't part of the passage. Where the passage
// itself ends with CR, a bare LF would be read as CR LF. A byte-order mark isn't part of it either,
// so a passage that begins with that character gets a second one.
pub fn file_of(body: Str) -> Text {
  claim is_file_of(body, result)

  mark = if body.starts_with(byte_order_mark) { byte_order_mark } else { "" }
  ending = if body.contains("\r\n") or body.ends_with("\r") { "\r\n" } else { "\n" }
  "{mark}{body}{ending}"
}

pub fn body_of(file: Str) -> Str {
  claim is_file_of(result, file)

  text = file.trim_prefix(byte_order_mark)
  text.strip_suffix("\r\n") else text.trim_suffix("\n")
}

// Says whether a file is the body, with at most a byte-order mark before it and a line ending
// after.
pub spec fn is_file_of(body: [u8], file: [u8]) -> Bool {
  is_ended(body, file) or (file.starts_with("\u{feff}") and is_ended(body, file[3..]))
}

spec fn is_ended(body: [u8], text: [u8]) -> Bool {
  text == body or text == body + "\n" or text == body + "\r\n"
}
