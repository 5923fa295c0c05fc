// Finds the marked values in a text, such as {{model:EX-200}}, and the parameters that stand for
// them in a fragment, such as {{model}} or {{model#2}}.

// A mark is `text[start..end]`, braces included. A parameter's label may end in a number, as in
// "model#2", and a value's is just its name.
pub data Mark { start: Size, end: Size, label: Text, kind: Kind } where start < end

pub type Kind = value | parameter

// A value that has no closing braces on its line. `at` is where it opens.
pub data Unclosed { at: Size }

const letters = ascii_set_where(c => c.is_letter())
const digits = ascii_set("0123456789")
pub const name_bytes = ascii_set_where(c => c.is_letter() or c.is_digit() or c is '_' | '-')

spec fn is_doubled(text: [u8], at: Int, brace: u8) -> Bool {
  0 <= at < text.size - 1 and text[at] == brace and text[at + 1] == brace
}

spec fn is_letter(c: u8) -> Bool { c is 'a'..='z' | 'A'..='Z' }

spec fn is_in_name(c: u8) -> Bool { is_letter(c) or c is '0'..='9' | '_' | '-' }

// Says whether this is one pair of double braces and what they hold, all on one line.
pub spec fn is_braced(written: [u8]) -> Bool {
  written.size > 4
    and is_doubled(written, 0, '{')
    and is_doubled(written, written.size - 2, '}')
    and is_letter(written[2])
    and every at in 2..written.size - 2 {
      written[at] != '\n' and not is_doubled(written, at, '{') and not is_doubled(written, at, '}')
    }
}

// Says whether this is exactly one marked value, with no wording before or after it.
pub spec fn is_value(written: [u8]) -> Bool {
  is_braced(written) and any colon in 3..written.size - 2 {
    written[colon] == ':' and every at in 2..colon { is_in_name(written[at]) }
  }
}

pub spec fn is_parameter(written: [u8]) -> Bool {
  is_braced(written)
    and every at in 2..written.size - 2 { is_in_name(written[at]) or written[at] == '#' }
}

pub spec fn is_label(label: [u8]) -> Bool {
  label.size > 0 and is_letter(label[0]) and every c in label { is_in_name(c) or c == '#' }
}

pub spec fn has_no_parameter(text: [u8]) -> Bool {
  every at in 0..text.size { not is_parameter_at(text, at) }
}

// Says whether `{{name}}` or `{{name#2}}` begins at this byte.
spec fn is_parameter_at(text: [u8], start: Int) -> Bool {
  is_doubled(text, start, '{') and any name_end in start + 3..text.size {
    is_letter(text[start + 2])
      and (every at in start + 2..name_end { is_in_name(text[at]) })
      and (is_doubled(text, name_end, '}') or is_last_number(text, name_end))
  }
}

// Says whether `#`, any digits and the closing braces begin at this byte.
spec fn is_last_number(text: [u8], start: Int) -> Bool {
  0 <= start < text.size and text[start] == '#' and any end in start + 1..text.size {
    is_doubled(text, end, '}') and every at in start + 1..end { text[at] is '0'..='9' }
  }
}

pub spec fn is_mark(text: [u8], mark: Mark) -> Bool {
  mark.end <= text.size and match mark.kind {
    :value => is_value(text[mark.start..mark.end])
    :parameter => is_parameter(text[mark.start..mark.end])
  }
}

// Says whether each parameter that begins before `end` is among these marks.
spec fn lists_parameters(text: [u8], found: [Mark], end: Int) -> Bool {
  every at in 0..end {
    if is_parameter_at(text, at) {
      any mark in found { mark.start == at and mark.kind is :parameter }
    }
  }
}

// Returns the marks in order. Braces that begin neither kind of mark are ordinary wording.
pub fn find_all(text: Str) -> List<Mark> {
  claim if succeeds {
    every mark in result { is_mark(text, mark) }
  }

  claim if succeeds { lists_parameters(text, result, text.size) }
  claim if succeeds {
    every mark in result { is_label(mark.label) }
  }

  var found = List<Mark>(), at = 0
  while text.bytes[at..].find('{') is some(distance) {
    invariant lists_parameters(text, found, at)

    at += distance
    if mark_at(text, at) is some(mark) {
      at = mark.end
      found.push(mark)
    } else {
      at += 1
    }
  }

  found
}

// For a text that has been checked already, and so has no unclosed value.
pub fn find_in_checked(text: Str) -> List<Mark> {
  claim every mark in result { is_mark(text, mark) and is_label(mark.label) }

  find_all(text) catch _ { panic("a text that's been checked has no unclosed values") }
}

fn mark_at(text: Str, start: Size) -> Mark? {
  claim if succeeds and result is some(mark) { mark.start == start and is_mark(text, mark) }
  claim if succeeds and result is some(mark) { is_label(mark.label) }
  claim if succeeds and is_parameter_at(text, start) { result?.kind == :parameter }

  rest = try text.bytes[start..].strip_prefix("\{\{")
  if not letters.has(try rest.first()) { return none }
  label_start = start + 2
  var label_end = text.skip(label_start, name_bytes)
  if text.get(label_end) == ':' {
    end = value_end(text, label_end + 1) else fail Unclosed { at: start }
    return Mark { start, end, label: text[label_start..label_end], kind: :value }
  }

  if text.get(label_end) == '#' { label_end = text.skip(label_end + 1, digits) }
  if not text.bytes[label_end..].starts_with("}}") { return none }
  Mark { start, end: label_end + 2, label: text[label_start..label_end], kind: :parameter }
}

// A value can't hold opening braces. If it could, a value that was left open would swallow the
// wording up to the end of the next one, and differences in that wording would be merged.
fn value_end(text: [u8], from: Size) -> Size? {
  claim if result is some(end) {
    from <= end - 2 and is_doubled(text, end - 2, '}') and every at in from..end - 2 {
      text[at] != '\n' and not is_doubled(text, at, '{') and not is_doubled(text, at, '}')
    }
  }

  for at in from..text.size {
    if text[at..].starts_with("}}") { return at + 2 }
    if text[at] == '\n' or text[at..].starts_with("\{\{") { return none }
  }

  none
}

pub fn parameter(label: Str) -> Text {
  claim if is_label(label) { is_parameter(result) }

  "\{\{{label}}}"
}

// Returns what a value says, without its name and braces.
pub fn text_of(text: Str, value: Mark) -> Str {
  text[value.start + "\{\{:".size + value.label.size..value.end - "}}".size]
}

// Returns the text with each mark replaced by what `replacement` gives for it and its index.
pub fn replace<E>(text: Str, found: [Mark], replacement: fn(Size, Mark) -> Text fails E) -> Text {
  var replaced = "", done = 0
  for index, mark in found {
    replaced.add(text[done..mark.start])
    replaced.add(replacement(index, mark))
    done = mark.end
  }

  replaced.add(text[done..])
  replaced
}
