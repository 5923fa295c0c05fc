// Finds each "@fragment" that begins a reference, or that may have been meant to.
import ./fragments { keyword, reference_prefix }
import ./markup { byte_order_mark }

// `message` says why the keyword is refused. A proper reference is refused only in a whole manual.
pub table Kind | message: Str {
  reference    | "this line already refers to a fragment, so expand the manual first"
  misplaced    | "@fragment may only be the start of a reference, at the beginning of its line"
  mistyped     | "a line that begins with @fragment has to be a reference, as in @fragment 0001"
}

const indent_bytes = ascii_set(" \t\r\u{c}")

// Says whether a text has nothing that is, or was meant to be, a reference.
pub spec fn has_no_keyword(text: [u8]) -> Bool {
  every at in 0..text.size { not is_keyword_at(text, at) }
}

spec fn is_keyword_at(text: [u8], at: Int) -> Bool {
  is_word_at(text, at) or leads_line_at(text, at)
}

spec fn is_word_at(text: [u8], at: Int) -> Bool {
  end = at + "@fragment".size
  appears_at(text, "@fragment", at)
    and (end == text.size or text[end] is ' ' | '\t' | '\n' or appears_at(text, "\r\n", end))
}

// Says whether the keyword is here in any capitals, with at most an indent before it on its line.
spec fn leads_line_at(text: [u8], at: Int) -> Bool {
  0 <= at < text.size
    and text[at..].starts_with_no_case_ascii("@fragment")
    and follows_indent(text, at)
}

spec fn follows_indent(text: [u8], at: Int) -> Bool {
  at <= text.size and any start in 0..at + 1 {
    (start == 0 or text[start - 1] == '\n' or text[..start] == "\u{feff}")
      and is_indent(text, start, at)
  }
}

spec fn is_indent(text: [u8], start: Int, end: Int) -> Bool {
  0 <= start <= end <= text.size
    and every at in start..end { text[at] is ' ' | '\t' | '\r' | '\u{c}' }
}

// Finds the first "@fragment" from `start` on that's followed by a space, a tab or the end of its
// line, or that begins a line in any capitals.
pub fn find(text: [u8], start: Size = 0) -> (Size, Kind)? {
  claim if result is some((at, _)) {
    start <= at < text.size and is_keyword_at(text, at)
  } else {
    every at in start..text.size { not is_keyword_at(text, at) }
  }

  var from = start
  while text[from..].find('@') is some(distance) {
    at = from + distance
    if text[at..].starts_with(reference_prefix) and line_begins_after(text[..at]) {
      return (at, :reference)
    }

    if text[at..].strip_prefix(keyword) is some(rest)
        and (rest.first() is none | some(' ' | '\t' | '\n') or rest.starts_with("\r\n")) {
      return (at, :misplaced)
    }

    if text[at..].starts_with_no_case_ascii(keyword) and is_first_on_line(text, at) {
      return (at, :mistyped)
    }

    from = at + 1
  }

  none
}

// Says whether there's at most an indent before this byte on its line.
fn is_first_on_line(text: [u8], at: Size) -> Bool {
  claim result == follows_indent(text, at)

  line_begins_after(text[..at].trim_end_chars(indent_bytes))
}

// Says whether a line begins just after this much of a text.
fn line_begins_after(above: [u8]) -> Bool {
  above.is_empty() or above.ends_with("\n") or above == byte_order_mark
}
