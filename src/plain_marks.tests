// Reads marks as NOTES.md describes them, slowly and with none of the code in marks.stet.

// Returns the text with `<name>` for each marked value and `<?label>` for each parameter, or none
// if a value is left open.
pub fn wording(text: Str) -> Text? {
  var shown = "", rest = text
  while rest.char_list().first() is some(c) {
    line = rest.cut('\n').0
    (inside, after) = line.trim_prefix("\{\{").cut_text("}}")
    (name, value) = inside.cut(':')
    opens = line.starts_with("\{\{")
    if opens and is_name(name) and value is not none {
      if after is none or inside.contains("\{\{") { return none }
      shown.add("<{name}>")
    } else if opens and is_label(inside) and after is not none {
      shown.add("<?{inside}>")
    } else {
      shown.push_char(c)
      rest = rest[c.utf8_size()..]
      continue
    }

    rest = rest["\{\{{inside}}}".size..]
  }

  shown
}

fn is_name(name: Str) -> Bool {
  name.get(0) is some('a'..='z' | 'A'..='Z')
    and name.bytes.all(c => c is 'a'..='z' | 'A'..='Z' | '0'..='9' | '_' | '-')
}

fn is_label(label: Str) -> Bool {
  (name, number) = label.cut('#')
  is_name(name) and (number else "").bytes.all(c => c is '0'..='9')
}
