// These tests write a mark as <name:value> or <label>.
fn braced(text: Str) -> Text { text.replace("<", "\{\{").replace(">", "}}") }

fn angled(text: Str) -> Text { text.replace("\{\{", "<").replace("}}", ">") }

// The copies are parted by bars.
fn widened(file: Str, copies: Str) -> Text? {
  passages = braced(copies)
  widen(braced(file), passages.split('|').list()).map(wider => angled(wider))
}

test widened {
  "<a> <b:1> <a>", "<a:5> <b:1> <a:5>|<a:6> <b:1> <a:6>" => none
  "<a#2> <a>", "<a:1> <a:1>"                             => none
  "<a:1> <b:1>", "<a:2> <b:1>"                           => "<a> <b:1>"
  "<a> <a> <a>", "<a:1> <a:1> <a:1>|<a:1> <a:2> <a:1>"   => "<a> <a#2> <a>"
  "<a:1> <a:1> <a:1>", "<a:2> <a:1> <a:2>"               => "<a> <a:1> <a>"
  "<a:1> <a:1>", "<a:2> <a:2>|<a:2> <a:3>"               => "<a> <a#2>"
  "<a:1> <a:2> <a>", "<a:3> <a:3> <a:3>"                 => "<a> <a#2> <a#3>"
  "<a#2> <a> <b:1>", "<a:1> <a:1> <b:2>"                 => "<a> <a#2> <b>"
  "\u{feff}<a:1>\r\n", "<a:2>"                           => "\u{feff}<a>\r\n"
}

fn reference_to(name: Str, file: Str, passage: Str) -> Text? {
  template_of(name, braced(file)).map(template => angled(template.reference(braced(passage))))
}

test reference_to {
  "x", "<b> <a> <c:1> <b>", "<b:1> <a:2> <c:1> <b:1>" => "@fragment x <b:1> <a:2>"
  "x", "<a#2> <b> <a>", "<a:1> <b:2> <a:3>"           => "@fragment x <a:3> <b:2> <a:1>"
  "x", "<a#2>", "<a:1>"                               => none
  "x", "<a> <a#02>", "<a:1> <a:2>"                    => none
  "x", "<a:1", "<a:1>"                                => none
  "x y", "Text", "Text"                               => none
  "old/x", "Text", "Text"                             => none
}

expect template_of("x", braced("\u{feff}<a> <a#2>\r\n<b:1>\r\n"))?.wording
  == braced("<a> <a>\r\n<b>")
