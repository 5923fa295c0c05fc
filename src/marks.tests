import ./plain_marks

// Shows each mark as <kind label>.
fn shown(text: Str) -> Text {
  replace(text, find_all(text), (_, mark) => "<{mark.kind.name} {mark.label}>")
}

test shown {
  `Lift {{model:EX-200}}, {{rated_load:630 kg}}.` => "Lift <value model>, <value rated_load>."
  `{{a:}}{{b:é: "x" } {}}`                        => "<value a><value b>"
  `{{{a:1}}}`                                     => `{<value a>}`
  `{{model}} {{model#2}}`                         => "<parameter model> <parameter model#2>"
}

test "other braces are wording" {
  text = each(`{{1,2},{3,4}}`, `{{ model:A}}`, `{model:A}`, `{{model`, `{{a b}}`, `{{`, `é{é`, "")
  expect find_all(text).is_empty()
}

test "a value has to close on its line, before another opens" {
  text = each(`a {{model:A`, `a {{model:A}`, "a \{\{model:A\n}}", `a {{model:A not {{load:5}}`)
  expect find_all(text) fails Unclosed { at: 2 }
}

// Shows the marks as `plain_marks.wording` does.
fn wording(text: Str) -> Text? {
  found = find_all(text) catch _ { return none }
  replace(text, found, (_, mark) => match mark.kind {
    :value => "<{mark.label}>"
    :parameter => "<?{mark.label}>"
  })
}

test "every short text of braces, names and line ends is read as a plain reader reads it" {
  set_time_limit(120s)
  pieces = [`{{a`, `{`, `}`, `}}`, ":", "#", "2", " ", "\n"]
  var texts: List<Text> = [""]
  for _ in 0..5 {
    texts = texts.flat_map(text => pieces.map(piece => text + piece))
    for text in texts {
      expect (text, wording(text)) == (text, plain_marks.wording(text))
    }
  }
}

test "any character may be in a value, and only some in its name" {
  for code in 0..256 {
    c = Char(u8(code))
    for text in ["\{\{{c}:v}} w}}", "\{\{a{c}:v}} w}}", "\{\{a:{c}}} w}}", "\{\{a#{c}}} w}}"] {
      expect (text, wording(text)) == (text, plain_marks.wording(text))
    }
  }
}
