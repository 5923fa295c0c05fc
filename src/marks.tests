// Shows each mark as <kind label>.
fn shown(text: Str) -> Text {
  replace(text, find_all(text), (_, mark) => "<{mark.kind.name} {mark.label}>")
}

test shown {
  `Lift {{model:EX-200}}, {{rated_load:630 kg}}.` => "Lift <value model>, <value rated_load>."
  `{{a:}}{{b:é: "x" } {}}`                        => "<value a><value b>"
  `{{{a:1}}}`                                     => `{<value a>}`
  `{{model}} {{model#2}}`                         => "<parameter model> <parameter model#2>"
}

test "other braces are wording" {
  text = each(`{{1,2},{3,4}}`, `{{ model:A}}`, `{model:A}`, `{{model`, `{{a b}}`, `{{`, `é{é`, "")
  expect find_all(text).is_empty()
}

test "a value has to close on its line, before another opens" {
  text = each(`a {{model:A`, `a {{model:A}`, "a \{\{model:A\n}}", `a {{model:A not {{load:5}}`)
  expect find_all(text) fails Unclosed { at: 2 }
}
