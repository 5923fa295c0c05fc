fn expanded(manual: Str) -> Text {
  expand(manual, Map.of_pairs([
    ("plain", "One.\n\nTwo.\n"),
    ("bolts", `{{nm}} then {{nm#2}} on {{model}} at {{volts:24}}, and {{nm}} again.` + "\n"),
    ("open", `{{nm:4`),
    ("nested", "a\n@fragment plain\n"),
    ("marked", "\u{feff}@fragment plain\n"),
  ])).text
}

test expanded {
  "a\r\n@fragment plain\r\nb"                     => "a\r\nOne.\n\nTwo.\r\nb"
  "\u{feff}@fragment plain "                      => "\u{feff}One.\n\nTwo."
  "help@fragment.example\nNo @fragments"          => "help@fragment.example\nNo @fragments"
  "```\n@fragment plain\n```"                     => "```\nOne.\n\nTwo.\n```"
  `@fragment bolts {{nm:4}} {{model:A}} {{nm:6}}` =>
    `{{nm:4}} then {{nm:6}} on {{model:A}} at {{volts:24}}, and {{nm:4}} again.`
}

fn refusal(reference_text: Str) -> Problem? {
  _ = expanded("a\n@fragment {reference_text}") catch e {
    expect e.line == 2
    return e.problem
  }

  none
}

test refusal {
  ""                           => :bad_reference
  "../plain"                   => :bad_reference
  "@Fragment"                  => :bad_reference
  "plain words"                => :bad_reference
  `bolts and {{nm:4}}`         => :bad_reference
  `bolts {{nm}}`               => :bad_reference
  `bolts {{nm:4`               => :bad_reference
  "plain @fragment plain"      => :stray_keyword(:misplaced)
  "gone"                       => :unknown_fragment("gone")
  "open"                       => :bad_fragment("open")
  "nested"                     => :nested_reference("nested")
  "marked"                     => :nested_reference("marked")
  `bolts {{nm:4}} {{model:A}}` => :missing_value("bolts", "nm#2")
  `plain {{nm:4}}`             => :unused_value("plain", "nm")
}

expect expanded("a\n@fragments") fails Invalid { line: 2, problem: :stray_keyword(:mistyped) }
