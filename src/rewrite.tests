import ./samples { manuals }

test "only the values that differ become parameters" {
  documents = manuals([
    `{{model:A}}: {{nm:4}}, then {{nm:6}}.` + "\n\n" + `Run {{model:A}} at {{volts:24}}.`,
    `{{model:B}}: {{nm:5}}, then {{nm:5}}.` + "\n\n" + `Run {{model:B}} at {{volts:24}}.`,
  ])

  fragment = make_fragment(corpus.read(documents), Passage { starts: [0, 2], length: 2 }, "0001")
  expect fragment.file
    == `{{model}}: {{nm}}, then {{nm#2}}.` + "\n\n" + `Run {{model}} at {{volts:24}}.` + "\n"
  expect fragment.references == [
    `@fragment 0001 {{model:A}} {{nm:4}} {{nm:6}}`,
    `@fragment 0001 {{model:B}} {{nm:5}} {{nm:5}}`,
  ]
}

test "all that's around a copy stays as it was" {
  documents = manuals(["\u{feff}x\r\n\r\n- y\n- z\n \n", " ", "- y\n- z\n\nown\n\nx"])
  source = corpus.read(documents)
  passages = [Passage { starts: [1, 3], length: 2 }, Passage { starts: [0, 6], length: 1 }]
  shared = List.filled_by(2, at => make_fragment(source, passages[at], "000{at + 1}"))
  expect with_references(source, shared) == manuals([
    "\u{feff}@fragment 0002\r\n\r\n@fragment 0001\n \n",
    " ",
    "@fragment 0001\n\nown\n\n@fragment 0002",
  ])
}

fn next_name(names: Str) -> Text {
  name_of(highest_number(names.words().map(name => "{name}")).add_int(1))
}

test next_name {
  ""                       => "0001"
  "brake 12a -5 +5 old/9"  => "0001"
  "0002 7 00006"           => "0008"
  "9999 10000 999"         => "10001"
  "3 99999999999999999999" => "100000000000000000000"
}
