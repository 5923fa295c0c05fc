import ./samples { manuals }

fn is_same_wording(first: Str, second: Str) -> Bool {
  documents = manuals([first, second])
  read(documents).wordings.size == 1
}

test is_same_wording {
  "Stop the car.", "\n\nStop the car.\r\n" => true
  `Stop {{model:A}}.`, `Stop {{model:B}}.` => true
  `Stop {{model:A}}.`, `Stop {{drive:A}}.` => false
  `Stop {{model:A}}.`, "Stop A."           => false
  "Stop the car.", "stop the car."         => false
  "Stop the car.", "Stop the car. "        => false
  "Stop\nthe car.", "Stop\r\nthe car."     => false
  "3. Stop the car.", "4. Stop the car."   => false
}

test "blocks, gaps and values are numbered across the manuals" {
  documents =
    manuals([`- a {{x:1}}` + "\n- b\n\nc", "", `- a {{x:2}}` + "\n" + `{{x:1}}` + "\n- b"])
  entries = read(documents).entries
  expect entries.map(entry => entry.manual) == [0, 0, 0, 2, 2]
  expect entries.map(entry => entry.wording) == [0, 1, 2, 3, 1]
  expect entries.map(entry => entry.gap?.id) == [none, 0, 1, none, 0]
  expect entries[3].values == [1, 0]
  expect entries[3].wording_size == 5
}

fn refusal(text: Str) -> Text {
  documents = manuals(["Fine.", text])
  _ = read(documents) catch e { return "{e}" }
  "accepted"
}

test refusal {
  "a\n::: warning"             => "b.md:2: this box is never closed by a line of :::"
  "a\n\nb\n\{\{x:1"            => "b.md:4: a marked value isn't closed by }}"
  "a\n\{\{model}}"             => `b.md:2: {{model}} has no value`
  "See @fragment\n@fragment 1" => "b.md:1: @fragment may only be the start of a reference, at the beginning of its line"
  "```\n@fragment 1"           => "b.md:2: this line already refers to a fragment, so expand the manual first"
}
