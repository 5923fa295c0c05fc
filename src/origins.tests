test "each use says where its passage is in the whole manual" {
  files: Map<Text, Text> = Map.of_pairs([("steps", "One.\n\nTwo \{\{a}}.\n"), ("empty", "")])
  manual = "\u{feff}@fragment empty \r\n```\n@fragment steps  \{\{a:1}}\n```\n@fragment empty"
  uses = uses_in(manual, files)
  whole = expansion.expand(manual, files).text
  expect uses.map(use => (use.name, use.line, whole[use.cut.start..use.cut.end]))
    == [("empty", 1, ""), ("steps", 3, "One.\n\nTwo \{\{a:1}}."), ("empty", 7, "")]
  expect edits.apply(whole, uses.map(use => use.cut)) == manual
}

test "each line of a passage is traced to its reference, and every other line to itself" {
  files: Map<Text, Text> = Map.of_pairs([("three", "a\n\nb\n"), ("empty", "")])
  manual = "@fragment three\r\nc\n@fragment empty\n@fragment three\nd"
  passages = expansion.expand(manual, files).passages
  expect List.filled_by(9, at => source_line(manual, passages, at + 1))
    == [1, 1, 1, 2, 3, 4, 4, 4, 5]
}
