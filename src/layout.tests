test is_document {
  "a.md"          => true
  "de/Lift 1.TXT" => true
  "a.md.png"      => false
  "md"            => false
  ".a.md"         => false
  "de/.old/a.md"  => false
}

test "a library is read from its two folders alone" {
  names = [
    "manuals/a.md",
    "manuals/fragments/b.txt",
    "manuals/.c.md",
    "manuals/d.png",
    "fragments/0001.md",
    "fragments/notes.txt",
    "fragments.txt",
    "old/manuals/e.md",
  ]

  library = library_in(names.map(name => Document { name, text: name }))
  expect library.manuals.map(manual => manual.name) == ["a.md", "fragments/b.txt"]
  expect library.files == Map.of_pairs([("0001", "fragments/0001.md")])
  expect files_of(library).map(file => file.name) == [names[0], names[1], names[4]]
}
