fn first_in(text: Str) -> (Size, Kind)? { find(text) }

test first_in {
  "a\n\n@fragment x"          => (3, :reference)
  "\u{feff}@fragment \r\n"    => (3, :reference)
  " @fragment x"              => (1, :misplaced)
  "a\n\u{feff}@fragment x"    => (5, :misplaced)
  "@fragment\tx\n@fragment x" => (0, :misplaced)
  "@Fragment x"               => (0, :mistyped)
  "help@fragment.example"     => none
}
