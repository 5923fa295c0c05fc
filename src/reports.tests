import ./samples { manuals }

test changes {
  "Open the main switch.", "Close the main switch." => "[-Open-]\{+Close+} the main switch."
  "a\nb", "a\r\nb"                                  => `a[-\n-]{+\r\n+}b`
  "a b", "a\tb"                                     => `a[- -]{+\t+}b`
}

test "each variant is shown against the wording that it's near" {
  documents =
    manuals(["- a b c x\n\n  d", "- a b y x\n\n  d", "- a b c d\n\n  d\n- a b c d\n\n  d"])
  source = corpus.read(documents)
  expect near_matches(source, near.find_groups(source, 75)).text == """
    Near match 1
      Wording 1 (list item, 2 copies)
        | - a b c d
        |
        |   d
        at c.md:1-3, c.md:4-6
      Wording 2, against 1 (list item, 1 copy)
        | - a b c [-d-]\{+x+}
        |
        |   d
        at a.md:1-3
      Wording 3, against 2 (list item, 1 copy)
        | - a b [-c-]\{+y+} x
        |
        |   d
        at b.md:1-3

    """
}

test "a long list of places is split into lines" {
  documents = manuals(["- a b c d\n".repeat(5), "- a b c x"])
  source = corpus.read(documents)
  expect near_matches(source, near.find_groups(source, 75)).text
    .contains("    at a.md:1, a.md:2, a.md:3, a.md:4\n    at a.md:5\n")
}
