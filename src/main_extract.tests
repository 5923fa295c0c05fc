// Tests what extract makes of some manuals, and that expand turns a library back into them.
import server/scenarios { CommandResult, read_file, run_command, write_file }
import ./commands { cool, large, small, summary, two_manuals, with_files }
import ./outlines
import ./similar_blocks

test "extract writes fragments and references, and expand undoes it" with scenarios {
  with_files(two_manuals, () => {
    expect run_command("extract in out").exit_code == 0
    expect read_file("out/fragments/0001.md") == """
      ::: warning
      Isolate the \{\{model}} before you open its brake.
      :::

      1. Check that the gap is \{\{gap:0.3 mm}}.

      """
    expect read_file("out/manuals/ex-200.md") == """
      # EX-200

      @fragment 0001 \{\{model:EX-200}}
      2. Record the result in the log book of the lift.

      """
    expect run_command("expand out back") == CommandResult { stdout: "Expanded 2 manuals.\n" }
    expect read_file("back/ex-200.md") == small
    expect read_file("back/heavy/EX 900.TXT") == large
  })
}

test "extract reports its fragments and the near matches" with scenarios {
  with_files(two_manuals, () => {
    expect run_command("extract in out") == summary(
      manuals: 2,
      size: "345 bytes before, 288 after",
      fragments: "1, with 2 references",
      near_matches: "1 group",
    )
    expect read_file("out/fragments.txt") == """
      Fragment 0001: 2 blocks, saves 57 bytes
        ex-200.md:3-7  @fragment 0001 \{\{model:EX-200}}
        heavy/EX 900.TXT:3-7  @fragment 0001 \{\{model:EX-900}}

      """
    expect read_file("out/near-matches.txt") == """
      Near match 1
        Wording 1 (list item, 1 copy)
          | 2. Record the result in the log book of the lift.
          at ex-200.md:8
        Wording 2, against 1 (list item, 1 copy)
          | 2. Record the [-result-]\{+gap+} in the log book of the lift.
          at heavy/EX 900.TXT:8

      """
    expect run_command("extract in strict --similarity 95").exit_code == 0
    expect read_file("strict/near-matches.txt") == ""
  })
}

test "near-matches.txt lists every place of every near block, and no other" with scenarios {
  similarity = each(1, 50, 75, 100)
  var places = 0
  for seed in 0..40 {
    drawn = similar_blocks.draw(u64(seed + 100 * similarity))
    with_files(drawn.manuals.map(((name, text)) => ("in/{name}", text)), () => {
      expect run_command("extract in out --similarity {similarity}").exit_code == 0
      report = read_file("out/near-matches.txt") else panic("there's no report")
      places += similar_blocks.expect_every_near_block(report, drawn, similarity)
    })
  }

  expect places > 0
}

test "drawn manuals come back from the disk, whatever they're named" (seed: u8) with scenarios {
  names = each(
    ["manuals/a.md", "fragments/0001.md", "fragments.txt"],
    ["a.md/b.md", "a.MD", "Prüfung \\ 1 .Txt"],
    ["tab\t.md", "new\nline/a.md", "d/".repeat(130) + "deep.md"],
  )

  drawn = outlines.draw(seed)
  with_files(List.filled_by(names.size, at => ("in/{names[at]}", drawn[at].text)), () => {
    expect run_command("extract in out").stderr == ""
    expect run_command("expand out back") == CommandResult { stdout: "Expanded 3 manuals.\n" }
    for at, name in names {
      expect read_file("back/{name}") == drawn[at].text
      expect read_file("in/{name}") == drawn[at].text
    }
  })
}

test "manuals that share too little come through unchanged" with scenarios {
  with_files(two_manuals + [("in/brake.png", "picture")], () => {
    expect run_command("extract in out --min-saving 500").stderr
      == "passages: skipped 1 file without .md or .txt, such as brake.png\n"
    expect read_file("out/manuals/ex-200.md") == small
    expect run_command("expand out back").exit_code == 0
    expect read_file("back/ex-200.md") == small
  })
}

test "a table of values isn't shared if that would make it longer" with scenarios {
  tables = [1000, 2000].map(model => {
    rows = List.filled_by(60, row => "| M{row.zero_pad(2)} | \{\{mm:{model + row}}} |\n")
    ("in/{model}.md", rows.join(""))
  })

  with_files(tables, () => {
    expect run_command("extract in out").exit_code == 0
    expect read_file("out/fragments.txt") == ""
  })
}

fn expect_pair_extracted(first: Str, second: Str, expected: CommandResult) {
  with_files([("in/a.md", first), ("in/b.md", second)], () => {
    expect run_command("extract in out") == expected
  })
}

test "a lettered step keeps its second paragraph" with scenarios {
  first = "a) Open the main switch.\n\n   {cool}"
  second = "a) Pull out the fuse.\n\n   {cool}"
  expect_pair_extracted(
    first,
    second,
    summary(manuals: 2, size: "193 bytes before, 193 after", near_matches: "1 group"),
  )
}

fn four_steps(verbs: [Str; 4]) -> Text {
  """
    • {verbs[0]}.

         Hang your own padlock on it, and keep the key in your pocket.

    (a) {verbs[1]}.

         Measure between all three phases to see that none is live.

    2.1. {verbs[2]}.

         Post a notice at every landing, so that nobody calls the car.

    B. {verbs[3]}.

         Write the date and your name in the log book before leaving.

    """
}

test "a step keeps its second paragraph after a bullet, (a), 2.1. or B." with scenarios {
  first = four_steps(["Open", "Test", "Warn", "Sign"])
  second = four_steps(["Lock", "Check", "Tell", "Finish"])
  expect_pair_extracted(
    first,
    second,
    summary(manuals: 2, size: "625 bytes before, 625 after", near_matches: "4 groups"),
  )
}

test "a whole lettered step is shared without the one above it" with scenarios {
  first = "a) Open the main switch.\nb) {cool}"
  second = "a) Pull out the fuse.\nb) {cool}"
  expect_pair_extracted(
    first,
    second,
    summary(manuals: 2, size: "191 bytes before, 149 after", fragments: "1, with 2 references"),
  )
}

test "a decimal number is no marker, and an e-mail address is no reference" with scenarios {
  speed = "2.1 m/s is its top speed, so write to help@fragment.example if it runs faster.\n"
  first = "The small car is slow.\n{speed}"
  second = "Never overload a freight lift.\n{speed}"
  expect_pair_extracted(
    first,
    second,
    summary(manuals: 2, size: "212 bytes before, 212 after", near_matches: "1 group"),
  )
}

test "a copy with another line ending is listed, and the others are shared" with scenarios {
  step = """
    1. Tighten the upper bolts to \{\{torque:45 Nm}}, and then do up both of the lower nuts to \{\{torque:20 Nm}}.
       Replace any bolt that shows rust.

    """
  with_files(
    [
      ("in/a.md", step),
      ("in/b.md", step.replace("45", "60").replace("20", "25")),
      ("in/c.md", step.replace("}.\n", "}.\r\n")),
    ],
    () => {
      expect run_command("extract in out") == summary(
        manuals: 3,
        size: "433 bytes before, 377 after",
        fragments: "1, with 2 references",
        near_matches: "1 group",
      )
    },
  )
}

test "a copy whose values aren't marked is a near match" with scenarios {
  first = "2. Tighten the bolts to \{\{torque:45 Nm}}.\n\n"
    + "On the \{\{model:EX-200}}, set the air gap to \{\{gap:0.3 mm}}.\n"
  second = "2. Tighten the bolts to 60 Nm.\n\nOn the EX-200, set the air gap to 0.3 mm.\n"
  expect_pair_extracted(
    first,
    second,
    summary(manuals: 2, size: "177 bytes before, 177 after", near_matches: "2 groups"),
  )
}

test "Korean and Hindi are compared by whole words" with scenarios {
  first = "작업 전에 컨트롤러를 끄십시오.\n\nपहले नियंत्रक बंद करें।\n\nब्रेक को कसें\n"
  second = "작업 전에 전원을 끄십시오.\n\nपहले पंखा बंद करें।\n\nब्रेक की कसो\n"
  expect_pair_extracted(
    first,
    second,
    summary(manuals: 2, size: "271 bytes before, 271 after", near_matches: "2 groups"),
  )
}

test "a byte-order mark on a fragment's file doesn't reach the manuals" with scenarios {
  with_files(two_manuals, () => {
    expect run_command("extract in out").exit_code == 0
    fragment = read_file("out/fragments/0001.md") else panic("there's no fragment")
    write_file("out/fragments/0001.md", "\u{feff}{fragment}")
    expect run_command("expand out back").exit_code == 0
    expect read_file("back/ex-200.md") == small
  })
}

test "a library that was made with a lettered step cut still expands" with scenarios {
  manual = "a) Pull out the fuse.\n\n@fragment 0001\n"
  with_files([("lib/manuals/a.md", manual), ("lib/fragments/0001.md", "   {cool}")], () => {
    expect run_command("expand lib out").exit_code == 0
    expect read_file("out/a.md") == "a) Pull out the fuse.\n\n   {cool}"
  })
}

test "extract's summary gives one byte in the singular" with scenarios {
  with_files([("in/a.md", "\n")], () => {
    expect run_command("extract in out") == summary(manuals: 1, size: "1 byte before, 1 after")
  })
}
