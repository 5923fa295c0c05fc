// These tests run the real main on a simulated machine.
import server/scenarios {
  CommandResult, check_all_or_nothing, check_concurrent, read_file, run_command, write_file,
}
import ./editor
import ./outlines

const small = """
  # EX-200

  ::: warning
  Isolate the \{\{model:EX-200}} before you open its brake.
  :::

  1. Check that the gap is \{\{gap:0.3 mm}}.
  2. Record the result in the log book of the lift.

  """

const large = small.replace("EX-200", "EX-900").replace("the result", "the gap")

const cool = "Wait for the brake to cool before you touch the drum or the linings.\n"
const notice = "Post a notice at every landing, so that nobody calls the car while you work.\n"

const warning = """
  ::: warning
  Isolate the \{\{model}} and lock the main switch before you touch its brake.
  :::

  """

fn warning_for(model: Str) -> Text { warning.replace("model", "model:{model}") }

// A file's path and its text.
type File = (Text, Text)

const two_manuals: List<File> = [
  ("in/ex-200.md", small),
  ("in/heavy/EX 900.TXT", large),
  ("in/.git/notes.md", ":::"),
]

// Runs the scene on a machine that has the tool and these files.
fn with_files(files: [File], scene: fn()) {
  scenarios.run(main, autostart: false, scene, files: files.map(file => (file.0[..], file.1.bytes)))
}

// Returns the result of a run that prints this summary. Only an update says what's `added`.
fn summary(
  manuals: Int,
  size: Str,
  fragments: Str = "0, with 0 references",
  near_matches: Str = "0 groups",
  added: Str? = none,
  widened: Str = "0 fragments",
) -> CommandResult {
  var stdout = """
    Manuals:       {manuals}
    Fragments:     {fragments}
    Size:          {size}
    Near matches:  {near_matches}

    """
  if added is some(counts) {
    stdout.add("Added:         {counts}\nWidened:       {widened}\n")
  }

  CommandResult { stdout }
}

fn refused(exit_code: u8, message: Str) -> CommandResult {
  CommandResult { exit_code, stderr: "passages: {message}\n" }
}

test "extract writes fragments and references, and expand undoes it" with scenarios {
  with_files(two_manuals, () => {
    expect run_command("extract in out").exit_code == 0
    expect read_file("out/fragments/0001.md") == """
      ::: warning
      Isolate the \{\{model}} before you open its brake.
      :::

      1. Check that the gap is \{\{gap:0.3 mm}}.

      """
    expect read_file("out/manuals/ex-200.md") == """
      # EX-200

      @fragment 0001 \{\{model:EX-200}}
      2. Record the result in the log book of the lift.

      """
    expect run_command("expand out back") == CommandResult { stdout: "Expanded 2 manuals.\n" }
    expect read_file("back/ex-200.md") == small
    expect read_file("back/heavy/EX 900.TXT") == large
  })
}

test "extract reports its fragments and the near matches" with scenarios {
  with_files(two_manuals, () => {
    expect run_command("extract in out") == summary(
      manuals: 2,
      size: "345 bytes before, 288 after",
      fragments: "1, with 2 references",
      near_matches: "1 group",
    )
    expect read_file("out/fragments.txt") == """
      Fragment 0001: 2 blocks, saves 57 bytes
        ex-200.md:3-7  @fragment 0001 \{\{model:EX-200}}
        heavy/EX 900.TXT:3-7  @fragment 0001 \{\{model:EX-900}}

      """
    expect read_file("out/near-matches.txt") == """
      Near match 1
        Wording 1 (list item, 1 copy)
          | 2. Record the result in the log book of the lift.
          at ex-200.md:8
        Wording 2, against 1 (list item, 1 copy)
          | 2. Record the [-result-]\{+gap+} in the log book of the lift.
          at heavy/EX 900.TXT:8

      """
    expect run_command("extract in strict --similarity 95").exit_code == 0
    expect read_file("strict/near-matches.txt") == ""
  })
}

test "near-matches.txt lists every place of every near block, and no other" with scenarios {
  similarity = each(1, 50, 75, 100)
  var places = 0
  for seed in 0..40 {
    drawn = editor.draw(u64(seed + 100 * similarity))
    with_files(drawn.manuals.map(((name, text)) => ("in/{name}", text)), () => {
      expect run_command("extract in out --similarity {similarity}").exit_code == 0
      report = read_file("out/near-matches.txt") else panic("there's no report")
      places += editor.expect_every_near_block(report, drawn, similarity)
    })
  }

  expect places > 0
}

test "drawn manuals come back from the disk, whatever they're named" (seed: u8) with scenarios {
  names = each(
    ["manuals/a.md", "fragments/0001.md", "fragments.txt"],
    ["a.md/b.md", "a.MD", "Prüfung \\ 1 .Txt"],
    ["tab\t.md", "new\nline/a.md", "d/".repeat(130) + "deep.md"],
  )

  drawn = outlines.draw(seed)
  with_files(List.filled_by(names.size, at => ("in/{names[at]}", drawn[at].text)), () => {
    expect run_command("extract in out").stderr == ""
    expect run_command("expand out back") == CommandResult { stdout: "Expanded 3 manuals.\n" }
    for at, name in names {
      expect read_file("back/{name}") == drawn[at].text
      expect read_file("in/{name}") == drawn[at].text
    }
  })
}

test "manuals that share too little come through unchanged" with scenarios {
  with_files(two_manuals + [("in/brake.png", "picture")], () => {
    expect run_command("extract in out --min-saving 500").stderr
      == "passages: skipped 1 file without .md or .txt, such as brake.png\n"
    expect read_file("out/manuals/ex-200.md") == small
    expect run_command("expand out back").exit_code == 0
    expect read_file("back/ex-200.md") == small
  })
}

test "a table of values isn't shared if that would make it longer" with scenarios {
  tables = [1000, 2000].map(model => {
    rows = List.filled_by(60, row => "| M{row.zero_pad(2)} | \{\{mm:{model + row}}} |\n")
    ("in/{model}.md", rows.join(""))
  })

  with_files(tables, () => {
    expect run_command("extract in out").exit_code == 0
    expect read_file("out/fragments.txt") == ""
  })
}

fn expect_pair_extracted(first: Str, second: Str, expected: CommandResult) {
  with_files([("in/a.md", first), ("in/b.md", second)], () => {
    expect run_command("extract in out") == expected
  })
}

test "a lettered step keeps its second paragraph" with scenarios {
  first = "a) Open the main switch.\n\n   {cool}"
  second = "a) Pull out the fuse.\n\n   {cool}"
  expect_pair_extracted(
    first,
    second,
    summary(manuals: 2, size: "193 bytes before, 193 after", near_matches: "1 group"),
  )
}

fn four_steps(verbs: [Str; 4]) -> Text {
  """
    • {verbs[0]}.

         Hang your own padlock on it, and keep the key in your pocket.

    (a) {verbs[1]}.

         Measure between all three phases to see that none is live.

    2.1. {verbs[2]}.

         Post a notice at every landing, so that nobody calls the car.

    B. {verbs[3]}.

         Write the date and your name in the log book before leaving.

    """
}

test "a step keeps its second paragraph after a bullet, (a), 2.1. or B." with scenarios {
  first = four_steps(["Open", "Test", "Warn", "Sign"])
  second = four_steps(["Lock", "Check", "Tell", "Finish"])
  expect_pair_extracted(
    first,
    second,
    summary(manuals: 2, size: "625 bytes before, 625 after", near_matches: "4 groups"),
  )
}

test "a whole lettered step is shared without the one above it" with scenarios {
  first = "a) Open the main switch.\nb) {cool}"
  second = "a) Pull out the fuse.\nb) {cool}"
  expect_pair_extracted(
    first,
    second,
    summary(manuals: 2, size: "191 bytes before, 149 after", fragments: "1, with 2 references"),
  )
}

test "a decimal number is no marker, and an e-mail address is no reference" with scenarios {
  speed = "2.1 m/s is its top speed, so write to help@fragment.example if it runs faster.\n"
  first = "The small car is slow.\n{speed}"
  second = "Never overload a freight lift.\n{speed}"
  expect_pair_extracted(
    first,
    second,
    summary(manuals: 2, size: "212 bytes before, 212 after", near_matches: "1 group"),
  )
}

test "a copy whose values aren't marked is a near match" with scenarios {
  first = "2. Tighten the bolts to \{\{torque:45 Nm}}.\n\n"
    + "On the \{\{model:EX-200}}, set the air gap to \{\{gap:0.3 mm}}.\n"
  second = "2. Tighten the bolts to 60 Nm.\n\nOn the EX-200, set the air gap to 0.3 mm.\n"
  expect_pair_extracted(
    first,
    second,
    summary(manuals: 2, size: "177 bytes before, 177 after", near_matches: "2 groups"),
  )
}

test "Korean and Hindi are compared by whole words" with scenarios {
  first = "작업 전에 컨트롤러를 끄십시오.\n\nपहले नियंत्रक बंद करें।\n\nब्रेक को कसें\n"
  second = "작업 전에 전원을 끄십시오.\n\nपहले पंखा बंद करें।\n\nब्रेक की कसो\n"
  expect_pair_extracted(
    first,
    second,
    summary(manuals: 2, size: "271 bytes before, 271 after", near_matches: "2 groups"),
  )
}

test "a byte-order mark on a fragment's file doesn't reach the manuals" with scenarios {
  with_files(two_manuals, () => {
    expect run_command("extract in out").exit_code == 0
    fragment = read_file("out/fragments/0001.md") else panic("there's no fragment")
    write_file("out/fragments/0001.md", "\u{feff}{fragment}")
    expect run_command("expand out back").exit_code == 0
    expect read_file("back/ex-200.md") == small
  })
}

test "a library that was made with a lettered step cut still expands" with scenarios {
  manual = "a) Pull out the fuse.\n\n@fragment 0001\n"
  with_files([("lib/manuals/a.md", manual), ("lib/fragments/0001.md", "   {cool}")], () => {
    expect run_command("expand lib out").exit_code == 0
    expect read_file("out/a.md") == "a) Pull out the fuse.\n\n   {cool}"
  })
}

test "a mistake in a manual is reported with its line, and nothing is written" with scenarios {
  files =
    two_manuals + [("in/zz.md", "Text\n::: warning\n"), ("library/manuals/a.md", "@fragment 7")]
  with_files(files, () => {
    expect run_command("extract in out")
      == refused(1, "zz.md:2: this box is never closed by a line of :::")
    expect run_command("expand library out") == refused(1, "a.md:1: there's no fragment 7")
    expect read_file("out/manuals/ex-200.md") is none and read_file("out/a.md") is none
  })
}

// Expands a library that has a sound manual, a.md and one fragment.
fn expect_not_expanded(manual: Str, name: Str, fragment: Str, message: Str) {
  files: List<File> = [
    ("lib/manuals/0.md", "Sound.\n"),
    ("lib/manuals/a.md", manual),
    ("lib/fragments/{name}.md", fragment),
  ]
  with_files(files, () => {
    expect run_command("expand lib out") == refused(1, message)
    expect read_file("out/0.md") is none and read_file("out/a.md") is none
  })
}

test "expand refuses a stray parameter, by its line in the library" with scenarios {
  manual = "@fragment 0001 \{\{model:X}}\n\nRestart the \{\{model}}.\n"
  expect_not_expanded(manual, "0001", warning, `a.md:3: {{model}} has no value`)
}

test "expand refuses a fragment whose box is left open, by its name" with scenarios {
  expect_not_expanded(
    "@fragment brake-warning \{\{model:X}}\n\nOpen the cabinet.\n",
    "brake-warning",
    warning.trim_suffix(":::\n"),
    "a.md:1: fragment brake-warning, line 1: this box is never closed by a line of :::",
  )
}

const misplaced = "@fragment may only be the start of a reference, at the beginning of its line"

test "expand refuses a reference that doesn't begin its line" with scenarios {
  before = each("   ", "- ", "Then wait. ")
  manual = "1. Open the cabinet.\n\n{before}@fragment 0001 \{\{model:X}}\n"
  expect_not_expanded(manual, "0001", warning, "a.md:3: {misplaced}")
}

test "extract refuses a reference that doesn't begin its line" with scenarios {
  with_files([("in/a.md", "# Brake\n\nOpen the cabinet. @fragment 0001 \{\{model:X}}\n")], () => {
    expect run_command("extract in out") == refused(1, "a.md:3: {misplaced}")
    expect read_file("out/manuals/a.md") is none
  })
}

const mistyped = "a line that begins with @fragment has to be a reference, as in @fragment 0001"

test "expand refuses a mistyped reference" with scenarios {
  line = each("@Fragment 0001", "@fragment0001", "@fragment: 0001", "@fragment\u{a0}0001")
  expect_not_expanded("# Brake\n\n{line}\n", "0001", warning, "a.md:3: {mistyped}")
}

test "update and extract refuse a mistyped reference" with scenarios {
  manual = "# Brake\n\nOpen the cabinet.\n\n@fragment\u{a0}0001\n"
  with_files(
    [
      ("lib/fragments/0001.md", warning),
      ("lib/manuals/a.md", "@fragment 0001 \{\{model:X}}\n"),
      ("lib/manuals/b.md", manual),
      ("old/manuals/a.md", cool),
      ("in/b.md", manual),
    ],
    () => {
      expect run_command(each("update lib out", "update old out --add in", "extract in out"))
        == refused(1, "b.md:5: {mistyped}")
      expect read_file("out/manuals/b.md") is none
    },
  )
}

test "folders that can't be used are refused" with scenarios {
  with_files(two_manuals + [("other/.keep", "")], () => {
    expect run_command("extract gone out") == refused(2, "gone: no such file or folder")
    expect run_command(each("extract in in", "extract in in/out", "expand in in/out"))
      == refused(2, "the output has to be outside the folder that's read")
    expect run_command("extract other out")
      == refused(2, "found no manuals, which end in .md or .txt")
    expect run_command("extract in other") == refused(3, "couldn't save other: it already exists")
    expect run_command("extract in out --min-saving 0").exit_code == 2
    write_file("in/latin.md", [u8(0xe9)])
    expect run_command("extract in out") == refused(2, "in/latin.md: it isn't UTF-8 text")
  })
}

test "whatever fails, an extracted library appears whole or not at all" with scenarios {
  with_files(two_manuals, () => check_all_or_nothing("extract in out"))
}

test "whatever fails, the expanded manuals appear whole or not at all" with scenarios {
  with_files(two_manuals, () => {
    expect run_command("extract in out").exit_code == 0
    check_all_or_nothing("expand out back")
  })
}

test "two extracts with the same output act as if one ran after the other" with scenarios {
  with_files(two_manuals, () => {
    check_concurrent("extract in out", "extract in out --min-saving 500", busy: ["busy"])
  })
}

test "a new manual uses a fragment that was renamed" with scenarios {
  with_files(
    [
      ("lib/fragments/brake-warning.md", warning),
      ("lib/manuals/a.md", "# Passenger lift\n\n@fragment brake-warning \{\{model:EX-200}}\n"),
      ("lib/manuals/b.md", "# Freight hoist\n\n@fragment brake-warning \{\{model:EX-900}}\n"),
      ("new/c.md", "# Dumbwaiter\n\n{warning_for("EX-50")}\nOpen the cabinet.\n"),
    ],
    () => {
      expect run_command("update lib out --add new") == summary(
        manuals: 3,
        size: "361 bytes before, 281 after",
        fragments: "1, with 3 references",
        added: "1 manual, 0 fragments, 1 reference",
      )
      expect read_file("out/manuals/c.md")
        == "# Dumbwaiter\n\n@fragment brake-warning \{\{model:EX-50}}\n\nOpen the cabinet.\n"
    },
  )
}

fn bolting(gap: Str, upper: Str, lower: Str) -> Text {
  """
    1. Set the air gap to \{\{{gap}}}, with a \{\{tool:feeler gauge}}.
    2. Tighten the upper bolts to \{\{{upper}}}.
    3. Last of all, do up both lower nuts to \{\{{lower}}}.

    """
}

test "a fragment is widened for a new model, and a second update changes nothing" with scenarios {
  with_files(
    [
      ("lib/fragments/0001.md", bolting("gap:0.3 mm", "torque", "torque")),
      ("lib/manuals/a.md", "@fragment 0001 \{\{torque:45 Nm}}\n"),
      ("lib/manuals/b.md", "@fragment 0001 \{\{torque:60 Nm}}\n"),
      ("new/c.md", bolting("gap:0.4 mm", "torque:70 Nm", "torque:20 Nm")),
    ],
    () => {
      (references, size) = ("1, with 3 references", "525 bytes before, 350 after")
      expect run_command("update lib out --add new") == summary(
        manuals: 3,
        size: size,
        fragments: references,
        added: "1 manual, 0 fragments, 1 reference",
        widened: "1 fragment",
      )
      expect read_file("out/fragments/0001.md") == bolting("gap", "torque", "torque#2")
      expect read_file("out/fragments.txt") == """
        Fragment 0001: 3 blocks, saves 175 bytes, widened
          a.md:1-3  @fragment 0001 \{\{gap:0.3 mm}} \{\{torque:45 Nm}} \{\{torque:45 Nm}}
          b.md:1-3  @fragment 0001 \{\{gap:0.3 mm}} \{\{torque:60 Nm}} \{\{torque:60 Nm}}
          c.md:1-3  @fragment 0001 \{\{gap:0.4 mm}} \{\{torque:70 Nm}} \{\{torque:20 Nm}}

        """
      expect run_command("update out again") == summary(
        manuals: 3,
        size: size,
        fragments: references,
        added: "0 manuals, 0 fragments, 0 references",
      )
      for name in ["fragments/0001.md", "manuals/a.md", "manuals/b.md", "manuals/c.md"] {
        expect read_file("again/{name}") == read_file("out/{name}")
      }
    },
  )
}

test "update shares what editors wrote, and keeps an unused fragment" with scenarios {
  with_files(
    [
      ("lib/fragments/0002.md", warning),
      ("lib/fragments/0007.md", "Oil the guide rails once a year.\n"),
      ("lib/manuals/a.md", "@fragment 0002 \{\{model:EX-200}}\n\n{notice}"),
      ("lib/manuals/b.md", "{notice}\n{warning_for("EX-900")}"),
    ],
    () => {
      expect run_command("update lib out") == summary(
        manuals: 2,
        size: "352 bytes before, 297 after",
        fragments: "3, with 4 references",
        added: "0 manuals, 1 fragment, 3 references",
      )
      expect read_file("out/fragments.txt") == """
        Fragment 0002: 1 block, saves 41 bytes
          a.md:1-3  @fragment 0002 \{\{model:EX-200}}
          b.md:3-5  @fragment 0002 \{\{model:EX-900}}

        Fragment 0007: unused

        Fragment 0008: 1 block, saves 47 bytes, new
          a.md:5  @fragment 0008
          b.md:1  @fragment 0008

        """
    },
  )
}

test "the largest old fragment goes first, whatever --min-saving is" with scenarios {
  measure = "Measure between all three phases to see that none is live.\n"
  with_files(
    [
      ("lib/fragments/0001.md", warning),
      ("lib/fragments/0002.md", "{warning}\n{measure}"),
      ("lib/manuals/a.md", "@fragment 0001 \{\{model:EX-200}}\n\n{notice}"),
      ("lib/manuals/b.md", "@fragment 0002 \{\{model:EX-900}}\n"),
      ("new/c.md", "{warning_for("EX-50")}\n{measure}\n{notice}"),
    ],
    () => {
      expect run_command("update lib out --add new --min-saving 500") == summary(
        manuals: 3,
        size: "569 bytes before, 493 after",
        fragments: "2, with 3 references",
        added: "1 manual, 0 fragments, 1 reference",
      )
      expect read_file("out/manuals/c.md") == "@fragment 0002 \{\{model:EX-50}}\n\n{notice}"
    },
  )
}

test "update shares neither the inside of a box nor other wording" with scenarios {
  (boxed, reworded) = ("::: caution\n{cool}:::\n", cool.replace("linings", "shoes"))
  with_files(
    [
      ("lib/fragments/cool.md", cool),
      ("lib/manuals/a.md", "@fragment cool\n"),
      ("new/b.md", boxed),
      ("new/c.md", reworded),
    ],
    () => {
      expect run_command("update lib out --add new") == summary(
        manuals: 3,
        size: "221 bytes before, 236 after",
        fragments: "1, with 1 reference",
        near_matches: "1 group",
        added: "2 manuals, 0 fragments, 0 references",
      )
      expect read_file("out/manuals/b.md") == boxed and read_file("out/manuals/c.md") == reworded
    },
  )
}

test "update keeps what an editor wrote, and reports it by the whole manuals' lines"
    with scenarios {
  library: List<File> = [
    ("fragments/steps.md", "\u{feff}- Stop the car.\r\n- Lock the \{\{part}}."),
    ("fragments/cool.md", cool),
    ("fragments/old/not closed.md", "::: warning \{\{a:"),
    ("manuals/b.md", "@fragment steps  \{\{part:door}} \n\n```\n@fragment cool\n```\n"),
    ("manuals/c.md", "\u{feff}@fragment cool\r\n"),
  ]

  var files = library.map(((name, text)) => ("lib/{name}", text))
  files.push(("lib/fragments.txt", "Out of date."))
  files.push(("new/a.md", "\n" + cool.replace("linings", "shoes")))
  with_files(files, () => {
    expect run_command("update lib out --add new").exit_code == 0
    for (name, text) in library { expect read_file("out/{name}") == text }
    expect read_file("out/fragments.txt") == """
      Fragment cool: 1 block, saves 39 bytes
        b.md:5  @fragment cool
        c.md:1  @fragment cool

      Fragment old/not closed: unused

      Fragment steps: 2 blocks, costs 29 bytes
        b.md:1-2  @fragment steps  \{\{part:door}}

      """
    expect read_file("out/near-matches.txt") is some(report)
      and ["at a.md:2\n", "at b.md:4-6\n", "at c.md:1\n"].all(place => report.contains(place))
    expect run_command("update lib strict --add new --similarity 95").exit_code == 0
    expect read_file("strict/near-matches.txt") is some(strict) and not strict.contains("a.md")
  })
}

test "update lists a plain copy of any one use of a fragment" with scenarios {
  with_files(
    [
      ("lib/fragments/0001.md", "Use \{\{oil}} only.\n"),
      ("lib/manuals/a.md", "@fragment 0001 \{\{oil:ISO VG 220}}\n"),
      ("lib/manuals/b.md", "@fragment 0001 \{\{oil:light chain grease}}\n"),
      ("new/c.md", "Use light chain grease only.\n"),
    ],
    () => {
      expect run_command("update lib out --add new") == summary(
        manuals: 3,
        size: "95 bytes before, 123 after",
        fragments: "1, with 2 references",
        near_matches: "1 group",
        added: "1 manual, 0 fragments, 0 references",
      )
      expect read_file("out/near-matches.txt") == """
        Near match 1
          Wording 1 (paragraph, 2 copies)
            | Use \{\{oil}} only.
            at a.md:1, b.md:1
          Wording 2, against 1 (paragraph, 1 copy)
            | Use [-\{\{oil}}-]\{+light chain grease+} only.
            at c.md:1

        """
    },
  )
}

test "update's summary gives one byte in the singular" with scenarios {
  with_files([("lib/manuals/a.md", "a")], () => {
    expect run_command("update lib out").stdout.contains(" 1 byte before, 1 after\n")
  })
}

test "extract's summary gives one byte in the singular" with scenarios {
  with_files([("in/a.md", "\n")], () => {
    expect run_command("extract in out") == summary(manuals: 1, size: "1 byte before, 1 after")
  })
}

test "update refuses a new manual that has an old one's name" with scenarios {
  with_files(
    [
      ("lib/fragments/cool.md", cool),
      ("lib/manuals/ex-200.md", "@fragment cool\n"),
      ("new/ex-200.md", cool),
    ],
    () => {
      expect run_command("update lib out --add new")
        == refused(2, "the library already has a manual named ex-200.md")
      expect read_file("out/manuals/ex-200.md") is none
    },
  )
}

test "update refuses a second --add" with scenarios {
  with_files(
    [("lib/manuals/a.md", cool), ("one/b.md", "# Doors\n"), ("two/c.md", "# Ropes\n")],
    () => {
      result = run_command("update lib out --add one --add two")
      expect result.exit_code == 2 and result.stdout == "" and result.stderr.contains("--add")
      expect read_file("out/manuals/a.md") is none
    },
  )
}

test "update accepts an operand that's named --add, and a repeated --min-saving" with scenarios {
  with_files([("lib/manuals/a.md", cool), ("one/b.md", cool)], () => {
    expect run_command("update --add one --min-saving 500 --min-saving 1 -- lib --add").exit_code
      == 0
    expect read_file("--add/manuals/b.md") == "@fragment 0001\n"
  })
}

table Argument | written: Str      | folder: Str? {
  add_one      | "--add one"       | "one"
  add_two      | "--add=two"       | "two"
  operand      | "two"             | "two"
  similarity   | "--similarity 90" | none
  min_saving   | "--min-saving=5"  | none
  by_section   | "--by-section"    | none
}

type Arguments = List<Argument> where it.size <= 4

test "each folder that an update is given is in the new library, or nothing is written" (
  arguments: Arguments,
  comes_first: Bool,
) with scenarios {
  extra = arguments.map(argument => argument.written).join(" ")
  folders = arguments.filter_map(argument => argument.folder)
  with_files([("lib/manuals/a.md", cool), ("one/one.md", cool), ("two/two.md", cool)], () => {
    result =
      run_command(if comes_first { "update {extra} lib out" } else { "update lib out {extra}" })
    if result.exit_code == 0 {
      expect folders.all(folder => read_file("out/manuals/{folder}.md") is not none)
    }

    expect result.exit_code == if folders.size > 1 or arguments.has(:operand) { 2 } else { 0 }
    expect (read_file("out/manuals/a.md") is not none) == (result.exit_code == 0)
  })
}

test "update refuses a reference to no fragment" with scenarios {
  with_files(
    [
      ("lib/fragments/cool.md", cool),
      ("lib/manuals/a.md", "@fragment cool\n\n@fragment 0009\n"),
      ("new/b.md", cool),
    ],
    () => {
      expect run_command("update lib out --add new")
        == refused(1, "a.md:3: there's no fragment 0009")
      expect read_file("out/manuals/b.md") is none
    },
  )
}

test "update refuses what expand or extract would, in the same words" with scenarios {
  (name, text) = each(
    ("a.md", "@fragment cool\n\n::: warning"),
    ("a.md", "@fragment cool\n\{\{model}}"),
    ("a.md", "- @fragment cool"),
    ("a.md", "Set \{\{gap:3."),
    ("a.png", "No manual."),
  )

  with_files(
    [
      ("lib/fragments/cool.md", cool),
      ("lib/manuals/b.md", "@fragment cool"),
      ("bad/fragments/cool.md", cool),
      ("bad/manuals/{name}", text),
    ],
    () => {
      for (update, other) in [
        ("update bad out", "expand bad out"),
        ("update gone out", "expand gone out"),
        ("update lib out --add bad/manuals", "extract bad/manuals out"),
        ("update lib out --add gone", "extract gone out"),
      ] {
        result = run_command(update)
        expect result.exit_code != 0 and result == run_command(other)
      }

      expect read_file("out/fragments.txt") is none
    },
  )
}

test "update's output has to be new, and outside both folders" with scenarios {
  with_files([("lib/manuals/a.md", cool), ("new/b.md", cool), ("other/c.md", cool)], () => {
    expect run_command("update lib {each("lib", "lib/out", "new", "new/out")} --add new")
      == refused(2, "the output has to be outside the folder that's read")
    expect run_command("update lib other") == refused(3, "couldn't save other: it already exists")
  })
}

test "whatever fails, an updated library appears whole or not at all" with scenarios {
  with_files(two_manuals + [("new/ex-50.md", small.replace("0.3", "0.4"))], () => {
    expect run_command("extract in lib").exit_code == 0
    check_all_or_nothing("update lib out --add new")
  })
}

test "two updates with the same output act as if one ran after the other" with scenarios {
  with_files([("lib/manuals/a.md", cool), ("new/b.md", cool)], () => {
    check_concurrent("update lib out", "update lib out --add new", busy: ["busy"])
  })
}

fn brake(model: Str) -> Text {
  """
    ## Brake

    {warning_for(model)}
    1. Check the air gap with a feeler gauge.
    2. Replace any lining that is worn.

    """
}

const doors =
  "## Doors\n\nClean the sill and the track, and make sure that both panels slide freely.\n"

const ropes = "### Ropes\n\nLook along every rope for broken wires, rust or a change of diameter.\n"
const pit = "## Pit\n\nSweep the floor and take away any oil that has dripped there.\n"

const lift = "# Passenger lift\n\n{brake("EX-200")}\n{doors}"
const hoist = "# Freight hoist\n\n{brake("EX-900")}\n{doors}"

test "--by-section shares a passage in pieces that part above each heading" with scenarios {
  with_files([("in/a.md", lift), ("in/b.md", hoist)], () => {
    expect run_command("extract in out --by-section")
      == summary(manuals: 2, size: "581 bytes before, 396 after", fragments: "2, with 4 references")
    expect read_file("out/manuals/a.md")
      == "# Passenger lift\n\n@fragment 0001 \{\{model:EX-200}}\n\n@fragment 0002\n"
    expect read_file("out/fragments/0002.md") == doors
    expect run_command("expand out back") == CommandResult { stdout: "Expanded 2 manuals.\n" }
    expect read_file("back/a.md") == lift and read_file("back/b.md") == hoist
    expect run_command("extract in plain")
      == summary(manuals: 2, size: "581 bytes before, 365 after", fragments: "1, with 2 references")
  })
}

test "each piece of a passage that's parted by section has to save enough" with scenarios {
  with_files([("in/a.md", lift), ("in/b.md", hoist)], () => {
    expect run_command("extract in out --by-section --min-saving 60")
      == summary(manuals: 2, size: "581 bytes before, 451 after", fragments: "1, with 2 references")
  })
}

test "all the copies of a section count together, whatever is around them" with scenarios {
  with_files(
    [
      ("in/a.md", "{brake("EX-200")}\n{doors}\n{ropes}"),
      ("in/b.md", "{brake("EX-900")}\n{doors}\n{ropes}"),
      ("in/c.md", "{ropes}\n{brake("EX-50")}"),
    ],
    () => {
      expect run_command("extract in out --by-section") == summary(
        manuals: 3,
        size: "978 bytes before, 521 after",
        fragments: "3, with 8 references",
      )
    },
  )
}

test "the top of a manual is a section, and so is each of two headings in a row" with scenarios {
  text = """
    Read all of this manual before you begin any work on the lift.

    # Care
    ## Pit
    Sweep the floor and take away any oil that has dripped there.

    #5 bolts hold the buffer, and each needs a new washer.

    """
  with_files([("in/a.md", text), ("in/b.md", text)], () => {
    expect run_command("extract in out --by-section")
      == summary(manuals: 2, size: "392 bytes before, 264 after", fragments: "2, with 4 references")
    expect read_file("out/manuals/a.md") == "@fragment 0002\n\n# Care\n@fragment 0001\n"
  })
}

test "a heading inside a box or an item starts no section" with scenarios {
  block = each("::: warning\n{pit}:::\n", "1. Go down.\n\n   {pit.replace("\n\n", "\n   ")}")
  text = "{cool}\n{block}\n{notice}"
  with_files([("in/a.md", text), ("in/b.md", text), ("lib/manuals/c.md", text)], () => {
    expect run_command(
      each("extract in out --by-section", "update lib out --add in --by-section")
    ).exit_code == 0
    expect read_file("out/manuals/a.md") == "@fragment 0001\n"
    expect read_file("out/fragments/0001.md") == text
  })
}

test "a warning that has a title goes into its section's fragment" with scenarios {
  section = """
    # Brake

    ::: warning
    ### Danger
    Lock the main switch before you touch the brake.
    :::

    1. Check the air gap with a feeler gauge.
       #### Worn linings
       Replace both at once.

    """
  text = "{section}\n{doors.trim_prefix("#")}"
  with_files([("in/a.md", text), ("in/b.md", text)], () => {
    expect run_command("extract in out --by-section")
      == summary(manuals: 2, size: "518 bytes before, 320 after", fragments: "2, with 4 references")
    expect read_file("out/fragments/0001.md") == section
  })
}

test "a listing's lines start no section" with scenarios {
  text = "{doors}\n::: note\n```\n# Open both doors.\n```\n:::\n\n~~~\n{pit}~~~\n"
  with_files([("in/a.md", text), ("in/b.md", text)], () => {
    expect run_command("extract in out --by-section").exit_code == 0
    expect read_file("out/fragments/0001.md") == text
  })
}

test "--by-section changes no near match" with scenarios {
  with_files([("in/a.md", lift), ("in/b.md", hoist.replace("both", "all"))], () => {
    expect run_command("extract in out --by-section").stdout.ends_with(" 1 group\n")
    expect run_command("extract in plain").exit_code == 0
    expect read_file("out/near-matches.txt") == read_file("plain/near-matches.txt")
  })
}

test "--by-section takes no value, and expand refuses it" with scenarios {
  with_files([("in/a.md", lift), ("lib/manuals/a.md", lift)], () => {
    result = run_command(each("expand lib out --by-section", "extract in out --by-section=true"))
    expect result.exit_code == 2 and result.stdout == "" and result.stderr.contains("--by-section")
    expect read_file("out/a.md") is none and read_file("out/manuals/a.md") is none
  })
}

test "update --by-section parts new fragments, and still widens an old one" with scenarios {
  with_files(
    [
      ("lib/fragments/0001.md", "{brake("EX-200")}\n{doors}"),
      ("lib/manuals/a.md", "@fragment 0001\n"),
      ("lib/manuals/b.md", "# Freight hoist\n\n@fragment 0001\n"),
      ("new/c.md", "{brake("EX-50")}\n{doors}\n{ropes}\n{pit}"),
      ("new/d.md", "{ropes}\n{pit}"),
    ],
    () => {
      expect run_command("update lib out --add new --by-section") == summary(
        manuals: 4,
        size: "1,140 bytes before, 592 after",
        fragments: "3, with 7 references",
        added: "2 manuals, 2 fragments, 5 references",
        widened: "1 fragment",
      )
      expect read_file("out/manuals/c.md")
        == "@fragment 0001 \{\{model:EX-50}}\n\n@fragment 0002\n\n@fragment 0003\n"
      expect run_command("update lib plain --add new").exit_code == 0
      expect read_file("plain/manuals/d.md") == "@fragment 0002\n"
    },
  )
}

test "an old fragment is used by section even if its box has a heading inside" with scenarios {
  box = "::: warning\n{pit}:::\n"
  with_files([("lib/fragments/pit.md", box), ("lib/manuals/a.md", box)], () => {
    expect run_command("update lib out --by-section").exit_code == 0
    expect read_file("out/manuals/a.md") == "@fragment pit\n"
  })
}
