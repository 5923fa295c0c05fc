// Tests the library, the reports and the summary that update makes.
import server/scenarios { read_file, run_command }
import ./commands { File, cool, notice, summary, warning, warning_for, with_files }

test "a new manual uses a fragment that was renamed" with scenarios {
  with_files(
    [
      ("lib/fragments/brake-warning.md", warning),
      ("lib/manuals/a.md", "# Passenger lift\n\n@fragment brake-warning \{\{model:EX-200}}\n"),
      ("lib/manuals/b.md", "# Freight hoist\n\n@fragment brake-warning \{\{model:EX-900}}\n"),
      ("new/c.md", "# Dumbwaiter\n\n{warning_for("EX-50")}\nOpen the cabinet.\n"),
    ],
    () => {
      expect run_command("update lib out --add new") == summary(
        manuals: 3,
        size: "361 bytes before, 281 after",
        fragments: "1, with 3 references",
        added: "1 manual, 0 fragments, 1 reference",
      )
      expect read_file("out/manuals/c.md")
        == "# Dumbwaiter\n\n@fragment brake-warning \{\{model:EX-50}}\n\nOpen the cabinet.\n"
    },
  )
}

fn bolting(gap: Str, upper: Str, lower: Str) -> Text {
  """
    1. Set the air gap to \{\{{gap}}}, with a \{\{tool:feeler gauge}}.
    2. Tighten the upper bolts to \{\{{upper}}}.
    3. Last of all, do up both lower nuts to \{\{{lower}}}.

    """
}

test "a fragment is widened for a new model, and a second update changes nothing" with scenarios {
  with_files(
    [
      ("lib/fragments/0001.md", bolting("gap:0.3 mm", "torque", "torque")),
      ("lib/manuals/a.md", "@fragment 0001 \{\{torque:45 Nm}}\n"),
      ("lib/manuals/b.md", "@fragment 0001 \{\{torque:60 Nm}}\n"),
      ("new/c.md", bolting("gap:0.4 mm", "torque:70 Nm", "torque:20 Nm")),
    ],
    () => {
      (references, size) = ("1, with 3 references", "525 bytes before, 350 after")
      expect run_command("update lib out --add new") == summary(
        manuals: 3,
        size: size,
        fragments: references,
        added: "1 manual, 0 fragments, 1 reference",
        widened: "1 fragment",
      )
      expect read_file("out/fragments/0001.md") == bolting("gap", "torque", "torque#2")
      expect read_file("out/fragments.txt") == """
        Fragment 0001: 3 blocks, saves 175 bytes, widened
          a.md:1-3  @fragment 0001 \{\{gap:0.3 mm}} \{\{torque:45 Nm}} \{\{torque:45 Nm}}
          b.md:1-3  @fragment 0001 \{\{gap:0.3 mm}} \{\{torque:60 Nm}} \{\{torque:60 Nm}}
          c.md:1-3  @fragment 0001 \{\{gap:0.4 mm}} \{\{torque:70 Nm}} \{\{torque:20 Nm}}

        """
      expect run_command("update out again") == summary(
        manuals: 3,
        size: size,
        fragments: references,
        added: "0 manuals, 0 fragments, 0 references",
      )
      for name in ["fragments/0001.md", "manuals/a.md", "manuals/b.md", "manuals/c.md"] {
        expect read_file("again/{name}") == read_file("out/{name}")
      }
    },
  )
}

test "update shares what editors wrote, and keeps an unused fragment" with scenarios {
  with_files(
    [
      ("lib/fragments/0002.md", warning),
      ("lib/fragments/0007.md", "Oil the guide rails once a year.\n"),
      ("lib/manuals/a.md", "@fragment 0002 \{\{model:EX-200}}\n\n{notice}"),
      ("lib/manuals/b.md", "{notice}\n{warning_for("EX-900")}"),
    ],
    () => {
      expect run_command("update lib out") == summary(
        manuals: 2,
        size: "352 bytes before, 297 after",
        fragments: "3, with 4 references",
        added: "0 manuals, 1 fragment, 3 references",
      )
      expect read_file("out/fragments.txt") == """
        Fragment 0002: 1 block, saves 41 bytes
          a.md:1-3  @fragment 0002 \{\{model:EX-200}}
          b.md:3-5  @fragment 0002 \{\{model:EX-900}}

        Fragment 0007: unused

        Fragment 0008: 1 block, saves 47 bytes, new
          a.md:5  @fragment 0008
          b.md:1  @fragment 0008

        """
    },
  )
}

test "a new fragment is numbered on past four digits" with scenarios {
  with_files(
    [
      ("lib/fragments/9999.md", "Oil the guide rails once a year.\n"),
      ("lib/manuals/a.md", "# Lift\n\n{cool}"),
      ("lib/manuals/b.md", "# Hoist\n\n{cool}"),
    ],
    () => {
      expect run_command("update lib out") == summary(
        manuals: 2,
        size: "155 bytes before, 151 after",
        fragments: "2, with 2 references",
        added: "0 manuals, 1 fragment, 2 references",
      )
      expect read_file("out/fragments/10000.md") == cool
    },
  )
}

test "the largest old fragment goes first, whatever --min-saving is" with scenarios {
  measure = "Measure between all three phases to see that none is live.\n"
  with_files(
    [
      ("lib/fragments/0001.md", warning),
      ("lib/fragments/0002.md", "{warning}\n{measure}"),
      ("lib/manuals/a.md", "@fragment 0001 \{\{model:EX-200}}\n\n{notice}"),
      ("lib/manuals/b.md", "@fragment 0002 \{\{model:EX-900}}\n"),
      ("new/c.md", "{warning_for("EX-50")}\n{measure}\n{notice}"),
    ],
    () => {
      expect run_command("update lib out --add new --min-saving 500") == summary(
        manuals: 3,
        size: "569 bytes before, 493 after",
        fragments: "2, with 3 references",
        added: "1 manual, 0 fragments, 1 reference",
      )
      expect read_file("out/manuals/c.md") == "@fragment 0002 \{\{model:EX-50}}\n\n{notice}"
    },
  )
}

test "update shares neither the inside of a box nor other wording" with scenarios {
  (boxed, reworded) = ("::: caution\n{cool}:::\n", cool.replace("linings", "shoes"))
  with_files(
    [
      ("lib/fragments/cool.md", cool),
      ("lib/manuals/a.md", "@fragment cool\n"),
      ("new/b.md", boxed),
      ("new/c.md", reworded),
    ],
    () => {
      expect run_command("update lib out --add new") == summary(
        manuals: 3,
        size: "221 bytes before, 236 after",
        fragments: "1, with 1 reference",
        near_matches: "1 group",
        added: "2 manuals, 0 fragments, 0 references",
      )
      expect read_file("out/manuals/b.md") == boxed and read_file("out/manuals/c.md") == reworded
    },
  )
}

test "update keeps what an editor wrote, and reports it by the whole manuals' lines"
    with scenarios {
  library: List<File> = [
    ("fragments/steps.md", "\u{feff}- Stop the car.\r\n- Lock the \{\{part}}."),
    ("fragments/cool.md", cool),
    ("fragments/old/not closed.md", "::: warning \{\{a:"),
    ("manuals/b.md", "@fragment steps  \{\{part:door}} \n\n```\n@fragment cool\n```\n"),
    ("manuals/c.md", "\u{feff}@fragment cool\r\n"),
  ]

  var files = library.map(((name, text)) => ("lib/{name}", text))
  files.push(("lib/fragments.txt", "Out of date."))
  files.push(("new/a.md", "\n" + cool.replace("linings", "shoes")))
  with_files(files, () => {
    expect run_command("update lib out --add new").exit_code == 0
    for (name, text) in library { expect read_file("out/{name}") == text }
    expect read_file("out/fragments.txt") == """
      Fragment cool: 1 block, saves 39 bytes
        b.md:5  @fragment cool
        c.md:1  @fragment cool

      Fragment old/not closed: unused

      Fragment steps: 2 blocks, costs 29 bytes
        b.md:1-2  @fragment steps  \{\{part:door}}

      """
    expect read_file("out/near-matches.txt") is some(report)
      and ["at a.md:2\n", "at b.md:4-6\n", "at c.md:1\n"].all(place => report.contains(place))
    expect run_command("update lib strict --add new --similarity 95").exit_code == 0
    expect read_file("strict/near-matches.txt") is some(strict) and not strict.contains("a.md")
  })
}

test "update lists a plain copy of any one use of a fragment" with scenarios {
  with_files(
    [
      ("lib/fragments/0001.md", "Use \{\{oil}} only.\n"),
      ("lib/manuals/a.md", "@fragment 0001 \{\{oil:ISO VG 220}}\n"),
      ("lib/manuals/b.md", "@fragment 0001 \{\{oil:light chain grease}}\n"),
      ("new/c.md", "Use light chain grease only.\n"),
    ],
    () => {
      expect run_command("update lib out --add new") == summary(
        manuals: 3,
        size: "95 bytes before, 123 after",
        fragments: "1, with 2 references",
        near_matches: "1 group",
        added: "1 manual, 0 fragments, 0 references",
      )
      expect read_file("out/near-matches.txt") == """
        Near match 1
          Wording 1 (paragraph, 2 copies)
            | Use \{\{oil}} only.
            at a.md:1, b.md:1
          Wording 2, against 1 (paragraph, 1 copy)
            | Use [-\{\{oil}}-]\{+light chain grease+} only.
            at c.md:1

        """
    },
  )
}

test "update's summary gives one byte in the singular" with scenarios {
  with_files([("lib/manuals/a.md", "a")], () => {
    expect run_command("update lib out").stdout.contains(" 1 byte before, 1 after\n")
  })
}
