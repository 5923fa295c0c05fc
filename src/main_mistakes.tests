// Tests how each command refuses a mistake in the markup.
import server/scenarios { read_file, run_command }
import ./commands { File, cool, refused, two_manuals, warning, with_files }

const misplaced = "@fragment may only be the start of a reference, at the beginning of its line"

const mistyped = "a line that begins with @fragment has to be a reference, as in @fragment 0001"

test "a mistake in a manual is reported with its line, and nothing is written" with scenarios {
  files =
    two_manuals + [("in/zz.md", "Text\n::: warning\n"), ("library/manuals/a.md", "@fragment 7")]
  with_files(files, () => {
    expect run_command("extract in out")
      == refused(1, "zz.md:2: this box is never closed by a line of :::")
    expect run_command("expand library out") == refused(1, "a.md:1: there's no fragment 7")
    expect read_file("out/manuals/ex-200.md") is none and read_file("out/a.md") is none
  })
}

// Expands a library that has a sound manual, a.md and one fragment.
fn expect_not_expanded(manual: Str, name: Str, fragment: Str, message: Str) {
  files: List<File> = [
    ("lib/manuals/0.md", "Sound.\n"),
    ("lib/manuals/a.md", manual),
    ("lib/fragments/{name}.md", fragment),
  ]
  with_files(files, () => {
    expect run_command("expand lib out") == refused(1, message)
    expect read_file("out/0.md") is none and read_file("out/a.md") is none
  })
}

test "expand refuses a stray parameter, by its line in the library" with scenarios {
  manual = "@fragment 0001 \{\{model:X}}\n\nRestart the \{\{model}}.\n"
  expect_not_expanded(manual, "0001", warning, `a.md:3: {{model}} has no value`)
}

test "expand refuses a fragment whose box is left open, by its name" with scenarios {
  expect_not_expanded(
    "@fragment brake-warning \{\{model:X}}\n\nOpen the cabinet.\n",
    "brake-warning",
    warning.trim_suffix(":::\n"),
    "a.md:1: fragment brake-warning, line 1: this box is never closed by a line of :::",
  )
}

test "expand refuses a value that its fragment has no parameter for" with scenarios {
  manual = "# Brake\n\n@fragment cool \{\{model:EX-200}}\n"
  expect_not_expanded(manual, "cool", cool, `a.md:3: fragment cool has no parameter {{model}}`)
}

test "expand blames a manual's open box, and not an unused fragment's" with scenarios {
  with_files(
    [
      ("lib/fragments/lock.md", "::: warning\nLock the main switch.\n:::\n"),
      ("lib/fragments/spare.md", "::: warning\n"),
      ("lib/manuals/a.md", "@fragment lock\n\n@fragment lock\n\n::: note\nOpen the cabinet.\n"),
    ],
    () => {
      expect run_command("expand lib out")
        == refused(1, "a.md:5: this box is never closed by a line of :::")
    },
  )
}

test "extract refuses a manual that already has a reference" with scenarios {
  with_files([("in/a.md", "# Brake\n\n@fragment 0001\n")], () => {
    expect run_command("extract in out")
      == refused(1, "a.md:3: this line already refers to a fragment, so expand the manual first")
  })
}

test "expand refuses a reference that doesn't begin its line" with scenarios {
  before = each("   ", "- ", "Then wait. ")
  manual = "1. Open the cabinet.\n\n{before}@fragment 0001 \{\{model:X}}\n"
  expect_not_expanded(manual, "0001", warning, "a.md:3: {misplaced}")
}

test "extract refuses a reference that doesn't begin its line" with scenarios {
  with_files([("in/a.md", "# Brake\n\nOpen the cabinet. @fragment 0001 \{\{model:X}}\n")], () => {
    expect run_command("extract in out") == refused(1, "a.md:3: {misplaced}")
    expect read_file("out/manuals/a.md") is none
  })
}

test "expand refuses a mistyped reference" with scenarios {
  line = each("@Fragment 0001", "@fragment0001", "@fragment: 0001", "@fragment\u{a0}0001")
  expect_not_expanded("# Brake\n\n{line}\n", "0001", warning, "a.md:3: {mistyped}")
}

test "update and extract refuse a mistyped reference" with scenarios {
  manual = "# Brake\n\nOpen the cabinet.\n\n@fragment\u{a0}0001\n"
  with_files(
    [
      ("lib/fragments/0001.md", warning),
      ("lib/manuals/a.md", "@fragment 0001 \{\{model:X}}\n"),
      ("lib/manuals/b.md", manual),
      ("old/manuals/a.md", cool),
      ("in/b.md", manual),
    ],
    () => {
      expect run_command(each("update lib out", "update old out --add in", "extract in out"))
        == refused(1, "b.md:5: {mistyped}")
      expect read_file("out/manuals/b.md") is none
    },
  )
}

test "update refuses a reference to no fragment" with scenarios {
  with_files(
    [
      ("lib/fragments/cool.md", cool),
      ("lib/manuals/a.md", "@fragment cool\n\n@fragment 0009\n"),
      ("new/b.md", cool),
    ],
    () => {
      expect run_command("update lib out --add new")
        == refused(1, "a.md:3: there's no fragment 0009")
      expect read_file("out/manuals/b.md") is none
    },
  )
}

test "update refuses what expand or extract would, in the same words" with scenarios {
  (name, text) = each(
    ("a.md", "@fragment cool\n\n::: warning"),
    ("a.md", "@fragment cool\n\{\{model}}"),
    ("a.md", "- @fragment cool"),
    ("a.md", "Set \{\{gap:3."),
    ("a.png", "No manual."),
  )

  with_files(
    [
      ("lib/fragments/cool.md", cool),
      ("lib/manuals/b.md", "@fragment cool"),
      ("bad/fragments/cool.md", cool),
      ("bad/manuals/{name}", text),
    ],
    () => {
      for (update, other) in [
        ("update bad out", "expand bad out"),
        ("update gone out", "expand gone out"),
        ("update lib out --add bad/manuals", "extract bad/manuals out"),
        ("update lib out --add gone", "extract gone out"),
      ] {
        result = run_command(update)
        expect result.exit_code != 0 and result == run_command(other)
      }

      expect read_file("out/fragments.txt") is none
    },
  )
}
