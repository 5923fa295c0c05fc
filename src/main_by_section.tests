// Tests --by-section, in extract and in update.
import server/scenarios { CommandResult, read_file, run_command }
import ./commands { cool, notice, summary, warning_for, with_files }

fn brake(model: Str) -> Text {
  """
    ## Brake

    {warning_for(model)}
    1. Check the air gap with a feeler gauge.
    2. Replace any lining that is worn.

    """
}

const doors =
  "## Doors\n\nClean the sill and the track, and make sure that both panels slide freely.\n"

const ropes = "### Ropes\n\nLook along every rope for broken wires, rust or a change of diameter.\n"

const pit = "## Pit\n\nSweep the floor and take away any oil that has dripped there.\n"

const lift = "# Passenger lift\n\n{brake("EX-200")}\n{doors}"

const hoist = "# Freight hoist\n\n{brake("EX-900")}\n{doors}"

test "--by-section shares a passage in pieces that part above each heading" with scenarios {
  with_files([("in/a.md", lift), ("in/b.md", hoist)], () => {
    expect run_command("extract in out --by-section")
      == summary(manuals: 2, size: "581 bytes before, 396 after", fragments: "2, with 4 references")
    expect read_file("out/manuals/a.md")
      == "# Passenger lift\n\n@fragment 0001 \{\{model:EX-200}}\n\n@fragment 0002\n"
    expect read_file("out/fragments/0002.md") == doors
    expect run_command("expand out back") == CommandResult { stdout: "Expanded 2 manuals.\n" }
    expect read_file("back/a.md") == lift and read_file("back/b.md") == hoist
    expect run_command("extract in plain")
      == summary(manuals: 2, size: "581 bytes before, 365 after", fragments: "1, with 2 references")
  })
}

test "each piece of a passage that's parted by section has to save enough" with scenarios {
  with_files([("in/a.md", lift), ("in/b.md", hoist)], () => {
    expect run_command("extract in out --by-section --min-saving 60")
      == summary(manuals: 2, size: "581 bytes before, 451 after", fragments: "1, with 2 references")
  })
}

test "all the copies of a section count together, whatever is around them" with scenarios {
  with_files(
    [
      ("in/a.md", "{brake("EX-200")}\n{doors}\n{ropes}"),
      ("in/b.md", "{brake("EX-900")}\n{doors}\n{ropes}"),
      ("in/c.md", "{ropes}\n{brake("EX-50")}"),
    ],
    () => {
      expect run_command("extract in out --by-section") == summary(
        manuals: 3,
        size: "978 bytes before, 521 after",
        fragments: "3, with 8 references",
      )
    },
  )
}

test "the top of a manual is a section, and so is each of two headings in a row" with scenarios {
  text = """
    Read all of this manual before you begin any work on the lift.

    # Care
    ## Pit
    Sweep the floor and take away any oil that has dripped there.

    #5 bolts hold the buffer, and each needs a new washer.

    """
  with_files([("in/a.md", text), ("in/b.md", text)], () => {
    expect run_command("extract in out --by-section")
      == summary(manuals: 2, size: "392 bytes before, 264 after", fragments: "2, with 4 references")
    expect read_file("out/manuals/a.md") == "@fragment 0002\n\n# Care\n@fragment 0001\n"
  })
}

test "a heading inside a box or an item starts no section" with scenarios {
  block = each("::: warning\n{pit}:::\n", "1. Go down.\n\n   {pit.replace("\n\n", "\n   ")}")
  text = "{cool}\n{block}\n{notice}"
  with_files([("in/a.md", text), ("in/b.md", text), ("lib/manuals/c.md", text)], () => {
    expect run_command(
      each("extract in out --by-section", "update lib out --add in --by-section")
    ).exit_code == 0
    expect read_file("out/manuals/a.md") == "@fragment 0001\n"
    expect read_file("out/fragments/0001.md") == text
  })
}

test "a warning that has a title goes into its section's fragment" with scenarios {
  section = """
    # Brake

    ::: warning
    ### Danger
    Lock the main switch before you touch the brake.
    :::

    1. Check the air gap with a feeler gauge.
       #### Worn linings
       Replace both at once.

    """
  text = "{section}\n{doors.trim_prefix("#")}"
  with_files([("in/a.md", text), ("in/b.md", text)], () => {
    expect run_command("extract in out --by-section")
      == summary(manuals: 2, size: "518 bytes before, 320 after", fragments: "2, with 4 references")
    expect read_file("out/fragments/0001.md") == section
  })
}

test "a listing's lines start no section" with scenarios {
  text = "{doors}\n::: note\n```\n# Open both doors.\n```\n:::\n\n~~~\n{pit}~~~\n"
  with_files([("in/a.md", text), ("in/b.md", text)], () => {
    expect run_command("extract in out --by-section").exit_code == 0
    expect read_file("out/fragments/0001.md") == text
  })
}

test "--by-section changes no near match" with scenarios {
  with_files([("in/a.md", lift), ("in/b.md", hoist.replace("both", "all"))], () => {
    expect run_command("extract in out --by-section").stdout.ends_with(" 1 group\n")
    expect run_command("extract in plain").exit_code == 0
    expect read_file("out/near-matches.txt") == read_file("plain/near-matches.txt")
  })
}

test "--by-section takes no value, and expand refuses it" with scenarios {
  with_files([("in/a.md", lift), ("lib/manuals/a.md", lift)], () => {
    result = run_command(each("expand lib out --by-section", "extract in out --by-section=true"))
    expect result.exit_code == 2 and result.stdout == "" and result.stderr.contains("--by-section")
    expect read_file("out/a.md") is none and read_file("out/manuals/a.md") is none
  })
}

test "update --by-section parts new fragments, and still widens an old one" with scenarios {
  with_files(
    [
      ("lib/fragments/0001.md", "{brake("EX-200")}\n{doors}"),
      ("lib/manuals/a.md", "@fragment 0001\n"),
      ("lib/manuals/b.md", "# Freight hoist\n\n@fragment 0001\n"),
      ("new/c.md", "{brake("EX-50")}\n{doors}\n{ropes}\n{pit}"),
      ("new/d.md", "{ropes}\n{pit}"),
    ],
    () => {
      expect run_command("update lib out --add new --by-section") == summary(
        manuals: 4,
        size: "1,140 bytes before, 592 after",
        fragments: "3, with 7 references",
        added: "2 manuals, 2 fragments, 5 references",
        widened: "1 fragment",
      )
      expect read_file("out/manuals/c.md")
        == "@fragment 0001 \{\{model:EX-50}}\n\n@fragment 0002\n\n@fragment 0003\n"
      expect run_command("update lib plain --add new").exit_code == 0
      expect read_file("plain/manuals/d.md") == "@fragment 0002\n"
    },
  )
}

test "an old fragment is used by section even if its box has a heading inside" with scenarios {
  box = "::: warning\n{pit}:::\n"
  with_files([("lib/fragments/pit.md", box), ("lib/manuals/a.md", box)], () => {
    expect run_command("update lib out --by-section").exit_code == 0
    expect read_file("out/manuals/a.md") == "@fragment pit\n"
  })
}
