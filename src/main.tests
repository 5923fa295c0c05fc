// Tests what main.stet sees to itself: the command line, the folders and the save. What the
// commands make of the manuals is tested in the files whose names begin with main_.
import server/scenarios {
  CommandResult, check_all_or_nothing, check_concurrent, read_file, run_command, write_file,
}
import ./commands { cool, refused, small, summary, two_manuals, with_files }

test "the help of extract and of update gives each option in its own words" with scenarios {
  with_files([], () => {
    expect run_command("extract --help").stdout == """
      usage: passages extract [options] MANUALS OUT
      share what the manuals in a folder repeat
        --min-saving BYTES    make a fragment only if it saves this much (at least 1) (1 by default)
        --similarity PERCENT  list blocks that share this much of their words (1 to 100) (75 by default)
        --by-section          keep each fragment to one section
        -h, --help

      """
    expect run_command("update --help").stdout == """
      usage: passages update [options] LIBRARY OUT
      share more, and keep what's shared
        --add MANUALS         add the manuals in this folder
        --min-saving BYTES    make a new fragment only if it saves this much (at least 1) (1 by default)
        --similarity PERCENT  list blocks that share this much of their words (1 to 100) (75 by default)
        --by-section          keep each new fragment to one section
        -h, --help

      """
  })
}

test "extract takes the last --similarity, skips other files, and won't save twice" with scenarios {
  with_files(
    [
      ("in/a.md", "Open the main switch.\n"),
      ("in/de/b.TXT", "Close the main valve.\n"),
      ("in/brake.png", "picture"),
      ("in/.old/c.md", ":::\n"),
    ],
    () => {
      skipped = "passages: skipped 1 file without .md or .txt, such as brake.png\n"
      printed = summary(manuals: 2, size: "44 bytes before, 44 after", near_matches: "1 group")
      expect run_command("extract in out --similarity 100 --similarity 50")
        == CommandResult { ..printed, stderr: skipped }
      stderr = skipped + "passages: couldn't save out: it already exists\n"
      expect run_command("extract in out") == CommandResult { exit_code: 3, stderr }
    },
  )
}

test "update refuses a second --add" with scenarios {
  with_files(
    [("lib/manuals/a.md", cool), ("one/b.md", "# Doors\n"), ("two/c.md", "# Ropes\n")],
    () => {
      result = run_command("update lib out --add one --add two")
      expect result.exit_code == 2 and result.stdout == "" and result.stderr.contains("--add")
      expect read_file("out/manuals/a.md") is none
    },
  )
}

test "update accepts an operand that's named --add, and a repeated --min-saving" with scenarios {
  with_files([("lib/manuals/a.md", cool), ("one/b.md", cool)], () => {
    expect run_command("update --add one --min-saving 500 --min-saving 1 -- lib --add").exit_code
      == 0
    expect read_file("--add/manuals/b.md") == "@fragment 0001\n"
  })
}

table Argument | written: Str      | folder: Str? {
  add_one      | "--add one"       | "one"
  add_two      | "--add=two"       | "two"
  operand      | "two"             | "two"
  similarity   | "--similarity 90" | none
  min_saving   | "--min-saving=5"  | none
  by_section   | "--by-section"    | none
}

type Arguments = List<Argument> where it.size <= 4

test "each folder that an update is given is in the new library, or nothing is written" (
  arguments: Arguments,
  comes_first: Bool,
) with scenarios {
  extra = arguments.map(argument => argument.written).join(" ")
  folders = arguments.filter_map(argument => argument.folder)
  with_files([("lib/manuals/a.md", cool), ("one/one.md", cool), ("two/two.md", cool)], () => {
    result =
      run_command(if comes_first { "update {extra} lib out" } else { "update lib out {extra}" })
    if result.exit_code == 0 {
      expect folders.all(folder => read_file("out/manuals/{folder}.md") is not none)
    }

    expect result.exit_code == if folders.size > 1 or arguments.has(:operand) { 2 } else { 0 }
    expect (read_file("out/manuals/a.md") is not none) == (result.exit_code == 0)
  })
}

test "folders that can't be used are refused" with scenarios {
  with_files(two_manuals + [("other/.keep", "")], () => {
    expect run_command("extract gone out") == refused(2, "gone: no such file or folder")
    expect run_command(each("extract in in", "extract in in/out", "expand in in/out"))
      == refused(2, "the output has to be outside the folder that's read")
    expect run_command("extract other out")
      == refused(2, "found no manuals, which end in .md or .txt")
    expect run_command("extract in other") == refused(3, "couldn't save other: it already exists")
    expect run_command("extract in out --min-saving 0").exit_code == 2
    write_file("in/latin.md", [u8(0xe9)])
    expect run_command("extract in out") == refused(2, "in/latin.md: it isn't UTF-8 text")
  })
}

test "update's output has to be new, and outside both folders" with scenarios {
  with_files([("lib/manuals/a.md", cool), ("new/b.md", cool), ("other/c.md", cool)], () => {
    expect run_command("update lib {each("lib", "lib/out", "new", "new/out")} --add new")
      == refused(2, "the output has to be outside the folder that's read")
    expect run_command("update lib other") == refused(3, "couldn't save other: it already exists")
  })
}

test "update refuses a new manual that has an old one's name" with scenarios {
  with_files(
    [
      ("lib/fragments/cool.md", cool),
      ("lib/manuals/ex-200.md", "@fragment cool\n"),
      ("new/ex-200.md", cool),
    ],
    () => {
      expect run_command("update lib out --add new")
        == refused(2, "the library already has a manual named ex-200.md")
      expect read_file("out/manuals/ex-200.md") is none
    },
  )
}

test "whatever fails, an extracted library appears whole or not at all" with scenarios {
  with_files(two_manuals, () => check_all_or_nothing("extract in out"))
}

test "whatever fails, the expanded manuals appear whole or not at all" with scenarios {
  with_files(two_manuals, () => {
    expect run_command("extract in out").exit_code == 0
    check_all_or_nothing("expand out back")
  })
}

test "whatever fails, an updated library appears whole or not at all" with scenarios {
  with_files(two_manuals + [("new/ex-50.md", small.replace("0.3", "0.4"))], () => {
    expect run_command("extract in lib").exit_code == 0
    check_all_or_nothing("update lib out --add new")
  })
}

test "two extracts with the same output act as if one ran after the other" with scenarios {
  with_files(two_manuals, () => {
    check_concurrent("extract in out", "extract in out --min-saving 500", busy: ["busy"])
  })
}

test "two updates with the same output act as if one ran after the other" with scenarios {
  with_files([("lib/manuals/a.md", cool), ("new/b.md", cool)], () => {
    check_concurrent("update lib out", "update lib out --add new", busy: ["busy"])
  })
}
