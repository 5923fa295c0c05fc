import ./samples { manuals }

// Updates a library of these manuals and fragments, and checks that it expands as it did.
fn updated(texts: [Str], files: [(Str, Str)]) -> Library {
  before = Library {
    manuals: manuals(texts),
    files: Map.of(files, ((name, file)) => ("{name}", "{file}")),
  }

  whole = extraction.expand(before)
  var source = corpus.read(whole)
  after = update(before, edit source, 1).library
  expect extraction.expand(after) == whole
  after
}

const a = "- Isolate the drive before you open the cabinet.\n"
const b = "- Measure the gap between the brake and its drum.\n"

test "free blocks are shared, and numbered on from the highest name" {
  after = updated([a + "@fragment 7\n", a], [("7", b), ("spare-9", "Spare.")])
  expect after.manuals == manuals(["@fragment 0008\n@fragment 7\n", "@fragment 0008\n"])
  expect after.files.get("0008") == a and after.files.size == 3
}

test "a block isn't free if a reference supplies any of it" {
  text = each(
    "{a}@fragment part\n",
    "{a}\n@fragment part\n",
    "@fragment part\nand then wait for the brake to cool.\n",
    "::: warning\n{a}@fragment part\n:::\n",
    "```\n{a}@fragment empty\n```\n",
    "{a}@fragment empty\n  Hang your own padlock on it.\n",
  )

  files: List<(Str, Str)> = [("part", "  Lock it.\n"), ("empty", "")]
  expect updated([text, text], files).manuals == manuals([text, text])
}

test "no new reference reaches across one that stands for blank lines" {
  file = each("", "\n", " \n\n")
  text = "{a}@fragment space\n{b}"
  shared = "@fragment 0002\n@fragment space\n@fragment 0001\n"
  expect updated([text, text], [("space", file)]).manuals == manuals([shared, shared])
}

test "a block is free beside a reference that ends or begins with blank lines" {
  text = "{a}@fragment note\n{a}"
  expect updated([text], [("note", "\nNote.\n\n")]).manuals
    == manuals(["@fragment 0001\n@fragment note\n@fragment 0001\n"])
}

test "the largest file goes first, and then the first name" {
  files: List<(Str, Str)> = [("z", a), ("y", a), ("x", b), ("long", b + a)]
  expect updated([a + b + a, b], files).manuals
    == manuals(["@fragment y\n@fragment long\n", "@fragment x\n"])
}

test "a fragment's copies are taken from the top down, and within one manual" {
  expect updated([a + a + a, a], [("two", a + a)]).manuals
    == manuals(["@fragment two\n@fragment 0001\n", "@fragment 0001\n"])
}

test "an old fragment is used however little it saves, but only for its exact wording" {
  texts = ["# Go\n- a", "# Go\n\n- a", "# Go\r\n- a", "# Go\n- a\n\n  b", "- b\n  # Go\n- a"]
  expect updated(texts, [("go", "# Go\n- a\n"), ("spaced", "# Go\n- a\n\n")]).manuals
    == manuals(["@fragment go", texts[1], texts[2], texts[3], texts[4]])
}

test "an old fragment doesn't reach across a reference either" {
  text = "{a}@fragment space\n{b}"
  expect updated([text], [("space", ""), ("both", "{a}\n{b}")]).manuals == manuals([text])
}

test "a fragment is used where its values make it whole blocks, and nowhere else" {
  file = "``` \{\{key}}\n{a}```\n{b}```\n"
  texts = [file.replace("key", "key:`"), file.replace("key", "key:x") + "```\n"]
  expect updated([texts[0], texts[1]], [("keys", file)]).manuals
    == manuals(["@fragment keys \{\{key:`}}\n", texts[1]])
}

test "widening reaches an old reference in a listing, and only then is one rewritten" {
  listed = "```\n@fragment set  \{\{b:1}} \n```\n"
  files: List<(Str, Str)> = [("set", `Set {{a:1}} and {{b}}.`)]
  expect updated([listed, `Set {{a:1}} and {{b:2}}.`], files).manuals
    == manuals([listed, `@fragment set {{b:2}}`])
  expect updated([listed, `Set {{a:2}} and {{b:1}}.`], files).manuals
    == manuals(["```\n@fragment set \{\{a:1}} \{\{b:1}}\n```\n", `@fragment set {{a:2}} {{b:1}}`])
}
