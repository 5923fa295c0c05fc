import ./samples { manuals }

// Updates a library of these manuals and fragments, and checks that it expands as it did.
fn updated(texts: [Str], files: [(Str, Str)]) -> Library {
  before = Library {
    manuals: manuals(texts),
    files: Map.of(files, ((name, file)) => ("{name}", "{file}")),
  }

  whole = extraction.expand(before)
  var source = corpus.read(whole)
  after = update(before, edit source, 1).library
  expect extraction.expand(after) == whole
  after
}

const a = "- Isolate the drive before you open the cabinet.\n"
const b = "- Measure the gap between the brake and its drum.\n"

test "free blocks are shared, and numbered on from the highest name" {
  after = updated([a + "@fragment 7\n", a], [("7", b), ("spare-9", "Spare.")])
  expect after.manuals == manuals(["@fragment 0008\n@fragment 7\n", "@fragment 0008\n"])
  expect after.files.get("0008") == a and after.files.size == 3
}

test "a block isn't free if a reference supplies any of it" {
  text = each(
    "{a}@fragment part\n",
    "{a}\n@fragment part\n",
    "@fragment part\nand then wait for the brake to cool.\n",
    "::: warning\n{a}@fragment part\n:::\n",
    "```\n{a}@fragment empty\n```\n",
    "{a}@fragment empty\n  Hang your own padlock on it.\n",
  )

  files: List<(Str, Str)> = [("part", "  Lock it.\n"), ("empty", "")]
  expect updated([text, text], files).manuals == manuals([text, text])
}

test "no new reference reaches across one that stands for blank lines" {
  file = each("", "\n", " \n\n")
  text = "{a}@fragment space\n{b}"
  shared = "@fragment 0002\n@fragment space\n@fragment 0001\n"
  expect updated([text, text], [("space", file)]).manuals == manuals([shared, shared])
}

test "a block is free beside a reference that ends or begins with blank lines" {
  text = "{a}@fragment note\n{a}"
  expect updated([text], [("note", "\nNote.\n\n")]).manuals
    == manuals(["@fragment 0001\n@fragment note\n@fragment 0001\n"])
}
