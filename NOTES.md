# Notes

## Open questions about the spec
None.

## Rules that must always hold
1. Expanding the references gives me back every manual, byte for byte. After an update, that means
   just what the old library expanded to, plus each added manual.
2. No new fragment or reference begins or ends partway through a warning box, or a list item with
   any marker, however the library was edited.
3. Passages that differ outside their marked values are never merged. So no new reference stands for
   different wording, however the library was edited.
4. No place in a manual goes into two fragments, though the same wording may. Each new fragment
   saves the most text of those still possible.
5. A block that's worded almost like another is always listed for the editor.
6. My files are never changed, and the output appears whole or not at all.
7. `expand` never writes a manual that still has a reference, an unfilled parameter, or an open box
   or listing. No line of it begins with `@fragment`, in any capitals, after any indent.
8. In an update, every old fragment keeps its name and its wording, and every old reference stays in
   its place and names the same fragment.
9. With `--by-section`, no new fragment runs from one section into the next. A heading inside a box
   or a list item starts no section.

## Other rules
- A saving is the bytes of the copies, less those of the fragment and the references. Passages are
  ranked without counting a label's `#2` after its first use, a name's fifth digit, or a fragment's
  byte-order mark or final CR. If those take one below `--min-saving`, its blocks stay unshared.
- Of two passages that save the same, the one that starts first wins, and then the longer one.
  Manuals are in order of their names.
- A fragment's copies may be in the same manual. Where they overlap, they're taken from the top
  down.
- A fragment may hold some of a list's items, and may begin or end with a heading. It never holds a
  reference, and text that's repeated inside two different items or boxes isn't shared.
- A heading line may be indented, and needs a space or a tab and then a title after its `#`s. So
  `#5 bolts`, a bare `#` and `- # Title` start no section, and nor does any line of a listing.
- The blank lines inside a passage have to match, as do the names of its marked values.
- In a new fragment, two places share a parameter if they have the same value as each other in every
  copy.
- Near matches are between single blocks, whether or not those went into fragments. They're grouped
  by chains of likeness, and their line numbers are those of the original manuals.
- When a value is read as its text, it joins what touches it, so `M{{size:8}}x20` is the one word
  `M8x20`. near-matches.txt shows a value by its name, even where its text made the match.
- An accent is the same whether it's typed with its letter or after it, when near matches are
  sought. `ß` matches `SS`, but Turkish `ı` doesn't match `I`.
- A Chinese character is a word by itself even in Korean text. A mark that isn't on a letter doesn't
  count, and nor does one that can't be composed with its Chinese or Japanese letter.
- A marked value ends at the first `}}` on its line, and can't hold `{{`. One that's left open, or
  `{{name}}` in a manual, is an error, even in a listing. Other braces are ordinary text.
- A marker needs a space, a tab or the end of the line after it. So a wrapped line that begins with
  `A. Smith` starts a list item, as one that begins with `1. ` does.
- A fragment's boxes and listings are checked with its values filled in. A fragment that no manual
  uses isn't checked. A mistake in one is reported with the first reference that meets it.
- If a fragment and a manual are each sound but clash, as a listing does inside another, the mistake
  is reported in the manual, at the reference or at the line that's left unmatched.
- In an indent, a tab goes to the next multiple of four columns, and a page break takes none.
- Hidden files and folders are ignored. Other files that aren't manuals are skipped with a warning,
  and aren't copied. A manual that's a link is an error, and a link to a folder is skipped.
- `expand` refuses a reference with a missing or an unused value. A fragment may be renamed with
  letters, digits, `_` and `-`. Its file's byte-order mark and last line ending aren't part of the
  passage.
- A reference that begins its line in a box or a listing is expanded there.
- In `update`, a block isn't free if a reference supplies even one of its lines. No new reference
  reaches across an old one, even one that stands for nothing or for blank lines.
- Old fragments are ranked by the bytes of their files before any widening. Names are in byte order,
  there and in fragments.txt, so `10000` comes before `9999`.
- `update` finds no uses for a fragment that no reference could expand. Such a one has a space in
  its name, say, or is in a subfolder, or has `{{torque#2}}` and no `{{torque}}`.
- A new reference to a fragment that isn't widened follows its labels, even if an editor has put
  `{{torque#2}}` above `{{torque}}`.
- In fragments.txt, an old fragment's blocks are those of its passage, read by itself. One whose
  file and references are larger than its copies "costs" the difference.
- If `--min-saving` or `--similarity` is repeated, the last one counts.
- `update` looks for mistakes in LIBRARY first, then for a name that's taken, and then for mistakes
  in the markup of MANUALS. Names are compared exactly, with their folders.
