# Notes

## Open questions about the spec
- **Which markup?** SPEC.md names none. The program reads Markdown-style text, with `::: warning`
  boxes and `{{model:EX-200}}` for a marked value.
- **Is a step that's numbered 3 in one manual and 4 in another the same step?** Taken as no, since
  the number is outside the marked values. The same goes for spacing and line endings.
- **What if a manual already has references?** It's refused, and has to be expanded first.
- **Should more count as a list item?** `a) …` and `• …` don't, and nor does a marker after a
  stray byte-order mark. A no-break space is neither an indent nor a blank line. That's as in
  Markdown, so a fragment may begin in what a reader sees as such a step. Indenting lettered steps
  under a numbered one keeps them whole.
- **May a fragment replace only some of the copies?** Taken as no: it replaces every copy that's
  still free. So two identical tables of values may go unshared and unlisted, if a third has other
  values. The alternative is several fragments with one wording, and a much larger search.
- **Should `expand` refuse an indented `@fragment`?** It's taken as ordinary text, which a manual
  may hold. So if someone indents a reference, the manual lacks that passage, with no warning.
- **Are there manuals in Thai, or with only CR between lines?** Thai isn't split into its words, so
  near matches can be missed. A manual with only CRs is one line, so little of it is shared.

## Rules that must always hold
1. Expanding the references gives me back every manual, byte for byte.
2. A fragment never begins or ends partway through a list item or a warning box.
3. Passages that differ outside their marked values are never merged.
4. No text goes into two fragments, and each fragment saves the most text of those still possible.
5. A block that's worded almost like another is always listed for the editor.
6. My files are never changed, and the output appears whole or not at all.

## Other rules
- A saving is the bytes of the copies, less those of the fragment and the references. Passages are
  ranked without counting a label's `#2` after its first use, a name's fifth digit, or a fragment's
  byte-order mark or final CR. If those take one below `--min-saving`, its blocks stay unshared.
- Of two passages that save the same, the one that starts first wins, and then the longer one.
  Manuals are in order of their names.
- A fragment's copies may be in the same manual. Where they overlap, they're taken from the top
  down.
- A fragment may hold some of a list's items, and may begin or end with a heading. It never holds a
  reference, and text that's repeated inside two different items or boxes isn't shared.
- The blank lines inside a passage have to match, as do the names of its marked values.
- Two places share a parameter if they have the same value as each other in every copy.
- Near matches are between single blocks, whether or not those went into fragments. They're grouped
  by chains of likeness, and their line numbers are those of the original manuals.
- An accent is the same whether it's typed with its letter or after it, when near matches are
  sought. `ß` matches `SS`, but Turkish `ı` doesn't match `I`.
- The reports write a file's name as it is, even if it has a line break.
- A marked value ends at the first `}}` on its line, and can't hold `{{`. One that's left open, or
  `{{name}}` in a manual, is an error, even in a listing. Other braces are ordinary text.
- A box or a listing that's never closed is an error, and so is a `:::` that closes nothing.
- In an indent, a tab goes to the next multiple of four columns, and a page break takes none.
- Hidden files and folders are ignored. Other files that aren't manuals are skipped with a warning,
  and aren't copied. A manual that's a link is an error, and a link to a folder is skipped.
- `expand` refuses a reference with a missing or an unused value. A fragment may be renamed with
  letters, digits, `_` and `-`. Its file's byte-order mark and last line ending aren't part of the
  passage.
