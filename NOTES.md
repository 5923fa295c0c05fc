# Notes

## Open questions about the spec
- **Which markup?** SPEC.md names none. The program reads Markdown-style text, with `::: warning`
  boxes and `{{model:EX-200}}` for a marked value.
- **Is a step that's numbered 3 in one manual and 4 in another the same step?** Taken as no, since
  the number is outside the marked values. The same goes for spacing and line endings.
- **What if a manual already has references?** It's refused, and has to be expanded first.

## Rules that must always hold
1. Expanding the references gives me back every manual, byte for byte.
2. A fragment never begins or ends partway through a list item or a warning box.
3. Passages that differ outside their marked values are never merged.
4. No text goes into two fragments, and each fragment saves the most text of those still possible.
5. A block that's worded almost like another is always listed for the editor.
6. My files are never changed, and the output appears whole or not at all.
