# Reviews

## 2027-01-08, of add62c5

Two bugs, both in the near matches. I found no lost text, wrong merge or panic.

**Tried.** About 12,000 drawn sets of manuals went through `extract`, `expand` and up to two rounds
of editing and `update`, with and without `--by-section`. They had CR LF, byte-order marks, empty
fragments, swapped labels and references inside blocks. Every library that was accepted came back
exactly and kept its old fragments. I also tried odd file names, links, a pipe, a library added to
itself, each gap that's listed below, and about 25 shapes of large input, up to 38 MB.

### Bugs

**1. Near matches in Korean and Hindi are missed, with no warning.** Put each line of a pair in a
manual of its own, and run `passages extract in out`:

    작업 전에 컨트롤러를 끄십시오.
    작업 전에 전원을 끄십시오.

    पहले नियंत्रक बंद करें।
    पहले पंखा बंद करें।

- *Right answer:* one group for each pair. Both languages put spaces between words, and three of the
  four words are the same. That's README's 75%, and rule 5 says that such a block is always listed.
  The limits make an exception of Thai alone.
- *What it did:* `Near matches:  0 groups`, and an empty near-matches.txt. It does list
  `First stop the controller.` with `First stop the fan.`, and a like pair in Russian.
- It errs the other way too. `ब्रेक को कसें` and `ब्रेक की कसो` share one word of three, and are listed.

**2. Many different paragraphs take minutes, in Chinese or with a lower `--similarity`.** This makes
50 manuals, of 27 MB in all:

    import os, random
    R = random.Random(1); chars = [chr(0x4e00 + i) for i in range(1500)]
    weights = [1 / (i + 1) for i in range(1500)]; os.mkdir("in")
    for m in range(50):
        with open(f"in/{m}.md", "w") as f:
            for _ in range(1500):
                print("".join(R.choices(chars, weights, k=R.randint(40, 200))) + "\n", file=f)

- *Right answer:* seconds. README gives about a second for 30 MB of copied manuals, and this is none
  of the cases where it says that time grows with the square.
- *What it did:* `extract in out` took 168 s. Half the paragraphs took 31 s, and a quarter 7 s. With
  `--similarity 100`, all of them took 1 s.
- Text with spaces does it too. 100,000 paragraphs of 10 to 80 words, drawn in the same way from
  4,000 words (28 MB), took 2 s by default and 241 s with `--similarity 50`.
- It needs a lot of text that isn't copied. 28 MB of Chinese manuals that were put together from
  15,000 paragraphs took 5 s.

### For the owner to decide

I saw each of these. They may be deliberate, but could hurt a user. The worst is first.

1. **A mistyped reference loses its passage without a word.** `expand` succeeds on `@Fragment 0001`,
   `@fragment0001`, `@fragment: 0001`, or one with a no-break space before the name. The manual then
   has that line in place of its warning. `{{ model }}` in a fragment goes through in the same way,
   and a fragment whose file has been emptied expands to nothing.
2. **Boxes and steps in other notations are cut.** Two `!!! warning` boxes with different second
   paragraphs give a fragment that ends after the first. So does `Step 3:` with an indented
   paragraph under it. README says so, but the program gives no warning.
3. **One warning can still be in several fragments, even with `--by-section`.** If two manuals have
   the same box under both `# Brake` and `# Doors`, each section's fragment holds it. No report says
   so, and an editor who corrects one misses the other, as the last ticket complained.
4. **Some repeated text is neither shared nor listed.** That goes for a box with a heading inside it
   under `--by-section` (the open question in NOTES.md), the same or nearly the same box inside two
   different steps, and two identical tables of values when a third differs.
5. **Underlined titles start no section.** With `--by-section`, one fragment runs through `Brake`
   and `Doors` if each is underlined with `=====`. Two underlines of `~~~~~` are read as a listing,
   which hides any `#` heading between them too.
6. **Punctuation inside a word does count for near matches.** `Re-tighten the bolts.` isn't listed
   with `Retighten the bolts.` Nor are two copies of an eight-word German sentence that differ only
   in three soft hyphens, which nobody can see. The Thai gap is as README gives it.
7. **`update` leaves files behind.** `fragments/Spare.MD` and `fragments/spare.txt` are dropped with
   no warning, though manuals may have those endings. A picture in manuals/ is dropped with one.
8. **One manual that repeats itself slows all the rest.** 58 copies of a manual of 8,000 steps take
   0.4 s. With one more that has those steps twice, for two models, they take 58 s. README names
   this case, but gives 10 to 20 s for 20,000 blocks.

## 2027-01-08, of b7c0f8f

A second review of the same code, which looks where the first didn't. Two more bugs: a near match
that's missed, and a slow search. I found no lost text, wrong merge or panic.

**Tried.** On 8,000 drawn sets of manuals, `extract` chose the same fragments and savings as a
separate model that tries every run, and an update with nothing added made no further change. On
3,000 edited libraries, I checked `update`'s sizes, savings, line numbers and `[-removed-]{+added+}`
text against its files. All agreed. I also tried repeated and odd options, odd paths for OUT, a save
that fails partway, linked folders in a library, and names and text that aren't UTF-8. The large
inputs had 20,000 files, tables of 30,000 rows, 100,000 nested boxes, or copies that drifted apart.

### Bugs

**1. A copy whose values aren't marked can be neither shared nor listed, with no warning.** Put each
line of a pair in a manual of its own, and run `passages extract in out`. The first is README's own
example step.

    2. Tighten the bolts to {{torque:45 Nm}}.
    2. Tighten the bolts to 45 Nm.

    On the {{model:EX-200}}, tighten the brake bolts to {{torque:45 Nm}} and set the air gap to {{gap:0.3 mm}}.
    On the EX-200, tighten the brake bolts to 45 Nm and set the air gap to 0.3 mm.

- *Right answer:* one group for each pair. The two lines say just the same, and a writer has only
  forgotten the marks. Even if the values' names count as words, they share 7 of 8 and 20 of 23,
  which is above README's 75%. Rule 5 says that such a block is always listed, and neither README
  nor NOTES.md says that the words in a value don't count.
- *What it did:* no fragment, `Near matches:  0 groups`, and an empty near-matches.txt. It does list
  `2. Tighten the bolts to 45 Nm.` with `2. Tighten the bolts to 60 Nm.`, which is less alike.
- `update --add` misses it too, where the marked line is already a fragment. So an editor who
  corrects the fragment never hears of the plain copy.

**2. Hundreds of copied manuals with marked values take minutes.** This makes 1,000 manuals, of
50 MB in all. Each has the same 520 steps, with its own model's name and one step reworded:

    import os, random
    R = random.Random(1); os.mkdir("in")
    def words(): return " ".join(f"w{R.randrange(5000)}" for _ in range(12))
    steps = [words() for _ in range(520)]
    for m in range(1000):
        lines = ["- %s on the {{model:EX-%d}}.\n" % (s, m) for s in steps]
        lines[R.randrange(520)] = "- %s.\n" % words()
        with open(f"in/{m}.md", "w") as f: f.writelines(lines)

- *Right answer:* seconds. README gives about a second for 30 MB of copied manuals, and sets no
  limit on their number. This is none of its slow cases: no run is repeated within a manual, and
  each step is mostly wording.
- *What it did:* `extract in out` took 257 s. 600 of the manuals (30 MB) took 72 s, 300 took 13 s,
  and 150 took 2 s.
- It isn't the first review's bug 2, since the 600 take as long with `--similarity 100`. They take
  5 s with plain words for the marked value, and under 1 s with no step reworded.
- It needs more manuals than SPEC.md's "dozens". 90 longer ones of this kind (30 MB) took 4 s.

### For the owner to decide

I saw each of these, and the first review lists none of them. The worst is first.

1. **A second `--add` cancels the first.** `update lib out --add n1 --add n2` succeeds with no
   warning, and none of n1's manuals is in the library. Only the summary's counts show it.
2. **A warning that has gained a sentence isn't listed.** Take a box with `Lock the main switch
   before you touch the brake.`, and its copy with `Never work alone in the shaft.` added. That's
   under 75%, so no report shows that one manual lacks the second warning. Nor is a paragraph
   listed with a copy that's split in two, though every word is the same.
3. **A step's number counts among its words.** `2.1. Release the brake by hand.` and
   `3.4. Release the brake by hand.` are neither shared nor listed.
4. **Two more ways to cut a step, with no warning.** If a step's unindented second line begins
   `A. Smith`, a fragment can begin there, in mid-sentence. With a no-break space after `1.`, as in
   pasted text, one can begin at the step's indented paragraph. Both follow from NOTES.md.
5. **The last manual can't be replaced as README says.** Once all of a library's manuals are
   deleted, `update --add` refuses it. It says "found no manuals", but not of which folder.
