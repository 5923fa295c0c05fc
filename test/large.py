#!/usr/bin/env python3
"""Runs the built program on large sets of manuals, and checks what it writes without its help."""
import collections
import itertools
import os
import pathlib
import random
import re
import subprocess
import time

rng = random.Random(1)
WORDS = ["".join(rng.choices("aeioubcdfglmnprst", k=rng.randint(2, 9))) for _ in range(4000)]
WEIGHTS = list(itertools.accumulate(1 / rank for rank in range(1, len(WORDS) + 1)))
VALUE = re.compile(r"\{\{(\w+):.*?\}\}")
TITLED = "::: warning\n### Danger\n"

MARK = re.compile(r"\{\{(\w+).*?\}\}")


def sentence():
    words = rng.choices(WORDS, cum_weights=WEIGHTS, k=rng.randint(5, 40))
    if rng.random() < 0.3:
        words.insert(1, rng.choice(["{{model:@}}", "{{load:@ kg}}", "{{volts:24}}"]))
    return " ".join(words) + "."


def block():
    return rng.choice([
        sentence(),
        sentence(),
        f"- {sentence()}",
        f"1. {sentence()}\n\n   {sentence()}",
        f"::: warning\n{sentence()}\n\n- {sentence()}\n:::",
    ])


def section():
    return [f"## {rng.choice(WORDS)}", "### Procedure"] + [block() for _ in range(rng.randint(3, 15))]


def copied_manuals(count, sections):
    """Each manual is a copy of an earlier one, with some sections replaced and some words changed."""
    manuals = [[section() for _ in range(sections)]]
    while len(manuals) < count:
        manuals.append([
            section() if rng.random() < 0.05 else [
                text.replace(".", f" {rng.choice(WORDS)}.") if text[0] != "1" and rng.random() < 0.02 else text
                for text in blocks
            ]
            for blocks in rng.choice(manuals)
        ])
    return ["\n\n".join(sum(manual, [])).replace("@", f"EX-{at}") + "\n" for at, manual in enumerate(manuals)]


def expanded(manual, fragments):
    def fill(reference):
        values, seen = {}, collections.Counter()
        for value in VALUE.finditer(reference[2]):
            seen[value[1]] += 1
            label = value[1] + (f"#{seen[value[1]]}" if seen[value[1]] > 1 else "")
            values["{{" + label + "}}"] = value[0]
        return MARK.sub(lambda mark: values.get(mark[0], mark[0]), fragments[reference[1]])

    return re.sub(r"(?m)^@fragment (\d+)(.*)$", fill, manual)


def check(name, manuals, largest_share, *options, timeout=300):
    top = pathlib.Path(name)
    (top / "in").mkdir(parents=True)
    for at, text in enumerate(manuals):
        (top / "in" / f"{at}.md").write_text(text)

    started = time.time()
    for arguments in (["extract", "in", "library", *options], ["expand", "library", "back"]):
        subprocess.run([os.environ["PROGRAM"], *arguments], cwd=top, check=True, timeout=timeout)
    print(f"{name}: {sum(map(len, manuals)):,} bytes in {time.time() - started:.1f} s", flush=True)

    for at, text in enumerate(manuals):
        assert (top / "back" / f"{at}.md").read_text() == text
    check_library(top / "library", manuals, largest_share)
    if "--by-section" in options:
        check_sections(fragments_in(top / "library").values())


def check_sections(fragments):
    assert any(text.startswith("#") for text in fragments)
    assert not any("\n#" in text.replace(TITLED, "") for text in fragments), "a fragment runs over a section"


def fragments_in(library):
    return {path.stem: path.read_text()[:-1] for path in library.glob("fragments/*")}


def check_library(library, manuals, largest_share):
    fragments = fragments_in(library)
    size = sum(map(len, fragments.values()))
    for at, text in enumerate(manuals):
        rewritten = (library / "manuals" / f"{at}.md").read_text()
        size += len(rewritten)
        assert expanded(rewritten, fragments) == text
        assert not re.search(r"(?m)^@fragment.*\n\n ", rewritten), "an item was cut"
    for text in fragments.values():
        assert not text.startswith(" "), "an item was cut"
        assert re.fullmatch("(<>)*", "".join("<" if label else ">" for label in re.findall(r"(?m)^:::(.*)", text)))
    assert size <= largest_share * sum(map(len, manuals)), size


def check_update(name, manuals, old_count, largest_share, *options):
    """Extracts the first manuals, and adds the rest with another voltage. Then updates again."""
    top = pathlib.Path(name)
    manuals = manuals[:old_count] + [text.replace("volts:24", "volts:48") for text in manuals[old_count:]]
    for at, text in enumerate(manuals):
        folder = top / ("in" if at < old_count else "new")
        folder.mkdir(parents=True, exist_ok=True)
        (folder / f"{at}.md").write_text(text)

    updates = [" ".join([update, *options]) for update in ("update old library --add new", "update library again")]
    for arguments in ["extract in old", *updates]:
        started = time.time()
        subprocess.run([os.environ["PROGRAM"], *arguments.split()], cwd=top, check=True, timeout=60)
        print(f"{name}: {arguments} in {time.time() - started:.1f} s", flush=True)

    check_library(top / "library", manuals, largest_share)
    old, new = fragments_in(top / "old"), fragments_in(top / "library")
    for fragment, text in old.items():
        assert MARK.sub(r"<\1>", new[fragment]) == MARK.sub(r"<\1>", text)
    for at in range(old_count):
        before, after = (
            re.findall(r"(?m)^@fragment (\d+)", (top / library / "manuals" / f"{at}.md").read_text())
            for library in ("old", "library")
        )
        assert [fragment for fragment in after if fragment in old] == before
    assert fragments_in(top / "again") == new
    if "--by-section" in options:
        check_sections([text for fragment, text in new.items() if fragment not in old])


def check_own_values(name, count, size):
    """Every step of every copy has its own values. One more manual has some steps with none marked."""
    words = WORDS[:300]
    steps = [
        f"- {' '.join(rng.sample(words, 10))} {{{{model:@}}}} to {{{{torque:%}}}}."
        for _ in range(size // count // 105)
    ]
    manuals = [
        [step.replace("@", f"EX-{at}").replace("%", f"{rng.randrange(10_000)} Nm") for step in steps]
        for at in range(count)
    ]
    plain = [re.sub(r"\{\{\w+:|\}\}", "", rng.choice(manuals)[line]) for line in range(100)]
    check(name, ["\n".join(lines) + "\n" for lines in manuals + [plain]], 0.5, timeout=60)
    report = pathlib.Path(name, "library", "near-matches.txt").read_text()
    assert report.count("Near match ") == len(plain)
    for line, group in enumerate(report.split("Near match ")[1:], 1):
        assert sorted(re.findall(r"\d+\.md:\d+", group)) == sorted(f"{at}.md:{line}" for at in range(count + 1))


copied = copied_manuals(60, 250)
check("copied", copied, 0.3)
whole = "\n\n".join(block() for _ in range(20_000))
check("identical", [whole.replace("@", f"EX-{at}") for at in range(5)], 0.21)
check("one-step", ["- Check that the landing door on this floor locks.\n" * 3000], 0.03)
check("unrelated", ["\n\n".join(block() for _ in range(3000)) for _ in range(20)], 1)
check_update("one-added", copied, 59, 0.3)
check_update("most-added", copied, 10, 0.3)
check_update("identical-added", [whole.replace("@", f"EX-{at}") for at in range(5)], 2, 0.25)
check_update("one-step-added", ["- Check that the landing door on this floor locks.\n" * 3000] * 3, 1, 0.03)
check("by-section", copied, 0.3, "--by-section")
check_update("added-by-section", copied, 10, 0.3, "--by-section")
check("titled-by-section", [text.replace("::: warning\n", TITLED) for text in copied], 0.2, "--by-section")
check_own_values("own-values", 60, 30_000_000)
