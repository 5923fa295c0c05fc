#!/usr/bin/env python3
"""A block that's too short to share, however often it's repeated, mustn't slow the search much.

Each run is compared with one on the same manuals without those blocks, so the machine's speed
doesn't matter.
"""
import itertools
import os
import pathlib
import random
import resource
import subprocess
import tempfile

rng = random.Random(1)
WORDS = ["".join(rng.choices("aeioubcdfglmnprst", k=rng.randint(2, 9))) for _ in range(4000)]
STOCK = [" ".join(rng.choices(WORDS, k=20)) for _ in range(4000)]

# Each manual has its own choice of the stock, in its own order, so each section makes a fragment.
MANUALS = [rng.sample(range(len(STOCK)), 1500) for _ in range(30)]

# @ is the section's number and % is the manual's.
SHORT_BLOCKS = [
    "### Procedure",
    "---",
    "## Step {{n:@}}",
    "## {{model:EX-%}}",
    "{{n:%}}.{{n:@}}",
]
OPENINGS = SHORT_BLOCKS + ["\n\n".join(pair) for pair in itertools.product(SHORT_BLOCKS, repeat=2)]


def seconds(opening):
    """Returns the processor time for manuals whose sections all begin with `opening`."""
    with tempfile.TemporaryDirectory(dir=".") as top:
        folder = pathlib.Path(top, "in")
        folder.mkdir()
        for manual, sections in enumerate(MANUALS):
            (folder / f"{manual}.md").write_text("".join(
                opening.replace("@", str(section)).replace("%", str(manual))
                + f"\n\n{STOCK[section]}\n\n{rng.choice(WORDS)}\n\n"
                for section in sections
            ))

        before = resource.getrusage(resource.RUSAGE_CHILDREN).ru_utime
        command = [os.environ["PROGRAM"], "extract", "in", "out"]
        subprocess.run(command, cwd=top, check=True, timeout=300, stdout=subprocess.DEVNULL)
        return resource.getrusage(resource.RUSAGE_CHILDREN).ru_utime - before


plain = seconds("")
slow = []
for opening in OPENINGS:
    taken = seconds(opening)
    print(f"{opening!r}: {taken:.1f} s, against {plain:.1f} s without it", flush=True)
    if taken > 10 * plain + 0.5:
        slow.append(opening)
assert not slow, slow
