#!/usr/bin/env python3
"""Reorganizes a large manual whose every page was edited, kills the run in each leg, and repeats it."""
import os
import random
import subprocess
import sys
import time
from pathlib import Path

PAGES = int(sys.argv[1]) if len(sys.argv) > 1 else 5000
CHAPTERS = 50
COMMAND = [os.environ["PROGRAM"], "apply", "old", "new", "eu"]


def write(path, text):
    Path(path).parent.mkdir(parents=True, exist_ok=True)
    Path(path).write_text(text)


def make_trees():
    """Returns what each path of the translation should hold in the end."""
    rng = random.Random(1)
    vocabulary = [f"word{n}" for n in range(3000)]
    footer = rng.choices(vocabulary, k=100)
    expected = {}
    for page in range(PAGES):
        # Each chapter takes the next one's name, so a move that's repeated would show.
        old, new = f"ch{page % CHAPTERS}", f"ch{(page + 1) % CHAPTERS}"
        words = rng.choices(vocabulary, k=400)
        write(f"old/{old}/{page}.md", " ".join(words + footer))
        write(f"new/{new}/{page}.rst", "\n".join(["title"] + words[20:] + footer))
        write(f"eu/{old}/{page}.md", f"orria {page}")
        write(f"eu/{old}/irudiak/{page}.png", f"irudia {page}")
        expected[f"eu/{new}/{page}.rst"] = f"orria {page}"
        expected[f"eu/{new}/irudiak/{page}.png"] = f"irudia {page}"
    return expected


def kill_once_there_is(path):
    run = subprocess.Popen(COMMAND, stdout=subprocess.DEVNULL)
    while run.poll() is None and not os.path.exists(path):
        time.sleep(0.001)
    run.kill()
    run.wait()


expected = make_trees()
kill_once_there_is("eu/_review/1/moving/ch1/1.md")
kill_once_there_is("eu/ch2/1.rst")
subprocess.run(COMMAND, check=True, stdout=subprocess.DEVNULL)

# With a stray file in each original, neither is quite the one that the journal recorded.
write("old/.DS_Store", "one stray")
write("new/.DS_Store", "another")
again = subprocess.run(COMMAND, capture_output=True, text=True)
assert again.returncode == 1 and "has moved on from BEFORE" in again.stderr, again

os.remove("eu/.follow/journal")
found = {str(path): path.read_text() for path in Path("eu").rglob("*") if path.is_file()}
assert found == expected, sorted(found.items() ^ expected.items())[:10]
