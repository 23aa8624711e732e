#!/usr/bin/env python3
"""Gives the real `patch` a job's patch, for pages with awkward names, encodings and line endings."""
import os
import random
import subprocess
import sys
from urllib.parse import quote, unquote_to_bytes

PAGES = int(sys.argv[1]) if len(sys.argv) > 1 else 2000
LINKS = 20
NAMES = [b"a", b"key map ", b"gai\xc3\xb1a", b"gai\xf1a", b'"q\\t"', b"a\n\t\r\x1b", b"-%41#?(:"]
FOLDERS = [b"", b"ch1/", b"ch2/", b"ch1/deep/", b" ch 3/"]
WORDS = [b"", b"-- ", b"@@ -1 +1 @@ ", b"gai\xc3\xb1a ", b"gai\xf1a ", b"\0\x1a "]
TAGS = [b'<a href="%s">', b"<img alt='' SRC='%s'>"]
MARKDOWN = TAGS + [b"[a](%s)", b'![a](<%s> "A")']
rng = random.Random(1)


def write(path, contents):
    os.makedirs(os.path.dirname(path), exist_ok=True)
    with open(path, "wb") as file:
        file.write(contents)


def link(page, file):
    return quote(os.path.relpath(b"/eu/" + file, os.path.dirname(b"/eu/" + page))).encode()


def lead(page, written):
    return os.path.normpath(os.path.join(os.path.dirname(page), unquote_to_bytes(written)))


def make_trees():
    """Returns what each page should hold after the job, and then after the patch."""
    moves = []
    for page in range(PAGES):
        name = rng.choice(NAMES) + b"%d" % page + rng.choice([b".md", b".html"])
        old, new = rng.choice(FOLDERS) + name, rng.choice(FOLDERS) + name
        moves.append((old, new))
        write(b"old/" + old, b"page %d" % page)
        write(b"new/" + new, b"page %d" % page)

    moved, mended = {}, {}
    files = moves + [(b"../logo.png", b"../logo.png")] * (PAGES // 10)
    for old, new in moves[: PAGES * 9 // 10]:
        endings = rng.choice([[b"\n"], [b"\r\n"], [b"\r"], [b"\n", b"\r\n", b" "]])
        before = after = rng.choice([b"", b"\xef\xbb\xbf"])
        for left in reversed(range(LINKS)):
            old_file, new_file = rng.choice(files)
            form = rng.choice(WORDS) + rng.choice(MARKDOWN if old.endswith(b".md") else TAGS)
            form += rng.choice(endings if left else endings + [b""])
            suffix = rng.choice([b"", b"#\xf1", b"?a=1&amp;b#c"])
            written = link(old, old_file)
            wanted = written if lead(new, written) == new_file else link(new, new_file)
            before += form % (written + suffix)
            after += form % (wanted + suffix)
        write(b"eu/" + old, before)
        moved[b"eu/" + new], mended[b"eu/" + new] = before, after
    return moved, mended


def follow(command):
    # Run from inside, the translation's name isn't on the command line.
    arguments = [os.environ["PROGRAM"], command, "../old", "../new", "."]
    done = subprocess.run(arguments, cwd="eu", capture_output=True)
    assert done.returncode == 0 and not done.stderr, done
    return done.stdout


def expect_pages(expected):
    for path, contents in expected.items():
        with open(path, "rb") as file:
            found = file.read()
        assert found == contents, (path, found, contents)


moved, mended = make_trees()

# A link may come back in from outside, or name a symbolic link. That isn't a page, nor is a pipe.
for path in [b"old/odd/a.md", b"new/use/odd/a.md"]:
    write(path, b"the odd page")
write(b"eu/odd/.git/HEAD.md", b"[a](../../../logo.png)")
write(b"eu/odd/a.md", b"[a](../../eu/odd/link.md) [b](../odd/link.md) [c](../odd/.git)")
mended[b"eu/use/odd/a.md"] = b"[a](link.md) [b](../odd/link.md) [c](../odd/.git)"
write(b"eu/.index.md", b"[a](odd/link.md) [b](odd/.git)")
mended[b"eu/.index.md"] = b"[a](use/odd/link.md) [b](odd/.git)"
mended[b"eu/use/odd/.git/HEAD.md"] = b"[a](../../../logo.png)"
os.symlink("a.md", "eu/odd/link.md")
os.mkfifo("eu/odd/pipe.md")

patch = follow("links")
follow("apply")
expect_pages(moved)
assert follow("links") == patch

subprocess.run(["patch", "-p1"], cwd="eu", input=patch, check=True, stdout=subprocess.DEVNULL)
expect_pages(mended)
assert os.path.islink("eu/use/odd/link.md")
assert follow("links") == patch
