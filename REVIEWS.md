# Reviews

## 2027-01-08, at 3807ef6

### What was tried
All on the built program and a real disk.
- Real manuals (npm, Node, Valgrind, libxslt and the Rust books), shuffled, edited and thinned out, and Rust's documentation from 1.95 to a 1.97 nightly. Planning its 52,000 files took 29 s and 4.7 GB.
- Splits, merges, swaps, copies, twins, archives, redirect stubs, and the same pages in two formats.
- `--put` with wrong values, in each position, and with a TO that's taken, reserved, a vacated folder, below FROM or 5,000 bytes long.
- A journal cut short, `_review` and `.follow` as files and as links, and a translation reached through a link.
- 1,500 moving pages and a ring of 1,500 `--put`s, killed 45 times (8 of them left files waiting) and finished by three runs at once. Every file arrived, and the patch never changed.
- 12,000 links in 253 real Markdown pages, patched and then rendered by a CommonMark reader. None was missed.

No file was ever lost or changed. Not tried: a user other than root, a second disk, FAT, or a real power cut.

### Bugs, worst first

**1. Pages made from one template are sent to each other's paths, though nothing moved.** Here the authors only shift the line numbers in each page's link to the source:

```sh
mkdir -p old/api new/api eu/api
page() { printf '# %s\nThis command is part of the standard set, and takes the usual options.\n[Source](../cli.c#L%s-L%s) on the web.\n' $1 $2 $(($2 + 9)); }
n=0
for name in add cat cp cut df du ls mv rm tar; do
  n=$((n + 10))
  page $name $n > old/api/$name.md
  page $name $((n + 10)) > new/api/$name.md
  echo "$name, euskaraz" > eu/api/$name.md
done
follow apply old new eu
```

- Right: all ten stay. Each is still at its old path, with its title and its prose.
- Seen: nine take their neighbor's name, so `eu/api/cp.md` holds the translation of `cut`, and `add.md` is "dropped from the original". It exits with 0. The nine are listed as ordinary exceptions, and not as guesses.
- It happens on real input. With Rust 1.95's `share/doc/rust/html` as BEFORE and as the translation, and the nightly of 2026-05-19 as AFTER, 130 pages whose paths still exist are sent to other pages' paths. For example, `core/arch/aarch64/fn.vld1_s16.html` goes to `fn.svqabs_s64_z.html`, another function's page, which now has its line numbers.
- README.md warns that nearly identical pages can mislead. But no owner would want a page that's barely edited, and in its place, to lose to one with another title.

**2. If a page absorbs a small one and is also copied, the small one's translation takes its place.**

```sh
mkdir -p old/guide new/guide new/legacy eu/guide
seq 100 500 > old/guide/install.md
seq 900 920 > old/guide/proxy.md
cat old/guide/install.md old/guide/proxy.md > new/guide/install.md
cp old/guide/install.md new/legacy/install.md
echo 'A quick tour' | tee old/guide/tour.md > new/guide/tour.md
for page in install proxy tour; do echo "$page, euskaraz" > eu/guide/$page.md; done
follow apply old new eu
```

- Right: `install.md` stays, and `proxy.md` is held as merged, as happens without `legacy/`. NOTES.md says that of merged pages "the one that gave the most text follows", and that one "edited there, and also copied, goes with its folder".
- Seen: `guide/install.md -> legacy/install.md` and `guide/proxy.md -> guide/install.md`, with nothing for review. The installation page now holds only the proxy's translation, which gave 5% of its text.
- If the copy was there all along (add `mkdir old/legacy; cp old/guide/install.md old/legacy` before `apply`), `proxy.md` takes the place too, and `guide/install.md` is held as "merged into guide/install.md".

**3. After an unclosed fence in a list item, the rest of a page's links are missed.** In README.md's example, give `eu/guide/start.md` this text:

````text
- item
  ```
  code
- [f](faq.md)

[f](faq.md)
````

- Right: both links become `../help/faq.md`. In CommonMark the block ends with its item, and both are shown as links. Neither README.md nor NOTES.md lists this among the differences.
- Seen: neither is mended, counted or listed, so both break without a warning.

**4. `--put` moves a repository's `.git` if it's a file,** as in a worktree or a submodule. Make `eu` by `git worktree add`, and run `follow apply old new eu --put .git=x`.

- Right: exit 1 with "is not an extra". NOTES.md says that FROM may not be a repository.
- Seen: exit 0, and `.git` is renamed to `x`, so `eu` is no longer a checkout. It takes an unlikely command.

### For the owner to decide
Each of these follows from a rule or a gap that README.md or NOTES.md gives. Each was tried, exits with 0, and could hurt.
- **Versions side by side.** The authors drop `v1/`, keep `v2/`, and add `v3/` as an edited copy of `v2/`. The plan is `v1/ -> v3/`, so the oldest translation passes for the newest, and nothing is held.
- **An archive of the old manual.** If `g/` is copied to `archive/g/` and then reorganized, its pages that were split, merged, dropped, rewritten or renamed all go to the archive. None is gathered for review, and the renamed page is left untranslated.
- **A `--put` that's held.** `--put guide/g.md=ref/glossary.md` holds the file if AFTER has that path, even with nothing translated there. `apply` goes on, and then a corrected `--put` does nothing, so the links have to be mended by hand after all. Should the job be refused instead?
- **Extras at the top.** If the original's only top-level file moves, as in `index.md -> start/index.md`, our `README.md`, `Makefile` and whole `irudiak/` folder go into `start/`, though every folder of the original stayed.
- **A merge into new text.** A 30-word page is pasted into `big.md`, whose own 400 words are rewritten. The small page's translation becomes `big.md`, not marked as a guess, and the real one is held as dropped.
- **Twins that didn't move.** `a/logo.png` and `b/logo.png` are identical and unchanged, while the pages of `a/` go to `b/`, and those of `b/` to `c/`. The two translated logos are swapped.
- **An extra at a path that AFTER takes.** Our own `g/glossary.md` stays if the authors move their untranslated `terms.md` there. It then passes for that page's translation, and links to `terms.md` are pointed at it.
- **Links that break without a word.** A relative symbolic link that's carried to another depth dangles. Links to `guide/`, `guide/start` and `guide/start.html` are neither mended nor listed when `guide/start.md` and its folder move.
