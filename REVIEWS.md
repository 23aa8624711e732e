# Reviews

## 2027-01-08, at 3807ef6

### What was tried
All on the built program and a real disk.
- Real manuals (npm, Node, Valgrind, libxslt and the Rust books), shuffled, edited and thinned out, and Rust's documentation from 1.95 to a 1.97 nightly. Planning its 52,000 files took 29 s and 4.7 GB.
- Splits, merges, swaps, copies, twins, archives, redirect stubs, and the same pages in two formats.
- `--put` with wrong values, in each position, and with a TO that's taken, reserved, a vacated folder, below FROM or 5,000 bytes long.
- A journal cut short, `_review` and `.follow` as files and as links, and a translation reached through a link.
- 1,500 moving pages and a ring of 1,500 `--put`s, killed 45 times (8 of them left files waiting) and finished by three runs at once. Every file arrived, and the patch never changed.
- 12,000 links in 253 real Markdown pages, patched and then rendered by a CommonMark reader. None was missed.

No file was ever lost or changed. Not tried: a user other than root, a second disk, FAT, or a real power cut.

### Bugs, worst first

**1. Pages made from one template are sent to each other's paths, though nothing moved.** Here the authors only shift the line numbers in each page's link to the source:

```sh
mkdir -p old/api new/api eu/api
page() { printf '# %s\nThis command is part of the standard set, and takes the usual options.\n[Source](../cli.c#L%s-L%s) on the web.\n' $1 $2 $(($2 + 9)); }
n=0
for name in add cat cp cut df du ls mv rm tar; do
  n=$((n + 10))
  page $name $n > old/api/$name.md
  page $name $((n + 10)) > new/api/$name.md
  echo "$name, euskaraz" > eu/api/$name.md
done
follow apply old new eu
```

- Right: all ten stay. Each is still at its old path, with its title and its prose.
- Seen: nine take their neighbor's name, so `eu/api/cp.md` holds the translation of `cut`, and `add.md` is "dropped from the original". It exits with 0. The nine are listed as ordinary exceptions, and not as guesses.
- It happens on real input. With Rust 1.95's `share/doc/rust/html` as BEFORE and as the translation, and the nightly of 2026-05-19 as AFTER, 130 pages whose paths still exist are sent to other pages' paths. For example, `core/arch/aarch64/fn.vld1_s16.html` goes to `fn.svqabs_s64_z.html`, another function's page, which now has its line numbers.
- README.md warns that nearly identical pages can mislead. But no owner would want a page that's barely edited, and in its place, to lose to one with another title.

**2. If a page absorbs a small one and is also copied, the small one's translation takes its place.**

```sh
mkdir -p old/guide new/guide new/legacy eu/guide
seq 100 500 > old/guide/install.md
seq 900 920 > old/guide/proxy.md
cat old/guide/install.md old/guide/proxy.md > new/guide/install.md
cp old/guide/install.md new/legacy/install.md
echo 'A quick tour' | tee old/guide/tour.md > new/guide/tour.md
for page in install proxy tour; do echo "$page, euskaraz" > eu/guide/$page.md; done
follow apply old new eu
```

- Right: `install.md` stays, and `proxy.md` is held as merged, as happens without `legacy/`. NOTES.md says that of merged pages "the one that gave the most text follows", and that one "edited there, and also copied, goes with its folder".
- Seen: `guide/install.md -> legacy/install.md` and `guide/proxy.md -> guide/install.md`, with nothing for review. The installation page now holds only the proxy's translation, which gave 5% of its text.
- If the copy was there all along (add `mkdir old/legacy; cp old/guide/install.md old/legacy` before `apply`), `proxy.md` takes the place too, and `guide/install.md` is held as "merged into guide/install.md".

**3. After an unclosed fence in a list item, the rest of a page's links are missed.** In README.md's example, give `eu/guide/start.md` this text:

````text
- item
  ```
  code
- [f](faq.md)

[f](faq.md)
````

- Right: both links become `../help/faq.md`. In CommonMark the block ends with its item, and both are shown as links. Neither README.md nor NOTES.md lists this among the differences.
- Seen: neither is mended, counted or listed, so both break without a warning.

**4. `--put` moves a repository's `.git` if it's a file,** as in a worktree or a submodule. Make `eu` by `git worktree add`, and run `follow apply old new eu --put .git=x`.

- Right: exit 1 with "is not an extra". NOTES.md says that FROM may not be a repository.
- Seen: exit 0, and `.git` is renamed to `x`, so `eu` is no longer a checkout. It takes an unlikely command.

### For the owner to decide
Each of these follows from a rule or a gap that README.md or NOTES.md gives. Each was tried, exits with 0, and could hurt.
- **Versions side by side.** The authors drop `v1/`, keep `v2/`, and add `v3/` as an edited copy of `v2/`. The plan is `v1/ -> v3/`, so the oldest translation passes for the newest, and nothing is held.
- **An archive of the old manual.** If `g/` is copied to `archive/g/` and then reorganized, its pages that were split, merged, dropped, rewritten or renamed all go to the archive. None is gathered for review, and the renamed page is left untranslated.
- **A `--put` that's held.** `--put guide/g.md=ref/glossary.md` holds the file if AFTER has that path, even with nothing translated there. `apply` goes on, and then a corrected `--put` does nothing, so the links have to be mended by hand after all. Should the job be refused instead?
- **Extras at the top.** If the original's only top-level file moves, as in `index.md -> start/index.md`, our `README.md`, `Makefile` and whole `irudiak/` folder go into `start/`, though every folder of the original stayed.
- **A merge into new text.** A 30-word page is pasted into `big.md`, whose own 400 words are rewritten. The small page's translation becomes `big.md`, not marked as a guess, and the real one is held as dropped.
- **Twins that didn't move.** `a/logo.png` and `b/logo.png` are identical and unchanged, while the pages of `a/` go to `b/`, and those of `b/` to `c/`. The two translated logos are swapped.
- **An extra at a path that AFTER takes.** Our own `g/glossary.md` stays if the authors move their untranslated `terms.md` there. It then passes for that page's translation, and links to `terms.md` are pointed at it.
- **Links that break without a word.** A relative symbolic link that's carried to another depth dangles. Links to `guide/`, `guide/start` and `guide/start.html` are neither mended nor listed when `guide/start.md` and its folder move.

## 2027-01-08, second review, at 6928e49

The code is the same as in the review above, so its four bugs are still open, and aren't repeated here.

### What was tried
All on the built program.
- Two kinds of change to one page, such as a split and a merge, and edits that make one page identical to another.
- 4,000 random small trees with awkward names (not UTF-8, newlines, `%41`, an inner `_review`, `.follow` or `.git`), empty folders and `--put`s. `plan` matched `apply`, a repeat moved nothing, and all 8,651 links led to their files after the real `patch`.
- Markdown written to trip the reader. The misses below were confirmed by rendering them with a CommonMark reader.
- Hard links, a path of over 4,000 bytes, 3,000 folders with only 64 open files, and a translation whose subfolder was followed separately.
- Read-only and unreadable files and folders, as root without its capabilities. Errors injected by `strace` into renames, syncs, new folders, owners and modes. The next run finished the job.
- A page split in 40,000, the same merged into one, 40,000 identical pages, and 800,000 links in two pages. Each took under 4 s. A 247 MB text file in both originals took 7 s and 1.9 GB.

No file was ever lost or changed. Still not tried: another user, a second disk, FAT, or a real power cut.

### Bugs, worst first

**1. A page that's edited to match another page is swapped with it, or is called dropped.** That's what a release does to a manual with `stable/` and `dev/`. Here `stable` catches up with `dev`, which gains a few lines:

```sh
mkdir -p {old,new,eu}/{stable,dev}
seq 100 500 > old/stable/install.md
seq 100 505 | tee old/dev/install.md > new/stable/install.md
seq 100 510 > new/dev/install.md
for v in stable dev; do echo "$v, euskaraz" > eu/$v/install.md; done
follow apply old new eu
```

- Right: both stay. Each is at its old path with all of its text. NOTES.md says that an edited page is recognized if one new file has half of its phrases, and that one "edited there, and also copied, goes with its folder, and counts towards the folder's staying".
- Seen: `dev/ -> stable/` and `stable/ -> dev/`, with exit 0 and nothing held or marked as a guess. The older translation now passes for the newest. Extras change sides too.
- If `dev` is unchanged (add `cp old/dev/install.md new/dev` before `apply`), `stable/install.md` is taken out of the translation as "dropped from the original". It's still there, and has only gained five lines.
- It happens on real input. Put Rust 1.95's Reference in `old/stable`, and the nightly's in `old/dev`, `new/stable` and `new/dev`. Then 123 files whose paths still exist are "dropped", where `stable/` has 126 HTML pages in all. Add a comment to each page of `new/dev`, and the two folders are swapped instead.

**2. If a page absorbs a small one and is also split or shortened, the small one's translation takes its place.** Unlike bug 2 above, this needs no copy or twin.

```sh
mkdir -p {old,new,eu}/guide
seq 100 499 > old/guide/install.md
seq 900 920 > old/guide/proxy.md
{ seq 100 399; seq 900 920; } > new/guide/install.md
seq 400 499 > new/guide/upgrade.md
for page in install proxy; do echo "$page, euskaraz" > eu/guide/$page.md; done
follow apply old new eu
```

- Right: `install.md` is held as split, and `proxy.md` as merged. NOTES.md says that of merged pages "the one that gave the most text follows, and the others are gathered for review". `proxy.md` gave 21 words, and `install.md` gave 300.
- Seen: `guide/proxy.md -> guide/install.md`, as an ordinary exception, with exit 0. The installation page now holds only the proxy's translation. With real prose from the Rust Reference, `type-aliases.html` became `functions.html` in the same way.
- It needs no split. Leave out `upgrade.md`, and change `399` to `280`. Then `proxy.md` takes the place again, and `install.md` is held because "part of it went to guide/install.md". It should stay, as it does if the proxy's text isn't added.

**3. A link is missed if its text wraps before an ordinal number.** Basque writes "chapter 3" as "3. kapitulua", so any wrapped page may have one. In README.md's example, give `eu/guide/start.md` this text:

```text
Ikus [eskuliburuaren
3. kapitulua](faq.md).
```

- Right: the target becomes `../help/faq.md`, as it does if the second line begins with a word. In CommonMark this is a link, since only a list that starts at 1 can interrupt a paragraph. Neither README.md nor NOTES.md lists the difference.
- Seen: it's not mended, counted or listed, so it breaks without a warning.
- The same goes for these three pages, as `printf` writes them. In the first two, all the rest of the page is skipped.

````text
<!--\n```\n-->\n\n[f](faq.md)\n
<pre>\n~~~~~~\n</pre>\n\n[f](faq.md)\n
> <img alt="x"\n>   src="faq.md">\n
````

**4. A read-only repository stops the job halfway.** In README.md's example, run `mkdir -p eu/guide/theme/.git; chmod 555 eu/guide/theme/.git`, and then `apply` without root's powers (here, by `setpriv --bounding-set=-all`).

- Right: it's refused at the start, as it is for a read-only `guide/`. NOTES.md says that nothing moves "if a folder that has to change is read-only".
- Seen: `plan` succeeds. `apply` exits with 1 and "access is denied", leaving four files in `_review/1/moving/`. After a `chmod`, another run does finish it.

**5. A finished swap by `--put` is undone by the same command, once AFTER has gained a stray file.** Make `new` a copy of `old`, and give `eu` two extras, `a` and `b`. Run `follow apply old new eu --put a=b --put b=a`, then `touch new/stray`, and then the same command.

- Right: nothing moves. README.md says that "the same command moves nothing, even if the originals have gained stray files or edits".
- Seen: the two are swapped back, with exit 0. It takes an unlikely job, in which no page moves.

### For the owner to decide
Each of these follows from a rule or a gap that README.md or NOTES.md gives. Each was tried, and could hurt.
- **The patch is out of reach once AFTER changes.** After `apply`, fix one typo in AFTER, as a `git pull` might. `links` is then refused, and says to use the last AFTER as BEFORE. Doing so prints an empty patch, with exit 0, though no link has been mended.
- **The report can't always be seen again.** It's saved as `report.txt` only if a file is held. Otherwise, if `apply`'s output is lost (here, to a full disk), `plan` and `apply` only say "already followed". Then nobody sees "Matched by name only" or "Links that need a person".
- **Placeholder pages.** `net.md` says "This page is not written yet." The authors write it, and add `print.md` with that same sentence. Our `net.md` becomes `print.md`, and isn't marked as a guess.
- **An empty `.gitkeep` can join two chapters.** `fax/` is dropped and an unrelated `cloud/` is added, each with `img/.gitkeep`. The plan is `fax/ -> cloud/`, our fax screenshots are carried there, and nothing is held. Only `index.md` is listed as a guess.
- **The patch can break a link that works.** Our `img` is a symbolic link to a folder of screenshots, and the authors rename their `img/` to `assets/`. Our link stays at `img`, but `../img/a.png` is changed to `../assets/a.png`, which we don't have. README.md says that such targets are missed, not changed.
- **Links to the original.** A page links to its source, `../../en/guide/faq.md`, where `en` is AFTER. That page has moved, and the link is neither mended nor listed.
- **One private folder closes a public one.** If `drafts/` (mode 700) and `guide/` (755) both go to a new `use/`, it gets 700, so a web server could no longer read the guide. The report doesn't say so.
- **The journal shows lines of private pages.** It holds each line that the patch mends, and has mode 644 even if the page has 600.
- **A subfolder, and then the whole.** After `apply old/g new/g eu/g`, the command `apply old new eu` takes no notice of the inner journal. Two pages that had swapped names are swapped back, with exit 0.
