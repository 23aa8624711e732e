# Notes

## Open questions
None.

## Rules that must always hold
1. None of my translated files is changed, overwritten or lost, even if the program is killed or the power fails.
2. The original is never changed. `plan`, `links` and a refused command change nothing at all, not even the record of what was followed.
3. A page that was traced goes where its original went, whatever happened to the rest of its folder.
4. A file that only we have is never carried anywhere but the path that I gave with `--put`, or if I gave none, where most of its neighbors went. If they scattered with no clear majority, it's held for a person to place.
5. A page that's found to have been split or dropped is gathered for review.
6. A page that follows on its name alone is always listed.
7. A page that's still recognized at its own path, and has no exact copy elsewhere in AFTER, is never replaced by the translation of another page that's still recognized at its own.
8. If a path has the same title in both versions, no other page in either has that title, and the old and new file each have three quarters of the other's phrases, the page stays or is held as split. No other translation takes its path.
9. A page never leaves its own place for a merged page that took more text from another.
10. Running my last command again finishes an interrupted job. Otherwise, if the originals are as they were, it succeeds and moves nothing. If they've gained stray files or edits it may be refused, and still moves nothing, but for the swap by `--put` in README.md's limits.
11. Every link that CommonMark shows is found, unless README.md lists its form as missed. Links never change where a file goes.
12. With the patch used, each mended link leads to the file that it led to before, and no other byte of any page differs.
13. A job's patch is the same before, during and after the job, as long as AFTER hasn't changed.

## Other rules
Tracing
- Apart from rules 7 and 8, contents outrank names. An edited page is recognized if one new file has half of its three-word phrases. Phrases that several old pages shared, such as a footer, count for less. A file with a NUL byte only matches exactly.
- A page is split if a fifth of its text left for other pages, even if its path is still in use. If no page has half of it, the one with the most counts as another page unless it stands where the folder went, or at the old path. Another old page that also holds the text doesn't hide a split as long as some page has half of it.
- One-page editions, in either version, are left out when looking for a split, and only then. A file is taken for one if it has more than half of its version's text, including other pages', and shorter files have four fifths of what it has of the page.
- A file that's unchanged in its place stays, however many copies were made of it, unless it had an identical twin before. One that was edited there, and also copied, goes with its folder, and counts towards the folder's staying.
- For rule 7, a page is recognized at its own path by the same half of its phrases, however short it is, and even if the file there is now a copy of another page. An exact copy at a path that the rule protects doesn't count, so three versions that each catch up with the next all stay. An exact swap, or a release made by renaming folders, is still followed. A protected page that's neither traced elsewhere nor split stays, if no other page takes its path. One that catches up with a page that was split earlier is split too.
- For rule 8, a title is the rest of the first line that begins with `# ` in `.md`, or the text of the first `<title>` in `.html`. Its spacing doesn't count, and HTML's `&amp;` and the like are decoded. A blank title is none, and a page needs at least one phrase. Such a page isn't listed as matched by name only. A page whose text only went to such a page is held as merged into it.
- Identical files are told apart by their folders' moves, and then by how their paths end. An empty file is only matched by its path.
- A file of which less than a fifth is found in new or edited files counts as rewritten if an unexplained new file stands where its folder went, or at its old path. Smaller pages that the file took in don't explain it. Otherwise it was dropped.
- Of merged pages, the one that gave the most text follows, and the others are gathered for review. In a merge of equals, only a page that kept its place follows.
- The page that gave the most may itself have been split, shortened, copied or left unchanged. A smaller page is then held as merged, unless the merged page is at its old path, or is where its folder went and the larger page doesn't stand there. Two lookalikes aren't a merge: a fifth of what the larger gave has to be text that the smaller never had. A page that wasn't at that path, such as a one-page edition, doesn't count if shorter files had most of what it gave.
- If a folder is archived and also moved, the translation follows the archive, if that has the exact text or the longer match of paths.

Extras
- A clear majority is more than half of the neighbors that still exist. A dropped page has no vote, so a glossary follows the one page that survives from its folder.
- An extra's neighbors are the old original's files in the nearest folder above it that the old original has. If none of those survives, each subfolder counts as one neighbor, but at the top the extra stays unless the whole tree moved.
- A neighbor that was split across folders counts against every folder.
- If all its neighbors were dropped, an extra is held, unless their folder lives on with new files.
- Hidden extras at the top, such as `.gitignore`, stay there.
- A file that's already at a path that only the new original has stays, and so do the extras in a new folder around it.
- An extra gives way to a page, and isn't carried onto a path of the new original. Of extras that want the same place, only one that's already there gets it.

`--put`
- It also moves an extra that would have stayed, such as a hidden one at the top. The extras that stay because of that one still do.
- FROM may be a symbolic link or a pipe, but not an empty folder, a repository's folder or anything in one, or a file in `_review`.
- `./` and doubled slashes are ignored in FROM and TO. A TO that has a `..` anywhere, or ends in `/.`, is a wrong command line.
- If TO clashes with `_review` or `.follow`, the file is held as for any taken place, and the rest of the job goes on. A `--put` doesn't outrank an extra that's carried to the same place: both are held.
- Once the job is finished, the command succeeds without looking for FROM.
- It holds for one job. In the next, the file is an extra like any other.

The report
- Each folder goes where most of it went, even if a list of moves that's a line or two shorter exists.
- Each translated file whose original counts as rewritten is listed under "Matched by name only:", just after the exceptions, as `old -> new` or `path stays`. It may be an exception too, and is counted like any other page. An original that was empty and still is isn't listed.
- A folder move is printed only if some page of the original went to the folder that it names, even under a new name, and the moves further up don't already say so.
- A page with no single match names two of its candidates. Identical pages that were split or merged name at most ten files each.

Links
- A file's old name makes it a page, since its contents aren't converted. So `a.md` is read as Markdown even if it becomes `a.rst`, and `a.txt` isn't read even if it becomes `a.md`.
- `href` and `src` count in any case, but only as whole names inside a tag. Tags in comments and scripts count too.
- Some links are found that CommonMark doesn't show. Indented code is read as Markdown, so a fenced block in it is skipped. A block of HTML is read both for its tags and as one paragraph. A line that begins with `|` is also read by itself, as a table's row. A definition may follow a line of text. A line that begins with `3.` and lacks its quote's `>` or its item's indent starts a list, as in most readers, so a link can't wrap there.
- A target is read as its page would show it, so `&amp;` and Markdown's `\_` stand for one character. A `%` that begins no escape stands for itself. The `<` and `>` around a target aren't part of it.
- A target that names a symbolic link follows it as it would any file.
- A target that climbs out of the translation and comes back in, by the folder's real name, names a file of the translation. A place outside needn't exist, and may be a folder, which keeps its last slash.
- A link into `_review` or `.follow` counts as leading nowhere, even if an earlier job left a file there.
- Lines are numbered as `patch` does, by their line feeds.
- A page that couldn't be read when the job began stays out of its patch, and `links` repeats the warning.
- In the patch, a name with a space, a quote, a backslash, a control character or bytes that aren't UTF-8 is quoted as in C.
- Even a later job that moves nothing replaces the saved patch.

The disk
- Symbolic links are moved and never followed. Pipes and empty folders are carried like files, and a folder that the moves leave empty is removed.
- `.git`, `.hg` and `.svn` are ignored in the original, and are each one extra in the translation. `_review` and `.follow` are ignored at the top of every tree.
- A new folder gets the owner, where the user may set it, and the mode of the folder that it stands for, with full access for its owner. If it stands for several, it gets the first one's owner, and only the permissions that they all give. ACLs and attributes of folders aren't copied. A folder that already exists keeps its own. `.follow` and `_review` stand for the top, but the journal and the reports get the user's usual mode.
- Nothing moves if the translation and an original are inside one another, if a folder that gains or loses a name is read-only or on another disk, or if a name in a TO is too long for the disk.
- A second run waits for the first.
- While a job is unfinished, all commands use its saved plan and say so, whichever originals they're given. A file that someone has removed meanwhile is reported and skipped. One that's in the way stops the job until a person moves it.
- After a job, the same AFTER moves nothing, and counts as already followed. But if BEFORE isn't that job's, and the translation has a file at a path where BEFORE has one and AFTER doesn't, all commands fail and name the first in byte order as left behind. An older journal may lack that job's BEFORE, so with one, a command that only drops pages passes for the last command.
- If a reorganization was followed by hand and the authors then revert it, nothing moves until `.follow/` is removed.
- A job counts even if it only moves or drops pages that aren't translated. Until one has moved or dropped something, in the original or the translation, no `.follow/` is made.
- With any other AFTER, a BEFORE that the translation no longer mirrors is refused. That's the BEFORE of the last job that moved or dropped anything, or one in which a page that any job moved, split, merged or dropped is still at its old path. If the file there has been edited, it's taken for that page only if it would go the same way again, even if the authors really did make that move twice. An edited page that would be dropped again only counts if the last AFTER has a file at its path. The last AFTER is always accepted as BEFORE.
- A stray file that only BEFORE had counts as a dropped page, so a later BEFORE with the very same file is refused.
- A dropped page causes no refusal once a version that has it again, unchanged and at its old path, has been followed. If it comes back edited or at another path, that version is accepted as BEFORE, but the one from before the drop stays refused. Older journals don't know of earlier drops.
- After all other checks, a new job is refused if no file of BEFORE is found in AFTER by its contents, whether kept, moved, edited, split or merged. Empty files and rewrites don't count, so an empty BEFORE is refused too.
- Last, it's refused if the translation isn't empty, and has no file or folder at a path that either original has. `_review` and hidden names at the top count for neither.
