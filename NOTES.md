# Notes

## Open questions
- **What is a "clear majority"?** Taken to be more than half of the neighbors that still exist. A dropped page has no vote, so a glossary follows the one page that survives from its folder.
- **Is the translation rearranged in place, or copied?** In place, with a command that only shows the plan.
- **What about pages that were merged?** The spec names only split and dropped ones. The page that gave the most text follows the move, and the others are gathered for review.
- **Is a command the same one if the originals have changed since?** Taken to be, as long as AFTER is the same or BEFORE still has the old layout. An edited page that would repeat an earlier move counts as the old layout, even if the authors really did make that move twice, since a refusal is easier to mend than a second move.
- **Should the same AFTER count as followed, whatever BEFORE is?** It does. So if a reorganization was followed by hand and the authors then revert it, nothing moves until `.follow/` is removed. The alternative risks repeating a job when BEFORE has been edited.
- **If the authors archive a folder and also move it, which copy does the translation follow?** The archive, if it has the exact text or the longer match of paths. The alternative is to prefer the live copy, which the user would have to name.
- **Should a rewritten page be reviewed?** A new text in an old page's place is taken for that page, and the report doesn't mark the guess. So a page that was dropped and replaced under the same name keeps its old translation. The alternative would also gather every retaken screenshot.
- **Should operands that look wrong be refused?** They aren't. An empty AFTER sends every page to review, and a TRANSLATION with none of BEFORE's pages is moved as extras. There's no undo.
- **Does "most general" mean the shortest list of folder moves?** Taken to mean that each folder goes where most of it went. A list that's a line or two shorter sometimes exists, and would put the pages in the same places.

## Rules that must always hold
1. None of my translated files is changed, overwritten or lost, even if the program is killed or the power fails.
2. A page that was traced goes where its original went, whatever happened to the rest of its folder.
3. A file that only we have goes where most of its neighbors went. If they scattered with no clear majority, it's held for a person to place.
4. A page that was split or dropped is gathered for review.
5. Looking at the plan changes nothing, and the original is never changed.
6. Running my last command again finishes an interrupted job, and never moves anything twice.

## Other rules
Tracing
- Contents outrank names. An edited page is recognized if one new file has half of its three-word phrases. Phrases that several old pages shared, such as a footer, count for less. A file with a NUL byte only matches exactly.
- A page is split if a fifth of its text left for other pages, even if its path is still in use. If no page has half of it, the one with the most counts as another page unless it stands where the folder went, or at the old path. One-page editions, in either version, are left out when looking for a split. Any other old page that also holds the text doesn't hide a split as long as some page has half of it.
- A file that's unchanged in its place stays, however many copies were made of it, unless it had an identical twin before. One that was edited there, and also copied, goes with its folder, and counts towards the folder's staying.
- Identical files are told apart by their folders' moves, and then by how their paths end. An empty file is only matched by its path.
- A file of which less than a fifth is found in new or edited files counts as rewritten if an unexplained new file stands where its folder went, or at its old path. Otherwise it was dropped.
- In a merge of equals, only a page that kept its place follows.

Extras
- An extra's neighbors are the old original's files in the nearest folder above it that the old original has. If none of those survives, each subfolder counts as one neighbor, but at the top the extra stays unless the whole tree moved.
- A neighbor that was split across folders counts against every folder.
- If all its neighbors were dropped, an extra is held, unless their folder lives on with new files.
- Hidden extras at the top, such as `.gitignore`, stay there.
- A file that's already at a path that only the new original has stays, and so do the extras in a new folder around it.
- An extra gives way to a page, and isn't carried onto a path of the new original. Of extras that want the same place, only one that's already there gets it.

The report
- A folder move is printed only if some page of the original went to the folder that it names, even under a new name, and the moves further up don't already say so.
- A page with no single match names two of its candidates. Identical pages that were split or merged name at most ten files each.

The disk
- Symbolic links are moved and never followed. Pipes and empty folders are carried like files, and a folder that the moves leave empty is removed.
- `.git`, `.hg` and `.svn` are ignored in the original, and are each one extra in the translation. `_review` and `.follow` are ignored at the top of every tree.
- A new folder gets the owner, where the user may set it, and the mode of the folder that it stands for, with full access for its owner. ACLs and attributes of folders aren't copied. A folder that already exists keeps its own. `.follow` and `_review` stand for the top, but the journal and the reports get the user's usual mode.
- Nothing moves if the translation and an original are inside one another, or if a folder that has to change is read-only or on another disk.
- A second run waits for the first.
- While a job is unfinished, both commands use its saved plan and say so, whichever originals they're given. A file that someone has removed meanwhile is reported and skipped. One that's in the way stops the job until a person moves it.
- After a job, the same AFTER moves nothing, and counts as already followed. But if BEFORE isn't that job's, and the translation has a file at a path where BEFORE has one and AFTER doesn't, both commands fail and name the first in byte order as left behind. An older journal may lack that job's BEFORE, so with one, a command that only drops pages passes for the last command.
- A job counts even if it only moves or drops pages that aren't translated. Until one has moved or dropped something, in the original or the translation, no `.follow/` is made.
- With any other AFTER, a BEFORE that the translation no longer mirrors is refused. That's the BEFORE of the last job that moved or dropped anything, or one in which a page that any job moved, split, merged or dropped is still at its old path. If the file there has been edited, it's taken for that page only if it would go the same way again, and for a dropped page, only if the last AFTER has a file at that path. The last AFTER is always accepted as BEFORE.
- A stray file that only BEFORE had counts as a dropped page, so a later BEFORE with the very same file is refused.
- A dropped page causes no refusal once a version that has it again, unchanged and at its old path, has been followed. Older journals don't know of earlier drops.
