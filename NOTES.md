# Notes

## Open questions
- **What is a "clear majority"?** Taken to be more than half of the neighbors that still exist. A dropped page has no vote, so a glossary follows the one page that survives from its folder.
- **Is the translation rearranged in place, or copied?** In place, with a command that only shows the plan.
- **What about pages that were merged?** The spec names only split and dropped ones. The page that gave the most text follows the move, and the others are gathered for review.

## Rules that must always hold
1. None of my translated files is changed, overwritten or lost, even if the program is killed or the power fails.
2. A page that was traced goes where its original went, whatever happened to the rest of its folder.
3. A file that only we have goes where most of its neighbors went. If they scattered with no clear majority, it's held for a person to place.
4. A page that was split or dropped is gathered for review.
5. Looking at the plan changes nothing, and the original is never changed.
6. Running the same command again finishes an interrupted job, and never moves anything twice.
