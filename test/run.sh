#!/bin/sh
# Tries the built program on a real disk. It runs in an empty folder.
set -eu

mkdir -p old/guide new/use eu/guide
echo 'How to get started with the program' > old/guide/start.md
cp old/guide/start.md new/use/
echo 'Nola hasi' > eu/guide/start.md

"$PROGRAM" plan old new eu > planned
grep -qxF '  guide/ -> use/' planned
