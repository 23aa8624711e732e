#!/bin/sh
# Tries the built program on a real disk, with the kinds of entry that Linux allows.
set -eu
umask 022

odd_name=$(printf 'gai\361a\n\033[31m.txt')  # Latin-1, a newline and a terminal's escape code
mkdir -p old/guide new/use eu/guide/pribatua eu/guide/hutsik eu/.git outside
echo 'How to get started with the program' > old/guide/start.md
cp old/guide/start.md new/use/
ln -s start.md old/guide/first.md
ln -s start.md new/use/begin.md
mkfifo old/guide/pipe eu/guide/hodia

echo 'Nola hasi' > eu/guide/start.md
echo 'bitxia' > "eu/guide/$odd_name"
echo 'sekretua' > eu/guide/pribatua/oharrak
echo 'ref' > eu/.git/HEAD
echo 'kanpoan' > outside/file
ln -s start.md eu/guide/first.md
ln -s ../../outside eu/guide/kanpora
ln -s ../outside eu/use  # A link that's in the way mustn't lead the pages out of the tree.
chmod 700 eu/guide/pribatua
chmod 2775 eu/guide
chmod 2775 eu
chmod 400 eu/guide/start.md
identity=$(stat -c '%i %a %y' eu/guide/start.md)

"$PROGRAM" plan old new eu > planned
"$PROGRAM" apply old/ "$PWD/new" eu/ > applied
cmp planned applied
cmp planned eu/_review/1/report.txt
grep -qxF '  guide/ -> use/' planned
test "$(grep -c "$(printf '\033')" planned)" = 0

test "$(stat -c '%i %a %y' eu/use/start.md)" = "$identity"
test "$(cat "eu/use/$odd_name")" = bitxia
test "$(readlink eu/use/begin.md)" = start.md
test "$(readlink eu/use/kanpora)" = ../../outside
test "$(readlink eu/_review/1/unplaced/use)" = ../outside
test "$(ls outside)" = file
test "$(stat -c %a eu/use)" = 2775
test "$(stat -c %a eu/use/pribatua)" = 700
test "$(stat -c %a eu/.follow)" = 2775
test -p eu/use/hodia
test -d eu/use/hutsik
test -f eu/.git/HEAD
test ! -e eu/guide

cd eu
"$PROGRAM" apply ../old ../new . | grep -q 'already followed'
