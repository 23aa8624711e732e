#!/bin/sh
# Tries --put on a real disk, with odd entries and with the longest names that it allows.
set -eu

odd_name=$(printf 'gai\361a\n.txt')  # Latin-1 and a newline
longest=$(printf "%0$(getconf NAME_MAX .)d" 0)
mkdir -p old/guide new/use eu/guide outside
echo 'How to get started with the program' | tee old/guide/start.md > new/use/start.md
echo '[Gaia](gai%F1a%0A.txt)' > eu/guide/start.md
echo 'bitxia' > "eu/guide/$odd_name"
echo 'luzea' > eu/guide/luzea
echo 'barruan' > eu/guide/barruan
mkfifo eu/guide/hodia
ln -s start.md eu/guide/lotura
ln -s ../outside eu/.kanpora

# A name that the disk can't hold would stop the job halfway, and for good.
for to in "${longest}0" "berria/${longest}0/luzea"; do
  for command in plan apply links; do
    status=0
    "$PROGRAM" $command old new eu --put "guide/luzea=$to" 2> refusal || status=$?
    test $status = 1
    grep -qF "$to" refusal
    test -f eu/guide/luzea
    test ! -e eu/.follow
  done
done

"$PROGRAM" apply old new eu --put "guide/$odd_name=gaiak/$odd_name" --put guide/hodia=hodia \
  --put "guide/luzea=$longest/$longest" --put guide/lotura=use/hasi.md \
  --put guide/barruan=.kanpora/barruan > applied
test "$(cat "eu/gaiak/$odd_name")" = bitxia
test "$(cat "eu/$longest/$longest")" = luzea
test -p eu/hodia
test "$(readlink eu/use/hasi.md)" = start.md
test ! -e eu/guide

# A link on the way to TO mustn't lead the extra out of the tree.
test "$(cat eu/_review/1/unplaced/guide/barruan)" = barruan
test -z "$(ls -A outside)"

"$PROGRAM" links old new eu | (cd eu && patch -s -p1)
test "$(cat eu/use/start.md)" = '[Gaia](../gaiak/gai%F1a%0A.txt)'
