#!/bin/sh
# Runs a listing of 100,000 files, also from a folder above, a folder of 2,000 names that were all
# printed alike, two folders of 20,000 that were printed alike, a tree that's deeper than a path can be
# long, and input that isn't a listing. The first and fourth are wrapped too, and the first is
# also listed with rounded sizes and a lost heading.
set -eu
. "$(dirname "$0")/helpers.sh"
export TZ=UTC LC_ALL=C

for folder in $(seq 100); do
  mkdir -p "old/$folder"
  (cd "old/$folder" && touch $(seq 1000))
done
ls -lR --full-time old | sed '/^-/s/[0-9]*$/\n&/' > listing
expect_totals 3 '100 consistent, 0 changed, 0 missing, 0 impossible to judge. Other lines: 0 repeated, 200000 unread'
ls -lR --block-size=K old | grep -vx old/7: > listing
expect_totals 3 '99100 consistent, 0 changed, 0 missing, 1000 impossible to judge. Other lines: 0 repeated, 0 unread'
TZ=Asia/Kolkata ls -lR old > listing
rm -r old/7
echo more > old/8/8
expect_totals 1 '99098 consistent, 1 changed, 1001 missing, 0 impossible'
mkdir above && mv old above/inner && mv above old
ls -lR old/inner > listing
expect_totals 0 '99100 consistent, 0 changed, 0 missing, 0 impossible'

rm -r old && mkdir old
for number in $(seq 1000 2999); do
  truncate -s "$number" "old/$(echo "$number" | sed 's/0/à/g;s/1/á/g;s/2/â/g;s/3/ã/g;s/4/ä/g;s/5/å/g;s/6/è/g;s/7/é/g;s/8/ê/g;s/9/ë/g')"
done
ls -lRq old > listing
rm old/áâãä
expect_totals 1 '1999 consistent, 0 changed, 1 missing, 0 impossible'

rm -r old
for folder in $(seq 20); do
  mkdir -p "old/флот/$folder" "old/сети/$folder"
  (cd "old/флот/$folder" && touch $(seq 1000))
  (cd "old/сети/$folder" && touch $(seq 1000))
done
echo more > old/сети/9/999
ls -lRq old > listing
rm -r old/сети
expect_totals 1 '20021 consistent, 0 changed, 20021 missing, 0 impossible'

rm -r old
name=a-folder-with-quite-a-long-name
path=.
echo .: > listing
for level in $(seq 300); do
  path=$path/$name
  printf 'total 4\ndrwxr-xr-x 2 ann 4096 Mar 14  2009 %s\n\n%s:\n' "$name" "$path" >> listing
done
(umask 022 && mkdir -p "old/$path")
expect_totals 0 '300 consistent, 0 changed, 0 missing, 0 impossible'
(ulimit -n 100 && expect_totals 3 ' 0 changed, 0 missing, ')  # It runs out of open files on the way down.
fold -w 72 listing > wrapped && mv wrapped listing
expect_totals 3 '3 consistent, 0 changed, 0 missing, 297 impossible'

head -c 2000000 "$PROGRAM" > listing
expect_totals 3 '0 consistent, 0 changed, 0 missing, 0 impossible'
