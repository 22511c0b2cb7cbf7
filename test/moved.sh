#!/bin/sh
# Reorganizes 100,000 files that the real ls listed from another zone. Every folder has the same
# names and sizes, so at first only dates tell them apart, and then nothing does.
set -eu
. "$(dirname "$0")/helpers.sh"
export TZ=UTC LC_ALL=C

# Runs with these options, and checks that the report ends with the lines on standard input.
expect_ending() {
  cat > expected
  expect_totals 1 '# Entries' --moves --unlisted "$@"
  tail -n "$(wc -l < expected)" report | tr '\t' '|' | sed 's/ Other lines.*//' | diff expected -
}

has() { cut -f 2- report | tr '\t' '|' | grep -qxF "$1" || fail "no line has $1"; }

for folder in $(seq 1000); do
  mkdir -p "old/boats/$folder"
  (cd "old/boats/$folder" && truncate -s 1500 $(seq 100) && touch -d "@$((1100000000 + folder * 86400))" *)
done
mkdir old/kit && mv old/boats/1000 old/boats/999 old/kit
TZ=Asia/Kolkata ls -lRh old > listing

mv old/boats old/craft
mkdir old/2021 && mv old/craft/7 old/2021/seven
mv old/craft/8/1 old/2021/1
mv old/craft/9/1 old/2021/first
rm old/craft/10/1
expect_ending <<'END'
-|unlisted|2021
-|unlisted|2021/first
# Unlisted: 2
# Entries: 100997 consistent, 3 changed, 2 missing, 0 impossible to judge.
END
has 'changed|craft|moved from "boats"'
has 'changed|2021/seven|moved from "boats/7"'
has 'changed|2021/1|moved from "boats/8/1"'
has 'missing|boats/9/1|perhaps "2021/first"'
has 'missing|boats/10/1'

# With no more than half of them in either place, each folder is looked for by itself. Those that
# lost a file score best at the two that are renamed here, so six folders tie for them.
rm -r old/2021 && mkdir old/east old/west
(cd old/craft && mv *[13579] ../east && mv * ../west && rmdir ../craft)
mv old/east/11 old/east/eleven
mv old/east/13 old/east/thirteen
expect_ending --ignore-times <<'END'
# Unlisted: 302
# Entries: 99403 consistent, 992 changed, 1 missing, 606 impossible to judge.
END
has 'changed|west/12|moved from "boats/12"'
has 'unknown|boats/11|could have moved to "east/eleven" or "east/thirteen", but so could another entry'
