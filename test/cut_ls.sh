#!/bin/sh
# Cuts the real ls's listings of an untouched tree before each line and at each byte of the last row,
# and lists one file in blocks. Nothing may be missing or changed.
set -eu
. "$(dirname "$0")/helpers.sh"
export TZ=UTC LC_ALL=C
deep='old/crew photos/été'
mkdir -p "$deep/slipway"
touch old/rota "old/crew photos/index" "$deep/roof.jpg" "$deep/slipway/door.jpg"
chmod +x old/rota
ln -s "rota d'été.doc" "$deep/slipway/next -> café"

for options in -N -qF -b -Qa --quoting-style=shell-escape --color=always "--full-time $PWD/old"; do
  (cd old && ls -lR $options) > listing
  last_heading=$(grep -n ':$' listing | tail -n 1 | cut -d : -f 1)
  for line in $(seq "$last_heading"); do
    tail -n "+$line" listing > cut
    expect_no_loss cut old "ls -lR $options"
  done
  for bytes in $(seq "$(tail -n 1 listing | wc -c)"); do
    head -c "-$bytes" listing > cut
    expect_no_loss cut old "ls -lR $options"
  done
done

mkdir one
truncate -s 5000000 one/film
for options in --block-size=512 --block-size=1K --block-size=1MB; do
  TZ=Asia/Kolkata ls -lR $options one > cut
  expect_no_loss cut one "ls -lR $options"
  grep -q 'try --block-size' report
done
