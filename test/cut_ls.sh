#!/bin/sh
# Cuts the real ls's listings of an untouched tree before each line and at each byte of the last row,
# and lists one file in blocks. Nothing may be missing or changed.
set -eu
export TZ=UTC LC_ALL=C
deep='old/crew photos/été'
mkdir -p "$deep/slipway"
touch old/rota "old/crew photos/index" "$deep/roof.jpg" "$deep/slipway/door.jpg"
chmod +x old/rota
ln -s "rota d'été.doc" "$deep/slipway/next -> café"

# Compares the file cut with a tree.
check() {
  code=0
  "$PROGRAM" --quiet cut "$1" > report || code=$?
  if [ "$code" != 0 ] && [ "$code" != 3 ]; then
    echo "exit code $code from ls $options:"
    cat cut report
    exit 1
  fi
}

for options in -N -qF -b -Qa --quoting-style=shell-escape --color=always "--full-time $PWD/old"; do
  (cd old && ls -lR $options) > listing
  last_heading=$(grep -n ':$' listing | tail -n 1 | cut -d : -f 1)
  for line in $(seq "$last_heading"); do
    tail -n "+$line" listing > cut
    check old
  done
  for bytes in $(seq "$(tail -n 1 listing | wc -c)"); do
    head -c "-$bytes" listing > cut
    check old
  done
done

mkdir one
truncate -s 5000000 one/film
for options in --block-size=512 --block-size=1K --block-size=1MB; do
  TZ=Asia/Kolkata ls -lR $options one > cut
  check one
  grep -q 'try --block-size' report
done
