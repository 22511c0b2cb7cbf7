#!/bin/sh
# Lists an untouched tree with the real ls in each style of size, and damages the listing at each line.
# Nothing may be missing or changed, and the verdicts must be those for totals with no suffix.
set -eu
export TZ=UTC LC_ALL=C
long='Committee minutes and correspondence/Photographs of the new boathouse, in 2004'
mkdir -p "old/$long" old/empty old/inbox old/kit old/maps
touch old/inbox/new
echo text | tee "old/$long/roof.jpg" old/kit/oars old/maps/bay > old/rota
head -c 1300000 /dev/urandom > old/kit/film

# Prints the report on a listing, without what its unread lines say, and then the exit code.
outcome() {
  code=0
  "$PROGRAM" "$1" old > report || code=$?
  sed 's/\tunread\t.*/ unread/' report
  echo "exit $code"
}

# Checks the listing on standard input.
check() {
  cat > damaged
  sed -E 's/^total 0[a-zA-Z]+$/total 0/; s/^total ([0-9]+)\.?([0-9]*)[a-zA-Z]+$/total \1\2/' damaged > bare
  outcome damaged > found
  outcome bare > expected
  if ! diff expected found || ! grep -q '^exit [03]$' found; then
    echo "from ls -lR $options:"
    cat damaged found
    exit 1
  fi
}

for options in -h --si --block-size=K --block-size=kB --block-size=MiB; do
  (cd old && ls -lR $options) > listing
  last_heading=$(grep -n ':$' listing | tail -n 1 | cut -d : -f 1)
  for line in $(seq "$last_heading"); do
    tail -n "+$line" listing | check
    sed "${line}d" listing | check
    sed "${line}i Total 3.2G" listing | check
    (head -n "$last_heading" listing && tail -n "+$line" listing) | check
  done
  fold -w 80 listing | check
done
