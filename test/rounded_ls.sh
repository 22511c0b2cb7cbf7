#!/bin/sh
# Lists an untouched tree with the real ls in each style of size, and damages the listing at each line.
# Nothing may be missing or changed, and the verdicts must be those for totals with no suffix.
set -eu
. "$(dirname "$0")/helpers.sh"
export TZ=UTC LC_ALL=C
long='Committee minutes and correspondence/Photographs of the new boathouse, in 2004'
mkdir -p "old/$long" old/empty old/inbox old/kit old/maps
touch old/inbox/new
echo text | tee "old/$long/roof.jpg" old/kit/oars old/maps/bay > old/rota
head -c 1300000 /dev/urandom > old/kit/film

# Prints the last report, without what its unread lines say, and then the exit code.
outcome() {
  sed 's/\tunread\t.*/ unread/' report
  echo "exit $code"
}

# Checks the listing on standard input.
expect_same_as_bare() {
  cat > damaged
  sed -E 's/^total 0[a-zA-Z]+$/total 0/; s/^total ([0-9]+)\.?([0-9]*)[a-zA-Z]+$/total \1\2/' damaged > bare
  run bare old
  outcome > expected
  expect_no_loss damaged old "ls -lR $options"
  outcome | diff expected - || fail "from ls -lR $options" damaged report
}

for options in -h --si --block-size=K --block-size=kB --block-size=MiB; do
  (cd old && ls -lR $options) > listing
  last_heading=$(grep -n ':$' listing | tail -n 1 | cut -d : -f 1)
  for line in $(seq "$last_heading"); do
    tail -n "+$line" listing | expect_same_as_bare
    sed "${line}d" listing | expect_same_as_bare
    sed "${line}i Total 3.2G" listing | expect_same_as_bare
    (head -n "$last_heading" listing && tail -n "+$line" listing) | expect_same_as_bare
  done
  fold -w 80 listing | expect_same_as_bare
done
