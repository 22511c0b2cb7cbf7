#!/bin/sh
# Compares a tree that the kernel won't let the program read in full. What it can't see must be
# impossible to judge, and a loss that it can see must still be found.
set -eu
export TZ=UTC LC_ALL=C
umask 022
trap 'chmod -R u+rwx old' EXIT

mkdir -p old/locked/inner old/unsearchable/inner old/unlistable old/open old/дом
touch old/locked/inner/a old/unsearchable/inner/b old/unsearchable/c old/unlistable/d old/open/e \
  old/open/gone old/дом/f
(cd old && ls -lRq) > listing
rm old/open/gone
mkdir old/кот
chmod 000 old/locked old/дом
chmod 444 old/unsearchable
chmod 111 old/unlistable

# Modes only stop root once it has given up the right to override them.
restricted=
if ls old/locked > /dev/null 2>&1; then
  rights=-dac_override,-dac_read_search
  restricted="setpriv --bounding-set $rights --inh-caps $rights"
  if ! $restricted true || $restricted ls old/locked > /dev/null 2>&1; then
    echo "no folder can be made unreadable here" > "$SKIP_FILE"
    exit 0
  fi
fi

code=0
$restricted "$PROGRAM" --quiet listing old > report || code=$?
grep -v '^#' report | cut -f 2- > found
tr '|' '\t' <<'END' | diff - found
changed|locked|permissions were 755, now 000
changed|unlistable|permissions were 755, now 111
changed|unsearchable|permissions were 755, now 444
unknown|locked/inner|can't read "locked": permission denied
unknown|locked/inner/a|can't read "locked": permission denied
missing|open/gone
unknown|unlistable/d|can't read "unlistable": permission denied
unknown|unsearchable/c|can't read "unsearchable": permission denied
unknown|unsearchable/inner|can't read "unsearchable": permission denied
unknown|unsearchable/inner/b|can't read "unsearchable": permission denied
unknown|??????/f|can't read "дом": permission denied
END
[ "$code" = 1 ]

# A spare folder that can't be read says so, and isn't hidden in the line for the one above it.
mkdir -p old/new/locked old/new/open/inner
chmod 000 old/new/locked
$restricted "$PROGRAM" --moves --unlisted listing old | grep '^-' | cut -f 3- > found
tr '|' '\t' <<'END' | diff - found
new
new/locked|can't be read
new/open|with 1 more inside
дом|can't be read
END

# If the top can't be read, there's no report at all.
for mode in 000 111; do
  chmod "$mode" old
  code=0
  $restricted "$PROGRAM" listing old > report 2> errors || code=$?
  [ "$code" = 2 ]
  [ ! -s report ]
  grep -q denied errors
done
