#!/bin/sh
# Lists an awkward tree with the real ls in many styles. Untouched, it must be consistent with every
# listing. After some damage, every listing must find exactly that damage.
set -eu
. "$(dirname "$0")/helpers.sh"
export TZ=UTC
newline='
'
mkdir -p 'old/sub dir/x:' old/empty old/дом/фото old/кот/фото 'old/a -> b.d'
(
  cd old
  for name in 'a -> b' ' lead' 'trail ' 'two  spaces' café "$(printf 'bad\377')" "it's" 'q"x' \
    'back\slash' 'star*' 'what?' '12 Mar 14  2009 x' 'total 8' "$(printf 'Icon\r')" run \
    'sub dir/x:/deep' 'a -> b.d/inner' "new${newline}line" gone grown touched; do
    echo "$name" > "$name"
  done
  chmod +x run
  mkfifo pipe
  ln run hard
  ln -s 'c -> d' 'l -> m'
  ln -s 'sub dir' shortcut
  ln -s run retargeted
  for size in 0 1 999 1023 1024 1025 10239 10241 1048575 1048577 123456789 5000000000; do
    truncate -s "$size" "size$size"
  done
  truncate -s 300000 дом/фото/да.jpg кот/фото/ну.jpg
  truncate -s 9000000 дом/фото/ну.jpg
  truncate -s 70000000 кот/фото/да.jpg
  touch -d '2001-02-03 23:30' size999 touched
  touch -d '2004-07-31 00:10' size1023
  touch -d '1969-12-31 12:00' size1025
  touch -d '100 days ago' size1024
  touch -d '400 days' size1
)

count=0
list() {
  count=$((count + 1))
  echo "$*" > "$count.command"
  (cd old && env "$@") > "$count.listing"
}

for locale in C C.UTF-8; do
  for names in -N -q -b -Q -qF -bp '-F --quoting-style=shell-escape' '-q --color=always'; do
    list LC_ALL=$locale ls -lR $names
  done
done
for options in -h --si -a -is -g -go -n --author -Z -t -Sr --full-time --time-style=iso \
  --time-style=long-iso --block-size=K --block-size=kB --block-size=M --block-size=1K \
  --block-size=512 "$PWD/old" ../old; do
  list ls -lRq "$options"
done
for place in Europe/Paris America/St_Johns Australia/Lord_Howe; do
  list TZ=$place ls -lRq
  list TZ=$place ls -lRq --full-time
done
list sh -c "ls -lRq | tail -n +2"
list sh -c "ls -lRq | tr -s ' ' | sed 's/ *\$/\r/'"
list sh -c "ls -lRq | sed G"
list sh -c "ls -laRF --quoting-style=shell-escape | sed 's/\$/    /'"
list sh -c "ls -lRq; ls -lRq"
list sh -c "ls -lRq | iconv -t UTF-16"

# Compares every listing. What isn't consistent must be as given, apart from the rest of a name
# that has a line break, and the repeated lines.
expect_differences() {
  printf '%s' "$1" | sort > expected
  for number in $(seq "$count"); do
    run "$number.listing" old
    grep -v '^#' report | cut -f 2,3 | grep -v -e ^consistent -e ^repeated -e '^unread.line$' | sort > found
    wanted=$2
    if [ "$wanted" = 0 ] && grep -q 'unread.line$' report; then wanted=3; fi
    if ! diff expected found || [ "$code" != "$wanted" ] || ! grep -q 'consistent.size5000000000' report; then
      fail "from $(cat "$number.command")" report
    fi
  done
}

snapshot() { find old -printf '%p %s %T@ %C@ %m\n'; }
snapshot > before
expect_differences '' 0
snapshot | cmp - before

rm -r old/gone 'old/sub dir/x:'
truncate -s 5000000 old/grown old/café old/кот/фото/ну.jpg
touch -d '2001-03-03 12:00' old/touched
ln -sfn elsewhere old/retargeted
rm old/pipe && mkdir old/pipe
expect_differences "$(printf '%s\t%s\n' missing gone missing 'sub dir/x:' missing 'sub dir/x:/deep' \
  changed grown changed café changed touched changed retargeted changed pipe \
  changed кот/фото/ну.jpg)" 1
