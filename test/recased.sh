#!/bin/sh
# Finds 100,000 real files in capitals, in place and then moved. Half of them are in one folder, with
# one size and names that have no ASCII at all. Then 100,000 are in folders that were split or merged,
# and a few are listed in other styles, and wrapped.
set -eu
. "$(dirname "$0")/helpers.sh"
export TZ=UTC LC_ALL=C.UTF-8

# Makes a folder of this many files, with these ten letters for the digits in their names.
fill() {
  mkdir -p "$1"
  seq "$2" | sed "y/0123456789/$3/" | (cd "$1" && xargs truncate -s 5)
}

fill old/лодки 50000 абвгдеёжзй
fill old/Boats 50000 abcdefgiks
ls -lR old > listing
rm -r old
fill old/ЛОДКИ 50000 АБВГДЕЁЖЗЙ
fill old/BOATS 50000 ABCDEFGIKS
expect_totals 1 ' 0 consistent, 0 changed, 100002 missing' --ignore-times
expect_totals 0 '100002 consistent, 0 changed, 0 missing' --ignore-times --ignore-case
mv old/ЛОДКИ old/СУДА
mv old/BOATS/BCD old/СУДА
expect_totals 1 '100000 consistent, 2 changed, 0 missing, 0 impossible' --ignore-times --ignore-case --moves --unlisted
grep -qx '# Unlisted: 0' report

rm -r old
fill old/Boats 50000 abcdefgiks
fill old/Photos 25000 abcdefgiks
fill old/photos 25000 абвгдеёжзй
ls -lR old > listing
mkdir old/BOATS
(cd old/Boats && ls | sed -n 'p;n' | xargs mv -t ../BOATS)
mv old/Photos old/PHOTOS
(cd old/photos && ls | xargs mv -t ../PHOTOS)
rmdir old/photos
rm old/BOATS/b old/PHOTOS/б
expect_totals 1 '100000 consistent, 0 changed, 2 missing, 1 impossible' --ignore-times --ignore-case --unlisted
grep -q 'merged into "PHOTOS"$' report
grep -qx '# Unlisted: 1' report

rm -r old
mkdir -p 'old/Старые фото' 'new/СТАРЫЕ ФОТО'
touch 'old/Старые фото/Café du port, at low tide.jpg' 'new/СТАРЫЕ ФОТО/CAFÉ DU PORT, AT LOW TIDE.JPG'
ln -s 'a -> b' old/Latest
ln -s 'a -> b' new/LATEST
mv old before && mv new old
for style in -N -q -b -QF; do
  for locale in C C.UTF-8; do
    (cd before && LC_ALL=$locale ls -lR $style) > listing
    expect_totals 0 '3 consistent, 0 changed, 0 missing, 0 impossible' --ignore-times --ignore-case
  done
done
(cd before && ls -lRgG) | fold -s -w 56 > listing
expect_totals 3 '3 consistent, 0 changed, 0 missing, 0 impossible' --ignore-times --ignore-case
