#!/bin/sh
# Lists an untouched tree of long names with the real ls, and wraps it with fold. Nothing may be
# missing or changed.
set -eu
. "$(dirname "$0")/helpers.sh"
export TZ=UTC LC_ALL=C.UTF-8
minutes='Committee minutes and correspondence 1998-2004'
for folder in photos "$minutes" "$minutes/Photographs of the boathouse" \
  "$minutes/Photographs of the boathouse rebuilding, with the crew's families/photos" \
  'Фотографии спасательной станции и её экипажа'; do
  mkdir -p "old/$folder"
  for name in log call-outs-2004.doc '02:04 minutes of the extraordinary general meeting' \
    'Réunion générale de l’été, with  a list of everybody who was there and of what they said'; do
    echo "$name" > "old/$folder/$name"
  done
  chmod +x "old/$folder/log"
  ln -s "../$minutes/Photographs of the boathouse" "old/$folder/the latest photographs"
done

for dates in locale iso long-iso full-iso; do
  for options in -N -bF -Qr '-a --quoting-style=shell-escape' '-a --color=always'; do
    (cd old && ls -lR --time-style=$dates $options) > whole
    for wrapping in '-w 72' '-w 80' '-s -w 72' '-s -w 80'; do
      for trimming in '' 's/ *$//'; do
        fold $wrapping whole | LC_ALL=C sed "$trimming" > listing
        run listing old
        if [ "$code" != 3 ] || ! grep -q 'consistent.photos/log$' report; then
          fail "from ls -lR --time-style=$dates $options | fold $wrapping | sed '$trimming'" report
        fi
      done
    done
  done
done
