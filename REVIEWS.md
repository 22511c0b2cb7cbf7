# Reviews

Bugs 1, 6, 7 and 8 below have since been fixed, as have folders that only partly came back in capitals.

## 2027-01-09, at 86bbc3b

**Tried:** about 15,000 drawn trees with odd names, listed by GNU `ls` in mixed styles. They were then
reorganized and recased, and a third of the listings were wrapped, cut, garbled or pasted twice. By hand:
a copy of the archive inside itself, links, pipes, unreadable folders, 1,500 nested folders, zones and
large folders. Nothing panicked, no file was used twice, and `--moves` only altered missing entries.

### Bugs, worst first

**1. A remark between two pastes that overlap makes untouched files missing.** The tree has `rota` (15
bytes) and `boats/log` (20 bytes), as listed:
```
.:
total 4
drwxr-xr-x 2 ann crew 4096 Mar 14  2009 boats
-rw-r--r-- 1 ann crew   15 Mar 14  2009 rota

./boats:
total 0
-rw-r--r-- 1 ann crew 20 Mar 14  2009 log
(continued)
-rw-r--r-- 1 ann crew   15 Mar 14  2009 rota

./boats:
total 0
-rw-r--r-- 1 ann crew 20 Mar 14  2009 log
```
- Right: line 10 is repeated, or impossible to judge. README.md says that remarks and pastes that overlap
  make nothing missing, and this overlap is an exact copy.
- Got: `10 missing boats/rota`, a path that never existed, and exit code 1. Without line 9 it's right.
  Two copies of `ls -lR *` with one prompt line between them go wrong in the same way.

**2. A large folder of names in another alphabet takes minutes if they aren't found as listed.** One folder
has 50,000 files of 20 to 40 KB, each named with two random Cyrillic words, like `абвгдеж зиклмно.doc`.
List it with `ls -lRh` in UTF-8, put the words in capitals on the disk, and run with no options.
- Right: 50,000 missing, in about a second. The same with Latin letters takes 0.5 s, and with
  `--ignore-case` 0.7 s. README.md only warns of names that were printed alike, and these all differ.
- Got: that answer after 193 s. 20,000 files take 31 s, and 10,000 take 7.5 s. Just deleting half of the
  50,000 takes 33 s. 20,000 Korean names that are all there, but decomposed as a Mac does, take 16 s.

**3. `--unlisted` is silent about a folder that can't be read, if it was empty when listed.** List `a` and
an empty `inbox`, move `a` into `inbox`, and `chmod 0 inbox`. Run `--moves --unlisted --ignore-permissions`
without the right to override modes.
- Right: some line says that `inbox` can't be read. README.md says that what has moved into such a folder
  stays missing, and that "`--unlisted` shows such a folder".
- Got: `missing a`, `consistent inbox` and `# Unlisted: 0`, with no sign that it couldn't look there.

**4. An owner who's named like a month, with a small group number, is read as the date.** The tree has `a`,
`b` and `c`, as listed:
```
.:
total 0
-rw-r--r-- 1 jan 20 1500 Mar 14  2009 a
-rw-r--r-- 1 jan 20 2500 Mar 14  2009 b
-rw-r--r-- 1 jan 20   30 Mar 14  2009 c
```
- Right: all consistent, as they are with `ann 20`. Only one layout fits all three rows.
- Got: `missing Mar 14  2009 a` and `missing Mar 14  2009 b`. Here most of the sizes have four digits.

**5. Some of GNU's quoting makes an untouched archive missing.** README.md says that names may be raw,
quoted or escaped, so each of these should be all consistent.
- `ls -lR --quoting-style=locale` in UTF-8 writes `‘a’`. Every entry is missing, below a folder `‘.’`.
- `ls -lR *` of `agm.doc` and a folder that's really called `"Hope"` or `'09'`, quotes and all, gives
  `missing Hope` or `missing 09`, with all that's inside. Plain `ls -lR` of the `"Hope"` tree is right.
- `ls -lR --quoting-style=c-maybe` of the folders `a:b/c\b` gives `missing a:b/c\010`.

### For the owner to decide
These follow README.md or NOTES.md, or are outside them. Each was seen, and could hurt.

**A loss or a change can be hidden:**
- **A backup inside the archive can be checked in its place.** Save `ls -lR archive`, and copy the archive
  to `archive/archive`. Then delete one file from the real top, and alter another. The copy has more of
  the names, so it wins: all consistent, and exit code 0. With `-q`, only `# Top folder: .` shows it.
  README.md gives this rule under damaged listings, but this listing is whole.
- **Three changed dates can be explained away by a zone,** though README.md warns of "half or more". With
  20 January files untouched, and three July ones moved by an hour, it chose Africa/Casablanca and exited
  with 0. With days alone, three of 23 files that moved to the next morning were hidden by Etc/GMT+9.
- `a b` and `a  b`, alike in size and date, are one entry once spaces are run together. Losing one exits with 0.
- With `--moves` and rounded sizes, a lost `agm.doc` of 20,100 bytes "moved" to a stranger of 19,900.
- Without `--listed-on`, the only file with a yearless date is consistent though it's six years older.

**Files that are there can be called missing or changed:**
- With `--ignore-case`: `kap??` that's now `KAPI`, `café` that's now `cafã©`, and a link whose target was
  recased along with its file. If `README` and `readme` were listed, and only the first survives, as
  `readme`, then it's called missing and the lost one changed.
- With `--moves`: a renamed folder that held every file, if the listing is from another zone. Also an
  empty file that moved by itself, and a file that moved into a folder that can't be read.
- A cut row with a line break added, a heading lost with its total, a remark in a heading's place, a lone
  name like `02:04 a` after an ISO day, and a two-file listing in blocks where one file changed.
- A custom `--time-style` that begins like a known one, such as `+%F %T %Z`, gives `missing UTC a` for `a`.
- A disk that keeps times to 2 s, as a memory stick may, makes odd seconds changed under `--full-time`.

## 2027-01-09, at f067af4

The code is the same as in the review above, so its bugs are still open. These are others.

**Tried:** real GNU `ls` in 28 locales. Eleven remarks at every line of 18 shapes of listing (26,000 runs),
and `ls`'s own errors. 2,000 drawn Cyrillic trees listed as `?`, most with something deleted, and deep
ones of up to 200,000 entries. Names in two encodings at once, folders split or merged by case, shifted
times among 100,000 files, `pr`, `nl`, odd values of `TZ`, and 500 runs while folders were swapped for
links. Nothing panicked, and no link was followed. BSD's listings were imitated, and BusyBox wasn't tried.

### Bugs, worst first

**6. A lost folder can take a surviving one's place, if both were printed as `?`.**
```sh
mkdir -p флот/{2005..2009} сети/2009
truncate -s 100 флот/2009/{a..e}; truncate -s 999 сети/2009/{a..e}
LC_ALL=C ls -lRq > ../listing; rm -r сети; oldlisting ../listing .
```
- Right: the 7 entries of `сети` are missing, and the 11 of `флот` are consistent, since every one fits its
  row. Impossible to judge would do too. It's right if `флот/2005` never existed.
- Got: the 11 untouched entries are missing. The lost folder is `consistent флот`, and its five files are
  `changed флот/2009/a`, `size was 999, now 100 bytes`, and so on. Nothing is impossible to judge, and
  `--moves` doesn't mend it. It hit 4 of 1,000 drawn trees that lost a folder, once for 131 entries.

**7. One stray line can make untouched files missing, or the whole archive.** README.md says that remarks
make nothing missing, and none of these is among its exceptions. The tree has `rota`, `boats/log` and
`boats/hope/x`, as listed. Each should be consistent, or impossible to judge.
- **After the first heading, if the top has none.** Put `(continued)` after `boats:` in `ls -lR *`. Got
  `missing boats/rota`. `ls` does this itself, with a dead link in `boats` and `ls -lRL * 2>&1`. In BSD's
  form (no `.:`), `--More--` after `./boats:` gives `missing hope`, `missing log` and `missing hope/x`.
- **A size above the listing.** Put `Total 3.2G` before `ls -lR archive`. Got `missing archive`, with all
  that's in it, and the remark isn't shown as unread.
- **A remark with a colon, in a listing with no totals.** Take the totals out of `ls -lR archive`, and put
  `Note from Ann:` between two rows. Everything is missing, as are `Note from Ann` and `Note from Ann/rota`.
- **A remark that names a folder.** Put a blank line and `boats:` before `rota`'s row in plain `ls -lR`.
  Got `missing boats/rota`, though the real heading is `./boats:` and comes later.

**8. A name that's garbled and also has a `?` or `�` is missing.** The tree has `Straße`, `Übung/plan` and
`café`, in UTF-8. List it with `ls -lRq` in `en_US.ISO-8859-1`, which is what a Latin-1 terminal shows.
- Right: all consistent. README.md reads both replaced and garbled names, and `ls` itself wrote these.
- Got: `café` is found, but `missing Stra\303?e`, `missing \303?bung` and its contents. It's the same once
  the listing is saved as UTF-8 (`StraÃ?e`). An editor that opens UTF-8 as Windows-1252 can leave
  `Ã�lvaro` for `Álvaro`, and `â€�` for a closing `”`. Those are missing too.

**9. A deep archive that was listed as `?` takes minutes, though it's untouched.** Each folder has 8 files
and 4 folders, 7 levels down, which is 196,604 entries. Names are 4 to 10 random Cyrillic letters, with
`.doc` for a file, and sizes and dates are random. List it with `LC_ALL=C ls -lRq`.
- Right: all consistent, in seconds. Its UTF-8 listing takes 3 s. README.md warns of thousands of names
  that are alike in a folder, or 30 in each of 30, but no folder here has more than 12 names.
- Got: that answer after 278 s. With 3 files in each folder, 87,379 entries take 62 s.

**10. A row that can't be read is given the date in its name, and is then missing.** This is `ls -lR` in
`de_AT.UTF-8`, with all three files as listed:
```
.:
insgesamt 0
-rw-r--r-- 1 ann crew 100 14. Jän 2009  2009-01-14 Protokoll.doc
-rw-r--r-- 1 ann crew   3 14. Mär 2009  a
-rw-r--r-- 1 ann crew   4 14. Mär 2009  b
```
- Right: line 3 is consistent, or else unread, as other rows with `Jän` are.
- Got: `missing Protokoll.doc`, which never existed, and exit code 1. The same goes for July in `fr_CA`
  (`jui`), May in Swedish and Danish, every month in Russian, and French sizes such as `1 234`.

**11. A missing file is reported under a name that it never had, if it has a backslash.** Unpacking a
Windows zip can leave names like `docs\readme.txt` and `docs\notes.txt`. List them with plain `ls -lR`
into a file, and delete them.
- Right: `missing docs\\readme.txt` and `missing docs\\notes.txt`, so that somebody can go and look for them.
- Got: `missing docs\015eadme.txt` and `missing docs\012otes.txt`, with no `listed as`.

### For the owner to decide
Each was seen, and follows NOTES.md or is outside it.

- **`--ignore-case` calls files missing if only part of a folder came back in capitals.** List
  `Photos/Boat.jpg` and `Photos/Door.jpg`, and let the second become `PHOTOS/DOOR.JPG`. It's missing, since
  a listed folder is matched with just one present one. With `--moves` it's changed. The same happens with
  `photos` beside `PHOTOS`. This is close to the ticket's own story, and README.md's limits don't say it.
- **`--moves` can miss a renamed folder because of a guessed zone, though other files stayed in place.**
  In a listing from Paris, with times, four January files stayed and a folder of four July files was
  renamed. It chose Etc/GMT-1, and the folder stayed missing. `--zone` finds it.
- **A time that's one second later can be a change,** as from 09:26:59 to 09:27:00 against a listed `09:26`.
  SPEC.md could be read as ruling that out. NOTES.md allows a size a step on either side, but not a time.
- **Lines under each row cost much memory,** as from a Mac's `ls -lR@`. 100,000 files with six attributes
  each took 23 s and 3.7 GB, and with four 6 s and 870 MB. Without them it's 0.8 s and 130 MB.
- A link to `дом`, listed as `??????` with size 6, is consistent once it leads to `лодках`, of 12 bytes.
- With `--listed-on 2009-08-01`, a row of `Feb  1 09:26` is consistent with a file of that time in 2010.
- `ls -lR --hyperlink=always` makes everything missing, though color codes are understood.
