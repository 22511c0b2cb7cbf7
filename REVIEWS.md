# Reviews

## 2027-01-09, at 86bbc3b

**Tried:** about 15,000 drawn trees with odd names, listed by GNU `ls` in mixed styles. They were then
reorganized and recased, and a third of the listings were wrapped, cut, garbled or pasted twice. By hand:
a copy of the archive inside itself, links, pipes, unreadable folders, 1,500 nested folders, zones and
large folders. Nothing panicked, no file was used twice, and `--moves` only altered missing entries.

### Bugs, worst first

**1. A remark between two pastes that overlap makes untouched files missing.** The tree has `rota` (15
bytes) and `boats/log` (20 bytes), as listed:
```
.:
total 4
drwxr-xr-x 2 ann crew 4096 Mar 14  2009 boats
-rw-r--r-- 1 ann crew   15 Mar 14  2009 rota

./boats:
total 0
-rw-r--r-- 1 ann crew 20 Mar 14  2009 log
(continued)
-rw-r--r-- 1 ann crew   15 Mar 14  2009 rota

./boats:
total 0
-rw-r--r-- 1 ann crew 20 Mar 14  2009 log
```
- Right: line 10 is repeated, or impossible to judge. README.md says that remarks and pastes that overlap
  make nothing missing, and this overlap is an exact copy.
- Got: `10 missing boats/rota`, a path that never existed, and exit code 1. Without line 9 it's right.
  Two copies of `ls -lR *` with one prompt line between them go wrong in the same way.

**2. A large folder of names in another alphabet takes minutes if they aren't found as listed.** One folder
has 50,000 files of 20 to 40 KB, each named with two random Cyrillic words, like `абвгдеж зиклмно.doc`.
List it with `ls -lRh` in UTF-8, put the words in capitals on the disk, and run with no options.
- Right: 50,000 missing, in about a second. The same with Latin letters takes 0.5 s, and with
  `--ignore-case` 0.7 s. README.md only warns of names that were printed alike, and these all differ.
- Got: that answer after 193 s. 20,000 files take 31 s, and 10,000 take 7.5 s. Just deleting half of the
  50,000 takes 33 s. 20,000 Korean names that are all there, but decomposed as a Mac does, take 16 s.

**3. `--unlisted` is silent about a folder that can't be read, if it was empty when listed.** List `a` and
an empty `inbox`, move `a` into `inbox`, and `chmod 0 inbox`. Run `--moves --unlisted --ignore-permissions`
without the right to override modes.
- Right: some line says that `inbox` can't be read. README.md says that what has moved into such a folder
  stays missing, and that "`--unlisted` shows such a folder".
- Got: `missing a`, `consistent inbox` and `# Unlisted: 0`, with no sign that it couldn't look there.

**4. An owner who's named like a month, with a small group number, is read as the date.** The tree has `a`,
`b` and `c`, as listed:
```
.:
total 0
-rw-r--r-- 1 jan 20 1500 Mar 14  2009 a
-rw-r--r-- 1 jan 20 2500 Mar 14  2009 b
-rw-r--r-- 1 jan 20   30 Mar 14  2009 c
```
- Right: all consistent, as they are with `ann 20`. Only one layout fits all three rows.
- Got: `missing Mar 14  2009 a` and `missing Mar 14  2009 b`. Here most of the sizes have four digits.

**5. Some of GNU's quoting makes an untouched archive missing.** README.md says that names may be raw,
quoted or escaped, so each of these should be all consistent.
- `ls -lR --quoting-style=locale` in UTF-8 writes `‘a’`. Every entry is missing, below a folder `‘.’`.
- `ls -lR *` of `agm.doc` and a folder that's really called `"Hope"` or `'09'`, quotes and all, gives
  `missing Hope` or `missing 09`, with all that's inside. Plain `ls -lR` of the `"Hope"` tree is right.
- `ls -lR --quoting-style=c-maybe` of the folders `a:b/c\b` gives `missing a:b/c\010`.

### For the owner to decide
These follow README.md or NOTES.md, or are outside them. Each was seen, and could hurt.

**A loss or a change can be hidden:**
- **A backup inside the archive can be checked in its place.** Save `ls -lR archive`, and copy the archive
  to `archive/archive`. Then delete one file from the real top, and alter another. The copy has more of
  the names, so it wins: all consistent, and exit code 0. With `-q`, only `# Top folder: .` shows it.
  README.md gives this rule under damaged listings, but this listing is whole.
- **Three changed dates can be explained away by a zone,** though README.md warns of "half or more". With
  20 January files untouched, and three July ones moved by an hour, it chose Africa/Casablanca and exited
  with 0. With days alone, three of 23 files that moved to the next morning were hidden by Etc/GMT+9.
- `a b` and `a  b`, alike in size and date, are one entry once spaces are run together. Losing one exits with 0.
- With `--moves` and rounded sizes, a lost `agm.doc` of 20,100 bytes "moved" to a stranger of 19,900.
- Without `--listed-on`, the only file with a yearless date is consistent though it's six years older.

**Files that are there can be called missing or changed:**
- With `--ignore-case`: `kap??` that's now `KAPI`, `café` that's now `cafã©`, and a link whose target was
  recased along with its file. If `README` and `readme` were listed, and only the first survives, as
  `readme`, then it's called missing and the lost one changed.
- With `--moves`: a renamed folder that held every file, if the listing is from another zone. Also an
  empty file that moved by itself, and a file that moved into a folder that can't be read.
- A cut row with a line break added, a heading lost with its total, a remark in a heading's place, a lone
  name like `02:04 a` after an ISO day, and a two-file listing in blocks where one file changed.
- A custom `--time-style` that begins like a known one, such as `+%F %T %Z`, gives `missing UTC a` for `a`.
- A disk that keeps times to 2 s, as a memory stick may, makes odd seconds changed under `--full-time`.
