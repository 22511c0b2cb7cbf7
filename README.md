# oldlisting

Compares a folder with the output of `ls -lR` that somebody saved years ago. It works out the
listing's columns, date style, size units and time zone, and calls each entry **consistent**,
**changed**, **missing** or **unknown** (impossible to judge). It only reads names and metadata, so
"consistent" means that nothing in the listing contradicts the file, not that its bytes are the same.

Build it with `stet release -o out/oldlisting`, and run `oldlisting LISTING TREE`. TREE stands for the
folder that was listed, and LISTING may be `-` for standard input.

```sh
mkdir -p archive/boats && cd archive
truncate -s 1500 café.txt && truncate -s 9000 boats/log && touch -d 2009-03-14 café.txt boats/log
chmod 755 boats && chmod 644 café.txt boats/log && cd ..
cat > listing.txt <<'END'
$ ls -lRh
.:
total 12K
drwxr-xr-x 2 ann crew 4.0K Mar 14  2009 boats
-rw-r--r-- 1 ann crew 1.5K Mar 14  2009 caf??.txt

./boats:
total 8.0K
-rw-r--r-- 1 ann crew 2.0K Mar 14  2009 log
-rw-r--r-- 1 ann crew  310 Jun  2 18:40 rota
END
oldlisting listing.txt archive
```
```
# Top folder: .
# Columns: mode, links, owner, group, size, date, name
# Sizes: rounded, in powers of 1024
# Dates: like Mar 14 09:26, or Mar 14 2009
# Time zone: this machine's
# Missing years: any
1	unread	$ ls -lRh
4	consistent	boats
5	consistent	café.txt	listed as "caf??.txt"
9	changed	boats/log	size was 2.0K, now 9,000 bytes
10	missing	boats/rota
# Entries: 2 consistent, 1 changed, 1 missing, 0 impossible to judge. Other lines: 0 repeated, 1 unread.
```
Tabs separate the line number, the verdict, the path and the reason. Control characters and bytes
that aren't UTF-8 are escaped in octal. A line that wasn't understood is shown as `unread`, and a row
that was pasted twice as `repeated`.

| Option | |
|-|-|
| `-q`, `--quiet` | Leave out the consistent entries. |
| `--zone NAME` | The listing's time zone, such as `Europe/Paris`. |
| `--listed-on DATE` | The day that it was made, such as `2009-08-01`. This fixes the missing years. |
| `--block-size BYTES` | What a size with no suffix counts. |
| `--ignore-times`, `--ignore-permissions` | For a tree that was copied without them. |

It exits with 1 if anything is changed or missing, or else with 3 if anything is unknown or unread,
or else with 0. It exits with 2 if it can't run.

## What it reads
- **Columns:** with or without inodes, blocks, owners, groups and labels.
- **Sizes:** bytes, `1,234`, `1.3K`, `1,3k`, `68B`, `2kB` or a bare count of blocks.
- **Dates:** `Mar 14 09:26`, `14. Mär 2009`, the three ISO styles and BSD's `-T`, with the months of
  English, German, French, Spanish, Italian, Dutch and Portuguese.
- **Names:** raw, quoted or escaped, with the marks of `-F`, with arrows of their own, with `?` or `�`
  for characters, in Windows-1252 or garbled from it, with composed or separate accents, with their
  spaces trimmed or run together, or broken across lines.

## Wrapped listings
Mail and editors wrap long lines, inside words or at spaces, which they may trim.
- The later pieces of a line are shown as unread, but are still used to find the file.
- A folder's wrapped row and its heading are one entry, on the row's first line, under the whole name.
- A row that stops before its name is unread, and so is the line after it.
- The rows under a heading that's itself wrapped are impossible to judge.

A row that ends in `09:26:53 +0100` may have stopped before its name, or may be a file called `+0100`.
The rule is that if an unread line follows which could finish it, it has stopped, unless the rows that
plainly have the shorter date are at least as many as those that may have the longer. A row that ends
in padding before such a line has always stopped. So a file that's really called `+0100` or a single
space can go unread, but isn't called missing on a guess.

Wrapping the listing of an untouched archive makes nothing missing or changed, within these limits:
- The listing is of one folder, isn't cut off, and has its own totals and blank lines and no others.
- A piece that by itself reads as a row, as a heading with a slash in it, or with the next piece as a
  heading and its total, may be taken for that.
- A name in over seven pieces is only found if all or none of its breaks are at trimmed spaces. Only
  about 2,000 bytes of later pieces are used.

## Speed
500,000 entries take about 3 s and 600 MB, or 4 s and 800 MB if they're wrapped.

Names that were all printed alike are compared in pairs, so 10,000 of them in one folder take 2 s, and
30 such folders of 30 such folders take 10 s. If their sizes and dates are alike too, memory grows with
the pairs: 170 MB for 3,000.

## How sure it is
Proved, for every input:
- Comparing a row with a file finds a change of size exactly when the file is at least one last digit
  from the printed size, in the units that the report states.
- It finds no change of date if the file's local time is inside the printed day, minute or second, in
  a zone that the report states, unless `--listed-on` rules out the year.
- Every row that's read as an entry, and every line that's unread or repeated, becomes an item of the
  report with its own line number. A line that's skipped as blank is blank.

Checked on every run, with a proof that the check can't be bypassed: no present file accounts for two
entries, and every entry gets one verdict.

Only tested: reading the rows and headings, all that's said of wrapped listings, working out the units,
zone and years, converting to local time, choosing which file an entry is, carrying each comparison
through to its verdict, and printing. The tests use generated trees, GNU `ls` in 48 styles, and 160 mixes
of `ls` and `fold`. Other versions' and languages' lines are written by hand.

The runtime lets the program read its arguments and the time zone files, and write no file.
