# oldlisting

Compares a folder with the output of `ls -lR` that somebody saved years ago. It works out the
listing's columns, date style, size units and time zone, and calls each entry **consistent**,
**changed**, **missing** or **unknown** (impossible to judge). It only reads names and metadata, so
"consistent" means that nothing in the listing contradicts the file, not that its bytes are the same.

Build it with `stet release -o out/oldlisting`, and run `oldlisting LISTING TREE`. TREE stands for the
folder that was listed, and LISTING may be `-` for standard input.

```sh
mkdir -p archive/boats && cd archive
truncate -s 1500 café.txt && truncate -s 9000 boats/log && touch -d 2009-03-14 café.txt boats/log
chmod 755 boats && chmod 644 café.txt boats/log && cd ..
cat > listing.txt <<'END'
$ ls -lRh
.:
total 12K
drwxr-xr-x 2 ann crew 4.0K Mar 14  2009 boats
-rw-r--r-- 1 ann crew 1.5K Mar 14  2009 caf??.txt

./boats:
total 8.0K
-rw-r--r-- 1 ann crew 2.0K Mar 14  2009 log
-rw-r--r-- 1 ann crew  310 Jun  2 18:40 rota
END
oldlisting listing.txt archive
```
```
# Top folder: .
# Columns: mode, links, owner, group, size, date, name
# Sizes: rounded, in powers of 1024
# Dates: like Mar 14 09:26, or Mar 14 2009
# Time zone: this machine's
# Missing years: any
1	unread	$ ls -lRh
4	consistent	boats
5	consistent	café.txt	listed as "caf??.txt"
9	changed	boats/log	size was 2.0K, now 9,000 bytes
10	missing	boats/rota
# Entries: 2 consistent, 1 changed, 1 missing, 0 impossible to judge. Other lines: 0 repeated, 1 unread.
```
Tabs separate the line number, the verdict, the path and the reason. Control characters and bytes
that aren't UTF-8 are escaped in octal. A line that wasn't understood is shown as `unread`, and a row
that was pasted twice as `repeated`.

| Option | |
|-|-|
| `-q`, `--quiet` | Leave out the consistent entries. |
| `--moves` | Look elsewhere in TREE for what's missing. |
| `--unlisted` | Show what the listing doesn't mention. |
| `--zone NAME` | The listing's time zone, such as `Europe/Paris`. |
| `--listed-on DATE` | The day that it was made, such as `2009-08-01`. This fixes the missing years. |
| `--block-size BYTES` | What a size with no suffix counts. |
| `--ignore-times`, `--ignore-permissions` | For a tree that was copied without them. |
| `--ignore-case` | For a tree whose names have changed their capitals. |

It exits with 1 if anything is changed or missing, or else with 3 if anything is unknown or unread,
or else with 0. It exits with 2 if it can't run.

## Reorganized archives
`--moves` and `--unlisted` work, alone or together, with what's **spare**: the present names that account
for no entry, and couldn't be one that's impossible to judge, or be inside one. With `-q` and both:
```
3	changed	pictures	moved from "photos"
4	unknown	chart	could have moved to "boats/chart" or "kit/chart"
5	missing	agm.doc	perhaps "minutes.doc"
-	unlisted	2021	with 3 more inside
-	unlisted	minutes.doc
# Unlisted: 5
```
A folder has moved to a spare one, of any name, that has over half of its files. What moved along with
it is judged there, so `-q` shows a renamed folder in one line. A single file has moved if its name, size
and date are found elsewhere. A renamed one stays missing, but may get a hint. Unlisted lines don't
affect the exit code. NOTES.md has the exact rules.

Their limits:
- **A look-alike can be taken for a moved file.** No contents are read, so a copy or a stranger with the
  same name, size and date can hide a loss. That's likelier with rounded sizes or `--ignore-times`.
- **Files that a damaged listing omits are spare.** They're called unlisted, and can be taken for moved
  ones. That includes those whose rows are unread.
- **If nothing stayed in place, the zone and the block size may have to be given.** They're only worked
  out from files that are where they were listed. Give `--zone` and `--block-size`.
- Empty files, links and the like only move along with their folder, and a folder with nothing else in it
  only moves along with the one above.
- What has moved into a folder that can't be read stays missing. `--unlisted` shows such a folder.

## Changed capitals
With `--ignore-case`, a listed name also stands for one that differs in the case of its letters. That goes
for every kind of entry, for the search for the top, and for `--moves` and `--unlisted`. Case isn't a change:
```
3	consistent	PHOTOS	listed as "Photos"
9	consistent	PHOTOS/DOOR.JPG	listed as "Door.jpg"
```
It covers every alphabet, one letter for one, so `É` is `é`, but `e` isn't, and `SS` isn't `ß`. It combines
with the other respellings, so `caf??.txt` stands for `CAFÉ.TXT`.

A folder may have been split, or merged with another. So what isn't found in its own folder is looked for in
that one's **variants**: the folders whose paths differ from it only in case. It's judged there, and hasn't
moved. Here `Photos` and `photos` were both copied into `PHOTOS`, which can only account for one of them:
```
3	consistent	PHOTOS	listed as "Photos"
4	unknown	photos	merged into "PHOTOS"
8	consistent	PHOTOS/Boat.jpg
9	consistent	PHOTOS/Door.jpg
13	consistent	PHOTOS/Oar.jpg
```
If they fit it equally, both are impossible to judge, but their contents are still judged.

Its limits:
- **Exactly the listed name is preferred,** even if a file in another case fits the row better. So `log` is
  changed if it has another size, though `LOG` has the listed one.
- **So is an entry's own folder,** even if a file in a variant fits the row better. That matters most for
  names that were printed as `?`, which fit many files and folders. One of those can then be called changed,
  and another missing.
- **A merged folder is missing if nothing that was listed below it is found,** as when it was empty. If it
  was listed as `????`, one of its files has to be there unchanged.
- What was in a folder that's now a link, or can't be read, isn't looked for in its variants.
- **A link's target keeps its case.** A link to `Door.jpg` that now leads to `DOOR.JPG` is changed.
- A `?` never stands for a plain letter, so Turkish `kapı` isn't found as `KAPI` if it was listed as `kap??`.
  Nor is `ẞ` found as `ß` if it was listed as `???`. Put the letter back in a copy of the listing.
- A name that was garbled on the disk, and then changed its case, as `cafã©` did, may not be found as `café`.

## What it reads
- **Columns:** with or without inodes, blocks, owners, groups and labels.
- **Sizes:** bytes, `1,234`, `1.3K`, `1,3k`, `68B`, `2kB` or a bare count of blocks. A total is read alike in
  each style, so `total 8.0K` is like `total 8`, and `total 0K` like `total 0`.
- **Dates:** `Mar 14 09:26`, `14. Mär 2009`, `14 mar 09.26`, the three ISO styles and BSD's `-T`, with
  the months of English, German, French, Spanish, Italian, Dutch and Portuguese.
- **Names:** raw, quoted or escaped, with the marks of `-F`, with arrows of their own, with `?` or `�`
  for characters, in Windows-1252 or garbled from it, both garbled and replaced, as in `StraÃ?e`, with
  composed or separate accents, with their spaces trimmed or run together, with a terminal's blanks after
  them, or broken across lines.

## Guesses that can be wrong
- **The block size.** Bare sizes are taken for blocks of 512, 1,000, 1,024, 1,000,000 or 1,048,576 bytes
  if enough files show it. If too few do, but one of those fits every file that was found, a size that
  only fits as blocks is impossible to judge, even if the file really grew that much. If one of the few
  has changed so that none fits them all, or the block is another size, untouched files are called
  changed, and a link with several arrows can be called missing. Give `--block-size`, with 1 for bytes.
- **The zone.** If a copy moved half or more of the times by an hour, those files can be called
  consistent, and the untouched ones changed. Give `--zone`.
- **Where the date ends.** Names can be taken for the end of the date, and then called missing, in two
  cases: if every row has a day such as `2009-03-14` and a name that begins like `02:04 `, or if the times
  have seconds but no offset and half of the names begin like `+0100 `. Where rows break before their
  names, half of the names are enough in the first case too. Put those names in double quotes.
- **Folders that were printed alike,** as `????????`, are told apart by what was listed in them. If that
  can't tell, as when a lost one listed all that a survivor holds, both are impossible to judge. But a
  survivor that has changed until it's more like the lost one is taken for that.
- **Repeats.** If two files had the same size and date, and names that differed only in spaces that an
  editor removed, they're one entry and a `repeated` line. The loss of one then goes unnoticed, and the
  exit code can be 0. Check by hand any repeat that you can't explain.

## Damaged listings
Remarks, pastes that overlap, and a lost start, end or heading make nothing missing or changed, though
some rows may be impossible to judge.
- If all the headings are inside one folder, such as `/home/ann/archive/photos`, it's also looked for
  below TREE, as `photos`, `archive/photos` and so on. The place that has the most of its names wins.
- A last row with no line break may be cut off. It's impossible to judge, and not missing or changed in
  its target, if it could be the start of the row of a file that no other entry has. If you know that
  it's whole, add the line break.

These leave too little trace, and can make files look missing or changed. Make any edits in a copy.
- The start is lost, and no heading is left. Give the rows' own folder as TREE.
- The start or BSD's first heading is lost, the headings that are left are inside one folder, and the
  search for it goes wrong. That happens if TREE or a shorter ending has as many of its names, if it
  holds a folder with the same name as the first on the way to it, as `photos/photos` does, or if it's
  behind a link. Give that folder as TREE. `# Top folder` shows what TREE was taken for. If the folder
  is gone, TREE is taken for it, so the missing paths start inside it.
- The end is cut off inside a row, and a line break was added after it. Remove the line break.
- The end is cut off, and what's left of the name may stand for the whole name of another file, as `log`
  from `log.txt` does if `log` hadn't been listed yet. Or the cut is in the date of the only row, or in a
  later piece of a wrapped one. Remove that row.
- A heading is lost along with its total, so that its rows go to the folder before, or the start of
  `ls -lR *` is lost, so that its first rows go to the top. Put back the heading, with a blank line before
  it and `total 0` after it, or remove those rows.
- In BSD's listing or that of `ls -lR *`, the first heading is lost along with the blank line before it. Put
  them back.
- A remark that ends in a colon stands where a heading would. That's just before a total, or if the listing
  has no totals, before the first row, after a blank line, or anywhere if it has no blank lines either. In a
  listing of a named folder it can be taken for a second one, and nearly everything is missing. Remove it.
- A remark that ends in a colon reads as a path, such as `./boats:`, or names one of the folders that `ls`
  was given. Or one reads as a total, and is `total 0` or is in a listing that has no others. Remove it.
- A remark such as `total 3.2G`, with a small t, is read as a total, even if the others are like `total 8`. The
  rows after it can be impossible to judge. Remove it.
- An overlap isn't an exact copy, or its headings all have a `?` and their rows are lost or among unread
  lines. Remove the second copy.

## Wrapped listings
Mail and editors wrap long lines, inside words or at spaces, which they may trim.
- The later pieces of a line are shown as unread, but are still used to find the file.
- A folder's wrapped row and its heading are one entry, on the row's first line, under the whole name.
- A row that stops before its name is unread, and so is the line after it.
- The rows under a heading that's itself wrapped are impossible to judge.

A row that ends in `09:26:53 +0100` may have stopped before its name, or may be a file called `+0100`.
The rule is that if an unread line follows which could finish it, it has stopped, unless the rows that
plainly have the shorter date are at least as many as those that may have the longer. A row that ends
in padding before such a line has always stopped. So a file that's really called `+0100` or a single
space can go unread, but isn't called missing on a guess.

Wrapping the listing of an untouched archive makes nothing missing or changed, within these limits:
- The listing is of one folder, isn't cut off, and has its own totals and blank lines and no others.
- A piece that by itself reads as a row, as a heading with a slash in it, or with the next piece as a
  heading and its total, may be taken for that.
- A name in over seven pieces is only found if all or none of its breaks are at trimmed spaces. Only
  about 2,000 bytes of later pieces are used.

Outside these limits a name can be called missing. Join its pieces by hand.

## Speed
500,000 entries take about 3 s and 600 MB, or 4 s and 800 MB if they're wrapped. If their top is found
below TREE, the listing is read twice, which takes about half as long again.

Names that were all printed alike are compared in pairs, so 10,000 of them in one folder take 2 s, and
30 such folders of 30 such folders take 10 s. If their sizes and dates are alike too, memory grows with
the pairs: 170 MB for 3,000. Such folders can take two or three times as long if some are lost, or are alike
inside too.

`--moves` and `--unlisted` take under 1 s for 100,000 entries that have all moved, or 3 s and 1 GB for
500,000. Among 100,000, it's up to about 7 s if most names were printed as `?`, or thousands of renamed
folders have the same names inside. The slowest that was found took 30 s: 10,000 renamed folders that
had identical files, apart from one each that was refiled.

`--ignore-case` takes up to about twice as long, and up to half as much memory again. Each variant of a
folder is searched in turn, so 20,000 files that are spread over 500 variants take 2 s.

## How sure it is
The proofs cover the judging, and not the reading or the guessing that comes before it. They take as given
the rows and their folders, the tree as it was read, the top, the units, the zones and the years. If one of
those is wrong, a verdict can be wrong too. Nor do they promise a firm answer: a program that called
nearly everything impossible to judge would meet them. `src/rules.stet` has the rules for a verdict.

**Proved of the verdicts, before any moves:**
- **One file, one entry.** No present file accounts for two entries.
- **The right place.** A consistent or changed entry has a file whose name the row may stand for, in the
  present folder that its listed folder was matched with. With `--ignore-case`, it may be in a variant of
  that, or of one that its listed folder tied for or was merged into.
- **Consistent means that nothing differs, and changed that something does.** What's compared is the kind,
  a link's target, the permissions of anything but a link, and a file's size and date. Times or
  permissions that you ask to ignore are left out.
  - A size differs if it's at least one last digit from the printed one. But a file that may just have
    been listed in blocks is neither changed in size nor consistent.
  - A date differs if the file's time is outside the printed day, minute or second in every zone that's
    assumed, and a copy can't just have dropped its fraction of a second. It also differs if `--listed-on`
    rules out the year.
  - A date that fits only some of the zones, or an unlikely year, is never consistent.
  - No guess replaces a zone, day or block size that you give. But a row's own offset, such as `+0100`,
    counts before `--zone`.
- **Missing means that it looked.** An entry is only missing if its folder was read without trouble, is
  itself missing, or was seen to be neither a folder nor a link. With `--ignore-case`, its folder may
  instead have tied for, or been merged into, ones that were read without trouble.
- **What's plainly there isn't missing.** If a file in the entry's own folder has exactly the listed name,
  the entry is only missing when another entry has that file, or may have. With `--ignore-case`, that goes for
  the name in any case, but not for the folder's variants. It leaves out names with `?` or `�`, a row whose
  name may go on in the next line, and a link whose size points to another of its arrows.

**Proved of the report, with any options:**
- **A file that's found elsewhere is compared alike.** Its differences are worked out by the rules above.
  That it's the right file, and that the move itself is reported, are only tested.
- **Nothing accounted for is unlisted.** No file that accounts for an entry is on an unlisted line, or is
  inside a folder that's shown `with N more inside`.
- **No row vanishes.** Each row is an entry or is shown as repeated, except those for `.` and `..`. It's
  only repeated if an earlier line is the same, letter for letter.
- **Other lines are shown as unread,** unless they're blank, end in a colon, or are a total that doesn't
  come right after a row.
- **That's what is printed.** Each entry gets one line, with its line number and verdict, as does each
  unread or repeated line. `--quiet` leaves out just the consistent ones. The exit code follows from them.
- **Nothing is modified.** The program only reads files, and runs no other program. The runtime also
  limits it to its arguments and the time zone files.

**Checked on every run,** and the program would stop before printing otherwise:
- Every entry gets a verdict, and only one.
- `--moves` only alters entries that were missing, and only gives them files that account for no other.

**Only tested:**
- Splitting the listing into lines, reading its rows, and all that's said of damaged and wrapped ones.
- Which lines that look like headings or totals are remarks, which folder each row is in, and whether two
  rows that are the same stand for one file.
- Which folder of the listing TREE stands for, which row may be cut off, and what it could be the start of.
- Working out the units, any block size that too few files show, the zone and the years, and the offset
  from UTC that applies to each file.
- Which spellings may stand for a name or a target, and which names only differ in case. The proofs rely
  on the program's own answers for those.
- Choosing among several files or folders that fit, and preferring exactly the listed name. So it's only
  tested that case alone makes nothing missing or changed with `--ignore-case`.
- That every variant of a folder is searched, when a folder counts as merged, and which one it's said to be
  merged into.
- That an entry is only impossible to judge when it has to be, and that it is if its folder may really be
  one that can't be read, or has such a variant.
- What's spare, where an entry has moved to and that it fits there, and which file in a moved folder is
  which. Also ties, hints, and that every spare name is shown or counted. These are compared with a slow
  model, on plain names in either case.
- That each failure to read the tree is noticed. This is tried on the real disk, and by failing each
  call in turn on a fake one.
- Passing on the options, and the report's order, paths, escapes, reasons and `#` lines.

The tests use generated trees, GNU `ls` in 49 styles, 160 mixes of `ls` and `fold`, and its listings in five
styles of size, damaged line by line. Other versions' and languages' lines are written by hand.
