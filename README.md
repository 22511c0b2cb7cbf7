# oldlisting

Sometimes the only record of an old archive is the output of `ls -lR` that somebody saved years ago. This
program compares such a listing with the folder that survives, and tells you what has been lost or changed.
It works out the listing's columns, date style, size units and time zone for itself, and allows for rounded
sizes, missing years and damaged names.

It only reads names and metadata, and never modifies anything. So when it calls a file consistent, nothing
in the listing contradicts that file, but its bytes may still differ.

If a verdict surprises you, see [Limits](#limits). Read
[the first of them](#a-loss-or-a-change-can-be-hidden) before you trust a clean report.

## Running it
Build it with `stet release -o out/oldlisting`, and run `out/oldlisting LISTING TREE`. TREE is the folder
that was listed, and LISTING is the saved text, or `-` for standard input. This example makes a small
archive and an old listing of it, and then compares them:

```sh
mkdir -p archive/boats && cd archive
truncate -s 1500 café.txt && truncate -s 9000 boats/log && touch -d 2009-03-14 café.txt boats/log
chmod 755 boats && chmod 644 café.txt boats/log && cd ..
cat > listing.txt <<'END'
$ ls -lRh
.:
total 12K
drwxr-xr-x 2 ann crew 4.0K Mar 14  2009 boats
-rw-r--r-- 1 ann crew 1.5K Mar 14  2009 caf??.txt

./boats:
total 8.0K
-rw-r--r-- 1 ann crew 2.0K Mar 14  2009 log
-rw-r--r-- 1 ann crew  310 Jun  2 18:40 rota
END
out/oldlisting listing.txt archive
```
```
# Top folder: .
# Columns: mode, links, owner, group, size, date, name
# Sizes: rounded, in powers of 1024
# Dates: like Mar 14 09:26, or Mar 14 2009
# Time zone: this machine's
# Missing years: any
1	unread	$ ls -lRh
4	consistent	boats
5	consistent	café.txt	listed as "caf??.txt"
9	changed	boats/log	size was 2.0K, now 9,000 bytes
10	missing	boats/rota
# Entries: 2 consistent, 1 changed, 1 missing, 0 impossible to judge. Other lines: 0 repeated, 1 unread.
```

The lines that start with `#` say how the listing was understood, so check them for a wrong guess. Each of
the others has a line number from the listing, a verdict, a path and perhaps a reason, with tabs between
them. Control characters and bytes that aren't UTF-8 are escaped in octal.

Each file, folder or link that was listed is an **entry**, and gets one of the first four verdicts.

| Verdict | What it means |
|-|-|
| `consistent` | It's there, and agrees with all that the listing says. |
| `changed` | It's there, but something differs. |
| `missing` | It wasn't found. |
| `unknown` | It's impossible to judge, for the reason that's given. |
| `repeated` | This row was pasted twice, so it isn't another entry. |
| `unread` | This line wasn't understood. |

The program exits with 1 if anything is changed or missing, or else with 3 if anything is unknown or unread,
or else with 0. It exits with 2 if it can't run, as when the listing is empty.

| Option | What it does |
|-|-|
| `-q`, `--quiet` | Leaves out the consistent entries. |
| `--moves` | Looks elsewhere in TREE for what's missing. |
| `--unlisted` | Shows what the listing doesn't mention. |
| `--zone NAME` | Gives the listing's time zone, such as `Europe/Paris`. |
| `--listed-on DATE` | Gives the day that it was made, such as `2009-08-01`. This fixes the missing years. |
| `--block-size BYTES` | Says how many bytes a size with no suffix counts. |
| `--ignore-times`, `--ignore-permissions` | Allow for a tree that was copied without them. |
| `--ignore-case` | Allows for a tree whose names have changed their capitals. |

## What's proved, and what's only tested
The judging is proved, but the reading and the guessing that come before it are only tested. The proofs take
as given the rows and their folders, the tree as it was read, the top folder, the units, the zones and the
years. If one of those is wrong, a verdict can be wrong too. Nor do the proofs promise a firm answer, since
a program that called nearly everything impossible to judge would meet them. `src/rules.stet` has the rules
for a verdict.

**Proved of the verdicts, before any moves:**
- **One file, one entry.** No present file accounts for two entries.
- **The right place.** A consistent or changed entry has a file whose name the row may stand for, in the
  present folder that its listed folder was matched with. With `--ignore-case`, it may be in a variant of
  that, or of one that its listed folder tied for or was merged into.
- **Consistent means that nothing differs, and changed that something does.** What's compared is the kind,
  a link's target, the permissions of anything but a link, and a file's size and date. Times or
  permissions that you ask to ignore are left out.
  - A size differs if it's at least one last digit from the printed one. But a file that may just have
    been listed in blocks is neither changed in size nor consistent.
  - A date differs if the file's time is outside the printed day, minute or second in every zone that's
    assumed, and a copy can't just have dropped its fraction of a second. It also differs if `--listed-on`
    rules out the year.
  - A date that fits only some of the zones, or an unlikely year, is never consistent.
  - No guess replaces a zone, day or block size that you give. But a row's own offset, such as `+0100`,
    counts before `--zone`.
- **Missing means that it looked.** An entry is only missing if its folder was read without trouble, is
  itself missing, or was seen to be neither a folder nor a link. With `--ignore-case`, its folder may
  instead have tied for, or been merged into, ones that were read without trouble.
- **What's plainly there isn't missing.** If a file in the entry's own folder has exactly the listed name,
  the entry is only missing when another entry has that file, or may have. With `--ignore-case`, that goes
  for the name in any case, but not for the folder's variants. It leaves out names with `?` or `�`, a row
  whose name may go on in the next line, and a link whose size points to another of its arrows.

**Proved of the report, with any options:**
- **A file that's found elsewhere is compared alike.** Its differences are worked out by the rules above.
  That it's the right file, and that the move itself is reported, are only tested.
- **Nothing accounted for is unlisted.** No file that accounts for an entry is on an unlisted line, or is
  inside a folder that's shown `with N more inside`.
- **No row vanishes.** Each row is an entry or is shown as repeated, except those for `.` and `..`. It's
  only repeated if an earlier line is the same, letter for letter.
- **Other lines are shown as unread,** unless they're blank, end in a colon, or are a total that doesn't
  come right after a row.
- **That's what is printed.** Each entry gets one line, with its line number and verdict, as does each
  unread or repeated line. `--quiet` leaves out just the consistent ones. The exit code follows from them.
- **Nothing is modified.** The program only reads files, and runs no other program. The runtime also
  limits it to its arguments and the time zone files.

**Checked on every run,** and the program would stop before printing otherwise:
- Every entry gets a verdict, and only one.
- `--moves` only alters entries that were missing, and only gives them files that account for no other.

**Only tested:**
- **Reading the listing is only tested.** That covers splitting it into lines, reading its rows, and all
  that's said below of damaged and wrapped ones. It also covers which lines that look like headings or
  totals are remarks, which folder each row is in, and whether two rows that are the same stand for one
  file.
- **So is every guess.** The program guesses which folder of the listing TREE stands for, which row may be
  cut off and what it could be the start of. It guesses the units, any block size that too few files show,
  the zone, the years, and the offset from UTC that applies to each file.
- **So is the matching of names.** The proofs rely on the program's own answers for which spellings may
  stand for a name or a target, and for which names only differ in case.
- **So is the choice among several files or folders that fit,** and the preference for exactly the listed
  name. It's therefore only tested that case alone makes nothing missing or changed with `--ignore-case`.
  The same goes for searching every variant of a folder, and for whether a folder counts as merged, and into
  which.
- **So are the doubts.** Tests check that an entry is only impossible to judge when it has to be, and that
  it is if its folder may really be one that can't be read, or has such a variant.
- **So is the rest of `--moves` and `--unlisted`.** A slow model checks what's spare, where an entry has
  moved to and that it fits there, and which file in a moved folder is which. It also checks ties, hints,
  and that every spare name is shown or counted. It only uses plain names, in either case.
- **So is noticing each failure to read the tree.** That's tried on the real disk, and by failing each call
  in turn on a fake one.
- **So are the passing on of the options,** and the report's order, paths, escapes, reasons and `#` lines.

The tests use generated trees, GNU `ls` in 49 styles, 160 mixes of `ls` and `fold`, and its listings in five
styles of size, damaged line by line. Other versions' and languages' lines are written by hand. To run the
proofs and the tests, use `stet prove --thorough` and `stet test --thorough --scripts`.

## What it can read
It reads the output of `ls -lR` from GNU, BSD or BusyBox.
- **Columns** for inodes, blocks, owners, groups and labels may be there or not.
- **Sizes** may be bytes, a bare count of blocks, or like `1,234`, `1.3K`, `1,3k`, `68B` or `2kB`. A total
  is read alike in each style, so `total 8.0K` is like `total 8`, and `total 0K` like `total 0`.
- **Dates** may be like `Mar 14 09:26`, `14. Mär 2009` or `14 mar 09.26`, or in the three ISO styles or that
  of BSD's `-T`. The months may be English, German, French, Spanish, Italian, Dutch or Portuguese.
- **Names** may be raw, quoted or escaped, and may have the marks of `-F` or arrows of their own. They may
  have `?` or `�` for some characters, be in Windows-1252 or garbled from it, or be both garbled and
  replaced, as in `StraÃ?e`. Their accents may be composed or separate, and their spaces trimmed or run
  together. They may have a terminal's blanks after them, or be broken across lines.

**A damaged listing** can still be used. Remarks, pastes that overlap, and a lost start, end or heading make
nothing missing or changed, [within limits](#the-listing-is-damaged), though some rows may be impossible to
judge.
- If all the headings are inside one folder, such as `/home/ann/archive/photos`, that folder is also looked
  for below TREE, as `photos`, `archive/photos` and so on. The place that has the most of its names wins.
- A last row with no line break may be cut off. It's impossible to judge, and not missing or changed in its
  target, if it could be the start of the row of a file that no other entry has. If you know that it's
  whole, add the line break.

**A wrapped listing** can be used too, [within limits](#the-listing-is-wrapped). Mail and editors wrap long
lines, inside words or at spaces, which they may trim. The later pieces of a line are shown as unread, but
are still used to find the file. A folder's wrapped row and its heading are one entry, on the row's first
line, under the whole name.

## Reorganized archives
`--moves` and `--unlisted` work, alone or together, with what's **spare**. A present name is spare unless it
accounts for an entry, or it or a folder above it could be an entry that's impossible to judge. With `-q`
and both options, a report can look like this:
```
3	changed	pictures	moved from "photos"
4	unknown	chart	could have moved to "boats/chart" or "kit/chart"
5	missing	agm.doc	perhaps "minutes.doc"
-	unlisted	2021	with 3 more inside
-	unlisted	minutes.doc
# Unlisted: 5
```
A folder has moved to a spare one, of any name, that has over half of its files. What moved along with
it is judged there, so `-q` shows a renamed folder in one line. A single file has moved if its name, size
and date are found elsewhere. A renamed one stays missing, but may get a hint. Unlisted lines don't
affect the exit code. NOTES.md has the exact rules.

## Changed capitals
Case matters in every name, unless you give `--ignore-case`. Then a listed name also stands for one that
differs in the case of its letters. That goes for every kind of entry, for the search for the top, and for
`--moves` and `--unlisted`. Case isn't a change:
```
3	consistent	PHOTOS	listed as "Photos"
9	consistent	PHOTOS/DOOR.JPG	listed as "Door.jpg"
```
It covers every alphabet, one letter for one, so `É` is `é`, but `e` isn't, and `SS` isn't `ß`. It combines
with the other respellings, so `caf??.txt` stands for `CAFÉ.TXT`.

A folder may have been split, or merged with another. So what isn't found in its own folder is looked for in
that one's **variants**: the folders whose paths differ from it only in case. It's judged there, and hasn't
moved. Here `Photos` and `photos` were both copied into `PHOTOS`, which can only account for one of them:
```
3	consistent	PHOTOS	listed as "Photos"
4	unknown	photos	merged into "PHOTOS"
8	consistent	PHOTOS/Boat.jpg
9	consistent	PHOTOS/Door.jpg
13	consistent	PHOTOS/Oar.jpg
```
If two listed folders fit one present folder equally, or one fits two variants equally, they're impossible
to judge, but their contents are still judged there.

## Limits
Start from what you saw. Where the cure is to edit the listing, do that in a copy.

| What you saw | Where to look |
|-|-|
| The report is cleaner than it should be. | [A loss or a change can be hidden](#a-loss-or-a-change-can-be-hidden) |
| An untouched file is changed in size or date. | [Sizes and dates](#sizes-and-dates) |
| A missing path is one that never existed. | [Misread rows and names](#misread-rows-and-names), or a [damaged](#the-listing-is-damaged) or [wrapped](#the-listing-is-wrapped) listing |
| `--moves` or `--unlisted` got something wrong. | [Moves and unlisted files](#moves-and-unlisted-files) |
| `--ignore-case` got something wrong. | [Ignoring case](#ignoring-case) |
| Rows are unknown or unread. | [Rows that aren't judged](#rows-that-arent-judged) |
| It's slow, or runs out of memory. | [Speed and memory](#speed-and-memory) |

### A loss or a change can be hidden
Most of these can end with exit code 0.
- **A copy inside the archive can be checked in its place,** even if the listing is whole. Say that the
  listing is of `archive`, and there's now a backup at `archive/archive`. If the real top has lost a file,
  the backup has more of the listed names, so it's the one that's compared, and all is consistent. With
  `-q`, the only sign is `# Top folder: .` where you'd expect `archive`. Move the backup out, or make each
  heading start with `.` in place of `archive`.
- **A guessed time zone can explain away changed dates.** Three of 23 can be enough. With 20 January files
  untouched, and three July ones moved by an hour, it chose Africa/Casablanca and called them all
  consistent. With days alone, a zone can also hide three files that moved to the next morning. If a copy
  moved half or more of the times by an hour, the untouched files can be called changed as well. Check
  `# Time zone`, and give `--zone`.
- **A date with no year can fit the wrong one.** If it's the only such date, a file that's six years older
  is consistent. Give `--listed-on`. Even that allows six months on either side, so with `2009-08-01`, a row
  of `Feb  1 09:26` fits a file from 2010.
- **Two files can be taken for one.** If `a b` and `a  b` had the same size and date, and an editor ran
  their spaces together, they're one entry and a `repeated` line. The loss of one then goes unnoticed. Check
  by hand any repeat that you can't explain.
- **`--moves` can take a look-alike for a lost file.** No contents are read, so a copy or a stranger with
  the same name, size and date will do. That's likelier with `--ignore-times` or with rounded sizes, where a
  file of 20,100 bytes can have "moved" to one of 19,900. Check by hand the moves that matter.
- **A lost folder can be taken for one that was printed like it,** as `????????`. Such folders are told
  apart by what was listed in them, so that happens if a survivor has changed until it's more like the lost
  one. Put the real names back in the listing.
- **A link whose target was printed as `?` fits other targets too.** One to `дом`, listed as `??????` with a
  size of 6, is still consistent once it leads to `лодках`, of 12 bytes. Check such links by hand.
- **A file that has grown can look like a count of blocks.** If too few files show a block size, but one
  fits every file that was found, a size that only fits as blocks is impossible to judge, even if the file
  really grew that much. Give `--block-size 1`.
- **Some things are never compared.** They are contents, owners, link counts, device numbers, a link's
  permissions, and the size and date of anything but a regular file.

### Sizes and dates
These can make an untouched file changed.
- **The block size can be guessed wrongly.** Bare sizes are taken for blocks of 512, 1,000, 1,024, 1,000,000
  or 1,048,576 bytes if enough files show it. That fails if the block is another size, or if there are only
  a few files, such as two, and one has changed so that no size fits them all. A link with several arrows
  can then be called missing too. Give `--block-size`, with 1 for bytes.
- **The zone can be guessed wrongly,** as is said above. Give `--zone`.
- **A time has to be inside the printed day, minute or second.** So a file that went from 09:26:59 to
  09:27:00 is changed against `09:26`. A disk that keeps times to 2 s, as a memory stick may, makes the odd
  seconds of `--full-time` changed. Look at the two times in the reason, or give `--ignore-times`.

### Misread rows and names
These can make a file missing under a name that it never had, even if the listing is just as `ls` wrote it.
- **An owner who's named like a month can be read as the date,** if the group is a small number and most
  sizes have four digits. So `jan 20 1500 Mar 14  2009 a` gives `missing Mar 14  2009 a`. Change the owner's
  name.
- **A row that can't be read can be given the date in its name.** So
  `14. Jän 2009  2009-01-14 Protokoll.doc` gives `missing Protokoll.doc`, since Austria's `Jän` isn't a
  known month. The same goes for Canadian French `jui`, May in Swedish and Danish, every month in Russian,
  and French sizes such as `1 234`. Write those months in English, and take the spaces out of the sizes.
- **The start of a name can be taken for the end of the date.** That happens if every row has a day such as
  `2009-03-14` and a name that begins like `02:04 `, as when there's only one row. Where rows break before
  their names, half of them are enough. It also happens if the times have seconds but no offset, and half of
  the names begin like `+0100 `. Put those names in double quotes.
- **The end of a date can be taken for the start of the name,** if a custom `--time-style` begins like a
  known one. So `+%F %T %Z` gives `missing UTC a`. Remove the extra part from each row.
- **The curly quotes of `--quoting-style=locale` aren't understood,** so everything is missing, and
  `# Top folder` shows `‘.’`. Replace them with double quotes.
- **`--quoting-style=c-maybe` can add a folder that never existed,** if a heading is quoted and its row
  isn't. The folders `a:b/c\b` give `missing a:b/c\010`, beside the right verdicts. Ignore that line.
- **In `ls -lR *`, a folder's own quotes are taken for those of `ls`.** A folder in the top that's really
  called `"Hope"` or `'09'` gives `missing Hope` or `missing 09`, with all that's inside. Put `./` before
  its headings, though that can leave the top's own files impossible to judge.
- **The links of `--hyperlink=always` aren't understood,** though color codes are, so everything is missing.
  Remove them with `sed 's/\x1b]8;;[^\a]*\a//g'`.
- **A lost file with a backslash in its name is shown as if that were an escape.** The verdict is right, but
  `docs\readme.txt` is shown as `docs\015eadme.txt`. Take its name from the listing, by the line number.

### The listing is damaged
These leave too little trace, and can make files look missing or changed.
- **The start is lost, and no heading is left.** Give the rows' own folder as TREE.
- **The search for the top goes wrong,** when the start or BSD's first heading is lost, and the headings
  that are left are inside one folder. That happens if TREE or a shorter ending of its path has as many of
  its names, if it holds a folder with the same name as the first on the way to it, as `photos/photos` does,
  or if it's behind a link. `# Top folder` shows what TREE was taken for. Give that folder as TREE. If the
  folder is gone, TREE is taken for it, so the missing paths start inside it.
- **The end is cut off inside a row, and a line break was added after it.** Remove the line break.
- **The end is cut off, and what's left of the name fits another file,** as `log` from `log.txt` does if
  `log` hadn't been listed yet. Or the cut is in the date of the only row, or in a later piece of a wrapped
  one. Remove that row.
- **A heading is lost along with its total,** so that its rows go to the folder before. Or the start of
  `ls -lR *` is lost, so that its first rows go to the top. Put back the heading, with a blank line before
  it and `total 0` after it, or remove those rows.
- **The first heading is lost along with the blank line before it,** in BSD's listing or that of `ls -lR *`.
  That isn't mended, in any style of size. Put them back.
- **A remark that ends in a colon stands where a heading would.** That's just before a total. If the listing
  has no totals, it's before the first row, after a blank line, or anywhere if it has no blank lines either.
  In a listing of a named folder, the remark can be taken for a second one, and nearly everything is
  missing. Remove it.
- **A remark reads as a heading or a total.** It ends in a colon and is like a path, such as `./boats:`, or
  names one of the folders that `ls` was given. Or it's `total 0`, or any total in a listing that has no
  others. Remove it.
- **Two pastes overlap, but not as an exact copy.** Or the overlap's headings all have a `?`, and their rows
  are lost or among unread lines. Remove the second copy.

### The listing is wrapped
In these cases, wrapping can make a name missing or changed. Join its pieces by hand.
- The listing is of several folders, or is cut off, or has lost or gained totals or blank lines.
- A piece by itself reads as a row, or as a heading with a slash in it, or with the next piece as a heading
  and its total. It may then be taken for that.
- A name is in over seven pieces, and only some of its breaks are at trimmed spaces. Or its later pieces
  come to more than about 2,000 bytes, which is all that's used.

### Moves and unlisted files
- **A move can be missed because the zone or the block size is wrong.** They're only worked out from files
  that are where they were listed, so a renamed folder that held every file can stay missing. So can one of
  summer files, if only winter ones stayed in place. Give `--zone` and `--block-size`.
- **Empty files, links and the like stay missing if they moved by themselves.** They only move along with
  their folder, and a folder with nothing else in it only moves along with the one above. Look for them
  among the unlisted lines.
- **What has moved into a folder that can't be read stays missing.** `--unlisted` shows such a folder if
  it's new, but not one that was empty when it was listed. Nothing in the report then says that it couldn't
  be read. Make all of TREE readable, and run again.
- **Files that a damaged listing omits are spare,** and so are those whose rows are unread. They're called
  unlisted, and can be taken for moved ones. Mend the rows that you can.

### Ignoring case
With `--ignore-case`, these can make a file that's there missing or changed. Check it by hand.
- **Exactly the listed name is preferred,** even if a file in another case fits the row better. So `log` is
  changed if it has another size, though `LOG` has the listed one. And if `README` and `readme` were listed,
  but only the first survives, as `readme`, then it's called missing and the lost one changed.
- **An entry's own folder is preferred,** even if a file in a variant fits the row better. That matters most
  for names that were printed as `?`, which fit many files and folders. One of those can then be called
  changed, and another missing.
- **A merged folder is missing if nothing that was listed below it is found,** as when it was empty. If it
  was listed as `????`, one of its files has to be there unchanged.
- **A link's target keeps its case.** A link to `Door.jpg` that now leads to `DOOR.JPG` is changed, even if
  that file was renamed with it.
- **A `?` never stands for a plain letter,** so Turkish `kapı` isn't found as `KAPI` if it was listed as
  `kap??`. Nor is `ẞ` found as `ß` if it was listed as `???`. Put the letter back in the listing.
- **A name that was garbled on the disk, and then changed its case, may not be found.** So `café` can be
  missing if it's now `cafã©`.

### Rows that aren't judged
These make rows impossible to judge or unread, but nothing missing.
- **Folders that were printed alike can tie.** If what was listed in them can't tell them apart, as when a
  lost one listed all that a survivor holds, both are impossible to judge. Put the real names back in the
  listing.
- **A remark such as `total 3.2G`, with a small t, is read as a total,** even if the others are like
  `total 8`, since `ls -h` can mix the two. The rows after it can be impossible to judge. Remove it.
- **The rows under a wrapped heading are impossible to judge.** Join its pieces.
- **A row that stops before its name is unread,** and so is the line after it. Join them.
- **A file that's really called `+0100` or a single space can go unread.** A row that ends in
  `09:26:53 +0100` is taken to have stopped before its name if an unread line follows which could finish it.
  The exception is when the rows that plainly have the shorter date are at least as many as those that may
  have the longer. A row that ends in padding before such a line has always stopped. Put the name in double
  quotes.
- **What was in a folder that's now a link, or can't be read, is impossible to judge.** It isn't looked for
  in that folder's variants either, with `--ignore-case`. Put a readable folder in its place.

### Speed and memory
500,000 entries take about 3 s and 600 MB, or 4 s and 800 MB if they're wrapped. If their top is found below
TREE, the listing is read twice, which takes about half as long again. These take longer:
- **A large folder of names in another alphabet is slow if they aren't found as listed.** 20,000 Cyrillic
  names that are now in capitals take 10 to 30 s, and 50,000 take about three minutes. If half of those
  50,000 are just lost, it's 30 s, and 20,000 Korean names that a Mac has decomposed take up to 16 s.
  `--ignore-case` doesn't have this cost.
- **A deep archive that was listed as `?` is slow, even if it's untouched.** With four folders in each,
  seven levels down, 87,000 entries take up to a minute, and 197,000 nearly five. The same tree listed in
  UTF-8 takes 3 s.
- **Names that were all printed alike are compared in pairs.** So 10,000 of them in one folder take 2 s, and
  30 such folders of 30 such folders take 10 s. If their sizes and dates are alike too, memory grows with
  the pairs, to 170 MB for 3,000. Such folders can take two or three times as long if some are lost, or are
  alike inside too.
- **Extra lines under each row cost much memory,** as from a Mac's `ls -lR@`. 100,000 files with four such
  lines each take 870 MB, and with six 3.7 GB and up to 23 s. Remove those lines, and it's 130 MB and under
  a second.
- **`--moves` and `--unlisted`** take under 1 s for 100,000 entries that have all moved, or 3 s and 1 GB for
  500,000. Among 100,000, it's up to about 7 s if most names were printed as `?`, or thousands of renamed
  folders have the same names inside. The slowest case that was found took 30 s. It had 10,000 renamed
  folders with identical files, apart from one each that was refiled.
- **`--ignore-case`** takes up to about twice as long, and up to half as much memory again, and costs
  nothing unless it's given. Each variant of a folder is searched in turn, so 20,000 files that are spread
  over 500 variants take 2 s.
