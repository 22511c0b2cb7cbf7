# Notes

## Open questions about the spec
There are none.

## Rules that must always hold
1. A difference smaller than the listing's precision is never reported as a change.
2. One present file never accounts for two listed paths, moved or not, wherever the top turns out to be.
3. Every input line is either interpreted or reported with its line number.
4. Every entry gets exactly one verdict: consistent, changed, missing or impossible to judge.
5. Nothing is called missing because the program couldn't look, or couldn't tell where to look.
6. The surviving tree and the listing are never modified.
7. Damage to the listing of an untouched archive makes nothing missing or changed, within the limits that
   README.md gives. That covers wrapping, a lost start, a lost heading, a cut inside the last row and a
   remark anywhere. It holds with any style of size, since a real total is read alike however it's printed.
8. `--moves` never alters the verdict, path or reason of an entry that wasn't missing without it.
9. Nothing that accounts for an entry is ever called unlisted.
10. With `--ignore-case`, case alone never makes an entry missing or changed, even if it has split or
    merged folders, within the limits that README.md gives.
11. An untouched folder never loses its place to a lost one that was printed like it. If their contents
    can't tell them apart, both are impossible to judge.

## Other rules
These are the ones that neither SPEC.md nor README.md gives.

### Sizes and dates
- A time that a copy cut to whole seconds, microseconds or 100 ns still matches a finer one.
- Without `--zone`, the machine's zone is used unless another explains more dates. If it explains only
  one or two more, the dates that fit just one of the zones are impossible to judge.
- Without `--listed-on`, a yearless date fits any year. But it's impossible to judge if the file is
  over six months from where most such files are, or if they don't agree on a year.
- Bare sizes are bytes, unless most of the files, and at least two entries, fit a block size instead. A size
  is only in doubt as a count of blocks if no size has a suffix. That reason comes before a doubt about the
  date, and such a file still helps to show the zone. If it differs in another way it's changed, but not in
  size. A file listed as 0 that has grown is changed.
- K means 1,024 and kB 1,000. If neither the suffixes nor the files show which, both are allowed.

### Names and rows
- A `?` stands for itself, or for a character or a byte that isn't printable ASCII. Among the
  garbled bytes of a name like `StraÃ?e`, it stands for just one such byte, and so does `�`.
- If a link's row has several arrows and its size fits the text after one of them, the others only count
  for a present link of that size.
- Blanks at the end of a row are padding if the first total has some too. Otherwise they're the name's
  own, though after a quote, a mark, `.` or `..` they may be either.
- Two spaces after an ISO day end the date, even before a name like `02:04 a`, if other rows plainly
  have a day alone or are like `03-14 09:26`. A piece of a date, or the padding after it, isn't a name.
- A folder that only a heading mentions is an entry on that heading's line. Rows for `.` and `..` aren't
  entries, even with a space in front or quotes, unless a heading names such a folder.
- A row is impossible to judge if its heading is lost, or if its name has a slash, as from `find -ls`.
  So are the rows below a folder, if a heading that was just lost may be that of one printed like it.

### Which file is which
- A present file is one name in one folder, so two hard links can account for two listed paths.
- An exact spelling gets its file before a loose one, and then a better fit before a worse. Of folders
  that were printed alike, a sample of their contents may show that one fits best, but a folder only loses
  or ties on all that's listed below it.
- An entry that fits several files equally is consistent if it agrees with them all, and is otherwise
  impossible to judge. So are entries that outnumber the files that fit them equally.
- A name that's listed twice for one file is impossible to judge the second time. Names with a `?` count
  as two files if they're rows under one heading, unless they're folders and only one has its own.
- No link is followed below TREE.
- Whatever isn't found below a folder is impossible to judge if that folder's listed name fits another
  present one too, and any part of that other one can't be read.

### The top
- In the search for the top, an ending isn't tried if its first name is a folder that's listed directly in the
  one that's looked for. A tie goes to TREE, and then to the shorter ending. An ending that can't be read counts
  as having all the names, but loses a tie, so what may be in it is impossible to judge. The winning ending's
  folders are entries, and paths run from TREE.
- Rows before the first heading are in the folder above that heading's, if one of them is a folder and no
  other heading is lost in between. With no folder and no total, before a heading such as `boats:`,
  they're in the top, as from `ls -lR *`. Otherwise their heading is lost.

### Headings, totals and remarks
- A line that ends in a colon isn't a heading in any of these cases:
  - It would be the top's, but the next heading puts one of the top's folders somewhere else.
  - It comes between a real one and its total, unless it has a blank line before it and the total right
    after it. If several such lines come after a blank one and before a total, and none starts like another
    heading, none is believed.
  - It starts like no other, and comes in the middle of one folder's headings.
  - A row comes next, and it lacks the `./` or `/` of most headings, or has no slash in a listing with totals.
  - The listing has no totals, and it has no slash and no blank line before it. But it's let be if another
    starts like it, or the listing is plainly of several folders and has no blank lines.
- The rows after an unread line that ends in a colon are impossible to judge, unless it comes between a
  heading and its total. If that heading has no `./` or `/`, no blank line may come between them. A remark
  that doesn't end in a colon never parts a heading from its total or its rows.
- A total is unread if it follows a row with no heading or blank line between them. It's a remark if it
  isn't zero and comes before every heading and row, unless rows come next. It's one too if its word has a
  capital where other totals' words have none, unless it's between a heading and its rows.
- If a run of lines with a heading in it comes twice in a row, the second is a repeat. Remarks in or
  between the runs don't count. But if all of its headings have a `?`, one of them has to come more often
  than its row.

### Cut and wrapped lines
- Only names and targets decide whether a last row could be the start of another, and `.` and `..` count for
  a folder's row. If its folder is missing, so is the row. Such a row doesn't show that the listing has no
  `-F` marks. Half a color code or half a UTF-16 character at its end is ignored.
- If a later piece of a name looks like a heading or a total, the rows after it in that folder are
  impossible to judge, unless a heading shows that it's part of the name.
- A heading belongs to an unbroken row that spells it before any wrapped one.
- No piece of a wrapped heading is believed by itself. A line that's a whole heading, for a folder that has a
  row, isn't a piece.

### What's spare
- `--moves` and `--unlisted` start from the verdicts, top, units, zones and years that a run without them has.
- What's in variants that tie is spare, if they were looked in, though their entry is impossible to judge.
- A row whose heading is lost could be its name in any folder. A row with a slash could be that path, or
  any ending of it, from its own folder. A row that may be in a folder that can't be read in full could
  be whatever has its listed path. A name's second row could be what its first is.

### `--moves`
- Only regular files not listed as 0 are evidence. One fits a spare regular file if its size, and its date
  unless times are ignored, agree beyond doubt. Permissions settle no tie, and nor do exact spellings,
  except as `--ignore-case` says below.
- Folders come first. A missing folder's score at a spare folder is how many missing files listed below
  it, at any depth, fit at the same relative path there, under a name they may stand for. It must be over
  half of all the evidence listed below it.
- The highest score is settled first, and the rest are scored on what's left. A tie goes to the shallower
  spare folder, then to one with the listed name. If that leaves a tie, a folder is settled before those
  listed inside it.
- A moved folder's contents are judged in it as usual, among what's spare. Those not found keep their
  listed paths, and are looked for too.
- Then each file of evidence that's still missing has moved if it fits a spare file whose name it may
  stand for.
- An entry is impossible to judge if it has several equally good places, or another entry has as good a
  claim to its place. Its reason names them by whole paths, in byte order, and ends in `but so could
  another entry` whenever any of them is claimed. Such a folder's missing contents get `its folder
  couldn't be identified`.
- A file of evidence that's still missing gets a hint if exactly one spare regular file fits it under
  another name, or else exactly one has its name. If several entries would get the same hint, none does.
  The hinted file stays spare.
- A moved entry is changed, at its present path. `moved from` comes before its other differences, and
  takes the place of `listed as`.

### `--unlisted`
- What's still spare comes after the numbered lines, in byte order of path. `# Unlisted` counts every
  spare name, and comes just before `# Entries`.
- A folder with only spare things inside is one line, which counts them at every depth.
- A folder that can't be read, or a name that can't be examined, has the reason `can't be read`, and the
  folders above it aren't collapsed.

### `--ignore-case`
- A name in another case is a loose spelling, like any other, wherever a listed name is looked for. That
  includes what a cut-off row could be the start of, and what isn't spare.
- Letters are paired by Unicode's simple case folding. Turkish `ı` is `I` too, and `İ` is `i`, but `ı` isn't
  `i`, and `İ` isn't `I`. A run of `?` may count a letter's bytes in either case.
- Rows for `Log` and `log` are two entries, and a listed folder `photos` doesn't rule out an ending that starts
  with `Photos`.
- Once every entry at one depth has looked in its own folder, those that would be missing look in its
  variants, among the names that account for no other. Candidates in several folders are named by their paths.
- Among the folders that a listed name may stand for, each is weighed by what's in all of its variants, and
  then by what's in itself.
- Variants are also searched for the contents of a folder that's now a file, or that ties only among
  variants of each other.
- A listed folder that loses its place to another, for the case of their names, is `merged into` the whole
  path where the first thing listed below it is found, or may be. If the way its name was printed hides its
  case, as `????` does, the unchanged thing that shows the merge can be anything but a folder.
- The search for the top goes through variants too, and counts the names in all of an ending's.
- What isn't found is impossible to judge if a variant of its folder, or of one above it, can't be read.
- Among `--moves`' equally good places, one that only has an entry's name in another case doesn't count if
  the entry has a place with exactly its name, or if the place has exactly the name of another that
  claims it. Nor does it count for a hint by name, if a spare regular file has exactly that name.
