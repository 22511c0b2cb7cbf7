// These tests run the real main on a simulated machine, whose files date from 2027-03-01 08:59:59.
import server/scenarios { CommandResult, run_command }
import ./runs { expect_report }

fn with_tree(scene: fn()) {
  files: [(Str, [u8]); 3] = [("old/a", "12345"), ("old/café", "1"), ("old/d/b", "")]
  scenarios.run(main, autostart: false, files: files, scene)
}

// Returns the exit code, and the report without its comments.
fn check(options: Str, text: Str) -> (Int, List<Text>) {
  result = run_command("- old {options}", input: text)
  expect result.stderr == ""
  (
    result.exit_code,
    result.stdout.lines().filter(line => not line.starts_with("#")).map(line => Text(line)),
  )
}

const mixed = """
  $ ls -lR
  .:
  total 8
  -rw-r--r-- 1 ann 5 Mar  1  2027 a
  -rwxr--r-- 1 ann 2 Mar 14  2009 caf??
  drwxr-xr-x 1 ann 2 Mar 14  2009 d

  ./d:
  total 0
  -rw-r--r-- 1 ann 0 Mar 14  2009 gone
  -rw-r--r-- 1 ann 0 Mar 14  2009 gone
  total 0
  -rw-r--r-- 1 ann 0 Mar 14  2009 stray
  """

test "each entry and each unread line is reported with its number" with scenarios {
  with_tree(() => {
    (code, report) = check("", mixed)
    expect code == 1
    expect report == [
      "1\tunread\t$ ls -lR",
      "4\tconsistent\ta",
      "5\tchanged\tcafé\tsize was 2, now 1 byte; date was Mar 14 2009, now 2027-03-01 08:59:59; "
        + "permissions were 744, now 644; listed as \"caf??\"",
      "6\tconsistent\td",
      "10\tmissing\td/gone",
      "11\trepeated\t-rw-r--r-- 1 ann 0 Mar 14  2009 gone\tsame as line 10",
      "12\tunread\ttotal 0",
      "13\tunknown\tstray\tthe heading of its folder is lost",
    ]
    expect check("--quiet", mixed).1 == report.filter(line => not line.contains("consistent"))
  })
}

test "the exit code says whether anything differs, or is in doubt" with scenarios {
  with_tree(() => {
    expect check("", "-rw-r--r-- 1 ann 5 Mar  1 08:59 a").0 == 0
    expect check("--zone Europe/Paris", "-rw-r--r-- 1 ann 5 Mar  1 09:59 a").0 == 0
    expect check("--zone Europe/Paris", "-rw-r--r-- 1 ann 5 Mar  1 08:59 a").0 == 1
    expect check("--ignore-times --ignore-permissions", "-rwx------ 1 ann 5 Mar 14  2009 a").0 == 0
    expect check("", "hello").0 == 3
  })
}

test "a run that can't start says why" with scenarios {
  with_tree(() => {
    (arguments, message) = each(
      ("- old", "the listing is empty"),
      ("nothing old", "\"nothing\": no such file or folder"),
      ("old/a nothing", "\"nothing\": no such file or folder"),
      ("old/a old --zone Mars", "unknown time zone Mars"),
    )
    expect run_command(arguments)
      == CommandResult { exit_code: 2, stderr: "oldlisting: {message}\n" }
  })
}

test "the report says how the listing was understood" with scenarios {
  text =
    "/srv/old:\n  12 -rw-r--r-- 1 ann 5 Mar  1 09:59 a\n  13 -rw-r--r-- 1 ann 1.5K Mar  1 09:59 b"
  expected = """
    # Top folder: srv/old
    # Columns: inode or blocks, mode, links, owner or group, size, date, name
    # Sizes: rounded, in powers of 1024
    # Dates: like Mar 14 09:26, or Mar 14 2009
    # Time zone: this machine's, or as in Etc/GMT-1
    # Missing years: within six months of 2027-04-01
    2\tunknown\ta\tits date only fits if the listing is from another time zone; try --zone
    3\tmissing\tb
    # Entries: 0 consistent, 0 changed, 1 missing, 1 impossible to judge. Other lines: 0 repeated, 0 unread.

    """
  with_tree(() => {
    expect run_command("- old --listed-on 2027-04-01", input: text)
      == CommandResult { exit_code: 1, stdout: expected }
  })
}

test "the report states the units that sizes were compared in" with scenarios {
  (options, size, units, verdict) = each(
    ("", "5", "exact, in bytes", "consistent"),
    ("--block-size 4", "2", "rounded, in blocks of 4 bytes", "consistent"),
    ("--block-size 4", "5", "rounded, in blocks of 4 bytes", "changed"),
    ("", "1kB", "rounded, in powers of 1000", "consistent"),
    ("", "1M", "rounded, in powers of 1024 or 1000", "consistent"),
  )
  with_tree(() => {
    result = run_command("- old {options}", input: "-rw-r--r-- 1 ann {size} Mar  1  2027 a")
    expect result.stdout.lines().has("# Sizes: {units}")
    expect result.stdout.contains("\n1\t{verdict}\ta")
  })
}

test "each option that ignores a detail ignores no other" with scenarios {
  with_tree(() => {
    row = "-rwx------ 1 ann 5 Mar 14  2009 a"
    expect check("--ignore-times", row).1 == ["1\tchanged\ta\tpermissions were 700, now 644"]
    expect check("--ignore-permissions", row).1
      == ["1\tchanged\ta\tdate was Mar 14 2009, now 2027-03-01 08:59:59"]
  })
}

test "rows that stop before their names are unread, and the others are judged" with scenarios {
  start = "-rw-r--r-- 1 crew crew 4 2009-03-14 09:26:53.589793238 +0100 "
  text = ".:\ntotal 12\n{start}log\n{start}\ncall-outs-2004.doc\n{start}\ncall-outs-2005.doc\n"
  files: List<(Text, Int)> = [("log", 4), ("call-outs-2004.doc", 4), ("call-outs-2005.doc", 4)]
  expected = """
    3\tconsistent\tlog
    4\tunread\t{start}
    5\tunread\tcall-outs-2004.doc
    6\tunread\t{start}
    7\tunread\tcall-outs-2005.doc
    # Entries: 1 consistent, 0 changed, 0 missing, 0 impossible to judge. Other lines: 0 repeated, 4 unread.

    """
  expect_report("", text, files, 3, expected, dates: "2009-03-14 09:26:53.589793238 +0100")
}

test "a file may be called +0100" with scenarios {
  start = "-rw-r--r-- 1 crew crew 4 2009-03-14 09:26 "
  text = ".:\ntotal 12\n{start}+0100\n{start}log\n{start}rota\n"
  files: List<(Text, Int)> = [("+0100", 4), ("log", 4), ("rota", 4)]
  expected = """
    3\tconsistent\t+0100
    4\tconsistent\tlog
    5\tconsistent\trota
    # Entries: 3 consistent, 0 changed, 0 missing, 0 impossible to judge. Other lines: 0 repeated, 0 unread.

    """
  expect_report("", text, files, 0, expected, dates: "2009-03-14 09:26")
}

test "a folder whose row is wrapped is one entry, under its whole name" with scenarios {
  text = """
    .:
    total 4
    drwxr-xr-x 2 crew crew 4096 Mar 14  2009 Committee minutes and correspondence 19
    98-2004

    ./Committee minutes and correspondence 1998-2004:
    total 4
    -rw-r--r-- 1 crew crew    4 Mar 14  2009 agm.doc
    """
  files: List<(Text, Int)> = [("Committee minutes and correspondence 1998-2004/agm.doc", 4)]
  expected = """
    3\tconsistent\tCommittee minutes and correspondence 1998-2004
    4\tunread\t98-2004
    8\tconsistent\tCommittee minutes and correspondence 1998-2004/agm.doc
    # Entries: 2 consistent, 0 changed, 0 missing, 0 impossible to judge. Other lines: 0 repeated, 1 unread.

    """
  expect_report("", text, files, 3, expected)
}

test "a wrapped folder's contents are judged" with scenarios {
  text = """
    .:
    total 4
    drwxr-xr-x 2 crew crew 4096 Mar 14  2009 Committee minutes and{" "}
    correspondence 1998-2004

    ./Committee minutes and correspondence 1998-2004:
    total 8
    -rw-r--r-- 1 crew crew    4 Mar 14  2009 agm.doc
    -rw-r--r-- 1 crew crew    9 Mar 14  2009 rota.doc
    """
  files: List<(Text, Int)> = [("Committee minutes and correspondence 1998-2004/agm.doc", 7)]
  expected = """
    3\tconsistent\tCommittee minutes and correspondence 1998-2004
    4\tunread\tcorrespondence 1998-2004
    8\tchanged\tCommittee minutes and correspondence 1998-2004/agm.doc\tsize was 4, now 7 bytes
    9\tmissing\tCommittee minutes and correspondence 1998-2004/rota.doc
    # Entries: 1 consistent, 1 changed, 1 missing, 0 impossible to judge. Other lines: 0 repeated, 1 unread.

    """
  expect_report("", text, files, 1, expected)
}

test "a wrapped folder that's gone is missing once, under its whole name" with scenarios {
  text = """
    .:
    total 8
    drwxr-xr-x 2 crew crew 4096 Mar 14  2009 Committee minutes and
    correspondence 1998-2004
    -rw-r--r-- 1 crew crew    4 Mar 14  2009 log

    ./Committee minutes and correspondence 1998-2004:
    total 4
    -rw-r--r-- 1 crew crew    4 Mar 14  2009 agm.doc
    """
  files: List<(Text, Int)> = [("log", 4)]
  expected = """
    3\tmissing\tCommittee minutes and correspondence 1998-2004
    4\tunread\tcorrespondence 1998-2004
    5\tconsistent\tlog
    9\tmissing\tCommittee minutes and correspondence 1998-2004/agm.doc\tits folder is missing
    # Entries: 1 consistent, 0 changed, 2 missing, 0 impossible to judge. Other lines: 0 repeated, 1 unread.

    """
  expect_report("", text, files, 1, expected)
}

test "a folder whose name is a wrapped row's first piece keeps its own entry" with scenarios {
  text = """
    .:
    total 8
    drwxr-xr-x 2 crew crew 4096 Mar 14  2009 Photographs of the boathouse
    drwxr-xr-x 2 crew crew 4096 Mar 14  2009 Photographs of the boathouse{" "}
    rebuilding

    ./Photographs of the boathouse:
    total 4
    -rw-r--r-- 1 crew crew    4 Mar 14  2009 door.jpg

    ./Photographs of the boathouse rebuilding:
    total 4
    -rw-r--r-- 1 crew crew    6 Mar 14  2009 roof.jpg
    """
  files: List<(Text, Int)> = [
    ("Photographs of the boathouse/door.jpg", 4),
    ("Photographs of the boathouse rebuilding/roof.jpg", 6),
  ]
  expected = """
    3\tconsistent\tPhotographs of the boathouse
    4\tconsistent\tPhotographs of the boathouse rebuilding
    5\tunread\trebuilding
    9\tconsistent\tPhotographs of the boathouse/door.jpg
    13\tconsistent\tPhotographs of the boathouse rebuilding/roof.jpg
    # Entries: 4 consistent, 0 changed, 0 missing, 0 impossible to judge. Other lines: 0 repeated, 1 unread.

    """
  expect_report("", text, files, 3, expected)
}

test "a remark after a folder's row isn't part of its name" with scenarios {
  text = """
    .:
    total 4
    drwxr-xr-x 2 crew crew 4096 Mar 14  2009 boats
    (the list goes on below)

    ./boats:
    total 4
    -rw-r--r-- 1 crew crew    4 Mar 14  2009 log
    """
  files: List<(Text, Int)> = [("boats/log", 4)]
  expected = """
    3\tconsistent\tboats
    4\tunread\t(the list goes on below)
    8\tconsistent\tboats/log
    # Entries: 2 consistent, 0 changed, 0 missing, 0 impossible to judge. Other lines: 0 repeated, 1 unread.

    """
  expect_report("", text, files, 3, expected)
}

test "a listing whose headings are all in one folder is found there" with scenarios {
  text = """
    ./photos:
    total 12
    drwxr-xr-x 2 crew crew 4096 Mar 14  2009 2009
    -rw-r--r-- 1 crew crew    4 Mar 14  2009 Thumbs.db
    -rw-r--r-- 1 crew crew    4 Mar 14  2009 index.txt

    ./photos/2009:
    total 4
    -rw-r--r-- 1 crew crew    4 Mar 14  2009 roof.jpg

    """
  files: List<(Text, Int)> = [
    ("rota", 4),
    ("Thumbs.db", 7),
    ("photos/Thumbs.db", 4),
    ("photos/index.txt", 4),
    ("photos/2009/roof.jpg", 4),
  ]
  expected = """
    1\tconsistent\tphotos
    3\tconsistent\tphotos/2009
    4\tconsistent\tphotos/Thumbs.db
    5\tconsistent\tphotos/index.txt
    9\tconsistent\tphotos/2009/roof.jpg
    # Entries: 5 consistent, 0 changed, 0 missing, 0 impossible to judge. Other lines: 0 repeated, 0 unread.

    """
  expect_report("", text, files, 0, expected)
}

test "the top is what's left of a whole path without the ending that fits" with scenarios {
  text = """
    /home/ann/archive/photos/2009:
    total 8
    -rw-r--r-- 1 crew crew    4 Mar 14  2009 roof.jpg
    -rw-r--r-- 1 crew crew    4 Mar 14  2009 slipway.jpg

    """
  files: List<(Text, Int)> = [("rota", 4), ("2009/agm.doc", 4), ("photos/2009/roof.jpg", 4)]
  expected = """
    1\tconsistent\tphotos
    1\tconsistent\tphotos/2009
    3\tconsistent\tphotos/2009/roof.jpg
    4\tmissing\tphotos/2009/slipway.jpg
    # Entries: 3 consistent, 0 changed, 1 missing, 0 impossible to judge. Other lines: 0 repeated, 0 unread.

    """
  expect_report("", text, files, 1, expected, top: "home/ann/archive")
}

test "a tie for the top goes to TREE" with scenarios {
  text = """
    photos:
    total 8
    -rw-r--r-- 1 crew crew    4 Mar 14  2009 door.jpg
    -rw-r--r-- 1 crew crew    4 Mar 14  2009 roof.jpg

    """
  files: List<(Text, Int)> = [("roof.jpg", 4), ("photos/door.jpg", 4)]
  expected = """
    3\tmissing\tdoor.jpg
    4\tconsistent\troof.jpg
    # Entries: 1 consistent, 0 changed, 1 missing, 0 impossible to judge. Other lines: 0 repeated, 0 unread.

    """
  expect_report("", text, files, 1, expected, top: "photos")
}

test "an ending isn't tried if it starts with a folder that's listed in the top" with scenarios {
  text = """
    photos:
    total 12
    -rw-r--r-- 1 crew crew    4 Mar 14  2009 door.jpg
    drwxr-xr-x 2 crew crew 4096 Mar 14  2009 photos
    -rw-r--r-- 1 crew crew    4 Mar 14  2009 roof.jpg

    photos/photos:
    total 8
    -rw-r--r-- 1 crew crew    4 Mar 14  2009 door.jpg
    -rw-r--r-- 1 crew crew    4 Mar 14  2009 roof.jpg

    """
  files: List<(Text, Int)> = [("photos/door.jpg", 4), ("photos/roof.jpg", 4)]
  expected = """
    3\tmissing\tdoor.jpg
    4\tconsistent\tphotos
    5\tmissing\troof.jpg
    9\tconsistent\tphotos/door.jpg
    10\tconsistent\tphotos/roof.jpg
    # Entries: 3 consistent, 0 changed, 2 missing, 0 impossible to judge. Other lines: 0 repeated, 0 unread.

    """
  expect_report("", text, files, 1, expected, top: "photos")
}

test "a last row with no line break may be the start of a longer name" with scenarios {
  text = """
    .:
    total 12
    -rw-r--r-- 1 crew crew    4 Mar 14  2009 door.jpg
    -rw-r--r-- 1 crew crew    4 Mar 14  2009 roof.jpg
    -rw-r--r-- 1 crew crew    4 Mar 14  2009 slipwa
    """
  files: List<(Text, Int)> = [("roof.jpg", 4), ("slipway.jpg", 4)]
  expected = """
    3\tmissing\tdoor.jpg
    4\tconsistent\troof.jpg
    5\tunknown\tslipwa\tthe listing may be cut off inside this line
    # Entries: 1 consistent, 0 changed, 1 missing, 1 impossible to judge. Other lines: 0 repeated, 0 unread.

    """
  expect_report("", text, files, 1, expected)
}

test "a last row isn't the start of a name that another entry has" with scenarios {
  text = """
    .:
    total 8
    -rw-r--r-- 1 crew crew    4 Mar 14  2009 log.txt
    -rw-r--r-- 1 crew crew    4 Mar 14  2009 log
    """
  files: List<(Text, Int)> = [("log.txt", 4), ("rota", 4)]
  expected = """
    3\tconsistent\tlog.txt
    4\tmissing\tlog
    # Entries: 1 consistent, 0 changed, 1 missing, 0 impossible to judge. Other lines: 0 repeated, 0 unread.

    """
  expect_report("", text, files, 1, expected)
}

test "a size that only fits as blocks is impossible to judge" with scenarios {
  text = """
    .:
    total 3
    -rw-r--r-- 1 crew crew    3 Mar 14  2009 minutes.doc

    """
  files: List<(Text, Int)> = [("minutes.doc", 3000)]
  expected = """
    3\tunknown\tminutes.doc\tits size only fits if the listing counts blocks; try --block-size
    # Entries: 0 consistent, 0 changed, 0 missing, 1 impossible to judge. Other lines: 0 repeated, 0 unread.

    """
  expect_report("", text, files, 3, expected)
}

test "a size has changed if another file shows that the listing counts bytes" with scenarios {
  text = """
    .:
    total 8
    -rw-r--r-- 1 crew crew    3 Mar 14  2009 minutes.doc
    -rw-r--r-- 1 crew crew   12 Mar 14  2009 rota

    """
  files: List<(Text, Int)> = [("minutes.doc", 3000), ("rota", 12)]
  expected = """
    3\tchanged\tminutes.doc\tsize was 3, now 3,000 bytes
    4\tconsistent\trota
    # Entries: 1 consistent, 1 changed, 0 missing, 0 impossible to judge. Other lines: 0 repeated, 0 unread.

    """
  expect_report("", text, files, 1, expected)
}

test "a German listing is read, with its inodes and its carriage returns" with scenarios {
  text = """
    .:
    insgesamt 8
    1311 drwxr-xr-x 2 crew 4096 14. Mär 2009  boote
    1312 -rw-r--r-- 1 crew    4 14. Mär 2009  rota

    ./boote:
    insgesamt 4
    1313 -rw-r--r-- 1 crew 5  2. Jun 18:40 log

    """
  files: List<(Text, Int)> = [("rota", 4), ("boote/log", 5)]
  expected = """
    3\tconsistent\tboote
    4\tconsistent\trota
    8\tconsistent\tboote/log
    # Entries: 3 consistent, 0 changed, 0 missing, 0 impossible to judge. Other lines: 0 repeated, 0 unread.

    """
  expect_report(
    "",
    text.replace("\n", "\r\n"),
    files,
    0,
    expected,
    columns: "inode or blocks, mode, links, owner or group, size, date, name",
    dates: "14 Mar 09:26, or 14 Mar 2009",
  )
}

test "a size in given blocks fits if it's less than one block away" with scenarios {
  text = """
    .:
    total 4
    -rw-r--r-- 1 crew crew    2 Mar 14  2009 a
    -rw-r--r-- 1 crew crew    2 Mar 14  2009 b
    -rw-r--r-- 1 crew crew    2 Mar 14  2009 c
    -rw-r--r-- 1 crew crew    2 Mar 14  2009 d

    """
  files: List<(Text, Int)> = [("a", 100), ("b", 101), ("c", 299), ("d", 300)]
  expected = """
    3\tchanged\ta\tsize was 2, now 100 bytes
    4\tconsistent\tb
    5\tconsistent\tc
    6\tchanged\td\tsize was 2, now 300 bytes
    # Entries: 2 consistent, 2 changed, 0 missing, 0 impossible to judge. Other lines: 0 repeated, 0 unread.

    """
  expect_report(
    "--block-size 100",
    text,
    files,
    1,
    expected,
    units: "rounded, in blocks of 100 bytes",
  )
}

test "a size in kB fits if it's less than 1,000 bytes away" with scenarios {
  text = """
    .:
    total 9kB
    -rw-r--r-- 1 crew crew  1kB Mar 14  2009 chart
    -rw-r--r-- 1 crew crew  1kB Mar 14  2009 rota

    """
  files: List<(Text, Int)> = [("chart", 1999), ("rota", 2000)]
  expected = """
    3\tconsistent\tchart
    4\tchanged\trota\tsize was 1kB, now 2,000 bytes
    # Entries: 1 consistent, 1 changed, 0 missing, 0 impossible to judge. Other lines: 0 repeated, 0 unread.

    """
  expect_report("", text, files, 1, expected, units: "rounded, in powers of 1000")
}

test "a file and a folder that have swapped kinds are changed" with scenarios {
  text = """
    .:
    total 8
    drwxr-xr-x 2 crew crew 4096 Mar 14  2009 boats
    -rw-r--r-- 1 crew crew    4 Mar 14  2009 rota

    ./boats:
    total 4
    -rw-r--r-- 1 crew crew    5 Mar 14  2009 log

    """
  files: List<(Text, Int)> = [("boats", 5), ("rota/june", 4)]
  expected = """
    3\tchanged\tboats\twas a folder, now a file
    4\tchanged\trota\twas a file, now a folder
    8\tmissing\tboats/log\tits folder is no longer a folder
    # Entries: 0 consistent, 2 changed, 1 missing, 0 impossible to judge. Other lines: 0 repeated, 0 unread.

    """
  expect_report("", text, files, 1, expected)
}

test "a name's second row is impossible to judge, and so is a name with a slash" with scenarios {
  text = """
    .:
    total 8
    -rw-r--r-- 1 crew crew    4 Mar 14  2009 rota
    -rw-r--r-- 1 crew crew    9 Jun  2  2008 rota
    -rw-r--r-- 1 crew crew    5 Mar 14  2009 boats/log

    """
  files: List<(Text, Int)> = [("rota", 4), ("boats/log", 5)]
  expected = """
    3\tconsistent\trota
    4\tunknown\trota\tline 3 lists the same name
    5\tunknown\tboats/log\tits name has a slash in it
    # Entries: 1 consistent, 0 changed, 0 missing, 2 impossible to judge. Other lines: 0 repeated, 0 unread.

    """
  expect_report("", text, files, 3, expected)
}

test "quotes, escapes and marks are undone in rows and headings" with scenarios {
  text = """
    ".":
    total 12
    -rw-r--r-- 1 crew crew    3 Mar 14  2009 "a -> b"
    drwxr-xr-x 2 crew crew 4096 Mar 14  2009 "caf\\303\\251"/
    -rwxr-xr-x 1 crew crew    6 Mar 14  2009 "launch"*

    "./caf\\303\\251":
    total 4
    -rw-r--r-- 1 crew crew    5 Mar 14  2009 "tab\\there"

    """
  files: List<(Text, Int)> = [("a -> b", 3), ("launch", 6), ("café/tab\there", 5)]
  expected = """
    3\tconsistent\ta -> b
    4\tconsistent\tcafé
    5\tconsistent\tlaunch
    9\tconsistent\tcafé/tab\\011here
    # Entries: 4 consistent, 0 changed, 0 missing, 0 impossible to judge. Other lines: 0 repeated, 0 unread.

    """
  expect_report("", text, files, 0, expected)
}

test "rows that were printed alike tie for a file that they fit, and another is missing"
    with scenarios {
  text = """
    .:
    total 12
    -rw-r--r-- 1 crew crew    4 Mar 14  2009 caf??
    -rw-r--r-- 1 crew crew    4 Mar 14  2009 caf??
    -rw-r--r-- 1 crew crew    9 Mar 14  2009 caf??

    """
  files: List<(Text, Int)> = [("café", 4)]
  expected = """
    3\tunknown\tcaf??\tcould be "café", but so could another entry
    4\tunknown\tcaf??\tcould be "café", but so could another entry
    5\tmissing\tcaf??
    # Entries: 0 consistent, 0 changed, 1 missing, 2 impossible to judge. Other lines: 0 repeated, 0 unread.

    """
  expect_report("", text, files, 1, expected)
}

test "a listing of blank lines is empty" with scenarios {
  files: [(Str, [u8]); 2] = [("listing.txt", "\n  \n"), ("archive/rota", "xxxx")]
  scenarios.run(main, autostart: false, files: files, () => {
    expect run_command("--ignore-times --ignore-permissions listing.txt archive")
      == CommandResult { exit_code: 2, stderr: "oldlisting: the listing is empty\n" }
  })
}
