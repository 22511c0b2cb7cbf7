// Archives whose names have changed their capitals.
import server/scenarios
import ./model { Drawn, Style, plant, snapshot }
import ./paste { Paste }
import ./report { Item, Status }
import ./runs { expect_report }
import ./samples {
  a_file, a_link, archive, caseless_moves, file, folder, ignoring_case, in_capitals, link,
  report_on, report_on_saved, report_with_moves, tree_of,
}
import ./tree { Tree }

test "a name in another case is judged as usual" with scenarios {
  text = """
    .:
    total 8
    drwxr-xr-x 2 crew crew 4096 Mar 14  2009 Photos
    -rw-r--r-- 1 crew crew    4 Mar 14  2009 rota

    ./Photos:
    total 16
    -rw-r--r-- 1 crew crew    3 Mar 14  2009 1998
    -rw-r--r-- 1 crew crew    5 Mar 14  2009 Door.jpg
    -rw-r--r-- 1 crew crew    6 Mar 14  2009 Keel.jpg
    -rw-r--r-- 1 crew crew    7 Mar 14  2009 Mast.jpg

    """
  files: List<(Text, Int)> = [
    ("rota", 4),
    ("PHOTOS/1998", 3),
    ("PHOTOS/DOOR.JPG", 5),
    ("PHOTOS/keel.jpg", 16),
  ]
  expected = """
    3\tconsistent\tPHOTOS\tlisted as "Photos"
    4\tconsistent\trota
    8\tconsistent\tPHOTOS/1998
    9\tconsistent\tPHOTOS/DOOR.JPG\tlisted as "Door.jpg"
    10\tchanged\tPHOTOS/keel.jpg\tsize was 6, now 16 bytes; listed as "Keel.jpg"
    11\tmissing\tPhotos/Mast.jpg
    # Entries: 4 consistent, 1 changed, 1 missing, 0 impossible to judge. Other lines: 0 repeated, 0 unread.

    """
  expect_report("--ignore-case", text, files, 1, expected)
}

test "case matters without the option" with scenarios {
  text = """
    .:
    total 8
    drwxr-xr-x 2 crew crew 4096 Mar 14  2009 Photos
    -rw-r--r-- 1 crew crew    4 Mar 14  2009 rota

    ./Photos:
    total 16
    -rw-r--r-- 1 crew crew    3 Mar 14  2009 1998
    -rw-r--r-- 1 crew crew    5 Mar 14  2009 Door.jpg
    -rw-r--r-- 1 crew crew    6 Mar 14  2009 Keel.jpg
    -rw-r--r-- 1 crew crew    7 Mar 14  2009 Mast.jpg

    """
  files: List<(Text, Int)> = [
    ("rota", 4),
    ("PHOTOS/1998", 3),
    ("PHOTOS/DOOR.JPG", 5),
    ("PHOTOS/keel.jpg", 16),
  ]
  expected = """
    3\tmissing\tPhotos
    4\tconsistent\trota
    8\tmissing\tPhotos/1998\tits folder is missing
    9\tmissing\tPhotos/Door.jpg\tits folder is missing
    10\tmissing\tPhotos/Keel.jpg\tits folder is missing
    11\tmissing\tPhotos/Mast.jpg\tits folder is missing
    # Entries: 1 consistent, 0 changed, 5 missing, 0 impossible to judge. Other lines: 0 repeated, 0 unread.

    """
  expect_report("", text, files, 1, expected)
}

test "case is ignored in every alphabet, and with replacements" with scenarios {
  text = """
    .:
    total 20
    -rw-r--r-- 1 crew crew    4 Mar 14  2009 caf??.txt
    -rw-r--r-- 1 crew crew    5 Mar 14  2009 resume
    -rw-r--r-- 1 crew crew    6 Mar 14  2009 straße
    -rw-r--r-- 1 crew crew    7 Mar 14  2009 école
    -rw-r--r-- 1 crew crew    8 Mar 14  2009 Лодка

    """
  files: List<(Text, Int)> = [
    ("CAFÉ.TXT", 4),
    ("RÉSUMÉ", 5),
    ("STRASSE", 6),
    ("ÉCOLE", 7),
    ("ЛОДКА", 8),
  ]
  expected = """
    3\tconsistent\tCAFÉ.TXT\tlisted as "caf??.txt"
    4\tmissing\tresume
    5\tmissing\tstraße
    6\tconsistent\tÉCOLE\tlisted as "école"
    7\tconsistent\tЛОДКА\tlisted as "Лодка"
    # Entries: 3 consistent, 0 changed, 2 missing, 0 impossible to judge. Other lines: 0 repeated, 0 unread.

    """
  expect_report("--ignore-case", text, files, 1, expected)
}

test "the top is found in another case" with scenarios {
  text = """
    /home/ann/archive/photos:
    total 8
    -rw-r--r-- 1 crew crew    5 Mar 14  2009 door.jpg
    -rw-r--r-- 1 crew crew    6 Mar 14  2009 keel.jpg

    """
  files: List<(Text, Int)> = [("ROTA", 4), ("PHOTOS/DOOR.JPG", 5), ("PHOTOS/KEEL.JPG", 6)]
  expected = """
    1\tconsistent\tPHOTOS\tlisted as "photos"
    3\tconsistent\tPHOTOS/DOOR.JPG\tlisted as "door.jpg"
    4\tconsistent\tPHOTOS/KEEL.JPG\tlisted as "keel.jpg"
    # Entries: 3 consistent, 0 changed, 0 missing, 0 impossible to judge. Other lines: 0 repeated, 0 unread.

    """
  expect_report("--ignore-case", text, files, 0, expected, top: "home/ann/archive")
}

test "exactly the listed name is preferred, and then the better fit" with scenarios {
  text = """
    .:
    total 12
    -rw-r--r-- 1 crew crew    5 Mar 14  2009 Chart
    -rw-r--r-- 1 crew crew    6 Mar 14  2009 Kit
    -rw-r--r-- 1 crew crew    4 Mar 14  2009 log

    """
  files: List<(Text, Int)> = [
    ("CHART", 8),
    ("chart", 9),
    ("KIT", 10),
    ("kit", 6),
    ("LOG", 4),
    ("log", 9),
  ]
  expected = """
    3\tunknown\tChart\tcould be "CHART" or "chart"
    4\tconsistent\tkit\tlisted as "Kit"
    5\tchanged\tlog\tsize was 4, now 9 bytes
    -\tunlisted\tKIT
    -\tunlisted\tLOG
    # Unlisted: 2
    # Entries: 1 consistent, 1 changed, 0 missing, 1 impossible to judge. Other lines: 0 repeated, 0 unread.

    """
  expect_report("--ignore-case --unlisted", text, files, 1, expected)
}

fn shown(items: [Item]) -> List<Text> { items.map(item => item.text().replace("\t", " ")) }

fn caseless_report(lines: List<Text>, present: Tree) -> List<Text> {
  shown(report_on(lines, present, ignoring_case()))
}

test "a link's name may be in another case, but not its target" {
  present = tree_of([("A", a_link("log")), ("B", a_link("LOG"))])
  expect caseless_report([link("a -> log", 3), link("b -> log", 3)], present) == [
    `1 consistent A listed as "a"`,
    `2 changed B was "b -> log", now leads to "LOG"; listed as "b"`,
  ]
}

test "one file doesn't account for two names that differ in case" {
  lines: List<Text> = [file("Log"), file("log")]
  expect caseless_report(lines, archive(["log"])) == ["1 missing Log", "2 consistent log"]
  expect caseless_report(lines, archive(["LOG"])) == [1, 2].map(
    line => "{line} unknown {lines[line - 1].last_bytes(3)} could be \"LOG\", but so could another entry"
  )
}

test "folders that differ only in case are told apart by their contents" {
  expect caseless_report([folder("Kit"), "./Kit:", file("log")], archive([
    "KIT/", "KIT/ROTA", "kit/", "kit/LOG",
  ])) == [`1 consistent kit listed as "Kit"`, `3 consistent kit/LOG listed as "log"`]
}

test "a wrapped name in another case outweighs its first piece, if that contradicts the row" {
  present = tree_of([("boat", a_file(9)), ("BOAT LOG", a_file())])
  expect caseless_report([file("boat"), "log"], present)
    == [`1 consistent BOAT LOG listed as "boat"`, "2 unread log"]
}

test "the top may hold a folder with its own name in another case" {
  lines: List<Text> = ["/old/Kit:", "total 8", folder("kit"), file("log")]
  expect caseless_report(lines, archive(["KIT/", "KIT/KIT/", "KIT/LOG"])) == [
    `1 consistent KIT listed as "Kit"`,
    `3 consistent KIT/KIT listed as "kit"`,
    `4 consistent KIT/LOG listed as "log"`,
  ]
}

test "a last row may be cut off anywhere in a name in another case, even inside a letter" {
  (name, now) =
    each(("Корма.jpg", "КОРМА.JPG"), ("σος kapı", "ΣΟΣ KAPI"), ("Caf??.txt", "cAFÉ.TXT"))
  row = "{file("rota")}\n{file(name)}"
  for cut in 1..name.size {
    items = report_on_saved(row.bytes[..row.size - cut], archive(["rota", now]), ignoring_case())
    expect items.map(item => item.status) == [:consistent, :unknown]
  }

  other = report_on_saved(row.bytes[..row.size - 1], archive(["rota", "x{now}"]), ignoring_case())
  expect other.map(item => item.status) == [:consistent, :missing]
}

test "a link's last row may be cut off in its target, which keeps its case" {
  (target, status) = each(("log", Status.unknown), ("LOG", Status.changed))
  items = report_on_saved(link("a -> lo", 3), tree_of([("A", a_link(target))]), ignoring_case())
  expect items.map(item => item.status) == [status]
}

test "files and folders are found in another case when they've moved" with scenarios {
  text = """
    .:
    total 8
    drwxr-xr-x 2 crew crew 4096 Mar 14  2009 photos
    -rw-r--r-- 1 crew crew    4 Mar 14  2009 rota

    ./photos:
    total 12
    -rw-r--r-- 1 crew crew    5 Mar 14  2009 door.jpg
    -rw-r--r-- 1 crew crew    6 Mar 14  2009 keel.jpg
    -rw-r--r-- 1 crew crew    7 Mar 14  2009 mast.jpg

    """
  files: List<(Text, Int)> = [
    ("ROTA", 4),
    ("PICTURES/DOOR.JPG", 5),
    ("PICTURES/KEEL.JPG", 6),
    ("KIT/MAST.JPG", 7),
    ("KIT/NEW.TXT", 11),
  ]
  expected = """
    3\tchanged\tPICTURES\tmoved from "photos"
    4\tconsistent\tROTA\tlisted as "rota"
    8\tconsistent\tPICTURES/DOOR.JPG\tlisted as "door.jpg"
    9\tconsistent\tPICTURES/KEEL.JPG\tlisted as "keel.jpg"
    10\tchanged\tKIT/MAST.JPG\tmoved from "photos/mast.jpg"
    -\tunlisted\tKIT
    -\tunlisted\tKIT/NEW.TXT
    # Unlisted: 2
    # Entries: 3 consistent, 2 changed, 0 missing, 0 impossible to judge. Other lines: 0 repeated, 0 unread.

    """
  expect_report("--ignore-case --moves --unlisted", text, files, 1, expected)
}

test "what could be an entry in another case isn't spare" {
  row: List<Text> = each(["", "total 4", file("log")], [file("kit/log")])
  expect caseless_moves([".:", "total 0"] + row, archive(["KIT/", "KIT/LOG"])).last_items(2)
    == ["- unlisted KIT", "# Unlisted: 1"]

  cut_off = Paste { lines: [file("lo")], may_be_cut_off: true }
  expect report_with_moves(cut_off, archive(["LOG"]), ignoring_case()).last() == "# Unlisted: 0"
}

test "a name in another case gives a hint" {
  expect caseless_moves([file("log", 9)], archive(["KIT/", "KIT/LOG"]))[0]
    == `1 missing log perhaps "KIT/LOG"`
}

test "a file moves to exactly its name before another case, but other spellings still tie" {
  expect caseless_moves([file("log")], archive(["a/", "a/LOG", "b/", "b/log"]))[0]
    == `1 changed b/log moved from "log"`
  expect caseless_moves([file("Log")], archive(["a/", "a/LOG", "b/", "b/log"]))[0]
    == `1 unknown Log could have moved to "a/LOG" or "b/log"`
  expect caseless_moves([file("a b")], archive(["d/", "d/A B", "d/a  b", "d/a b"]))[0]
    == `1 unknown a b could have moved to "d/a  b" or "d/a b"`
}

test "a place goes to the entry that has exactly its name, and the other takes what's left" {
  expect caseless_moves([file("Log"), file("log")], archive(["a/", "a/log", "b/", "b/LOG"]))[..2]
    == [`1 changed b/LOG moved from "Log"`, `2 changed a/log moved from "log"`]

  lines: List<Text> = [folder("Kit"), folder("kit"), "./Kit:", file("a"), "./kit:", file("a")]
  expect caseless_moves(lines, archive(["d/", "d/kit/", "d/kit/a", "d/new/", "d/new/a"]))[..2]
    == [`1 changed d/new moved from "Kit"`, `2 changed d/kit moved from "kit"`]
}

test "exactly the listed name is preferred for a hint" {
  present = archive(["a/", "a/LOG", "b/", "b/log"])
  expect caseless_moves([file("log", 9)], present)[0] == `1 missing log perhaps "b/log"`
  expect caseless_moves([file("Log", 9)], present)[0] == "1 missing Log"
}

test "capitals make nothing missing, changed or unlisted, wherever the last row is cut off" (
  drawn: List<Drawn>,
  style: Style,
  bits: u8,
) {
  planted = plant(drawn.first_items(12))
  if planted.any(item => style.hides_date([item.name])) { return }
  whole = "{style.list(planted).join("\n")}\n"
  present = in_capitals(snapshot(planted), bits)
  report = report_with_moves(paste.read(whole), present, ignoring_case())
  expect report.filter(line => line.split(' ').get(1) is some("changed" | "missing" | "unlisted"))
    == []

  // README.md's limits on a cut are the same in either case.
  cut = whole.bytes[..whole.size - each(1, 2, 3, 6)]
  expect differing(report_on_saved(cut, present, ignoring_case()))
    == differing(report_on_saved(cut, snapshot(planted)))
}

fn differing(items: [Item]) -> List<Int> {
  items.filter(item => item.status is :changed | :missing).map(item => item.line)
}
