// Archives whose folders were split or merged when their capitals changed.
import server/scenarios
import ./paste { Paste }
import ./runs { expect_report }
import ./samples {
  Written, a_file, a_folder, a_link, archive, caseless_moves, file, folder, ignoring_case,
  listing_of, report_with_moves, tree_of,
}
import ./tree { Facts, Tree }

test "the half of a folder that came back in capitals is judged there" with scenarios {
  text = """
    .:
    total 4
    drwxr-xr-x 2 crew crew 4096 Mar 14  2009 Photos

    ./Photos:
    total 20
    drwxr-xr-x 2 crew crew 4096 Mar 14  2009 2009
    -rw-r--r-- 1 crew crew    5 Mar 14  2009 Boat.jpg
    -rw-r--r-- 1 crew crew    6 Mar 14  2009 Door.jpg
    -rw-r--r-- 1 crew crew    7 Mar 14  2009 Keel.jpg
    -rw-r--r-- 1 crew crew    8 Mar 14  2009 Mast.jpg

    ./Photos/2009:
    total 4
    -rw-r--r-- 1 crew crew    3 Mar 14  2009 agm.jpg

    """
  files: List<(Text, Int)> = [
    ("Photos/Boat.jpg", 5),
    ("PHOTOS/DOOR.JPG", 6),
    ("PHOTOS/KEEL.JPG", 16),
    ("PHOTOS/2009/AGM.JPG", 3),
    ("PHOTOS/THUMBS.DB", 2),
  ]
  expected = """
    3\tconsistent\tPhotos
    7\tconsistent\tPHOTOS/2009
    8\tconsistent\tPhotos/Boat.jpg
    9\tconsistent\tPHOTOS/DOOR.JPG\tlisted as "Door.jpg"
    10\tchanged\tPHOTOS/KEEL.JPG\tsize was 7, now 16 bytes; listed as "Keel.jpg"
    11\tmissing\tPhotos/Mast.jpg
    15\tconsistent\tPHOTOS/2009/AGM.JPG\tlisted as "agm.jpg"
    -\tunlisted\tPHOTOS
    -\tunlisted\tPHOTOS/THUMBS.DB
    # Unlisted: 2
    # Entries: 5 consistent, 1 changed, 1 missing, 0 impossible to judge. Other lines: 0 repeated, 0 unread.

    """
  expect_report("--ignore-case --moves --unlisted", text, files, 1, expected)
}

test "a folder that was merged into another is impossible to judge, and its files are found"
    with scenarios {
  text = """
    .:
    total 8
    drwxr-xr-x 2 crew crew 4096 Mar 14  2009 Photos
    drwxr-xr-x 2 crew crew 4096 Mar 14  2009 photos

    ./Photos:
    total 8
    -rw-r--r-- 1 crew crew    5 Mar 14  2009 b.jpg
    -rw-r--r-- 1 crew crew    0 Mar 14  2009 empty
    -rw-r--r-- 1 crew crew    9 Mar 14  2009 index

    ./photos:
    total 20
    -rw-r--r-- 1 crew crew    2 Mar 14  2009 c.jpg
    -rw-r--r-- 1 crew crew    3 Mar 14  2009 d.jpg
    -rw-r--r-- 1 crew crew    4 Mar 14  2009 e.jpg
    -rw-r--r-- 1 crew crew    6 Mar 14  2009 f.jpg
    -rw-r--r-- 1 crew crew    7 Mar 14  2009 index

    """
  files: List<(Text, Int)> = [
    ("PHOTOS/b.jpg", 5),
    ("PHOTOS/empty", 0),
    ("PHOTOS/c.jpg", 2),
    ("PHOTOS/d.jpg", 3),
    ("PHOTOS/e.jpg", 4),
    ("PHOTOS/f.jpg", 6),
    ("PHOTOS/index", 7),
  ]
  expected = """
    3\tunknown\tPhotos\tmerged into "PHOTOS"
    4\tconsistent\tPHOTOS\tlisted as "photos"
    8\tconsistent\tPHOTOS/b.jpg
    9\tconsistent\tPHOTOS/empty
    10\tmissing\tPhotos/index
    14\tconsistent\tPHOTOS/c.jpg
    15\tconsistent\tPHOTOS/d.jpg
    16\tconsistent\tPHOTOS/e.jpg
    17\tconsistent\tPHOTOS/f.jpg
    18\tconsistent\tPHOTOS/index
    # Entries: 8 consistent, 0 changed, 1 missing, 1 impossible to judge. Other lines: 0 repeated, 0 unread.

    """
  expect_report("--ignore-case", text, files, 1, expected)
}

fn kit(names: List<Text>, heading: Str = "Kit") -> List<Text> {
  ["./{heading}:"] + names.map(name => file(name))
}

test "an entry's own folder comes first, and so does that folder's own entry" {
  present = tree_of([
    ("Kit", a_folder()),
    ("Kit/LOG", a_file(9)),
    ("KIT", a_folder()),
    ("KIT/log", a_file()),
  ])
  expect caseless_moves([folder("Kit")] + kit(["log"]), present)[1]
    .starts_with("3 changed Kit/LOG size")
  expect caseless_moves(
    [folder("Kit"), folder("KIT")] + kit(["log"]) + kit(["LOG"], "KIT"),
    archive(["Kit/", "KIT/", "KIT/log"]),
  )[2..4] == ["4 missing Kit/log", `6 consistent KIT/log listed as "LOG"`]
}

test "candidates in several variants are weighed together" {
  var present = archive(["Kit/", "KIT/", "KIT/log", "kit/", "kit/log"])
  present.nodes[3].facts = a_file(9)
  expect caseless_moves([folder("Kit")] + kit(["log"]), present)[1] == "3 consistent kit/log"
  expect caseless_moves([folder("Kit"), "./Kit:", file("log", 7)], present)[1]
    == `3 unknown Kit/log could be "KIT/log" or "kit/log"`
}

test "contents are judged though nothing shows which variant is their folder's own" {
  expect caseless_moves([folder("Kit")] + kit(["a", "b", "c"]), archive([
    "KIT/", "KIT/a", "kit/", "kit/b", "kit/x",
  ]))
    == [
      `1 unknown Kit could be "KIT" or "kit"`,
      "3 consistent KIT/a",
      "4 consistent kit/b",
      `5 missing Kit/c perhaps "kit/x"`,
      "- unlisted kit/x",
      "# Unlisted: 1",
    ]
  expect caseless_moves([folder("Kit"), folder("kit")] + kit(["a"]) + kit(["b"], "kit"), archive([
    "KIT/", "KIT/a", "KIT/b",
  ]))[1..4]
    == [
      `2 unknown kit could be "KIT", but so could another entry`,
      "4 consistent KIT/a",
      "6 consistent KIT/b",
    ]
}

test "a folder is only merged if something of its own is found there" {
  lines = [folder("KIT"), folder("Kit"), "./Kit:", folder("old")]
    + kit(["log"], "Kit/old")
    + ["./KIT:", folder("old")]
  expect caseless_moves(lines, archive(["KIT/", "KIT/old/", "KIT/old/log"]))[1..4] == [
    `2 unknown Kit merged into "KIT"`,
    `4 unknown Kit/old merged into "KIT/old"`,
    "6 consistent KIT/old/log",
  ]
  expect caseless_moves(lines, archive(["KIT/", "KIT/old/"]))[1..4] == [
    "2 missing Kit",
    "4 missing Kit/old its folder is missing",
    "6 missing Kit/old/log its folder is missing",
  ]
}

test "a folder that was printed like another is only merged if one of its files is there unchanged" {
  lines = [folder("????"), folder("????")] + kit(["a", "b"], "????") + kit(["c"], "????")
  var present = archive(["ДА/", "ДА/a", "ДА/b", "ДА/c"])
  expect caseless_moves(lines, present)[1] == `2 unknown ???? merged into "ДА"`
  present.nodes[4].facts = a_file(9)
  expect caseless_moves(lines, present)[1] == "2 missing ????"
}

test "a folder that was split is still told from one that was printed like it" {
  lines = [folder("????")] + kit(["a", "b", "c", "d", "e"], "????")
  present = archive([
    "ДА/", "ДА/a", "ДА/b", "Да/", "Да/c", "да/", "да/d", "да/e", "ну/", "ну/a", "ну/b", "ну/c",
  ])
  expect caseless_moves(lines, present)[1..6] == [
    "3 consistent ДА/a", "4 consistent ДА/b", "5 consistent Да/c", "6 consistent да/d",
    "7 consistent да/e",
  ]
}

test "contents are found in a variant of a folder that's now a file" {
  expect caseless_moves([folder("Kit")] + kit(["log"]), archive(["Kit", "KIT/", "KIT/log"]))[..2]
    == ["1 changed Kit was a folder, now a file", "3 consistent KIT/log"]
}

test "folders whose names differ in more than case aren't variants" {
  (own, other) = each(("kapı", "kapi"), ("a b", "a  b"), ("é", "e"))
  expect caseless_moves([folder(own), "./{own}:", file("log", 0)], tree_of([
    (own, a_folder()),
    (other, a_folder()),
    ("{other}/log", a_file(0)),
  ]))[1] == "3 missing {own}/log"
}

test "nothing is missing if a variant of its folder, or of one above it, can't be read" {
  var present = archive(["Kit/", "Kit/old/", "KIT/"])
  present.nodes[3].trouble = "permission denied"
  lines = [folder("Kit"), "./Kit:", folder("old"), file("a")] + kit(["b"], "Kit/old")
  expect caseless_moves(lines, present)[2..4] == ["4 unknown Kit/a", "6 unknown Kit/old/b"].map(
    start => "{start} can't read \"KIT\": permission denied"
  )
  expect caseless_moves([folder("KIT"), folder("kit")] + kit(["a"], "kit"), Tree {
    nodes: [present.nodes[0], present.nodes[3]],
  }).all(line => not line.contains("missing"))
}

test "a last row may be the start of a name in a variant" {
  pasted = Paste { lines: [folder("Kit")] + kit(["lo"]), may_be_cut_off: true }
  expect report_with_moves(pasted, archive(["Kit/", "KIT/", "KIT/LOG"]), ignoring_case())[1..] == [
    "3 unknown Kit/lo the listing may be cut off inside this line",
    "- unlisted KIT",
    "# Unlisted: 1",
  ]
}

test "a name that's listed twice isn't missing the second time, wherever its file is" {
  lines: List<Text> = [folder("Kit"), "./Kit:", file("log"), file("log", 4)]
  present = archive(each(["Kit/", "KIT/", "KIT/log"], ["Kit/", "Kit/log", "KIT/", "KIT/log"]))
  expect caseless_moves(lines, present)[2] == "4 unknown Kit/log line 3 lists the same name"
}

test "folders may be split and merged inside one that has moved" {
  lines = [folder("old"), "./old:", folder("KIT"), folder("Kit")]
    + kit(["a", "b"], "old/KIT")
    + kit(["c"], "old/Kit")
  expect caseless_moves(lines, archive([
    "new/", "new/KIT/", "new/KIT/a", "new/KIT/b", "new/KIT/c",
  ]))[2] == `4 unknown old/Kit merged into "new/KIT"`
}

test "the top is found below TREE though the folders on the way to it were split" {
  lines: List<Text> = ["/old/Kit/Boats:", "total 8", file("log"), file("rota")]
  paths: List<Text> = each(
    ["Kit/", "KIT/", "KIT/Boats/", "KIT/Boats/log", "KIT/Boats/rota"],
    ["log", "Kit/", "Kit/Boats/", "Kit/Boats/log", "Kit/BOATS/", "Kit/BOATS/rota"],
  )
  expect caseless_moves(lines, archive(paths))[..4].all(line => line.contains(" consistent K"))
}

type Fate = kept | grown | lost | added

// Each thing has a name of its own, and is in folders that are called a or b in some case. The bits
// choose which of the parts of its path are in capitals.
data Drawn { folders: [Bool?; 3], is_link: Bool, listed_bits: u8, present_bits: u8, fate: Fate }

fn Drawn.path(self, number: Int, bits: u8) -> Text {
  parts =
    @folders.filter_map(is_a => is_a.map(yes => Text(if yes { "a" } else { "b" }))) + ["f{number}"]
  List
    .filled_by(parts.size, at => if (bits >> at) % 2 == 1 {
      parts[at].upper_ascii()
    } else {
      parts[at]
    })
    .join("/")
}

// Puts the folders that these files need before them, each after the one that it's in.
fn with_folders(files: Map<Text, Facts>) -> List<(Text, Facts)> {
  var folders = Set<Text>()
  for path, _ in files {
    for at, byte in path.bytes {
      if byte == '/' { _ = folders.add(path.first_bytes(at)) }
    }
  }

  folders.keys().map(path => (path, a_folder())) + files.map((path, facts) => (Text(path), facts))
}

test "each file is judged where it is, however its folders were split and merged" (
  drawn: List<Drawn>,
) {
  var listed = Map<Text, Facts>(), files = Map<Text, Facts>(), expected = Map<Text, (Text, Text)>()
  var added = List<Text>()
  for number, thing in drawn.first_items(12) {
    (was, now) = (thing.path(number, thing.listed_bits), thing.path(number, thing.present_bits))
    size = if thing.fate is :grown { 6 } else { 5 }
    if thing.fate is not :added {
      listed[was] = if thing.is_link { a_link("xxxxx") } else { a_file() }
    }

    if thing.fate is not :lost {
      files[now] = if thing.is_link { a_link("x".repeat(size)) } else { a_file(size) }
    }

    match thing.fate {
      :kept => expected[was] = ("consistent", now)
      :grown => expected[was] = ("changed", now)
      :lost => expected[was] = ("missing", was)
      :added => added.push(now)
    }
  }

  Written { lines, paths } = listing_of(with_folders(listed), top: "./")
  report = caseless_moves(lines, tree_of(with_folders(files)))
    .map(line => line.split(' ').list().map(word => Text(word)))
  var accounted = Set<Text>()
  for words in report {
    path = paths.get(words[0].to_int() else continue) else panic("only rows are reported")
    (status, subject) = (words[1], words[2])
    if status is "consistent" | "changed" { expect accounted.add(subject) }
    if expected.get(path) is some(verdict) {
      expect (status, subject) == verdict
      continue
    }

    // A folder is only missing if nothing that was in it is left, and only merged if something is.
    is_found_below =
      expected.any((inner, verdict) => inner.starts_with("{path}/") and verdict.0 != "missing")
    expect subject.lower_ascii() == path.lower_ascii() and status != "changed"
    if status == "missing" { expect not is_found_below }
    if words.get(3) == "merged" {
      into = words[5].trim_chars("\"")
      expect report.any(other => {
        paths.get(other[0].to_int() else 0)?.starts_with("{path}/") == true
          and (other[1] == "unknown" or (other[1] != "missing" and other[2].starts_with("{into}/")))
      })
    }
  }

  // What was added is shown, by itself or in its folder.
  shown = report.filter(words => words[1] == "unlisted")
  expect not shown.any(words => accounted.has(words[2]))
  for path in added {
    expect shown.any(
      words => words[2] == path or (words.size > 3 and path.starts_with("{words[2]}/"))
    )
  }
}
