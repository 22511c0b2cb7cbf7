// Archives whose folders were split or merged when their capitals changed.
import server/scenarios
import ./paste { Paste }
import ./reorganized { expect_report }
import ./samples {
  a_file, a_folder, a_link, file, folder, ignoring_case, link, report_with_moves, tree_of,
}
import ./tree { Facts }

test "the half of a folder that came back in capitals is judged there" with scenarios {
  text = """
    .:
    total 4
    drwxr-xr-x 2 crew crew 4096 Mar 14  2009 Photos

    ./Photos:
    total 20
    drwxr-xr-x 2 crew crew 4096 Mar 14  2009 2009
    -rw-r--r-- 1 crew crew    5 Mar 14  2009 Boat.jpg
    -rw-r--r-- 1 crew crew    6 Mar 14  2009 Door.jpg
    -rw-r--r-- 1 crew crew    7 Mar 14  2009 Keel.jpg
    -rw-r--r-- 1 crew crew    8 Mar 14  2009 Mast.jpg

    ./Photos/2009:
    total 4
    -rw-r--r-- 1 crew crew    3 Mar 14  2009 agm.jpg

    """
  files: List<(Text, Int)> = [
    ("Photos/Boat.jpg", 5),
    ("PHOTOS/DOOR.JPG", 6),
    ("PHOTOS/KEEL.JPG", 16),
    ("PHOTOS/2009/AGM.JPG", 3),
    ("PHOTOS/THUMBS.DB", 2),
  ]
  expected = """
    3\tconsistent\tPhotos
    7\tconsistent\tPHOTOS/2009
    8\tconsistent\tPhotos/Boat.jpg
    9\tconsistent\tPHOTOS/DOOR.JPG\tlisted as "Door.jpg"
    10\tchanged\tPHOTOS/KEEL.JPG\tsize was 7, now 16 bytes; listed as "Keel.jpg"
    11\tmissing\tPhotos/Mast.jpg
    15\tconsistent\tPHOTOS/2009/AGM.JPG\tlisted as "agm.jpg"
    -\tunlisted\tPHOTOS
    -\tunlisted\tPHOTOS/THUMBS.DB
    # Unlisted: 2
    # Entries: 5 consistent, 1 changed, 1 missing, 0 impossible to judge. Other lines: 0 repeated, 0 unread.

    """
  expect_report("--ignore-case --moves --unlisted", text, files, 1, expected)
}

test "a folder that was merged into another is impossible to judge, and its files are found"
    with scenarios {
  text = """
    .:
    total 8
    drwxr-xr-x 2 crew crew 4096 Mar 14  2009 Photos
    drwxr-xr-x 2 crew crew 4096 Mar 14  2009 photos

    ./Photos:
    total 8
    -rw-r--r-- 1 crew crew    5 Mar 14  2009 b.jpg
    -rw-r--r-- 1 crew crew    0 Mar 14  2009 empty
    -rw-r--r-- 1 crew crew    9 Mar 14  2009 index

    ./photos:
    total 20
    -rw-r--r-- 1 crew crew    2 Mar 14  2009 c.jpg
    -rw-r--r-- 1 crew crew    3 Mar 14  2009 d.jpg
    -rw-r--r-- 1 crew crew    4 Mar 14  2009 e.jpg
    -rw-r--r-- 1 crew crew    6 Mar 14  2009 f.jpg
    -rw-r--r-- 1 crew crew    7 Mar 14  2009 index

    """
  files: List<(Text, Int)> = [
    ("PHOTOS/b.jpg", 5),
    ("PHOTOS/empty", 0),
    ("PHOTOS/c.jpg", 2),
    ("PHOTOS/d.jpg", 3),
    ("PHOTOS/e.jpg", 4),
    ("PHOTOS/f.jpg", 6),
    ("PHOTOS/index", 7),
  ]
  expected = """
    3\tunknown\tPhotos\tmerged into "PHOTOS"
    4\tconsistent\tPHOTOS\tlisted as "photos"
    8\tconsistent\tPHOTOS/b.jpg
    9\tconsistent\tPHOTOS/empty
    10\tmissing\tPhotos/index
    14\tconsistent\tPHOTOS/c.jpg
    15\tconsistent\tPHOTOS/d.jpg
    16\tconsistent\tPHOTOS/e.jpg
    17\tconsistent\tPHOTOS/f.jpg
    18\tconsistent\tPHOTOS/index
    # Entries: 8 consistent, 0 changed, 1 missing, 1 impossible to judge. Other lines: 0 repeated, 0 unread.

    """
  expect_report("--ignore-case", text, files, 1, expected)
}

type Fate = kept | grown | lost | added

// Each thing has a name of its own, and is in folders that are called a or b in some case. The bits
// choose which of the parts of its path are in capitals.
data Drawn { folders: [Bool?; 3], is_link: Bool, listed_bits: u8, present_bits: u8, fate: Fate }

fn Drawn.path(self, number: Int, bits: u8) -> Text {
  parts =
    @folders.filter_map(is_a => is_a.map(yes => Text(if yes { "a" } else { "b" }))) + ["f{number}"]
  List
    .filled_by(parts.size, at => if (bits >> at) % 2 == 1 {
      parts[at].upper_ascii()
    } else {
      parts[at]
    })
    .join("/")
}

// Returns the folders that these paths need, each after the one that it's in.
fn folders_of(paths: [Text]) -> List<Text> {
  var found = Set<Text>()
  for path in paths {
    for at, byte in path.bytes {
      if byte == '/' { _ = found.add(path.first_bytes(at)) }
    }
  }

  found.keys()
}

fn split_path(path: Str) -> (Text, Text) {
  (above, name) = path.cut_last('/')
  if name is some(last) { (above, last) } else { ("", above) }
}

// Returns the lines of a listing, and the path that's on each. Anything but a folder has a row
// here.
fn list(rows: Map<Text, Text>) -> (List<Text>, Map<Int, Text>) {
  folders = folders_of(rows.keys())
  var lines = List<Text>(), paths = Map<Int, Text>()
  for above in [Text("")] + folders {
    lines.append(["", "./{above}:", "total 0"])
    for path in (folders + rows.keys()).filter(path => split_path(path).0 == above) {
      lines.push(rows.get(path) else folder(split_path(path).1))
      paths[lines.size] = path
    }
  }

  (lines, paths)
}

test "each file is judged where it is, however its folders were split and merged" (
  drawn: List<Drawn>,
) {
  var rows = Map<Text, Text>(), files = Map<Text, Facts>(), expected = Map<Text, (Text, Text)>()
  var added = List<Text>()
  for number, thing in drawn.first_items(12) {
    (was, now) = (thing.path(number, thing.listed_bits), thing.path(number, thing.present_bits))
    name = split_path(was).1
    size = if thing.fate is :grown { 6 } else { 5 }
    if thing.fate is not :added {
      rows[was] = if thing.is_link { link("{name} -> xxxxx", 5) } else { file(name) }
    }

    if thing.fate is not :lost {
      files[now] = if thing.is_link { a_link("x".repeat(size)) } else { a_file(size) }
    }

    match thing.fate {
      :kept => expected[was] = ("consistent", now)
      :grown => expected[was] = ("changed", now)
      :lost => expected[was] = ("missing", was)
      :added => added.push(now)
    }
  }

  (lines, paths) = list(rows)
  folders = folders_of(files.keys())
  present = tree_of(
    folders.map(path => (path, a_folder())) + files.map((path, facts) => (Text(path), facts))
  )
  report = report_with_moves(Paste { lines }, present, ignoring_case())
    .map(line => line.split(' ').list().map(word => Text(word)))
  var accounted = Set<Text>()
  for words in report {
    path = paths.get(words[0].to_int() else continue) else panic("only rows are reported")
    (status, subject) = (words[1], words[2])
    if status is "consistent" | "changed" { expect accounted.add(subject) }
    if expected.get(path) is some(verdict) {
      expect (status, subject) == verdict
      continue
    }

    // A folder is only missing if nothing that was in it is left, and only merged if something is.
    is_found_below =
      expected.any((inner, verdict) => inner.starts_with("{path}/") and verdict.0 != "missing")
    expect subject.lower_ascii() == path.lower_ascii() and status != "changed"
    if status == "missing" { expect not is_found_below }
    if words.get(3) == "merged" {
      into = words[5].trim_chars("\"")
      expect expected.any(
        (inner, verdict) => inner.starts_with("{path}/")
          and verdict.0 != "missing"
          and verdict.1.starts_with("{into}/")
      )
    }
  }

  // What was added is shown, by itself or in its folder.
  shown = report.filter(words => words[1] == "unlisted")
  expect not shown.any(words => accounted.has(words[2]))
  for path in added {
    expect shown.any(
      words => words[2] == path or (words.size > 3 and path.starts_with("{words[2]}/"))
    )
  }
}
