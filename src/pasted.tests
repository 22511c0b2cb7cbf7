// Listings that were padded, cut off, introduced or partly repeated on their way into a text file.
import ./model { Drawn, Planted, Style, plant, snapshot }
import ./samples {
  a_file, a_folder, a_link, archive, expect_no_loss, file, folder, link, report_on, tree_of,
  unnumbered, verdicts,
}
import ./tree { Facts }

test "the blanks that a terminal adds to a line aren't part of its name" {
  lines: List<Text> = [
    ".:",
    "total 8",
    folder("./"),
    folder("../"),
    folder("boats/"),
    file("'crew list'"),
    link("latest -> 'crew list'", 9),
    "-rwxr-xr-x 1 ann 5 Mar 14  2009 run*",
    "",
    "./boats:",
    "total 4",
    file("log"),
  ]
  present = tree_of([
    ("boats", a_folder()),
    ("crew list", a_file()),
    ("latest", a_link("crew list")),
    ("run", Facts { ..a_file(), permissions: 0o755 }),
  ])
  padding = each(" ", "        ", "\t", "\r")
  expect verdicts(lines.map(line => line + padding), present) == [
    "5 consistent boats",
    "6 consistent crew list",
    "7 consistent latest",
    "8 consistent run",
    "12 missing boats/log",
  ]
}

test "blanks after a quote or a mark may be the name's own" {
  lines: List<Text> = [".:", folder("'a'"), folder("'a' "), file("b* "), "./'a':", "./'a' :"]
  expect verdicts(lines, tree_of([("'a'", a_folder()), ("'a' ", a_folder()), ("b* ", a_file())]))
    == ["2 consistent 'a'", "3 consistent 'a' ", "4 consistent b* "]
}

test "folders that were printed alike take their headings in turn, though only one is padded" {
  lines: List<Text> = [".:", folder("?"), folder("?  "), "./?:", file("a"), "./?:", file("b")]
  present = tree_of([("è", a_folder()), ("è/a", a_file()), ("é", a_folder()), ("é/b", a_file())])
  expect verdicts(lines, present)
    == ["2 consistent è", "3 consistent é", "5 consistent è/a", "7 consistent é/b"]
}

// Adds the rows that ls -a does.
fn with_dots(lines: [Text], style: Style) -> List<Text> {
  dots = [".", ".."].map(dot => style.row(dot, a_folder()))
  lines.flat_map(line => if style.is_total(line) { [line] + dots } else { [line] })
}

test "blanks at the ends of lines change no verdict" (
  drawn: List<Drawn>,
  style: Style,
  is_padded: [Bool; 5],
) {
  planted = plant(drawn)
  if style.hides_date(planted.map(item => item.name)) { return }
  lines = with_dots(style.list(planted), style)
  present = snapshot(planted.filter(item => not item.is_deleted))
  expected = report_on(lines, present)
  expect report_on(lines.map(line => "{line} ".pad_end(80)), present) == expected

  // Here a name may keep its blanks, which could be its own.
  ragged = List.filled_by(lines.size, at => lines[at] + if is_padded[at % 5] { "  " } else { "" })
  expect report_on(ragged, present).map(item => (item.line, item.status))
    == expected.map(item => (item.line, item.status))
}

test "rows aren't put in the top when their heading was cut off" {
  start: List<Text> = each(["total 4", file("log")], [file("log")])
  lines = start + ["", "old/crew:", "total 0", "", "old/minutes:", "total 0"]
  present = archive(["boats/", "boats/log", "crew/", "minutes/"])
  expect verdicts(lines, present)[0] == "{start.size} unknown log"
}

test "the rows for . and .. don't place a cut-off listing's first rows, even in quotes" {
  lines: List<Text> = ["total 4", folder(`"."`), file(`"log"`), "", `"./crew":`, "total 0"]
  expect verdicts(lines, archive(["boats/", "boats/log", "crew/"]))[0] == "3 unknown log"
}

test "the top's rows aren't put in a folder whose heading is lost, or follows a remark" {
  (between, verdict): (List<Text>, Text) =
    each(([""], "unknown"), (["", "ls: ./private: Permission denied", "./boats:"], "consistent"))
  start: List<Text> = ["total 8", folder("boats"), folder("crew")]
  end: List<Text> = [
    "total 4",
    folder("old"),
    "",
    "./boats/old:",
    "total 0",
    "",
    "./crew:",
    "total 0",
  ]
  expect verdicts(start + between + end, archive(["boats/", "boats/old/", "crew/"]))
      .filter(item => item.starts_with("2 ") or item.starts_with("3 "))
    == ["2 {verdict} boats", "3 {verdict} crew"]
}

test "folders that were printed alike aren't mixed up when one's heading is lost" {
  lines: List<Text> = [
    ".:",
    "total 8",
    folder("?"),
    folder("?"),
    "",
    "./?:",
    "total 4",
    folder("a"),
    "",
    "./?/a:",
    "total 0",
    "",
    "./?:",
    "total 4",
    folder("b"),
    "",
    "./?/b:",
    "total 4",
    file("log"),
  ]
  expect_no_loss(
    each(lines[..5] + lines[6..], lines[..12] + lines[13..], copy lines[9..])
      + ["", "./z:", "total 0"],
    archive(["è/", "è/a/", "é/", "é/b/", "é/b/log", "z/"]),
  )
}

// One name that's like the end of a date can be half of those in a part of the listing.
fn may_hide_date(planted: [Planted], style: Style) -> Bool {
  planted.any(item => style.hides_date([item.name]))
}

// Returns a tree that ends with two folders in its top, whose headings show where the top is.
fn plant_with_ending(drawn: [Drawn]) -> List<Planted> {
  plant(drawn) + ["y", "z"].map(name => Planted { folder: "", name, facts: a_folder() })
}

test "nothing is missing because a listing has lost its start, a heading or a total" (
  drawn: List<Drawn>,
  style: Style,
) {
  planted = plant_with_ending(drawn.first_items(12))
  if may_hide_date(planted, style) { return }
  lines = each(style.list(planted), with_dots(style.list(planted), style))
  last_but_one = lines[..lines.size - 1].find_last_where(line => line.contains("/y"))
    else panic("it was planted")
  for at in 1..last_but_one {
    expect_no_loss(lines[at..], snapshot(planted))
    if style.is_total(lines[at]) or (lines[at].ends_with(":") and lines[at - 1] == "") {
      expect_no_loss(lines[..at] + lines[at + 1..], snapshot(planted))
    }
  }
}

test "a remark that introduces BSD's listing isn't a folder" {
  start: List<Text> = ["Here is the list:", "", "total 4", folder("boats"), ""]
  expect verdicts(start + ["old/boats:", "total 4", file("log")], archive(["boats/", "boats/log"]))
    == ["1 unread Here is the list:", "4 consistent boats", "8 consistent boats/log"]
}

test "a remark between a heading and its total isn't a folder, but the next operand is" {
  start: List<Text> = ["old:", "total 4", folder("boats"), "", "old/boats:"]
  end: List<Text> = ["total 4", file("log")]
  expect verdicts(start + ["Page 2:"] + end, archive(["boats/", "boats/log"])).last()
    == "8 consistent boats/log"
  expect verdicts(start + ["", "new:"] + end, archive(["old/", "old/boats/", "new/", "new/log"]))
      .last()
    == "9 consistent new/log"
}

test "a remark after BSD's first heading isn't a piece of it" {
  name = "photographs of the launch of the new lifeboat"
  start: List<Text> = [
    "total 4",
    folder(name),
    "",
    "old/{name}:",
    "Page 2 of the long listing of the old archive:",
  ]
  lines = start + ["total 4", folder("a"), "", "old/{name}/a:", "total 0"]
  expect verdicts(lines, archive(["{name}/", "{name}/a/"]))[0] == "2 consistent {name}"
}

test "BSD's first heading is believed for naming a folder, whatever has become of its total" {
  between: List<Text> = each([], ["Page 2:", "", "total 4"])
  start: List<Text> = ["total 4", folder("boats"), "", "old/boats:"]
  end: List<Text> = each([file("log")], [folder("a"), "", "old/boats/a:", "total 0"])
  present = archive(["boats/", "boats/a/", "boats/log"])
  expect verdicts(start + between + end, present)[0] == "2 consistent boats"
  expect_no_loss(start + between + end, present)
}

test "a piece of a name that's like a folder's doesn't make a remark of the top's heading" {
  lines: List<Text> = ["old:", "total 8", folder("boats"), file("two"), "boats:"]
  expect verdicts(lines, archive(["boats/", "two boats:"]))
    == ["3 consistent boats", "4 consistent two boats:", "5 unread boats:"]
}

test "a complaint that names a folder doesn't make a remark of the top's heading" {
  start: List<Text> = ["old:", "total 8", folder("boats"), file("log")]
  complaint: List<Text> = each(["ls: old/boats:"], ["", "ls: old/boats:", "Permission denied"])
  expect verdicts(start + complaint, archive(["boats/", "log"]))[..2]
    == ["3 consistent boats", "4 consistent log"]
}

test "remarks that end in a colon make nothing missing, wherever they are" (
  drawn: List<Drawn>,
  style: Style,
) {
  planted = plant_with_ending(drawn.first_items(12))
  if may_hide_date(planted, style) { return }
  lines = style.list(planted)
  remarks: List<Text> = each(["Page 2:"], ["Ann wrote:", "", "Here is the list:", ""])
  for at in 0..=lines.size {
    expect_no_loss(lines[..at] + remarks + lines[at..], snapshot(planted))
  }
}

test "a name with a ? isn't missing because it was listed twice" {
  lines: List<Text> = each(
    [".:", folder("?"), folder("?"), "./?:", file("a"), file("b")],
    [".:", folder("?"), "./?:", file("a"), "./?:", file("b"), file("a")],
    [".:", file("a?", 4), ".:", file("a?")],
  )
  expect_no_loss(lines, archive(["é/", "é/a", "é/b", "aé"]))
}

test "a lost file isn't taken for a repeat of a folder that was printed like it" {
  expect verdicts([".:", folder("?"), file("?"), "./?:"], archive(["é/"]))
    == ["2 consistent é", "3 missing ?"]
}

test "nothing is missing because a row is repeated, or an older listing comes first" (
  drawn: List<Drawn>,
  style: Style,
) {
  planted = plant(drawn.first_items(12))
  if may_hide_date(planted, style) { return }
  lines = style.list(planted)
  for at, line in lines {
    if line.contains(" ann crew ") {
      expect_no_loss(lines[..at + 1] + lines[at..], snapshot(planted))
    }
  }

  if style.top.has_heading {
    older = lines.map(line => line.replace(" ann crew 5 ", " ann crew 4 "))
    expect_no_loss(older + [""] + lines, snapshot(planted))
  }
}

test "rows that are pasted again after the next heading stay in their own folder" {
  top: List<Text> = [".:", "total 8", folder("boats"), file("rota")]
  boats: List<Text> = ["", "./boats:", "total 8", file("log")]
  lines = top + boats + [file("rota")] + boats + [file("oars")]
  expect verdicts(lines, archive(["boats/", "boats/log", "rota"])) == [
    "3 consistent boats",
    "4 consistent rota",
    "8 consistent boats/log",
    "9 repeated {file("rota")}",
    "13 repeated {file("log")}",
    "14 missing boats/oars",
  ]
}

test "pastes that overlap across a heading give the entries of the whole listing" (
  drawn: List<Drawn>,
  style: Style,
  before: u8,
  after: u8,
) {
  planted = plant(drawn.first_items(12))
  if may_hide_date(planted, style) { return }
  lines = style.list(planted)
  present = snapshot(planted.filter(item => not item.is_deleted))
  expected = unnumbered(report_on(lines, present), except: [:repeated, :unread])
  has_lookalikes = Set.of(planted.map(item => style.quote(item.name))).size < planted.size
  for at in 1..lines.size {
    if lines[at - 1] != "" { continue }
    start = at - Int(before) % (at + 1)
    end = at + 1 + Int(after) % (lines.size - at)
    pasted = lines[..end] + lines[start..]
    expect_no_loss(pasted, snapshot(planted))

    // Some rows may be in doubt if a heading is cut off from its total, or may be a look-alike's.
    if lines[end - 2] != "" and not (style.quoting is :questions and has_lookalikes) {
      expect unnumbered(report_on(pasted, present), except: [:repeated, :unread]) == expected
    }
  }
}

test "look-alike folders that hold the same aren't taken for an overlap" {
  section: List<Text> = ["", "./?:", "total 4", file("log")]
  start: List<Text> = [".:", "total 8", folder("?"), folder("?")]
  expect report_on(start + section + section, archive(["è/", "è/log", "é/"]))
      .map(item => item.status)
    == [:unknown, :unknown, :unknown, :unknown]
}

test "a repeated row doesn't mix up the look-alike folders after it" {
  first: List<Text> = ["./?:", file("a")]
  start: List<Text> = [".:", file("log"), file("log"), folder("?"), folder("?")]
  expect_no_loss(start + first + first + [file("b"), "./?:", file("c"), file("d")], archive([
    "log", "è/", "è/a", "è/b", "é/", "é/c", "é/d",
  ]))
}

test "lines that repeat by chance around look-alike folders aren't an overlap" (
  drawn: [List<Bool>; 4],
) {
  var lines: List<Text> = [".:", "total 4", folder("a"), folder("?"), folder("?"), folder("?")]
  var paths = List<Text>()
  for at, name in ["a", "è", "é", "ê"] {
    files = Set.of(drawn[at].map(is_log => if is_log { "log" } else { "rota" })).keys()
    lines.append(["", if at == 0 { "./a:" } else { "./?:" }, "total {files.size}"])
    lines.append(files.map(listed => file(listed)))
    paths.append(["{name}/"] + files.map(listed => "{name}/{listed}"))
  }

  items = report_on(lines, archive(paths))
  expect items.size == paths.size
  expect items.all(item => item.status is :consistent | :unknown)
}
