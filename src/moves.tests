import ./paste { Paste }
import ./samples {
  a_file, a_folder, a_link, archive, at, file, files_at, folder, link, listing_of,
  report_with_moves, tree_of,
}
import ./tree { Facts, Tree }

// Returns the lines for the entries.
fn moves_in(lines: List<Text>, present: Tree) -> List<Text> {
  report_with_moves(Paste { lines }, present).filter(line => line[0].is_digit())
}

test "a moved file says where it was, before its other differences" {
  present = tree_of([("d", a_folder()), ("d/café", Facts { ..a_file(), permissions: 0o600 })])
  expect moves_in([file("caf??")], present)
    == [`1 changed d/café moved from "caf??"; permissions were 644, now 600`]
}

test "only evidence moves, and only to a regular file" {
  present = tree_of([
    ("d", a_folder()),
    ("d/empty", a_file(0)),
    ("d/link", a_link("x")),
    ("d/log", a_link("12345")),
  ])
  expect moves_in([file("empty", 0), link("link -> x", 1), file("log")], present)
    == ["1 missing empty", "2 missing link", "3 missing log"]
}

test "a date tells apart the files of one name and size" {
  later = Facts { ..a_file(), modified: at("2011-03-14T09:26:53Z") }
  present = tree_of([("d", a_folder()), ("d/a", later), ("e", a_folder()), ("e/a", a_file())])
  expect moves_in([file("a")], present) == [`1 changed e/a moved from "a"`]
}

test "a file doesn't move to one that accounts for another entry" {
  expect moves_in([file("a"), folder("d"), "./d:", file("a")], archive(["d/", "d/a"]))
    == ["1 missing a", "2 consistent d", "4 consistent d/a"]
}

test "equally good places are named in byte order of their whole paths" {
  present = archive(["d/", "d/a", "d.x/", "d.x/a", "c/", "c/a", "e/", "e/a", "f/", "f/a"])
  expect moves_in([file("a")], present)
    == [`1 unknown a could have moved to "c/a" or "d.x/a" or "d/a" or 2 more`]
}

test "an entry with one place is in doubt if an entry with two may have it" {
  expect moves_in([file("é"), file("?")], archive(["d/", "d/è", "d/é"])) == [
    `1 unknown é could have moved to "d/é", but so could another entry`,
    `2 unknown ? could have moved to "d/è" or "d/é", but so could another entry`,
  ]
}

test "a hint is the one file that fits, or else the one that has the name" {
  (sizes, note): ([Int; 3], Str) =
    each(([5, 6, 6], ` perhaps "b"`), ([5, 5, 6], ` perhaps "d/a"`), ([6, 6, 0], ` perhaps "d/a"`))
  present = tree_of([
    ("b", a_file(sizes[0])),
    ("c", a_file(sizes[1])),
    ("d", a_folder()),
    ("d/a", a_file(sizes[2])),
  ])
  expect moves_in([file("a")], present) == ["1 missing a{note}"]
}

test "there's no hint if two files have the name, or two entries would get it" {
  present = tree_of([("d", a_folder()), ("d/a", a_file(6)), ("e", a_folder()), ("e/a", a_file(7))])
  expect moves_in([file("a")], present) == ["1 missing a"]
  expect moves_in([file("a"), file("b", 6)], tree_of([("d", a_folder()), ("d/a", a_file(6))]))
    == ["1 missing a", "2 missing b"]
}

test "a file that another entry has moved to, or may have, is no hint" {
  expect moves_in([file("a"), file("b")], archive(["d/", "d/a"]))[1] == "2 missing b"
  expect moves_in([file("a"), file("b")], archive(["d/", "d/a", "e/", "e/a", "x"]))[1]
    == `2 missing b perhaps "x"`
}

// Returns what --quiet shows of the entries, without the line numbers.
fn changes(before: List<Text>, after: List<Text>) -> List<Text> {
  moves_in(listing_of(files_at(before), is_packed: true).lines, archive(after))
    .map(line => Text(line.cut(' ').1 else ""))
    .filter(line => not line.starts_with("consistent"))
}

test "a folder whose files are all further down moves in one line" {
  expect changes(["d/", "d/e/", "d/e/a"], ["new/", "new/e/", "new/e/a"])
    == [`changed new moved from "d"`]
}

test "a folder that isn't found in its moved one is looked for too" {
  expect changes(["d/", "d/a", "d/b", "d/e/", "d/e/c"], ["new/", "new/a", "new/b", "f/", "f/c"])
    == [`changed new moved from "d"`, `changed f moved from "d/e"`]
}

test "a higher score wins over a shallower place, and over the listed name" {
  expect changes(
    ["d/", "d/a", "d/b", "d/c"],
    ["x/", "x/a", "x/b", "y/", "y/z/", "y/z/a", "y/z/b", "y/z/c", "y/d/", "y/d/a", "y/d/b"],
  ) == [`changed y/z moved from "d"`]
}

test "a folder that loses its best place takes the next" {
  before: List<Text> = ["d/", "d/a", "d/b", "d/c", "d/k", "e/", "e/a", "e/b", "e/c"]
  after: List<Text> = ["x/", "x/a", "x/b", "x/c", "x/k", "y/", "y/a", "y/b"]
  expect changes(before, after)
    == [`changed x moved from "d"`, `changed y moved from "e"`, "missing e/c"]
}

test "what has moved out of a folder no longer counts for it" {
  before: List<Text> = ["d/", "d/e/", "d/e/a", "d/e/b", "d/e/c"]
  after: List<Text> = ["x/", "x/e/", "x/e/a", "x/e/b", "y/", "y/a", "y/b", "y/c"]
  expect changes(before, after) == ["missing d", `changed y moved from "d/e"`]
}

test "of two folders with one place, only one with its name may have it" {
  before: List<Text> = ["d/", "d/a", "e/", "e/a"]
  expect changes(before, ["x/", "x/e/", "x/e/a"])
    == ["missing d", `changed x/e moved from "e"`, "missing d/a its folder is missing"]
  expect changes(before, ["x/", "x/a"]) == [
    `unknown d could have moved to "x", but so could another entry`,
    `unknown e could have moved to "x", but so could another entry`,
    "unknown d/a its folder couldn't be identified",
    "unknown e/a its folder couldn't be identified",
  ]
}

test "a folder is settled before one inside it that has as good a claim" {
  expect changes(["d/", "d/e/", "d/e/a"], ["x/", "x/a", "y/", "y/e/", "y/e/a"])
    == [`changed y moved from "d"`]
}

test "nothing moves into a folder that another may have moved to" {
  expect changes(["b", "d/", "d/a"], ["x/", "x/a", "x/b", "y/", "y/a"])[0] == "missing b"
}

test "what was in a folder that's now a file is looked for" {
  expect changes(["d/", "d/e/", "d/e/a"], ["d", "e/", "e/a"])
    == ["changed d was a folder, now a file", `changed e moved from "d/e"`]
}

test "a folder that only a heading mentions can move" {
  expect moves_in([".:", file("x"), "./d:", file("a")], archive(["x", "e/", "e/a"]))
    == ["2 consistent x", `3 changed e moved from "d"`, "4 consistent e/a"]
}

test "a file that another entry has doesn't count for a folder" {
  before: List<Text> = ["d/", "d/a", "d/b", "d/c", "d/k", "e/", "e/m", "e/f/", "e/f/a", "e/f/b"]
  after: List<Text> = ["x/", "x/m", "x/f/", "x/f/a", "x/f/b", "x/f/c", "x/f/k"]
  expect changes(before, after)[..2] == [`changed x/f moved from "d"`, "missing e"]
}

test "a folder's files may be in one whose name was printed with replacements" {
  expect changes(["d/", "d/??/", "d/??/????"], ["x/", "x/é/", "x/é/да"])
    == [`changed x moved from "d"`]
  expect changes(["??/", "??/a"], ["x/", "x/b/", "x/b/a", "x/é/", "x/é/a"])
    == [`changed x/é moved from "??"`]
}
