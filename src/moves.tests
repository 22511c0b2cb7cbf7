import ./paste { Paste }
import ./samples {
  a_file, a_folder, a_link, archive, at, file, folder, link, report_with_moves, tree_of,
}
import ./tree { Facts, Tree }

// Returns the lines for the entries.
fn moves_in(lines: List<Text>, present: Tree) -> List<Text> {
  report_with_moves(Paste { lines }, present).filter(line => line[0].is_digit())
}

test "a moved file says where it was, before its other differences" {
  present = tree_of([("d", a_folder()), ("d/café", Facts { ..a_file(), permissions: 0o600 })])
  expect moves_in([file("caf??")], present)
    == [`1 changed d/café moved from "caf??"; permissions were 644, now 600`]
}

test "only evidence moves, and only to a regular file" {
  present = tree_of([
    ("d", a_folder()),
    ("d/empty", a_file(0)),
    ("d/link", a_link("x")),
    ("d/log", a_link("12345")),
  ])
  expect moves_in([file("empty", 0), link("link -> x", 1), file("log")], present)
    == ["1 missing empty", "2 missing link", "3 missing log"]
}

test "a date tells apart the files of one name and size" {
  later = Facts { ..a_file(), modified: at("2011-03-14T09:26:53Z") }
  present = tree_of([("d", a_folder()), ("d/a", later), ("e", a_folder()), ("e/a", a_file())])
  expect moves_in([file("a")], present) == [`1 changed e/a moved from "a"`]
}

test "a file doesn't move to one that accounts for another entry" {
  expect moves_in([file("a"), folder("d"), "./d:", file("a")], archive(["d/", "d/a"]))
    == ["1 missing a", "2 consistent d", "4 consistent d/a"]
}

test "equally good places are named in byte order of their whole paths" {
  present = archive(["d/", "d/a", "d.x/", "d.x/a", "c/", "c/a", "e/", "e/a", "f/", "f/a"])
  expect moves_in([file("a")], present)
    == [`1 unknown a could have moved to "c/a" or "d.x/a" or "d/a" or 2 more`]
}

test "an entry with one place is in doubt if an entry with two may have it" {
  expect moves_in([file("é"), file("?")], archive(["d/", "d/è", "d/é"])) == [
    `1 unknown é could have moved to "d/é", but so could another entry`,
    `2 unknown ? could have moved to "d/è" or "d/é", but so could another entry`,
  ]
}

test "a hint is the one file that fits, or else the one that has the name" {
  (sizes, note): ([Int; 3], Str) =
    each(([5, 6, 6], ` perhaps "b"`), ([5, 5, 6], ` perhaps "d/a"`), ([6, 6, 0], ` perhaps "d/a"`))
  present = tree_of([
    ("b", a_file(sizes[0])),
    ("c", a_file(sizes[1])),
    ("d", a_folder()),
    ("d/a", a_file(sizes[2])),
  ])
  expect moves_in([file("a")], present) == ["1 missing a{note}"]
}

test "there's no hint if two files have the name, or two entries would get it" {
  present = tree_of([("d", a_folder()), ("d/a", a_file(6)), ("e", a_folder()), ("e/a", a_file(7))])
  expect moves_in([file("a")], present) == ["1 missing a"]
  expect moves_in([file("a"), file("b", 6)], tree_of([("d", a_folder()), ("d/a", a_file(6))]))
    == ["1 missing a", "2 missing b"]
}

test "a file that another entry has moved to, or may have, is no hint" {
  expect moves_in([file("a"), file("b")], archive(["d/", "d/a"]))[1] == "2 missing b"
  expect moves_in([file("a"), file("b")], archive(["d/", "d/a", "e/", "e/a", "x"]))[1]
    == `2 missing b perhaps "x"`
}
