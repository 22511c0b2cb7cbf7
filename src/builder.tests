import ./samples { file, folder }

// Returns each entry's line and path, with a ? before one whose folder is unknown.
fn paths(lines: List<Text>) -> List<Text> {
  listed = read(lines)
  List.filled_by(listed.entries.size, at => {
    entry = listed.entries[at]
    "{entry.line} {if entry.place is :unknown { "?" } else { "" }}{listed.path(at)}"
  })
}

test "rows belong to the heading above them" {
  lines: List<Text> = [
    "/srv/old:",
    "total 8",
    folder("."),
    folder(".."),
    folder("'a b'"),
    "",
    "'/srv/old/a b':",
    "total 4",
    file("c"),
    "ls: something went wrong",
  ]
  expect paths(lines) == ["5 a b", "9 a b/c"]
  expect read(lines).roles
    == [:heading, :total, :dot, :dot, :entry(0), :blank, :heading, :total, :entry(1), :unread]
}

test "the top needs no heading, and an empty folder no total" {
  lines: List<Text> = [
    "total 8",
    folder("a/"),
    folder("b/"),
    "",
    "old/a:",
    "",
    "old/b:",
    "total 4",
    file("c"),
  ]
  expect paths(lines) == ["2 a", "3 b", "9 b/c"]
  expect not read(lines).roles.has(:unread)
}

test "a folder that only a heading mentions is an entry too" {
  expect paths([".:", "total 0", "./a/b:", "total 4", file("c")]) == ["3 a", "3 a/b", "5 a/b/c"]
}

test "folders that are spelled alike keep their own rows" {
  listed = read([
    ".:",
    folder("d?"),
    folder("d?"),
    "./d?:",
    folder("e"),
    "./d?/e:",
    file("x"),
    "./d?:",
    file("y"),
  ])
  expect listed.entries.map(entry => entry.place)
    == [:top, :top, :inside(0), :inside(2), :inside(1)]
}

test "rows whose heading was lost aren't put in the folder before" {
  expect paths([".:", "total 4", folder("a"), "", each("./a", "./x y z", ""), "total 4", file("b")])
    == ["3 a", "7 ?b"]
  expect paths([".:", "total 4", file("a"), "Page 2:", file("b")]) == ["3 a", "5 ?b"]
}

test "a listing that was pasted twice has each entry once" {
  once: List<Text> = [
    ".:",
    "total 8",
    file("a?"),
    file("a?"),
    folder("b"),
    "./b:",
    "total 4",
    file("c"),
  ]
  expect paths(once + once) == ["3 a?", "4 a?", "5 b", "8 b/c"]
  expect read(once + once).roles[15] == :repeat(8)
}

test "a listing whose start was cut off keeps its paths" {
  expect paths([folder("c"), file("x"), "./a/b/c:", "total 4", file("y")])
    == ["3 a", "3 a/b", "1 a/b/c", "2 a/b/x", "5 a/b/c/y"]
  expect paths([file("x"), "./a/b:", "total 0"]) == ["1 ?x", "2 a", "2 a/b"]
  expect paths([file("x"), "a:", "total 0"]) == ["1 x", "2 a"]
}

test "a name may go on in the unread line after it" {
  listed = read([file("new"), file("new"), "line"])
  expect listed.roles == [:entry(0), :entry(1), :unread]
  expect listed.entries[1].readings.map(reading => reading.name)
    == ["new", "new\nline", "new line", "newline"]
}

test "a heading finds a row that was trimmed, but doesn't take another heading's" {
  expect paths([".:", folder("a"), "./a :", file("x")]) == ["2 a", "4 a/x"]
  expect paths([".:", folder("a"), "./a :", file("x"), "./a:", file("y")])
    == ["2 a", "3 a ", "4 a /x", "6 a/y"]
  expect paths([".:", folder("a"), "./a :", file("x"), "./ a:", file("y")])
    == ["2 a", "4 a/x", "5  a", "6  a/y"]
}
