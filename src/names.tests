import ./rows

// Returns each possible reading as its name, with any targets in brackets.
fn read(
  mode: Str,
  size: Str,
  name: Str,
  marks: Bool = false,
  units: Units = Units {},
) -> List<Text> {
  row = rows.read(["{mode} 1 ann {size} Mar 14  2009 {name}"]).rows[0] else panic("unread")
  readings(row, marks).filter(reading => reading.is_possible(units)).map(reading => {
    reading.name + reading.targets.map(target => "[{target}]").join("")
  })
}

test "an arrow in a file's name is part of it" {
  expect read("-rw-r--r--", "1", "a -> b") == ["a -> b"]
}

test "a link's size picks the arrow" {
  expect read("lrwxrwxrwx", "1", "a -> b -> c") == ["a -> b[c]"]
  expect read("lrwxrwxrwx", "6", "a -> b -> c") == ["a[b -> c]"]
  expect read("lrwxrwxrwx", "1K", "a -> bb -> cc") == ["a[bb -> cc]", "a -> bb[cc]"]
}

test "a rounded size picks no arrow" {
  expect read("lrwxrwxrwx", "1K", "a -> b -> c").size == 2
  expect read("lrwxrwxrwx", "1", "a -> b -> c", units: Units { bare: 1024 }).size == 2
}

test "a link may have no arrow" { expect read("lrwxrwxrwx", "1", "a") == ["a"] }

test "quotes may be the name's own" {
  expect read("-rw-r--r--", "1", "'a b'") == ["a b", "'a b'"]
  expect read("lrwxrwxrwx", "3", "'a -> b' -> 'c d'")[0] == "a -> b[c d]['c d']"
}

test "a mark is only dropped where ls could have added it" {
  expect read("-rwxr-xr-x", "1", "run*", marks: true) == ["run", "run*"]
  expect read("-rwxr-xr-x", "1", "run*") == ["run*"]
  expect read("-rw-r--r--", "1", "run*", marks: true) == ["run*"]
  expect read("drwxr-xr-x", "1", "'a b'/", marks: true)[0] == "a b"
  expect read("lrwxrwxrwx", "1", "a@ -> b/", marks: true) == ["a[b][b/]", "a@[b][b/]"]
}
