import ./sizes

fn only_row(line: Str) -> Row? { read([line]).rows[0] }

fn names(lines: List<Text>) -> List<Text> { read(lines).rows.map(row => row?.name else "unread") }

test "the columns are found wherever they are" {
  (line, before_mode, between) = each(
    ("-rw-r--r-- 1 ann staff 1234 Mar 14  2009 a b", 0, 3),
    ("-rw-r--r--+ 1 1234 Mar 14  2009 a b", 0, 1),
    ("  812 4.0K -rw-r--r--. 1 501 20 1234 Mar 14  2009 a b", 2, 3),
    ("-rw-r--r--@ 1 ann domain users 1234 Mar 14 2009  a b", 0, 4),
    ("-rw-r--r--\t1\tann\t1234\tMar 14 2009\ta b", 0, 2),
  )
  expect read([line]).layout == Layout { before_mode, between, style: :month_first }
  row = only_row(line) else panic("unread")
  expect (row.name, row.date_text, row.permissions) == ("a b", "Mar 14 2009", 0o644)
  expect row.size == sizes.Printed { steps: 1234 }
}

test "a name keeps its spaces, and whatever looks like columns" {
  name = each(" a", "a ", "2009", "12 Mar 14 2009 b", "a -> b", "a:")
  date = each("Mar 14  2009", "Mar 14 09:26", "2009-03-14 09:26", "2009-03-14 ")
  expect only_row("-rw-r--r-- 1 ann staff 5 {date} {name}")?.name == name
}

test "the other lines decide between two parses" {
  plain = "-rw-r--r-- 1 jan 20 5 Mar 14  2009 a"
  expect names([plain, plain, "-rw-r--r-- 1 jan 20 2009 Mar 14  2009 b"]) == ["a", "a", "b"]
  expect names([
    "-rw-r--r-- 1 ann 5 2009-03-14  a",
    "-rw-r--r-- 1 ann 5 2009-03-14  b",
    "-rw-r--r-- 1 ann 5 2009-03-14  12:00 lunch",
  ]) == ["a", "b", "12:00 lunch"]
}

test "one row with a plain ISO day shows that the times after other padded days are names" {
  start = "-rw-r--r-- 1 ann 5"
  timed: List<Text> = ["{start} 2009-03-14  12:00 lunch", "{start} 2009-03-14  18:00 tea"]
  plain = each("{start} 2009-03-14  a", "{start} 03-14 09:26 a")
  expect names(timed + [plain]) == ["12:00 lunch", "18:00 tea", "a"]
  expect names(timed) == ["lunch", "tea"]
  expect names([timed[0], "-rw-r--r--", timed[1].trim_prefix("-rw-r--r--"), plain])[0]
    == "12:00 lunch"
}

test "a damaged date isn't read as a shorter style" {
  whole = "-rw-r--r-- 1 ann 5 2009-03-14 09:26 a"
  expect names([whole, whole, "-rw-r--r-- 1 ann 5 2009-03-14 09:2x b"]) == ["a", "a", "unread"]
  full = "-rw-r--r-- 1 ann 5 2009-03-14 09:26:53 +0100 a"
  expect names([full, full, "-rw-r--r-- 1 ann 5 2009-03-14 09:26:53 +01x0 b"])
    == ["a", "a", "unread"]
}

test "a device has no size" {
  line = "crw-rw-rw- 1 root root 1,   3 Mar 14  2009 null"
  expect read([line]).layout?.between == 3
  expect only_row(line) is some(row) and row.size is none and row.kind == :char_device
}

test "modes are read with their special bits" {
  expect parse_mode("drwsr-S--t") == (:folder, 0o7741)
  expect parse_mode(each("-rw-r--r-", "xrw-r--r--", "-wr-r--r--", "-rw-r--r-s")) is none
}

test "other lines aren't rows" {
  expect only_row(
    each("", "total 8", "./a:", "-rw-r--r-- 1 ann 5 Mar 14  2009", "-????????? ? ? ? a")
  ) is none
}

test "the space that lines names up with quoted ones isn't part of them" {
  start = "-rw-r--r-- 1 ann 5 Mar 14  2009"
  expect names(["{start} 'a b'", "{start}  c", "./d:", "{start} 'e'", "{start}  f", "{start} g"])
    == ["'a b'", "c", "unread", "'e'", " f", "g"]
  expect names(["{start} 'a'", "{start}  b"]) == ["'a'", " b"]
  expect names(["{start} 'a'$'\\n'", "{start}  b"])[1] == "b"
}
