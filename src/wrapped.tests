// Listings that mail or an editor has wrapped.
import system
import ./model { Content, Date, Drawn, Name, Style, Word, plant, snapshot }
import ./report { Item, Status }
import ./samples {
  a_file, a_folder, a_link, archive, expect_no_loss, file, folder, link, report_on, tree_of,
  verdicts,
}
import ./tree { Facts, Tree }

fn dated(rest: Str) -> Text { "-rw-r--r-- 1 ann 5 2009-03-14{rest}" }

test "a piece of a date, or the padding after it, isn't a name" {
  (date, start, end) = each(
    (" 10:26:53.000000000 +0100", " 10:26:53.000000000 +0100 ", "a"),
    (" 10:26:53.000000000 +0100", " 10:26:53.000000000 +0100", "a"),
    (" 10:26:53.000000000 +0100", " 10:26:53.000000000 +0100  ", "a"),
    (" 10:26:53.000000000 +0100", " 10:26:53.000000000 +01", "00 a"),
    (" 10:26:53.000000000 +0100", " 10:26:53.000000000 ", "+0100 a"),
    (" 09:26", " 09:26 ", "a"),
    (" 09:26", " 09:2", "6 a"),
    (" 09:26", " 09:", "26 a"),
    (" ", "   ", "a"),
  )
  lines: List<Text> = [dated(start), end, dated(start), end, dated("{date} log")]
  expect verdicts(lines, archive(["log", "a"])) == [
    "1 unread {dated(start)}",
    "2 unread {end}",
    "3 unread {dated(start)}",
    "4 unread {end}",
    "5 consistent log",
  ]
}

test "a name that's like an offset or like padding is an entry where the lines show that it is" {
  name = each("+0100", " ")
  present = archive([name, "log"])
  expect verdicts([dated(" 09:26:53 {name}")], present) == ["1 consistent {name}"]
  expect verdicts([".:", dated(" 09:26:53 {name}"), "", "./d:", "total 0"], present)
    == ["2 consistent {name}", "4 missing d"]
  expect verdicts([dated(" 09:26:53 +0100"), "a remark", dated(" 09:26:53 log")], archive(["log"]))
    == ["1 missing +0100", "2 unread a remark", "3 consistent log"]
}

test "a name that's like a time is an entry after a padded day, whatever follows it" {
  expect verdicts([dated("  09:32"), "a remark"], archive(["09:32"]))
    == ["1 consistent 09:32", "2 unread a remark"]
}

test "a piece that only finishes the date needs a name after it" {
  lines: List<Text> = [dated(" 10:26:53.000000000"), "+0100", "a"]
  expect report_on(lines, archive(["a"])).map(item => item.status) == [:unread, :unread, :unread]
  expect verdicts([dated("  02:0"), "4", dated("  02:04 a"), dated("  b")], archive([
    "02:04", "02:04 a", "b",
  ])) == ["1 consistent 02:04", "2 unread 4", "3 consistent 02:04 a", "4 consistent b"]
}

test "a row that breaks among its columns still counts toward the date style" {
  lines: List<Text> = [
    "-rw-r--r-- 1",
    "ann 5 2009-03-14 09:26:53 a",
    dated(" 09:26:53 b"),
    dated(" 09:26:53 +0100 c"),
  ]
  expect verdicts(lines, archive(["a", "b", "+0100 c"]))[2..]
    == ["3 consistent b", "4 consistent +0100 c"]
}

test "a row is unread if the lines can't settle whether it has a name" {
  row = dated(each(" 09:26:53 +0100", " 09:26  "))
  expect verdicts([row, "a remark"], archive([])) == ["1 unread {row}", "2 unread a remark"]
}

test "the top is still found when its only folder's row stops before the name" {
  row = "drwxr-xr-x 2 ann 4096 2009-03-14 09:26 "
  lines: List<Text> = ["total 8", dated(" 09:26 log"), row, "boats", "", "./boats:", "total 0"]
  expect verdicts(lines, archive(["log", "boats/"]))
    == ["2 consistent log", "3 unread {row}", "4 unread boats", "6 consistent boats"]
}

test "a name is found however it was broken" {
  (name, pieces): (Text, List<Text>) = each(
    ("boat house rebuilding", ["boat", "house re", "building"]),
    ("boat house rebuilding", ["bo", "at", "house", "re", "build", "in", "g"]),
    ("café", [system.decode_file_name([0x63, 0x61, 0x66, 0xc3]), system.decode_file_name([0xa9])]),
    ("boathouse", ["boat\u{1b}[", "0mhouse"]),
    ("see also:", ["see", "also:"]),
    ("grand total 2004", ["grand", "total 2004"]),
    ("the grand total 2004", ["the", "grand", "total 2004"]),
  )
  lines: List<Text> = [".:", "total 4", file(pieces[0])]
  later = List.filled_by(pieces.size - 1, at => "{at + 4} unread {pieces[at + 1]}")
  expect verdicts(lines + pieces[1..], archive([name])) == ["3 consistent {name}"] + later
}

test "a piece of a name isn't taken for the heading of a listed folder" {
  lines: List<Text> = [".:", "total 8", folder("boats"), file("two"), "boats:", file("log")]
  expect verdicts(lines, archive(["boats/", "two boats:", "log"]))
    == ["3 consistent boats", "4 consistent two boats:", "5 unread boats:", "6 unknown log"]
}

test "a name's first piece doesn't take a file that contradicts it, if the whole name fits another" {
  expect verdicts([folder("boats"), "??t??"], archive(["boats", "boats été/"]))[0]
    == "1 consistent boats été"
}

test "a link's target is found however it was broken" {
  expect verdicts([link("a ->", 4), "bo", "at"], tree_of([("a", a_link("boat"))]))[0]
    == "1 consistent a"
}

test "a link's target is found when the piece before it is padded" {
  expect verdicts([link("'a", 3), "b' ->      ", "'c d'    "], tree_of([("a b", a_link("c d"))]))[0]
    == "1 consistent a b"
}

test "a wrapped name keeps a space of its own at its end" {
  lines: List<Text> = [".:", folder("bo"), `ats\ `, "", "./boats :"]
  expect verdicts(lines, archive(["boats /"])) == ["2 consistent boats ", `3 unread ats\ `]
}

test "a link's size doesn't pick the wrong arrow when spaces were trimmed at a break" {
  present = tree_of([("a -> b", a_link("c      d"))])
  expect verdicts([link("a -> b -> c", 8), "d"], present)[0] == "1 consistent a -> b"
}

test "the rows for . and .. aren't entries when a wrapped line hides what they are" {
  lines: List<Text> = each(
    [folder(" ."), folder(" .."), "-rw-r--r-- 1 ann 5 Mar 14  2009 ", "'a b'"],
    [folder("\u{1b}[01"), ";34m.", folder("..\u{1b}[0"), "m"],
  )
  expect report_on(lines, archive(["a b"])).map(item => item.status) == [:unread, :unread]
}

test "a folder that's called a dot with a space or quotes is an entry if it has a heading" {
  name = each(" .", ". ", "'.'", "\"..\"")
  expect verdicts([".:", folder("."), folder(name), "", "./{name}:"], archive(["{name}/"]))
    == ["3 consistent {name}"]
}

test "the marks of -F are still seen when a folder's is on the next line" {
  present = tree_of([("boats", a_folder()), ("run", Facts { ..a_file(), permissions: 0o755 })])
  expect verdicts([folder("bo"), "ats/", "-rwxr-xr-x 1 ann 5 Mar 14  2009 run*"], present)
    == ["1 consistent boats", "2 unread ats/", "3 consistent run"]
}

test "a wrapped folder doesn't take its neighbor's heading, even if it's listed first" {
  lines: List<Text> = [
    ".:",
    "total 8",
    folder("boats"),
    "1998",
    folder("boats"),
    "",
    "./boats 1998:",
    "total 0",
    "",
    "./boats:",
    "total 4",
    file("log"),
  ]
  expect verdicts(lines, archive(["boats/", "boats/log"]))
    == ["3 missing boats 1998", "4 unread 1998", "5 consistent boats", "12 consistent boats/log"]
}

test "folders whose pieces are alike get their headings in order" {
  lines: List<Text> = [".:", folder("a"), "b", folder("a"), "b", "", "./ab:", "", "./a  b:"]
  expect verdicts(lines, archive([]))
    == ["2 missing ab", "3 unread b", "4 missing a  b", "5 unread b"]
}

test "a remark doesn't take a heading from the folder that has that name" {
  lines: List<Text> = [".:", folder("a"), "b", folder("a b"), "", "./a:", "", "./a b:"]
  expect verdicts(lines, archive(["a/", "a b/"]))
    == ["2 consistent a", "3 unread b", "4 consistent a b"]
}

test "a wrapped folder's first piece doesn't use up a heading, whatever the next piece looks like" {
  piece = each("total 2004", "b:")
  lines: List<Text> = [
    ".:",
    "total 8",
    folder("ab"),
    piece,
    folder("a"),
    "b",
    "",
    "./ab {piece}:",
    "total 0",
    "",
    "./ab:",
    "total 0",
  ]
  expect verdicts(lines, archive(["ab/"]))
    == ["3 missing ab {piece}", "4 unread {piece}", "5 consistent ab", "6 unread b"]
}

test "a wrapped folder is known by the heading of one inside it, if its own is lost" {
  lines: List<Text> = [".:", "total 4", folder("bo"), "ats", "", "./boats/old:", "total 0"]
  expect verdicts(lines, archive(["boats/", "boats/old/"]))
    == ["3 consistent boats", "4 unread ats", "6 consistent boats/old"]
}

test "a wrapped folder that was pasted twice is one entry" {
  once: List<Text> = [".:", "total 4", folder("bo"), "ats", "", "./boats:", "total 4", file("log")]
  expect report_on(once + once, archive(["boats/", "boats/log"])).map(item => item.status)
    == [:consistent, :unread, :consistent, :repeated, :unread, :repeated]
}

test "the end of a wrapped heading isn't taken for another folder's" {
  heading: List<Text> = each(
    ["./old photos of ", "boats:"],
    ["./old photos of boats", "/boats:"],
    ["./Smith & Co", ".:"],
    ["./old photos", "of", "boats:"],
    ["./boats:", "photos of the launch of the new lifeboat in 2004:"],
  )
  start: List<Text> = [".:", "total 4", folder("boats"), "", "./boats:", "total 0", ""]
  items = report_on(start + heading + ["total 4", file("log")], archive(["boats/"]))
  expect items.map(item => item.status)
    == [:consistent] + heading.map(_ => Status.unread) + [:unknown]
}

test "the end of a wrapped heading doesn't move the top" {
  lines: List<Text> = [
    "old:",
    "total 4",
    file("log"),
    "",
    "old/Committee minutes:",
    "correspondence of the crew:",
    "total 4",
    file("agm"),
  ]
  expect report_on(lines, archive(["log"])).map(item => item.status)
    == [:consistent, :unread, :unread, :unknown]
}

test "a wrapped heading ends the folder before it, even with no totals" {
  lines: List<Text> = [".:", file("log"), "", "./boats", ":", file("rota")]
  expect verdicts(lines, archive(["log"]))
    == ["2 consistent log", "4 unread ./boats", "5 unread :", "6 unknown rota"]
}

test "a folder whose heading is wrapped too has its whole name, and not its neighbor's heading" {
  lines: List<Text> = [
    ".:",
    "total 8",
    folder("??t??"),
    "with the crew and their families in 1998",
    folder("??t??"),
    "",
    "./??t?? with the crew and their families in 19",
    "98:",
    "total 0",
    "",
    "./??t??:",
    "total 4",
    file("log"),
  ]
  whole = "été with the crew and their families in 1998"
  neighbor: List<Text> = ["5 consistent été", "13 consistent été/log"]
  (paths, verdict): (List<Text>, Text) = each(
    (["été/", "été/log", "{whole}/"], "3 consistent {whole}"),
    (["été/", "été/log"], "3 missing {whole.replace("é", "??")}"),
  )
  expect verdicts(lines, archive(paths)).filter(item => not item.contains("unread"))
    == [verdict] + neighbor
}

test "the rows of a listing whose start is cut off aren't placed by a later heading than their own" {
  lines: List<Text> = [folder("b c"), "", "./a/b", "c:", "total 0", "", "./d:", "total 0"]
  expect verdicts(lines, archive(["a/", "a/b c/", "d/"]))[0] == "1 unknown b c"
}

test "a remark before the only heading isn't a piece of it" {
  heading = each("./a b:", "'./a b':")
  lines: List<Text> = [
    "total 4",
    folder("a b"),
    "",
    "ls: can't open ./x",
    heading,
    "total 4",
    file("log"),
  ]
  expect verdicts(lines, archive(["a b/", "a b/log"])).last() == "7 consistent a b/log"
}

test "a remark that ends in a colon isn't the start of the heading after it" {
  lines: List<Text> = [
    "/old:",
    "total 4",
    folder("boats"),
    "",
    "Page 2 of the listing of the old archive:",
    "/old/boats:",
    "total 4",
    file("log"),
  ]
  expect verdicts(lines, archive(["boats/", "boats/log"])).last() == "8 consistent boats/log"
}

test "a remark after a long heading isn't a piece of it" {
  name = "photographs of the launch of the new lifeboat"
  lines: List<Text> = [
    ".:",
    "total 4",
    folder("a"),
    "",
    "./a:",
    "total 4",
    folder(name),
    "",
    "./a/{name}:",
    "Page 2 of the listing of the old archive:",
    "total 4",
    file("log"),
  ]
  expect verdicts(lines, archive(["a/", "a/{name}/", "a/{name}/log"])).last()
    == "12 consistent a/{name}/log"
}

test "a heading that breaks after a colon isn't whole because of a folder somewhere else" {
  lines: List<Text> = [
    "old:",
    "total 4",
    folder("boats"),
    "",
    "old/photographs of the launch/boats:",
    "the new one in 2004:",
    "total 4",
    file("log"),
  ]
  expect report_on(lines, archive(["boats/"])).map(item => item.status)
    == [:consistent, :unread, :unread, :unknown]
}

test "a wrapped heading is recognized when no heading is whole" {
  lines: List<Text> = [
    "total 4",
    file("log"),
    "",
    each("old/minutes of", "'old/minutes:"),
    "the crew and of the committee:",
    "2004:",
    "total 4",
    file("agm"),
  ]
  expect report_on(lines, archive(["log"])).map(item => item.status)
    == [:consistent, :unread, :unread, :unread, :unknown]
}

test "a remark beside a heading isn't a piece of it" {
  section: List<Text> = each(["ls: can't open './x'", "./boats:"], ["./boats:", "Page 2:"])
  start: List<Text> = [".:", "total 4", folder("boats"), ""]
  expect verdicts(start + section + ["total 4", file("log")], archive(["boats/", "boats/log"]))
      .last()
    == "8 consistent boats/log"
}

// Some wrappers keep the spaces at a break, and some trim them.
data Break { at: u8, trims: Bool }

// Breaks a line somewhere in `first..=last`.
fn Break.apply(self, line: Str, first: Int, last: Int) -> List<Text> {
  raw = system.raw_name_bytes(line)
  at = first + Int(@at) % (last - first + 1)
  pieces = if @trims {
    [raw[..at].trim_end(), raw[at..].trim_start()]
  } else {
    [raw[..at], raw[at..]]
  }

  pieces.map(piece => system.decode_file_name(piece))
}

test "rows that break before their names are unread, and no other row's verdict changes" (
  drawn: List<(Name, Break?)>,
  date: Date,
) {
  files = Map.of(drawn, ((name, cut)) => (name.text(), cut))
  if date.is_hidden_by(files.keys()) { return }
  columns = "-rw-r--r-- 1 ann crew 5 {date.text} "
  present = archive(files.keys())
  var lines: List<Text> = [".:", "total 0"], expected = List<Item>()
  unwrapped = report_on(lines + files.keys().map(name => columns + name), present)
  expect unwrapped.map(item => (item.status, item.subject))
    == files.keys().map(name => (Status.consistent, name))

  // A break in the padding after a day makes a name that's like a time look just like one.
  like_times = files.count((name, _) => name.starts_with(Word.clock.text))
  if date is :iso and 2 * like_times >= files.size { return }
  for name, slot in files {
    if slot is some(cut) {
      for piece in cut.apply(columns + name, "-rw-r--r--".size, columns.size) {
        lines.push(piece)
        expected.push(Item { line: lines.size, status: :unread, subject: piece })
      }
    } else {
      lines.push(columns + name)
      expected.push(Item { line: lines.size, status: :consistent, subject: name })
    }
  }

  expect report_on(lines, present) == expected
}

pub type Width = Int where 72 <= it <= 80
pub data Wrapper { width: Width, prefers_spaces: Bool, trims: Bool }

// Counts bytes, as fold does.
pub fn Wrapper.wrap(self, line: Str) -> List<Text> {
  var pieces = List<Text>(), rest = system.raw_name_bytes(line)
  while rest.size > @width {
    space = if @prefers_spaces { rest[..@width].find_last(' ') } else { none }
    at = space.map(index => index + 1) else @width
    pieces.push(system.decode_file_name(if @trims { rest[..at].trim_end() } else { rest[..at] }))
    rest = if @trims { rest[at..].trim_start() } else { rest[at..] }
  }

  pieces + [system.decode_file_name(rest)]
}

fn Wrapper.pad(self, piece: Str) -> Text {
  piece + " ".repeat(@width - system.raw_name_bytes(piece).size)
}

// Only names that were printed alike may leave an untouched file in doubt.
fn expect_read_in_full(lines: [Text], untouched: Tree, style: Style) {
  items = report_on(lines, untouched)
  expect items.size == untouched.nodes.size - 1
  expect items.all(item => {
    item.status is :consistent or (item.status is :unknown and style.quoting is :questions)
  })
}

// README.md's limit: pieces that read as a heading and its total are taken for them.
fn has_false_section(lines: [Text], style: Style) -> Bool {
  for at in 1..lines.size {
    is_false_total = lines[at].words().list() is ["total", _] and not style.is_total(lines[at])
    if is_false_total and lines[at - 1].trim_end().ends_with(":") { return true }
  }

  false
}

fn expect_safe_to_wrap(lines: List<Text>, present: Tree, style: Style, wrapper: Wrapper) {
  if style.hides_date(present.nodes[1..].map(node => node.name)) { return }
  expect_read_in_full(lines, present, style)
  wrapped = lines.flat_map(line => wrapper.wrap(line))
  if has_false_section(wrapped, style) { return }
  padded = wrapped.map(line => wrapper.pad(line))
  expect_no_loss(padded, present)
  items = report_on(wrapped, present)
  expect items.filter(item => item.status is :changed | :missing) == []

  // Every piece of every row is in the report.
  var number = 0
  for line in lines {
    for piece in wrapper.wrap(line) {
      number += 1
      if line.contains(" ann crew ") and not piece.is_blank() {
        expect items.any(item => item.line == number)
      }
    }
  }
}

test "wrapping an untouched folder's listing makes nothing missing or changed" (
  drawn: List<(Name, Content)>,
  style: Style,
  wrapper: Wrapper,
) {
  files = Map.of(drawn, ((name, content)) => (name.text(), content.facts()))
  start: List<Text> = [".:", "total 0"]
  expect_safe_to_wrap(
    start + files.map((name, facts) => style.row(name, facts)),
    tree_of(files.map((name, facts) => (Text(name), facts))),
    style,
    wrapper,
  )
}

test "breaking the names of folders only adds their later pieces to the report" (
  drawn: List<Drawn>,
  style: Style,
  breaks: [(Break, Break?); 3],
) {
  planted = plant(drawn)
  whole = style.list(planted)
  if style.date.is_hidden_by(planted.map(item => item.name)) { return }
  present = snapshot(planted.filter(item => not item.is_deleted))
  unwrapped = report_on(whole, present)
  var lines = List<Text>(), expected = List<Item>()
  for at, line in whole {
    for item in unwrapped {
      if item.line == at + 1 { expected.push(Item { ..item, line: lines.size + 1 }) }
    }

    pieces = if line.starts_with("d") { break_name(line, style, breaks[at % 3]) } else { [line] }
    for index, piece in pieces {
      lines.push(piece)
      if index > 0 {
        expected.push(Item { line: lines.size, status: :unread, subject: piece })
      }
    }
  }

  if not has_false_section(lines, style) { expect report_on(lines, present) == expected }
}

// Breaks a folder's row once or twice, after its name has begun.
fn break_name(line: Str, style: Style, breaks: (Break, Break?)) -> List<Text> {
  name_start = "drwxr-xr-x 1 ann crew 4096 {style.date.text} ".size
  pieces = breaks.0.apply(line, name_start + 1, line.size - 1)
  size = system.raw_name_bytes(pieces[1]).size
  second = breaks.1 else return pieces
  if size < 2 { return pieces }
  (pieces[..1] + second.apply(pieces[1], 1, size - 1)).filter(piece => not piece.is_blank())
}

test "wrapping an untouched tree's listing makes nothing missing or changed" (
  drawn: List<Drawn>,
  style: Style,
  wrapper: Wrapper,
) {
  planted = plant(drawn)
  expect_safe_to_wrap(style.list(planted), snapshot(planted), style, wrapper)
}
