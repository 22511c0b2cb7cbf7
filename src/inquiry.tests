import time
import ./samples { a_file, a_folder, at, file, folder, given_utc, report_on, tree_of }
import ./tree { Facts }

fn conclude_lines(lines: List<Text>, present: Tree, given: Given) -> Conclusion {
  conclude(Paste { lines }, builder.read(lines), present, given)
}

// Each file has the size that was listed, and its size now.
fn conclude_sizes(files: List<(Text, Int)>, given: Given = given_utc()) -> Conclusion {
  lines = List.filled_by(files.size, at => "-rw-r--r-- 1 ann {files[at].0} Mar 14  2009 f{at}")
  present = tree_of(List.filled_by(files.size, at => ("f{at}", a_file(files[at].1))))
  conclude_lines(lines, present, given)
}

fn Conclusion.summary(self) -> Text {
  @findings
    .map(finding => match finding.verdict {
      :consistent => "="
      :changed(_) | :moved(_) => "c"
      :missing(_) => "m"
      :unknown(_) => "?"
    })
    .join("")
}

test "bare numbers count blocks if the files bear that out" {
  found = conclude_sizes([("5", 5000), ("98", 100_000), ("0", 0), ("7", 99_000)])
  expect (found.assumed.units.bare, found.summary()) == (1024, "===c")
  expect conclude_sizes([("10", 5000), ("196", 100_000)]).assumed.units.bare == 512
}

test "a file or two that grew don't change the unit" {
  one = conclude_sizes([("5", 5000)])
  two = conclude_sizes([("1", 2), ("1", 3)])
  expect (one.assumed.units.bare, one.summary()) == (1, "?")
  expect (two.assumed.units.bare, two.summary()) == (1, "??")
  expect conclude_sizes([("5", 5000), ("6", 6000), ("7", 7), ("8", 8)]).summary() == "cc=="
  expect conclude_sizes([("5", 5000)], Given { ..given_utc(), block_size: 1024 }).summary() == "="
}

test "folders from a disk that counts their entries don't change the unit" {
  var lines: List<Text> = [file("f")], files: List<(Text, Facts)> = [("f", a_file())]
  for at in 0..9 {
    lines.push("drwxr-xr-x 2 ann 4 Mar 14  2009 d{at}")
    files.push(("d{at}", a_folder()))
  }

  expect conclude_lines(lines, tree_of(files), given_utc()).assumed.units.bare == 1
}

test "the base comes from a suffix, or else from the files" {
  expect conclude_sizes([("100M", 100_000_000)]).summary() == "="
  expect conclude_sizes([("100M", 100_000_000), ("1.0K", 1024)]).summary() == "c="
  expect conclude_sizes([
    ("100k", 100_000),
    ("200k", 200_000),
    ("300k", 300_000),
  ]).assumed.units.base == :decimal
  expect conclude_sizes([
    ("100k", 102_400),
    ("200k", 204_800),
    ("300k", 307_200),
  ]).assumed.units.base == :binary
}

// Each file has the date that was listed, and its time now in UTC.
fn judge_dates(files: List<(Text, Text)>, given: Given = given_utc()) -> Text {
  lines = List.filled_by(files.size, index => "-rw-r--r-- 1 ann 5 {files[index].0} f{index}")
  present = tree_of(List.filled_by(files.size, index => {
    ("f{index}", Facts { ..a_file(), modified: at("{files[index].1}:30Z") })
  }))

  conclude_lines(lines, present, given).summary()
}

test "another zone is assumed if it explains several dates, through a change of its clocks" {
  from_paris: List<(Text, Text)> = [
    ("Jan  5 13:00", "2009-01-05T12:00"),
    ("Apr  5 14:00", "2009-04-05T12:00"),
    ("Jul  1  2001", "2001-06-30T22:30"),
    ("Apr  5 14:00", "2009-04-05T12:07"),
  ]
  expect judge_dates(from_paris) == "===c"
  expect judge_dates(from_paris, Given { ..given_utc(), is_zone_known: true }) == "cccc"
}

test "one date that's off by an hour is in doubt, unless the others fix the zone" {
  late: (Text, Text) = ("Jan  5 12:00", "2009-01-05T13:00")
  expect judge_dates([late]) == "?"
  expect judge_dates([late, ("Jan  6 12:00", "2009-01-06T12:00")]) == "c="
}

test "a file from another year than the rest is in doubt, unless the listing's date is given" {
  files: List<(Text, Text)> = [
    ("Dec 30 12:00", "2008-12-30T12:00"),
    ("Jan  5 12:00", "2009-01-05T12:00"),
    ("Jan  6 12:00", "2012-01-06T12:00"),
  ]
  expect judge_dates(files) == "==?"
  expect judge_dates(copy files[..2]) == "=="
  expect judge_dates(copy files[1..]) == "??"
  expect judge_dates(files, Given { ..given_utc(), listed_on: time.Date.of(2009, 3, 1) }) == "==c"
}

test "a lone file that fits a block size isn't changed" {
  expect conclude_sizes([("4883", 5_000_000)]).summary() == "?"
}

test "a size is only in doubt if one block size fits every file that was found" {
  expect conclude_sizes([("5", 9000)]).summary() == "c"
  expect conclude_sizes([("5", 5000), ("10", 5000), ("7", 7)]).summary() == "cc="
  expect conclude_sizes([("1", 900), ("1", 1), ("0", 0)]).summary() == "?=="
  expect conclude_sizes([("5", 5000)], Given { ..given_utc(), block_size: 1 }).summary() == "c"
}

test "a file that was listed as 0 and has grown is changed" {
  expect conclude_sizes([("0", 1)]).summary() == "c"
  expect conclude_sizes([("0", 1), ("5", 5000)]).summary() == "c?"
}

test "a suffix rules out blocks, even on a missing file, but a folder's size doesn't" {
  present = tree_of([("f", a_file(5000)), ("d", a_folder())])
  (other, summary) =
    each(("-rw-r--r-- 1 ann 2K Mar 14  2009 gone", "cm"), (file("gone"), "?m"), (folder("d"), "?="))
  expect conclude_lines([file("f"), other], present, given_utc()).summary() == summary
}

test "a size that's in doubt comes before a doubt about the date, and isn't given as a change" {
  present = tree_of([("f", a_file(5000))])
  (row, status, note) = each(
    (
      "-rw-r--r-- 1 ann 5 Mar 14 10:26 f",
      "unknown",
      "its size only fits if the listing counts blocks; try --block-size",
    ),
    ("-rw------- 1 ann 5 Mar 14 09:26 f", "changed", "permissions were 600, now 644"),
    (
      "-rw-r--r-- 1 ann 5 Mar 14  2001 f",
      "changed",
      "date was Mar 14 2001, now 2009-03-14 09:26:53",
    ),
  )
  expect report_on([row], present).map(item => item.text()) == ["1\t{status}\tf\t{note}"]
}
