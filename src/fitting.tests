import system { FileTime }
import tzdata
import zone { Zone }
import ./builder
import ./calendar { Calendar }
import ./samples { a_file, a_folder, assuming_utc, at, file, folder, link, tree_of }
import ./sizes { Units }

fn entry_for(line: Text) -> Entry { builder.read([line]).entries[0] }

test "only a regular file that isn't listed as 0 is evidence" {
  expect is_evidence(entry_for(file("a", 1)))
  line = each(file("a", 0), file("a", 0).replace(" 0 ", " 0.0K "), folder("a"), link("a -> b", 1))
  expect not is_evidence(entry_for(line))
}

test "a file only fits beyond doubt, but its permissions may differ" {
  entry = entry_for(file("a"))
  expect fits(entry, "a", Facts { ..a_file(), permissions: 0o600 }, assuming_utc())
  expect not fits(entry, "a", a_file(6), assuming_utc())
  expect not fits(entry, "a", Facts { ..a_folder(), size: 5 }, assuming_utc())

  blocks = Assumptions { ..assuming_utc(), units: Units { possible_block: 1024 } }
  expect not fits(entry, "a", a_file(5000), blocks)

  late = Facts { ..a_file(), modified: at("2009-03-14T23:30:00Z") }
  zones: List<Zone> = [Zone.new_utc(), try tzdata.load("Europe/Paris")]
  expect fits(entry, "a", late, assuming_utc())
  expect not fits(entry, "a", late, Assumptions { calendar: Calendar { zones } })
}

table Listed  | size: Str | date: Str {
  day         | "1000"    | "Mar 14  2009"
  minute      | "1.0K"    | "Mar 14 09:26"
  either_base | "1.0k"    | "Mar 14 10:26"
  second      | "1"       | "Mar 14 09:26:53 2009"
  nanosecond  | "1001"    | "2009-03-14 10:26:53.589793238 +0100"
  millisecond | "2k"      | "2009-03-14 09:26:53.589 +0000"
}

table Modified   | text: Str {
  whole          | "2009-03-14T09:26:53.589793238Z"
  cut_to_100_ns  | "2009-03-14T09:26:53.5897932Z"
  cut_to_micros  | "2009-03-14T09:26:53.589793Z"
  cut_to_seconds | "2009-03-14T09:26:53Z"
  late           | "2009-03-14T23:30:00Z"
  next_year      | "2010-03-14T09:26:00Z"
}

table Bytes | count: Int {
  one       | 1
  decimal   | 901
  thousand  | 1000
  more      | 1001
  binary    | 1126
  beyond    | 1127
}

fn Modified.time(self) -> FileTime {
  (whole, fraction) = @text.trim_suffix("Z").cut('.')
  nanos = (fraction else "").pad_end(9, '0').to_int() else panic("it's digits")
  FileTime { ..at("{whole}Z"), subsecond_nanos: nanos }
}

test "the stock finds what a search of every file does" (
  drawn: List<(Bool, Bytes, Modified)>,
  ignores_times: Bool,
  is_in_paris: Bool,
  counts_blocks: Bool,
) {
  present = tree_of(drawn.map(((is_named, bytes, modified)) => {
    (
      Text(if is_named { "é" } else { "b" }),
      Facts { ..a_file(bytes.count), modified: modified.time() },
    )
  }))

  assumed = Assumptions {
    units: Units { bare: if counts_blocks { 1024 } else { 1 } },
    calendar: Calendar {
      zones: [try tzdata.load(if is_in_paris { "Europe/Paris" } else { "UTC" })],
    },
    ignores_times,
  }

  entries = Listed.all.map(row => entry_for("-rw-r--r-- 1 ann {row.size} {row.date} ??"))
  files = List.filled_by(drawn.size, index => Size(index + 1))
  stock = Stock.new(present, assumed, files, entries.map(entry => row_of(entry).date))
  for entry in entries {
    fitting = files.filter(node => fits(entry, "", facts_of(present, node), assumed))
    expect stock.with_name(entry).sorted() == fitting.filter(node => drawn[node - 1].0)
    expect stock.only_fit(entry) == if fitting is [only] { only } else { none }
  }
}
