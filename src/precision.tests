// Prints sizes and dates with a plain model of ls, and follows them to their verdicts. This covers
// what the proofs start from: reading the columns, and working out the units and the zone.
import system { FileTime }
import time
import tzdata
import zone { Zone }
import ./inquiry { Given }
import ./report { Status }
import ./samples { a_file, report_on, tree_of }
import ./tree { Facts }

// Sizes are rounded up, as GNU does.
table Notation | unit: Int | suffix: Str | has_tenths: Bool {
  bytes        | 1         | ""          | false
  kibibytes    | 1024      | "K"         | false
  kilobytes    | 1000      | "kB"        | false
  tenths       | 1024      | "K"         | true
  mebibytes    | 1 << 20   | "MiB"       | true
}

fn Notation.steps_per_unit(self) -> Int {
  if @has_tenths { 10 } else { 1 }
}

fn Notation.steps(self, bytes: Int) -> Int { (bytes * @steps_per_unit()).ceil_div(@unit) }

fn Notation.print(self, bytes: Int) -> Text {
  steps = @steps(bytes)
  if @has_tenths { "{steps / 10}.{steps % 10}{@suffix}" } else { "{steps}{@suffix}" }
}

// Returns the least size that's a whole last digit over what's printed for this one.
fn Notation.first_too_large(self, bytes: Int) -> Int {
  ((@steps(bytes) + 1) * @unit).ceil_div(@steps_per_unit())
}

table Dating | span_seconds: Int {
  with_year  | 86_400
  with_time  | 60
  iso        | 86_400
  long_iso   | 60
  bsd        | 1
}

// `local` is in seconds from 1970 on the wall clock.
fn Dating.print(self, local: Int) -> Text {
  date = time.date(Moment.from_seconds(local))
  month = "Jan Feb Mar Apr May Jun Jul Aug Sep Oct Nov Dec".words().list()[date.month - 1]
  clock = "{(local / 3600 % 24).zero_pad(2)}:{(local / 60 % 60).zero_pad(2)}"
  match self {
    :with_year => "{month} {date.day}  {date.year}"
    :with_time => "{month} {date.day} {clock}"
    :iso => "{date} "
    :long_iso => "{date} {clock}"
    :bsd => "{month} {date.day} {clock}:{(local % 60).zero_pad(2)} {date.year}"
  }
}

// None of these changes its clocks from May to September, when the files were modified.
table City  | zone_name: Str     | offset_seconds: Int {
  reykjavik | "Iceland"          | 0
  paris     | "Europe/Paris"     | 7200
  st_johns  | "America/St_Johns" | -9000
  kathmandu | "Asia/Kathmandu"   | 20_700
}

const may_2009 = 1_241_136_000
type Seconds = Int where 0 <= it <= 150 * 86_400

data Drawn { bytes: u32, local_seconds: Seconds }
data Style { notation: Notation, dating: Dating, city: City }

fn Style.statuses(self, listed: [Drawn], present: [Facts], given: Given) -> List<Status> {
  lines = List.filled_by(listed.size, at => {
    date = @dating.print(may_2009 + listed[at].local_seconds)
    "-rw-r--r-- 1 ann crew {@notation.print(listed[at].bytes)} {date} f{at}"
  })

  files = List.filled_by(present.size, at => ("f{at}", present[at]))
  report_on(lines, tree_of(files), given).map(item => item.status)
}

fn Style.facts(self, bytes: Int, local_seconds: Int) -> Facts {
  seconds = may_2009 + local_seconds - @city.offset_seconds
  Facts { ..a_file(bytes), modified: FileTime.from_seconds(seconds) }
}

type Files = List<Drawn> where 1 <= it.size <= 6

test "an untouched file is never changed, in whatever zone it was listed" (
  files: Files,
  style: Style,
) {
  present = files.map(file => style.facts(file.bytes, file.local_seconds))
  verdicts = style.statuses(files, present, Given { zone: Zone.new_utc() })
  expect verdicts.size == files.size
  expect verdicts.all(status => {
    status is :consistent or (status is :unknown and style.city is not :reykjavik)
  })
}

test "a file is changed as soon as it's outside what was printed" (files: Files, style: Style) {
  bytes = Int(files[0].bytes)
  seconds = Int(files[0].local_seconds)
  too_large = style.notation.first_too_large(bytes)
  start = seconds - seconds % style.dating.span_seconds
  end = start + style.dating.span_seconds
  given = Given {
    zone: tzdata.load(style.city.zone_name) else panic("no such zone"),
    is_zone_known: true,
    block_size: 1,
  }

  others = files[1..].map(file => style.facts(file.bytes, file.local_seconds))
  cases: List<(Facts, Status)> = [
    (style.facts(too_large - 1, start), :consistent),
    (style.facts(bytes, end - 1), :consistent),
    (style.facts(too_large, seconds), :changed),
    (style.facts(bytes, start - 1), :changed),
    (style.facts(bytes, end), :changed),
  ]
  for (facts, status) in cases {
    expect style.statuses(files, [facts] + others, given)
      == [status] + others.map(_ => Status.consistent)
  }
}

// The formats are those of GNU ls's translations, and the months are glibc's.
table Language | old_format: Str | recent_format: Str | months: Str {
  english      | "%b %e  %Y"     | "%b %e %H:%M"      | "Jan Feb Mar Apr May Jun Jul Aug Sep Oct Nov Dec"
  german       | "%e. %b %Y "    | "%e. %b %H:%M"     | "Jan Feb Mär Apr Mai Jun Jul Aug Sep Okt Nov Dez"
  french       | "%e %b  %Y"     | "%e %b %H:%M"      | "janv. févr. mars avril mai juin juil. août sept. oct. nov. déc."
  spanish      | "%b %e  %Y"     | "%b %e %H:%M"      | "ene feb mar abr may jun jul ago sep oct nov dic"
  italian      | "%e %b  %Y"     | "%e %b %H.%M"      | "gen feb mar apr mag giu lug ago set ott nov dic"
  dutch        | "%e %b  %Y"     | "%e %b %H:%M"      | "jan feb mrt apr mei jun jul aug sep okt nov dec"
  portuguese   | "%b %e  %Y"     | "%b %e %H:%M"      | "jan fev mar abr mai jun jul ago set out nov dez"
}

fn Language.print(self, format: Str, seconds: Int) -> Text {
  date = time.date(Moment.from_seconds(seconds))
  format
    .replace("%Y", "{date.year}")
    .replace("%b", @months.words().list()[date.month - 1])
    .replace("%e", "{date.day}".pad_start(2))
    .replace("%H", (seconds / 3600 % 24).zero_pad(2))
    .replace("%M", (seconds / 60 % 60).zero_pad(2))
}

test "a date is judged in each language that README.md names" (seconds: u32, language: Language) {
  format = each(language.old_format, language.recent_format)
  row = "-rw-r--r-- 1 ann crew 5 {language.print(format, seconds)} f"
  (delay, status) = each((0, Status.consistent), (86_400, Status.changed))
  present = tree_of([("f", Facts { ..a_file(), modified: FileTime.from_seconds(seconds + delay) })])
  given = Given { zone: Zone.new_utc(), is_zone_known: true }
  expect report_on([row], present, given).map(item => item.status) == [status]
}

table Block | bytes: Int {
  sector    | 512
  kilobyte  | 1000
  kibibyte  | 1024
  megabyte  | 1_000_000
  mebibyte  | 1 << 20
}

// A size is shifted down, so that small files are as common as large ones.
test "an untouched file is never changed, however few there are to show the block size" (
  files: Files,
  shifts: [u8; 6],
  block: Block,
  dating: Dating,
  city: City,
) {
  style = Style { notation: :bytes, dating, city }
  sizes = List.filled_by(files.size, at => files[at].bytes >> (shifts[at] % 32))
  listed = List.filled_by(files.size, at => Drawn {
    ..files[at],
    bytes: u32(Int(sizes[at]).ceil_div(block.bytes)),
  })

  present = List.filled_by(files.size, at => style.facts(sizes[at], files[at].local_seconds))
  verdicts = style.statuses(listed, present, Given { zone: Zone.new_utc() })
  expect verdicts.size == files.size
  expect verdicts.all(status => status is :consistent | :unknown)
}
