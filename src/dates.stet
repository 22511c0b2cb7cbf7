// Dates as a listing prints them, and the real times that each allows.
import time

pub const second = 1_000_000_000
pub const minute = 60 * second
pub const day = 24 * 60 * minute

pub type NanosOfDay = Int where 0 <= it < day
pub type Span = Int where 1 <= it <= day

pub table Style       | word_count: Size | example: Str {
  month_first         | 3                | "Mar 14 09:26, or Mar 14 2009"
  day_first           | 3                | "14 Mar 09:26, or 14 Mar 2009"
  month_first_seconds | 4                | "Mar 14 09:26:53 2009"
  day_first_seconds   | 4                | "14 Mar 09:26:53 2009"
  weekday_first       | 5                | "Sat Mar 14 09:26:53 2009"
  full_iso            | 3                | "2009-03-14 09:26:53.589793238 +0100"
  long_iso            | 2                | "2009-03-14 09:26"
  recent_iso          | 2                | "03-14 09:26"
  old_iso             | 1                | "2009-03-14"
}

// A printed date. It covers `span` nanoseconds from `start`, on that day of any year if it has
// none.
pub data Stamp {
  year: time.Year?,
  month: time.Month,
  day: time.Day,
  start: NanosOfDay = 0,
  span: Span = day,
  offset_seconds: Int? = none,  // from UTC, if it's printed
}

// A real time, as a wall clock showed it.
pub data WallTime { date: time.Date, nanos: NanosOfDay }

spec fn is_on_day(wall: WallTime, stamp: Stamp) -> Bool {
  (stamp.year is none or stamp.year == wall.date.year)
    and stamp.month == wall.date.month
    and stamp.day == wall.date.day
}

pub spec fn is_inside(wall: WallTime, stamp: Stamp) -> Bool {
  is_on_day(wall, stamp) and stamp.start <= wall.nanos < stamp.start + stamp.span
}

// True if the time is a whole number of grains, and one within the next grain would be inside.
spec fn may_be_cut_to(grain_nanos: Span, wall: WallTime, stamp: Stamp) -> Bool {
  is_on_day(wall, stamp)
    and wall.nanos % grain_nanos == 0
    and wall.nanos < stamp.start < wall.nanos + grain_nanos
}

pub spec fn is_within_precision(wall: WallTime, stamp: Stamp) -> Bool {
  is_inside(wall, stamp)
    or may_be_cut_to(second, wall, stamp)
    or may_be_cut_to(1000, wall, stamp)
    or may_be_cut_to(100, wall, stamp)
}

// Returns true if a file with this time could have been listed with this date.
pub fn Stamp.allows(self, wall: WallTime) -> Bool {
  claim result == is_within_precision(wall, self)
  claim if is_inside(wall, self) { result }
  claim if result {
    is_on_day(wall, self) and @start - second < wall.nanos < @start + @span
  }

  if @year is some(year) and year != wall.date.year { return false }
  if @month != wall.date.month or @day != wall.date.day { return false }
  wall.nanos < @start + @span and @start < wall.nanos + grain(wall.nanos)
}

// Returns the start, and what a copy may have cut it down to.
pub fn Stamp.possible_starts(self) -> List<Int> {
  [1, 100, 1000, second].map(grain_nanos => @start - @start % grain_nanos)
}

// Copying cuts a time down to what the archive or the disk can hold, such as whole seconds. Returns
// how much may have been cut off this one.
fn grain(nanos: NanosOfDay) -> Span {
  if nanos % second == 0 { return second }
  if nanos % 1000 == 0 { return 1000 }
  if nanos % 100 == 0 { 100 } else { 1 }
}

// Reads a date from the first `style.word_count` words.
pub fn parse(style: Style, words: [Str]) -> Stamp? {
  if words.size < style.word_count { return none }
  match style {
    :month_first => with_time_or_year(try named_day(words[0], words[1]), words[2])
    :day_first => with_time_or_year(try named_day(words[1], words[0]), words[2])
    :month_first_seconds => with_seconds(try named_day(words[0], words[1]), words[2], words[3])
    :day_first_seconds => with_seconds(try named_day(words[1], words[0]), words[2], words[3])
    :weekday_first => {
      if not weekdays.has(words[0]) { return none }
      with_seconds(try named_day(words[1], words[2]), words[3], words[4])
    }
    :full_iso => {
      stamp = try with_time(try iso_day(words[0]), words[1])
      if stamp.span > second { return none }
      Stamp { ..stamp, offset_seconds: try offset(words[2]) }
    }
    :long_iso => with_time(try iso_day(words[0]), words[1])
    :recent_iso => {
      (month, some(day_of_month)) = words[0].cut('-') else return none
      with_time(try yearless(try number(month, 2), try number(day_of_month, 2)), words[1])
    }
    :old_iso => iso_day(words[0])
  }
}

const weekdays: [Str; 7] = ["Mon", "Tue", "Wed", "Thu", "Fri", "Sat", "Sun"]

// English, German, French, Spanish, Italian, Dutch and Portuguese. Letters with accents are left
// out, so that Mär is found whether it arrives in UTF-8, in Latin-1 or as M?r.
const month_names: [Str; 12] = [
  "jan janv ene gen",
  "feb fvr fv fev",
  "mar mr mrz mars mrt",
  "apr avr avril abr",
  "may mai mag mei",
  "jun juin giu",
  "jul juil lug",
  "aug aot ao ago",
  "sep sept set",
  "oct okt ott out",
  "nov",
  "dec dez dc dic",
]

const months: Map<Text, Int> = index_months()

fn index_months() -> Map<Text, Int> {
  var numbers = Map<Text, Int>()
  for index, names in month_names {
    for name in names.words() { numbers[name] = index + 1 }
  }

  numbers
}

fn named_day(month: Str, day_of_month: Str) -> Stamp? {
  digits = day_of_month.trim_suffix(".")
  day_number = try (number(digits, 1) else number(digits, 2))
  var letters = ""
  for byte in month.bytes {
    if byte.is_digit() { return none }
    if byte.is_letter() { letters.push_char(Char(byte.lower_ascii())) }
  }

  yearless(try months.get(letters), day_number)
}

fn yearless(month: Int, day_of_month: Int) -> Stamp? {
  date = try time.Date.of(2000, month, day_of_month)  // A leap year, so that Feb 29 is accepted.
  Stamp { year: none, month: date.month, day: date.day }
}

fn iso_day(word: Str) -> Stamp? {
  if word.size != 10 { return none }
  date = try time.Date.parse(word)
  Stamp { year: date.year, month: date.month, day: date.day }
}

// Reads 09:26, the Italian 09.26, or 2009.
fn with_time_or_year(stamp: Stamp, word: Str) -> Stamp? {
  if word.size > 5 { return none }
  with_year(stamp, word) else with_time(stamp, word.replace(".", ":"))
}

fn with_seconds(stamp: Stamp, clock: Str, year: Str) -> Stamp? {
  timed = try with_time(stamp, clock)
  if timed.span > second { none } else { with_year(timed, year) }
}

fn with_year(stamp: Stamp, word: Str) -> Stamp? {
  date = try time.Date.of(try number(word, 4), stamp.month, stamp.day)
  Stamp { ..stamp, year: date.year }
}

// Reads 09:26, 09:26:53 or 09:26:53.589.
fn with_time(stamp: Stamp, word: Str) -> Stamp? {
  (hours, some(rest)) = word.cut(':') else return none
  (minutes, more) = rest.cut(':')
  (seconds, decimals) = (more else "00").cut('.')
  clock = try time.TimeOfDay.of(
    try (number(hours, 2) else number(hours, 1)),
    try number(minutes, 2),
    try number(seconds, 2),
  )
  start = clock.ms_since_midnight() * 1_000_000
  digits = decimals
    else return Stamp { ..stamp, start, span: if more is none { minute } else { second } }

  if not (1 <= digits.size <= 9) { return none }
  span = 10.pow(9 - digits.size)
  Stamp { ..stamp, start: start + (try number(digits, digits.size)) * span, span }
}

// Reads +0100, and returns it in seconds.
fn offset(word: Str) -> Int? {
  digits = try number(try (word.strip_prefix("+") else word.strip_prefix("-")), 4)
  if digits / 100 > 23 or digits % 100 > 59 { return none }
  seconds = digits / 100 * 3600 + digits % 100 * 60
  if word.starts_with("-") { -seconds } else { seconds }
}

fn number(word: Str, digit_count: Size) -> Int? {
  if word.size == digit_count and word.bytes.all(byte => byte.is_digit()) {
    word.to_int()
  } else {
    none
  }
}
