import time

fn read(style: Style, text: Str) -> Stamp? { parse(style, text.words().list()) }

fn allows(style: Style, text: Str, date: Str, clock: Str, nanos: Int = 0) -> Bool {
  wall = WallTime {
    date: time.Date.parse(date) else panic("not a date"),
    nanos: (time.TimeOfDay.parse(clock) else panic("not a time")).ms_since_midnight() * 1_000_000
      + nanos,
  }

  (read(style, text) else panic("not a stamp")).allows(wall)
}

test "each style reads its own example" {
  style = each(Style.all)
  (text, _) = style.example.cut(',')
  expect allows(style, text, "2009-03-14", "09:26:53", 589_793_238)
  expect not allows(style, text, "2009-03-15", "09:26:53", 589_793_238)
}

test "months are read in other languages, however their accents fared" {
  expect read(:day_first, each("14. Mär 2009", "14. M?r 2009", "14 mars 2009", "14 mrt. 2009"))
    == Stamp { year: 2009, month: 3, day: 14 }
}

test "an Italian time has a dot in it" {
  expect allows(:day_first, "14 mar 09.26", "2009-03-14", each("09:26:00", "09:26:59"))
  expect not allows(:day_first, "14 mar 09.26", "2009-03-14", "09:27:00")
  expect read(:day_first, each("14 mar 09.60", "14 mar 9.2", "14 mar 09.26.53")) is none
}

test "impossible dates are refused" {
  expect read(:month_first, each("Feb 30 12:00", "Feb 29 2009", "Mar 1 24:00", "Mar 1", "X 1 2009"))
    is none
  expect read(:full_iso, each("2009-03-14 09:26:53. +0100", "2009-03-14 09:26:53 +2500")) is none
}

test "an offset is read with its sign" {
  expect read(:full_iso, "2009-03-14 09:26:53 -0330")?.offset_seconds == -12_600
}

test "a date with no year covers its minute in every year" {
  expect allows(
    :month_first,
    "Feb 29 09:26",
    each("1996-02-29", "2024-02-29"),
    each("09:26:00", "09:26:59"),
  )
  expect not allows(:month_first, "Feb 29 09:26", "2024-02-29", each("09:25:59", "09:27:00"))
}

test "a date with no time covers its day" {
  expect allows(:month_first, "Mar 14 2009", "2009-03-14", each("00:00:00", "23:59:59"))
  expect not allows(:month_first, "Mar 14 2009", "2010-03-14", "12:00:00")
}

test "a fraction of a second counts, unless a copy cut it off" {
  text = "2009-03-14 09:26:53.589793238 +0000"
  expect allows(:full_iso, text, "2009-03-14", "09:26:53", each(0, 589_793_000, 589_793_200))
  expect not allows(:full_iso, text, "2009-03-14", "09:26:53", each(589_793_239, 589_792_000))
  expect not allows(:full_iso, text, "2009-03-14", "09:26:52")
}
