import system { FileTime }
import tzdata
import zone { Zone }
import ./dates
import ./samples { at }

fn stamp(text: Str, style: dates.Style = :month_first) -> dates.Stamp {
  dates.parse(style, text.words().list()) else panic("not a date")
}

fn paris() -> Zone { tzdata.load("Europe/Paris") else panic("no such zone") }

test "a date is read in the zone's own summer or winter time" {
  calendar = Calendar { zones: [paris()] }
  expect calendar.fit(stamp("Jan 5 13:00"), at("2009-01-05T12:00:30Z")) == :fits
  expect calendar.fit(stamp("Jul 5 14:00"), at("2009-07-05T12:00:30Z")) == :fits
  expect calendar.fit(stamp("Jul 5 13:00"), at("2009-07-05T12:00:30Z")) == :differs
  expect calendar.fit(stamp("Jan 1 1970"), at("1969-12-31T23:30:00Z")) == :fits
}

test "both times fit in the hour that the clocks repeat" {
  modified = at(each("2009-10-25T00:30:00Z", "2009-10-25T01:30:00Z"))
  expect Calendar { zones: [paris()] }.fit(stamp("Oct 25 02:30"), modified) == :fits
}

test "a printed offset overrides the zone" {
  printed = stamp("2009-01-05 07:00:30 -0500", :full_iso)
  expect Calendar { zones: [paris()] }.fit(printed, at("2009-01-05T12:00:30Z")) == :fits
}

test "a time that fits only one of two zones is in doubt" {
  calendar = Calendar { zones: [paris(), Zone.new_utc()] }
  expect calendar.fit(stamp("Jan 5 13:00"), at("2009-01-05T12:00:30Z")) == :zone_in_doubt
  expect calendar.fit(stamp("Jan 5 2009"), at("2009-01-05T12:00:30Z")) == :fits
}

test "the right day of another year differs only if the listing's date is known" {
  middle = at("2009-03-01T00:00:00Z").seconds
  (recent, expected) = each(
    (Recent.any_year, Fit.fits),
    (Recent.likely(middle), Fit.year_in_doubt),
    (Recent.known(middle), Fit.differs),
  )
  calendar = Calendar { zones: [Zone.new_utc()], recent }
  expect calendar.fit(stamp("Sep 5 12:00"), at("2008-09-05T12:00:00Z")) == :fits
  expect calendar.fit(stamp("Sep 5 12:00"), at("2009-09-05T12:00:00Z")) == expected
}

test "a time that no calendar holds differs" {
  modified = FileTime.from_seconds(each(Int.min_value(), 1 << 40, Int.max_value()))
  expect Calendar { zones: [paris()] }.fit(stamp("Dec 31 23:59"), modified) == :differs
}
