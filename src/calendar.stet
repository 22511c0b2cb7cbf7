// Compares a file's time with a printed date, which usually has no zone and often has no year.
import system { FileTime }
import time
import zone { Zone }
import ./dates { Stamp, WallTime }

const seconds_per_day = 86_400

// ls leaves out the year within six months of the day that it runs. This allows for time zones too.
pub const recent_seconds = 186 * seconds_per_day

// When the files that were listed with no year were modified. The numbers are seconds since 1970.
pub type Recent =
  | any_year
  | known(Int)   // within six months of the day that the user gave
  | likely(Int)  // within six months of most of the others
  | scattered    // the ones that survive don't agree on a year

// `zones` has the zones that the listing may have been made in, with the likeliest first.
pub data Calendar { zones: List<Zone>, recent: Recent = :any_year }

pub type Fit = fits | differs | zone_in_doubt | year_in_doubt

// True if a clock in this zone showed the printed date when the file was modified.
spec fn is_shown_in(place: Zone, stamp: Stamp, modified: FileTime) -> Bool {
  wall_time(modified, offset_for(place, stamp, modified)) is some(wall)
    and dates.is_within_precision(wall, stamp)
}

spec fn is_far(modified: FileTime, middle: Int) -> Bool {
  modified.seconds < middle - 186 * 86_400 or middle + 186 * 86_400 < modified.seconds
}

// True if the date is wrong in every zone, or the user's word on the year rules it out.
pub spec fn rules_out(calendar: Calendar, stamp: Stamp, modified: FileTime) -> Bool {
  (every place in calendar.zones { not is_shown_in(place, stamp, modified) })
    or (stamp.year is none and calendar.recent is :known(middle) and is_far(modified, middle))
}

// True if the date is right in every zone, and nothing casts doubt on its year.
pub spec fn confirms(calendar: Calendar, stamp: Stamp, modified: FileTime) -> Bool {
  is_year_sure = stamp.year is not none or match calendar.recent {
    :any_year => true
    :known(middle) | :likely(middle) => not is_far(modified, middle)
    :scattered => false
  }

  is_year_sure
    and calendar.zones.size > 0
    and every place in calendar.zones { is_shown_in(place, stamp, modified) }
}

pub fn Calendar.fit(self, stamp: Stamp, modified: FileTime) -> Fit {
  claim (result is :differs) == rules_out(self, stamp, modified)
  claim (result is :fits) == confirms(self, stamp, modified)

  // Only the user's word on when the listing was made can turn a fitting date into a change.
  claim if result is :differs and (stamp.year is not none or @recent is not :known(_)) {
    every place in @zones { not fits_in(place, stamp, modified) }
  }

  fitting = @zones.count(place => fits_in(place, stamp, modified))
  if fitting == 0 { return :differs }
  if stamp.year is none {
    match @recent {
      :any_year => {}
      :known(middle) => if not is_near(modified.seconds, middle) { return :differs }
      :likely(middle) => if not is_near(modified.seconds, middle) { return :year_in_doubt }
      :scattered => return :year_in_doubt
    }
  }

  if fitting == @zones.size { :fits } else { :zone_in_doubt }
}

pub fn is_near(seconds: Int, middle: Int) -> Bool {
  -recent_seconds <= i128(seconds) - i128(middle) <= recent_seconds
}

pub fn fits_in(place: Zone, stamp: Stamp, modified: FileTime) -> Bool {
  claim result == is_shown_in(place, stamp, modified)

  fits_at(offset_for(place, stamp, modified), stamp, modified)
}

pub fn fits_at(offset_seconds: Int, stamp: Stamp, modified: FileTime) -> Bool {
  claim if wall_time(modified, offset_seconds) is some(wall) and dates.is_inside(wall, stamp) {
    result
  }

  wall_time(modified, offset_seconds) is some(wall) and stamp.allows(wall)
}

// An offset that the listing prints is believed over any zone.
pub fn offset_for(place: Zone, stamp: Stamp, modified: FileTime) -> Int {
  stamp.offset_seconds else place.offset_at(modified.moment()).seconds
}

// Returns none outside the years 0 to 9999, which no listing can show.
pub fn wall_time(modified: FileTime, offset_seconds: Int) -> WallTime? {
  claim if result is some(wall) {
    wall.date.day_number() * dates.day + wall.nanos
      == (modified.seconds + offset_seconds) * dates.second + modified.subsecond_nanos
  }

  claim (result is not none)
    == (-62_167_219_200 <= modified.seconds + offset_seconds < 253_402_300_800)

  local = try modified.seconds.checked_add(offset_seconds)
  WallTime {
    date: time.Date.from_day_number(try time.DayNumber.of(local.floor_div(seconds_per_day))),
    nanos: local.floor_mod(seconds_per_day) * dates.second + modified.subsecond_nanos,
  }
}
