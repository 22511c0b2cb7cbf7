// Says how the listing was understood, so that the user can correct a wrong guess.
import time
import ./calendar { Calendar }
import ./details { Assumptions }
import ./listing { Listing }
import ./report
import ./rows { Layout }
import ./sizes { Units }

pub fn lines(listed: Listing, assumed: Assumptions) -> List<Text> {
  layout = listed.layout else return ["# No line looks like a row of ls -l."]
  top = if listed.top.is_empty() { "." } else { report.escape(listed.top.join("/")) }
  var found: List<Text> = [
    "# Top folder: {top}",
    "# Columns: {columns(layout)}",
    "# Sizes: {describe_units(assumed.units, listed.has_suffixes())}",
    "# Dates: like {layout.style.example}",
  ]
  if assumed.ignores_times { return found }

  if layout.style is not :full_iso {
    found.push("# Time zone: {describe_zones(assumed.calendar)}")
  }

  if listed.entries.any(entry => entry.row is some(row) and row.date.year is none) {
    found.push("# Missing years: {describe_years(assumed.calendar)}")
  }

  found
}

fn columns(layout: Layout) -> Text {
  before = match layout.before_mode {
    0 => ""
    1 => "inode or blocks, "
    else => "inode, blocks, "
  }

  between: Text = match layout.between {
    0 => ""
    1 => "links, "
    2 => "links, owner or group, "
    3 => "links, owner, group, "
    else => "links, owner, group, {layout.between - 3} more, "
  }

  "{before}mode, {between}size, date, name"
}

fn describe_units(units: Units, has_suffixes: Bool) -> Text {
  if units.bare != 1 { return "rounded, in blocks of {units.bare} bytes" }
  if not has_suffixes { return "exact, in bytes" }
  "rounded, in powers of {units.base.map(base => "{base.factor}") else "1024 or 1000"}"
}

fn describe_zones(calendar: Calendar) -> Text {
  calendar.zones
    .map(place => place.name().map(name => "as in {name}") else "this machine's")
    .join(", or ")
}

fn describe_years(calendar: Calendar) -> Text {
  match calendar.recent {
    :any_year => "any"
    :known(middle) | :likely(middle) =>
      "within six months of {time.date(Moment.from_seconds(middle))}"
    :scattered => "the files don't agree on one"
  }
}
