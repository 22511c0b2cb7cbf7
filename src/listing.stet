// What a listing says: its entries, the folders that they're in, and what became of every line.
import system { FileKind }
import ./names
import ./rows { Row }
import ./sizes { Units }
import ./spelling

// `inside` holds the index of an earlier entry. A row's place is `unknown` if its heading was lost.
pub type Place = top | inside(Size) | unknown

// `row` is none for a folder that only a heading mentions. There's always at least one reading.
pub data Entry {
  line: Int,
  place: Place,
  row: Row?,
  readings: List<names.Reading>,
  heading_line: Int? = none,  // of the heading that its row is under, if it has both
  has_heading: Bool = false,  // of its own
  unfinished: Text? = none,   // what follows the date, if the row's line has no line break
}

pub fn Entry.name(self) -> Str { @readings[0].name }

pub fn Entry.names(self) -> List<Text> { @readings.map(reading => reading.name) }

pub fn Entry.kind(self) -> FileKind { @row?.kind else :folder }

pub fn Entry.is_folder(self) -> Bool { @kind() is :folder }

// Names with replacements can be printed alike and still be two files, if ls listed them side by
// side and treated them alike.
fn Entry.may_repeat(self, other: Entry) -> Bool {
  are_side_by_side = @row is not none
    and other.row is not none
    and @heading_line == other.heading_line
    and (@has_heading == other.has_heading or @kind() != other.kind())
  @name() == other.name() and not (are_side_by_side and spelling.has_replacement(@name()))
}

// A target can lose bytes on its way into the listing, so that the size fits the wrong arrow. No
// reading is ruled out for a link that has the listed size.
pub fn Entry.allows(self, reading: names.Reading, units: Units, link_size: Int?) -> Bool {
  reading.is_possible(units) or (link_size is not none and link_size == @row?.size?.steps)
}

// `dot` is a row for . or .., and `repeat` holds the number of the line that this one repeats.
pub type Role = blank | total | heading | dot | entry(Size) | repeat(Int) | unread

pub data Listing {
  roles: List<Role>,     // one for each line
  entries: List<Entry>,  // each after the folder that it is in
  layout: rows.Layout?,
  top: List<Text>,
  literal_top: List<Text>,  // the same with any backslashes left in
}

pub fn Listing.has_suffixes(self) -> Bool {
  @entries.any(entry => entry.row?.size?.power is not none)
}

// Returns the entry's path below the top, by the likeliest reading of each name.
pub fn Listing.path(self, index: Size) -> Text {
  var parts = List<Str>(), place = Place.inside(index)
  while place is :inside(at) {
    parts.push(@entries[at].name())
    place = @entries[at].place
  }

  parts.reverse()
  parts.join("/")
}

// Returns true if both entries may be one file that was listed twice, perhaps with its folder.
pub fn Listing.may_repeat(self, first: Size, second: Size) -> Bool {
  (one, other) = (@entries[first], @entries[second])
  if not one.may_repeat(other) { return false }
  one.place == other.place
    or (one.place is :inside(a) and other.place is :inside(b) and @may_repeat(a, b))
}

// Returns the entries in each place that has any. A place comes after the one that it's in.
pub fn Listing.contents(self) -> Map<Place, List<Size>> {
  claim every place, inside in result {
    every at in inside { at < @entries.size and @entries[at].place == place }
  }

  claim every at, entry in @entries { result.get(entry.place) is some(inside) and inside.has(at) }

  var contents = Map<Place, List<Size>>()
  for at, entry in @entries { contents.get_or_insert(entry.place, []).push(at) }
  contents
}

// Returns these places by how deep they are, with the top's level first.
pub fn Listing.levels(self, places: [Place]) -> List<List<Place>> {
  var depths = List<Int>()
  for entry in @entries {
    depths.push(if entry.place is :inside(above) { depths[above] + 1 } else { 1 })
  }

  places.group_by(place => if place is :inside(at) { depths[at] } else { 0 }).values()
}
