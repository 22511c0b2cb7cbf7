// Finds the present files that a row's size and date fit, wherever they are.
import ./calendar
import ./catalog { Catalog }
import ./dates { Stamp }
import ./details { Assumptions }
import ./listing { Entry }
import ./rows { Row }
import ./sizes { Printed }
import ./tree { Facts, Tree }

// Only a regular file that had something in it can show where it went.
pub fn is_evidence(entry: Entry) -> Bool {
  entry.row is some(row) and row.kind is :file and row.size is some(size) and size.steps > 0
}

// Returns true if the kind, the size and the date agree beyond doubt.
pub fn fits(entry: Entry, name: Str, facts: Facts, assumed: Assumptions) -> Bool {
  found = details.differences(entry, name, facts, assumed)
  not (found.kind or found.size or found.size_in_doubt) and found.time is :fits
}

// How finely a date is printed, and with what offset from UTC.
data Precision { span: Int, offset_seconds: Int? }

fn precision_of(stamp: Stamp) -> Precision {
  Precision { span: stamp.span, offset_seconds: stamp.offset_seconds }
}

// The times, in any year, that are printed alike.
type Slot = any_time | dated(precision: Precision, month: Int, day: Int, spans_into_day: Int)

// Regular files by their dates, and then in order of size.
pub type Stock {
  present: read Tree,
  assumed: read Assumptions,
  named: Catalog<Slot>,
  unnamed: Map<Slot, List<Size>>,
}

// It can only be asked about rows with these dates.
pub fn Stock.new(present: Tree, assumed: Assumptions, files: [Size], wanted: [Stamp]) -> Stock {
  stamps = Map.of(wanted, stamp => (precision_of(stamp), stamp)).values()
  var stock = Stock { present, assumed, named: Catalog.new(assumed.case), unnamed: Map() }
  for file in files.sorted_by(file => facts_of(present, file).size) {
    slots = slots_of_file(facts_of(present, file), stamps, assumed)
    stock.named.add(slots, file, present.nodes[file].name)
    for slot in slots { stock.unnamed.get_or_insert(slot, []).push(file) }
  }

  stock
}

fn facts_of(present: Tree, file: Size) -> read Facts {
  present.nodes[file].facts else panic("it was seen to be a regular file")
}

fn row_of(entry: Entry) -> read Row { entry.row else panic("evidence has a row") }

// A date has to fit in every zone that's assumed, so the first is enough to rule it out.
fn slots_of_file(facts: Facts, stamps: [Stamp], assumed: Assumptions) -> List<Slot> {
  if assumed.ignores_times { return [:any_time] }
  stamps.filter_map(stamp => {
    offset = calendar.offset_for(assumed.calendar.zones[0], stamp, facts.modified)
    wall = try calendar.wall_time(facts.modified, offset)
    Slot.dated(precision_of(stamp), wall.date.month, wall.date.day, wall.nanos / stamp.span)
  })
}

fn slots_of_date(stamp: Stamp, assumed: Assumptions) -> List<Slot> {
  if assumed.ignores_times { return [:any_time] }
  var slots = stamp.possible_starts()
    .map(start => Slot.dated(precision_of(stamp), stamp.month, stamp.day, start / stamp.span))
  slots.dedup()
  slots
}

// Returns the files that the entry fits, and whose names it may stand for.
pub fn Stock.with_name(self, entry: Entry) -> List<Size> {
  slots_of_date(row_of(entry).date, @assumed).flat_map(slot => {
    @named.find_among(
      slot,
      entry.names(),
      files => @sized(files, entry),
      file => @fits(entry, file),
    )
  })
}

// Returns the file that the entry fits under any name, if there's exactly one.
pub fn Stock.only_fit(self, entry: Entry) -> Size? {
  var found: Size? = none
  for slot in slots_of_date(row_of(entry).date, @assumed) {
    files = @unnamed.get(slot) else continue
    (start, end) = @sized(files, entry)
    for file in files[start..end] {
      if not @fits(entry, file) { continue }
      if found is not none { return none }
      found = file
    }
  }

  found
}

// Returns where the files stop being too small, and where they start being too large.
fn Stock.sized(self, files: [Size], entry: Entry) -> (Size, Size) {
  size: Printed = row_of(entry).size else panic("evidence has a size")
  units = @assumed.units
  start = files.partition_point(file => size.is_above(units, facts_of(@present, file).size))
  end = files.partition_point(file => not size.is_below(units, facts_of(@present, file).size))
  (start, end)
}

fn Stock.fits(self, entry: Entry, file: Size) -> Bool {
  fits(entry, @present.nodes[file].name, facts_of(@present, file), @assumed)
}
