// Works out what a listing doesn't say about itself from the files that survive. Most of those are
// unchanged, so the right assumption is the one that explains the most.
import tzdata
import zone { Zone }
import ./calendar { Recent }
import ./ledger { Finding }
import ./listing { Listing }
import ./rows { Row }
import ./sizes { Base, Unit, Units }
import ./tree { Facts, Tree }

// With less evidence than this, what looks like another unit or zone could be a real change.
const enough = 3

// What --block-size and BLOCKSIZE are usually set to, with the likeliest first.
const block_sizes: [Unit; 5] = [1024, 512, 1000, 1 << 20, 1_000_000]

// A row, and the present file of the same kind that accounts for it.
pub data Witness { row: read Row, facts: read Facts }

pub fn witnesses(listed: Listing, present: Tree, findings: [Finding]) -> List<Witness> {
  var found = List<Witness>()
  for at, finding in findings {
    row = listed.entries[at].row else continue
    facts = present.nodes[finding.file else continue].facts else continue
    if row.kind == facts.kind { found.push(Witness { row, facts }) }
  }

  found
}

fn Witness.fits_size(self, units: Units) -> Bool {
  @row.size is some(size) and size.allows(units, @facts.size)
}

fn Witness.may_count_blocks(self, units: Units) -> Bool {
  @row.size is some(size) and size.may_count_blocks(units, @facts.size)
}

// Returns the base that the listing's suffixes show, unless they show both or neither.
pub fn written_base(listed: Listing) -> Base? {
  bases = Set.of(listed.entries.filter_map(entry => entry.row?.size?.base)).keys()
  if bases is [only] { only } else { none }
}

// Returns a base if enough sizes fit it alone, and none fits only the other.
pub fn base(witnesses: [Witness]) -> Base? {
  binary = Units { base: :binary }
  decimal = Units { base: :decimal }
  for_binary =
    witnesses.count(witness => witness.fits_size(binary) and not witness.fits_size(decimal))
  for_decimal =
    witnesses.count(witness => witness.fits_size(decimal) and not witness.fits_size(binary))
  if for_binary >= enough and for_decimal == 0 { return :binary }
  if for_decimal >= enough and for_binary == 0 { :decimal } else { none }
}

// Returns how many bytes a bare number counts.
pub fn bare_unit(witnesses: [Witness]) -> Unit {
  if witnesses.any(witness => witness.row.size?.power is not none) { return 1 }
  best = block_sizes.min_by(bare => -weight_for(witnesses, bare)) else panic("there are several")
  weight = weight_for(witnesses, best)
  is_clear = weight >= enough and 2 * weight > witnesses.sum(witness => witness.weight())

  // Some disks give a folder a size like 4, so folders alone can't make the case.
  files = witnesses.filter(witness => witness.facts.kind is :file)
  if is_clear and weight_for(files, best) > 2 * weight_for(files, 1) { best } else { 1 }
}

// Returns a block size that fits every file, unless they all fit as bytes too.
pub fn possible_block(witnesses: [Witness]) -> Unit? {
  if all_files_fit(witnesses, 1) { return none }
  block_sizes.first_where(block => all_files_fit(witnesses, block))
}

fn all_files_fit(witnesses: [Witness], bare: Unit) -> Bool {
  witnesses.all(witness => witness.facts.kind is not :file or witness.fits_size(Units { bare }))
}

fn weight_for(witnesses: [Witness], bare: Unit) -> Int {
  witnesses.sum(witness => if witness.fits_size(Units { bare }) { witness.weight() } else { 0 })
}

// A size of 0 is the same in every unit, and a size of 1 fits any small file.
fn Witness.weight(self) -> Int { min(@row.size?.steps else 0, 2) }

fn Witness.fits_in(self, place: Zone) -> Bool {
  calendar.fits_in(place, @row.date, @facts.modified)
}

// Returns true if some zone could explain the date. They run from -12:00 to +14:00, by quarter
// hours.
fn Witness.fits_somewhere(self) -> Bool {
  for quarters in -48..=56 {
    if calendar.fits_at(quarters * 900, @row.date, @facts.modified) { return true }
  }

  false
}

// Returns the zones that the listing may be from, or none if no other explains more than `local`.
pub fn zones(witnesses: [Witness], units: Units, local: Zone) -> List<Zone>? {
  usable = witnesses.filter(witness => {
    witness.facts.kind is :file
      and witness.row.date.offset_seconds is none
      and (witness.fits_size(units) or witness.may_count_blocks(units))
      and (witness.fits_in(local) or witness.fits_somewhere())
  })

  local_misses = usable.count(witness => not witness.fits_in(local))
  (best, misses) = try best_zone(usable, fewer_misses_than: local_misses)
  if local_misses - misses >= enough { [best] } else { [local, best] }
}

// Most zones miss most dates, so the misses that are allowed start low, to give up on those early.
fn best_zone(witnesses: [Witness], fewer_misses_than: Int) -> (Zone, Int)? {
  var allowed = 0
  while allowed < fewer_misses_than {
    allowed = min(4 * allowed + 1, fewer_misses_than)
    var best: (Zone, Int)? = none

    // The zones with a fixed offset come first, so that no summer time is assumed without need.
    for name in tzdata.names().sorted_by(name => not name.starts_with("Etc/")) {
      place = tzdata.load(name) else panic("tzdata lists it")
      misses = count_misses(witnesses, place, best?.1 else allowed) else continue
      best = (place, misses)
    }

    if best is not none { return best }
  }

  none
}

// Returns none as soon as the count reaches `limit`.
fn count_misses(witnesses: [Witness], place: Zone, limit: Int) -> Int? {
  var misses = 0
  for witness in witnesses {
    if misses >= limit { return none }
    if not witness.fits_in(place) { misses += 1 }
  }

  if misses < limit { misses } else { none }
}

// Dates with no year were all within six months of each other, so the files have to be too.
pub fn recent(witnesses: [Witness], places: [Zone]) -> Recent {
  times = witnesses
    .filter(witness => witness.facts.kind is :file and witness.row.date.year is none)
    .filter(witness => places.any(place => witness.fits_in(place)))
    .map(witness => witness.facts.modified.seconds)
    .sorted()
  middle = times.get(times.size / 2) else return :any_year
  near = times.count(seconds => calendar.is_near(seconds, middle))
  if near == times.size {
    :any_year
  } else if 2 * near > times.size {
    :likely(middle)
  } else {
    :scattered
  }
}
