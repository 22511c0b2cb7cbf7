// Compares twice if it has to: once to find the files, and again with what they show of the
// listing.
import time
import zone { Zone }
import ./builder
import ./calendar { Calendar, Recent }
import ./calibration
import ./casing { Case }
import ./compare
import ./details { Assumptions }
import ./ledger { Finding }
import ./listing { Listing }
import ./lookup { Index }
import ./paste { Paste }
import ./rules
import ./sizes { Unit, Units }
import ./top
import ./tree { Tree }
import ./variants { Variants }

// What the user has said. Whatever is none is worked out.
pub data Given {
  zone: Zone,
  is_zone_known: Bool = false,  // or else it's only this machine's
  listed_on: time.Date? = none,
  block_size: Unit? = none,
  ignores_times: Bool = false,
  ignores_permissions: Bool = false,
  case: Case = :matters,
}

// `variants` are the present tree's, for whoever looks further.
pub data Conclusion {
  listed: Listing,
  assumed: Assumptions,
  findings: List<Finding>,
  variants: Variants,
}

// `tentative` takes the folder that holds all of the listing for its top.
pub fn conclude(pasted: Paste, take tentative: Listing, present: Tree, given: Given) -> Conclusion {
  proved require builder.is_read_from(tentative, pasted.lines)
  claim builder.is_read_from(result.listed, pasted.lines)
  claim rules.are_justified(result.findings, result.listed, present, result.assumed)
  claim rules.overlook_nothing(result.findings, result.listed, present, result.assumed)
  claim rules.has_no_guesses(result.findings)

  // What the user has said is never overruled.
  claim result.assumed.ignores_times == given.ignores_times
  claim result.assumed.ignores_permissions == given.ignores_permissions
  claim result.assumed.case == given.case
  claim if given.block_size is some(unit) {
    result.assumed.units.bare == unit and result.assumed.units.possible_block is none
  }

  claim if given.is_zone_known { result.assumed.calendar.zones == [given.zone] }
  claim match given.listed_on {
    some(date) =>
      result.assumed.calendar.recent is :known(middle) and middle == date.start_of_day().seconds()
    none => result.assumed.calendar.recent is not :known(_)
  }

  index = Index.new(present, given.case)
  variants = Variants.new(present, given.case)
  listed = with_real_top(pasted, tentative, present, index, variants, Units {
    bare: given.block_size else 1,
  })

  given_recent: Recent? = given.listed_on.map(date => Recent.known(date.start_of_day().seconds()))
  first = Assumptions {
    units: Units { bare: given.block_size else 1, base: calibration.written_base(listed) },
    calendar: Calendar { zones: [given.zone], recent: given_recent else :any_year },
    ignores_times: given.ignores_times,
    ignores_permissions: given.ignores_permissions,
    case: given.case,
  }

  findings = compare.compare(listed, present, index, variants, first)
  witnesses = calibration.witnesses(listed, present, findings)
  bare = given.block_size else calibration.bare_unit(witnesses)
  may_count_blocks = bare == 1 and given.block_size is none and not listed.has_suffixes()
  units = Units {
    bare,
    base: first.units.base else calibration.base(witnesses),
    possible_block: if may_count_blocks { calibration.possible_block(witnesses) } else { none },
  }

  keeps_zone = given.is_zone_known or given.ignores_times
  other_zones = if keeps_zone { none } else { calibration.zones(witnesses, units, given.zone) }
  zones = other_zones else first.calendar.zones
  recent = given_recent else calibration.recent(witnesses, zones)
  if units == first.units and other_zones is none and recent == first.calendar.recent {
    return Conclusion { listed, assumed: first, findings, variants }
  }

  assumed = Assumptions { ..first, units, calendar: Calendar { zones, recent } }
  Conclusion {
    findings: compare.compare(listed, present, index, variants, assumed),
    assumed,
    listed,
    variants,
  }
}

// Reads the listing again if TREE turns out to be above the folder that holds all of it.
fn with_real_top(
  pasted: Paste,
  take listed: Listing,
  present: Tree,
  index: Index,
  variants: Variants,
  units: Units,
) -> Listing {
  proved require builder.is_read_from(listed, pasted.lines)
  claim builder.is_read_from(result, pasted.lines)

  depth = top.depth(listed, present, index, variants, units)
  if depth == listed.top.size { return listed }
  drop(listed)
  builder.read(pasted.lines, pasted.may_be_cut_off, depth)
}
