// Compares twice if it has to: once to find the files, and again with what they show of the
// listing.
import zone { Zone }
import ./calendar { Calendar }
import ./calibration
import ./compare
import ./details { Assumptions }
import ./ledger { Finding }
import ./listing { Listing }
import ./lookup { Index }
import ./sizes { Unit, Units }
import ./tree { Tree }

// What the user has said. Whatever is none is worked out.
pub data Given {
  zone: Zone,
  block_size: Unit? = none,
  ignores_times: Bool = false,
  ignores_permissions: Bool = false,
}

pub data Conclusion { assumed: Assumptions, findings: List<Finding> }

pub fn conclude(listed: Listing, present: Tree, given: Given) -> Conclusion {
  index = Index.new(present)
  first = Assumptions {
    units: Units { bare: given.block_size else 1, base: calibration.written_base(listed) },
    calendar: Calendar { zones: [given.zone] },
    ignores_times: given.ignores_times,
    ignores_permissions: given.ignores_permissions,
  }

  findings = compare.compare(listed, present, index, first)
  witnesses = calibration.witnesses(listed, present, findings)
  units = Units {
    bare: given.block_size else calibration.bare_unit(witnesses),
    base: first.units.base else calibration.base(witnesses),
  }

  if units == first.units { return Conclusion { assumed: first, findings } }

  assumed = Assumptions { ..first, units }
  Conclusion { findings: compare.compare(listed, present, index, assumed), assumed }
}
