// Compares what one row says with one present file.
import ./calendar { Calendar, Fit }
import ./casing { Case }
import ./listing { Entry }
import ./sizes { Units }
import ./spelling
import ./tree { Facts }

// What the listing doesn't say about itself, and what the user wants left out.
pub data Assumptions {
  units: Units = Units {},
  calendar: Calendar,
  ignores_times: Bool = false,
  ignores_permissions: Bool = false,
  case: Case = :matters,  // of names, and never of targets
}

pub data Differences {
  kind: Bool = false,
  target: Bool = false,
  size: Bool = false,
  size_in_doubt: Bool = false,  // it only fits if the listing counts blocks
  time: Fit = :fits,
  permissions: Bool = false,
}

pub fn Differences.is_change(self) -> Bool {
  @kind or @target or @size or @time is :differs or @permissions
}

// True if one reading of the row has both the link's name and its target, or gives no target.
spec fn lists_target(entry: Entry, name: Str, link: Facts, assumed: Assumptions) -> Bool {
  any reading in entry.readings {
    (not reading.has_wrong_length or assumed.units.bare != 1 or entry.row?.size?.steps == link.size)
      and spelling.may_stand_for(reading.name, name, assumed.case)
      and (reading.targets.size == 0
        or any listed in reading.targets { spelling.may_stand_for(listed, link.target) })
  }
}

// True if `found` has every difference between the entry and the file, and no other.
pub spec fn are_differences(
  found: Differences,
  entry: Entry,
  name: Str,
  facts: Facts,
  assumed: Assumptions,
) -> Bool {
  row = entry.row else return found == Differences { kind: facts.kind != :folder }
  if row.kind != facts.kind { return found == Differences { kind: true } }
  is_link = row.kind is :link
  is_file = row.kind is :file
  is_dated = is_file and not assumed.ignores_times
  is_off = is_file
    and row.size is some(size)
    and not sizes.is_within_precision(size, assumed.units, facts.size)
  may_be_blocks =
    row.size is some(size) and sizes.fits_possible_block(size, assumed.units, facts.size)
  not found.kind
    and found.target == (is_link and not lists_target(entry, name, facts, assumed))
    and found.size == (is_off and not may_be_blocks)
    and found.size_in_doubt == (is_off and may_be_blocks)
    and (found.time is :differs)
      == (is_dated and calendar.rules_out(assumed.calendar, row.date, facts.modified))
    and (found.time is :fits)
      == (not is_dated or calendar.confirms(assumed.calendar, row.date, facts.modified))
    and found.permissions
      == (not is_link and not assumed.ignores_permissions and row.permissions != facts.permissions)
}

// Only a regular file's size and time are compared. A folder's depend on the disk and on what's in
// it, and a link's say nothing that its target doesn't.
pub fn differences(entry: Entry, name: Str, facts: Facts, assumed: Assumptions) -> Differences {
  claim are_differences(result, entry, name, facts, assumed)

  // A file's size is a change, or in doubt, exactly when it's off by the listing's precision or
  // more.
  claim (result.size or result.size_in_doubt)
    == (facts.kind is :file
      and entry.row is some(row)
      and row.kind is :file
      and row.size is some(size)
      and not sizes.is_within_precision(size, assumed.units, facts.size))
  claim if result.time is :differs {
    entry.row is some(row) and assumed.calendar.fit(row.date, facts.modified) is :differs
  }

  if facts.kind != entry.kind() { return Differences { kind: true } }
  row = entry.row else return Differences {}
  if facts.kind is :link {
    return Differences { target: not allows_target(entry, name, facts, assumed) }
  }

  permissions = not assumed.ignores_permissions and row.permissions != facts.permissions
  if facts.kind is not :file { return Differences { permissions } }
  is_off = row.size is some(size) and not size.allows(assumed.units, facts.size)
  may_be_blocks = row.size is some(size) and size.may_count_blocks(assumed.units, facts.size)
  Differences {
    size: is_off and not may_be_blocks,
    size_in_doubt: is_off and may_be_blocks,
    time: if assumed.ignores_times {
      :fits
    } else {
      assumed.calendar.fit(row.date, facts.modified)
    },
    permissions,
  }
}

// The name and the target have to come from the same reading of the arrows.
fn allows_target(entry: Entry, name: Str, link: Facts, assumed: Assumptions) -> Bool {
  claim result == lists_target(entry, name, link, assumed)

  entry.readings.any(reading => {
    entry.allows(reading, assumed.units, link.size)
      and spelling.may_stand_for(reading.name, name, assumed.case)
      and (reading.targets.is_empty()
        or reading.targets.any(listed => spelling.may_stand_for(listed, link.target)))
  })
}

// Says how well the file fits. Each detail outweighs all those after it, which change more easily.
pub fn Differences.score(self) -> Int {
  if @kind { return 0 }
  time = match @time {
    :fits => 4
    :zone_in_doubt | :year_in_doubt => 2
    :differs => 0
  }

  32 + points(16, @target) + points(8, @size or @size_in_doubt) + time + points(1, @permissions)
}

fn points(worth: Int, differs: Bool) -> Int {
  if differs { 0 } else { worth }
}
