// The verdicts, and the one place where a present file is put down to an entry.
import ./details { Differences }

pub type Verdict =
  | consistent
  | changed(Differences)
  | moved(Differences)  // which is a change, even if nothing else differs
  | missing(Absence)
  | unknown(Doubt)

pub table Absence | reason: Str {
  not_found       | ""
  folder_missing  | "its folder is missing"
  folder_replaced | "its folder is no longer a folder"
}

pub type Doubt =
  | lost_heading
  | has_slash
  | unreadable(node: Size)
  | folder_in_doubt
  | behind_link
  | several(files: List<Size>)    // it could be any of these
  | contested(files: List<Size>)  // other entries fit these just as well
  // A guess, while its contents are looked for in the variants of `namesake`, which accounts for
  // another entry. None is left at the end of a comparison.
  | maybe_merged(namesake: Size)
  // What that guess becomes unless all of those contents are missing.
  | merged(namesake: Size, found_in: Size)
  | listed_twice(line: Int)
  | cut_off
  | block_size
  | time_zone
  | year
  // It could have moved to any of these, which are in order of path. Many entries may share them.
  | elsewhere(places: Frozen<List<Size>>, is_contested: Bool)

// `file` is the node that accounts for the entry, and `hint` one that a missing entry may have
// become.
pub data Finding { verdict: Verdict, file: Size? = none, hint: Size? = none }

pub type Ledger {
  pub readonly findings: List<Finding?>,  // one for each entry
  pub readonly owners: List<Size?>,       // the entry that each node accounts for
}
  claim every entry, slot in @findings {
    if slot is some(finding) and finding.file is some(file) {
      file < @owners.size and @owners[file] == entry
    }
  }
  claim every file, owner in @owners {
    if owner is some(entry) { entry < @findings.size and @findings[entry]?.file == file }
  }

// True if no present file accounts for two entries.
pub spec fn are_distinct(findings: [Finding]) -> Bool {
  every i in 0..findings.size {
    every j in 0..i {
      findings[i].file is none or findings[i].file != findings[j].file
    }
  }
}

pub fn Ledger.new(entry_count: Size, node_count: Size) -> Ledger {
  Ledger { findings: List.filled(entry_count, none), owners: List.filled(node_count, none) }
}

pub fn Ledger.record(edit self, entry: Size, take finding: Finding) {
  require entry < @findings.size and @findings[entry] is none
  require if finding.file is some(file) { file < @owners.size and @owners[file] is none }

  // No caller ever tries to give a file to a second entry.
  proved require if finding.file is some(file) { @owners.get(file) is some(none) }
  claim @findings == (old @findings).with_item_at(entry, some(finding))
  claim @owners
    == if finding.file is some(file) {
      (old @owners).with_item_at(file, some(entry))
    } else {
      old @owners
    }

  if finding.file is some(file) { @owners[file] = entry }
  @findings[entry] = finding
}

pub fn Ledger.file_of(self, entry: Size) -> Size? { @findings[entry]?.file }

pub fn Ledger.finish(self) -> List<Finding> {
  claim result.size == @findings.size and are_distinct(result)
  claim every at, finding in result { @findings[at] == finding }

  List.filled_by(@findings.size, at => @findings[at] else panic("every entry is in some place"))
}

pub fn verdict_for(found: Differences) -> Verdict {
  claim (result is :changed(_))
    == (found.kind or found.target or found.size or found.time is :differs or found.permissions)
  claim (result is :consistent) == (found == Differences {})

  if found.is_change() { return :changed(found) }
  if found.size_in_doubt { return :unknown(:block_size) }
  match found.time {
    :zone_in_doubt => :unknown(:time_zone)
    :year_in_doubt => :unknown(:year)
    :fits | :differs => :consistent
  }
}
