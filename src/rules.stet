// What has to be true of every verdict. Only claims use this module.
import ./calendar { Fit }
import ./casing { Case }
import ./details { Assumptions, Differences }
import ./ledger { Doubt, Finding, Verdict }
import ./listing { Entry, Listing, Place }
import ./lookup
import ./sizes { Units }
import ./tree { Node, Tree }
import ./unlisted { Extra }
import ./variants

// True if each entry has one finding, which the tree bears out, and no two of them share a file.
pub spec fn are_justified(
  findings: [Finding],
  listed: Listing,
  present: Tree,
  assumed: Assumptions,
) -> Bool {
  findings.size == listed.entries.size
    and ledger.are_distinct(findings)
    and every at, entry in listed.entries {
      above = if entry.place is :inside(folder) { findings.get(folder) } else { none }
      is_justified(findings[at], entry, above, present, assumed)
    }
}

// True if no entry was given up on while a file in its folder had exactly its name, apart from any
// case that's ignored, unless some entry has that file, or may have.
pub spec fn overlook_nothing(
  findings: [Finding],
  listed: Listing,
  present: Tree,
  assumed: Assumptions,
) -> Bool {
  every at, entry in listed.entries {
    above = if entry.place is :inside(folder) { findings.get(folder) } else { none }
    if findings.get(at) is some(finding)
        and is_given_up(finding)
        and folder_of(entry.place, above, present) is some(folder) {
      every file in 0..present.nodes.size {
        if is_named(file, folder, entry, present, assumed) {
          any other in findings { speaks_for(other, file) }
        }
      }
    }
  }
}

pub spec fn is_guess(finding: Finding) -> Bool { finding.verdict is :unknown(:maybe_merged(_)) }

pub spec fn has_no_guesses(findings: [Finding]) -> Bool {
  every finding in findings { not is_guess(finding) }
}

pub spec fn is_given_up(finding: Finding) -> Bool {
  finding.file is none and finding.verdict is not :unknown(:several(_) | :contested(_))
}

pub spec fn speaks_for(finding: Finding, file: Int) -> Bool {
  finding.file == file
    or (finding.verdict is :unknown(:several(files) | :contested(files))
      and any named in files { named == file })
}

// This leaves out a name that may go on in the next line.
pub spec fn is_named(
  file: Int,
  folder: Int,
  entry: Entry,
  present: Tree,
  assumed: Assumptions,
) -> Bool {
  lookup.is_spelled(present.nodes, file, folder, entry, assumed.units, assumed.case)
    and every reading in entry.readings { not reading.is_joined }
}

// Returns the present folder that a place stands for, if it could be looked in.
pub spec fn folder_of(place: Place, above: Finding?, present: Tree) -> Size? {
  match place {
    :top => tree.top
    :unknown => none
    :inside(_) => if above?.file is some(at) and is_open(present, at) { at } else { none }
  }
}

// Returns the node in whose variants a place's entries are looked for.
pub spec fn anchor_of(place: Place, above: Finding?, present: Tree, case: Case) -> Size? {
  match place {
    :top => tree.top
    :unknown => none
    :inside(_) => if above is some(folder) { stand_in(folder, present, case) } else { none }
  }
}

// The same for the contents of a listed folder that has this finding. If case is ignored, it
// needn't have a present folder of its own.
pub spec fn stand_in(folder: Finding, present: Tree, case: Case) -> Size? {
  if folder.file is some(at) and is_open(present, at) { return at }
  if case is :matters { return none }
  if folder.file is some(at) {
    return if is_replaced(present, at) { at } else { none }
  }

  match folder.verdict {
    :unknown(:maybe_merged(namesake) | :merged(namesake, _)) => namesake
    :unknown(:several(files) | :contested(files)) if are_open_variants(files, present, case) =>
      files[0]
    else => none
  }
}

// True if the nodes are one, or their paths only differ in a case that's ignored.
pub spec fn are_variants(a: Size, b: Size, present: Tree, case: Case) -> Bool {
  a == b or (case is :ignored and variants.key_of(present, a) == variants.key_of(present, b))
}

pub spec fn are_open_variants(nodes: [Size], present: Tree, case: Case) -> Bool {
  nodes.size > 0 and every node in nodes {
    is_open(present, node) and are_variants(node, nodes[0], present, case)
  }
}

// True if the file is in this folder or a variant of it, and the entry may stand for its name.
pub spec fn is_near(file: Int, folder: Size, entry: Entry, present: Tree, case: Case) -> Bool {
  any other: Size {
    lookup.is_candidate(present.nodes, file, other, entry, case)
      and are_variants(other, folder, present, case)
  }
}

// `above` is the finding of the listed folder that the entry is in, if it's in one.
pub spec fn is_justified(
  finding: Finding,
  entry: Entry,
  above: Finding?,
  present: Tree,
  assumed: Assumptions,
) -> Bool {
  (anchor_of(entry.place, above, present, assumed.case) is some(at)
      and is_justified_in(at, finding, entry, present, assumed))
    or match entry.place {
      :top => false
      :unknown => finding == Finding { verdict: :unknown(:lost_heading) }
      :inside(_) => above is some(folder)
        and folder_of(entry.place, above, present) is none
        and finding.file is none
        and shares_fate(finding.verdict, folder, present)
    }
}

// True if this node was seen to be neither a folder nor a link.
spec fn is_replaced(present: Tree, at: Int) -> Bool {
  present.nodes.get(at)?.facts?.kind is some(kind) and kind is not :folder | :link
}

// True if this node is a folder whose names were all read.
pub spec fn is_open(present: Tree, at: Int) -> Bool {
  present.nodes.get(at) is some(node)
    and node.trouble is none
    and node.facts is some(facts)
    and facts.kind is :folder
}

// True if something kept this node from being examined or listed.
pub spec fn is_unreadable(present: Tree, at: Int) -> Bool {
  present.nodes.get(at) is some(node) and (node.facts is none or node.trouble is not none)
}

// The rule for an entry that was looked for in this present folder and its variants.
pub spec fn is_justified_in(
  folder: Size,
  finding: Finding,
  entry: Entry,
  present: Tree,
  assumed: Assumptions,
) -> Bool {
  if finding.file is some(file) {
    return is_near(file, folder, entry, present, assumed.case)
      and is_verdict_on(file, finding.verdict, entry, present, assumed)
  }

  match finding.verdict {
    :missing(:not_found) => true
    :unknown(:several(files) | :contested(files)) => files.size > 0
      and every file in files { is_near(file, folder, entry, present, assumed.case) }
    :unknown(:maybe_merged(namesake) | :merged(namesake, _)) => assumed.case is :ignored
      and is_open(present, namesake)
      and is_near(namesake, folder, entry, present, assumed.case)
    :unknown(:has_slash) => every reading in entry.readings { reading.name.has('/') }
    :unknown(:unreadable(node)) => is_unreadable(present, node)
    :unknown(:listed_twice(_)) => true
    :unknown(:cut_off) => entry.unfinished is not none
    else => false
  }
}

// The rule for an entry that this file accounts for.
pub spec fn is_verdict_on(
  file: Int,
  verdict: Verdict,
  entry: Entry,
  present: Tree,
  assumed: Assumptions,
) -> Bool {
  opaque

  node = present.nodes.get(file) else return false
  facts = node.facts else return verdict is :unknown(:unreadable(named)) and named == file
  if verdict is :unknown(:block_size) {
    return any time: Fit {
      time is not :differs
        and details.are_differences(
          Differences { size_in_doubt: true, time },
          entry,
          node.name,
          facts,
          assumed,
        )
    }
  }

  found: Differences = match verdict {
    :consistent => Differences {}
    :changed(differences) => differences
    :unknown(:cut_off) if entry.unfinished is not none => Differences { target: true }
    :unknown(:time_zone) => Differences { time: :zone_in_doubt }
    :unknown(:year) => Differences { time: :year_in_doubt }
    else => return false
  }

  is_change =
    found.kind or found.target or found.size or found.time is :differs or found.permissions
  (verdict is :changed(_) | :unknown(:cut_off)) == is_change
    and details.are_differences(found, entry, node.name, facts, assumed)
}

// The rule for an entry whose folder has this finding, and couldn't be looked in. It's only missing
// if that folder is, or was seen to be neither a folder nor a link.
pub spec fn shares_fate(verdict: Verdict, folder: Finding, present: Tree) -> Bool {
  kind = if folder.file is some(at) { present.nodes.get(at)?.facts?.kind } else { none }
  match verdict {
    :missing(:folder_missing) => folder.verdict is :missing(_)
    :missing(:folder_replaced) => kind is some(other) and other is not :folder | :link
    :unknown(:unreadable(node)) => is_unreadable(present, node)
    :unknown(:behind_link) => kind is some(:link) or folder.verdict == verdict
    :unknown(:lost_heading) => folder.verdict == verdict
    :unknown(:folder_in_doubt) => folder.file is none and folder.verdict is :unknown(_)
    else => false
  }
}

// True if the findings are the first ones, apart from some that were missing, and still no two of
// them share a file.
pub spec fn are_revised(
  findings: [Finding],
  first: [Finding],
  listed: Listing,
  present: Tree,
  assumed: Assumptions,
) -> Bool {
  findings.size == first.size
    and findings.size == listed.entries.size
    and ledger.are_distinct(findings)
    and every at, finding in findings {
      finding == first[at]
        or (first[at].verdict is :missing(_)
          and is_justified_elsewhere(finding, listed.entries[at], present, assumed))
    }
}

// The rule for an entry that was missing from its listed place. It doesn't say where to find it.
pub spec fn is_justified_elsewhere(
  finding: Finding,
  entry: Entry,
  present: Tree,
  assumed: Assumptions,
) -> Bool {
  file = finding.file else return finding.verdict is :missing(_) | :unknown(_)
  :moved(found) =
    finding.verdict else return is_verdict_on(file, finding.verdict, entry, present, assumed)
  present.nodes.get(file) is some(node)
    and node.facts is some(facts)
    and details.are_differences(found, entry, node.name, facts, assumed)
}

// True if no file that accounts for an entry is one of the extras, or in one that stands for all
// that's inside it.
pub spec fn are_unaccounted(extras: [Extra], findings: [Finding], present: Tree) -> Bool {
  every extra in extras {
    every finding in findings {
      if finding.file is some(file) {
        file != extra.node and (extra.more_inside == 0 or not present.is_within(file, extra.node))
      }
    }
  }
}
