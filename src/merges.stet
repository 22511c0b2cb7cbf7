// A listed folder may have been merged into a present one that accounts for another. It's taken to
// be so while its contents are looked for, and is missing after all if none of them is found.
import ./ledger { Doubt, Finding }
import ./rules
import ./variants
import ./weighing { Evidence }

part proofs/merges

// Says what the entry may have been merged into, in one of these folders. `file_of` gives the
// node that accounts for any entry above it.
pub fn guess(
  evidence: Evidence,
  folders: [Size],
  entry: Size,
  file_of: fn(Size) -> Size?,
) -> Doubt? {
  claim match result {
    none => true
    some(:maybe_merged(node)) => rules.is_open(evidence.present, node)
    some(:unreadable(node)) => not rules.is_open(evidence.present, node)
    else => false
  }

  claim if result is some(:maybe_merged(node) | :unreadable(node)) {
    evidence.assumed.case is :ignored
      and (evidence.present.nodes.get(node) is some(found)
        and found.facts?.kind is none | some(:folder))
      and any folder in folders { evidence.is_candidate(node, folder, entry) }
  }

  if evidence.assumed.case is :matters or not evidence.has_contents(entry) { return none }
  var unread: Doubt? = none
  for folder in folders {
    for node in evidence.find(folder, entry, :loosely, _ => true) {
      if evidence.present.nodes[node].facts?.kind is not none | some(:folder) { continue }
      if not may_share(evidence, entry, node, file_of) { continue }
      if evidence.present.is_open(node) { return :maybe_merged(node) }
      unread = :unreadable(node)
    }
  }

  unread
}

// Returns true if it may be for the case of their names that another entry has this folder too. The
// way that letters outside ASCII were printed can hide their case, but ???? may be any other name.
fn may_share(evidence: Evidence, entry: Size, folder: Size, file_of: fn(Size) -> Size?) -> Bool {
  (wanted, node) = (evidence.listed.entries[entry], evidence.present.nodes[folder])
  may_hide_case = not node.name.bytes.is_ascii() and not wanted.names().has(node.name)
  variants.is_recased(wanted, node, file_of)
    or (may_hide_case and has_unchanged_file(evidence, entry, folder))
}

// Returns true if something that's listed below the entry, and isn't a folder, is unchanged there.
fn has_unchanged_file(evidence: Evidence, entry: Size, folder: Size) -> Bool {
  (evidence.contents.get(:inside(entry)) else return false).any(child => {
    evidence.likeliest(folder, child, :loosely, _ => true).any(file => {
      if evidence.listed.entries[child].is_folder() {
        return has_unchanged_file(evidence, child, file)
      }

      evidence.differences(child, file) is some(found) and not found.is_change()
    })
  })
}

// Turns each guess into a verdict. The entry is either missing or merged, into the folder where the
// first of its contents was found. If none could be placed, that's the one that was guessed.
pub fn confirm(edit findings: [Finding], evidence: Evidence) {
  proved require evidence.is_coherent() and evidence.are_sound(findings)
  claim evidence.are_sound(findings) and rules.has_no_guesses(findings)

  for entry in reverse 0..findings.size {
    // Each folder is settled with its contents, so the rules hold between one and the next.
    invariant evidence.are_sound(findings)
    invariant every done in entry..findings.size { not rules.is_guess(findings[done]) }

    :unknown(:maybe_merged(namesake)) = findings[entry].verdict else continue
    inside =
      evidence.contents.get(:inside(entry)) else panic("only a folder with contents is merged")
    if inside.all(child => findings[child].verdict is :missing(_)) {
      give_up(edit findings, evidence, entry, inside)
    } else {
      found = inside.filter_map(child => whereabouts(findings[child])).first()
      found_in = if found is some(node) { evidence.present.nodes[node].parent } else { namesake }
      spec before = findings
      findings[entry].verdict = :unknown(:merged(namesake, found_in))
      proof naming_keeps_rules(before, findings, evidence, entry)
    }
  }
}

fn give_up(edit findings: [Finding], evidence: Evidence, entry: Size, inside: [Size]) {
  proved require evidence.is_coherent() and evidence.are_sound(findings)
  proved require findings.get(entry)?.verdict is some(:unknown(:maybe_merged(_)))
  proved require evidence.contents.get(:inside(entry)) is some(all) and all == inside
  proved require every child in inside { findings.get(child)?.verdict is some(:missing(_)) }
  claim evidence.are_sound(findings)

  for at, child in inside {
    invariant every i, finding in findings {
      if inside[..at].has(i) {
        is_orphaned(finding, (old findings)[i])
      } else {
        finding == (old findings)[i]
      }
    }

    findings[child].verdict = :missing(:folder_missing)
  }

  findings[entry].verdict = :missing(:not_found)
  proof giving_up_keeps_rules(old findings, findings, evidence, entry)
}

// Returns a node that the entry with this finding is, may be, or was merged into.
fn whereabouts(finding: Finding) -> Size? {
  match finding.verdict {
    :unknown(:merged(_, found_in)) => found_in
    :unknown(:several(files) | :contested(files)) => files[0]
    else => finding.file
  }
}
