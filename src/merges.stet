// A listed folder may have been merged into a present one that accounts for another. It's taken to
// be so while its contents are looked for, and is missing after all if none of them is found.
import ./ledger { Finding }
import ./variants
import ./weighing { Evidence }

// Returns what the entry may have been merged into, in one of these folders. `own` is the one that
// accounts for its listed folder.
pub fn candidate(evidence: Evidence, folders: [Size], own: Size?, entry: Size) -> Size? {
  if evidence.assumed.case is :matters or not evidence.has_contents(entry) { return none }
  nodes = evidence.present.nodes
  folders
    .flat_map(
      folder => evidence.find(
        folder,
        entry,
        :loosely,
        node => nodes[node].facts?.kind is none | some(:folder),
      )
    )
    .sorted_by(node => nodes[node].trouble is not none)
    .first_where(node => may_share(evidence, own, entry, node))
}

// Returns true if it may be for the case of their names that another entry has this folder too. The
// way that letters outside ASCII were printed can hide their case, but ???? may be any other name.
fn may_share(evidence: Evidence, own: Size?, entry: Size, folder: Size) -> Bool {
  (wanted, node) = (evidence.listed.entries[entry], evidence.present.nodes[folder])
  may_hide_case = not node.name.bytes.is_ascii() and not wanted.names().has(node.name)
  variants.is_recased(wanted, node, own) or (may_hide_case and has_witness(evidence, entry, folder))
}

// Returns true if something that's listed below the entry, and isn't a folder, is unchanged there.
fn has_witness(evidence: Evidence, entry: Size, folder: Size) -> Bool {
  (evidence.contents.get(:inside(entry)) else return false).any(child => {
    evidence.likeliest(folder, child, :loosely, _ => true).any(file => {
      if evidence.listed.entries[child].is_folder() { return has_witness(evidence, child, file) }
      evidence.differences(child, file) is some(found) and not found.is_change()
    })
  })
}

// Names the folder where something of each merged entry's was found, or else calls it missing.
pub fn confirm(edit findings: [Finding], evidence: Evidence) {
  for entry in reverse 0..findings.size {
    if findings[entry].verdict is not :unknown(:merged(_)) { continue }
    inside =
      evidence.contents.get(:inside(entry)) else panic("only a folder with contents is merged")
    if inside.all(child => findings[child].verdict is :missing(_)) {
      findings[entry].verdict = :missing(:not_found)
      for child in inside { findings[child].verdict = :missing(:folder_missing) }
    } else if inside.filter_map(child => whereabouts(findings[child])).first() is some(node) {
      findings[entry].verdict = :unknown(:merged(evidence.present.nodes[node].parent))
    }
  }
}

// Returns a node that the entry with this finding is, may be, or was merged into.
fn whereabouts(finding: Finding) -> Size? {
  match finding.verdict {
    :unknown(:merged(node)) => node
    :unknown(:several(files) | :contested(files)) => files[0]
    else => finding.file
  }
}
