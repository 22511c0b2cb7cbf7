// Why confirming a merge, or giving it up, keeps the rules.
part of merges

spec fn is_orphaned(after: Finding, before: Finding) -> Bool {
  after.file == before.file and after.verdict is :missing(:folder_missing)
}

proof fn naming_keeps_rules(before: [Finding], after: [Finding], evidence: Evidence, entry: Size) {
  require evidence.are_sound(before) and before.size == after.size and entry < after.size
  require every at, finding in after { at == entry or finding == before[at] }
  require after[entry].file == before[entry].file
  require before[entry].verdict is :unknown(:maybe_merged(was))
    and after[entry].verdict is :unknown(:merged(now, _))
    and was == now
  claim evidence.are_sound(after)

  has_no_file(before, evidence, entry)
}

proof fn giving_up_keeps_rules(
  before: [Finding],
  after: [Finding],
  evidence: Evidence,
  entry: Size,
) {
  require evidence.are_sound(before) and before.size == after.size and entry < after.size
  require before[entry].verdict is :unknown(:maybe_merged(_))
  require after[entry].file == before[entry].file and after[entry].verdict is :missing(:not_found)
  require every at, finding in after {
    if evidence.listed.entries[at].place == :inside(entry) {
      before[at].verdict is :missing(_) and is_orphaned(finding, before[at])
    } else {
      at == entry or finding == before[at]
    }
  }

  claim evidence.are_sound(after)

  prove every at, finding in before {
    if finding.verdict is :missing(_) | :unknown(:maybe_merged(_)) { finding.file is none }
  } by {
    has_no_file(before, evidence, at)
  }
}

proof fn has_no_file(findings: [Finding], evidence: Evidence, at: Int) {
  require evidence.are_sound(findings) and 0 <= at < findings.size
  claim if findings[at].verdict is :missing(_) | :unknown(:maybe_merged(_)) {
    findings[at].file is none
  }
}
