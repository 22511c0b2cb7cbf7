// What holds partway through a comparison.
part of compare

// True if the findings so far follow the rules.
spec fn are_justified_so_far(evidence: Evidence, findings: [Finding?]) -> Bool {
  findings.size == evidence.listed.entries.size and every at, entry in evidence.listed.entries {
    if findings[at] is some(finding) {
      rules.is_justified(
        finding,
        entry,
        finding_of(entry.place, findings),
        evidence.present,
        evidence.assumed,
      )
    }
  }
}

spec fn finding_of(place: Place, findings: [Finding?]) -> Finding? {
  if place is :inside(at) and at < findings.size { findings[at] } else { none }
}

// True if the only change is that some of these entries were judged, as fits their location.
spec fn only_judges(
  before: [Finding?],
  after: [Finding?],
  evidence: Evidence,
  entries: [Size],
  folder: Int,
) -> Bool {
  before.size == after.size and every at in 0..after.size {
    after[at] == before[at]
      or (before[at] is none
        and entries.has(at)
        and after[at] is some(finding)
        and evidence.listed.entries.get(at) is some(entry)
        and rules.is_justified_in(folder, finding, entry, evidence.present, evidence.assumed))
  }
}

spec fn are_choices(choices: [Choice], evidence: Evidence, entries: [Size], folder: Int) -> Bool {
  every choice in choices {
    entries.has(choice.entry) and evidence.is_choice_in(folder, choice)
  }
}

// True if the only change is that some of the round's entries were judged by their choices.
spec fn only_settles(
  before: [Finding?],
  after: [Finding?],
  evidence: Evidence,
  round: [Choice],
) -> Bool {
  before.size == after.size and every at in 0..after.size {
    after[at] == before[at]
      or (before[at] is none
        and after[at] is some(finding)
        and any choice in round { choice.entry == at and is_outcome(finding, evidence, choice) })
  }
}

// True if the finding is a verdict on one of the choice's files, or says that it could be any.
spec fn is_outcome(finding: Finding, evidence: Evidence, choice: Choice) -> Bool {
  file = finding.file
    else return finding.verdict is :unknown(:several(files) | :contested(files))
      and files == choice.files
  choice.files.has(file)
    and evidence.listed.entries.get(choice.entry) is some(entry)
    and rules.is_verdict_on(file, finding.verdict, entry, evidence.present, evidence.assumed)
}

proof fn settling_judges(
  before: [Finding?],
  after: [Finding?],
  evidence: Evidence,
  round: [Choice],
  entries: [Size],
  folder: Int,
) {
  require evidence.is_coherent() and are_choices(round, evidence, entries, folder)
  require every choice in round { choice.files.size > 0 }
  require only_settles(before, after, evidence, round)
  claim only_judges(before, after, evidence, entries, folder)
}
