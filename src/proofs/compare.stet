// What holds partway through a comparison.
part of compare

// True if the findings so far follow the rules.
spec fn are_justified_so_far(evidence: Evidence, findings: [Finding?]) -> Bool {
  findings.size == evidence.listed.entries.size and every at, entry in evidence.listed.entries {
    if findings[at] is some(finding) {
      rules.is_justified(
        finding,
        entry,
        finding_of(entry.place, findings),
        evidence.present,
        evidence.assumed,
      )
    }
  }
}

spec fn finding_of(place: Place, findings: [Finding?]) -> Finding? {
  if place is :inside(at) and at < findings.size { findings[at] } else { none }
}

// True if the only change is that some of these entries were judged, as fits their location.
spec fn only_judges(
  before: [Finding?],
  after: [Finding?],
  evidence: Evidence,
  entries: [Size],
  folder: Int,
) -> Bool {
  before.size == after.size and every at in 0..after.size {
    after[at] == before[at]
      or (before[at] is none
        and entries.has(at)
        and after[at] is some(finding)
        and not rules.is_given_up(finding)
        and evidence.listed.entries.get(at) is some(entry)
        and rules.is_justified_in(folder, finding, entry, evidence.present, evidence.assumed))
  }
}

spec fn are_choices(choices: [Choice], evidence: Evidence, entries: [Size], folder: Int) -> Bool {
  every choice in choices {
    entries.has(choice.entry) and evidence.is_choice_in(folder, choice)
  }
}

// True if the only change is that some of the round's entries were judged by their choices.
spec fn only_settles(
  before: [Finding?],
  after: [Finding?],
  evidence: Evidence,
  round: [Choice],
) -> Bool {
  before.size == after.size and every at in 0..after.size {
    after[at] == before[at]
      or (before[at] is none
        and after[at] is some(finding)
        and any choice in round { choice.entry == at and is_outcome(finding, evidence, choice) })
  }
}

// True if the finding is a verdict on one of the choice's files, or says that it could be any.
spec fn is_outcome(finding: Finding, evidence: Evidence, choice: Choice) -> Bool {
  opaque

  file = finding.file
    else return finding.verdict is :unknown(:several(files) | :contested(files))
      and are_among(files, choice)
  choice.files.has(file)
    and evidence.listed.entries.get(choice.entry) is some(entry)
    and rules.is_verdict_on(file, finding.verdict, entry, evidence.present, evidence.assumed)
}

proof fn settling_judges(
  before: [Finding?],
  after: [Finding?],
  evidence: Evidence,
  round: [Choice],
  entries: [Size],
  folder: Int,
) {
  require evidence.is_coherent() and are_choices(round, evidence, entries, folder)
  require only_settles(before, after, evidence, round)
  claim only_judges(before, after, evidence, entries, folder)
}

spec fn is_spoken_for(findings: [Finding?], file: Int) -> Bool {
  any slot in findings { slot is some(finding) and rules.speaks_for(finding, file) }
}

// True if every file that has exactly this entry's name is spoken for.
spec fn is_outbid(findings: [Finding?], evidence: Evidence, folder: Int, entry: Int) -> Bool {
  every file in 0..evidence.present.nodes.size {
    if evidence.is_named(file, folder, entry) { is_spoken_for(findings, file) }
  }
}

spec fn is_judged(findings: [Finding?], entry: Int) -> Bool {
  0 <= entry < findings.size and findings[entry] is not none
}

spec fn is_dealt_with(findings: [Finding?], evidence: Evidence, folder: Int, entry: Int) -> Bool {
  is_judged(findings, entry) or is_outbid(findings, evidence, folder, entry)
}

spec fn is_waiting(waiting: Map<Int, List<Choice>>, entry: Int) -> Bool {
  any _, choices in waiting { has_entry(choices, entry) }
}

spec fn has_entry(choices: [Choice], entry: Int) -> Bool {
  any choice in choices { choice.entry == entry }
}

spec fn overlook_nothing_so_far(evidence: Evidence, findings: [Finding?]) -> Bool {
  every at, entry in evidence.listed.entries {
    if findings.get(at) is some(some(finding))
        and rules.is_given_up(finding)
        and rules.folder_of(entry.place, finding_of(entry.place, findings), evidence.present)
          is some(folder) {
      is_outbid(findings, evidence, folder, at)
    }
  }
}

spec fn are_among(files: [Size], choice: Choice) -> Bool {
  files.size > 0 and every file in files { choice.files.has(file) }
}

spec fn is_part_of(narrowed: Choice, wide: Choice) -> Bool {
  narrowed.entry == wide.entry and are_among(narrowed.files, wide)
}

spec fn Tally.is_for(self, evidence: Evidence) -> Bool {
  evidence.is_coherent() and @ledger.owners.size == evidence.present.nodes.size
}

spec fn Tally.follows_rules(self, evidence: Evidence) -> Bool {
  are_justified_so_far(evidence, @ledger.findings)
    and overlook_nothing_so_far(evidence, @ledger.findings)
}

spec fn are_in(entries: [Size], place: Place, evidence: Evidence) -> Bool {
  every at in entries { evidence.listed.entries.get(at)?.place == place }
}

// True if every choice is still waiting, and any new one is in the folder, for one of the entries.
spec fn only_adds_choices(
  before: Map<Int, List<Choice>>,
  after: Map<Int, List<Choice>>,
  evidence: Evidence,
  entries: [Size],
  folder: Int,
) -> Bool {
  (every entry: Size {
    if is_waiting(before, entry) { is_waiting(after, entry) }
  })
    and every score, choices in after {
      every choice in choices {
        (before.get(score) is some(earlier) and earlier.has(choice))
          or (entries.has(choice.entry) and evidence.is_choice_in(folder, choice))
      }
    }
}

proof fn stays_dealt_with(before: [Finding?], after: [Finding?], evidence: Evidence, folder: Int) {
  require before.size == after.size
  require every at, slot in before { slot is none or after[at] == slot }
  claim every entry: Size {
    if is_dealt_with(before, evidence, folder, entry) {
      is_dealt_with(after, evidence, folder, entry)
    }
  }
}

proof fn judging_keeps_rules(
  before: [Finding?],
  after: [Finding?],
  evidence: Evidence,
  place: Place,
  entries: [Size],
  folder: Int,
) {
  require are_in(entries, place, evidence)
  require rules.folder_of(place, finding_of(place, before), evidence.present) == folder
  require only_judges(before, after, evidence, entries, folder)
  require are_justified_so_far(evidence, before) and overlook_nothing_so_far(evidence, before)
  claim are_justified_so_far(evidence, after)
  claim overlook_nothing_so_far(evidence, after)
}

spec fn are_unowned(choices: [Choice], owners: [Size?]) -> Bool {
  every choice in choices {
    every file in choice.files { owners.get(file) is some(none) }
  }
}

spec fn are_sound(findings: [Finding], evidence: Evidence) -> Bool {
  rules.are_justified(findings, evidence.listed, evidence.present, evidence.assumed)
    and rules.overlook_nothing(findings, evidence.listed, evidence.present, evidence.assumed)
}
