// What holds partway through a comparison.
part of compare

// True if the findings so far follow the rules.
spec fn are_justified_so_far(evidence: Evidence, findings: [Finding?]) -> Bool {
  findings.size == evidence.listed.entries.size and every at, entry in evidence.listed.entries {
    if findings[at] is some(finding) {
      rules.is_justified(
        finding,
        entry,
        finding_of(entry.place, findings),
        evidence.present,
        evidence.assumed,
      )
    }
  }
}

spec fn finding_of(place: Place, findings: [Finding?]) -> Finding? {
  if place is :inside(at) and at < findings.size { findings[at] } else { none }
}

// True if the only change is that some of these entries were judged, as fits their location.
spec fn only_judges(
  before: [Finding?],
  after: [Finding?],
  evidence: Evidence,
  entries: [Size],
  folder: Size,
) -> Bool {
  before.size == after.size and every at in 0..after.size {
    after[at] == before[at]
      or (before[at] is none
        and entries.has(at)
        and after[at] is some(finding)
        and not rules.is_given_up(finding)
        and evidence.listed.entries.get(at) is some(entry)
        and rules.is_justified_in(folder, finding, entry, evidence.present, evidence.assumed))
  }
}

spec fn are_choices(choices: [Choice], evidence: Evidence, entries: [Size], folder: Size) -> Bool {
  every choice in choices {
    entries.has(choice.entry) and evidence.is_choice_in(folder, choice)
  }
}

// True if the only change is that some of the round's entries were judged by their choices.
spec fn only_settles(
  before: [Finding?],
  after: [Finding?],
  evidence: Evidence,
  round: [Choice],
) -> Bool {
  before.size == after.size and every at in 0..after.size {
    after[at] == before[at]
      or (before[at] is none
        and after[at] is some(finding)
        and any choice in round { choice.entry == at and is_outcome(finding, evidence, choice) })
  }
}

// True if the finding is a verdict on one of the choice's files, or says that it could be any.
spec fn is_outcome(finding: Finding, evidence: Evidence, choice: Choice) -> Bool {
  opaque

  file = finding.file
    else return finding.verdict is :unknown(:several(files) | :contested(files))
      and are_among(files, choice)
  choice.files.has(file)
    and evidence.listed.entries.get(choice.entry) is some(entry)
    and rules.is_verdict_on(file, finding.verdict, entry, evidence.present, evidence.assumed)
}

proof fn settling_judges(
  before: [Finding?],
  after: [Finding?],
  evidence: Evidence,
  round: [Choice],
  entries: [Size],
  folder: Size,
) {
  require evidence.is_coherent() and are_choices(round, evidence, entries, folder)
  require only_settles(before, after, evidence, round)
  claim only_judges(before, after, evidence, entries, folder)
}

spec fn is_spoken_for(findings: [Finding?], file: Int) -> Bool {
  any slot in findings { slot is some(finding) and rules.speaks_for(finding, file) }
}

// True if every file that has exactly this entry's name is spoken for.
spec fn is_outbid(findings: [Finding?], evidence: Evidence, folder: Size, entry: Int) -> Bool {
  every file in 0..evidence.present.nodes.size {
    if evidence.is_named(file, folder, entry) { is_spoken_for(findings, file) }
  }
}

spec fn is_judged(findings: [Finding?], entry: Int) -> Bool {
  0 <= entry < findings.size and findings[entry] is not none
}

spec fn is_dealt_with(findings: [Finding?], evidence: Evidence, folder: Size, entry: Int) -> Bool {
  is_judged(findings, entry) or is_outbid(findings, evidence, folder, entry)
}

spec fn is_waiting(waiting: Map<Priority, List<Choice>>, entry: Int) -> Bool {
  any _, choices in waiting { has_entry(choices, entry) }
}

spec fn has_entry(choices: [Choice], entry: Int) -> Bool {
  any choice in choices { choice.entry == entry }
}

spec fn overlook_nothing_so_far(evidence: Evidence, findings: [Finding?]) -> Bool {
  every at, entry in evidence.listed.entries {
    if findings.get(at) is some(some(finding))
        and rules.is_given_up(finding)
        and rules.folder_of(entry.place, finding_of(entry.place, findings), evidence.present)
          is some(folder) {
      is_outbid(findings, evidence, folder, at)
    }
  }
}

spec fn are_among(files: [Size], choice: Choice) -> Bool {
  files.size > 0 and every file in files { choice.files.has(file) }
}

spec fn is_part_of(narrowed: Choice, wide: Choice) -> Bool {
  narrowed.entry == wide.entry and are_among(narrowed.files, wide)
}

spec fn Tally.is_for(self, evidence: Evidence) -> Bool {
  evidence.is_coherent() and @ledger.owners.size == evidence.present.nodes.size
}

spec fn Tally.follows_rules(self, evidence: Evidence) -> Bool {
  are_justified_so_far(evidence, @ledger.findings)
    and overlook_nothing_so_far(evidence, @ledger.findings)
}

// True if no finding was taken back.
spec fn only_adds(before: [Finding?], after: [Finding?]) -> Bool {
  before.size == after.size and every at, slot in before { slot is none or after[at] == slot }
}

spec fn anchor_of(findings: [Finding?], evidence: Evidence, place: Place) -> Size? {
  rules.anchor_of(place, finding_of(place, findings), evidence.present, evidence.assumed.case)
}

spec fn is_location(
  location: Location,
  findings: [Finding?],
  evidence: Evidence,
  place: Place,
) -> Bool {
  above = finding_of(place, findings)
  own = rules.folder_of(place, above, evidence.present)
  (place is not :inside(_) or above is not none) and match location {
    :in_folder(folder) => own == folder
    :near(node) => own is none and anchor_of(findings, evidence, place) == node
    :nowhere(verdict) => own is none
      and if above is some(folder) {
        rules.shares_fate(verdict, folder, evidence.present)
      } else {
        verdict == :unknown(:lost_heading)
      }
  }
}

// True if each of the entries may be looked for in this folder.
spec fn belong_near(
  findings: [Finding?],
  evidence: Evidence,
  folder: Size,
  entries: [Size],
) -> Bool {
  every at in entries {
    evidence.listed.entries.get(at) is some(entry)
      and anchor_of(findings, evidence, entry.place) is some(anchor)
      and rules.are_variants(folder, anchor, evidence.present, evidence.assumed.case)
  }
}

spec fn may_search(
  findings: [Finding?],
  evidence: Evidence,
  folders: [Size],
  entries: [Size],
) -> Bool {
  folders.size > 0
    and evidence.are_variants(folders, folders[0])
    and belong_near(findings, evidence, folders[0], entries)
}

// True if the place's entries have been looked for in its own folder, if it has one.
spec fn is_searched(findings: [Finding?], evidence: Evidence, place: Place) -> Bool {
  above = finding_of(place, findings)
  (place is not :inside(_) or above is not none)
    and if rules.folder_of(place, above, evidence.present) is some(folder)
        and evidence.contents.get(place) is some(entries) {
          every entry in entries { is_dealt_with(findings, evidence, folder, entry) }
        } else {
          true
        }
}

proof fn stays_searched(before: [Finding?], after: [Finding?], evidence: Evidence) {
  require only_adds(before, after)
  claim every place: Place {
    if is_searched(before, evidence, place) { is_searched(after, evidence, place) }
  }
}

// True if every choice is still waiting, and any new one is in the folder, for one of the entries.
spec fn only_adds_choices(
  before: Map<Priority, List<Choice>>,
  after: Map<Priority, List<Choice>>,
  evidence: Evidence,
  entries: [Size],
  folder: Size,
) -> Bool {
  (every entry: Size {
    if is_waiting(before, entry) { is_waiting(after, entry) }
  })
    and every priority, choices in after {
      every choice in choices {
        (before.get(priority) is some(earlier) and earlier.has(choice))
          or (entries.has(choice.entry) and evidence.is_choice_in(folder, choice))
      }
    }
}

proof fn stays_dealt_with(before: [Finding?], after: [Finding?], evidence: Evidence, folder: Size) {
  require only_adds(before, after)
  claim every entry: Size {
    if is_dealt_with(before, evidence, folder, entry) {
      is_dealt_with(after, evidence, folder, entry)
    }
  }
}

proof fn judging_keeps_rules(
  before: [Finding?],
  after: [Finding?],
  evidence: Evidence,
  entries: [Size],
  folder: Size,
) {
  require belong_near(before, evidence, folder, entries)
  require only_judges(before, after, evidence, entries, folder)
  require are_justified_so_far(evidence, before) and overlook_nothing_so_far(evidence, before)
  claim are_justified_so_far(evidence, after)
  claim overlook_nothing_so_far(evidence, after)
}

spec fn are_unowned(choices: [Choice], owners: [Size?]) -> Bool {
  every choice in choices {
    every file in choice.files { owners.get(file) is some(none) }
  }
}
