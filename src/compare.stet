// Gives every entry a verdict, one folder at a time. Exact spellings get their files first, and
// then the loose ones. Among either, the best fits go first.
import ./details { Assumptions, Differences }
import ./ledger { Finding, Ledger, Verdict }
import ./listing { Listing, Place }
import ./lookup { Index, Manner }
import ./matching
import ./rules
import ./spelling
import ./tree { Tree }
import ./weighing { Choice, Evidence }

part proofs/compare

type Tally {
  ledger: Ledger,
  reserved: Set<Size> = Set(),   // nodes that belong to some entry, though nobody knows which
  uncertain: Set<Size> = Set(),  // nodes that an entry took when another would have done as well
}

// Returns a finding for each entry.
pub fn compare(
  listed: Listing,
  present: Tree,
  index: Index,
  assumed: Assumptions,
) -> List<Finding> {
  proved require index.nodes == present.nodes
  claim rules.are_justified(result, listed, present, assumed)

  evidence = Evidence {
    listed,
    present,
    index,
    assumed,
    contents: listed.contents(),
    blind_spots: present.blind_spots(),
  }

  var tally = Tally { ledger: Ledger.new(listed.entries.size, present.nodes.size) }

  // A folder's own entry comes before those inside it, so it has been judged by its turn.
  for place, entries in evidence.contents {
    invariant are_justified_so_far(evidence, tally.ledger.findings)

    tally.judge_place(evidence, place, entries)
  }

  tally.ledger.finish()
}

type Location = in_folder(Size) | nowhere(Verdict)

fn Tally.locate(self, evidence: Evidence, place: Place) -> Location {
  match place {
    :top => :in_folder(tree.top)
    :unknown => :nowhere(:unknown(:lost_heading))
    :inside(entry) => {
      locate_inside(
        @ledger.findings[entry] else panic("a folder is judged first"),
        evidence.present,
      )
    }
  }
}

// Returns where to look for the contents of a listed folder that has this finding.
fn locate_inside(folder: Finding, present: Tree) -> Location {
  at = folder.file else return :nowhere(match folder.verdict {
    :missing(_) => :missing(:folder_missing)
    :unknown(:unreadable(_) | :behind_link | :lost_heading) => folder.verdict
    else => :unknown(:folder_in_doubt)
  })

  node = present.nodes[at]
  match node.facts?.kind {
    some(:folder) if node.trouble is none => :in_folder(at)
    none | some(:folder) => :nowhere(:unknown(:unreadable(at)))
    some(:link) => :nowhere(:unknown(:behind_link))
    some(_) => :nowhere(:missing(:folder_replaced))
  }
}

fn Tally.judge_place(edit self, evidence: Evidence, place: Place, entries: [Size]) {
  proved require evidence.is_coherent() and are_justified_so_far(evidence, @ledger.findings)
  proved require every at in entries { evidence.listed.entries.get(at)?.place == place }
  claim are_justified_so_far(evidence, @ledger.findings)

  location = @locate(evidence, place)
  spec above = finding_of(place, @ledger.findings)
  if location is :in_folder(folder) {
    for manner in Manner.all {
      invariant are_justified_so_far(evidence, @ledger.findings)
      invariant finding_of(place, @ledger.findings) == above

      @assign(evidence, folder, @unjudged(entries), manner)
    }
  }

  rival = @unread_rival(evidence, place)
  for entry in @unjudged(entries) {
    invariant are_justified_so_far(evidence, @ledger.findings)
    invariant finding_of(place, @ledger.findings) == above

    var verdict = match location {
      :in_folder(folder) => @verdict_without_file(evidence, folder, entry)
      :nowhere(shared) => shared
    }

    if verdict is :missing(_) and rival is some(node) { verdict = :unknown(:unreadable(node)) }
    @ledger.record(entry, Finding { verdict })
  }
}

// Returns a node that couldn't be read, if this place or one above it may really be where that is.
fn Tally.unread_rival(self, evidence: Evidence, place: Place) -> Size? {
  claim if evidence.is_coherent() and result is some(node) {
    rules.is_unreadable(evidence.present, node)
  }

  if evidence.blind_spots.is_empty() { return none }
  var above = place
  while above is :inside(entry) {
    if @ledger.findings[entry]?.file is some(taken)
        and evidence.unread_rival(entry, taken) is some(node) {
      return node
    }

    above = evidence.listed.entries[entry].place
  }

  none
}

fn Tally.unjudged(self, entries: [Size]) -> List<Size> {
  entries.filter(entry => @ledger.findings[entry] is none)
}

fn Tally.is_free(self, node: Size) -> Bool {
  @ledger.owners[node] is none and not @reserved.has(node)
}

// Judges each of these entries that has a free file to fit it.
fn Tally.assign(edit self, evidence: Evidence, folder: Size, entries: [Size], manner: Manner) {
  proved require evidence.is_coherent()
  claim only_judges(old @ledger.findings, @ledger.findings, evidence, entries, folder)

  var waiting = Map<Int, List<Choice>>(), choosing = copy entries
  loop {
    invariant only_judges(old @ledger.findings, @ledger.findings, evidence, entries, folder)
    invariant every entry in choosing { entries.has(entry) }
    invariant every _, choices in waiting { are_choices(choices, evidence, entries, folder) }

    for entry in choosing {
      invariant every _, choices in waiting { are_choices(choices, evidence, entries, folder) }

      choice = evidence.best_choice(
        folder,
        entry,
        manner,
        node => @is_free(node) or @uncertain.has(node),
      ) else continue
      waiting.get_or_insert(choice.score, []).push(choice)
    }

    best = waiting.keys().max() else return
    var round = waiting.swap_remove(best) else panic("it's a key")
    prove are_choices(round, evidence, entries, folder)

    // If a favorite was taken by chance, it may really be this entry's, so the next best won't do.
    for choice in round {
      invariant only_judges(old @ledger.findings, @ledger.findings, evidence, entries, folder)

      if choice.files.any(node => @uncertain.has(node)) {
        @ledger.record(choice.entry, Finding { verdict: :unknown(:contested(choice.files)) })
      }
    }

    round.retain(choice => @ledger.findings[choice.entry] is none)
    prove are_choices(round, evidence, entries, folder)
    for edit choice in round { choice.files.retain(node => @is_free(node)) }
    prove are_choices(round, evidence, entries, folder)

    // An entry whose favorites went to better fits chooses again.
    choosing = round.filter(choice => choice.files.is_empty()).map(choice => choice.entry)
    round.retain(choice => not choice.files.is_empty())
    prove are_choices(round, evidence, entries, folder)
    spec before = @ledger.findings
    @settle(evidence, round)
    proof settling_judges(before, @ledger.findings, evidence, round, entries, folder)
  }
}

// Judges entries whose files all fit equally well.
fn Tally.settle(edit self, evidence: Evidence, round: [Choice]) {
  claim only_settles(old @ledger.findings, @ledger.findings, evidence, round)

  shares = matching.share(round.map(choice => choice.files))
  for at, choice in round {
    invariant only_settles(old @ledger.findings, @ledger.findings, evidence, round)

    :file(file) = shares[at] else continue
    finding = judge_choice(evidence, choice, file)
    if finding.file is none { _ = @reserved.add(file) }
    @ledger.record(choice.entry, finding)
  }

  for at, choice in round {
    invariant only_settles(old @ledger.findings, @ledger.findings, evidence, round)

    if shares[at] is :contested {
      @reserved.extend(choice.files)
      @ledger.record(choice.entry, Finding { verdict: :unknown(:contested(choice.files)) })
    }
  }

  if not round.any(choice => choice.files.any(node => @is_free(node))) { return }
  for at, choice in round {
    if shares[at] is :file(file) and choice.files.size > 1 { _ = @uncertain.add(file) }
  }
}

// An entry that fits several files is only judged if it's consistent with whichever is its own.
fn judge_choice(evidence: Evidence, choice: Choice, file: Size) -> Finding {
  claim if choice.files.has(file) { is_outcome(result, evidence, choice) }

  verdict = if evidence.differences(choice.entry, file) is some(found) {
    ledger.verdict_for(found)
  } else {
    :unknown(:unreadable(file))
  }

  if choice.files.size == 1
      or (verdict is :consistent and not evidence.has_contents(choice.entry)) {
    Finding { verdict, file }
  } else {
    Finding { verdict: :unknown(:several(choice.files)) }
  }
}

fn Tally.verdict_without_file(self, evidence: Evidence, folder: Size, entry: Size) -> Verdict {
  claim result is :missing(:not_found) | :unknown(:has_slash | :listed_twice(_))
  claim if result is :unknown(:has_slash) {
    every reading in evidence.listed.entries[entry].readings { reading.name.has('/') }
  }

  wanted = evidence.listed.entries[entry]
  if wanted.readings.all(reading => reading.name.has('/')) { return :unknown(:has_slash) }

  // Rows with replacements can share a name and still be different files.
  if wanted.row is not none and spelling.has_replacement(wanted.name()) {
    return :missing(:not_found)
  }

  for node in evidence.find(folder, entry, :loosely, _ => true) {
    owner = evidence.listed.entries[@ledger.owners[node] else continue]
    if owner.name() == wanted.name() { return :unknown(:listed_twice(owner.line)) }
  }

  :missing(:not_found)
}
