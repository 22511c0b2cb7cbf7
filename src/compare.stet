// Gives every entry a verdict, one level of folders at a time. Exact spellings get their files
// first, and then the loose ones. Among either, the best fits go first.
import ./details { Assumptions, Differences }
import ./ledger { Doubt, Finding, Ledger, Verdict }
import ./listing { Listing, Place }
import ./lookup { Index, Manner }
import ./matching
import ./merges
import ./rules
import ./tree { Tree }
import ./unfinished { RowStart }
import ./variants { Variants }
import ./weighing { Choice, Evidence, Extent, Priority }

part proofs/compare

type Tally {
  ledger: Ledger,
  reserved: Set<Size> = Set(),   // nodes that belong to some entry, though nobody knows which
  uncertain: Set<Size> = Set(),  // nodes that an entry took when another would have done as well
}
  claim every node in @reserved { is_spoken_for(@ledger.findings, node) }

// Returns a finding for each entry.
pub fn compare(
  listed: Listing,
  present: Tree,
  index: Index,
  variants: Variants,
  assumed: Assumptions,
) -> List<Finding> {
  proved require index.nodes == present.nodes and index.case == assumed.case
  proved require variants.are_for(present, assumed.case)
  claim rules.are_justified(result, listed, present, assumed)
  claim rules.overlook_nothing(result, listed, present, assumed)
  claim rules.has_no_guesses(result)

  evidence = Evidence {
    listed,
    present,
    index,
    assumed,
    contents: listed.contents(),
    blind_spots: present.blind_spots(),
    variants,
  }

  var tally = Tally { ledger: Ledger.new(listed.entries.size, present.nodes.size) }

  // A folder's own entry comes before those inside it, so it has been judged by its turn.
  for level in listed.levels(evidence.contents.keys()) {
    invariant tally.is_for(evidence) and tally.follows_rules(evidence)

    tally.judge_level(evidence, level)
  }

  var findings = tally.ledger.finish()
  if tally.cut_off_entry(evidence) is some(entry) { doubt_cut_off(edit findings, evidence, entry) }
  merges.confirm(edit findings, evidence)
  findings
}

// Returns the last entry, if its row has no line break and may be the start of a longer one.
fn Tally.cut_off_entry(self, evidence: Evidence) -> Size? {
  claim if result is some(at) { evidence.listed.entries.get(at)?.unfinished is not none }

  last = try evidence.listed.entries.last()
  at = evidence.listed.entries.size - 1
  start = RowStart.new(try last.unfinished, evidence.assumed.case)
  folders = @locate(evidence, last.place).folders(evidence)
  if folders.is_empty() { return none }
  if last.is_folder() and start.fits_name("..") { return at }
  for file, node in evidence.present.nodes {
    if file == tree.top or not folders.has(node.parent) { continue }
    is_another_entrys =
      @ledger.owners[file] is some(owner) and owner != at and not @uncertain.has(file)
    if not is_another_entrys and start.fits(node) { return at }
  }

  none
}

// Takes back a verdict that the rest of the entry's row could have changed.
fn doubt_cut_off(edit findings: [Finding], evidence: Evidence, entry: Size) {
  proved require evidence.listed.entries.get(entry)?.unfinished is not none
  proved require evidence.are_sound(findings)
  claim evidence.are_sound(findings)

  if evidence.listed.entries.any(other => other.place == :inside(entry)) {
    panic("nothing is listed after the last line")
  }

  verdict = findings[entry].verdict
  if verdict is :missing(:not_found) or verdict == :changed(Differences { target: true }) {
    findings[entry].verdict = :unknown(:cut_off)
  }
}

// The contents of a listed folder are `near` a node if they can only be in its variants.
type Location = in_folder(Size) | near(Size) | nowhere(Verdict)

// Returns all the folders to look in.
fn Location.folders(self, evidence: Evidence) -> List<Size> {
  claim if evidence.is_coherent() and self is :in_folder(node) | :near(node) {
    evidence.are_variants(result, node)
  }

  claim if self is :nowhere(_) { result.size == 0 }

  (:in_folder(node) | :near(node)) = self else return []
  evidence.variants.of(evidence.present, node)
}

fn Location.unread_variant(self, evidence: Evidence) -> Size? {
  (:in_folder(node) | :near(node)) = self else return none
  evidence.variants.unread(evidence.present, node)
}

fn Tally.locate(self, evidence: Evidence, place: Place) -> Location {
  claim if evidence.is_coherent() and @follows_rules(evidence) {
    is_location(result, @ledger.findings, evidence, place)
  }

  match place {
    :top => :in_folder(tree.top)
    :unknown => :nowhere(:unknown(:lost_heading))
    :inside(entry) => {
      folder = @ledger.findings[entry] else panic("a folder is judged first")
      location = locate_inside(folder, evidence.present)
      if location is :in_folder(_) { return location }
      wanted = evidence.listed.entries[entry]
      node = evidence.variants.stand_in(
        evidence.present,
        wanted,
        folder,
        above => @ledger.file_of(above),
      ) else return location
      :near(node)
    }
  }
}

// Returns where to look for the contents of a listed folder that has this finding, variants apart.
fn locate_inside(folder: Finding, present: Tree) -> Location {
  at = folder.file else return :nowhere(match folder.verdict {
    :missing(_) => :missing(:folder_missing)
    :unknown(:unreadable(_) | :behind_link | :lost_heading) => folder.verdict
    else => :unknown(:folder_in_doubt)
  })

  node = present.nodes[at]
  match node.facts?.kind {
    some(:folder) if node.trouble is none => :in_folder(at)
    none | some(:folder) => :nowhere(:unknown(:unreadable(at)))
    some(:link) => :nowhere(:unknown(:behind_link))
    some(_) => :nowhere(:missing(:folder_replaced))
  }
}

// Every entry gets to look in its own folder before any looks in a variant.
fn Tally.judge_level(edit self, evidence: Evidence, places: [Place]) {
  proved require @is_for(evidence) and @follows_rules(evidence)
  claim @is_for(evidence) and @follows_rules(evidence)

  for at, place in places {
    invariant every done in places[..at] { is_searched(@ledger.findings, evidence, done) }

    spec before = @ledger.findings
    if @locate(evidence, place) is :in_folder(folder) {
      @search(evidence, [folder], evidence.contents[place])
    }

    proof stays_searched(before, @ledger.findings, evidence)
  }

  spec searched = @ledger.findings
  if evidence.assumed.case is :ignored {
    for folders, entries in @strays(evidence, places) {
      invariant only_adds(searched, @ledger.findings)

      @search(evidence, folders, entries)
    }
  }

  for place in places {
    proof stays_searched(searched, @ledger.findings, evidence)
    @judge_rest(evidence, place)
  }
}

fn Tally.search(edit self, evidence: Evidence, folders: [Size], entries: [Size]) {
  proved require @is_for(evidence) and @follows_rules(evidence)
  proved require may_search(@ledger.findings, evidence, folders, entries)
  claim @is_for(evidence) and @follows_rules(evidence)
  claim only_adds(old @ledger.findings, @ledger.findings)
  claim every entry in entries { is_dealt_with(@ledger.findings, evidence, folders[0], entry) }

  spec start = @ledger.findings
  @assign(evidence, folders, @unjudged(entries), :exactly)
  spec between = @ledger.findings
  @assign(evidence, folders, @unjudged(entries), :loosely)
  prove only_judges(start, @ledger.findings, evidence, entries, folders[0])
  proof judging_keeps_rules(start, @ledger.findings, evidence, entries, folders[0])
  proof stays_dealt_with(between, @ledger.findings, evidence, folders[0])
}

// Returns the entries that would be missing, by the variants that they may be in.
fn Tally.strays(self, evidence: Evidence, places: [Place]) -> Map<List<Size>, List<Size>> {
  proved require @is_for(evidence) and @follows_rules(evidence)
  claim every folders, entries in result {
    may_search(@ledger.findings, evidence, folders, entries)
  }

  var strays = Map<List<Size>, List<Size>>()
  for place in places {
    invariant every folders, entries in strays {
      may_search(@ledger.findings, evidence, folders, entries)
    }

    rest = @unjudged(evidence.contents[place])
    if rest.is_empty() { continue }
    location = @locate(evidence, place)
    folders = location.folders(evidence)
    if folders.is_empty() or (location is :in_folder(_) and folders.size == 1) { continue }
    strays.get_or_insert(folders, [])
      .append(rest.filter(entry => @doubt_about_name(evidence, folders, entry) is none))
  }

  strays
}

// Judges the entries in this place that no file was found for.
fn Tally.judge_rest(edit self, evidence: Evidence, place: Place) {
  proved require @is_for(evidence) and @follows_rules(evidence)
  proved require is_searched(@ledger.findings, evidence, place)
  claim @is_for(evidence) and @follows_rules(evidence)
  claim only_adds(old @ledger.findings, @ledger.findings)

  rest = @unjudged(evidence.contents[place])
  if rest.is_empty() { return }
  scope = @scope_of(evidence, place)
  for entry in rest {
    invariant @is_for(evidence) and @follows_rules(evidence)
    invariant only_adds(old @ledger.findings, @ledger.findings)
    invariant if scope.location is :in_folder(folder) {
      every other in rest { is_outbid(@ledger.findings, evidence, folder, other) }
    }

    @ledger.record(entry, Finding { verdict: @verdict_without_file(evidence, scope, entry) })
  }
}

// Where the entries of one place were looked for. `unread` is a node that couldn't be read, if they
// may really be there.
data Scope { location: Location, folders: List<Size>, unread: Size? }

fn Tally.scope_of(self, evidence: Evidence, place: Place) -> Scope {
  location = @locate(evidence, place)
  unread = @unread_rival(evidence, place) else location.unread_variant(evidence)
  Scope { folders: location.folders(evidence), location, unread }
}

// The first reason for doubt is the one that's given, and an entry is only missing if there's none.
fn Tally.verdict_without_file(self, evidence: Evidence, scope: Scope, entry: Size) -> Verdict {
  unreadable = scope.unread.map(node => Doubt.unreadable(node))
  if scope.location is :nowhere(shared) {
    return if shared is :missing(_) and unreadable is some(doubt) {
      :unknown(doubt)
    } else {
      shared
    }
  }

  doubt = @doubt_about_name(evidence, scope.folders, entry)
    else unreadable
    else merges.guess(evidence, scope.folders, entry, above => @ledger.file_of(above))
  if doubt is some(reason) { :unknown(reason) } else { :missing(:not_found) }
}

// Returns a reason why no file of its own could be expected for this entry.
fn Tally.doubt_about_name(self, evidence: Evidence, folders: [Size], entry: Size) -> Doubt? {
  claim result is none | some(:has_slash | :listed_twice(_))
  claim if result is some(:has_slash) {
    every reading in evidence.listed.entries[entry].readings { reading.name.has('/') }
  }

  wanted = evidence.listed.entries[entry]
  if wanted.readings.all(reading => reading.name.has('/')) { return :has_slash }

  repeats = folders.flat_map(folder => evidence.find(folder, entry, :loosely, node => {
    @ledger.owners[node] is some(owner) and evidence.listed.may_repeat(entry, owner)
  }))

  owner = @ledger.owners[try repeats.first()] else panic("it was found by its owner")
  :listed_twice(evidence.listed.entries[owner].line)
}

// Returns a node that couldn't be read, if this place or one above it may really be where that is.
fn Tally.unread_rival(self, evidence: Evidence, place: Place) -> Size? {
  claim if evidence.is_coherent() and result is some(node) {
    rules.is_unreadable(evidence.present, node)
  }

  if evidence.blind_spots.is_empty() { return none }
  var above = place
  while above is :inside(entry) {
    if @ledger.findings[entry]?.file is some(taken)
        and evidence.unread_rival(entry, taken) is some(node) {
      return node
    }

    above = evidence.listed.entries[entry].place
  }

  none
}

fn Tally.unjudged(self, entries: [Size]) -> List<Size> {
  entries.filter(entry => @ledger.findings[entry] is none)
}

fn Tally.is_free(self, node: Size) -> Bool {
  @ledger.owners[node] is none and not @reserved.has(node)
}

// Judges each of these entries that has a free file to fit it.
fn Tally.assign(edit self, evidence: Evidence, folders: [Size], entries: [Size], manner: Manner) {
  proved require @is_for(evidence)
    and folders.size > 0
    and evidence.are_variants(folders, folders[0])
  claim @is_for(evidence)
  claim only_judges(old @ledger.findings, @ledger.findings, evidence, entries, folders[0])
  claim if lookup.is_thorough(manner, evidence.assumed.case) {
    every entry in entries { is_dealt_with(@ledger.findings, evidence, folders[0], entry) }
  }

  var waiting = Map<Priority, List<Choice>>(), choosing = copy entries, extent = weighing.first_look
  loop {
    invariant only_judges(old @ledger.findings, @ledger.findings, evidence, entries, folders[0])
    invariant every entry in choosing { entries.has(entry) }
    invariant every _, choices in waiting { are_choices(choices, evidence, entries, folders[0]) }
    invariant if lookup.is_thorough(manner, evidence.assumed.case) {
      every entry in entries {
        is_dealt_with(@ledger.findings, evidence, folders[0], entry)
          or is_waiting(waiting, entry)
          or choosing.has(entry)
      }
    }

    @choose(evidence, folders, choosing, manner, extent, edit waiting)
    extent = :whole  // Whoever chooses again has lost once.
    best = waiting.keys().max() else return
    spec all_waiting = waiting
    round = waiting.swap_remove(best) else panic("it's a key")
    prove every entry in entries {
      if is_waiting(all_waiting, entry) { is_waiting(waiting, entry) or has_entry(round, entry) }
    }

    spec before = @ledger.findings
    choosing = @judge_round(evidence, round)
    proof settling_judges(before, @ledger.findings, evidence, round, entries, folders[0])
    proof stays_dealt_with(before, @ledger.findings, evidence, folders[0])
  }
}

// Has each of these entries wait for its best files, under their priority, unless it has none.
fn Tally.choose(
  self,
  evidence: Evidence,
  folders: [Size],
  choosing: [Size],
  manner: Manner,
  extent: Extent,
  edit waiting: Map<Priority, List<Choice>>,
) {
  proved require @is_for(evidence)
    and folders.size > 0
    and evidence.are_variants(folders, folders[0])
  claim only_adds_choices(old waiting, waiting, evidence, choosing, folders[0])
  claim if lookup.is_thorough(manner, evidence.assumed.case) {
    every entry in choosing {
      is_waiting(waiting, entry) or is_outbid(@ledger.findings, evidence, folders[0], entry)
    }
  }

  choices = evidence.best_choices(
    folders,
    choosing,
    manner,
    extent,
    node => @is_free(node) or @uncertain.has(node),
  )
  for at, slot in choices {
    invariant only_adds_choices(old waiting, waiting, evidence, choosing, folders[0])
    invariant if lookup.is_thorough(manner, evidence.assumed.case) {
      every other in choosing[..at] {
        is_waiting(waiting, other) or is_outbid(@ledger.findings, evidence, folders[0], other)
      }
    }

    choice = slot else continue
    waiting.get_or_insert(choice.priority(), []).push(choice)
  }
}

// Judges entries whose choices have the same priority, and returns those whose favorites went to
// better fits, which have to choose again.
fn Tally.judge_round(edit self, evidence: Evidence, choices: [Choice]) -> List<Size> {
  claim @ledger.owners.size == (old @ledger.owners).size
  claim only_settles(old @ledger.findings, @ledger.findings, evidence, choices)
  claim every choice in choices {
    is_judged(@ledger.findings, choice.entry) or result.has(choice.entry)
  }

  claim every entry in result { has_entry(choices, entry) }

  var round = List<Choice>(), outbid = List<Size>()
  for at, choice in choices {
    invariant only_settles(old @ledger.findings, @ledger.findings, evidence, choices)
    invariant every done in choices[..at] {
      is_judged(@ledger.findings, done.entry)
        or outbid.has(done.entry)
        or has_entry(round, done.entry)
    }

    invariant every narrowed in round {
      any wide in choices { is_part_of(narrowed, wide) }
    }

    // If a favorite was taken by chance, it may really be this entry's, so the next best won't do.
    if choice.files.any(node => @uncertain.has(node)) {
      @ledger.record(choice.entry, Finding { verdict: :unknown(:contested(choice.files)) })
      continue
    }

    files = choice.files.filter(node => @is_free(node))
    if files.is_empty() {
      outbid.push(choice.entry)
    } else {
      round.push(Choice { ..choice, files })
    }
  }

  @settle(evidence, round)
  outbid
}

// Judges entries whose files all fit equally well.
fn Tally.settle(edit self, evidence: Evidence, round: [Choice]) {
  proved require every choice in round { choice.files.size > 0 }
  proved require are_unowned(round, @ledger.owners)
  claim @ledger.owners.size == (old @ledger.owners).size
  claim only_settles(old @ledger.findings, @ledger.findings, evidence, round)
  claim every choice in round { is_judged(@ledger.findings, choice.entry) }

  shares = matching.share(round.map(choice => choice.files))
  for at, choice in round {
    invariant only_settles(old @ledger.findings, @ledger.findings, evidence, round)
    invariant every i in 0..at {
      shares[i] is :contested or is_judged(@ledger.findings, round[i].entry)
    }

    invariant every i in at..round.size {
      if shares[i] is :file(file) { @ledger.owners.get(file) is some(none) }
    }

    :file(file) = shares[at] else continue
    finding = judge_choice(evidence, choice, file)
    prove is_outcome(finding, evidence, choice)
    if finding.file is none { _ = @reserved.add(file) }
    @ledger.record(choice.entry, finding)
  }

  for at, choice in round {
    invariant only_settles(old @ledger.findings, @ledger.findings, evidence, round)
    invariant every i in 0..round.size {
      (at <= i and shares[i] is :contested) or is_judged(@ledger.findings, round[i].entry)
    }

    if shares[at] is :contested {
      @reserved.extend(choice.files)
      @ledger.record(choice.entry, Finding { verdict: :unknown(:contested(choice.files)) })
    }
  }

  if not round.any(choice => choice.files.any(node => @is_free(node))) { return }
  for at, choice in round {
    if shares[at] is :file(file) and choice.files.size > 1 { _ = @uncertain.add(file) }
  }
}

// An entry that fits several files is only judged if it's consistent with whichever is its own.
fn judge_choice(evidence: Evidence, choice: Choice, file: Size) -> Finding {
  claim if choice.files.has(file) { is_outcome(result, evidence, choice) }
  claim result.file is none or result.file == file

  verdict = if evidence.differences(choice.entry, file) is some(found) {
    ledger.verdict_for(found)
  } else {
    :unknown(:unreadable(file))
  }

  if choice.files.size == 1
      or (verdict is :consistent and not evidence.has_contents(choice.entry)) {
    Finding { verdict, file }
  } else {
    Finding { verdict: :unknown(:several(choice.files)) }
  }
}
