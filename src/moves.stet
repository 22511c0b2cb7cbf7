// Looks for the missing entries among what's spare.
import ./dates { Stamp }
import ./fitting { Stock }
import ./revision { Revision }
import ./scoring { Scorer }
import ./sizes { Printed }
import ./spelling

// Each of these entries has as good a claim to each of these places. Entries that are alike share a
// bid, so that thousands of copies of one file aren't weighed in pairs.
pub data Bid { entries: List<Size>, places: List<Size> }

pub fn find(edit revision: Revision) {
  bids = file_bids(revision)
  find_folders(edit revision, Scorer.new(revision, bids))
  settle(
    edit revision,
    preferring_exact(revision, bids.filter_map(bid => bid.still_open(revision))),
  )
  for file, entries in hints(revision) {
    if entries is [only] { revision.hint(only, file) }
  }
}

// Returns the missing files of evidence, together if their rows say the same.
fn missing_evidence(revision: Revision) -> List<List<Size>> {
  var alike = Map<(List<Text>, Printed?, Stamp), List<Size>>()
  for at, entry in revision.listed.entries {
    if revision.is_missing(at) and fitting.is_evidence(entry) and entry.row is some(row) {
      alike.get_or_insert((entry.names(), row.size, row.date), []).push(at)
    }
  }

  alike.values()
}

fn is_spare_file(revision: Revision, node: Size) -> Bool {
  revision.spare.has(node) and revision.present.nodes[node].facts?.kind is some(:file)
}

// Returns the spare files, ready to be asked about these entries.
fn stock_for(revision: Revision, wanted: [List<Size>]) -> Stock {
  nodes = List.filled_by(revision.present.nodes.size, node => Size(node))
  dates = wanted.filter_map(alike => revision.listed.entries[alike[0]].row?.date)
  Stock.new(
    revision.present,
    revision.assumed,
    nodes.filter(node => is_spare_file(revision, node)),
    dates,
  )
}

// Returns the missing files of evidence that fit some spare file whose name they may stand for.
fn file_bids(revision: Revision) -> List<Bid> {
  wanted = missing_evidence(revision)
  stock = stock_for(revision, wanted)
  var by_places = Map<List<Size>, List<Size>>()
  for alike in wanted {
    places = stock.with_name(revision.listed.entries[alike[0]])
    if not places.is_empty() { by_places.get_or_insert(places, []).extend(alike) }
  }

  by_places.map((places, entries) => Bid { entries, places })
}

// Leaves out what has been settled since the bid was made.
fn Bid.still_open(self, revision: Revision) -> Bid? {
  entries = @entries.filter(entry => revision.is_missing(entry))
  places = @places.filter(place => revision.spare.has(place))
  if entries.is_empty() or places.is_empty() { none } else { Bid { entries, places } }
}

fn is_exact(names: [Text], present: Str) -> Bool {
  names.any(name => name == present) and not spelling.has_replacement(present)
}

fn fits_in_same_case(names: [Text], present: Str) -> Bool {
  names.any(name => spelling.may_stand_for(name, present, :matters))
}

// Drops each claim that needs case to be ignored, if its entry or its place has an exact one. The
// entries' names have to stand for all of their places.
fn preferring_exact(revision: Revision, take bids: List<Bid>) -> List<Bid> {
  if revision.assumed.case is :matters { return bids }
  nodes = revision.present.nodes
  var namesakes = List<(List<Text>, Bid, Bool)>(), spelled_exactly = Set<Size>()
  for bid in bids {
    for names, entries in bid.entries.group_by(entry => revision.listed.entries[entry].names()) {
      exact = bid.places.filter(place => is_exact(names, nodes[place].name))
      spelled_exactly.extend(exact)
      namesakes.push((names, Bid { entries, places: bid.places }, not exact.is_empty()))
    }
  }

  namesakes.filter_map(((names, bid, has_exact)) => {
    places = bid.places.filter(place => {
      not (has_exact or spelled_exactly.has(place)) or fits_in_same_case(names, nodes[place].name)
    })

    if places.is_empty() { none } else { Bid { ..bid, places } }
  })
}

// How good a folder's claim to a place is: its score, less its depth, and whether it has the name.
type Rank = (Int, Int, Bool)

// Settles the best claims first. A rank can only fall, so each folder waits at the highest that it
// may have, and is only scored when its turn comes. Most have been found inside another by then.
fn find_folders(edit revision: Revision, scorer: Scorer) {
  var waiting: Map<Rank, List<Size>> =
    scorer.seekers(revision).group_by(folder => (scorer.evidence_below[folder], 0, true))
  while waiting.keys().max() is some(best) {
    folders = waiting.swap_remove(best) else panic("it's a key")
    var round = List<Bid>()
    for key, entries in folder_bids(revision, scorer, folders) {
      (rank, places) = key
      if rank == best {
        round.push(Bid { entries, places })
      } else {
        waiting.get_or_insert(rank, []).extend(entries)
      }
    }

    // One that loses all of its places to exact names has to look again.
    entries = round.flat_map(bid => bid.entries)
    (_, _, has_name) = best
    settle(edit revision, if has_name { preferring_exact(revision, round) } else { round })
    outbid = entries.filter(entry => revision.is_missing(entry))
    if not outbid.is_empty() { waiting[best] = outbid }
  }
}

// Returns those that are still missing and have any place, by their rank and their best places.
fn folder_bids(
  revision: Revision,
  scorer: Scorer,
  folders: [Size],
) -> Map<(Rank, List<Size>), List<Size>> {
  var bids = Map<(Rank, List<Size>), List<Size>>()
  missing = folders.filter(folder => revision.is_missing(folder))
  for makeup, alike in missing.group_by(folder => scorer.makeup(revision, folder)) {
    best = scorer.best(revision, makeup) else continue
    var renamed = List<Size>()
    for _, namesakes in alike.group_by(folder => revision.listed.entries[folder].names()) {
      named = scorer.with_name(namesakes[0], best.places)
      if named.is_empty() {
        renamed.extend(namesakes)
      } else {
        bids.get_or_insert(((best.score, -best.depth, true), named.sorted()), []).extend(namesakes)
      }
    }

    if renamed.is_empty() { continue }
    bids.get_or_insert(((best.score, -best.depth, false), best.places.keys().sorted()), [])
      .extend(renamed)
  }

  bids
}

// Moves each entry that has one place to itself. The others are impossible to judge.
fn settle(edit revision: Revision, bids: [Bid]) {
  var claims = Map<Size, Int>(), turns = List<(Size, Size)>()
  for at, bid in bids {
    for place in bid.places { claims.get_or_insert(place, 0) += bid.entries.size }
    for entry in bid.entries { turns.push((entry, at)) }
  }

  are_contested = bids.map(bid => bid.places.any(place => claims[place] > 1))
  var ties = Map<Size, Frozen<List<Size>>>()

  // A folder goes before those listed in it, which it may settle too.
  for (entry, at) in turns.sorted() {
    if not revision.is_missing(entry) { continue }
    if bids[at].places is [only] and not are_contested[at] {
      revision.move(entry, only)
      continue
    }

    if not ties.has(at) {
      ties[at] = Frozen.of(revision.present.in_path_order(bids[at].places))
      revision.hold(bids[at].places)
    }

    revision.tie(entry, ties[at], are_contested[at])
  }
}

// Returns the entries that each spare file would be the hint for.
fn hints(revision: Revision) -> Map<Size, List<Size>> {
  wanted = missing_evidence(revision)
  stock = stock_for(revision, wanted)

  // These remember the answers, since many entries can have the same name, or size and date.
  var by_details = Map<(Printed?, Stamp?), Size?>(), by_names = Map<List<Text>, Size?>()
  var hinted = Map<Size, List<Size>>()
  for alike in wanted {
    entry = revision.listed.entries[alike[0]]
    fit = by_details.get_or_insert_by(
      (entry.row?.size, entry.row?.date),
      () => stock.only_fit(entry),
    )
    file = fit
      else by_names.get_or_insert_by(entry.names(), () => only_namesake(revision, entry.names()))
    hinted.get_or_insert(file else continue, []).extend(alike)
  }

  hinted
}

fn only_namesake(revision: Revision, names: [Text]) -> Size? {
  var files = two_namesakes(revision, names, _ => true)
  if files.size > 1
      and revision.assumed.case is :ignored
      and not two_namesakes(revision, names, name => is_exact(names, name)).is_empty() {
    files = two_namesakes(revision, names, name => fits_in_same_case(names, name))
  }

  if files is [only] { only } else { none }
}

// Returns up to two spare files that the names may stand for, and whose own are `wanted`.
fn two_namesakes(revision: Revision, names: [Text], wanted: fn(Str) -> Bool) -> List<Size> {
  revision.spare.names.find(
    :anywhere,
    names,
    node => is_spare_file(revision, node) and wanted(revision.present.nodes[node].name),
    enough: 2,
  )
}
