// Looks for the missing entries among what's spare.
import ./dates { Stamp }
import ./fitting { Stock }
import ./revision { Revision }
import ./sizes { Printed }

// Each of these entries has as good a claim to each of these places. Entries that are alike share a
// bid, so that thousands of copies of one file aren't weighed in pairs.
pub data Bid { entries: List<Size>, places: List<Size> }

pub fn find(edit revision: Revision) {
  settle(edit revision, file_bids(revision))
  for file, entries in hints(revision) {
    if entries is [only] { revision.hint(only, file) }
  }
}

// Returns the missing files of evidence, together if their rows say the same.
fn missing_evidence(revision: Revision) -> List<List<Size>> {
  var alike = Map<(List<Text>, Printed?, Stamp), List<Size>>()
  for at, entry in revision.listed.entries {
    if revision.is_missing(at) and fitting.is_evidence(entry) and entry.row is some(row) {
      alike.get_or_insert((entry.names(), row.size, row.date), []).push(at)
    }
  }

  alike.values()
}

fn is_spare_file(revision: Revision, node: Size) -> Bool {
  revision.spare.has(node) and revision.present.nodes[node].facts?.kind is some(:file)
}

// Returns the spare files, ready to be asked about these entries.
fn stock_for(revision: Revision, wanted: [List<Size>]) -> Stock {
  nodes = List.filled_by(revision.present.nodes.size, node => Size(node))
  dates = wanted.filter_map(alike => revision.listed.entries[alike[0]].row?.date)
  Stock.new(
    revision.present,
    revision.assumed,
    nodes.filter(node => is_spare_file(revision, node)),
    dates,
  )
}

// Returns the missing files of evidence that fit some spare file whose name they may stand for.
fn file_bids(revision: Revision) -> List<Bid> {
  wanted = missing_evidence(revision)
  stock = stock_for(revision, wanted)
  var by_places = Map<List<Size>, List<Size>>()
  for alike in wanted {
    places = stock.with_name(revision.listed.entries[alike[0]])
    if not places.is_empty() { by_places.get_or_insert(places, []).extend(alike) }
  }

  by_places.map((places, entries) => Bid { entries, places })
}

// Moves each entry that has one place to itself. The others are impossible to judge.
fn settle(edit revision: Revision, bids: [Bid]) {
  var claims = Map<Size, Int>()
  for bid in bids {
    for place in bid.places { claims.get_or_insert(place, 0) += bid.entries.size }
  }

  for bid in bids {
    is_contested = bid.places.any(place => claims[place] > 1)
    if bid.places is [only] and not is_contested {
      revision.move(bid.entries[0], only)
      continue
    }

    places = Frozen.of(revision.present.in_path_order(bid.places))
    for entry in bid.entries { revision.tie(entry, places, is_contested) }
    revision.hold(bid.places)
  }
}

// Returns the entries that each spare file would be the hint for.
fn hints(revision: Revision) -> Map<Size, List<Size>> {
  wanted = missing_evidence(revision)
  stock = stock_for(revision, wanted)

  // These remember the answers, since many entries can have the same name, or size and date.
  var by_details = Map<(Printed?, Stamp?), Size?>(), by_names = Map<List<Text>, Size?>()
  var hinted = Map<Size, List<Size>>()
  for alike in wanted {
    entry = revision.listed.entries[alike[0]]
    fit = by_details.get_or_insert_by(
      (entry.row?.size, entry.row?.date),
      () => stock.only_fit(entry),
    )
    file = fit
      else by_names.get_or_insert_by(entry.names(), () => only_namesake(revision, entry.names()))
    hinted.get_or_insert(file else continue, []).extend(alike)
  }

  hinted
}

fn only_namesake(revision: Revision, names: [Text]) -> Size? {
  files = revision.spare.names.find(
    :anywhere,
    names,
    nodes => nodes.filter(node => is_spare_file(revision, node)),
  )
  if files is [only] { only } else { none }
}
