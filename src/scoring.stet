// Finds the spare folders where a missing one scores best. Its score is how many of the missing
// files below it fit at the same relative path there.
import ./fitting
import ./moves { Bid }
import ./revision { Revision }

// An index into `Scorer.clues`.
type Clue = Size

// A missing file that fits somewhere, or a folder with such files below it. `weight` counts them.
data Part { clue: Clue, weight: Int = 1, inside: List<Part> = [] }

// Folders with the same makeup have the same score everywhere. `needed` is the least that will do.
pub data Makeup { parts: List<Part>, needed: Int }

// The shallowest of the folders with the highest score.
pub data Best { score: Int, depth: Int, places: Set<Size> }

pub type Scorer {
  // Each clue is the files that some entries fit, or the folders that a listed name may stand for.
  clues: List<Set<Size>> = [],
  by_folder: Map<(Clue, Size), List<Size>> = Map(),
  entry_clues: Map<Size, Clue> = Map(),
  pub readonly evidence_below: List<Int>,  // for each entry, missing or not
  depths: List<Int>,                       // for each node
}

pub fn Scorer.new(revision: Revision, file_bids: [Bid]) -> Scorer {
  var scorer = Scorer { evidence_below: count_evidence(revision), depths: depths(revision) }
  for bid in file_bids { scorer.add_clue(revision, bid.entries, bid.places) }
  for names, entries in scorer.seekers(revision)
      .group_by(at => revision.listed.entries[at].names()) {
    folders = revision.spare.names.find(:anywhere, names, node => {
      revision.present.nodes[node].facts?.kind is some(:folder)
    })

    scorer.add_clue(revision, entries, folders)
  }

  scorer
}

fn count_evidence(revision: Revision) -> List<Int> {
  var counts = List.filled(revision.listed.entries.size, 0)
  for at, entry in reverse revision.listed.entries {
    :inside(above) = entry.place else continue
    counts[above] += if fitting.is_evidence(entry) { 1 } else { counts[at] }
  }

  counts
}

fn depths(revision: Revision) -> List<Int> {
  var found: List<Int> = [0]
  for node in revision.present.nodes[1..] { found.push(found[node.parent] + 1) }
  found
}

fn Scorer.add_clue(edit self, revision: Revision, entries: [Size], nodes: [Size]) {
  if nodes.is_empty() { return }
  clue = @clues.size
  @clues.push(Set.of(nodes))
  for entry in entries { @entry_clues[entry] = clue }
  for node in nodes {
    @by_folder.get_or_insert((clue, revision.present.nodes[node].parent), []).push(node)
  }
}

// Returns the missing folders that have any evidence below them.
pub fn Scorer.seekers(self, revision: Revision) -> List<Size> {
  List
    .filled_by(@evidence_below.size, entry => Size(entry))
    .filter(entry => @evidence_below[entry] > 0 and revision.is_missing(entry))
}

// Returns those of the places that have this folder's listed name.
pub fn Scorer.with_name(self, folder: Size, places: Set<Size>) -> List<Size> {
  @clues[@entry_clues.get(folder) else return []].intersection(places).keys()
}

pub fn Scorer.makeup(self, revision: Revision, folder: Size) -> Makeup {
  Makeup { parts: @parts(revision, folder), needed: @evidence_below[folder] / 2 + 1 }
}

fn Scorer.parts(self, revision: Revision, folder: Size) -> List<Part> {
  revision.missing_in(folder).filter_map(entry => {
    clue = try @entry_clues.get(entry)
    if not revision.listed.entries[entry].is_folder() { return Part { clue } }
    inside = @parts(revision, entry)
    if inside.is_empty() { none } else { Part { clue, weight: weight_of(inside), inside } }
  })
}

fn weight_of(parts: [Part]) -> Int { parts.sum(part => part.weight) }

// A folder can only score `weight` of its points if one of the clue's nodes is this far below it.
data Lead { clue: Clue, distance: Int, weight: Int }

// Follows the rarest leads first, until those that are left couldn't add up to the best score.
pub fn Scorer.best(self, revision: Revision, makeup: Makeup) -> Best? {
  total = weight_of(makeup.parts)
  var best: Best? = none, tried = Set<Size>(), left = total
  for lead in @leads(makeup.parts, 1).sorted_by(lead => @clues[lead.clue].size) {
    if left < (best?.score else makeup.needed) { break }
    left -= lead.weight
    for node in @clues[lead.clue] {
      var place: Size = node
      for _ in 0..lead.distance { place = revision.present.nodes[place].parent }
      if not revision.spare.has(place) or not tried.add(place) { continue }
      bar = best?.score else makeup.needed
      score = total - @misses(revision, makeup.parts, [place], total - bar)
      if score >= bar { consider(edit best, place, score, @depths[place]) }
    }
  }

  best
}

fn consider(edit best: Best?, place: Size, score: Int, depth: Int) {
  if edit best is some(known) and (score, -depth) <= (known.score, -known.depth) {
    if (score, depth) == (known.score, known.depth) { _ = known.places.add(place) }
    return
  }

  best = Best { score, depth, places: Set.of([place]) }
}

// A folder's own name is the lead for whatever is in it that's no rarer.
fn Scorer.leads(self, parts: [Part], distance: Int) -> List<Lead> {
  var weights = Map<(Clue, Int), Int>()
  for part in parts {
    var own = part.weight
    for lead in @leads(part.inside, distance + 1) {
      if @clues[lead.clue].size >= @clues[part.clue].size { continue }
      weights.get_or_insert((lead.clue, lead.distance), 0) += lead.weight
      own -= lead.weight
    }

    if own > 0 { weights.get_or_insert((part.clue, distance), 0) += own }
  }

  weights.map((key, weight) => Lead { clue: key.0, distance: key.1, weight })
}

// Counts the files that fit in none of these folders, but stops once it's more than `allowed`.
// There are only several folders if a listed name may stand for each.
fn Scorer.misses(self, revision: Revision, parts: [Part], folders: [Size], allowed: Int) -> Int {
  var missed = 0
  for part in parts {
    if missed > allowed { break }
    if part.inside.is_empty() {
      fits = folders.any(folder => @nodes_in(folder, part).any(file => revision.spare.has(file)))
      if not fits { missed += 1 }
    } else {
      below = folders.flat_map(folder => @nodes_in(folder, part))
      missed += @misses(revision, part.inside, below, allowed - missed)
    }
  }

  missed
}

fn Scorer.nodes_in(self, folder: Size, part: Part) -> [Size] {
  @by_folder.get((part.clue, folder)) else []
}
