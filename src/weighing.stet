// Weighs the present files that an entry could be, by how much of its row each one bears out.
import ./details { Assumptions, Differences }
import ./ledger { Finding }
import ./listing { Listing, Place }
import ./lookup { Index, Manner }
import ./rules
import ./spelling
import ./tree { Tree }
import ./variants { Variants }

// How much of a folder's contents is looked at to tell it from others that are spelled alike.
// Weighing every pair of them whole is slow, and a sample is usually enough.
pub type Extent = whole | sample(depth: Int)

const sampled_entries = 64
const sampled_folders = 4
pub const first_look: Extent = :sample(8)

fn Extent.part_of(self, entries: [Size]) -> [Size] {
  if self is :whole { entries } else { entries.first_items(sampled_entries) }
}

// Returns the extent for what's in a subfolder, which is this many folders from the start.
fn Extent.below(self, folders_entered: Int) -> Extent {
  :sample(depth) = self else return :whole
  :sample(if folders_entered <= sampled_folders { depth - 1 } else { 0 })
}

pub data Evidence {
  listed: read Listing,
  present: read Tree,
  index: read Index,
  assumed: read Assumptions,
  contents: Map<Place, List<Size>>,
  blind_spots: Map<Size, Size>,
  variants: read Variants,
}

// True if the rest is made from the listing and the present tree, and treats case as is assumed.
pub spec fn Evidence.is_coherent(self) -> Bool {
  @index.nodes == @present.nodes
    and @index.case == @assumed.case
    and @variants.are_for(@present, @assumed.case)
    and (every place, inside in @contents {
      every at in inside { @listed.entries.get(at)?.place == place }
    })
    and (every at, entry in @listed.entries {
      @contents.get(entry.place) is some(inside) and inside.has(at)
    })
    and every _, node in @blind_spots { rules.is_unreadable(@present, node) }
}

// True if the file is in this folder, and has a name that the entry may stand for.
pub spec fn Evidence.is_candidate(self, file: Int, folder: Int, entry: Int) -> Bool {
  0 <= entry < @listed.entries.size
    and lookup.is_candidate(@index.nodes, file, folder, @listed.entries[entry], @index.case)
}

pub spec fn Evidence.is_named(self, file: Int, folder: Int, entry: Int) -> Bool {
  @listed.entries.get(entry) is some(wanted)
    and rules.is_named(file, folder, wanted, @present, @assumed)
}

// True if the file is in this folder or a variant of it, and the entry may stand for its name.
pub spec fn Evidence.is_near(self, file: Int, folder: Size, entry: Int) -> Bool {
  @listed.entries.get(entry) is some(wanted)
    and rules.is_near(file, folder, wanted, @present, @assumed.case)
}

pub spec fn Evidence.is_choice_in(self, folder: Size, choice: Choice) -> Bool {
  choice.entry < @listed.entries.size
    and every file in choice.files { @is_near(file, folder, choice.entry) }
}

// True if each of these folders is a variant of that one.
pub spec fn Evidence.are_variants(self, folders: [Size], folder: Size) -> Bool {
  every other in folders { rules.are_variants(other, folder, @present, @assumed.case) }
}

pub spec fn Evidence.are_sound(self, findings: [Finding]) -> Bool {
  rules.are_justified(findings, @listed, @present, @assumed)
    and rules.overlook_nothing(findings, @listed, @present, @assumed)
}

// How well a file fits an entry. Each field outweighs those after it. A folder's row says almost
// nothing about which folder it is, so it's known by its contents, and first by what's in all of
// the file's variants. Anything else only has points for its row.
pub data Score { in_variants: Int = 0, in_itself: Int = 0, row: Int = 0 }

Score is Ordered

// The score of a file that's of another kind, or couldn't be examined.
const no_fit = Score {}

// The files that fit an entry best, which all have this score. `won_by_sample` is true if the score
// leaves out part of a folder, but was enough to beat every rival.
pub data Choice { entry: Size, score: Score, files: List<Size>, won_by_sample: Bool = false }

// The choices with the highest priority are settled first, and those with the same one together.
pub data Priority { won_by_sample: Bool, score: Score }

Priority is Ordered

// All who won by a sample go first, since their scores can't be compared with that of one who
// chooses again.
pub fn Choice.priority(self) -> Priority {
  Priority { won_by_sample: @won_by_sample, score: if @won_by_sample { no_fit } else { @score } }
}

pub fn Evidence.has_contents(self, entry: Size) -> Bool { @contents.has(:inside(entry)) }

pub fn Evidence.find(
  self,
  folder: Size,
  entry: Size,
  manner: Manner,
  wanted: fn(Size) -> Bool,
) -> List<Size> {
  @index.find(folder, @listed.entries[entry], manner, @assumed.units, wanted)
}

// Returns none if the node couldn't be examined.
pub fn Evidence.differences(self, entry: Size, file: Size) -> Differences? {
  node = @present.nodes[file]
  details.differences(@listed.entries[entry], node.name, try node.facts, @assumed)
}

// Returns the choice of each entry. A sample can score less than the whole but never more, so a
// folder may win by one, but is weighed whole before it loses or ties.
pub fn Evidence.best_choices(
  self,
  folders: [Size],
  entries: [Size],
  manner: Manner,
  extent: Extent,
  is_free: fn(Size) -> Bool,
) -> List<Choice?> {
  proved require @is_coherent() and folders.size > 0 and @are_variants(folders, folders[0])
  claim result.size == entries.size
  claim every at, slot in result {
    if slot is some(choice) {
      choice.entry == entries[at] and @is_choice_in(folders[0], choice)
    }
  }

  claim every at, slot in result {
    if slot is none and lookup.is_thorough(manner, @assumed.case) {
      every file in 0..@present.nodes.size {
        if @is_named(file, folders[0], entries[at]) { not is_free(file) }
      }
    }
  }

  var choices = entries.map(entry => @best_choice(folders, entry, manner, extent, is_free))

  // A folder that only found things of another kind can't do better by its contents.
  var sampled = List
    .filled_by(entries.size, at => Size(at))
    .filter(at => (choices[at]?.score else no_fit) > no_fit and @exceeds(entries[at], extent))
  while not sampled.is_empty() {
    winners = @clear_winners(choices)
    beaten = sampled.filter(at => not winners.has(entries[at]))
    if beaten.is_empty() { break }
    for at in beaten {
      choices[at] = @best_choice(folders, entries[at], manner, :whole, is_free)
    }

    sampled.retain(at => winners.has(entries[at]))
  }

  for at in sampled {
    if edit choices[at] is some(choice) { choice.won_by_sample = true }
  }

  choices
}

// Returns true if the extent leaves out some of what's listed below the entry.
fn Evidence.exceeds(self, entry: Size, extent: Extent) -> Bool {
  :sample(depth) = extent else return false
  inside = @contents.get(:inside(entry)) else return false
  if depth == 0 or inside.size > sampled_entries { return true }
  for at, child in inside.filter(child => @listed.entries[child].is_folder()) {
    if @exceeds(child, extent.below(at + 1)) { return true }
  }

  false
}

// The best score that any listed folder has at a file. `winner` is that folder, unless another ties
// with it, or it fits another file as well.
data Leader { score: Score, winner: Size? }

// Returns the listed folders that chose one file, and outscore every other that chose it.
fn Evidence.clear_winners(self, choices: [Choice?]) -> Set<Size> {
  var leaders = Map<Size, Leader>()
  for slot in choices {
    choice = slot else continue
    if not @listed.entries[choice.entry].is_folder() { continue }
    for file in choice.files {
      to_beat = leaders.get(file)?.score
      if to_beat is some(score) and choice.score < score { continue }
      is_clear = to_beat != choice.score and choice.files.size == 1
      leaders[file] = Leader {
        score: choice.score,
        winner: if is_clear { choice.entry } else { none },
      }
    }
  }

  Set.of(leaders.filter_map((_, leader) => leader.winner))
}

fn Evidence.best_choice(
  self,
  folders: [Size],
  entry: Size,
  manner: Manner,
  extent: Extent,
  is_free: fn(Size) -> Bool,
) -> Choice? {
  proved require @is_coherent() and folders.size > 0 and @are_variants(folders, folders[0])
  claim if result is some(choice) {
    choice.entry == entry and choice.files.size > 0 and @is_choice_in(folders[0], choice)
  }

  claim if result is none and lookup.is_thorough(manner, @assumed.case) {
    every file in 0..@present.nodes.size {
      if @is_named(file, folders[0], entry) { not is_free(file) }
    }
  }

  files = folders.flat_map(folder => @likeliest(folder, entry, manner, is_free))
  var best = List<Size>(), score = no_fit
  for at, file in files {
    invariant (best.size == 0) == (at == 0)

    own = @score(entry, file, extent)
    if best.is_empty() or own > score {
      best.clear()
      score = own
    }

    if own == score { best.push(file) }
  }

  if best.is_empty() { return none }
  if manner is :exactly
      and folders.any(folder => @may_be_only_a_piece(folder, entry, best[0], is_free)) {
    return none
  }

  Choice { entry, score, files: best }
}

// The start of a broken name can spell one file exactly, while the whole name spells another
// loosely. If the first contradicts the row, they have to be weighed together.
fn Evidence.may_be_only_a_piece(
  self,
  folder: Size,
  entry: Size,
  exact: Size,
  is_free: fn(Size) -> Bool,
) -> Bool {
  readings = @listed.entries[entry].readings
  readings.any(reading => reading.is_joined)
    and @differences(entry, exact) is some(found)
    and (found.is_change() or found.size_in_doubt)
    and @find(folder, entry, :loosely, file => file != exact and is_free(file)).any(file => {
      readings.any(
        reading => reading.is_joined
          and spelling.may_stand_for(reading.name, @present.nodes[file].name, @assumed.case)
      )
    })
}

// Folders that are spelled alike are known by their contents, so another may have lost to `taken`
// only because part of it couldn't be read. Returns that part.
pub fn Evidence.unread_rival(self, entry: Size, taken: Size) -> Size? {
  folder = @present.nodes[taken].parent
  manner: Manner = if @find(folder, entry, :exactly, _ => true).has(taken) {
    :exactly
  } else {
    :loosely
  }

  rivals = @find(folder, entry, manner, node => node != taken and @blind_spots.has(node))
  @blind_spots[try rivals.first()]
}

// Like `find`, but if some files have the right size, it leaves out the rest. Those would score
// less, and a size is far cheaper to test than a name.
pub fn Evidence.likeliest(
  self,
  folder: Size,
  entry: Size,
  manner: Manner,
  wanted: fn(Size) -> Bool,
) -> List<Size> {
  claim every file in result { @is_candidate(file, folder, entry) }
  claim if lookup.is_thorough(manner, @assumed.case) and @is_coherent() {
    every file in 0..@present.nodes.size {
      if @is_named(file, folder, entry) and wanted(file) {
        result.has(file) or (manner is :loosely and result.size > 0)
      }
    }
  }

  if manner is :loosely
      and @listed.entries[entry].row is some(row)
      and row.kind is :file
      and row.size is some(size) {
    sized = @find(folder, entry, manner, file => {
      @present.nodes[file].facts is some(facts)
        and facts.kind is :file
        and size.allows(@assumed.units, facts.size)
        and wanted(file)
    })

    if not sized.is_empty() { return sized }
  }

  @find(folder, entry, manner, wanted)
}

fn Evidence.score(self, entry: Size, file: Size, extent: Extent) -> Score {
  found = @differences(entry, file) else return no_fit
  if found.kind { return no_fit }
  in_variants = @support_with_variants(entry, file, extent)
  in_itself = if @variants.is_split(file) { @support(entry, [file], extent) } else { in_variants }
  Score { in_variants, in_itself, row: found.score() }
}

fn Evidence.support_with_variants(self, entry: Size, folder: Size, extent: Extent) -> Int {
  if not @variants.is_split(folder) { return @support(entry, [folder], extent) }
  @support(entry, @variants.of(@present, folder), extent)
}

// Says how well the listed folder's contents fit those of the present ones. It adds up the best
// fits from each side and takes the lesser, or a large folder of vague names would outweigh a small
// one that fits perfectly.
fn Evidence.support(self, entry: Size, folders: [Size], extent: Extent) -> Int {
  if extent is :sample(0) { return 0 }
  inside = @contents.get(:inside(entry)) else return 0
  var by_file = Map<Size, Int>(), by_entries = 0, folders_entered = 0
  for child in extent.part_of(inside) {
    if @listed.entries[child].is_folder() { folders_entered += 1 }
    below = extent.below(folders_entered)
    var best = 0
    for folder in folders {
      for file in @likeliest(folder, child, :loosely, _ => true) {
        worth = @worth(child, file, below)
        best = max(best, worth)
        by_file[file] = max(by_file.get(file) else 0, worth)
      }
    }

    by_entries += best
  }

  min(by_entries, by_file.values().sum())
}

// A file gets more points the more of an entry it bears out. A link's target counts as its size.
const points_for_name = 1
const points_for_kind = 2  // and the name
const points_for_size = 4  // and both of those
const points_for_all = 6   // with the date too

// Returns the points that the file earns for the folder that it's in.
fn Evidence.worth(self, entry: Size, file: Size, extent: Extent) -> Int {
  found = @differences(entry, file) else return points_for_name
  if found.kind { return points_for_name }
  if @listed.entries[entry].is_folder() {
    return points_for_kind + @support_with_variants(entry, file, extent)
  }

  if found.size or found.size_in_doubt or found.target { return points_for_kind }
  if found.time is :differs { points_for_size } else { points_for_all }
}
