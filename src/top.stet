// Finds which folder of the listing TREE stands for. If a listing has lost its start, all that's
// left may be inside one folder further down.
import ./listing { Entry, Listing }
import ./lookup { Index }
import ./names
import ./sizes { Units }
import ./tree { Tree }
import ./variants { Variants }

type Search {
  listed: read Listing,
  present: read Tree,
  index: read Index,
  variants: read Variants,
  units: Units,
}

// How well a present folder fits the listing's top, if that's cut down to `depth` parts.
data Placement { depth: Size, count: Int, is_seen: Bool }

// Returns how many parts of the listing's top lead to TREE. The others are folders below it.
pub fn depth(
  listed: Listing,
  present: Tree,
  index: Index,
  variants: Variants,
  units: Units,
) -> Size {
  if listed.top.is_empty() { return 0 }
  search = Search { listed, present, index, variants, units }
  var listed_folders = Set<Str>()
  for entry in listed.entries {
    if entry.place is not :top or not entry.is_folder() { continue }
    for reading in entry.readings { _ = listed_folders.add(reading.name) }
  }

  var placements = List<Placement>()
  for start in reverse 0..listed.top.size {
    if listed_folders.has(listed.top[start]) { continue }
    for folder in search.follow(start) { placements.push(search.placement(start, folder)) }
  }

  if placements.is_empty() { return listed.top.size }

  // The first of the best wins, so a tie goes to TREE and then to the shorter ending.
  placements.insert(0, search.placement(listed.top.size, tree.top))
  placements.max_by(one => (one.count, one.is_seen))?.depth else panic("TREE is one")
}

// Returns the present folders that the top's path may lead to, from this part of it on. A way also
// ends at whatever couldn't be read.
fn Search.follow(self, start: Size) -> List<Size> {
  var reached: List<Size> = [tree.top]
  for at in start..@listed.top.size {
    readings = names.readings_of_heading(@listed.top[at], @listed.literal_top[at])
    part = Entry { line: 0, place: :top, row: none, readings }
    reached = reached
      .flat_map(folder => if @is_seen(folder) { @find(folder, part) } else { [folder] })
      .filter(node => not @is_seen(node) or @present.nodes[node].facts?.kind is some(:folder))
    reached = Set.of(reached.flat_map(node => @with_variants(node))).keys()
  }

  reached
}

fn Search.with_variants(self, node: Size) -> List<Size> {
  var nodes = [node] + @variants.of(@present, node)
  if @variants.unread(@present, node) is some(unread) { nodes.push(unread) }
  nodes
}

// A folder that couldn't be read may hold every entry. If it wins, they're impossible to judge,
// where some would have been called missing only because nobody could look there.
fn Search.placement(self, depth: Size, folder: Size) -> Placement {
  is_seen = @is_seen(folder)
  folders = @variants.of(@present, folder)
  count = @listed.entries.count(entry => {
    entry.place is :top
      and (not is_seen or folders.any(variant => not @find(variant, entry).is_empty()))
  })

  Placement { depth, count, is_seen }
}

fn Search.is_seen(self, node: Size) -> Bool { @present.nodes[node].trouble is none }

// As in the comparison, an exact spelling comes before the loose ones.
fn Search.find(self, folder: Size, entry: Entry) -> List<Size> {
  exact = @index.find(folder, entry, :exactly, @units, _ => true)
  if exact.is_empty() { @index.find(folder, entry, :loosely, @units, _ => true) } else { exact }
}
