// The present names that no entry has a claim to. A name isn't spare if it accounts for an entry,
// or if it or a folder above it could be an entry that's impossible to judge.
import ./catalog { Catalog }
import ./ledger { Finding }
import ./listing { Entry, Listing, Place }
import ./tree { Tree }
import ./unfinished { RowStart }
import ./variants { Variants }

// A node is `held` if it, and so all that's in it, could be an entry that's impossible to judge.
type State = spare | taken | held

pub type Shelf = anywhere | in_folder(Size)

pub type Spare {
  states: List<State>,
  pub readonly children: List<List<Size>>,
  pub readonly names: Catalog<Shelf>,  // of every node, spare or not
  variants: read Variants,
}

pub spec fn Spare.includes(self, node: Int) -> Bool { @states.get(node) is some(:spare) }

// True if nothing that accounts for an entry is spare.
pub spec fn Spare.excludes(self, findings: [Finding]) -> Bool {
  every finding in findings {
    if finding.file is some(file) { not @includes(file) }
  }
}

pub spec fn Spare.is_part_of(self, earlier: Spare) -> Bool {
  every node: Int {
    if @includes(node) { earlier.includes(node) }
  }
}

pub fn Spare.new(listed: Listing, present: Tree, variants: Variants, findings: [Finding]) -> Spare {
  claim result.excludes(findings)

  var spare = Spare {
    states: List.filled(present.nodes.size, State.spare),
    children: present.children(),
    names: Catalog.new(variants.case),
    variants,
  }

  for at in 1..present.nodes.size {
    node = present.nodes[at]
    spare.names.add([:anywhere, :in_folder(node.parent)], at, node.name)
  }

  spare.take_out(tree.top)
  for at, finding in findings {
    invariant spare.excludes(findings[..at])

    if finding.file is some(file) { spare.take_out(file) }
  }

  spare.hold_doubted(listed, present, findings, List.filled_by(findings.size, entry => entry))
  spare
}

pub fn Spare.has(self, node: Size) -> Bool { @states[node] is :spare }

// Takes out a node that accounts for an entry, or may. What's in it stays spare.
pub fn Spare.take_out(edit self, node: Size) {
  claim @is_part_of(old self) and not @includes(node)

  if @has(node) { @states[node] = :taken }
}

// Takes out these nodes, and all that's in them.
pub fn Spare.hold(edit self, nodes: [Size]) {
  claim @is_part_of(old self)

  var left = copy nodes
  while left.pop() is some(node) {
    if @states[node] is :held { continue }
    @states[node] = :held
    left.extend(@children[node])
  }
}

// Holds whatever could be one of these entries, if it's impossible to judge. Every file that
// accounts for an entry has to be taken out first.
pub fn Spare.hold_doubted(
  edit self,
  listed: Listing,
  present: Tree,
  findings: [Finding],
  entries: [Size],
) {
  claim @is_part_of(old self)

  var lost_names = Set<Text>(), by_path = Map<Place, List<Size>>()
  for at in entries {
    entry = listed.entries[at]
    :unknown(doubt) = findings[at].verdict else continue
    match doubt {
      :several(files) | :contested(files) => {
        // If its contents were looked for in those folders, the rest of what's there is spare.
        if @stand_in(listed, present, findings, at) is none {
          @hold(files)
        } else {
          for file in files { @take_out(file) }
        }
      }
      :lost_heading => lost_names.extend(entry.names().map(name => last_part(name)))
      :has_slash => @hold(@at_endings(@folders_of(listed, present, findings, entry), entry))
      :listed_twice(_) =>
        @hold(@named(@folders_of(listed, present, findings, entry), entry.names()))
      :cut_off => {
        start =
          RowStart.new(entry.unfinished else panic("only such a row is cut off"), @variants.case)
        siblings =
          @folders_of(listed, present, findings, entry).flat_map(folder => @children[folder])
        @hold(siblings.filter(node => @has(node) and start.fits(present.nodes[node])))
      }
      :unreadable(_) => {
        @hold(@at_path(listed, findings, :inside(at), edit by_path).filter(node => @has(node)))
      }
      :elsewhere(places, _) => @hold(places.value)
      // These either have their file, or could only be in a folder that's held or isn't followed.
      :block_size | :time_zone | :year | :folder_in_doubt | :behind_link => {}
      // That folder accounts for another entry, and its contents were looked for.
      :merged(_, _) => {}
      :maybe_merged(_) => panic("a comparison leaves no guesses")
    }
  }

  for name in lost_names {
    @hold(@names.find(:anywhere, [name], node => @states[node] is not :held))
  }
}

fn last_part(name: Str) -> Text { name.cut_last('/').1 else name }

fn Spare.stand_in(self, listed: Listing, present: Tree, findings: [Finding], at: Size) -> Size? {
  @variants.stand_in(present, listed.entries[at], findings[at], above => findings[above].file)
}

// Returns the present folders that the entry was looked for in.
fn Spare.folders_of(
  self,
  listed: Listing,
  present: Tree,
  findings: [Finding],
  entry: Entry,
) -> List<Size> {
  :inside(above) = entry.place else return [tree.top]
  node = @stand_in(listed, present, findings, above)
    else panic("this doubt only comes from looking in a folder")
  @variants.of(present, node)
}

// Returns the nodes in these folders that one of the names may stand for.
pub fn Spare.named(self, folders: [Size], names: [Text]) -> List<Size> {
  folders.flat_map(folder => @names.find(:in_folder(folder), names, _ => true))
}

// A name with slashes is a path, which may start above the folder.
fn Spare.at_endings(self, folders: [Size], entry: Entry) -> List<Size> {
  entry.names().flat_map(path => {
    var reached = List<Size>()
    for part in path.split('/') {
      if part is not "" | "." { reached = @named(reached + folders, [part]) }
    }

    reached
  })
}

// Returns every node that the listed path may stand for. There can be several if folders were
// printed alike, and one of them couldn't be read in full.
fn Spare.at_path(
  self,
  listed: Listing,
  findings: [Finding],
  place: Place,
  edit known: Map<Place, List<Size>>,
) -> List<Size> {
  :inside(at) = place else return [tree.top]
  if findings[at].verdict is :moved(_) and findings[at].file is some(file) { return [file] }
  if known.get(place) is some(nodes) { return nodes }
  entry = listed.entries[at]
  nodes = @named(@at_path(listed, findings, entry.place, edit known), entry.names())
  known[place] = nodes
  nodes
}
