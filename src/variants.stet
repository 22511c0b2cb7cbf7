// If case is ignored, what was listed in one folder may be in any whose path differs from it only
// in case. Those are its variants, and it's one itself.
import ./casing { Case }
import ./ledger { Finding }
import ./listing { Entry }
import ./rules
import ./spelling
import ./tree { Node, Tree }

// The maps go by the keys of paths, and are empty if case matters.
pub type Variants {
  folders: Map<Text, List<Size>>,
  unreadable: Map<Text, Size>,  // what may be a folder, but couldn't be looked in
  split: Set<Size>,             // the folders that may have other variants
  pub readonly case: Case,
  present: ProofOnly<Tree>,
}
  claim every key, nodes in @folders {
    every node in nodes {
      rules.is_open(@present, node) and key_of(@present, node) == key
    }
  }
  claim every _, node in @unreadable { rules.is_unreadable(@present, node) }

pub spec fn Variants.are_for(self, present: Tree, case: Case) -> Bool {
  @present == present and @case == case
}

pub fn key_of(present: Tree, node: Size) -> Text { Case.ignored.key(present.path(node)) }

pub fn Variants.new(present: Tree, case: Case) -> Variants {
  claim result.are_for(present, case)

  var folders = Map<Text, List<Size>>(), unreadable = Map<Text, Size>()
  if case is :ignored {
    for at in 1..present.nodes.size {
      if present.is_open(at) {
        folders.get_or_insert(key_of(present, at), []).push(at)
      } else if present.nodes[at].trouble is not none {
        _ = unreadable.get_or_insert(key_of(present, at), at)
      }
    }
  }

  split = Set.of(folders.values().filter(nodes => nodes.size > 1).flat_map(nodes => nodes))
  Variants { folders, unreadable, split, case, present: proof_only(present) }
}

// Returns the variants that could be looked in, in order. The node needn't be a folder itself.
pub fn Variants.of(self, present: Tree, node: Size) -> List<Size> {
  claim if @present == present {
    every other in result {
      rules.are_variants(other, node, present, @case)
        and (@case is :matters or node == tree.top or rules.is_open(present, other))
    }
  }

  if @case is :matters or node == tree.top { return [node] }
  (@folders.get(key_of(present, node)) else return []).filter(
    other => other == node or @case.are_same(present.path(other), present.path(node))
  )
}

pub fn Variants.is_split(self, folder: Size) -> Bool { @split.has(folder) }

// Returns a variant of this node, or of a folder above it, that couldn't be looked in.
pub fn Variants.unread(self, present: Tree, node: Size) -> Size? {
  claim if @present == present and result is some(found) { rules.is_unreadable(present, found) }

  if @unreadable.is_empty() { return none }
  var key = key_of(present, node)
  loop {
    if @unreadable.get(key) is some(found) { return found }
    (above, some(_)) = key.cut_last('/') else return none
    key.truncate(above.size)
  }
}

// Returns the node among whose variants to look for the contents of an entry with this finding.
// `file_of` gives the node that accounts for any entry above it.
pub fn Variants.stand_in(
  self,
  present: Tree,
  entry: Entry,
  finding: Finding,
  file_of: fn(Size) -> Size?,
) -> Size? {
  claim if @present == present and result is some(at) {
    rules.stand_in(finding, present, @case) == at
  }

  if finding.file is some(at) and present.is_open(at) { return at }
  if @case is :matters or not entry.is_folder() { return none }
  if finding.file is some(at) {
    is_replaced = present.nodes[at].facts?.kind is some(kind) and kind is not :folder | :link
    has_variant = not @of(present, at).is_empty() or @unread(present, at) is not none
    return if is_replaced and has_variant { at } else { none }
  }

  // It makes no difference which of several variants is the entry's own.
  match finding.verdict {
    :unknown(:maybe_merged(at) | :merged(at, _)) => at
    :unknown(:several(files)) if @are_together(present, files) => files[0]
    :unknown(:contested(files))
      if @are_together(present, files) and is_recased(entry, present.nodes[files[0]], file_of) =>
        files[0]
    else => none
  }
}

fn Variants.are_together(self, present: Tree, nodes: [Size]) -> Bool {
  claim if @present == present and result { rules.are_open_variants(nodes, present, @case) }

  together = Set.of(@of(present, nodes[0]))
  present.is_open(nodes[0]) and nodes.all(node => together.has(node))
}

// Returns true if it's plainly a matter of case that the entry may stand for this node. One
// with exactly its name has to be outside the entry's own folder.
pub fn is_recased(entry: Entry, node: Node, file_of: fn(Size) -> Size?) -> Bool {
  own_folder = if entry.place is :inside(above) { file_of(above) } else { tree.top }
  if entry.names().has(node.name) { return node.parent != own_folder }
  not entry.readings.any(reading => spelling.may_stand_for(reading.name, node.name, :matters))
}
