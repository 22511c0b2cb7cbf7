// Finds the present files in a folder that a listed name could stand for.
import ./listing { Entry }
import ./sizes { Units }
import ./spelling
import ./tree { Node, Tree }

// A name is matched `exactly` if some reading spells it with nothing replaced.
pub type Manner = exactly | loosely

// Both keys begin with a folder. A plain name is its own skeleton, so it's only in `by_name`.
pub type Index {
  by_name: Map<(Size, Text), Size>,
  by_skeleton: Map<(Size, Text), List<Unusual>>,
  link_sizes: Map<Size, Int>,
  pub readonly nodes: ProofOnly<List<Node>>,  // those of the tree that it was made from
}
  claim every key, node in @by_name { is_in(@nodes, node, key.0) and @nodes[node].name == key.1 }
  claim every key, unusual in @by_skeleton {
    every other in unusual {
      is_in(@nodes, other.node, key.0) and other.forms == spelling.forms(@nodes[other.node].name)
    }
  }
  claim every node in 1..@nodes.size { @by_name.has((@nodes[node].parent, @nodes[node].name)) }

spec fn is_in(nodes: [Node], node: Int, folder: Int) -> Bool {
  0 < node < nodes.size and nodes[node].parent == folder
}

// True if the node is in this folder, and some reading of the entry may be a spelling of its name.
pub spec fn is_candidate(nodes: [Node], node: Int, folder: Int, entry: Entry) -> Bool {
  opaque

  is_in(nodes, node, folder) and any reading in entry.readings {
    reading.name == nodes[node].name
      or spelling.forms(reading.name).has(nodes[node].name)
      or spelling.any_form_fits(spelling.forms(reading.name), spelling.forms(nodes[node].name))
  }
}

// True if the entry spells this node's name exactly, and no other in the folder has that name.
pub spec fn is_exact(nodes: [Node], node: Int, folder: Int, entry: Entry, units: Units) -> Bool {
  opaque

  is_in(nodes, node, folder)
    and (every other in 1..nodes.size {
      if nodes[other].parent == folder and nodes[other].name == nodes[node].name { other == node }
    })
    and any reading in entry.readings {
      reading.name == nodes[node].name
        and not spelling.has_replacement(reading.name)
        and (not reading.has_wrong_length or units.bare != 1)
    }
}

// The forms are kept because a name full of replacements is tried against many files.
data Unusual { node: Size, forms: List<Text> }

pub fn Index.new(present: Tree) -> Index {
  claim result.nodes == present.nodes

  var by_name = Map<(Size, Text), Size>(), by_skeleton = Map<(Size, Text), List<Unusual>>()
  var link_sizes = Map<Size, Int>()
  for at in 1..present.nodes.size {
    node = present.nodes[at]
    if node.facts is some(facts) and facts.kind is :link { link_sizes[at] = facts.size }
    by_name[(node.parent, node.name)] = at
    if spelling.is_plain(node.name) { continue }
    forms = spelling.forms(node.name)
    for skeleton in skeletons(forms) {
      by_skeleton.get_or_insert((node.parent, skeleton), []).push(Unusual { node: at, forms })
    }
  }

  Index { by_name, by_skeleton, link_sizes, nodes: proof_only(present.nodes) }
}

// Returns the fitting nodes that are `wanted`, in order. That test comes first, as it's cheaper.
pub fn Index.find(
  self,
  folder: Size,
  entry: Entry,
  manner: Manner,
  units: Units,
  wanted: fn(Size) -> Bool,
) -> List<Size> {
  claim every node in result { is_candidate(@nodes, node, folder, entry) }
  claim every node in 0..@nodes.size {
    if manner is :exactly and is_exact(@nodes, node, folder, entry, units) and wanted(node) {
      result.has(node)
    }
  }

  var found = List<Size>()
  for at, reading in entry.readings {
    invariant every node in found { is_candidate(@nodes, node, folder, entry) }
    invariant if manner is :exactly {
      every earlier in entry.readings[..at] {
        if earlier.is_possible(units)
            and not spelling.has_replacement(earlier.name)
            and @by_name.get((folder, earlier.name)) is some(node)
            and wanted(node) {
          found.has(node)
        }
      }
    }

    if manner is :exactly {
      if spelling.has_replacement(reading.name) { continue }
      if @by_name.get((folder, reading.name)) is some(node)
          and wanted(node)
          and entry.allows(reading, units, @link_sizes.get(node)) {
        found.push(node)
      }

      continue
    }

    forms = spelling.forms(reading.name)
    for skeleton in skeletons(forms) {
      invariant every node in found { is_candidate(@nodes, node, folder, entry) }

      key: (Size, Text) = (folder, skeleton)
      if @by_name.get(key) is some(node)
          and wanted(node)
          and forms.has(skeleton)
          and entry.allows(reading, units, @link_sizes.get(node)) {
        found.push(node)
      }

      unusual = @by_skeleton.get(key) else continue
      for other in unusual {
        invariant every node in found { is_candidate(@nodes, node, folder, entry) }

        if wanted(other.node)
            and spelling.any_form_fits(forms, other.forms)
            and entry.allows(reading, units, @link_sizes.get(other.node)) {
          found.push(other.node)
        }
      }
    }
  }

  found.sort()
  found.dedup()
  found
}

fn skeletons(forms: [Text]) -> Set<Text> { Set.of(forms.map(form => spelling.skeleton(form))) }
