// Finds the present files in a folder that a listed name could stand for.
import ./casing { Case }
import ./listing { Entry }
import ./sizes { Units }
import ./spelling
import ./tree { Node, Tree }

// A name is matched `exactly` if some reading spells it with nothing replaced.
pub type Manner = exactly | loosely

// Both keys begin with a folder. If case matters, a plain name is its own loose key, so it's only
// in `by_name`.
pub type Index {
  by_name: Map<(Size, Text), Size>,
  by_loose_key: Map<(Size, Text), List<Unusual>>,
  link_sizes: Map<Size, Int>,
  pub readonly case: Case,
  pub readonly nodes: ProofOnly<List<Node>>,  // those of the tree that it was made from
}
  claim every key, node in @by_name { is_in(@nodes, node, key.0) and @nodes[node].name == key.1 }
  claim every key, unusual in @by_loose_key {
    every other in unusual {
      is_in(@nodes, other.node, key.0) and other.forms == spelling.forms(@nodes[other.node].name)
    }
  }
  claim every node in 1..@nodes.size { @by_name.has((@nodes[node].parent, @nodes[node].name)) }

spec fn is_in(nodes: [Node], node: Int, folder: Int) -> Bool {
  0 < node < nodes.size and nodes[node].parent == folder
}

// True if the node is in this folder, and some reading of the entry may be a spelling of its name.
pub spec fn is_candidate(nodes: [Node], node: Int, folder: Int, entry: Entry, case: Case) -> Bool {
  opaque

  is_in(nodes, node, folder) and any reading in entry.readings {
    reading.name == nodes[node].name
      or spelling.forms(reading.name).has(nodes[node].name)
      or spelling.any_form_fits(
        spelling.forms(reading.name),
        spelling.forms(nodes[node].name),
        case,
      )
  }
}

// True if the entry spells this node's name exactly, and no other in the folder has that name.
pub spec fn is_exact(nodes: [Node], node: Int, folder: Int, entry: Entry, units: Units) -> Bool {
  opaque

  is_in(nodes, node, folder)
    and (every other in 1..nodes.size {
      if nodes[other].parent == folder and nodes[other].name == nodes[node].name { other == node }
    })
    and any reading in entry.readings {
      reading.name == nodes[node].name
        and not spelling.has_replacement(reading.name)
        and (not reading.has_wrong_length or units.bare != 1)
    }
}

// The forms are kept because a name full of replacements is tried against many files.
data Unusual { node: Size, forms: List<Text> }

pub fn Index.new(present: Tree, case: Case = :matters) -> Index {
  claim result.nodes == present.nodes and result.case == case

  var by_name = Map<(Size, Text), Size>(), by_loose_key = Map<(Size, Text), List<Unusual>>()
  var link_sizes = Map<Size, Int>()
  for at in 1..present.nodes.size {
    node = present.nodes[at]
    if node.facts is some(facts) and facts.kind is :link { link_sizes[at] = facts.size }
    by_name[(node.parent, node.name)] = at
    if case is :matters and spelling.is_plain(node.name) { continue }
    forms = spelling.forms(node.name)
    for key in present_keys(forms, case) {
      by_loose_key.get_or_insert((node.parent, key), []).push(Unusual { node: at, forms })
    }
  }

  Index { by_name, by_loose_key, link_sizes, case, nodes: proof_only(present.nodes) }
}

// Returns the fitting nodes that are `wanted`, in order. That test comes first, as it's cheaper.
pub fn Index.find(
  self,
  folder: Size,
  entry: Entry,
  manner: Manner,
  units: Units,
  wanted: fn(Size) -> Bool,
) -> List<Size> {
  claim every node in result { is_candidate(@nodes, node, folder, entry, @case) }
  claim every node in 0..@nodes.size {
    if manner is :exactly and is_exact(@nodes, node, folder, entry, units) and wanted(node) {
      result.has(node)
    }
  }

  var found = List<Size>()
  for at, reading in entry.readings {
    invariant every node in found { is_candidate(@nodes, node, folder, entry, @case) }
    invariant if manner is :exactly {
      every earlier in entry.readings[..at] {
        if earlier.is_possible(units)
            and not spelling.has_replacement(earlier.name)
            and @by_name.get((folder, earlier.name)) is some(node)
            and wanted(node) {
          found.has(node)
        }
      }
    }

    if manner is :exactly {
      if spelling.has_replacement(reading.name) { continue }
      if @by_name.get((folder, reading.name)) is some(node)
          and wanted(node)
          and entry.allows(reading, units, @link_sizes.get(node)) {
        found.push(node)
      }

      continue
    }

    forms = spelling.forms(reading.name)
    for text in listed_keys(forms, @case) {
      invariant every node in found { is_candidate(@nodes, node, folder, entry, @case) }

      key: (Size, Text) = (folder, text)
      if @by_name.get(key) is some(node)
          and wanted(node)
          and forms.has(text)
          and entry.allows(reading, units, @link_sizes.get(node)) {
        found.push(node)
      }

      unusual = @by_loose_key.get(key) else continue
      for other in unusual {
        invariant every node in found { is_candidate(@nodes, node, folder, entry, @case) }

        if wanted(other.node)
            and spelling.any_form_fits(forms, other.forms, @case)
            and entry.allows(reading, units, @link_sizes.get(other.node)) {
          found.push(other.node)
        }
      }
    }
  }

  found.sort()
  found.dedup()
  found
}

// If case is ignored, every name may be looked for loosely, and in most alphabets they'd all have
// one skeleton. So then only a name with replacements goes by that.
fn listed_keys(forms: [Text], case: Case) -> Set<Text> {
  Set.of(forms.map(form => {
    if case is :matters or spelling.has_replacement(form) {
      spelling.skeleton(form, case)
    } else {
      case.key(form)
    }
  }))
}

// Returns the keys of all the listed names that may stand for this one.
fn present_keys(forms: [Text], case: Case) -> Set<Text> {
  var keys = listed_keys(forms, case)
  if case is :ignored {
    for form in forms {
      if not spelling.is_plain(form) { _ = keys.add(spelling.skeleton(form, case)) }
    }
  }

  keys
}
