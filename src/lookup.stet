// Finds the present files in a folder that a listed name could stand for. Every comparison uses it,
// so it stores little for a plain name, tells exact spellings from loose ones, and is proved to
// find what the rules need. Its loose keys are too coarse for a whole tree, which is catalog.stet's
// job.
import ./casing { Case }
import ./listing { Entry }
import ./names { Reading }
import ./sizes { Units }
import ./spelling
import ./tree { Node, Tree }

// A name is matched `exactly` if some reading spells it with nothing replaced.
pub type Manner = exactly | loosely

// Both keys begin with a folder. If case matters, a plain name is its own loose key, so it's only
// in `by_name`.
pub type Index {
  by_name: Map<(Size, Text), Size>,
  by_loose_key: Map<(Size, Text), List<Unusual>>,
  link_sizes: Map<Size, Int>,
  pub readonly case: Case,
  pub readonly nodes: ProofOnly<List<Node>>,  // those of the tree that it was made from
}
  claim every key, node in @by_name { is_in(@nodes, node, key.0) and @nodes[node].name == key.1 }
  claim every key, unusual in @by_loose_key {
    every other in unusual {
      is_in(@nodes, other.node, key.0)
        and other.forms == spelling.forms(@nodes[other.node].name)
        and other.forms.has(@nodes[other.node].name)
    }
  }
  claim every node in 1..@nodes.size { @by_name.has((@nodes[node].parent, @nodes[node].name)) }
  claim if @case is :ignored {
    every node in 1..@nodes.size { is_under_key(@by_loose_key, @nodes, node) }
  }

spec fn is_under_key(
  by_loose_key: Map<(Size, Text), List<Unusual>>,
  nodes: [Node],
  at: Int,
) -> Bool {
  nodes.get(at) is some(node)
    and (spelling.has_replacement(node.name)
      or (by_loose_key.get((node.parent, Case.ignored.key(node.name))) is some(unusual)
        and any other in unusual { other.node == at }))
}

spec fn is_in(nodes: [Node], node: Int, folder: Int) -> Bool {
  0 < node < nodes.size and nodes[node].parent == folder
}

// True if the node is in this folder, and some reading of the entry may be a spelling of its name.
pub spec fn is_candidate(nodes: [Node], node: Int, folder: Int, entry: Entry, case: Case) -> Bool {
  opaque

  is_in(nodes, node, folder) and any reading in entry.readings {
    reading.name == nodes[node].name
      or spelling.forms(reading.name).has(nodes[node].name)
      or spelling.any_form_fits(
        spelling.forms(reading.name),
        spelling.forms(nodes[node].name),
        case,
      )
  }
}

// True if the entry spells this node's name, apart from any case that's ignored, and no other in
// the folder has that name.
pub spec fn is_spelled(
  nodes: [Node],
  node: Int,
  folder: Int,
  entry: Entry,
  units: Units,
  case: Case,
) -> Bool {
  opaque

  is_in(nodes, node, folder)
    and (every other in 1..nodes.size {
      if nodes[other].parent == folder and nodes[other].name == nodes[node].name { other == node }
    })
    and any reading in entry.readings { spells(reading, nodes[node].name, units, case) }
}

spec fn spells(reading: Reading, name: Str, units: Units, case: Case) -> Bool {
  case.are_same(reading.name, name)
    and case.key(reading.name) == case.key(name)
    and not spelling.has_replacement(reading.name)
    and not spelling.has_replacement(name)
    and (not reading.has_wrong_length or units.bare != 1)
}

// True if a search in this manner is sure to find a node that the entry spells.
pub spec fn is_thorough(manner: Manner, case: Case) -> Bool {
  (manner is :exactly) == (case is :matters)
}

// The forms are kept because a name full of replacements is tried against many files.
data Unusual { node: Size, forms: List<Text> }

pub fn Index.new(present: Tree, case: Case = :matters) -> Index {
  claim result.nodes == present.nodes and result.case == case

  var by_name = Map<(Size, Text), Size>(), by_loose_key = Map<(Size, Text), List<Unusual>>()
  var link_sizes = Map<Size, Int>()
  for at in 1..present.nodes.size {
    invariant if case is :ignored {
      every done in 1..at { is_under_key(by_loose_key, present.nodes, done) }
    }

    node = present.nodes[at]
    if node.facts is some(facts) and facts.kind is :link { link_sizes[at] = facts.size }
    by_name[(node.parent, node.name)] = at
    if case is :matters and spelling.is_plain(node.name) { continue }
    forms = spelling.forms(node.name)
    keys = present_keys(forms, case)
    for key in keys {
      invariant if case is :ignored {
        every done in 1..at { is_under_key(by_loose_key, present.nodes, done) }
      }

      invariant if case is :ignored {
        _rest.has(case.key(node.name)) or is_under_key(by_loose_key, present.nodes, at)
      }

      by_loose_key.get_or_insert((node.parent, key), []).push(Unusual { node: at, forms })
    }
  }

  Index { by_name, by_loose_key, link_sizes, case, nodes: proof_only(present.nodes) }
}

// Returns the fitting nodes that are `wanted`, in order. That test comes first, as it's cheaper.
pub fn Index.find(
  self,
  folder: Size,
  entry: Entry,
  manner: Manner,
  units: Units,
  wanted: fn(Size) -> Bool,
) -> List<Size> {
  claim every node in result { is_candidate(@nodes, node, folder, entry, @case) }
  claim every node in 0..@nodes.size {
    if is_thorough(manner, @case)
        and is_spelled(@nodes, node, folder, entry, units, @case)
        and wanted(node) {
      result.has(node)
    }
  }

  var found = List<Size>()
  for at, reading in entry.readings {
    invariant every node in found { is_candidate(@nodes, node, folder, entry, @case) }
    invariant if manner is :exactly {
      every earlier in entry.readings[..at] {
        if earlier.is_possible(units)
            and not spelling.has_replacement(earlier.name)
            and @by_name.get((folder, earlier.name)) is some(node)
            and wanted(node) {
          found.has(node)
        }
      }
    }

    invariant if manner is :loosely and @case is :ignored {
      every earlier in entry.readings[..at] {
        every node in 1..@nodes.size {
          if @nodes[node].parent == folder
              and spells(earlier, @nodes[node].name, units, @case)
              and wanted(node) {
            found.has(node)
          }
        }
      }
    }

    if manner is :exactly {
      if spelling.has_replacement(reading.name) { continue }
      if @by_name.get((folder, reading.name)) is some(node)
          and wanted(node)
          and entry.allows(reading, units, @link_sizes.get(node)) {
        found.push(node)
      }

      continue
    }

    forms = spelling.forms(reading.name)
    spec before = found
    keys = listed_keys(forms, @case)
    for text in keys {
      invariant every node in found { is_candidate(@nodes, node, folder, entry, @case) }
      invariant every node in before { found.has(node) }
      invariant every node in 1..@nodes.size {
        if @case is :ignored
            and @nodes[node].parent == folder
            and spells(reading, @nodes[node].name, units, @case)
            and wanted(node) {
          found.has(node) or _rest.has(@case.key(reading.name))
        }
      }

      key: (Size, Text) = (folder, text)
      if @by_name.get(key) is some(node)
          and wanted(node)
          and forms.has(text)
          and entry.allows(reading, units, @link_sizes.get(node)) {
        found.push(node)
      }

      unusual = @by_loose_key.get(key) else continue
      spec so_far = found
      for tried, other in unusual {
        invariant every node in found { is_candidate(@nodes, node, folder, entry, @case) }
        invariant every node in so_far { found.has(node) }
        invariant every done in unusual[..tried] {
          if spells(reading, @nodes[done.node].name, units, @case) and wanted(done.node) {
            found.has(done.node)
          }
        }

        if wanted(other.node)
            and spelling.any_form_fits(forms, other.forms, @case)
            and entry.allows(reading, units, @link_sizes.get(other.node)) {
          found.push(other.node)
        }
      }
    }
  }

  found.sort()
  found.dedup()
  found
}

spec fn has_keys(keys: Set<Text>, forms: [Text], case: Case) -> Bool {
  every form in forms {
    if case is :ignored and not spelling.has_replacement(form) { keys.has(case.key(form)) }
  }
}

// If case is ignored, every name may be looked for loosely, and in most alphabets they'd all have
// one skeleton. So then only a name with replacements goes by that.
fn listed_keys(forms: [Text], case: Case) -> Set<Text> {
  claim has_keys(result, forms, case)

  Set.of(forms.map(form => {
    if case is :matters or spelling.has_replacement(form) {
      spelling.skeleton(form, case)
    } else {
      case.key(form)
    }
  }))
}

// Returns the keys of all the listed names that may stand for this one.
fn present_keys(forms: [Text], case: Case) -> Set<Text> {
  claim has_keys(result, forms, case)

  var keys = listed_keys(forms, case)
  if case is :ignored {
    for form in forms {
      if not spelling.is_plain(form) { _ = keys.add(spelling.skeleton(form, case)) }
    }
  }

  keys
}
