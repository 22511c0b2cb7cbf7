// Chooses the lines for what's spare. A folder with only spare things inside is one line.
import ./spare { Spare }
import ./tree { Tree }

// A spare node, and the count of those below it that have no lines of their own.
pub data Extra { node: Size, more_inside: Size }

// Returns them in byte order of their paths.
pub fn find(present: Tree, spare: Spare) -> List<Extra> {
  claim every extra in result {
    spare.includes(extra.node) and every node in 0..present.nodes.size {
      if extra.more_inside > 0 and present.is_within(node, extra.node) { spare.includes(node) }
    }
  }

  is_mixed = mixed(present, spare)
  var inside = List.filled(present.nodes.size, Size(0)), shown = List<Size>()
  for node in reverse 1..present.nodes.size {
    invariant every at, count in inside { count == 0 or not is_mixed[at] }
    invariant every at in shown { spare.includes(at) and at < present.nodes.size }

    parent = present.nodes[node].parent
    if not is_mixed[parent] {
      inside[parent] += 1 + inside[node]
    } else if spare.has(node) {
      shown.push(node)
    }
  }

  prove every folder in shown {
    every node in 0..present.nodes.size {
      if inside[folder] > 0 and present.is_within(node, folder) { not is_mixed[node] }
    }
  } by {
    is_spare_throughout(is_mixed, present, spare, node, folder)
  }

  present.in_path_order(shown).map(node => Extra { node, more_inside: inside[node] })
}

// Says of each node whether it, or anything below it, isn't spare or couldn't be read.
fn mixed(present: Tree, spare: Spare) -> List<Bool> {
  claim are_mixed(result, present, spare)

  var is_mixed = List.filled(present.nodes.size, false)
  for start, node in present.nodes {
    if spare.has(start) and node.trouble is none { continue }
    var at: Size = start
    while not is_mixed[at] {
      invariant every done in 0..=start { is_mixed[done] or spare.includes(done) or done == at }
      invariant every i, other in present.nodes {
        not is_mixed[i] or is_mixed.get(other.parent) == true or other.parent == at
      }

      is_mixed[at] = true
      at = present.nodes[at].parent
    }
  }

  is_mixed
}

// True if whatever isn't spare is mixed, and so is the folder of whatever is mixed.
spec fn are_mixed(is_mixed: [Bool], present: Tree, spare: Spare) -> Bool {
  is_mixed.size == present.nodes.size and every at, node in present.nodes {
    (is_mixed[at] or spare.includes(at)) and (not is_mixed[at] or is_mixed.get(node.parent) == true)
  }
}

proof fn is_spare_throughout(
  is_mixed: [Bool],
  present: Tree,
  spare: Spare,
  node: Int,
  folder: Int,
) {
  require are_mixed(is_mixed, present, spare) and 0 <= node < present.nodes.size
  claim if present.is_within(node, folder) and is_mixed.get(folder) == false { not is_mixed[node] }
  decreases node

  parent = present.nodes[node].parent
  if parent < node {
    is_spare_throughout(is_mixed, present, spare, parent, folder)
  }
}
