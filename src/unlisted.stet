// Chooses the lines for what's spare. A folder with only spare things inside is one line.
import ./spare { Spare }
import ./tree { Tree }

// A spare node, and the count of those below it that have no lines of their own.
pub data Extra { node: Size, more_inside: Size }

// Returns them in byte order of their paths.
pub fn find(present: Tree, spare: Spare) -> List<Extra> {
  is_mixed = mixed(present, spare)
  var inside = List.filled(present.nodes.size, Size(0)), shown = List<Size>()
  for node in reverse 1..present.nodes.size {
    parent = present.nodes[node].parent
    if not is_mixed[parent] {
      inside[parent] += 1 + inside[node]
    } else if spare.has(node) {
      shown.push(node)
    }
  }

  present.in_path_order(shown).map(node => Extra { node, more_inside: inside[node] })
}

// Says of each node whether it, or anything below it, isn't spare or couldn't be read.
fn mixed(present: Tree, spare: Spare) -> List<Bool> {
  var is_mixed = List.filled(present.nodes.size, false)
  for start, node in present.nodes {
    if spare.has(start) and node.trouble is none { continue }
    var at: Size = start
    while not is_mixed[at] {
      is_mixed[at] = true
      at = present.nodes[at].parent
    }
  }

  is_mixed
}
