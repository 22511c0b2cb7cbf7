// A snapshot of the surviving tree. No file is opened, and no link below the top is followed.
import file_details
import io
import system { FileKind, FileTime }

pub const top = 0

// `target` is empty unless this is a link.
pub data Facts {
  kind: FileKind,
  size: Int,
  permissions: Int,
  modified: FileTime,
  target: Text = "",
}

// `trouble` says why there are no facts, or why a folder's contents couldn't be read.
pub data Node { name: Text, parent: Size, facts: Facts? = none, trouble: Text? = none }

// Each node is one name in one folder. A node's parent comes before it, and the top is its own.
pub data Tree { nodes: List<Node> }

// Fails only if the top can't be read. Any other failure is kept with its node.
pub fn read(path: Path) -> Tree {
  var tree = Tree { nodes: [Node { name: "", parent: top }] }
  tree.add_contents(io.Folder.open_to_read(path), top)
  tree
}

fn Tree.add_contents(edit self, folder: io.Folder, parent: Size) fails io.Error {
  for name in folder.list_names() {
    at = @nodes.size
    @nodes.push(Node { name, parent })
    {
      @nodes[at].facts = examine(folder, name)
      if @nodes[at].facts?.kind is some(:folder) { @add_contents(folder.subfolder(name), at) }
    } catch e {
      @nodes[at].trouble = describe(e)
    }
  }
}

fn examine(folder: io.Folder, name: Str) -> Facts {
  found = file_details.metadata_in(folder, name) else fail folder.error(name, :changed)
  target = if found.kind is :link { file_details.link_target_in(folder, name) } else { [] }
  Facts {
    kind: found.kind,
    size: found.size,
    permissions: found.mode,
    modified: found.modified,
    target: system.decode_file_name(target),
  }
}

fn describe(failure: io.Error) -> Text {
  match failure.reason {
    :denied => "permission denied"
    :changed | :missing | :link | :not_folder => "it changed while it was being read"
    else => "{failure}"
  }
}

// Returns true if this node is a folder below the top, and all its names were read.
pub fn Tree.is_open(self, at: Size) -> Bool {
  @nodes[at].trouble is none and @nodes[at].facts?.kind is some(:folder)
}

// Maps each node that couldn't be read in full to the first one in it that has trouble.
pub fn Tree.blind_spots(self) -> Map<Size, Size> {
  claim every _, troubled in result {
    troubled < @nodes.size and @nodes[troubled].trouble is not none
  }

  var spots = Map<Size, Size>()
  for troubled, node in @nodes {
    if node.trouble is none { continue }
    var at: Size = troubled
    while not spots.has(at) {
      spots[at] = troubled
      at = @nodes[at].parent
    }
  }

  spots
}

// True if the node is this folder, or is in it at any depth.
pub spec fn Tree.is_within(self, node: Int, folder: Int) -> Bool {
  decreases max(node, 0)

  node == folder
    or (0 <= node < @nodes.size
      and @nodes[node].parent < node
      and @is_within(@nodes[node].parent, folder))
}

// Returns the nodes that are directly in each node.
pub fn Tree.children(self) -> List<List<Size>> {
  var children = List.filled(@nodes.size, List<Size>())
  for at in 1..@nodes.size { children[@nodes[at].parent].push(at) }
  children
}

pub fn Tree.path(self, node: Size) -> Text {
  var parts = List<Str>(), at = node
  while at != top {
    parts.push(@nodes[at].name)
    at = @nodes[at].parent
  }

  parts.reverse()
  parts.join("/")
}

// Returns the nodes in byte order of their paths.
pub fn Tree.in_path_order(self, nodes: [Size]) -> List<Size> {
  claim every node in result { nodes.has(node) }

  nodes.map(node => (system.raw_name_bytes(@path(node)), node)).sorted().map(pair => pair.1)
}
