// Judges a moved folder's contents as usual, by comparing just that part of the listing with just
// that part of the tree.
import ./compare
import ./details { Assumptions }
import ./ledger { Doubt, Finding }
import ./listing { Entry, Listing, Place }
import ./lookup { Index }
import ./rules
import ./tree { Node, Tree }
import ./variants { Variants }

// Each list is in order, and starts with a folder. The others are in it, or in another of them.
pub data Excerpt { entries: List<Size>, nodes: List<Size> }

// Returns a finding for each entry after the first.
pub fn Excerpt.judge(self, listed: Listing, present: Tree, assumed: Assumptions) -> List<Finding> {
  claim result.size == @entries.size - 1
  claim every at, finding in result {
    listed.entries.get(@entries[at + 1]) is some(entry)
      and rules.is_justified_elsewhere(finding, entry, present, assumed)
  }

  subtree = @tree(present)
  index = Index.new(subtree, assumed.case)
  compare.compare(@listing(listed), subtree, index, Variants.new(subtree, assumed.case), assumed)
    .map(finding => @in_whole_tree(finding))
}

fn Excerpt.listing(self, listed: Listing) -> Listing {
  entries = @entries[1..].map(at => {
    :inside(above) = listed.entries[at].place else panic("it's below the first")
    position = position_in(@entries, above)
    Entry { ..listed.entries[at], place: if position == 0 { :top } else { :inside(position - 1) } }
  })

  Listing { roles: [], entries, layout: listed.layout, top: [], literal_top: [] }
}

fn Excerpt.tree(self, present: Tree) -> Tree {
  nodes = @nodes.map(at => {
    node = present.nodes[at]
    Node {
      ..node,
      parent: if at == @nodes[0] { tree.top } else { position_in(@nodes, node.parent) },
    }
  })

  Tree { nodes }
}

fn position_in(sorted: [Size], wanted: Size) -> Size { sorted.partition_point(at => at < wanted) }

fn Excerpt.in_whole_tree(self, finding: Finding) -> Finding {
  Finding {
    verdict: if finding.verdict is :unknown(doubt) {
      :unknown(@doubt(doubt))
    } else {
      finding.verdict
    },
    file: finding.file.map(node => @nodes[node]),
  }
}

fn Excerpt.doubt(self, doubt: Doubt) -> Doubt {
  match doubt {
    :unreadable(node) => :unreadable(@nodes[node])
    :merged(namesake, found_in) => :merged(@nodes[namesake], @nodes[found_in])
    :several(files) => :several(files.map(node => @nodes[node]))
    :contested(files) => :contested(files.map(node => @nodes[node]))
    :maybe_merged(_) => panic("a comparison leaves no guesses")
    :elsewhere(_, _) => panic("a comparison looks nowhere else")
    :lost_heading | :has_slash | :folder_in_doubt | :behind_link | :listed_twice(_) | :cut_off =>
      doubt
    :block_size | :time_zone | :year => doubt
  }
}
