// Decides whether a row that may be cut off could be the start of a present file's row.
import ./casing { Case }
import ./names
import ./quoting
import ./spelling { Start }
import ./tree { Node }

// The row has a link's whole name, in one of these spellings, and stops before its target ends.
data LinkStart { names: List<Text>, target: Start }

pub type RowStart { name: Start, links: List<LinkStart>, case: Case }

// `written` is what the row has after its date.
pub fn RowStart.new(written: Str, case: Case) -> RowStart {
  var links = List<LinkStart>()
  for at in 1..=min(written.size, names.max_written_name) {
    name = written.slice(0, at) else continue
    rest = written.last_bytes(written.size - at)
    target = if names.arrow.starts_with(rest) {
      ""
    } else {
      rest.strip_prefix(names.arrow) else continue
    }

    links.push(LinkStart { names: names.spellings(name, "@"), target: start_of(target, :matters) })
  }

  RowStart { name: start_of(written, case), links, case }
}

fn start_of(written: Str, case: Case) -> Start { Start.new(quoting.beginnings(written), case) }

pub fn RowStart.fits_name(self, name: Str) -> Bool { @name.may_begin(name) }

// A node that couldn't be examined may be a link to anywhere.
pub fn RowStart.fits(self, node: Node) -> Bool {
  if @fits_name(node.name) { return true }
  if node.facts is some(facts) and facts.kind is not :link { return false }
  @links.any(link => {
    link.names.any(name => spelling.may_stand_for(name, node.name, @case))
      and (node.facts.map(facts => link.target.may_begin(facts.target)) else true)
  })
}
