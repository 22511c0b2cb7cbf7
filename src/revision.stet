// The findings, as they're revised by looking elsewhere for what's missing, and what's still spare.
import ./details { Assumptions }
import ./ledger { Finding }
import ./listing { Listing }
import ./spare { Spare }
import ./tree { Tree }

pub type Revision {
  pub readonly listed: read Listing,
  pub readonly present: read Tree,
  pub readonly assumed: read Assumptions,
  pub readonly findings: List<Finding>,
  pub readonly spare: Spare,
}

pub fn Revision.new(
  listed: Listing,
  present: Tree,
  assumed: Assumptions,
  first: [Finding],
) -> Revision {
  Revision { listed, present, assumed, findings: first, spare: Spare.new(listed, present, first) }
}

pub fn Revision.is_missing(self, entry: Size) -> Bool { @findings[entry].verdict is :missing(_) }

fn Revision.record(edit self, entry: Size, take finding: Finding) {
  require @is_missing(entry)
  require if finding.file is some(file) { @spare.has(file) }

  if finding.file is some(file) { @spare.take_out(file) }
  @findings[entry] = finding
}

pub fn Revision.move(edit self, entry: Size, place: Size) {
  node = @present.nodes[place]
  facts = node.facts else panic("it was seen to fit")
  found = details.differences(@listed.entries[entry], node.name, facts, @assumed)
  @record(entry, Finding { verdict: :moved(found), file: place })
}

// Gives up on an entry that could have moved to any of these places, which have to be held too.
pub fn Revision.tie(edit self, entry: Size, places: Frozen<List<Size>>, is_contested: Bool) {
  @record(entry, Finding { verdict: :unknown(:elsewhere(places, is_contested)) })
}

pub fn Revision.hold(edit self, places: [Size]) { @spare.hold(places) }

pub fn Revision.hint(edit self, entry: Size, file: Size) {
  @record(entry, Finding { verdict: @findings[entry].verdict, hint: file })
}
