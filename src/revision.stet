// The findings, as they're revised by looking elsewhere for what's missing, and what's still spare.
import ./details { Assumptions }
import ./excerpt { Excerpt }
import ./ledger { Finding }
import ./listing { Listing, Place }
import ./rules
import ./spare { Spare }
import ./tree { Tree }
import ./variants { Variants }

pub type Revision {
  pub readonly listed: read Listing,
  pub readonly present: read Tree,
  pub readonly assumed: read Assumptions,
  pub readonly first: [Finding],
  pub readonly findings: List<Finding>,
  pub readonly spare: Spare,
  contents: Map<Place, List<Size>>,
}
  claim rules.are_revised(@findings, @first, @listed, @present, @assumed)
  claim @spare.excludes(@findings)

pub fn Revision.new(
  listed: Listing,
  present: Tree,
  variants: Variants,
  assumed: Assumptions,
  first: [Finding],
) -> Revision {
  proved require rules.are_justified(first, listed, present, assumed)

  Revision {
    listed,
    present,
    assumed,
    first,
    findings: first,
    spare: Spare.new(listed, present, variants, first),
    contents: listed.contents(),
  }
}

pub fn Revision.is_missing(self, entry: Size) -> Bool { @findings[entry].verdict is :missing(_) }

// Returns the missing entries that are listed directly in this one.
pub fn Revision.missing_in(self, folder: Size) -> List<Size> {
  (@contents.get(:inside(folder)) else return []).filter(entry => @is_missing(entry))
}

// Returns `start` and all that can be reached from it, in order.
fn with_all_below(start: Size, inside: fn(Size) -> List<Size>) -> List<Size> {
  var found: List<Size> = [start], done = 0
  while done < found.size {
    found.append(inside(found[done]))
    done += 1
  }

  found.sort()
  found
}

fn Revision.record(edit self, entry: Size, take finding: Finding) {
  require @is_missing(entry)
  require if finding.file is some(file) { @spare.has(file) }
  proved require if @listed.entries.get(entry) is some(wanted) {
    rules.is_justified_elsewhere(finding, wanted, @present, @assumed)
  }

  if finding.file is some(file) { @spare.take_out(file) }
  @findings[entry] = finding
}

pub fn Revision.move(edit self, entry: Size, place: Size) {
  node = @present.nodes[place]
  facts = node.facts else panic("it was seen to fit")
  found = details.differences(@listed.entries[entry], node.name, facts, @assumed)
  @record(entry, Finding { verdict: :moved(found), file: place })
  if @contents.has(:inside(entry)) { @judge_contents(entry, place) }
}

fn Revision.judge_contents(edit self, folder: Size, place: Size) {
  excerpt = Excerpt {
    entries: with_all_below(folder, entry => @missing_in(entry)),
    nodes: with_all_below(place, node => @spare.children[node].filter(child => @spare.has(child))),
  }

  inside = excerpt.entries[1..]
  for at, finding in excerpt.judge(@listed, @present, @assumed) { @record(inside[at], finding) }
  @spare.hold_doubted(@listed, @present, @findings, inside)
}

// Gives up on an entry that could have moved to any of these places, which have to be held too.
pub fn Revision.tie(edit self, entry: Size, places: Frozen<List<Size>>, is_contested: Bool) {
  @record(entry, Finding { verdict: :unknown(:elsewhere(places, is_contested)) })
  for inside in with_all_below(entry, folder => @missing_in(folder))[1..] {
    @record(inside, Finding { verdict: :unknown(:folder_in_doubt) })
  }
}

pub fn Revision.hold(edit self, places: [Size]) { @spare.hold(places) }

pub fn Revision.hint(edit self, entry: Size, file: Size) {
  require @is_missing(entry)

  @record(entry, Finding { verdict: @findings[entry].verdict, hint: file })
}
