// Weighs the present files that an entry could be, by how much of its row each one bears out.
import ./details { Assumptions, Differences }
import ./listing { Listing, Place }
import ./lookup { Index, Manner }
import ./tree { Tree }

pub data Evidence {
  listed: read Listing,
  present: read Tree,
  index: read Index,
  assumed: read Assumptions,
  contents: Map<Place, List<Size>>,
}

// The files that fit an entry best, which all have this score.
pub data Choice { entry: Size, score: Int, files: List<Size> }

pub fn Evidence.has_contents(self, entry: Size) -> Bool { @contents.has(:inside(entry)) }

// Returns none if the node couldn't be examined.
pub fn Evidence.differences(self, entry: Size, file: Size) -> Differences? {
  node = @present.nodes[file]
  details.differences(@listed.entries[entry], node.name, try node.facts, @assumed)
}

pub fn Evidence.best_choice(
  self,
  folder: Size,
  entry: Size,
  manner: Manner,
  is_free: fn(Size) -> Bool,
) -> Choice? {
  files = @index.find(@present, folder, @listed.entries[entry], manner, is_free)
  scores = files.map(file => @differences(entry, file)?.score() else 0)
  score = try scores.max()
  var best = List<Size>()
  for at, file in files {
    if scores[at] == score { best.push(file) }
  }

  Choice { entry, score, files: best }
}
