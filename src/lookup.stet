// Finds the present files in a folder that a listed name could stand for.
import ./listing { Entry }
import ./sizes { Units }
import ./spelling
import ./tree { Tree }

// A name is matched `exactly` if some reading spells it with nothing replaced.
pub type Manner = exactly | loosely

// Both keys begin with a folder. A plain name is its own skeleton, so it's only in `by_name`.
pub type Index { by_name: Map<(Size, Text), Size>, by_skeleton: Map<(Size, Text), List<Size>> }

pub fn Index.new(present: Tree) -> Index {
  var index = Index { by_name: Map(), by_skeleton: Map() }
  for at in 1..present.nodes.size {
    node = present.nodes[at]
    index.by_name[(node.parent, node.name)] = at
    if spelling.is_plain(node.name) { continue }
    for skeleton in Set.of(spelling.forms(node.name).map(form => spelling.skeleton(form))) {
      index.by_skeleton.get_or_insert((node.parent, skeleton), []).push(at)
    }
  }

  index
}

// Returns the fitting nodes that are `wanted`, in order. That test comes first, as it's cheaper.
pub fn Index.find(
  self,
  present: Tree,
  folder: Size,
  entry: Entry,
  manner: Manner,
  units: Units,
  wanted: fn(Size) -> Bool,
) -> List<Size> {
  var found = List<Size>()
  for reading in entry.readings {
    if not reading.is_possible(units) { continue }
    if manner is :exactly {
      if spelling.has_replacement(reading.name) { continue }
      if @by_name.get((folder, reading.name)) is some(node) and wanted(node) { found.push(node) }
      continue
    }

    forms = spelling.forms(reading.name)
    for skeleton in Set.of(forms.map(form => spelling.skeleton(form))) {
      @each_with_skeleton(folder, skeleton, node => {
        if wanted(node)
            and spelling.any_form_fits(forms, spelling.forms(present.nodes[node].name)) {
          found.push(node)
        }
      })
    }
  }

  found.sort()
  found.dedup()
  found
}

fn Index.each_with_skeleton(self, folder: Size, skeleton: Text, visit: fn(Size)) {
  if @by_name.get((folder, skeleton)) is some(node) { visit(node) }
  unusual = @by_skeleton.get((folder, skeleton)) else return
  for node in unusual { visit(node) }
}
