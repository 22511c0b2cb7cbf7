// Finds present names by a listed one, on shelves that may each hold names from the whole tree. A
// name is only compared with the others if it has replacements.
import ./spelling

// A name with no replacements only stands for one that shares a form with it.
type Label = form(Text) | skeleton(Text)

pub type Catalog<Shelf: Key + Copy + Owned> {
  nodes: Map<(Shelf, Label), List<Size>>,
  unusual_forms: Map<Size, List<Text>>,
}

pub fn Catalog.new() -> Catalog<Shelf> { Catalog { nodes: Map(), unusual_forms: Map() } }

// Puts the node on each of these shelves.
pub fn Catalog.add(edit self, shelves: [Shelf], node: Size, name: Str) {
  var labels: List<Label> = [:form(name)]
  if not spelling.is_plain(name) {
    forms = spelling.forms(name)
    for form in forms {
      _ = labels.push_unique(:form(form))
      _ = labels.push_unique(:skeleton(spelling.skeleton(form)))
    }

    @unusual_forms[node] = forms
  }

  for shelf in shelves {
    for label in labels { @nodes.get_or_insert((shelf, label), []).push(node) }
  }
}

// Returns the nodes on this shelf that one of the names may stand for, in order. Since names can be
// slow to compare, `pick` first chooses among those that are likely, in the order they were added.
pub fn Catalog.find(
  self,
  shelf: Shelf,
  names: [Text],
  pick: fn([Size]) -> List<Size>,
) -> List<Size> {
  var found = List<Size>()
  for name in names {
    for form in spelling.forms(name) {
      if spelling.has_replacement(form) {
        likely = @nodes.get((shelf, :skeleton(spelling.skeleton(form)))) else continue
        found.append(
          pick(likely).filter(node => spelling.any_form_fits([form], @unusual_forms[node]))
        )
      } else {
        found.append(pick(@nodes.get((shelf, :form(form))) else continue))
      }
    }
  }

  found.sort()
  found.dedup()
  found
}
