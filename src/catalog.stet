// Finds present names by a listed one, on shelves that may each hold names from the whole tree. A
// name is only compared with those that share its label.
//
// lookup.stet does this for one folder. Its key leaves out all that isn't ASCII, so across a tree
// it would put every name in another alphabet together. The labels here are finer, but cost more to
// make, so only --moves and --unlisted pay for them. They take any spelling alike, and aren't
// proved.
import ./casing { Case }
import ./spelling

// A name with no replacements only stands for one that shares the key of a form with it.
type Label = form(Text) | mask(Text)

// The characters and the bytes in a run of characters that a replacement may stand for, in some
// case.
data Run { letters: Int, bytes: Int }

// `mask` has one ? for each run. A form can only fit another that has the same mask.
data Form { text: Text, mask: Text, runs: List<Run>, is_garbled: Bool }

fn Form.new(text: Str, case: Case) -> Form {
  var form = Form { text, mask: "", runs: [], is_garbled: spelling.is_garbled_pattern(text) }
  for letter in text.chars {
    if letter is ' '..='~' and letter != '?' and case.ascii_key(letter) is some(key) {
      form.mask.push_char(key)
      continue
    }

    if not form.mask.ends_with("?") {
      form.mask.push('?')
      form.runs.push(Run { letters: 0, bytes: 0 })
    }

    edit run = form.runs[form.runs.size - 1]
    run.letters += 1
    run.bytes += max(letter.utf8_size(), case.other(letter).utf8_size())
  }

  form
}

// The lengths of the runs rule out most names, and are far cheaper to compare.
fn Form.may_stand_for(self, present: Form, case: Case) -> Bool {
  if @runs.size != present.runs.size { return false }
  for at, run in present.runs {
    // A garbled ı has two bytes, but may be I now.
    if not (run.letters <= @runs[at].letters and (@is_garbled or @runs[at].letters <= run.bytes)) {
      return false
    }
  }

  spelling.any_form_fits([@text], [present.text], case)
}

pub type Catalog<Shelf: Key + Copy + Owned> {
  nodes: Map<(Shelf, Label), List<Size>>,
  forms: List<List<Form>>,  // of each node that may have to be compared
  case: Case,
}

pub fn Catalog.new(case: Case) -> Catalog<Shelf> { Catalog { nodes: Map(), forms: [], case } }

// Puts the node on each of these shelves.
pub fn Catalog.add(edit self, shelves: [Shelf], node: Size, name: Str) {
  var labels: List<Label> = [:form(@case.key(name))]
  is_plain = spelling.is_plain(name)
  if not is_plain or @case is :ignored {
    forms = spelling.forms(name).map(text => Form(text, @case))
    for form in forms {
      _ = labels.push_unique(:form(@case.key(form.text)))
      if not is_plain { _ = labels.push_unique(:mask(form.mask)) }
    }

    @forms.grow_to(node + 1, [])
    @forms[node] = forms
  }

  for shelf in shelves {
    for label in labels { @nodes.get_or_insert((shelf, label), []).push(node) }
  }
}

// Returns the `wanted` nodes on this shelf that one of the names may stand for, in order. It may
// stop once it has `enough`.
pub fn Catalog.find(
  self,
  shelf: Shelf,
  names: [Text],
  wanted: fn(Size) -> Bool,
  enough: Size? = none,
) -> List<Size> {
  @find_among(shelf, names, nodes => (0, nodes.size), wanted, enough)
}

// The same, but `narrow` is given the likely nodes in the order they were added, and says where to
// start and stop.
pub fn Catalog.find_among(
  self,
  shelf: Shelf,
  names: [Text],
  narrow: fn([Size]) -> (Size, Size),
  wanted: fn(Size) -> Bool,
  enough: Size? = none,
) -> List<Size> {
  var found = Set<Size>()
  for form in names.flat_map(name => spelling.forms(name)) {
    pattern = if spelling.has_replacement(form) { Form(form, @case) } else { none }
    label: Label = if pattern is some(loose) { :mask(loose.mask) } else { :form(@case.key(form)) }

    likely = @nodes.get((shelf, label)) else continue
    (start, end) = narrow(likely)
    for node in likely[start..end] {
      if found.size == enough { break }
      if not wanted(node) { continue }
      fits = if pattern is some(loose) {
        @forms[node].any(other => loose.may_stand_for(other, @case))
      } else {
        @case is :matters or @forms[node].any(other => @case.are_same(form, other.text))
      }

      if fits { _ = found.add(node) }
    }
  }

  found.keys().sorted()
}
