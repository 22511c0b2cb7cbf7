// Finds the entry of the folder that a heading names, though its row may spell it differently.
import ./headings { Shape }
import ./listing { Place }
import ./quoting
import ./spelling

// The folders that are spelled alike in one place, as d? and d? are. Their headings come in the
// same order as their rows, so `visits` says whose turn it is.
type Namesakes { entries: List<Size> = [], visits: Size = 0 }

pub type Folders {
  headed: Set<List<Text>>,  // the paths that have a heading
  has_quotes: Bool,         // if no heading is quoted, then a row's quotes are part of its name
  by_name: Map<(Place, Text), Namesakes> = Map(),
  // The rows that no heading spells exactly, by their names with the spaces tidied. An editor trims
  // the end of a row, but a heading's colon protects it.
  unheaded: Map<(Place, Text), Text> = Map(),
}

pub fn Folders.new(shapes: [Shape]) -> Folders {
  var folders = Folders { headed: Set(), has_quotes: false }
  for shape in shapes {
    if shape is :heading(heading) | :possible(heading) {
      _ = folders.headed.add(heading.path)
      if heading.is_quoted { folders.has_quotes = true }
    }
  }

  folders
}

pub fn Folders.add(edit self, place: Place, name: Str, entry: Size) {
  @by_name.get_or_insert((place, name), Namesakes {}).entries.push(entry)
}

// Adds a row that's under the heading with this path.
pub fn Folders.add_row(edit self, place: Place, path: [Text], written: Str, entry: Size) {
  text = written.trim_suffix("/")
  unquoted = if @has_quotes { quoting.unquote(text) } else { none }
  name: Text = unquoted else quoting.unescape(text) else text
  @add(place, name, entry)
  if not @headed.has(path + [name]) { @unheaded[(place, spelling.tidy_spaces(name))] = name }
}

fn Folders.key(self, place: Place, name: Str) -> (Place, Text) {
  if @by_name.has((place, name)) { return (place, name) }
  (place, @unheaded.get((place, spelling.tidy_spaces(name))) else name)
}

// Moves on to the next folder of this name, since a heading for it has come.
pub fn Folders.visit(edit self, place: Place, name: Str) {
  // From now on the row goes by this heading's spelling, so that no other spelling can share it.
  if not @by_name.has((place, name)) {
    @by_name[(place, name)] = @by_name.swap_remove(@key(place, name)) else panic("it was found")
    _ = @unheaded.swap_remove((place, spelling.tidy_spaces(name)))
  }

  @by_name[(place, name)].visits += 1
}

// Returns true if each folder of this name has had its heading, but another could be printed alike.
pub fn Folders.may_have_twin(self, place: Place, name: Str) -> Bool {
  spelling.has_replacement(name)
    and @by_name.get((place, name)) is some(namesakes)
    and namesakes.visits == namesakes.entries.size
}

pub fn Folders.find(self, place: Place, name: Str) -> Size? {
  namesakes = try @by_name.get(@key(place, name))
  namesakes.entries[max(namesakes.visits - 1, 0) % namesakes.entries.size]
}

// Returns true if this path below the top names a folder that has an entry already.
pub fn Folders.has_path(self, path: [Text]) -> Bool {
  var place = Place.top
  for name in path { place = :inside(@find(place, name) else return false) }
  true
}
