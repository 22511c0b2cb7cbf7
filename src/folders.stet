// Finds the entry of the folder that a heading names, though its row may spell it differently.
import ./headings { Heading }
import ./listing { Place }
import ./quoting
import ./rows { Row }
import ./spelling
import ./structure { Shape }
import ./wrapping

// The folders that are spelled alike in one place, as d? and d? are. Their headings come in the
// same order as their rows, so `visits` says whose turn it is. If their rows are repeated, so are
// their headings.
type Namesakes { entries: List<Size> = [], visits: Size = 0, is_repeated: Bool = false }

// A folder's name as the heading at this index has it.
pub data Mention { at: Int, name: Text, literal: Text }

// The heading that spells a row's name together with this many of the pieces after it. There's only
// more than one mention if the heading was wrapped too, which can leave a space in doubt.
pub data WholeName { mentions: List<Mention>, pieces: Size }

pub fn WholeName.name(self) -> Str { @mentions[0].name }

pub type Folders {
  headed: Set<List<Text>>,  // the paths that have a heading
  has_quotes: Bool,         // if no heading is quoted, then a row's quotes are part of its name
  by_name: Map<(Place, Text), Namesakes> = Map(),
  // The rows that no heading spells exactly, by their names with the spaces tidied. An editor trims
  // the end of a row, but a heading's colon protects it.
  unheaded: Map<(Place, Text), Text> = Map(),
  // The headings that no unbroken row spells, by the folder above and the name with its spaces
  // tidied. Only these can belong to a wrapped row.
  rowless: Map<List<Text>, Map<Text, List<Mention>>> = Map(),
  taken: Set<Int> = Set(),  // the indexes of those that a wrapped row has been joined to
}

pub fn Folders.new(shapes: [Shape], table_rows: [Row?], top: [Text]) -> Folders {
  var folders = Folders { headed: Set.of([copy top]), has_quotes: false }
  for at, shape in shapes {
    if shape is :heading(heading) | :possible(heading) {
      folders.add_mentions(at, heading)
      _ = folders.headed.add(heading.path)
      if heading.is_quoted { folders.has_quotes = true }
    } else if shape is :broken(wholes) {
      // In reverse, a space comes before a line break, as the likelier.
      for heading in reverse wholes {
        above = heading.path.first_items(max(heading.path.size - 1, 0))
        if not folders.headed.has(above) { continue }  // Its row couldn't be placed.
        folders.add_mentions(at, heading)
        if heading.is_quoted { folders.has_quotes = true }
      }
    }
  }

  var path = copy top
  for at, shape in shapes {
    if shape is :heading(heading) | :possible(heading) { path = heading.path }
    if table_rows[at] is some(row) and row.kind is :folder and not wrapping.may_go_on(shapes, at) {
      name = folders.name_of(row.name)
      edit by_name = folders.rowless.get(path) else continue
      edit mentions = by_name.get(spelling.tidy_spaces(name)) else continue
      _ = mentions.remove(mentions.find_last_where(mention => mention.name == name) else continue)
    }
  }

  folders
}

// Notes the heading's folder, and any above it whose own headings are lost.
fn Folders.add_mentions(edit self, at: Int, heading: Heading) {
  for depth in reverse 0..heading.path.size {
    name = heading.path[depth]
    above = heading.path[..depth]
    edit by_name = @rowless.get_or_insert(above, Map())
    mention = Mention { at, name, literal: heading.literal[depth] }
    by_name.get_or_insert(spelling.tidy_spaces(name), []).push(mention)
    if @headed.has(above) { return }
  }
}

fn Folders.name_of(self, written: Str) -> Text {
  text = written.trim_suffix("/")
  unquoted = if @has_quotes { quoting.unquote(text) } else { none }
  unquoted else quoting.unescape(text) else text
}

// Finds the heading of a folder whose name may go on in `rest`. Its row is under the heading with
// this path. The most pieces win, and rows that fit several headings take them in order.
pub fn Folders.take_whole_name(edit self, path: [Text], first: Str, rest: [Text]) -> WholeName? {
  by_name = try @rowless.get(path)
  for pieces in reverse 1..=rest.size {
    var fitting = List<Mention>()
    for written in wrapping.joins(first, rest[..pieces]) {
      fitting.extend(by_name.get(spelling.tidy_spaces(@name_of(written))) else continue)
    }

    at = fitting.map(mention => mention.at).min_by(index => (@taken.has(index), index))
      else continue
    _ = @taken.add(at)
    return WholeName { mentions: fitting.filter(mention => mention.at == at), pieces }
  }

  none
}

pub fn Folders.add(edit self, place: Place, name: Str, entry: Size) {
  @by_name.get_or_insert((place, name), Namesakes {}).entries.push(entry)
}

// Adds a row that's under the heading with this path.
pub fn Folders.add_row(edit self, place: Place, path: [Text], row: Row, entry: Size) {
  written = @with_own_blanks(path, row)
  name = @name_of(written)
  @add(place, name, entry)
  if @has_heading(path, name) { return }
  @unheaded[(place, spelling.tidy_spaces(quoting.unescape_trimmed(written) else name))] = name
}

// A heading shows whether the blanks after a folder's name are its own. Names that were printed
// alike have to lose any others now, to take their headings in turn.
fn Folders.with_own_blanks(self, path: [Text], row: Row) -> Text {
  if @has_heading(path, row.name + row.padding) { return row.name + row.padding }
  trimmed = row.name.trim_end()
  if spelling.has_replacement(trimmed) and @has_heading(path, trimmed) { trimmed } else { row.name }
}

pub fn Folders.note_repeat(edit self, place: Place, written: Str) {
  if edit @by_name.get((place, @name_of(written))) is some(namesakes) {
    namesakes.is_repeated = true
  }
}

pub fn Folders.has_heading(self, path: [Text], name: Str) -> Bool {
  @headed.has(path + [Text(name)])
}

fn Folders.key(self, place: Place, name: Str) -> (Place, Text) {
  if @by_name.has((place, name)) { return (place, name) }
  (place, @unheaded.get((place, spelling.tidy_spaces(name))) else name)
}

// Moves on to the next folder of this name, since a heading for it has come.
pub fn Folders.visit(edit self, place: Place, name: Str) {
  // From now on the row goes by this heading's spelling, so that no other spelling can share it.
  if not @by_name.has((place, name)) {
    @by_name[(place, name)] = @by_name.swap_remove(@key(place, name)) else panic("it was found")
    _ = @unheaded.swap_remove((place, spelling.tidy_spaces(name)))
  }

  @by_name[(place, name)].visits += 1
}

// Returns true if each folder of this name has had its heading, but another could be printed alike.
pub fn Folders.may_have_twin(self, place: Place, name: Str) -> Bool {
  spelling.has_replacement(name)
    and @by_name.get((place, name)) is some(namesakes)
    and namesakes.visits == namesakes.entries.size
    and not namesakes.is_repeated
}

// Returns true if several folders were printed as this name, and some haven't had their heading.
pub fn Folders.awaits_twin(self, place: Place, name: Str) -> Bool {
  @by_name.get((place, name)) is some(namesakes)
    and namesakes.entries.size > max(namesakes.visits, 1)
}

pub fn Folders.find(self, place: Place, name: Str) -> Size? {
  namesakes = try @by_name.get(@key(place, name))
  namesakes.entries[max(namesakes.visits - 1, 0) % namesakes.entries.size]
}

// Returns true if this path below the top names a folder that has an entry already.
pub fn Folders.has_path(self, path: [Text]) -> Bool {
  var place = Place.top
  for name in path { place = :inside(@find(place, name) else return false) }
  true
}
