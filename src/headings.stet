// The lines that say which folder the next rows are in, such as "./photos/2009:".
import ./quoting
import ./structure { Shape }

// Where a path starts, if it begins with . or /.
pub type Anchor = here | root

// `path` leaves out empty and "." parts. `literal` is the same with any backslashes left in, since
// they may belong to the names.
pub data Heading { path: List<Text>, literal: List<Text>, is_quoted: Bool, anchor: Anchor? }

const adornments = ascii_set("'\"\\/ ")

// Leaves out what a row, a heading and a piece of one may write differently in the same name.
pub fn unadorned(text: Str) -> Text { text.split_in(adornments).join("") }

pub fn path_of(heading: Str) -> Text { unadorned(heading.trim().trim_suffix(":")) }

pub fn start_of(heading: Str) -> Text { unadorned(heading.trim().trim_suffix(":").cut('/').0) }

pub fn parse(written: Str) -> Heading {
  unquoted = quoting.unquote(written)
  whole = unquoted else written
  parts = whole.split('/').filter(part => not part.is_empty() and part != ".")
  Heading {
    path: parts.map(part => if unquoted is none { quoting.unescape(part) else part } else { part }),
    literal: parts.map(part => Text(part)),
    is_quoted: unquoted is not none,
    anchor: if whole.starts_with("/") {
      :root
    } else if whole.cut('/').0 == "." {
      :here
    } else {
      none
    },
  }
}

// Returns the path of the folder that holds everything listed.
pub fn top_path(shapes: [Shape]) -> List<Text> {
  paths = shapes.filter_map(shape => if shape is :heading(heading) { heading.path } else { none })
  var top = copy (paths.first() else return [])
  for path in paths {
    while not is_within(path, top) { _ = top.pop() }
  }

  // A listing that begins with a row was cut off, so its headings may all be deep inside the top.
  first = shapes.first_where(shape => shape is :heading(_) | :total | :row)
  if first is some(:row) and shapes.has(:total) and first_heading(shapes)?.1.anchor is some(:here) {
    return []
  }

  // BSD prints no heading for the top, so the first one there is already a folder inside it.
  if first is some(:total | :row) and paths.has(top) { _ = top.pop() }
  top
}

// Returns the first sure heading, after its index.
pub fn first_heading(shapes: [Shape]) -> (Int, Heading)? {
  for at, shape in shapes {
    if shape is :heading(heading) { return (at, heading) }
  }

  none
}

pub fn is_within(path: [Text], top: [Text]) -> Bool { path.first_items(top.size) == top }
