// Counts by how many each folder's headings outnumber its rows. ls prints one of each, so a surplus
// shows that a line was pasted twice, or is only the start of a longer heading.
import ./headings
import ./rows { Row }
import ./structure { Shape }

// What to make of a line, which depends on how much is known by then. `starts_section` is true if
// the rows after it are in the folder that it names, and `is_whole` if a row's name ends with it.
pub data Usage { is_heading: Bool, starts_section: Bool, is_whole: Bool }

// `above` is the path of the folder that its latest row is in.
data Count { surplus: Int = 0, above: Text? = none }

// These go by unadorned paths. `unsure` has the folders that may have more rows among the lines
// that weren't read.
pub type Surplus { counts: Map<Text, Count> = Map(), unsure: Set<Text> = Set() }

pub fn Surplus.new(
  lines: [Text],
  shapes: [Shape],
  table_rows: [Row?],
  usage_of: fn(Size) -> Usage,
) -> Surplus {
  var found = Surplus {}, above = first_parent(lines, shapes)
  for at, shape in shapes {
    usage = usage_of(at)
    if usage.is_heading or usage.starts_section {
      path = headings.path_of(lines[at])
      if usage.is_heading { found.counts.get_or_insert(path, Count {}).surplus += 1 }
      if usage.starts_section { above = path }
    } else if shape is :other | :nameless {
      _ = found.unsure.add(above)
    } else if usage.is_whole and table_rows[at] is some(row) and row.kind is :folder {
      edit count = found.counts.get_or_insert(above + headings.unadorned(row.name), Count {})
      count.surplus -= 1
      count.above = above
    }
  }

  found
}

// Returns the path above the first heading's. That's the top's if it has no heading, as in BSD.
fn first_parent(lines: [Text], shapes: [Shape]) -> Text {
  first = shapes.find_where(shape => shape is :heading(_) | :possible(_)) else return "."
  headings.unadorned(lines[first].cut_last('/').0)
}

pub fn Surplus.has(self, path: Str) -> Bool {
  @counts.get(path) is some(count) and count.surplus > 0
}

// The same, but only if the folder has a row, and can't have more that weren't read.
pub fn Surplus.surely_has(self, path: Str) -> Bool {
  @has(path) and @counts[path].above is some(above) and not @unsure.has(above)
}

// Takes off a heading that has turned out to be a copy.
pub fn Surplus.discount(edit self, path: Str) { @counts.get_or_insert(path, Count {}).surplus -= 1 }
