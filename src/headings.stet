// The lines that say which folder the next rows are in, such as "./photos/2009:".
import ./quoting
import ./rows { Row }
import ./sizes

// `path` leaves out empty and "." parts. A heading `is_anchored` if it starts from . or /.
pub data Heading { path: List<Text>, is_anchored: Bool }

// Any line can end in a colon, so a `possible` heading has to name a listed folder to be believed.
pub type Shape = blank | total | row | heading(Heading) | possible(Heading) | other

const total_words: List<Text> = [
  "total", "totale", "totaal", "totalt", "insgesamt", "gesamt", "razem", "celkem", "итого", "合計",
]

// Returns the shape of each line. `table_rows` has an item for each too.
pub fn classify(lines: [Text], table_rows: [Row?]) -> List<Shape> {
  require table_rows.size == lines.size
  claim result.size == lines.size

  shapes = List.filled_by(lines.size, at => if table_rows[at] is none {
    shape_of(lines[at])
  } else {
    :row
  })

  has_totals = shapes.has(:total)
  anchored = shapes.count(shape => shape is :possible(heading) and heading.is_anchored)
  needs_anchor = 2 * anchored >= shapes.count(shape => shape is :possible(_))
  first_content = shapes.find_where(shape => shape is :total | :row) else shapes.size

  List.filled_by(shapes.size, at => {
    :possible(heading) = shapes[at] else return shapes[at]
    if needs_anchor and not heading.is_anchored { return :possible(heading) }

    // This could be the second half of a heading that was broken across lines.
    if at > first_content and shapes[at - 1] is :other { return :possible(heading) }
    next = shapes[at + 1..].first_where(shape => shape is not :blank) else :other
    if next is :total or (next is :row and not has_totals) {
      :heading(heading)
    } else {
      :possible(heading)
    }
  })
}

fn shape_of(line: Str) -> Shape {
  text = line.trim()
  if text.is_empty() { return :blank }
  if text.words_n(3) is [word, size] and total_words.has(word) and sizes.parse(size) is not none {
    return :total
  }

  if text.strip_suffix(":") is some(path) and not path.is_empty() {
    :possible(parse(path))
  } else {
    :other
  }
}

fn parse(written: Str) -> Heading {
  unquoted = quoting.unquote(written)
  whole = unquoted else written
  parts = whole.split('/').filter(part => not part.is_empty() and part != ".")
  Heading {
    path: parts.map(part => if unquoted is none { quoting.decode(part) else part } else { part }),
    is_anchored: whole == "." or whole.starts_with("./") or whole.starts_with("/"),
  }
}

// Returns the path of the folder that the listing was made of, which the surviving tree stands for.
pub fn top_path(shapes: [Shape]) -> List<Text> {
  paths = shapes.filter_map(shape => if shape is :heading(heading) { heading.path } else { none })
  var top = copy (paths.first() else return [])
  for path in paths {
    while not is_within(path, top) { _ = top.pop() }
  }

  // BSD prints no heading for the top, so the first one there is already a folder inside it.
  first = shapes.first_where(shape => shape is :heading(_) | :total | :row)
  if first is some(:total | :row) and paths.has(top) { _ = top.pop() }
  top
}

pub fn is_within(path: [Text], top: [Text]) -> Bool { path.first_items(top.size) == top }
