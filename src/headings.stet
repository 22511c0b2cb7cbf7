// The lines that say which folder the next rows are in, such as "./photos/2009:".
import unicode
import ./names
import ./quoting
import ./remarks { Habits }
import ./rows { Row }
import ./sizes
import ./surplus { Surplus, Usage }
import ./wrapping

// Where a path starts, if it begins with . or /.
pub type Anchor = here | root

// `path` leaves out empty and "." parts. `literal` is the same with any backslashes left in, since
// they may belong to the names.
pub data Heading { path: List<Text>, literal: List<Text>, is_quoted: Bool, anchor: Anchor? }

// Any line can end in a colon, so a `possible` heading has to name a listed folder to be believed.
// A `stray` one is never believed. A `nameless` line is a row that was wrapped before its name.
// `broken` starts a heading that's in several pieces, and has what it may have been if it was
// wrapped.
pub type Shape =
  | blank
  | total
  | row
  | nameless
  | heading(Heading)
  | possible(Heading)
  | broken(List<Heading>)
  | stray
  | other

const adornments = ascii_set("'\"\\/ ")

const total_words: List<Text> = [
  "total", "totale", "totaal", "totalt", "insgesamt", "gesamt", "razem", "celkem", "итого", "合計",
  "总用量", "总计", "összesen", "yhteensä",
]

// The shapes that can keep a line out of the report have to be borne out by its text.
pub spec fn may_have_shape(line: Str, shape: Shape) -> Bool {
  match shape {
    :blank => line.trim().is_empty()
    :total => is_total(line)
    :heading(_) | :possible(_) => line.trim().ends_with(":")
    :row | :nameless | :broken(_) | :stray | :other => true
  }
}

// Returns the shape of each line.
pub fn classify(lines: [Text], found: rows.Table) -> List<Shape> {
  require found.rows.size == lines.size
  claim result.size == lines.size
  claim every at, shape in result { may_have_shape(lines[at], shape) }

  var shapes = List.filled_by(lines.size, at => {
    if found.rows[at] is not none { return :row }
    if found.nameless.has(at) { return :nameless }

    // The rest of such a row could look like a heading or a total.
    if found.nameless.has(at - 1) and not lines[at].is_blank() {
      :other
    } else {
      shape_of(lines[at])
    }
  })

  remarks.mark_sizes(lines, edit shapes)
  mark_broken(lines, found.rows, edit shapes)
  first_content = shapes.find_where(shape => shape is :total | :row) else shapes.size
  first_inner = first_inner_heading(lines, shapes, found.rows, first_content)
  mark_interruptions(lines, first_content, first_inner?.0, edit shapes)
  habits = Habits.new(lines, shapes, first_content)
  habits.mark_strays(lines, first_content, edit shapes)

  List.filled_by(shapes.size, at => {
    :possible(heading) = shapes[at] else return shapes[at]
    if first_inner?.0 == at { return :heading(heading) }
    if habits.needs_anchor and heading.anchor is none { return :possible(heading) }

    // This could be the second half of a heading that was broken across lines.
    if at > first_content and shapes[at - 1] is :other { return :possible(heading) }

    // BSD prints no heading for the top, so a remark can stand where one would.
    if first_inner is some((inner_at, inner))
        and at < inner_at
        and not is_within(inner.path, heading.path) {
      return :stray
    }

    next = remarks.shape_after(shapes, at)
    if next is :total or (next is :row and not habits.has_totals) {
      :heading(heading)
    } else {
      :possible(heading)
    }
  })
}

// Finds the remarks that have come between a heading and its total, as at the top of a page. A real
// heading starts as others do, and if none of the lines does, none is believed. But an empty folder
// may have no total, so a line is let be if it's spaced as ls spaces a heading. In a listing of
// several folders, a plain remark may come after it.
fn mark_interruptions(lines: [Text], first_content: Size, first_inner: Int?, edit shapes: [Shape]) {
  require shapes.size == lines.size
  claim every at, shape in shapes { shape is :stray or shape == (old shapes)[at] }

  var texts = Set<Str>(), starts = Map<Text, Int>()
  for at, shape in shapes {
    if shape is :possible(_) and texts.add(lines[at]) { starts.increment(start_of(lines[at])) }
  }

  is_of_several = starts.size > 2 or shapes.get(first_content) is some(:row)
  for content in 2..shapes.size {
    if shapes[content] is not :total and content != first_content { continue }
    last = shapes[..content].find_last_where(shape => shape is not :other | :blank) else continue
    is_spaced = shapes[last] is :possible(_) and shapes.get(last - 1) is some(:blank)
    if is_spaced
        and (last == content - 1 or (is_of_several and shapes[last..content].has(:other))) {
      continue
    }

    var between = List<Size>()
    for at in reverse 0..content {
      if shapes[at] is :blank | :stray | :other { continue }
      if shapes[at] is not :possible(_) | :broken(_) { break }
      is_real = shapes[at] is :broken(_) or first_inner == at or starts[start_of(lines[at])] > 1
      is_in_doubt = at > first_content
        and shapes[at - 1] is :blank
        and between.any(later => lines[later] != lines[at])
      if not is_real { between.push(at) }
      if is_real or is_in_doubt {
        for remark in between { shapes[remark] = :stray }
        break
      }
    }
  }
}

// Returns the heading that ends the first rows, after its index, if it names one of their folders.
fn first_inner_heading(
  lines: [Text],
  shapes: [Shape],
  table_rows: [Row?],
  first_content: Size,
) -> (Int, Heading)? {
  later = try shapes.slice(first_content + 1, shapes.size)
  at = first_content
    + 1
    + (try later.find_where(shape => shape is :possible(_) | :broken(_) | :total))
  :possible(heading) = shapes[at] else return none

  // These may be remarks, or the ends of names.
  is_complaint =
    shapes.get(at + 1) is some(:other) and remarks.shape_after(shapes, at) is not :total
  if not lines[at].has('/') or shapes[at - 1] is :row or is_complaint { return none }

  name = unadorned(try heading.path.last())
  is_listed = table_rows[..at].any(slot => {
    slot is some(row)
      and row.kind is :folder
      and names.readings(row, true).any(reading => unadorned(reading.name) == name)
  })

  if is_listed { (at, heading) } else { none }
}

// Finds the headings that are in several pieces, so that no piece is believed by itself. Such a
// heading follows a blank line, starts as the whole ones do, and ends in a colon.
fn mark_broken(lines: [Text], table_rows: [Row?], edit shapes: [Shape]) {
  require shapes.size == lines.size
  claim every at, shape in shapes { shape is :broken(_) | :stray or shape == (old shapes)[at] }

  first_content = shapes.find_where(shape => shape is :total | :row | :nameless) else return
  var starts = Set<Text>(), widest_row = 0
  for at, shape in shapes {
    if shape is :row | :nameless { widest_row = max(widest_row, lines[at].char_count()) }
    if shape is :possible(_) and (at < first_content or shapes[at - 1] is :blank) {
      _ = starts.add(start_of(lines[at]))
    }
  }

  // No heading is sure yet, and a spaced line with no colon may be the first piece of one.
  surplus = Surplus.new(lines, shapes, table_rows, at => Usage {
    is_heading: shapes[at] is :possible(_),
    starts_section: shapes[at] is :possible(_) | :other
      and (at < first_content or shapes[at - 1] is :blank),
    is_whole: not wrapping.may_go_on(shapes, at),
  })

  var earlier = Set.of(lines[..first_content].filter(line => line.has('/')))
  for at in first_content + 1..shapes.size {
    if shapes[at - 1] is not :blank { continue }
    count =
      shapes[at..].find_where(shape => shape is not :other | :possible(_)) else shapes.size - at
    pieces = lines[at..at + count]
    if shapes[at] is :possible(_) {
      // A second paste may start with a heading that has come already, perhaps after a remark.
      if lines[at].has('/') { _ = earlier.add(lines[at]) }
      if pieces[1..].find_where(next => next == lines[at] or earlier.has(next)) is some(gap) {
        for remark in at + 1..at + 1 + gap { shapes[remark] = :stray }
        continue
      }
    }

    if count < 2 or not is_one_heading(pieces, starts) { continue }

    // What would have fit on one line has a line break in a name, or is a heading and a remark. So
    // is a longer one whose first line has a folder's row to itself.
    is_wrapped = pieces.sum(piece => piece.size + 1) - 1 > widest_row
    if shapes[at] is :possible(_) and not (is_wrapped and surplus.has(path_of(pieces[0]))) {
      continue
    }

    wholes = if is_wrapped { wrapping.joins(pieces[0], pieces[1..]) } else { [] }
    shapes[at] = :broken(wholes.map(whole => parse(whole.trim().trim_suffix(":"))))
    for later in at + 1..at + count { shapes[later] = :stray }
  }
}

// `starts` says how the whole headings start. BSD prints none for the top, so there may be none.
fn is_one_heading(pieces: [Text], starts: Set<Text>) -> Bool {
  last = pieces[pieces.size - 1]
  if not last.trim_end().ends_with(":") { return false }
  start = start_of(pieces.join(""))
  start == "."
    or starts.has(start)
    or (starts.is_empty() and pieces[0].has('/') and start_of(last) != ".")
}

// Leaves out what a row, a heading and a piece of one may write differently in the same name.
pub fn unadorned(text: Str) -> Text { text.split_in(adornments).join("") }

pub fn path_of(heading: Str) -> Text { unadorned(heading.trim().trim_suffix(":")) }

pub fn start_of(heading: Str) -> Text { unadorned(heading.trim().trim_suffix(":").cut('/').0) }

pub fn shape_of(line: Str) -> Shape {
  claim (result is :blank) == line.trim().is_empty()
  claim may_have_shape(line, result)

  text = line.trim()
  if text.is_empty() { return :blank }
  if is_total(line) { return :total }
  if text.strip_suffix(":") is some(path) and not path.is_empty() {
    :possible(parse(path))
  } else {
    :other
  }
}

// Returns true if the line is just a word for "total" and a size.
pub fn is_total(line: Str) -> Bool {
  line.trim().words_n(3) is [word, size]
    and total_words.has(unicode.lower(word))
    and sizes.parse(size) is not none
}

fn parse(written: Str) -> Heading {
  unquoted = quoting.unquote(written)
  whole = unquoted else written
  parts = whole.split('/').filter(part => not part.is_empty() and part != ".")
  Heading {
    path: parts.map(part => if unquoted is none { quoting.unescape(part) else part } else { part }),
    literal: parts.map(part => Text(part)),
    is_quoted: unquoted is not none,
    anchor: if whole.starts_with("/") {
      :root
    } else if whole.cut('/').0 == "." {
      :here
    } else {
      none
    },
  }
}

// Returns the path of the folder that holds everything listed.
pub fn top_path(shapes: [Shape]) -> List<Text> {
  paths = shapes.filter_map(shape => if shape is :heading(heading) { heading.path } else { none })
  var top = copy (paths.first() else return [])
  for path in paths {
    while not is_within(path, top) { _ = top.pop() }
  }

  // A listing that begins with a row was cut off, so its headings may all be deep inside the top.
  first = shapes.first_where(shape => shape is :heading(_) | :total | :row)
  if first is some(:row) and shapes.has(:total) and first_heading(shapes)?.1.anchor is some(:here) {
    return []
  }

  // BSD prints no heading for the top, so the first one there is already a folder inside it.
  if first is some(:total | :row) and paths.has(top) { _ = top.pop() }
  top
}

// Returns the first sure heading, after its index.
pub fn first_heading(shapes: [Shape]) -> (Int, Heading)? {
  for at, shape in shapes {
    if shape is :heading(heading) { return (at, heading) }
  }

  none
}

pub fn is_within(path: [Text], top: [Text]) -> Bool { path.first_items(top.size) == top }
