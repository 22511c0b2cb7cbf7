// Tells a listing's headings and totals from the remarks that look like them. The start of
// such a line is the first name in its path.
import ./headings { Heading }
import ./names
import ./rows { Row }
import ./surplus { Surplus, Usage }
import ./totals
import ./wrapping

// Any line can end in a colon, so a `possible` heading has to name a listed folder to be believed.
// A `stray` one is never believed. A `nameless` line is a row that was wrapped before its name.
// `broken` starts a heading that's in several pieces, and has what it may have been if it was
// wrapped.
pub type Shape =
  | blank
  | total
  | row
  | nameless
  | heading(Heading)
  | possible(Heading)
  | broken(List<Heading>)
  | stray
  | other

// The shapes that can keep a line out of the report have to be borne out by its text.
pub spec fn may_have_shape(line: Str, shape: Shape) -> Bool {
  match shape {
    :blank => line.trim().is_empty()
    :total => totals.is_total(line)
    :heading(_) | :possible(_) => line.trim().ends_with(":")
    :row | :nameless | :broken(_) | :stray | :other => true
  }
}

// Returns the shape of each line. Each is first taken for what it looks like. The passes can only
// take that back, and each goes by what those before it have left.
pub fn classify(lines: [Text], found: rows.Table) -> List<Shape> {
  require found.rows.size == lines.size
  claim result.size == lines.size
  claim every at, shape in result { may_have_shape(lines[at], shape) }

  var shapes = List.filled_by(lines.size, at => apparent_shape(lines, found, at))

  // Totals come first, since the other passes know a heading by its total, and count from the
  // first.
  mark_false_totals(lines, edit shapes)
  var draft = Draft.new(lines, found.rows, shapes)

  // The last piece of a heading ends in a colon, so it mustn't be left to be judged by itself.
  draft.mark_broken()

  // This one is vouched for by its folder's row. It may start like no other, and so has to be found
  // before such lines are taken for remarks.
  first_inner = draft.first_inner_heading()
  draft.mark_interruptions(first_inner?.at)

  // The habits are counted once those remarks are out of the way, and then rule out the rest.
  habits = draft.habits()
  draft.mark_strays(habits)

  // Only now is any heading believed.
  List.filled_by(lines.size, at => draft.final_shape(at, habits, first_inner))
}

fn apparent_shape(lines: [Text], found: rows.Table, at: Size) -> Shape {
  if found.rows[at] is not none { return :row }
  if found.nameless.has(at) { return :nameless }

  // The rest of such a row could look like a heading or a total.
  if found.nameless.has(at - 1) and not lines[at].is_blank() { :other } else { shape_of(lines[at]) }
}

// Goes by the line's text alone.
pub fn shape_of(line: Str) -> Shape {
  claim (result is :blank) == line.trim().is_empty()
  claim may_have_shape(line, result)

  text = line.trim()
  if text.is_empty() { return :blank }
  if totals.is_total(line) { return :total }
  if text.strip_suffix(":") is some(path) and not path.is_empty() {
    :possible(headings.parse(path))
  } else {
    :other
  }
}

// Returns the shape of the next line that's neither blank nor known to be a remark.
fn shape_after(shapes: [Shape], at: Size) -> Shape {
  shapes[at + 1..].first_where(shape => shape is not :blank | :stray | :other) else :other
}

// Returns the index of the first total or row, with or without its name, or else the count of
// lines.
fn find_first_content(shapes: [Shape]) -> Size {
  shapes.find_where(shape => shape is :total | :row | :nameless) else shapes.size
}

fn indexes_where(shapes: [Shape], is_wanted: fn(Shape) -> Bool) -> List<Size> {
  var found = List<Size>()
  for at, shape in shapes {
    if is_wanted(shape) { found.push(at) }
  }

  found
}

// Finds the remarks such as "Total 3.2G". One stands above the first heading, with no rows to add
// up. Or it has a capital where other totals have none, and isn't between a heading and its rows.
fn mark_false_totals(lines: [Text], edit shapes: [Shape]) {
  require shapes.size == lines.size
  claim every at, shape in shapes { shape is :other or shape == (old shapes)[at] }

  first_row = shapes.find_where(shape => shape is :row | :nameless) else return
  found = indexes_where(shapes, shape => shape is :total)
  has_plain_totals = found.any(at => not totals.has_capital(lines[at]))
  for at in found {
    next = shape_after(shapes, at)
    is_above = at < first_row and next is :possible(_)
    is_headed = shapes[..at].last_where(shape => shape is not :blank | :other) is some(:possible(_))
    is_remark = if has_plain_totals and totals.has_capital(lines[at]) {
      not (is_headed and next is :row | :nameless)
    } else {
      is_above and not is_headed and not totals.is_zero(lines[at])
    }

    if is_remark { shapes[at] = :other }
  }
}

// The shapes while it's being decided which lines are headings. No pass over it alters a total or
// a row, so the first of those stay where they are.
type Draft {
  lines: [Text],
  table_rows: [Row?],
  shapes: List<Shape>,
  // Headings that are in pieces are looked for from here on. Wrapping that breaks a heading often
  // leaves the rows before it nameless, so those have to count.
  first_content: Size,
  // The later passes count from the first total or whole row, and are more trusting before it. They
  // would otherwise doubt a heading that comes right after the rest of a nameless row, and with it
  // the first rows that can be judged.
  first_whole: Size,
}

fn Draft.new(lines: [Text], table_rows: [Row?], take shapes: List<Shape>) -> Draft {
  first_content = find_first_content(shapes)
  later = shapes[first_content..].find_where(shape => shape is :total | :row)
  first_whole = if later is some(distance) { first_content + distance } else { shapes.size }
  Draft { lines, table_rows, shapes, first_content, first_whole }
}

// ls puts a heading before the first content, and after each blank line.
fn Draft.is_spaced(self, at: Size, first: Size) -> Bool { at < first or @shapes[at - 1] is :blank }

// Finds the headings that are in several pieces, so that no piece is believed by itself. Such a
// heading follows a blank line, starts as the whole ones do, and ends in a colon.
fn Draft.mark_broken(edit self) {
  require @shapes.size == @lines.size
  claim every at, shape in @shapes { shape is :broken(_) | :stray or shape == (old @shapes)[at] }

  if @first_content == @shapes.size { return }
  var starts = Set<Text>(), widest_row = 0
  for at, shape in @shapes {
    if shape is :row | :nameless and @lines[at].size > widest_row {
      widest_row = max(widest_row, @lines[at].char_count())
    }

    if shape is :possible(_) and @is_spaced(at, @first_content) {
      _ = starts.add(headings.start_of(@lines[at]))
    }
  }

  // No heading is sure yet, and a spaced line with no colon may be the first piece of one.
  surplus = Surplus.new(@lines, @shapes, @table_rows, at => Usage {
    is_heading: @shapes[at] is :possible(_),
    starts_section: @shapes[at] is :possible(_) | :other and @is_spaced(at, @first_content),
    is_whole: not wrapping.may_go_on(@shapes, at),
  })

  var earlier = Set.of(@lines[..@first_content].filter(line => line.has('/')))
  for at in @first_content + 1..@shapes.size {
    if @shapes[at - 1] is not :blank { continue }
    count =
      @shapes[at..].find_where(shape => shape is not :other | :possible(_)) else @shapes.size - at
    pieces = @lines[at..at + count]
    if @shapes[at] is :possible(_) {
      // A second paste may start with a heading that has come already, perhaps after a remark.
      if @lines[at].has('/') { _ = earlier.add(@lines[at]) }
      if pieces[1..].find_where(next => next == @lines[at] or earlier.has(next)) is some(gap) {
        for remark in at + 1..at + 1 + gap { @shapes[remark] = :stray }
        continue
      }
    }

    if count < 2 or not is_one_heading(pieces, starts) { continue }

    // What would have fit on one line has a line break in a name, or is a heading and a remark. So
    // is a longer one whose first line has a folder's row to itself.
    is_wrapped = pieces.sum(piece => piece.size + 1) - 1 > widest_row
    if @shapes[at] is :possible(_)
        and not (is_wrapped and surplus.has(headings.path_of(pieces[0]))) {
      continue
    }

    wholes = if is_wrapped { wrapping.joins(pieces[0], pieces[1..]) } else { [] }
    @shapes[at] = :broken(wholes.map(whole => headings.parse(whole.trim().trim_suffix(":"))))
    for later in at + 1..at + count { @shapes[later] = :stray }
  }
}

// `starts` says how the whole headings start. BSD prints none for the top, so there may be none.
fn is_one_heading(pieces: [Text], starts: Set<Text>) -> Bool {
  last = pieces[pieces.size - 1]
  if not last.trim_end().ends_with(":") { return false }
  start = headings.start_of(pieces.join(""))
  start == "."
    or starts.has(start)
    or (starts.is_empty() and pieces[0].has('/') and headings.start_of(last) != ".")
}

data InnerHeading { at: Size, path: List<Text> }

// Returns the heading that ends the first rows, if it names one of their folders.
fn Draft.first_inner_heading(self) -> InnerHeading? {
  later = try @shapes.slice(@first_whole + 1, @shapes.size)
  at = @first_whole
    + 1
    + (try later.find_where(shape => shape is :possible(_) | :broken(_) | :total))
  :possible(heading) = @shapes[at] else return none

  // These may be remarks, or the ends of names.
  is_complaint = @shapes.get(at + 1) is some(:other) and shape_after(@shapes, at) is not :total
  if not @lines[at].has('/') or @shapes[at - 1] is :row or is_complaint { return none }

  name = headings.unadorned(try heading.path.last())
  is_listed = @table_rows[..at].any(slot => {
    slot is some(row)
      and row.kind is :folder
      and names.readings(row, true).any(reading => headings.unadorned(reading.name) == name)
  })

  if is_listed { InnerHeading { at, path: heading.path } } else { none }
}

// Finds the remarks that have come between a heading and its total, as at the top of a page. A real
// heading starts as others do, and if none of the lines does, none is believed. But an empty folder
// may have no total, so a line is let be if it's spaced as ls spaces a heading. In a listing of
// several folders, a plain remark may come after it.
fn Draft.mark_interruptions(edit self, first_inner: Int?) {
  require @shapes.size == @lines.size
  claim every at, shape in @shapes { shape is :stray or shape == (old @shapes)[at] }

  var texts = Set<Str>(), starts = Map<Text, Int>()
  for at, shape in @shapes {
    if shape is :possible(_) and texts.add(@lines[at]) {
      starts.increment(headings.start_of(@lines[at]))
    }
  }

  is_of_several = starts.size > 2 or @shapes.get(@first_whole) is some(:row)
  for content in 2..@shapes.size {
    if @shapes[content] is not :total and content != @first_whole { continue }
    last = @shapes[..content].find_last_where(shape => shape is not :other | :blank) else continue
    is_spaced = @shapes[last] is :possible(_) and @shapes.get(last - 1) is some(:blank)
    if is_spaced
        and (last == content - 1 or (is_of_several and @shapes[last..content].has(:other))) {
      continue
    }

    var between = List<Size>()
    for at in reverse 0..content {
      if @shapes[at] is :blank | :stray | :other { continue }
      if @shapes[at] is not :possible(_) | :broken(_) { break }
      is_real =
        @shapes[at] is :broken(_) or first_inner == at or starts[headings.start_of(@lines[at])] > 1
      is_in_doubt = at > @first_whole
        and @shapes[at - 1] is :blank
        and between.any(later => @lines[later] != @lines[at])
      if not is_real { between.push(at) }
      if is_real or is_in_doubt {
        for remark in between { @shapes[remark] = :stray }
        break
      }
    }
  }
}

// How a listing sets out its headings, as its lines that end in a colon show.
data Habits {
  has_totals: Bool,
  needs_anchor: Bool,  // at least half of them start with . or /
  is_packed: Bool,  // it's plainly of several folders, with no blank lines between them
  firm_starts: Set<Text>,  // of the spaced lines, and those with a slash
  intruders: Set<Size>,  // the indexes of lines with a start of their own, between two with another
}

fn Draft.habits(self) -> Habits {
  colons = indexes_where(@shapes, shape => shape is :possible(_))
  starts = colons.map(at => headings.start_of(@lines[at]))
  var counts = Map<Text, Int>(), firm_starts = Set<Text>(), intruders = Set<Size>()
  for start in starts { counts.increment(start) }
  var spaced = List<Size>()
  for turn, at in colons {
    start = starts[turn]
    is_spaced = @is_spaced(at, @first_whole)
    if is_spaced { spaced.push(at) }
    if is_spaced or @lines[at].has('/') { _ = firm_starts.add(start) }

    if counts[start] == 1
        and starts.get(turn - 1) is some(other)
        and starts.get(turn + 1) == other
        and @lines[colons[turn + 1]].has('/') {
      _ = intruders.add(at)
    }
  }

  anchored = colons.count(at => @shapes[at] is :possible(heading) and heading.anchor is not none)
  with_totals = colons.count(at => shape_after(@shapes, at) is :total)
  without_totals = spaced.count(at => shape_after(@shapes, at) is :row)
  Habits {
    has_totals: @shapes.get(@first_whole) is some(:total) or with_totals >= max(without_totals, 1),
    needs_anchor: 2 * anchored >= colons.size,
    is_packed: spaced.all(at => at < @first_whole)
      and colons.any(at => @lines[at].has('/'))
      and (spaced.is_empty() or counts.size > 2),
    firm_starts,
    intruders,
  }
}

// Finds the lines after the first row or total that end in a colon, but can't be headings.
fn Draft.mark_strays(edit self, habits: Habits) {
  require @shapes.size == @lines.size
  claim every at, shape in @shapes { shape is :stray or shape == (old @shapes)[at] }

  for at in @first_whole + 1..@shapes.size {
    if @shapes[at] is :possible(heading) and @breaks_habits(at, heading, habits) {
      @shapes[at] = :stray
    }
  }
}

fn Draft.breaks_habits(self, at: Size, heading: Heading, habits: Habits) -> Bool {
  if habits.intruders.has(at) { return true }  // ls finishes one folder before it starts another.
  is_before_row = shape_after(@shapes, at) is :row
  if is_before_row and habits.needs_anchor and heading.anchor is none { return true }
  if not habits.has_totals {
    return not habits.is_packed and not habits.firm_starts.has(headings.start_of(@lines[at]))
  }

  // With no blank line before it and no total right after it, a lone name may be the end of a row.
  if @lines[at].has('/') { return false }
  has_total = @shapes[at + 1..].first_where(shape => shape is not :blank | :stray) is some(:total)
  is_before_row or (@shapes[at - 1] is not :blank and not has_total)
}

// A line that's still a possible heading is a sure one if a folder's contents follow it.
fn Draft.final_shape(self, at: Size, habits: Habits, first_inner: InnerHeading?) -> Shape {
  :possible(heading) = @shapes[at] else return @shapes[at]
  if first_inner?.at == at { return :heading(heading) }
  if habits.needs_anchor and heading.anchor is none { return :possible(heading) }

  // This could be the second half of a heading that was broken across lines.
  if at > @first_whole and @shapes[at - 1] is :other { return :possible(heading) }

  // BSD prints no heading for the top, so a remark can stand where one would.
  if first_inner is some(inner)
      and at < inner.at
      and not headings.is_within(inner.path, heading.path) {
    return :stray
  }

  next = shape_after(@shapes, at)
  if next is :total or (next is :row and not habits.has_totals) {
    :heading(heading)
  } else {
    :possible(heading)
  }
}

// Says whether a line that has this final shape counts as a heading in an overlap. An empty
// folder's may have no total after it, and so not be sure.
pub fn counts_as_heading(text: Str, shape: Shape) -> Bool {
  shape is :heading(_) or (shape is :possible(_) and text.has('/'))
}

// Returns true if a second section may start in these lines, which come before the first sure
// heading. That takes a second total. Or if they list a folder and don't start with a total, it
// takes a line that ends in a colon and has a row after it.
pub fn may_hide_heading(shapes: [Shape], has_folder: Bool) -> Bool {
  first = find_first_content(shapes)
  for at in first + 1..shapes.size {
    if shapes[at] is :total and shapes[at - 1] is not :row | :nameless | :total { return true }
    if has_folder
        and shapes[first] is not :total
        and shapes[at] is :possible(_) | :stray
        and shape_after(shapes, at) is :row {
      return true
    }
  }

  false
}
