// Tells a remark that looks like a total or a heading from a real one, by the lines around it.
import unicode
import ./headings { Heading, Shape }
import ./sizes

// Returns the shape of the next line that's neither blank nor known to be a remark.
pub fn shape_after(shapes: [Shape], at: Size) -> Shape {
  shapes[at + 1..].first_where(shape => shape is not :blank | :stray | :other) else :other
}

fn indexes_where(shapes: [Shape], is_wanted: fn(Shape) -> Bool) -> List<Size> {
  var found = List<Size>()
  for at, shape in shapes {
    if is_wanted(shape) { found.push(at) }
  }

  found
}

// Finds the remarks such as "Total 3.2G". One stands above the first heading, with no rows to add
// up. Or it has a capital where other totals have none, and isn't between a heading and its rows.
pub fn mark_sizes(lines: [Text], edit shapes: [Shape]) {
  require shapes.size == lines.size
  claim every at, shape in shapes { shape is :other or shape == (old shapes)[at] }

  first_row = shapes.find_where(shape => shape is :row | :nameless) else return
  totals = indexes_where(shapes, shape => shape is :total)
  has_plain_totals = totals.any(at => not has_capital(lines[at]))
  for at in totals {
    next = shape_after(shapes, at)
    is_above = at < first_row and next is :possible(_)
    is_headed = shapes[..at].last_where(shape => shape is not :blank | :other) is some(:possible(_))
    is_remark = if has_plain_totals and has_capital(lines[at]) {
      not (is_headed and next is :row | :nameless)
    } else {
      is_above and not is_headed and not is_zero(lines[at])
    }

    if is_remark { shapes[at] = :other }
  }
}

// Only the word counts, since ls itself puts capitals in a size, as in "total 8.0K".
fn has_capital(total: Str) -> Bool {
  word = total.words().first() else panic("a total has a word and a size")
  word != unicode.lower(word)
}

fn is_zero(total: Str) -> Bool {
  size = total.words().last() else panic("a total has a word and a size")
  sizes.parse(size)?.steps == 0
}

// How a listing sets out its headings, as its lines that end in a colon show. Such a line is spaced
// if it comes before the first row or total, or after a blank line. Its start is its first name.
pub type Habits {
  pub readonly has_totals: Bool,
  pub readonly needs_anchor: Bool,
  is_packed: Bool,  // it's plainly of several folders, with no blank lines between them
  firm_starts: Set<Text>,  // of the spaced lines, and those with a slash
  intruders: Set<Size>,  // the indexes of lines with a start of their own, between two with another
}

pub fn Habits.new(lines: [Text], shapes: [Shape], first_content: Size) -> Habits {
  colons = indexes_where(shapes, shape => shape is :possible(_))
  starts = colons.map(at => headings.start_of(lines[at]))
  var counts = Map<Text, Int>(), firm_starts = Set<Text>(), intruders = Set<Size>()
  for start in starts { counts.increment(start) }
  var spaced = List<Size>()
  for turn, at in colons {
    start = starts[turn]
    is_spaced = at < first_content or shapes[at - 1] is :blank
    if is_spaced { spaced.push(at) }
    if is_spaced or lines[at].has('/') { _ = firm_starts.add(start) }

    if counts[start] == 1
        and starts.get(turn - 1) is some(other)
        and starts.get(turn + 1) == other
        and lines[colons[turn + 1]].has('/') {
      _ = intruders.add(at)
    }
  }

  anchored = colons.count(at => shapes[at] is :possible(heading) and heading.anchor is not none)
  with_totals = colons.count(at => shape_after(shapes, at) is :total)
  without_totals = spaced.count(at => shape_after(shapes, at) is :row)
  Habits {
    has_totals: shapes.get(first_content) is some(:total) or with_totals >= max(without_totals, 1),
    needs_anchor: 2 * anchored >= colons.size,
    is_packed: spaced.all(at => at < first_content)
      and colons.any(at => lines[at].has('/'))
      and (spaced.is_empty() or counts.size > 2),
    firm_starts,
    intruders,
  }
}

// Finds the lines after the first row or total that end in a colon, but can't be headings.
pub fn Habits.mark_strays(self, lines: [Text], first_content: Size, edit shapes: [Shape]) {
  require shapes.size == lines.size
  claim every at, shape in shapes { shape is :stray or shape == (old shapes)[at] }

  for at in first_content + 1..shapes.size {
    if shapes[at] is :possible(heading) and @rule_out(lines, shapes, at, heading) {
      shapes[at] = :stray
    }
  }
}

fn Habits.rule_out(self, lines: [Text], shapes: [Shape], at: Size, heading: Heading) -> Bool {
  if @intruders.has(at) { return true }  // ls finishes one folder before it starts another.
  is_before_row = shape_after(shapes, at) is :row
  if is_before_row and @needs_anchor and heading.anchor is none { return true }
  if not @has_totals {
    return not @is_packed and not @firm_starts.has(headings.start_of(lines[at]))
  }

  // With no blank line before it and no total right after it, a lone name may be the end of a row.
  if lines[at].has('/') { return false }
  has_total = shapes[at + 1..].first_where(shape => shape is not :blank | :stray) is some(:total)
  is_before_row or (shapes[at - 1] is not :blank and not has_total)
}
