// Finds where a listing was pasted in parts that overlap, so that a run of lines with a heading in
// it comes twice in a row. The rows before that heading would otherwise land in the wrong folder.
import ./headings
import ./rows { Row }
import ./spelling
import ./structure { Shape }
import ./surplus { Surplus, Usage }

// A line that's neither blank nor a remark.
data Line { at: Size, text: Str, is_heading: Bool }

spec fn are_copies(copies: Map<Size, Size>, lines: [Text]) -> Bool {
  every later, first in copies { first < later < lines.size and lines[first] == lines[later] }
}

// `copies` maps the index of each line in the second of two such runs to that of the same line in
// the first. `asides` has the indexes of the other lines between the runs, and in the second.
pub data Overlaps { copies: Map<Size, Size>, asides: Set<Size> }

pub fn find(lines: [Text], shapes: [Shape], table_rows: [Row?]) -> Overlaps {
  claim are_copies(result.copies, lines)

  framework = framework_of(lines, shapes)
  var filled = List<Line>(), heading_texts = Set<Str>()
  for at, shape in shapes {
    invariant every line in filled {
      line.at < min(at, lines.size) and line.text == lines[line.at]
    }

    invariant every j in 0..filled.size {
      every i in 0..j { filled[i].at < filled[j].at }
    }

    if shape is not :row | :nameless | :broken(_) and not framework.has(lines[at]) { continue }
    if structure.counts_as_heading(lines[at], shape) { _ = heading_texts.add(lines[at]) }
    is_known = shape is not :broken(_) and heading_texts.has(lines[at])
    filled.push(Line { at, text: lines[at], is_heading: is_known })
  }

  var surplus = Surplus.new(lines, shapes, table_rows, at => {
    is_known = structure.counts_as_heading(lines[at], shapes[at])
    Usage { is_heading: is_known, starts_section: is_known, is_whole: true }
  })

  var copies = Map<Size, Size>(), latest = Map<Str, Size>(), settled = 0
  var asides = Set<Size>()
  var compared = Map<Int, Int>()  // how far the lines at each distance have been compared
  for at, line in filled {
    invariant are_copies(copies, lines) and every _, before in latest { before < at }

    if not line.is_heading { continue }
    before = latest.get(line.text)
    latest[line.text] = at
    distance = at - (before else continue)
    if at < max(settled, compared.get(distance) else 0) { continue }

    var start = at, end = at
    while start > settled and end - start < distance and repeats(filled, start - 1, distance) {
      invariant every i in start..end { repeats(filled, i, distance) }

      start -= 1
    }

    while end - start < distance and repeats(filled, end, distance) {
      invariant every i in start..end { repeats(filled, i, distance) }

      end += 1
    }

    compared[distance] = end
    if end - start < distance { continue }

    // Folders that were printed alike can be listed alike too, but each has a row for its heading.
    paths = filled[start..end]
      .filter(later => later.is_heading)
      .map(later => headings.path_of(later.text))
    if paths.all(path => spelling.has_replacement(path) and not surplus.surely_has(path)) {
      continue
    }

    for path in paths { surplus.discount(path) }
    for later in start..end {
      invariant are_copies(copies, lines)

      copies[filled[later].at] = filled[later - distance].at
      for between in filled[later - 1].at + 1..filled[later].at {
        if shapes[between] is not :blank { _ = asides.add(between) }
      }
    }

    settled = end
  }

  Overlaps { copies, asides }
}

// Returns the texts of the sure headings, and of the totals and other headings that come twice.
// They go by their texts, since a heading may not be believed where a paste starts or ends.
fn framework_of(lines: [Text], shapes: [Shape]) -> Set<Str> {
  var seen = Set<Str>(), texts = Set<Str>()
  for at, shape in shapes {
    if shape is not :total and not structure.counts_as_heading(lines[at], shape) { continue }
    if not seen.add(lines[at]) or shape is :heading(_) { _ = texts.add(lines[at]) }
  }

  texts
}

fn repeats(filled: [Line], at: Int, distance: Int) -> Bool {
  distance <= at < filled.size and filled[at].text == filled[at - distance].text
}
