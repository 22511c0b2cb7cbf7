// Puts back together a line that was broken, by an editor's wrapping or by a line break in a name.
import system
import ./names
import ./paste
import ./rows
import ./structure { Shape }

// Each break doubles the ways to join the pieces. Past this many, they're taken to be all alike.
const max_mixed_breaks = 6

// Says whether a line that comes right after a row may be more of it.
fn may_be_piece(shape: Shape) -> Bool { shape is :other | :stray | :possible(_) | :total }

pub fn may_go_on(shapes: [Shape], row: Size) -> Bool {
  shapes.get(row + 1) is some(next) and may_be_piece(next)
}

// Returns the lines after the row at this index that may be the rest of its name.
pub fn continuation(lines: [Text], shapes: [Shape], row: Size) -> List<Text> {
  var rest = List<Text>(), size = 0
  for at in row + 1..shapes.size {
    if shapes[at] is :blank { continue }
    size += lines[at].size + 1

    // A piece can look like a heading or a total, but ls puts a blank line before a real section.
    is_adjacent = at == row + 1 + rest.size
    is_piece = if is_adjacent { may_be_piece(shapes[at]) } else { shapes[at] is :other }
    if not is_piece or size > names.max_written_name { break }

    // Padding is cut down to one space, since the line may have been broken after it.
    piece = lines[at].trim_end()
    rest.push(if piece.size < lines[at].size { "{piece} " } else { piece })
  }

  rest
}

// Returns what a line may have been before it was broken into `first` and `rest`. Each break may
// have been inside a word, or at a space that was trimmed.
pub fn joins(first: Str, rest: [Text]) -> List<Text> {
  var found = ["\n", " ", ""].map(joint => first + joint + rest.join(joint))
  if rest.size <= max_mixed_breaks {
    for spaces in 1..(1 << rest.size) - 1 {
      var joined = Text(first)
      for at, piece in rest {
        joined.add(if (spaces >> at) % 2 == 1 { " {piece}" } else { piece })
      }

      found.push(joined)
    }
  }

  // The last piece may be padded.
  if rest.last() is some(last) and rows.hides_quote_or_mark(last) {
    found.append(found.map(text => Text(text.trim_end())))
  }

  // A break may have split a character's bytes, or a color code.
  found.map(text => paste.without_colors(system.decode_file_name(system.raw_name_bytes(text))))
}
