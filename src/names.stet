// The ways to read the end of a row, where an arrow, a quote or a star may or may not be the
// name's.
import system { FileKind }
import ./quoting
import ./rows { Row }
import ./sizes { Units }

pub const arrow = " -> "

// The longest name that Linux allows, with every byte escaped.
pub const max_written_name = 8 * 255

// `targets` has the ways to read where a link leads, and is empty if the row doesn't say.
pub data Reading {
  name: Text,
  targets: List<Text> = [],
  has_wrong_length: Bool = false,
  is_joined: Bool = false,  // it takes in some of the lines after the row
}

// A link's size only rules out a reading if the listing counts bytes, which is worked out later.
pub fn Reading.is_possible(self, units: Units) -> Bool { not @has_wrong_length or units.bare != 1 }

// Returns the likeliest reading first. `may_have_marks` says whether ls may have been given -F
// or -p.
pub fn readings(row: Row, may_have_marks: Bool) -> List<Reading> {
  var found = readings_as_written(row, may_have_marks)
  if row.was_aligned {
    found.append(readings(Row { ..row, name: " {row.name}", was_aligned: false }, may_have_marks))
  }

  if not row.padding.is_empty() {
    found.append(readings_as_written(Row { ..row, name: row.name + row.padding }, may_have_marks))
  }

  found
}

// `literal` is the same part of the heading with any backslashes left in.
pub fn readings_of_heading(name: Str, literal: Str) -> List<Reading> {
  [Reading { name }, Reading { name: literal }]
}

fn readings_as_written(row: Row, may_have_marks: Bool) -> List<Reading> {
  mark = if may_have_marks or row.kind is :folder { mark_of(row.kind, row.permissions) } else { "" }
  splits = if row.kind is :link { splits_at_arrows(row.name, mark, may_have_marks) } else { [] }
  if splits.is_empty() {
    return spellings(row.name, mark).map(name => Reading { name })
  }

  // A link's size is the length of its target, which usually tells which arrow is the real one.
  if not splits.any(split => has_length(split, row)) { return splits }
  splits
    .map(split => Reading { ..split, has_wrong_length: not has_length(split, row) })
    .sorted_by(split => split.has_wrong_length)
}

fn has_length(reading: Reading, row: Row) -> Bool {
  row.size is some(size)
    and (size.power else 0) == 0
    and reading.targets.any(target => system.raw_name_bytes(target).size == size.steps)
}

// Returns what -F would add to this name. Only BSD marks a link.
fn mark_of(kind: FileKind, permissions: Int) -> Str {
  match kind {
    :folder => "/"
    :link => "@"
    :pipe => "|"
    :socket => "="
    :file => if (permissions & 0o111) != 0 { "*" } else { "" }
    :char_device | :block_device | :unknown => ""
  }
}

fn splits_at_arrows(text: Str, name_mark: Str, may_have_marks: Bool) -> List<Reading> {
  var splits = List<Reading>()
  for at in 1..min(text.size, max_written_name + 1) {
    name = text.slice(0, at) else continue
    target = text.slice(at, text.size)?.strip_prefix(arrow) else continue
    targets = spellings(target, if may_have_marks { "/*|=@" } else { "" })
    for spelling in spellings(name, name_mark) { splits.push(Reading { name: spelling, targets }) }
  }

  splits
}

// Returns what `text` may stand for, if it may be quoted and may end with one of `marks`.
pub fn spellings(text: Str, marks: Str) -> List<Text> {
  var found = List<Text>()
  if text.size > 1 and marks.has(text[text.size - 1]) {
    add_spellings(text.first_bytes(text.size - 1), edit found)
  }

  add_spellings(text, edit found)
  found
}

fn add_spellings(text: Str, edit found: List<Text>) {
  if quoting.unquote(text) is some(decoded) { found.push(decoded) }
  if quoting.unescape(text) is some(decoded) { found.push(decoded) }
  found.push(text)
  if quoting.unescape_trimmed(text) is some(decoded) { found.push(decoded) }
}
