// The lines of a listing that describe a file, and the columns that they share.
import system { FileKind }
import ./dates
import ./sizes
import ./totals

// An owner, a group, an author, flags and a security label, some of which may hold spaces.
const max_words_between = 8

// A link's name and target with every byte escaped. Nothing longer came from ls.
const max_name_bytes = 4 * (4096 + 256)

const needs_no_quotes =
  ascii_set_where(byte => byte.is_letter() or byte.is_digit() or byte is '.' | '_' | '-')

const quotes_and_marks = ascii_set("'\"/*|=@")

pub data Layout {
  before_mode: Size,  // the inode and the block count
  between: Size,      // the words between the mode and the size, such as links, owner and group
  style: dates.Style,
}

pub data Row {
  kind: FileKind,
  permissions: Int,
  size: sizes.Printed?,  // none for a device
  size_text: Text,
  date: dates.Stamp,
  date_text: Text,
  name: Text,                 // the rest of the line, with any quotes, marks and arrows
  was_aligned: Bool = false,  // a space before the name was taken for padding
  padding: Text = "",         // blanks that were taken for padding, but may be the name's own
}

// `rows` has an item for each line. `layout` is the commonest one. `nameless` has the index and the
// kind of each row that was wrapped before its name, and so is none in `rows`.
pub data Table { layout: Layout?, rows: List<Row?>, nameless: Map<Int, FileKind> }

// One way to split a line into its columns. It's nameless if its name only starts on a later line.
data Parse { layout: Layout, row: Row, is_nameless: Bool = false }

data Votes { all: Int = 0, with_names: Int = 0 }

// The most votes come first. Rows that have their names settle a tie, as they're the surer.
fn Votes.rank(self) -> (Int, Int) { (-@all, -@with_names) }

// A line can have several parses, as when its owner is called jan or its name begins with a time.
// So each line votes for its likeliest layout, and then takes whichever of its own has most votes.
pub fn read(lines: [Text]) -> Table {
  var votes = Map<Layout, Votes>()
  for at in 0..lines.size {
    options = parses_in_context(lines[at], lines[at + 1..])
    likeliest = options.first() else continue
    if not likeliest.is_nameless {
      edit count = votes.get_or_insert(likeliest.layout, Votes {})
      if reads_past_padding(likeliest, lines[at]) { continue }  // The plainer rows decide.
      count.all += 1
      count.with_names += 1
      continue
    }

    // A space may have been trimmed at the break, which leaves the number of columns in doubt.
    alike = options.filter(option => option.layout.style == likeliest.layout.style)
    for layout in Set.of(alike.map(option => option.layout)) {
      votes.get_or_insert(layout, Votes {}).all += 1
    }
  }

  usual = votes.entry_list().min_by(vote => vote.value.rank())?.key
  var nameless = Map<Int, FileKind>(), start = 0
  var found = List.filled_by(lines.size, at => {
    var options = parses_in_context(lines[at], lines[at + 1..])
    if usual?.style is some(:old_iso | :recent_iso) {
      options.retain(option => not reads_past_padding(option, lines[at]))
    }

    chosen = try choose(options, votes, try usual)
    if not chosen.is_nameless { return chosen.row }
    nameless[at] = chosen.row.kind
    none
  })

  // ls puts nothing after a total, so any blanks there were added to the other lines too.
  is_padded =
    lines.first_where(line => totals.is_total(line)) is some(total) and total != total.trim_end()
  for edit slot in found {
    if edit slot is some(row) { remove_padding(edit row, is_padded) }
  }

  for at in 0..=lines.size {
    if at == lines.size or (found[at] is none and not lines[at].is_blank()) {
      remove_alignment(edit found[start..at])
      start = min(at + 1, lines.size)
    }
  }

  Table {
    layout: if found.any(row => row is not none) { usual } else { none },
    rows: found,
    nameless,
  }
}

// A terminal pads the lines that are copied from it. Unless it plainly did, blanks are only removed
// where they would hide a quote, a mark or a dot row.
fn remove_padding(edit row: Row, is_padded: Bool) {
  name = Text(row.name.trim_end())
  if name.is_empty() or name.size == row.name.size { return }
  is_dot = row.kind is :folder and name.trim_start() is "." | ".."
  if not is_padded {
    if not is_dot and not hides_quote_or_mark(row.name) { return }
    row.padding = row.name.last_bytes(row.name.size - name.size)
  }

  row.name = name
}

pub fn hides_quote_or_mark(text: Str) -> Bool {
  trimmed = text.trim_end()
  trimmed.size < text.size and trimmed.bytes.last() is some(last) and quotes_and_marks.has(last)
}

// If ls quotes some of a folder's names, it puts a space before the others, to line them up.
fn remove_alignment(edit run: [Row?]) {
  unpadded = run.filter_map(row => row?.name).filter(name => not name.starts_with(" "))
  if unpadded.is_empty() or not unpadded.all(name => is_quoted_for_a_reason(name)) { return }
  for edit slot in run {
    if edit slot is some(row) and row.name.starts_with(" ") and row.name != " " {
      row.name = row.name.trim_prefix(" ")
      row.was_aligned = true
    }
  }
}

// A shell's quotes only go around a name that needs them, so those of 'abc' are its own.
fn is_quoted_for_a_reason(name: Str) -> Bool {
  if not (name[0] is '\'' | '"') { return false }
  rest = name.bytes[name.bytes.skip(1, needs_no_quotes)..]
  rest.first() != name[0] or rest.get(1) is some('$' | '\\')
}

fn choose(options: [Parse], votes: Map<Layout, Votes>, usual: Layout) -> Parse? {
  chosen = try options.min_by(option => (votes.get(option.layout) else Votes {}).rank())
  if is_cut_short(chosen.layout.style, usual.style) { none } else { chosen }
}

// A damaged date can look like a shorter style, which would leave its end in the name.
table is_cut_short(found: dates.Style, usual: dates.Style) -> Bool {
  :old_iso  | :long_iso or :full_iso => true
  :long_iso | :full_iso              => true
  _         | _                      => false
}

// Like `parses`, but adds those in which the line was wrapped before its name.
fn parses_in_context(line: Str, later: [Text]) -> List<Parse> {
  own = parses(line)
  if own.is_empty() and not has_mode(line) { return own }
  at = find_piece(later) else return own

  // The next piece may only finish the date, and leave the name to the one after it.
  after = later[at + 1..]
  rest: Text = find_piece(after).map(next => "{later[at]} {after[next]}") else later[at]
  nameless = ["", " "].flat_map(joint => {
    whole = line + joint + rest
    parses(whole)
      .filter(parse => whole.size - parse.row.name.trim_start().size >= line.size)
      .filter(parse => not reads_past_padding(parse, whole))
      .map(parse => Parse { ..parse, is_nameless: true })
  })

  (nameless + own).sorted_by(parse => parse.layout.between)
}

// ls only pads an ISO day that has no time after it.
fn reads_past_padding(parse: Parse, line: Str) -> Bool {
  parse.layout.style is :long_iso | :full_iso
    and line.contains("{parse.row.date_text.cut(' ').0}  ")
}

// Finds the next line that isn't blank, unless it's a row or a heading of its own.
fn find_piece(later: [Text]) -> Size? {
  at = try later.find_where(line => not line.is_blank())
  line = later[at]
  is_heading = line.trim_end().ends_with(":") and (at > 0 or line.has('/'))
  if is_heading or has_mode(line) { none } else { at }
}

fn has_mode(line: Str) -> Bool {
  line.words_n(4).first_items(3).any(word => parse_mode(word) is not none)
}

// Returns every way to read the line, with the earliest and then the longest date first.
fn parses(line: Str) -> List<Parse> {
  var found = List<Parse>()
  (words, ends) = first_words(line)
  before_mode =
    words.first_items(3).find_where(word => parse_mode(word) is not none) else return found
  if words[..before_mode].any(word => sizes.parse(word) is none) { return found }
  (kind, permissions) = parse_mode(words[before_mode]) else return found
  is_device = kind is :char_device | :block_device

  for size_at in before_mode + 1..min(before_mode + 2 + max_words_between, words.size) {
    size = sizes.parse(words[size_at])
    if size is none and not is_device { continue }
    for style in dates.Style.all {
      date = dates.parse(style, words[size_at + 1..]) else continue
      last = size_at + style.word_count
      name = name_after(line, ends[last], padded_year: ends_with_short_year(words, ends, last))
        else continue

      // A device has two numbers in place of a size, as in "1, 3".
      major_words = if is_device and words[size_at - 1].ends_with(",") { 1 } else { 0 }
      found.push(Parse {
        layout: Layout { before_mode, between: size_at - before_mode - 1 - major_words, style },
        row: Row {
          kind,
          permissions,
          size: if is_device { none } else { size },
          size_text: words[size_at],
          date,
          date_text: words[size_at + 1..last + 1].join(" "),
          name,
        },
      })
    }
  }

  found
}

// Returns the words that could be columns, and where each one ends.
fn first_words(line: Str) -> (List<Str>, List<Int>) {
  var words = List<Str>(), ends = List<Int>(), rest = line.trim_start()
  while not rest.is_empty() and words.size < max_words_between + 9 {
    word = rest.words().first() else break
    words.push(word)
    ends.push(line.size - rest.size + word.size)
    rest = rest.last_bytes(rest.size - word.size).trim_start()
  }

  (words, ends)
}

// A year is narrower than a time, so ls pads it. Returns true if the padding didn't come before it.
fn ends_with_short_year(words: [Str], ends: [Int], last: Int) -> Bool {
  word = words[last]
  not word.has(':') and (word.size == 10 or (word.size == 4 and ends[last] - ends[last - 1] == 5))
}

// One space ends the date, and any others belong to the name.
fn name_after(line: Str, date_end: Int, padded_year: Bool) -> Str? {
  rest = try line.slice(date_end + 1, line.size)
  name = if padded_year { rest.trim_prefix(" ") } else { rest }
  if 1 <= name.size <= max_name_bytes { name } else { none }
}

table kind_of(letter: u8) -> FileKind? {
  '-'  => :file
  'd'  => :folder
  'l'  => :link
  'p'  => :pipe
  's'  => :socket
  'c'  => :char_device
  'b'  => :block_device
  else => none
}

// Reads a word such as drwxr-sr-x, which may end with a mark for an access list or attributes.
fn parse_mode(word: Str) -> (FileKind, Int)? {
  if not (word.size == 10 or (word.size == 11 and word[10] is '+' | '.' | '@')) { return none }
  kind = try kind_of(word[0])
  var permissions = 0
  for at in 0..9 {
    bit = 0o400 >> at
    letter = word[at + 1]
    special = "sst"[at / 3]
    special_bit = 0o4000 >> (at / 3)
    if letter == "rwx"[at % 3] {
      permissions |= bit
    } else if at % 3 == 2 and letter.lower_ascii() == special {
      permissions |= if letter == special { special_bit | bit } else { special_bit }
    } else if letter != '-' {
      return none
    }
  }

  (kind, permissions)
}
