// Words the verdicts, and the lines that couldn't be read, in the listing's order.
import system { FileKind }
import ./calendar
import ./dates
import ./details { Assumptions, Differences }
import ./ledger { Doubt, Finding, Verdict }
import ./listing { Entry, Listing }
import ./rows { Row }
import ./spelling
import ./tree { Facts, Tree }
import ./unlisted { Extra }

// How many of the files that an entry could be are named.
const max_named_files = 3

pub table Status | total_label: Str {
  consistent     | "consistent"
  changed        | "changed"
  missing        | "missing"
  unknown        | "impossible to judge"
  repeated       | "repeated"
  unread         | "unread"
}

// `subject` is an entry's path, or the text of a line that isn't an entry.
pub data Item { line: Int, status: Status, subject: Text, note: Text = "" }

pub data Results {
  lines: [Text],
  listed: read Listing,
  present: read Tree,
  assumed: read Assumptions,
  findings: [Finding],
  extras: List<Extra>? = none,  // what's unlisted, if the user asked
}

// True if the item gives this entry's line and verdict, and the path of its file if it has one.
spec fn Results.is_entry_item(self, item: Item, at: Size) -> Bool {
  entry = @listed.entries.get(at) else return false
  finding = @findings.get(at) else return false
  is_same_verdict = match finding.verdict {
    :consistent => item.status is :consistent
    :changed(_) | :moved(_) => item.status is :changed
    :missing(_) => item.status is :missing
    :unknown(_) => item.status is :unknown
  }

  is_same_verdict
    and item.line == entry.line
    and item.subject
      == if finding.file is some(file) { @present.path(file) } else { @listed.path(at) }
}

// True if the item gives the number and the text of this line, which is unread or repeated.
spec fn Results.is_line_item(self, item: Item, at: Int) -> Bool {
  text = @lines.get(at) else return false
  item.line == at + 1 and item.subject == text and match @listed.roles.get(at) {
    some(:unread) => item.status is :unread
    some(:repeat(_)) => item.status is :repeated
    else => false
  }
}

pub fn Results.items(self) -> List<Item> {
  // Each entry has an item, as has each line that's unread or repeated, and there are no others.
  claim every at in 0..@listed.entries.size {
    any item in result { @is_entry_item(item, at) }
  }

  claim every at, role in @listed.roles {
    if role is :unread | :repeat(_) {
      any item in result { @is_line_item(item, at) }
    }
  }

  claim result.size
    == @listed.entries.size + @listed.roles.count(role => role is :unread | :repeat(_))
  claim every item in result {
    (any at in 0..@listed.entries.size { @is_entry_item(item, at) })
      or any at in 0..@listed.roles.size { @is_line_item(item, at) }
  }

  var items = List<Item>()
  for at in 0..@listed.entries.size { items.push(@entry_item(at)) }
  for at, role in @listed.roles {
    match role {
      :unread => items.push(Item { line: at + 1, status: :unread, subject: @lines[at] })
      :repeat(first) => {
        items.push(Item {
          line: at + 1,
          status: :repeated,
          subject: @lines[at],
          note: "same as line {first}",
        })
      }
      :blank | :total | :heading | :dot | :entry(_) => {}
    }
  }

  items.sort_by(item => item.line)
  items
}

fn Results.entry_item(self, at: Size) -> Item {
  claim @is_entry_item(result, at)

  entry = @listed.entries[at]
  finding = @findings[at]
  var notes = List<Text>()
  match finding.verdict {
    :consistent => {}
    :changed(found) | :moved(found) => {
      if finding.verdict is :moved(_) { notes.push("moved from \"{@listed.path(at)}\"") }
      node = @present.nodes[finding.file else panic("a change is of some file")]
      notes.append(@changes(entry, node.facts else panic("a change is in some facts"), found))
    }
    :missing(absence) => if absence is not :not_found { notes.push(absence.reason) }
    :unknown(doubt) => notes.push(@doubt(doubt))
  }

  if finding.hint is some(file) { notes.push("perhaps \"{@present.path(file)}\"") }
  if finding.file is some(file)
      and finding.verdict is not :moved(_)
      and not entry.readings.any(reading => reading.name == @present.nodes[file].name) {
    notes.push("listed as \"{entry.name()}\"")
  }

  Item {
    line: entry.line,
    status: status_of(finding.verdict),
    subject: if finding.file is some(file) { @present.path(file) } else { @listed.path(at) },
    note: notes.join("; "),
  }
}

table status_of(verdict: Verdict) -> Status {
  :consistent => :consistent
  :changed(_) => :changed
  :moved(_)   => :changed
  :missing(_) => :missing
  :unknown(_) => :unknown
}

fn Results.changes(self, entry: Entry, facts: Facts, found: Differences) -> List<Text> {
  if found.kind {
    return ["was {kind_name(entry.kind())}, now {kind_name(facts.kind)}"]
  }

  row = entry.row else return []  // Only the kind of an entry with no row is compared.
  var notes = List<Text>()
  if found.target {
    notes.push("was \"{row.name}\", now leads to \"{facts.target}\"")
  }

  if found.size {
    notes.push("size was {row.size_text}, now {facts.size.with_noun("byte", "bytes")}")
  }

  if found.time is :differs {
    notes.push("date was {row.date_text}, now {@shown_time(row, facts)}")
  }

  if found.permissions {
    notes.push(
      "permissions were {row.permissions.to_radix(8, 3)}, now {facts.permissions.to_radix(8, 3)}"
    )
  }

  notes
}

// Shows a file's time in the listing's zone, and at least as finely as the row does.
fn Results.shown_time(self, row: Row, facts: Facts) -> Text {
  offset = calendar.offset_for(@assumed.calendar.zones[0], row.date, facts.modified)
  wall =
    calendar.wall_time(facts.modified, offset) else return "{facts.modified.seconds} s from 1970"
  seconds = wall.nanos / dates.second
  clock = [seconds / 3600, seconds / 60 % 60, seconds % 60].map(part => part.zero_pad(2)).join(":")
  fraction = if row.date.span < dates.second {
    ".{(wall.nanos % dates.second).zero_pad(9)}"
  } else {
    ""
  }

  "{wall.date} {clock}{fraction}"
}

table kind_name(kind: FileKind) -> Str {
  :file         => "a file"
  :folder       => "a folder"
  :link         => "a link"
  :pipe         => "a pipe"
  :socket       => "a socket"
  :char_device  => "a character device"
  :block_device => "a block device"
  :unknown      => "something else"
}

fn Results.doubt(self, doubt: Doubt) -> Text {
  match doubt {
    :lost_heading => "the heading of its folder is lost"
    :has_slash => "its name has a slash in it"
    :unreadable(node) => "can't read \"{@present.path(node)}\": {@present.nodes[node].trouble else panic("it has a reason")}"
    :folder_in_doubt => "its folder couldn't be identified"
    :behind_link => "its folder is now a link, which isn't followed"
    :several(files) => "could be {@candidates(files, false)}"
    :contested(files) => "could be {@candidates(files, true)}"
    :maybe_merged(_) => panic("a comparison leaves no guesses")
    :merged(_, folder) => "merged into \"{@present.path(folder)}\""
    :elsewhere(places, is_contested) => "could have moved to {alternatives(places.value, is_contested, place => @present.path(place))}"
    :listed_twice(line) => "line {line} lists the same name"
    :cut_off => "the listing may be cut off inside this line"
    :block_size => "its size only fits if the listing counts blocks; try --block-size"
    :time_zone => "its date only fits if the listing is from another time zone; try --zone"
    :year => "its date fits, but in another year than others that have none; try --listed-on"
  }
}

// Files in several folders need their paths.
fn Results.candidates(self, files: [Size], is_contested: Bool) -> Text {
  nodes = @present.nodes
  are_apart = files.any(file => nodes[file].parent != nodes[files[0]].parent)
  alternatives(files, is_contested, file => if are_apart {
    @present.path(file)
  } else {
    nodes[file].name
  })
}

fn alternatives(files: [Size], is_contested: Bool, name_of: fn(Size) -> Text) -> Text {
  var text = files.first_items(max_named_files).map(file => "\"{name_of(file)}\"").join(" or ")
  if files.size > max_named_files { text.add(" or {files.size - max_named_files} more") }
  if is_contested { text.add(", but so could another entry") }
  text
}

// Returns a line for each extra, and then their total.
pub fn Results.unlisted_lines(self) -> List<Text> {
  extras = @extras else return []
  var lines = extras.map(extra => @unlisted_line(extra))
  lines.push("# Unlisted: {extras.sum(extra => 1 + extra.more_inside)}")
  lines
}

fn Results.unlisted_line(self, extra: Extra) -> Text {
  start = "-\tunlisted\t{escape(@present.path(extra.node))}"
  if @present.nodes[extra.node].trouble is not none { return "{start}\tcan't be read" }
  if extra.more_inside > 0 { "{start}\twith {extra.more_inside} more inside" } else { start }
}

// Returns a line with tabs between its fields.
pub fn Item.text(self) -> Text {
  claim result.starts_with("{@line}\t{@status.name}\t{escape(@subject)}")

  start = "{@line}\t{@status.name}\t{escape(@subject)}"
  if @note.is_empty() { start } else { "{start}\t{escape(@note)}" }
}

// Escapes as ls -b does, so that no name can split a line or control a terminal.
pub fn escape(text: Str) -> Text {
  var shown = ""
  for letter in text.chars {
    if letter == '\\' {
      shown.add("\\\\")
    } else if letter < ' ' or letter.is_unsafe_to_print() or spelling.is_stray_byte(letter) {
      for byte in system.raw_name_bytes("{letter}") { shown.add("\\{Int(byte).to_radix(8, 3)}") }
    } else {
      shown.push_char(letter)
    }
  }

  shown
}

pub fn totals(items: [Item]) -> Text {
  counts =
    Status.all.map(status => "{items.count(item => item.status == status)} {status.total_label}")
  "# Entries: {counts[..4].join(", ")}. Other lines: {counts[4..].join(", ")}."
}

pub fn exit_code(items: [Item]) -> u8 {
  claim (result == 1) == any item in items { item.status is :changed | :missing }
  claim (result == 0) == every item in items { item.status is :consistent | :repeated }
  claim result is 0 | 1 | 3

  if items.any(item => item.status is :changed | :missing) { return 1 }
  if items.any(item => item.status is :unknown | :unread) { 3 } else { 0 }
}
