// Turns the lines of a listing into entries in folders, and says what became of every line.
import ./folders { Folders }
import ./headings { Heading }
import ./listing { Entry, Listing, Place, Role }
import ./names
import ./overlaps { Overlaps }
import ./progress { Event, Progress, Section }
import ./rows { Row }
import ./spelling
import ./structure { Shape }
import ./totals
import ./wrapping

type Builder {
  top: List<Text>,
  may_have_marks: Bool,
  entries: List<Entry> = [],
  folders: Folders,
  // The first line that had each text, and each whole name if it was wrapped.
  seen: Map<(Place, Text, Text?), Int> = Map(),
  progress: Progress,
}

// A row is an entry with its own line's number and details, or is reported as a repeat, unless it's
// a folder's and can be read as . or .., alone or with the first few of `rest`.
spec fn is_role_of_row(role: Role, line: Int, row: Row, rest: [Text], entries: [Entry]) -> Bool {
  match role {
    :entry(at) => at < entries.size and entries[at].line == line and entries[at].row == row
    :repeat(_) => true
    :dot => row.kind is :folder and any marks: Bool { has_dot(readings_of(row, rest, marks)) }
    :blank | :total | :heading | :unread => false
  }
}

// Any other line is unread, unless it's blank, is a total, or ends in a colon.
spec fn is_role_of_other(role: Role, text: Str) -> Bool {
  match role {
    :blank => text.trim().is_empty()
    :total => totals.is_total(text)
    :heading => text.trim().ends_with(":")
    :unread => true
    :dot | :entry(_) | :repeat(_) => false
  }
}

// True if the line numbered `first` has this text, and comes before the one numbered `line`.
spec fn is_earlier(lines: [Text], first: Int, text: Str, line: Int) -> Bool {
  1 <= first < line and first <= lines.size and lines[first - 1] == text
}

spec fn Builder.has_seen_before(self, lines: [Text], line: Int) -> Bool {
  every key, first in @seen { is_earlier(lines, first, key.1, line) }
}

spec fn keeps_rows(before: [Entry], after: [Entry]) -> Bool {
  before.size <= after.size
    and every at, entry in before { after[at].line == entry.line and after[at].row == entry.row }
}

// True if the claims of `read` hold of this listing and these lines, wherever its top is.
pub spec fn is_read_from(listed: Listing, lines: [Text]) -> Bool {
  any may_be_cut_off: Bool {
    any top_depth: Size? { listed == read(lines, may_be_cut_off, top_depth) }
  }
}

// The top is the folder that holds everything listed, or else the first `top_depth` parts of its
// path.
pub fn read(lines: [Text], may_be_cut_off: Bool = false, top_depth: Size? = none) -> Listing {
  claim result.roles.size == lines.size
  claim every at, role in result.roles {
    if rows.read(lines).rows[at] is some(row) {
      rest = wrapping.continuation(lines, structure.classify(lines, rows.read(lines)), at)
      is_role_of_row(role, at + 1, row, rest, result.entries)
    } else {
      is_role_of_other(role, lines[at])
    }
  }

  // Only a row that's the same as an earlier line, letter for letter, is let off as a repeat.
  claim every at, role in result.roles {
    if role is :repeat(first) { is_earlier(lines, first, lines[at], at + 1) }
  }

  // What comes right after a row may be the rest of its name, and is never a total.
  claim every at in 1..lines.size {
    if result.roles[at] is :total { rows.read(lines).rows[at - 1] is none }
  }

  found = rows.read(lines)
  shapes = structure.classify(lines, found)
  common = headings.top_path(shapes)
  top = common.first_items(top_depth else common.size)
  whole_lines = if may_be_cut_off { max(lines.size - 1, 0) } else { lines.size }
  var builder = Builder {
    top,
    progress: Progress.new(common),
    folders: Folders.new(shapes, found.rows, common),
    may_have_marks: may_have_marks(lines, shapes, found.rows[..whole_lines]),
  }

  builder.place_first_rows(shapes, found)
  Overlaps { copies, asides } = overlaps.find(lines, shapes, found.rows)
  var roles = List<Role>()
  for at, shape in shapes {
    invariant roles.size == at and builder.has_seen_before(lines, at + 1)
    invariant if at > 0 and found.rows[at - 1] is not none { builder.progress.follows_row() }

    original = copies.get(at)
    roles.push(
      if found.rows[at] is some(row) {
        if original is some(first) and roles[first] is not :dot {
          builder.progress.pass(:skipped_row)
          :repeat(first + 1)
        } else {
          builder.add_row(lines, at + 1, row, wrapping.continuation(lines, shapes, at))
        }
      } else if original is some(first) {
        builder.pass_over(shape, roles[first])
      } else if asides.has(at) {
        builder.pass_over(shape, :unread)
      } else {
        builder.add_other(at + 1, shape)
      }
    )
  }

  if roles.get(whole_lines) is some(:entry(at)) {
    leave_unfinished(edit builder.entries[at], lines[whole_lines])
  }

  first = headings.first_heading(shapes)
  literal_top: List<Text> = if first is some((_, heading)) {
    heading.literal[..top.size]
  } else {
    []
  }

  Listing { roles, entries: take builder.entries, layout: found.layout, top, literal_top }
}

// Any blanks at the end of the line are kept, since they show that a word is whole.
fn leave_unfinished(edit entry: Entry, line: Str) {
  name = entry.row?.name else panic("a line's own entry has a row")
  entry.unfinished = name.trim_end() + line.last_bytes(line.size - line.trim_end().size)
}

// Finds the folder of any rows that come before the first heading. If one of them is a folder, that
// heading is inside theirs, unless one between them is lost. If none is, they're ls's own operands,
// or else the listing's start is lost.
fn Builder.place_first_rows(edit self, shapes: [Shape], found: rows.Table) {
  first = shapes.first_where(shape => shape is :total | :heading(_) | :broken(_))
  if first is some(:broken(_)) and shapes.has(:total) {
    @progress.pass(:lost_heading)  // The start is lost, and so is the heading that would place it.
    return
  }

  (at, heading) = headings.first_heading(shapes) else return
  has_folder = found.nameless.any((index, kind) => index < at and kind is :folder)
    or found.rows[..at].any(
      row => row is some(r)
        and r.kind is :folder
        and not names.readings(r, true).any(reading => is_dot(reading.name))
    )

  // Operands have no total, and those with bare names come before a heading with one.
  may_be_operands = first is not some(:total) and heading.anchor is none and heading.path.size == 1
  if structure.may_hide_heading(shapes[..at], has_folder) {
    @progress.pass(:lost_heading)
  } else if has_folder and heading.path.size > @top.size {
    above = @open(at + 1, heading, heading.path.size - 1)
    @progress.pass(:heading(Section { ..above, heading_line: none }, heading.anchor is not none))
  } else if not may_be_operands {
    @progress.pass(:lost_heading)
  }
}

fn is_dot(name: Str) -> Bool { name is "." | ".." }

spec fn has_dot(readings: [names.Reading]) -> Bool {
  any reading in readings { reading.name is "." | ".." | " ." | " .." }
}

// Returns false if some folder's name has no slash after it, as it would with -F or -p.
fn may_have_marks(lines: [Text], shapes: [Shape], table_rows: [Row?]) -> Bool {
  for at, slot in table_rows {
    if slot is some(row)
        and row.kind is :folder
        and not row.name.has('/')
        and not wrapping.continuation(lines, shapes, at)
          .any(piece => piece.trim_end().ends_with("/")) {
      return false
    }
  }

  true
}

fn Builder.add_row(edit self, lines: [Text], line: Int, row: Row, rest: [Text]) -> Role {
  proved require 1 <= line <= lines.size and @has_seen_before(lines, line)
  claim @has_seen_before(lines, line + 1)
  claim if result is :repeat(first) { is_earlier(lines, first, lines[line - 1], line) }
  claim keeps_rows(old @entries, @entries) and @progress.follows_row()
  claim is_role_of_row(result, line, row, rest, @entries)

  whole = if row.kind is :folder and @progress.section.place is not :unknown {
    @folders.take_whole_name(@progress.section.path, row.name, rest)
  } else {
    none
  }

  @progress.pass(:row(whole?.pieces else 0))
  section = @progress.section
  readings = if whole is some(found) {
    found.mentions.flat_map(mention => names.readings_of_heading(mention.name, mention.literal))
  } else {
    readings_of(row, rest, @may_have_marks)
  }

  if row.kind is :folder and whole is none and @is_dot_row(row, readings) { return :dot }

  // Two files in one folder can only be printed alike if some of their characters were lost.
  first = @seen.get_or_insert((section.place, lines[line - 1], whole?.name()), line)
  goes_on = whole is none and rest.first() is some(piece) and structure.shape_of(piece) is :other
  may_be_twin =
    section.includes(first) and (spelling.has_replacement(whole?.name() else row.name) or goes_on)
  if first != line and section.place is not :unknown and not may_be_twin {
    if row.kind is :folder {
      @folders.note_repeat(section.place, whole?.name() else row.name)
    }

    return :repeat(first)
  }

  if whole is some(found) {
    @folders.add(section.place, found.name(), @entries.size)
  } else if row.kind is :folder {
    @folders.add_row(section.place, section.path, row, @entries.size)
  }

  @entries.push(Entry {
    line,
    place: section.place,
    row,
    readings,
    heading_line: section.heading_line,
  })

  :entry(@entries.size - 1)
}

// The space that lines a dot up with quoted names is still there if those were wrapped away. A
// folder that really has such a space in its name, or quotes, has a heading too.
fn Builder.is_dot_row(self, row: Row, readings: [names.Reading]) -> Bool {
  claim if result { has_dot(readings) }

  written = row.name.trim_suffix("/") + row.padding
  path = @progress.section.path
  (is_dot(written) or not @folders.has_heading(path, written)) and readings.any(reading => {
    is_dot(reading.name)
      or (reading.name is " ." | " .." and not @folders.has_heading(path, reading.name))
  })
}

// Returns the ways to read a row's name, which may go on in the first few of `rest`.
fn readings_of(row: Row, rest: [Text], may_have_marks: Bool) -> List<names.Reading> {
  var readings = names.readings(row, may_have_marks)
  for count in 1..=rest.size {
    for name in wrapping.joins(row.name, rest[..count]) {
      for reading in names.readings(Row { ..row, name }, may_have_marks) {
        // Spaces may be lost at a break, so a link's size can't rule out an arrow.
        readings.push(names.Reading { ..reading, is_joined: true, has_wrong_length: false })
      }
    }
  }

  readings
}

fn Builder.add_other(edit self, line: Int, shape: Shape) -> Role {
  claim keeps_rows(old @entries, @entries)
  claim match result {
    :blank => shape is :blank
    :total => shape is :total and not (old @progress).follows_row()
    :heading => shape is :heading(_) | :possible(_)
    :unread => true
    :dot | :entry(_) | :repeat(_) => false
  }

  event = @event_for(line, shape)
  role: Role = match event {
    :blank => :blank
    :heading(_, _) => :heading
    // ls prints no total right after a row, so that may be the rest of a name.
    :total if not @progress.follows_row() => :total
    else => :unread
  }

  @progress.pass(event)
  role
}

// A heading also gets entries for any folders that it's the first to mention.
fn Builder.event_for(edit self, line: Int, shape: Shape) -> Event {
  if shape is not :blank and @progress.awaits_piece() { return :piece }
  match shape {
    :blank => :blank
    :total => :total
    :row | :nameless => :skipped_row
    :possible(heading) if not @has_entry_for(heading) => :stray
    :heading(heading) | :possible(heading) =>
      :heading(@open(line, heading, heading.path.size), heading.anchor is not none)
    :broken(_) => :lost_heading
    :stray => :stray
    :other => :remark
  }
}

fn Builder.has_entry_for(self, heading: Heading) -> Bool {
  headings.is_within(heading.path, @top) and @folders.has_path(heading.path[@top.size..])
}

// Goes past a line that was pasted again or comes between the pastes, without leaving the folder
// that the first one ended in.
fn Builder.pass_over(edit self, shape: Shape, original: Role) -> Role {
  claim @entries == old @entries
  claim match result {
    :total => shape is :total and not (old @progress).follows_row()
    :heading => shape is :heading(_) | :possible(_)
    else => result is :unread
  }

  if shape is :heading(_) | :possible(_) and original is :heading {
    @progress.pass(:skipped_heading)
    return :heading
  }

  @progress.pass(:skipped_line)
  if shape is :total and not @progress.follows_row() { :total } else { :unread }
}

// Returns the section of the folder that the first `depth` parts of the heading name, and adds
// entries for the parts that have none.
fn Builder.open(edit self, line: Int, heading: Heading, depth: Size) -> Section {
  claim keeps_rows(old @entries, @entries)

  var place = Place.top
  for at in @top.size..depth {
    name = heading.path[at]
    is_last = at == depth - 1

    // The heading that was just lost may have been that of the next folder that's printed alike.
    if not is_last and @progress.section.place is :unknown and @folders.awaits_twin(place, name) {
      return @progress.section
    }

    is_twin = is_last and @folders.may_have_twin(place, name)
    is_new = is_twin or @folders.find(place, name) is none
    if is_new {
      readings = names.readings_of_heading(name, heading.literal[at])
      @folders.add(place, name, @entries.size)
      @entries.push(Entry { line, place, row: none, readings })
    }

    if is_last or is_new { @folders.visit(place, name) }
    folder = @folders.find(place, name) else panic("it was just added")
    if is_last { @entries[folder].has_heading = true }
    place = :inside(folder)
  }

  Section { place, path: heading.path[..depth], heading_line: line }
}
