// Keeps track of which folder a listing's next row is in, and what the next line can be. Each line
// is one event, and nothing but an event changes the state.
import ./listing { Place }

// The rows under one heading. `path` is as that heading has it. The first rows may have none.
pub data Section { place: Place, path: List<Text>, heading_line: Int? = none }

// Returns true if this line, which has been read already, is in the section.
pub fn Section.includes(self, line: Int) -> Bool {
  if @heading_line is some(start) { line > start } else { true }
}

pub type Event =
  | heading(Section, is_anchored: Bool)  // which is true if it starts with . or /
  | lost_heading                         // one that can't be read
  | stray                                // a line that ends in a colon, but isn't believed
  | blank
  | total
  | row(pieces: Size)  // that many of the next lines are known to be the rest of its name
  | piece
  | skipped_row      // one that has no name, or is in the second copy of an overlap
  | skipped_heading  // one in such a copy
  | skipped_line     // anything else in or before such a copy
  | remark

// How far a section has got. Until it has contents, what matters is whether it may be one of ls's
// operands that's empty, which has a bare heading, a gap and perhaps no total.
type Stage = anchored_heading | bare_heading | gap | contents

fn Stage.after(self, event: Event) -> Stage {
  match event {
    :heading(_, is_anchored) => if is_anchored { :anchored_heading } else { :bare_heading }
    :blank if self is :bare_heading => :gap
    :total | :row(_) => :contents
    else => self
  }
}

// Says whether the rows after the event may be another folder's. A second total has lost its
// heading, and a stray line may be a heading after all, wherever ls could have printed one.
table ends_section(stage: Stage, event: Event) -> Bool {
  _                 | :lost_heading => true
  :contents         | :total        => true
  :contents or :gap | :stray        => true
  _                 | _             => false
}

// What the last row says of the next line. `is_adjacent` is true if no heading or blank line has
// come since.
data Trail { is_adjacent: Bool = false, pieces_left: Size = 0 }

fn Trail.after(self, event: Event) -> Trail {
  match event {
    :row(pieces) => Trail { is_adjacent: true, pieces_left: pieces }
    :skipped_row => Trail { is_adjacent: true }
    :piece => Trail { ..self, pieces_left: @pieces_left - 1 }
    :blank => Trail { ..self, is_adjacent: false }
    :skipped_line => Trail { ..self, pieces_left: 0 }
    :heading(_, _) | :skipped_heading => Trail {}
    :lost_heading | :stray | :total | :remark => self
  }
}

pub type Progress { pub readonly section: Section, stage: Stage, trail: Trail }

// Starts in the top, which has this path.
pub fn Progress.new(path: [Text]) -> Progress {
  Progress { section: Section { place: :top, path }, stage: :anchored_heading, trail: Trail {} }
}

pub fn Progress.pass(edit self, take event: Event) {
  if ends_section(@stage, event) { @section.place = :unknown }
  @stage = @stage.after(event)
  @trail = @trail.after(event)
  if take event is :heading(section, _) { @section = section }
}

pub fn Progress.follows_row(self) -> Bool { @trail.is_adjacent }

pub fn Progress.awaits_piece(self) -> Bool { @trail.pieces_left > 0 }
