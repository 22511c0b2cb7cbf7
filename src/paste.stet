// Splits a saved listing into lines, and undoes what a terminal or an editor added to it.
import system

const color_code = ascii_set("0123456789;")

// It may be cut off if its last line has no line break.
pub data Paste { lines: List<Text>, may_be_cut_off: Bool = false }

// Bytes that aren't UTF-8 are kept, in the same form as in a file's name.
pub fn read(contents: [u8]) -> Paste {
  text = match contents {
    [0xff, 0xfe, ..] => from_utf16(contents[2..], low: 0)
    [0xfe, 0xff, ..] => from_utf16(contents[2..], low: 1)
    [0xef, 0xbb, 0xbf, ..] => system.decode_file_name(contents[3..])
    else => system.decode_file_name(contents)
  }

  // Classic Mac OS ended lines with CR alone.
  has_feeds = text.has('\n')
  split = if has_feeds { text.lines() } else { text.trim_suffix("\r").split('\r').list() }
  var lines = split.map(line => without_colors(line))
  may_be_cut_off = not text.ends_with(if has_feeds { "\n" } else { "\r" })
  if may_be_cut_off and edit lines.last() is some(last) {
    has_half_letter = contents is [0xff, 0xfe, ..] | [0xfe, 0xff, ..] and contents.size % 2 == 1
    kept = without_cut_color(if has_half_letter { last.trim_suffix("\u{fffd}") } else { last }).size
    if kept > 0 { last.truncate(kept) }
  }

  Paste { lines, may_be_cut_off }
}

// `low` is the position of the low byte in each pair.
fn from_utf16(contents: [u8], low: Int) -> Text {
  Text.from_utf16(contents.chunks(2).map(pair => {
    if pair.size == 2 { u16(pair[low]) | (u16(pair[1 - low]) << 8) } else { u16(0xfffd) }
  }))
}

// Removes the codes that ls --color puts around names.
pub fn without_colors(line: Str) -> Text {
  var plain = ""
  for index, part in line.split_text("\u{1b}[") {
    after_code = part.trim_start_chars(color_code)
    if index == 0 {
      plain.add(part)
    } else if (after_code.strip_prefix("m") else after_code.strip_prefix("K")) is some(rest) {
      plain.add(rest)
    } else {
      plain.add("\u{1b}[{part}")
    }
  }

  plain
}

// Removes the start of such a code from the end of a line.
fn without_cut_color(line: Str) -> Str {
  line.strip_suffix("\u{1b}") else line.trim_end_chars(color_code).strip_suffix("\u{1b}[") else line
}
