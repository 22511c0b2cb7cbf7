// Splits a saved listing into lines, and undoes what a terminal or an editor added to it.
import system

const color_code = ascii_set("0123456789;")

// Bytes that aren't UTF-8 are kept, in the same form as in a file's name.
pub fn lines(contents: [u8]) -> List<Text> {
  text = match contents {
    [0xff, 0xfe, ..] => from_utf16(contents[2..], low: 0)
    [0xfe, 0xff, ..] => from_utf16(contents[2..], low: 1)
    [0xef, 0xbb, 0xbf, ..] => system.decode_file_name(contents[3..])
    else => system.decode_file_name(contents)
  }

  // Classic Mac OS ended lines with CR alone.
  split = if text.has('\n') { text.lines() } else { text.trim_suffix("\r").split('\r').list() }
  split.map(line => without_colors(line))
}

// `low` is the position of the low byte in each pair.
fn from_utf16(contents: [u8], low: Int) -> Text {
  Text.from_utf16(contents.chunks(2).map(pair => {
    if pair.size == 2 { u16(pair[low]) | (u16(pair[1 - low]) << 8) } else { u16(0xfffd) }
  }))
}

// Removes the codes that ls --color puts around names.
pub fn without_colors(line: Str) -> Text {
  var plain = ""
  for index, part in line.split_text("\u{1b}[") {
    after_code = part.trim_start_chars(color_code)
    if index == 0 {
      plain.add(part)
    } else if (after_code.strip_prefix("m") else after_code.strip_prefix("K")) is some(rest) {
      plain.add(rest)
    } else {
      plain.add("\u{1b}[{part}")
    }
  }

  plain
}
