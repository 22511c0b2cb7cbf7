// Undoes the ways that ls quotes a name: -b, -Q, and the shell style that it uses on a terminal.
import system

// Reads "a\nb" or 'a'$'\n''b'.
pub fn unquote(text: Str) -> Text? {
  if not (text.starts_with("'") or text.starts_with("\"")) { return none }
  raw = system.raw_name_bytes(if has_lost_dollar(text) { "${text}" } else { text })
  var name = List<u8>(), at = 0
  while at < raw.size {
    match raw[at..] {
      ['\'', ..] => {
        size = try raw[at + 1..].find('\'')
        name.extend(raw[at + 1..at + 1 + size])
        at += size + 2
      }
      ['"', ..] => at = try read_escaped(raw, at + 1, '"', edit name)
      ['$', '\'', ..] => at = try read_escaped(raw, at + 2, '\'', edit name)
      ['\\', '\'', ..] => {
        name.push('\'')
        at += 2
      }
      else => return none
    }
  }

  if name.is_empty() { none } else { system.decode_file_name(name) }
}

// GNU ls writes é'é as '\303\251'\'''$'\303\251'. It leaves out the first $ if a name has an
// apostrophe, and begins and ends with escapes.
fn has_lost_dollar(text: Str) -> Bool {
  text.strip_prefix(`'\`)?.slice(0, 3)?.parse_digits(8) is not none
    and text.contains(`'\''`)
    and text.cut_last('$').1?.count("'") == 2
}

// Reads caf\303\251\ noir.
pub fn unescape(text: Str) -> Text? {
  if not text.has('\\') { return none }
  var name = List<u8>()
  _ = try read_escaped(system.raw_name_bytes(text), 0, none, edit name)
  system.decode_file_name(name)
}

// Reads noir\, which is what's left of an escaped space once an editor has trimmed it.
pub fn unescape_trimmed(text: Str) -> Text? {
  if text.ends_with("\\") and unescape(text) is none { unescape("{text} ") } else { none }
}

// Returns what a name may begin with, if ls wrote `text` and the rest is lost.
pub fn beginnings(text: Str) -> List<Text> {
  var stems: List<Text> = [text]
  if text.cut_last('\\') is (before, some(digits))
      and digits.size < 3
      and digits.bytes.all(byte => byte is '0'..='7') {
    stems.push(before)  // It may stop inside an escape.
  }

  var found = copy stems
  for stem in stems {
    if unescape(stem) is some(decoded) { found.push(decoded) }
    for whole in completions(stem) {
      if unquote(whole) is some(decoded) { found.push(decoded.trim_suffix("x")) }
    }
  }

  found
}

// Returns the ways to go on with an x and close the quotes. A shell's quotes are only closed early
// for an apostrophe or an escape, which the ? stands for.
fn completions(text: Str) -> List<Text> {
  if not text.starts_with("'") { return ["{text}x\""] }
  var endings: List<Text> = ["x'", `\''x'`, "$'?x'"]
  if text.has('$') or text.has('\\') or text == "''" { endings.push("'x'") }

  // What's left may be too little to show that GNU ls left out the first $.
  starts: List<Text> = if text.starts_with(`'\`) { [text, "''${text}"] } else { [text] }
  starts.flat_map(start => endings.map(ending => start + ending))
}

// Reads up to the closing quote, or to the end if there's none, and returns the position after it.
fn read_escaped(raw: [u8], start: Int, closing: u8?, edit name: List<u8>) -> Int? {
  var at = start
  while raw.get(at) is some(byte) {
    if closing == byte { return at + 1 }
    if byte != '\\' {
      name.push(byte)
      at += 1
    } else if raw.slice(at + 1, at + 4)?.parse_digits(8) is some(code) {
      name.push(try u8.of(code))
      at += 4
    } else {
      name.push(try escaped_byte(try raw.get(at + 1)))
      at += 2
    }
  }

  if closing is none { at } else { none }
}

fn escaped_byte(letter: u8) -> u8? {
  if "abtnvfr".bytes.find(letter) is some(index) { return u8(7 + index) }
  if letter.is_letter() or letter.is_digit() or letter > 127 { none } else { letter }
}
