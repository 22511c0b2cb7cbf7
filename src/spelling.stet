// Decides whether a name in the listing can stand for one on the disk that's spelled differently.
import system
import unicode
import ./casing { Case }
import ./paste

// Returns true if ls, or a program that the listing passed through, may have put this character in
// place of another.
fn is_replacement(letter: Char) -> Bool { letter is '?' | '\u{fffd}' }

pub fn has_replacement(name: Str) -> Bool { name.has('?') or name.contains("\u{fffd}") }

// Nothing replaces or respells these, so a ? never stands for one.
const stable = ascii_set_where(byte => byte is '!'..='~' and byte != '?')

// Returns the characters that survive any mishap. Forms can only match if their skeletons are
// equal.
pub fn skeleton(name: Str, case: Case = :matters) -> Text {
  var kept = ""
  for byte in name.bytes {
    if stable.has(byte) and case.ascii_key(Char(byte)) is some(key) { kept.push_char(key) }
  }

  kept
}

pub fn is_plain(name: Str) -> Bool { name.bytes.all(byte => stable.has(byte)) }

// Returns the name, and what it becomes if its encoding, its accents or its spaces are normalized.
pub fn forms(name: Str) -> List<Text> {
  claim result.has(name)

  var found: List<Text> = [name]
  _ = found.push_unique(tidy_spaces(name))
  if name.has(0x1b) { _ = found.push_unique(paste.without_colors(name)) }
  if name.bytes.is_ascii() { return found }

  repaired = repair_encoding(name)

  // In a garbled name, what looks like a no-break space is half of a letter.
  if is_garbled_pattern(repaired) { _ = found.push_unique(repaired.words().list().join(" ")) }
  for form in [unicode.nfc(repaired), unicode.nfd(repaired)] {
    _ = found.push_unique(form)
    _ = found.push_unique(tidy_spaces(form))
  }

  found
}

pub fn may_stand_for(listed: Str, present: Str, case: Case = :matters) -> Bool {
  listed == present or any_form_fits(forms(listed), forms(present), case)
}

pub fn any_form_fits(listed: [Text], present: [Text], case: Case = :matters) -> Bool {
  claim every pattern in listed {
    every name in present {
      if not has_replacement(pattern) and case.are_same(pattern, name) { result }
    }
  }

  listed.any(pattern => present.any(name => fits(pattern, name, case)))
}

// The start of a name that was cut off. `patterns` has its forms that have replacements, and `raw`
// has all of them as bytes, since it may end inside a character.
pub type Start { patterns: Set<Text>, raw: Set<List<u8>>, case: Case }

pub fn Start.new(readings: [Text], case: Case) -> Start {
  var start = Start { patterns: Set(), raw: Set(), case }
  for text in readings {
    for form in untrimmed_forms(text) {
      if has_replacement(form) { _ = start.patterns.add(form) }
      _ = start.raw.add(system.raw_name_bytes(form))
    }

    if to_windows(text) is some(repaired) { _ = start.raw.add(repaired) }
  }

  start
}

pub fn Start.may_begin(self, present: Str) -> Bool {
  untrimmed_forms(present).any(name => {
    @patterns.any(pattern => fits(pattern, name, @case, is_cut: true))
      or @raw.any(raw => starts_with(name, raw, @case))
  })
}

fn starts_with(name: Str, start: [u8], case: Case) -> Bool {
  if case is :matters { return system.raw_name_bytes(name).starts_with(start) }
  var left = start
  for letter in name.chars {
    spellings = case.equals_of(letter).map(other => system.raw_name_bytes("{other}"))
    if spellings.any(raw => raw.starts_with(left)) { return true }
    left = left[(spellings.first_where(raw => left.starts_with(raw)) else return false).size..]
  }

  left.is_empty()
}

// The x keeps a space at the end from being trimmed.
fn untrimmed_forms(name: Str) -> List<Text> {
  forms("{name}x").map(form => Text(form.trim_suffix("x")))
}

// Editors and web pages trim spaces, run them together, and swap them with tabs.
pub fn tidy_spaces(name: Str) -> Text { name.replace("\u{a0}", " ").words().list().join(" ") }

// Windows-1252's characters for the bytes from 0x80 to 0x9f. For the others, it's Latin-1.
const windows_letters: List<Char> =
  "€\u{81}‚ƒ„…†‡ˆ‰Š‹Œ\u{8d}Ž\u{8f}\u{90}‘’“”•–—˜™š›œ\u{9d}žŸ".char_list()

// Reads a name that isn't UTF-8 as Windows-1252, and undoes the opposite mistake, as in cafÃ©.
fn repair_encoding(name: Str) -> Text {
  raw = system.raw_name_bytes(name)
  if raw.utf8() is none { return from_windows(raw) }
  to_windows(name)?.into_text() else name
}

fn from_windows(raw: [u8]) -> Text {
  var text = ""
  for byte in raw {
    text.push_char(windows_letters.get(Int(byte) - 0x80) else Char(byte))
  }

  text
}

fn to_windows(name: Str) -> List<u8>? {
  var raw = List<u8>()
  for letter in name.chars { raw.push(try windows_byte(letter)) }
  raw
}

fn windows_byte(letter: Char) -> u8? {
  u8.of(Int(letter)) else u8(0x80 + (try windows_letters.find(letter)))
}

// Returns true if the name has replacements, and the rest of it may be UTF-8 that was read as
// Windows-1252, as in StraÃ?e.
pub fn is_garbled_pattern(name: Str) -> Bool {
  has_replacement(name)
    and not name.bytes.is_ascii()
    and name.chars.any(letter => letter > '\u{7f}' and not is_replacement(letter))
    and name.chars.all(letter => is_replacement(letter) or windows_byte(letter) is not none)
}

// If the pattern is cut, it only has to fit the start of the name.
fn fits(pattern: Str, name: Str, case: Case, is_cut: Bool = false) -> Bool {
  if not has_replacement(pattern) { return case.are_same(pattern, name) }
  fits_by_letters(pattern, name, case, is_cut)
    or (is_garbled_pattern(pattern) and fits_by_bytes(pattern, name, case, is_cut))
}

fn is_unusual(letter: Char) -> Bool { not (letter is ' '..='~') or letter == '?' }

// Each character of a garbled pattern is one byte of the name.
fn fits_by_bytes(pattern: Str, name: Str, case: Case, is_cut: Bool) -> Bool {
  if case is :matters and not is_cut and pattern.char_count() != name.size { return false }
  wanted = pattern.char_list()

  // The positions in the pattern that the name so far can reach.
  var reached: List<Int> = [0]
  for letter in name.chars {
    var next = List<Int>()
    for other in case.equals_of(letter) {
      raw = system.raw_name_bytes("{other}")
      for at in reached {
        shown = wanted[at..].first_items(raw.size)
        if not are_shown_as(raw, shown, may_be_replaced: is_unusual(letter)) { continue }
        if shown.size == raw.size {
          _ = next.push_unique(at + raw.size)
        } else if is_cut {
          return true
        }
      }
    }

    if next.is_empty() { return false }
    reached = next
  }

  reached.has(wanted.size)
}

// `shown` may stop before the bytes do.
fn are_shown_as(raw: [u8], shown: [Char], may_be_replaced: Bool) -> Bool {
  for at, letter in shown {
    fits = if is_replacement(letter) { may_be_replaced } else { windows_byte(letter) == raw[at] }
    if not fits { return false }
  }

  true
}

// A replacement stands for one unusual character, or for one of its bytes, as in the C locale.
fn fits_by_letters(pattern: Str, name: Str, case: Case, is_cut: Bool) -> Bool {
  if is_byte_for_byte(pattern, name) { return true }
  if case is :matters
      and not is_cut
      and not (name.char_count() <= pattern.char_count() <= name.size) {
    return false
  }

  wanted = pattern.char_list()

  // The positions in the pattern that the name so far can reach, in order.
  var reached: List<Int> = [0], next = List<Int>()
  for letter in name.chars {
    size = letter.utf8_size()
    other_size = if is_unusual(letter) { case.other(letter).utf8_size() } else { size }
    for at in reached {
      left = wanted.size - at
      if is_cut and left < max(size, other_size) and are_replacements(wanted, at, left) {
        return true
      }

      if (left > 0 and case.equates(wanted[at], letter))
          or (is_unusual(letter) and are_replacements(wanted, at, 1)) {
        next.push(at + 1)
      }

      if size > 1 and not is_stray_byte(letter) and are_replacements(wanted, at, size) {
        next.push(at + size)
      }

      if other_size != size and are_replacements(wanted, at, other_size) {
        next.push(at + other_size)
      }
    }

    if next.is_empty() { return false }
    if not next.is_sorted() { next.sort() }
    next.dedup()
    swap(edit reached, edit next)
    next.clear()
  }

  reached.has(wanted.size)
}

// A quick test for the commonest fit, from the C locale. A stray byte is kept as four that begin
// with 0xf4, so those are left to the slow one.
fn is_byte_for_byte(pattern: Str, name: Str) -> Bool {
  if pattern.size != name.size { return false }
  for at, byte in name.bytes {
    if pattern[at] != byte and not (pattern[at] == '?' and byte is 0x80..=0xf3) { return false }
  }

  true
}

fn are_replacements(pattern: [Char], at: Int, count: Int) -> Bool {
  at + count <= pattern.size and pattern[at..at + count].all(is_replacement)
}

// `system.decode_file_name` keeps each byte that isn't UTF-8 as one of these.
pub fn is_stray_byte(letter: Char) -> Bool { letter is '\u{10fe80}'..='\u{10feff}' }
