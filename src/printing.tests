// Prints a name as ls does, for the tests that write their own listings.

pub type Quoting = literal | questions | escapes | double_quotes | shell

// This only matters to a shell's quoting. The other ways are as in the C locale.
pub type Locale = utf8 | c

pub fn Quoting.print(self, name: Str, locale: Locale = :utf8) -> Text {
  match self {
    :literal => name
    :questions => name.bytes.map(byte => if byte > 127 { '?' } else { byte }).utf8_lossy()
    :escapes => escaped(name, "\\ ")
    :double_quotes => "\"{escaped(name, "\\\"")}\""
    :shell => shell_quoted(name, locale)
  }
}

// Puts a backslash before each of the `special` bytes, and writes those beyond ASCII in octal.
fn escaped(name: Str, special: Str) -> Text {
  name.bytes
    .map(byte => if byte > 127 {
      "\\{Int(byte).to_radix(8, 3)}"
    } else if special.has(byte) {
      "\\{Char(byte)}"
    } else {
      "{Char(byte)}"
    })
    .join("")
}

fn needs_no_quotes(byte: u8, locale: Locale) -> Bool {
  byte.is_letter() or byte.is_digit() or "+:./".has(byte) or (byte > 127 and locale is :utf8)
}

// As GNU ls 9.1 does on a terminal. It goes over a name with an apostrophe twice, and starts the
// second time as it ended the first, which may be inside $'…'.
fn shell_quoted(name: Str, locale: Locale) -> Text {
  if name.bytes.all(byte => needs_no_quotes(byte, locale)) { return name }
  if name.has('\'')
      and name.bytes.all(byte => byte is ' ' | '\'' or needs_no_quotes(byte, locale)) {
    return "\"{name}\""
  }

  if locale is :utf8 { return "'{name.replace("'", `'\''`)}'" }
  var written = "'", is_escaping = name.has('\'') and name[name.size - 1] > 127
  for byte in name.bytes {
    written.add(match byte {
      128..=255 => "{if is_escaping { "" } else { "'$'" }}\\{Int(byte).to_radix(8, 3)}"
      '\'' => `'\''`
      else => "{if is_escaping { "''" } else { "" }}{Char(byte)}"
    })

    is_escaping = byte > 127
  }

  "{written}'"
}
