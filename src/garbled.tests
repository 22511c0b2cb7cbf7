// Names whose UTF-8 was read as Latin-1 or Windows-1252, and then had some of its bytes replaced.
import unicode
import server/scenarios
import ./inquiry { Given }
import ./paste
import ./report { Status }
import ./runs { expect_report }
import ./samples {
  a_file, a_folder, a_link, archive, file, folder, ignoring_case, link, report_on_saved,
  report_with_moves, spell, tree_of,
}

test "names that are both garbled and replaced are found" with scenarios {
  text = """
    .:
    total 20
    -rw-r--r-- 1 crew crew    6 Mar 14  2009 GrÃ¼Ã?e
    -rw-r--r-- 1 crew crew    2 Mar 14  2009 StraÃ?e
    -rw-r--r-- 1 crew crew    3 Mar 14  2009 cafÃ©
    -rw-r--r-- 1 crew crew    4 Mar 14  2009 Ã�lvaro
    drwxr-xr-x 2 crew crew 4096 Mar 14  2009 Ã?bung

    ./Ã?bung:
    total 4
    -rw-r--r-- 1 crew crew    5 Mar 14  2009 plan

    """
  files: List<(Text, Int)> = [
    ("Grüsse", 6),
    ("Straße", 2),
    ("café", 3),
    ("Álvaro", 4),
    ("Übung/plan", 5),
  ]
  expected = """
    3\tmissing\tGrÃ¼Ã?e
    4\tconsistent\tStraße\tlisted as "StraÃ?e"
    5\tconsistent\tcafé\tlisted as "cafÃ©"
    6\tconsistent\tÁlvaro\tlisted as "Ã�lvaro"
    7\tconsistent\tÜbung\tlisted as "Ã?bung"
    11\tconsistent\tÜbung/plan
    # Entries: 5 consistent, 0 changed, 1 missing, 0 impossible to judge. Other lines: 0 repeated, 0 unread.

    """
  expect_report("", text, files, 1, expected)
}

// Each of these has its UTF-8 as Windows-1252 shows it.
table Piece | text: Str | shown: Str {
  letter    | "k"       | "k"
  space     | " "       | " "
  question  | "?"       | "?"
  sharp     | "ß"       | "ÃŸ"
  umlaut    | "ü"       | "Ã¼"
  acute     | "Á"       | "Ã\u{81}"
  grave     | "à"       | "Ã\u{a0}"
  dotless   | "ı"       | "Ä±"
  cyrillic  | "я"       | "Ñ\u{8f}"
  quote     | "”"       | "â€\u{9d}"
  boat      | "🚤"      | "ðŸš¤"
}

// `lost` chooses the bytes that were replaced, apart from those of one é, which shows the garbling.
data Name { pieces: [Piece?; 4], lost: u8, is_edited: Bool }

fn Name.text(self) -> Text { "é" + spell(@pieces, piece => piece.text) }

fn Name.shown(self) -> Text {
  var shown = "Ã©"
  for at, letter in spell(@pieces, piece => piece.shown).char_list() {
    is_lost = letter > '~' and (@lost >> (at % 8)) % 2 == 1
    shown.push_char(if not is_lost { letter } else if @is_edited { '\u{fffd}' } else { '?' })
  }

  shown
}

// Returns the listing in UTF-8, or else as the bytes that a Latin-1 terminal was sent.
fn saved(lines: [Text], is_raw: Bool) -> List<u8> {
  text = "{lines.join("\n")}\n"
  raw = text.char_list().filter_map(letter => u8.of(Int(letter)))
  if is_raw and raw.size == text.char_count() { raw } else { text.into_bytes() }
}

test "a garbled name or target is found whichever bytes were replaced, and a longer one isn't" (
  name: Name,
  is_raw: Bool,
  is_trimmed: Bool,
) {
  lines: List<Text> = [
    folder(name.shown()),
    "",
    "./{name.shown()}:",
    link("a -> {name.shown()}", 9),
    file(name.shown()),
  ]
  contents = saved(lines.map(line => if is_trimmed { Text(line.trim_end()) } else { line }), is_raw)
  (now, expected): (Text, List<Status>) = each(
    (name.text(), [:consistent, :consistent, :consistent]),
    (unicode.nfd(name.text()), [:consistent, :consistent, :consistent]),
    ("{name.text()}{"é".repeat(17)}", [:consistent, :changed, :missing]),
  )
  above = name.text()
  present = tree_of([(above, a_folder()), ("{above}/a", a_link(now)), ("{above}/{now}", a_file())])
  expect report_on_saved(contents, present).map(item => item.status) == expected
}

test "a garbled name is found in another case, and where it has moved" (name: Name) {
  // README.md's limit: a ? never stands for a plain letter, as ı in capitals is.
  if name.pieces.has(:dotless) and name.shown().count("Ä±") != name.text().count("ı") { return }
  capitals = name.text().chars.map(letter => "{unicode.upper_char(letter)}").join("")
  (now, given) = each<(Text, Given?)>((name.text(), none), (capitals, some(ignoring_case())))
  pasted = paste.read(saved([file(name.shown())], false))
  expect report_with_moves(pasted, archive([now]), given)[0].starts_with("1 consistent {now}")
  expect report_with_moves(pasted, archive(["d/", "d/{now}"]), given)[0]
    .starts_with("1 changed d/{now} moved")
}

test "a garbled name's row may be cut off after any of its characters" (name: Name) {
  letters = name.shown().char_list()
  for size in 1..=letters.size {
    row = file(letters[..size].map(letter => "{letter}").join(""))
    expect report_on_saved(row, archive(["{name.text()}.doc"])).map(item => item.status)
      == [:unknown]
  }
}

test "a replacement in a garbled name is one byte, and never a plain one" {
  (listed, present) = each(
    ("StraÃ?e", "Strase"),
    ("StraÃ?e", "Straяe"),
    ("StraÃ??e", "Straße"),
    ("Ã?â€", "ß”"),
    ("Ã??", "ßa"),
    ("Ã??", "ßé"),
  )
  expect report_on_saved(saved([file(listed)], false), archive([present])).map(item => item.status)
    == [:missing]
}
