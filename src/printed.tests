// Follows one name from the disk, through ls and whatever became of its listing, to its verdict.
import ./printing { Quoting }
import ./report { Status }
import ./samples {
  a_file, a_folder, a_link, file, folder, link, report_on, report_on_saved, spell, tree_of,
}
import ./tree { Facts }

fn statuses(lines: List<Text>, files: List<(Text, Facts)>) -> List<Status> {
  report_on(lines, tree_of(files)).map(item => item.status)
}

test "an escaped name is found when the space at its end was trimmed" {
  expect statuses([file(`rota\ 2004\`)], [("rota 2004 ", a_file())]) == [:consistent]
  expect statuses([".:", folder(`boats\`), "", "./boats :"], [("boats ", a_folder())])
    == [:consistent]
}

test "an escaped name may have quotes of its own around it" {
  quote = each("\"", "'")
  expect statuses(
    [file("{quote}Grace\\ Darling{quote}")],
    [("{quote}Grace Darling{quote}", a_file())],
  ) == [:consistent]
}

test "a name is found when GNU ls leaves the $ out of its first quotes" {
  written = `'\303\251''t'$'\303\251'' d'\'''$'\303\251''t'$'\303\251'`
  expect statuses([file(written)], [("été d'été", a_file())]) == [:consistent]
}

test "a link's size doesn't rule out an arrow whose target has lost some bytes" {
  (written, target) = each(("?????", "лодка"), ("b c", "b      c"))
  expect statuses([link("old -> a -> {written}", target.size)], [("old -> a", a_link(target))])
    == [:consistent]
}

test "a link's size still rules out another link that the row could be read as" {
  expect statuses([link("a -> b -> c", 6)], [("a -> b", a_link("c"))]) == [:missing]
  expect statuses([link("a -> b -> c", 1)], [("a", a_link("b -> c"))]) == [:missing]
}

// Names are made of these, which are chosen to be changed by ls or by an editor.
table Piece  | text: Str {
  letter     | "a"
  space      | " "
  accent     | "é"
  cyrillic   | "фото"
  question   | "?"
  backslash  | "\\"
  apostrophe | "'"
  quote      | "\""
  star       | "*"
  arrow      | " -> "
}

// There's always a letter, since a row with nothing left of its name is unread.
data Name { before: [Piece?; 3], after: [Piece?; 3] }

fn Name.text(self) -> Text {
  [@before, @after].map(pieces => spell(pieces, piece => piece.text)).join("a")
}

type Mishap = intact | trimmed | squeezed | only_ascii

fn Mishap.befall(self, line: Str) -> Text {
  match self {
    :intact => line
    :trimmed => line.trim_end()
    :squeezed => line.words().list().join(" ")
    :only_ascii => line.chars.map(letter => if letter > '~' { "?" } else { "{letter}" }).join("")
  }
}

test "a file is found however its name was printed and kept" (name: Name) {
  quoting = each(Quoting.all)
  mishap = each(Mishap.all)
  row = mishap.befall(file(quoting.print(name.text(), :c)))
  expect statuses([row], [(name.text(), a_file())]) == [:consistent]
  expect statuses([row], [("b", a_file())]) == [:missing]
}

// The name has an arrow of its own, so the row can always be read in more than one way.
test "a link is found however its name and its target were printed and kept" (
  before: Name,
  after: Piece,
  target: Name,
) {
  quoting = each(Quoting.all)
  mishap = each(Mishap.all)
  name = "{before.text()} -> {after.text}"
  written = "{quoting.print(name, :c)} -> {quoting.print(target.text(), :c)}"
  row = mishap.befall(link(written, target.text().size))
  expect statuses([row], [(name, a_link(target.text()))]) == [:consistent]
  expect statuses([row], [(name, a_link("b".repeat(target.text().size)))]) == [:changed]
}

fn cut_statuses(row: [u8], files: List<(Text, Facts)>) -> List<Status> {
  report_on_saved(row, tree_of(files)).map(item => item.status)
}

test "a last row is only missing if nothing could be the rest of it, however it was printed" (
  name: Name,
  target: Name?,
  quoting: Quoting,
  mishap: Mishap,
) {
  written = quoting.print(name.text(), :c)
  (row, facts) = match target {
    some(to) =>
      (link("{written} -> {quoting.print(to.text(), :c)}", to.text().size), a_link(to.text()))
    none => (file(written), a_file())
  }

  kept = mishap.befall(row)
  for size in kept.cut_text("2009 ").0.size + 6..=kept.size {
    expect cut_statuses(kept.bytes[..size], [(name.text(), facts)])
      .all(status => { status is not :changed | :missing })
    expect cut_statuses(kept.bytes[..size], []).all(status => status is :missing | :unread)
  }

  expect cut_statuses(kept, [("b{name.text()}", facts)]) == [:missing]
}

test "a last row may stop at a space inside its quotes, though its spaces were run together" {
  expect cut_statuses(link("a -> ' b ", 4), [("a", a_link("  b "))]) == [:unknown]
}

test "a last row may stop after the empty quotes that GNU ls puts before some names" {
  expect cut_statuses(file("''"), [("a'é", a_file())]) == [:unknown]
}
