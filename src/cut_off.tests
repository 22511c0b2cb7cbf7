// Listings that have lost their start or their end.
import ./model { Drawn, Name, Planted, Style, Word, plant, snapshot }
import ./samples {
  a_file, a_folder, a_link, archive, expect_no_loss, file, folder, link, report_on, report_on_saved,
  tree_of,
}
import ./spelling
import ./tree { Facts, Tree }

// README.md's limit is a name that's used again further down. So here a name has a word for each
// folder above it, and the first two items are folders, one inside the other.
fn plant_deep(drawn: [Drawn]) -> List<Planted> {
  var deep = List<Drawn>()
  for at, item in drawn.first_items(12) {
    folders = plant(deep).filter(other => other.is_folder())
    parent = if at < 2 { 0 } else { Int(item.parent) % (folders.size + 1) }
    depth = folders.get(parent).map(above => above.folder.count("/") + 1) else 0
    deep.push(Drawn {
      ..item,
      parent: u8(parent),
      name: Name { first: item.name.first, more: List.filled(depth, Word.long) },
      content: if at < 2 { :folder } else { item.content },
    })
  }

  plant(deep)
}

test "an untouched tree is found from any end of its listing that has a heading" (
  drawn: List<Drawn>,
  style: Style,
) {
  planted = plant_deep(drawn)
  if planted.any(item => style.hides_date([item.name])) { return }
  lines = style.list(planted)
  last_total = lines.find_last_where(line => style.is_total(line)) else panic("the top has one")
  for at in 0..last_total { expect_no_loss(lines[at..], snapshot(planted)) }
}

test "a lost file is missing under its whole path, whichever folder's listing is left" (
  drawn: List<Drawn>,
  anchor: Bool,
) {
  planted = plant_deep(drawn)
  for above in planted.filter(item => item.is_folder()) {
    heading = "{if anchor { "." } else { "/srv/old" }}/{above.path()}:"
    kept = Planted { ..above, folder: "{above.path()}/", name: "kept", facts: a_file() }
    items = report_on([heading, "total 8", file("gone"), file("kept")], snapshot(planted + [kept]))
    expect items.filter(item => item.status is not :consistent).map(item => item.text())
      == ["3\tmissing\t{above.path()}/gone"]
  }
}

// The last of these lines has no line break.
fn cut_verdicts(lines: List<Text>, present: Tree) -> List<Text> {
  report_on_saved(lines.join("\n"), present).map(item => "{item.status.name} {item.subject}")
}

test "a link's last row may be the start of a longer target" {
  present = tree_of([("cur", a_link("rota.doc"))])
  expect report_on_saved(link("cur -> rota.d", 8), present).map(item => item.text())
    == ["1\tunknown\tcur\tthe listing may be cut off inside this line"]
  expect cut_verdicts([link("cur -> rota.d", 8), ""], present) == ["changed cur"]
  expect cut_verdicts([link("cur -> rota.x", 8)], present) == ["changed cur"]
}

test "a folder's last row that has lost its slash doesn't make other marks part of their names" {
  present = tree_of([("run", Facts { ..a_file(), permissions: 0o755 }), ("zone", a_folder())])
  expect cut_verdicts(["-rwxr-xr-x 1 ann 5 Mar 14  2009 run*", folder("zone")], present)
    == ["consistent run", "consistent zone"]
}

test "an untouched tree has no loss, wherever a row of its listing is cut off" (
  drawn: List<Drawn>,
  style: Style,
  choice: u8,
) {
  // As ls sorts them, a name that's the start of another comes before it.
  planted = plant(drawn.first_items(8).map(item => Drawn {
    ..item,
    name: Name { ..item.name, more: item.name.more.first_items(2) },
  })).sorted_by(item => item.path())

  if planted.any(item => style.hides_date([item.name])) { return }
  lines = style.list(planted)
  rows = lines.filter(line => line.contains(" ann crew "))
  row = rows.get(Int(choice) % max(rows.size, 1)) else return
  before = lines[..lines.find(row) else panic("it's one")].map(line => "{line}\n").join("")

  // README.md's limit: with no other row to show the style, a date's start may be a shorter date.
  name_start = row.cut_text(style.date.text).0.size + style.date.text.size + 1
  for size in (if row == rows[0] { name_start + 1 } else { 1 })..=row.size {
    // So is this: a few ? may stand for the whole name of another file, and be compared with that.
    left = row.first_bytes(size).slice(name_start, size) else ""
    if left.has('?') and planted.any(other => {
      style.row(other.name, other.facts) != row and spelling.may_stand_for(left, other.name)
    }) {
      continue
    }

    items = report_on_saved(concat([before, row.bytes[..size]]), snapshot(planted))
    expect items.filter(item => item.status is :changed | :missing) == []
  }
}

test "only names and targets decide whether a row may be cut off" {
  expect cut_verdicts([file("slip", 9)], tree_of([("slipway", each(a_folder(), a_link("a")))]))
    == ["unknown slip"]
  expect cut_verdicts([link("cur -> rota.d", 6)], tree_of([("cur", a_link("rota.doc"))]))
    == ["unknown cur"]
  expect cut_verdicts([file("log", 9)], archive(["log", "log.txt"])) == ["changed log"]
}

test "a last row whose name has plainly ended is missing" {
  written = each("rota ", "rota*", `"rota"`, "'rota'", "rota?", "rotaè")
  expect cut_verdicts([file(written)], archive(["rota.doc", "rotas"]))[0].starts_with("missing")
  expect cut_verdicts(["total 4 ", file("rota  ")], archive(["rota.doc"])) == ["missing rota"]
  expect cut_verdicts([file("cafè")], archive(["café.txt"])) == ["missing cafè"]
}

test "a last row is only the start of what's in its own folder, and is missing with that" {
  lines: List<Text> = [".:", folder("a"), "./a:", file("slip")]
  expect cut_verdicts(lines, archive(["slipway", "a/"])) == ["consistent a", "missing a/slip"]
  expect cut_verdicts(lines, archive(["slipway"])) == ["missing a", "missing a/slip"]
  expect cut_verdicts([file("slip"), " "], archive(["slipway"])) == ["missing slip"]
}

test "a last row may stop inside a name that's garbled, or in another encoding" {
  written: List<u8> = each(
    copy "cafÃ".bytes,
    copy "cafÃ©.t".bytes,
    copy "cafe\u{301}.".bytes,
    concat(["caf", [0xe9], "."]),
    copy "\u{1b}[01;32mcaf".bytes,
  )
  expect report_on_saved(concat([file(""), written]), archive(["café.txt"]))[0].status is :unknown
}

test "a last row may be the start of a dot row, or of a link that couldn't be examined" {
  expect cut_verdicts([folder(each(`"`, `".`, `"..`))], archive([]))[0].starts_with("unknown")
  var present = archive(["cur"])
  present.nodes[1].facts = none
  present.nodes[1].trouble = "permission denied"
  expect cut_verdicts([link("cur -", 8)], present) == ["unknown cur -"]
}
