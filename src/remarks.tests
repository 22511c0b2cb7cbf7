// Listings with a line that ls didn't write as part of them.
import server/scenarios
import ./model { Drawn, Planted, Style, plant, snapshot }
import ./report { Item }
import ./runs { expect_report }
import ./samples {
  a_file, a_folder, archive, expect_no_loss, file, folder, report_on, unnumbered, verdicts,
}

test "a remark after the first heading of ls -lR * is only unread" with scenarios {
  text = """
    -rw-r--r-- 1 crew crew   15 Mar 14  2009 rota

    boats:
    (continued)
    total 8
    drwxr-xr-x 2 crew crew 4096 Mar 14  2009 hope
    -rw-r--r-- 1 crew crew   20 Mar 14  2009 log

    boats/hope:
    total 4
    -rw-r--r-- 1 crew crew    7 Mar 14  2009 x

    """
  files: List<(Text, Int)> = [("rota", 15), ("boats/log", 20), ("boats/hope/x", 7)]
  expected = """
    1\tconsistent\trota
    3\tconsistent\tboats
    4\tunread\t(continued)
    6\tconsistent\tboats/hope
    7\tconsistent\tboats/log
    11\tconsistent\tboats/hope/x
    # Entries: 5 consistent, 0 changed, 0 missing, 0 impossible to judge. Other lines: 0 repeated, 1 unread.

    """
  expect_report("", text, files, 3, expected)
}

test "a remark after BSD's first heading is only unread" with scenarios {
  text = """
    total 8
    drwxr-xr-x 2 crew crew 4096 Mar 14  2009 boats
    -rw-r--r-- 1 crew crew   15 Mar 14  2009 rota

    ./boats:
    --More--
    total 8
    drwxr-xr-x 2 crew crew 4096 Mar 14  2009 hope
    -rw-r--r-- 1 crew crew   20 Mar 14  2009 log

    ./boats/hope:
    total 4
    -rw-r--r-- 1 crew crew    7 Mar 14  2009 x

    """
  files: List<(Text, Int)> = [("rota", 15), ("boats/log", 20), ("boats/hope/x", 7)]
  expected = """
    2\tconsistent\tboats
    3\tconsistent\trota
    6\tunread\t--More--
    8\tconsistent\tboats/hope
    9\tconsistent\tboats/log
    13\tconsistent\tboats/hope/x
    # Entries: 5 consistent, 0 changed, 0 missing, 0 impossible to judge. Other lines: 0 repeated, 1 unread.

    """
  expect_report("", text, files, 3, expected)
}

test "a size above the listing is only unread" with scenarios {
  text = """
    Total 3.2G
    archive:
    total 8
    drwxr-xr-x 2 crew crew 4096 Mar 14  2009 boats
    -rw-r--r-- 1 crew crew   15 Mar 14  2009 rota

    archive/boats:
    total 8
    drwxr-xr-x 2 crew crew 4096 Mar 14  2009 hope
    -rw-r--r-- 1 crew crew   20 Mar 14  2009 log

    archive/boats/hope:
    total 4
    -rw-r--r-- 1 crew crew    7 Mar 14  2009 x

    """
  files: List<(Text, Int)> = [("rota", 15), ("boats/log", 20), ("boats/hope/x", 7)]
  expected = """
    1\tunread\tTotal 3.2G
    4\tconsistent\tboats
    5\tconsistent\trota
    9\tconsistent\tboats/hope
    10\tconsistent\tboats/log
    14\tconsistent\tboats/hope/x
    # Entries: 5 consistent, 0 changed, 0 missing, 0 impossible to judge. Other lines: 0 repeated, 1 unread.

    """
  expect_report("", text, files, 3, expected, top: "archive")
}

test "a remark between two rows isn't a heading, though the listing has no totals" {
  top: List<Text> = ["archive:", folder("boats"), "Note from Ann:", file("rota")]
  rest: List<Text> = each([], ["", "archive/boats:"])
  expect verdicts(top + rest, archive(["boats/", "rota"]))
    == ["2 consistent boats", "3 unread Note from Ann:", "4 unknown rota"]
}

test "a remark that names a folder isn't its heading" {
  top: List<Text> = [".:", "total 8", folder("boats"), "", "boats:", file("rota")]
  lines = top + ["", "./boats:", "total 4", file("log")]
  expect verdicts(lines, archive(["boats/", "boats/log", "rota"]))
    == ["3 consistent boats", "5 unread boats:", "6 unknown rota", "10 consistent boats/log"]
}

// BSD prints no total for an empty folder.
type Totals = all_kept | unless_empty | removed
data Form { style: Style, is_of_operands: Bool, totals: Totals }

fn Form.has_totals(self) -> Bool { @totals is not :removed }

// Returns none for README.md's limit on names that are like the end of a date.
fn Form.list(self, planted: [Planted]) -> List<Text>? {
  if planted.any(item => @style.hides_date([item.name])) { return none }
  lines = if @is_of_operands { @style.list_operands(planted) } else { @style.list(planted) }
  var kept = List<Text>()
  for at, line in lines {
    is_dropped =
      @totals is :removed or (@totals is :unless_empty and (lines.get(at + 1) else "") == "")
    if not @style.is_total(line) or not is_dropped { kept.push(line) }
  }

  kept
}

// Returns a tree that has a file in its top, and ends with a folder that has one too.
fn plant_filled(drawn: [Drawn]) -> List<Planted> {
  log = Planted { folder: "", name: "log", facts: a_file() }
  plant(drawn.first_items(8))
    + [log, Planted { ..log, name: "kit", facts: a_folder() }, Planted { ..log, folder: "kit/" }]
}

table Remark | text: Str {
  plain      | "(continued)"
  complaint  | "ls: cannot access 'boats/dead': No such file or directory"
  size       | "Total 3.2G"
  note       | "Note from Ann:"
  name       | "kit:"
}

// README.md's limits, for a remark that's put before the line at this index.
fn Form.is_past_limits(self, remark: Remark, lines: [Text], at: Int, is_spaced: Bool) -> Bool {
  if remark is :plain | :complaint { return false }
  if remark is :size { return not @has_totals() and at > 0 }
  is_before_row = lines.get(at) is some(line) and line.contains(" ann crew ")
  if remark is :name and @is_of_operands { return not (@has_totals() and is_before_row) }
  follows_blank = is_spaced or lines.get(at - 1) == ""
  if not @has_totals() {
    return follows_blank or lines[..at].all(line => line.ends_with(":"))
  }

  @style.is_total(lines.get(at) else "") and (follows_blank or @is_of_operands)
}

test "a remark anywhere makes nothing missing or changed, in any form of listing" (
  drawn: List<Drawn>,
  form: Form,
  remark: Remark,
  is_spaced: Bool,
) {
  planted = plant_filled(drawn)
  lines = form.list(planted) else return
  added: List<Text> = if is_spaced { ["", remark.text] } else { [remark.text] }
  for at in 0..=lines.size {
    if form.is_past_limits(remark, lines, at, is_spaced) { continue }
    expect_no_loss(lines[..at] + added + lines[at..], snapshot(planted))
  }
}

test "a plain remark or a size is only unread, above a listing or after a heading" (
  drawn: List<Drawn>,
  form: Form,
) {
  planted = plant_filled(drawn)
  lines = form.list(planted) else return
  present = snapshot(planted.filter(item => not item.is_deleted))
  expected = unnumbered(report_on(lines, present), except: [:unread])
  remark = each(Remark.plain, Remark.complaint, Remark.size)
  if remark is :size and not form.has_totals() { return }
  for at in 0..lines.size {
    if at > 0 and not (lines[at - 1].ends_with(":") and not lines[at - 1].contains(" ann crew ")) {
      continue
    }

    items = report_on(lines[..at] + [remark.text] + lines[at..], present)
    expect items.has(Item { line: at + 1, status: :unread, subject: remark.text })
    expect unnumbered(items, except: [:unread]) == expected
  }
}

test "a remark between pastes that overlap is only unread" with scenarios {
  text = """
    .:
    total 8
    drwxr-xr-x 2 crew crew 4096 Mar 14  2009 boats
    -rw-r--r-- 1 crew crew   15 Mar 14  2009 rota

    ./boats:
    total 4
    -rw-r--r-- 1 crew crew   20 Mar 14  2009 log
    (continued)
    -rw-r--r-- 1 crew crew   15 Mar 14  2009 rota

    ./boats:
    total 4
    -rw-r--r-- 1 crew crew   20 Mar 14  2009 log

    """
  files: List<(Text, Int)> = [("rota", 15), ("boats/log", 20)]
  expected = """
    3\tconsistent\tboats
    4\tconsistent\trota
    8\tconsistent\tboats/log
    9\tunread\t(continued)
    10\trepeated\t-rw-r--r-- 1 crew crew   15 Mar 14  2009 rota\tsame as line 4
    14\trepeated\t-rw-r--r-- 1 crew crew   20 Mar 14  2009 log\tsame as line 8
    # Entries: 3 consistent, 0 changed, 0 missing, 0 impossible to judge. Other lines: 2 repeated, 1 unread.

    """
  expect_report("", text, files, 3, expected)
}

test "a prompt between two copies of ls -lR * is only unread" {
  once: List<Text> = [file("rota"), "", "boats:", "total 4", file("log")]
  expect report_on(once + ["$ ls -lR *"] + once, archive(["boats/", "boats/log", "rota"]))
      .map(item => item.status)
    == [:consistent, :consistent, :consistent, :unread, :repeated, :repeated]
}

test "a remark between pastes that overlap across a heading changes no verdict" (
  drawn: List<Drawn>,
  form: Form,
  remark: Remark,
  before: u8,
  after: u8,
) {
  planted = plant_filled(drawn)
  lines = form.list(planted) else return
  if remark is :name and form.is_of_operands { return }  // It's a heading's text, so it may be one.
  present = snapshot(planted)
  for at in 1..lines.size {
    if lines[at - 1] != "" { continue }
    start = at - Int(before) % (at + 1)
    end = at + 1 + Int(after) % (lines.size - at)
    pasted = lines[..end] + lines[start..]
    if form.is_past_limits(remark, pasted, end, false) { continue }
    expected = report_on(pasted, present)
    if expected.any(item => item.status is not :consistent | :repeated) { continue }
    items = report_on(lines[..end] + [remark.text] + lines[start..], present)
    expect items.filter(item => item.status is :changed | :missing) == []

    // After a heading, a size may be its total, and other remarks may be pieces of it.
    follows_heading = lines[..end].last_where(line => line != "")?.ends_with(":") == true
    is_before_name = lines[start].ends_with(":") and not lines[start].has('/')
    if follows_heading and (remark is :size | :note | :name or is_before_name) { continue }
    expect items.has(Item { line: end + 1, status: :unread, subject: remark.text })

    // Either of two rows that are the same may be taken for the repeat.
    expect unnumbered(items, except: [:unread]).sorted_by(entry => (entry.1[..], entry.0.name))
      == unnumbered(expected, except: [:unread]).sorted_by(entry => (entry.1[..], entry.0.name))
  }
}
