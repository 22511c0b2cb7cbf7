// Listings whose totals have suffixes, as from ls -h, --si or --block-size.
import server/scenarios
import ./model { Drawn, Notation, Style, plant, snapshot }
import ./runs { expect_report }
import ./samples { archive, file, folder, report_on, verdicts }
import ./tree { Tree }
import ./wrapped { Wrapper }

const binary = "rounded, in powers of 1024"

test "rows under a rounded total that has lost its heading aren't missing, and haven't moved"
    with scenarios {
  text = """
    .:
    total 8.0K
    drwxr-xr-x 2 crew crew 4.0K Mar 14  2009 inbox
    drwxr-xr-x 2 crew crew 4.0K Mar 14  2009 kit

    ./inbox:
    total 0
    -rw-r--r-- 1 crew crew    0 Mar 14  2009 new

    total 4.0K
    -rw-r--r-- 1 crew crew    7 Mar 14  2009 oars

    """
  files: List<(Text, Int)> = [("inbox/new", 0), ("kit/oars", 7)]
  expected = """
    3\tconsistent\tinbox
    4\tconsistent\tkit
    8\tconsistent\tinbox/new
    11\tunknown\toars\tthe heading of its folder is lost
    # Entries: 3 consistent, 0 changed, 0 missing, 1 impossible to judge. Other lines: 0 repeated, 0 unread.

    """
  expect_report("", text, files, 3, expected, units: binary)

  with_moves = """
    11\tunknown\toars\tthe heading of its folder is lost
    # Unlisted: 0
    # Entries: 3 consistent, 0 changed, 0 missing, 1 impossible to judge. Other lines: 0 repeated, 0 unread.

    """
  expect_report("-q --moves --unlisted", text, files, 3, with_moves, units: binary)
}

test "a total in M that has lost its heading is still one, among those in k" with scenarios {
  text = """
    .:
    total 13k
    drwxr-xr-x 2 crew crew 4.1k Mar 14  2009 inbox
    drwxr-xr-x 2 crew crew 4.1k Mar 14  2009 kit
    -rw-r--r-- 1 crew crew   15 Mar 14  2009 rota

    ./inbox:
    total 0
    -rw-r--r-- 1 crew crew    0 Mar 14  2009 new

    total 1.3M
    -rw-r--r-- 1 crew crew 1.3M Mar 14  2009 film
    -rw-r--r-- 1 crew crew    7 Mar 14  2009 oars

    """
  files: List<(Text, Int)> = [("inbox/new", 0), ("kit/oars", 7)]
  expected = """
    3\tconsistent\tinbox
    4\tconsistent\tkit
    5\tmissing\trota
    9\tconsistent\tinbox/new
    12\tunknown\tfilm\tthe heading of its folder is lost
    13\tunknown\toars\tthe heading of its folder is lost
    # Entries: 3 consistent, 0 changed, 1 missing, 2 impossible to judge. Other lines: 0 repeated, 0 unread.

    """
  expect_report("", text, files, 1, expected, units: "rounded, in powers of 1024 or 1000")
}

test "a heading that's wrapped before its colon makes nothing missing, with rounded totals"
    with scenarios {
  text = """
    .:
    total 8.0K
    drwxr-xr-x 2 crew crew 4.0K Mar 14  2009 Committee minutes and correspondence
    drwxr-xr-x 2 crew crew 4.0K Mar 14  2009 inbox

    ./Committee minutes and correspondence:
    total 4.0K
    drwxr-xr-x 2 crew crew 4.0K Mar 14  2009 Photographs of the new boathouse, in 20
    04

    ./Committee minutes and correspondence/Photographs of the new boathouse, in 2004
    :
    total 4.0K
    -rw-r--r-- 1 crew crew    7 Mar 14  2009 roof.jpg

    ./inbox:
    total 0
    -rw-r--r-- 1 crew crew    0 Mar 14  2009 new

    """
  files: List<(Text, Int)> = [
    ("Committee minutes and correspondence/Photographs of the new boathouse, in 2004/roof.jpg", 7),
    ("inbox/new", 0),
  ]
  expected = """
    3\tconsistent\tCommittee minutes and correspondence
    4\tconsistent\tinbox
    8\tconsistent\tCommittee minutes and correspondence/Photographs of the new boathouse, in 2004
    9\tunread\t04
    11\tunread\t./Committee minutes and correspondence/Photographs of the new boathouse, in 2004
    12\tunread\t:
    14\tunknown\troof.jpg\tthe heading of its folder is lost
    18\tconsistent\tinbox/new
    # Entries: 4 consistent, 0 changed, 0 missing, 1 impossible to judge. Other lines: 0 repeated, 3 unread.

    """
  expect_report("", text, files, 3, expected, units: binary)
}

test "a rounded total is read on the first line" with scenarios {
  text = """
    total 8.0K
    drwxr-xr-x 2 crew crew 4.0K Mar 14  2009 inbox
    drwxr-xr-x 2 crew crew 4.0K Mar 14  2009 kit

    ./inbox:
    total 0
    -rw-r--r-- 1 crew crew    0 Mar 14  2009 new

    ./kit:
    total 4.0K
    -rw-r--r-- 1 crew crew    7 Mar 14  2009 oars

    """
  files: List<(Text, Int)> = [("inbox/new", 0), ("kit/oars", 7)]
  expected = """
    2\tconsistent\tinbox
    3\tconsistent\tkit
    7\tconsistent\tinbox/new
    11\tconsistent\tkit/oars
    # Entries: 4 consistent, 0 changed, 0 missing, 0 impossible to judge. Other lines: 0 repeated, 0 unread.

    """
  expect_report("", text, files, 0, expected, units: binary)
}

test "a listing may start at an empty folder's total of 0K" with scenarios {
  text = """
    total 0K

    ./kit:
    total 4K
    -rw-r--r-- 1 crew crew   1K Mar 14  2009 oars

    ./maps:
    total 4K
    -rw-r--r-- 1 crew crew   1K Mar 14  2009 bay

    """
  files: List<(Text, Int)> = [("kit/oars", 7), ("maps/bay", 9)]
  expected = """
    3\tconsistent\tkit
    5\tconsistent\tkit/oars
    7\tconsistent\tmaps
    9\tconsistent\tmaps/bay
    # Entries: 4 consistent, 0 changed, 0 missing, 0 impossible to judge. Other lines: 0 repeated, 0 unread.

    """
  expect_report("", text, files, 0, expected, units: binary)
}

test "a rounded total is read where a second paste starts" {
  top: List<Text> = ["total 4.0K", folder("kit"), "", "./kit:", "total 0", file("oars")]
  expect verdicts([".:"] + top + [""] + top, archive(["kit/", "kit/oars"])) == [
    "3 consistent kit",
    "7 consistent kit/oars",
    "10 repeated {folder("kit")}",
    "14 repeated {file("oars")}",
  ]
}

test "a size above a listing with rounded totals is only unread" with scenarios {
  text = """
    Total 3.2G
    archive:
    total 8.0K
    drwxr-xr-x 2 crew crew 4.0K Mar 14  2009 inbox
    drwxr-xr-x 2 crew crew 4.0K Mar 14  2009 kit

    archive/inbox:
    total 0
    -rw-r--r-- 1 crew crew    0 Mar 14  2009 new

    archive/kit:
    total 4.0K
    -rw-r--r-- 1 crew crew    7 Mar 14  2009 oars

    """
  files: List<(Text, Int)> = [("inbox/new", 0), ("kit/oars", 7)]
  expected = """
    1\tunread\tTotal 3.2G
    4\tconsistent\tinbox
    5\tconsistent\tkit
    9\tconsistent\tinbox/new
    13\tconsistent\tkit/oars
    # Entries: 4 consistent, 0 changed, 0 missing, 0 impossible to judge. Other lines: 0 repeated, 1 unread.

    """
  expect_report("", text, files, 3, expected, top: "archive", units: binary)
}

test "a size between two rows is only unread, though no rounded total is 0" with scenarios {
  text = """
    .:
    total 8.0K
    drwxr-xr-x 2 crew crew 4.0K Mar 14  2009 kit
    Total 3.2G
    -rw-r--r-- 1 crew crew   15 Mar 14  2009 rota

    ./kit:
    total 4.0K
    -rw-r--r-- 1 crew crew    7 Mar 14  2009 oars

    """
  files: List<(Text, Int)> = [("kit/oars", 7), ("rota", 15)]
  expected = """
    3\tconsistent\tkit
    4\tunread\tTotal 3.2G
    5\tconsistent\trota
    9\tconsistent\tkit/oars
    # Entries: 3 consistent, 0 changed, 0 missing, 0 impossible to judge. Other lines: 0 repeated, 1 unread.

    """
  expect_report("", text, files, 3, expected, units: binary)
}

type Damage =
  | lost_start
  | lost_end
  | lost_line
  | overlap(u8)
  | wrapping(Wrapper)
  | remark(is_spaced: Bool)
  | no_blank_lines

// Does the damage at the line with this index, if it has a place.
fn Damage.befall(self, lines: [Text], at: Size) -> List<Text> {
  match self {
    :lost_start => lines[at..]
    :lost_end => lines[..=at]
    :lost_line => lines[..at] + lines[at + 1..]
    :overlap(back) => lines[..=at] + lines[at - Int(back) % (at + 1)..]
    :wrapping(wrapper) => lines.flat_map(line => wrapper.wrap(line))
    :remark(is_spaced) => {
      added: List<Text> = if is_spaced { ["", "Total 3.2G"] } else { ["Total 3.2G"] }
      lines[..at] + added + lines[at..]
    }
    :no_blank_lines => lines.filter(line => line != "")
  }
}

// An unread total is shown as it was printed, so this leaves out what unread lines say.
fn outcome(lines: [Text], present: Tree) -> List<Text> {
  report_on(lines, present)
    .map(item => if item.status is :unread { "{item.line} unread" } else { item.text() })
}

test "a damaged listing gets the same report however its totals are printed" (
  drawn: List<Drawn>,
  style: Style,
  is_of_operands: Bool,
  is_russian: Bool,
  earlier: (Damage, u8)?,
  damage: Damage,
) {
  planted = plant(drawn.first_items(8))
  present = snapshot(planted.filter(item => not item.is_deleted))
  plain: Notation = if style.notation is :no_blocks { :no_blocks } else { :bare }
  listings = [style, Style { ..style, notation: plain }].map(printed => {
    whole = if is_of_operands { printed.list_operands(planted) } else { printed.list(planted) }
    lines = whole.map(line => {
      if is_russian and printed.is_total(line) { line.replace("total", "Итого") } else { line }
    })

    if earlier is some((first, at)) and not lines.is_empty() {
      first.befall(lines, Int(at) % lines.size)
    } else {
      lines
    }
  })

  for at in 0..listings[0].size {
    expect outcome(damage.befall(listings[0], at), present)
      == outcome(damage.befall(listings[1], at), present)
  }
}
