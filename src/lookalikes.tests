// Folders whose names were all printed alike, and some of which may be lost.
import server/scenarios
import ./report { Status }
import ./runs { expect_report }
import ./samples { a_file, a_folder, file, folder, listing_of, report_on, tree_of }
import ./tree { Facts }

test "a lost folder doesn't take the place of one with many folders in it" with scenarios {
  text = """
    .:
    total 8
    drwxr-xr-x 2 crew crew 4096 Mar 14  2009 ????????
    drwxr-xr-x 2 crew crew 4096 Mar 14  2009 ????????

    ./????????:
    total 4
    drwxr-xr-x 2 crew crew 4096 Mar 14  2009 2009

    ./????????/2009:
    total 20
    -rw-r--r-- 1 crew crew    9 Mar 14  2009 a
    -rw-r--r-- 1 crew crew    9 Mar 14  2009 b
    -rw-r--r-- 1 crew crew    9 Mar 14  2009 c
    -rw-r--r-- 1 crew crew    9 Mar 14  2009 d
    -rw-r--r-- 1 crew crew    9 Mar 14  2009 e

    ./????????:
    total 20
    drwxr-xr-x 2 crew crew 4096 Mar 14  2009 2005
    drwxr-xr-x 2 crew crew 4096 Mar 14  2009 2006
    drwxr-xr-x 2 crew crew 4096 Mar 14  2009 2007
    drwxr-xr-x 2 crew crew 4096 Mar 14  2009 2008
    drwxr-xr-x 2 crew crew 4096 Mar 14  2009 2009

    ./????????/2005:
    total 0

    ./????????/2006:
    total 0

    ./????????/2007:
    total 0

    ./????????/2008:
    total 0

    ./????????/2009:
    total 20
    -rw-r--r-- 1 crew crew    4 Mar 14  2009 a
    -rw-r--r-- 1 crew crew    4 Mar 14  2009 b
    -rw-r--r-- 1 crew crew    4 Mar 14  2009 c
    -rw-r--r-- 1 crew crew    4 Mar 14  2009 d
    -rw-r--r-- 1 crew crew    4 Mar 14  2009 e

    """
  files: List<(Text, Int)> = [
    ("флот/2005/new", 2),
    ("флот/2006/new", 2),
    ("флот/2007/new", 2),
    ("флот/2008/new", 2),
    ("флот/2009/a", 4),
    ("флот/2009/b", 4),
    ("флот/2009/c", 4),
    ("флот/2009/d", 4),
    ("флот/2009/e", 4),
  ]
  expected = """
    3\tmissing\t????????
    4\tconsistent\tфлот\tlisted as "????????"
    8\tmissing\t????????/2009\tits folder is missing
    12\tmissing\t????????/2009/a\tits folder is missing
    13\tmissing\t????????/2009/b\tits folder is missing
    14\tmissing\t????????/2009/c\tits folder is missing
    15\tmissing\t????????/2009/d\tits folder is missing
    16\tmissing\t????????/2009/e\tits folder is missing
    20\tconsistent\tфлот/2005
    21\tconsistent\tфлот/2006
    22\tconsistent\tфлот/2007
    23\tconsistent\tфлот/2008
    24\tconsistent\tфлот/2009
    40\tconsistent\tфлот/2009/a
    41\tconsistent\tфлот/2009/b
    42\tconsistent\tфлот/2009/c
    43\tconsistent\tфлот/2009/d
    44\tconsistent\tфлот/2009/e
    # Entries: 11 consistent, 0 changed, 7 missing, 0 impossible to judge. Other lines: 0 repeated, 0 unread.

    """
  expect_report("", text, files, 1, expected)
}

// Anything with no size is a folder. A path is from the look-alike that holds it.
data Thing { path: Text, size: Int? = none }

// What comes before the files that set a folder apart, so that a quick look doesn't reach them.
type Filler = nothing | files | folders | depth

type Letter = a | b | c
type Bytes = Int where 1 <= it <= 2
data Drawn { filler: Filler, is_nested: Bool, sizes: [Bytes?; 3], is_lost: Bool }

fn Drawn.things(self) -> List<Thing> {
  var things: List<Thing> = match @filler {
    :nothing => []
    :files => List.filled_by(70, at => Thing { path: "{at}", size: 1 })
    :folders => List.filled_by(5, at => Thing { path: "{2000 + at}" })
    :depth => List.filled_by(10, at => Thing { path: "d{"/d".repeat(at)}" })
  }

  var above: Text = if @filler is :depth { "d/".repeat(10) } else { "" }
  if @is_nested {
    things.push(Thing { path: "{above}2009" })
    above.add("2009/")
  }

  for letter in Letter.all {
    things.push(Thing { path: above + letter.name, size: @sizes[Int(letter)] else continue })
  }

  things
}

fn Thing.facts(self) -> Facts { @size.map(size => a_file(size)) else a_folder() }

// Returns the sections of one look-alike.
fn sections(things: [Thing]) -> List<Text> {
  listing_of(things.map(thing => (Text(thing.path), thing.facts())), top: "./?/").lines
}

// Returns the verdicts on each of these look-alikes and its contents, if only the `kept` survive.
fn statuses(listed: [List<Thing>], kept: [List<Thing>]) -> List<Set<Status>> {
  var lines: List<Text> = [".:", "total 0"] + listed.map(_ => folder("?"))
  var owners: List<Int> = [0, 0] + List.filled_by(listed.size, at => Int(at))
  for at, things in listed {
    lines.append(sections(things))
    owners.grow_to(lines.size, at)
  }

  files = List.filled_by(kept.size, at => {
    name = ["è", "é", "ê"][at]
    [(Text(name), a_folder())] + kept[at].map(thing => ("{name}/{thing.path}", thing.facts()))
  })

  var found = List.filled(listed.size, Set<Status>())
  for item in report_on(lines, tree_of(files.flat_map(own => own))) {
    _ = found[owners[item.line - 1]].add(item.status)
  }

  found
}

test "a survivor keeps its place, and is only in doubt if another listed all that it holds" (
  drawn: [Drawn; 3],
) {
  listed = drawn.map(one => one.things())
  found = statuses(listed, drawn.filter(one => not one.is_lost).map(one => one.things()))
  var are_distinct = true
  for at, one in drawn {
    if one.is_lost { continue }
    expect not found[at].has(:missing) and not found[at].has(:changed)
    if listed.count(other => listed[at].all(thing => other.has(thing))) > 1 { are_distinct = false }
  }

  if not are_distinct { return }
  for at, one in drawn {
    expect found[at].keys() == [if one.is_lost { Status.missing } else { :consistent }]
  }
}

test "a survivor keeps its place though it has lost what was listed first in it" {
  years = List.filled_by(4, at => Thing { path: "{2000 + at}" })
  found = statuses(
    [years + last_year(1), years + last_year(2), last_year(3)],
    [last_year(1), years + last_year(2)],
  )
  expect found.map(verdicts => verdicts.keys())
    == [[:consistent, :missing], [:consistent], [:missing]]
}

fn last_year(size: Int) -> List<Thing> {
  [Thing { path: "2009" }] + List.filled_by(5, at => Thing { path: "2009/{at}", size })
}

test "a large lost folder doesn't take a file that was printed like it" {
  lines = [".:", "total 0", folder("?"), file("?")]
    + sections(Drawn { filler: :files, is_nested: false, sizes: [none; 3], is_lost: true }.things())
  expect report_on(lines, tree_of([("é", a_file())]))[..2].map(item => item.status)
    == [:missing, :consistent]
}
