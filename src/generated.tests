// Lists generated trees with a plain model of ls, and holds the program to the rules in NOTES.md.
import ./inquiry { Conclusion }
import ./model { Planted, Style, snapshot }
import ./moves
import ./paste
import ./printing { Quoting }
import ./report { Item, Results }
import ./revision { Revision }
import ./samples { a_file, a_folder, a_link, a_program, conclude, report_on, report_on_saved }
import ./tree { Facts, Node, Tree }
import ./unlisted

// These are chosen to be mistaken for each other.
table Name | text: Str {
  plain    | "a"
  acute    | "é"
  grave    | "è"
  question | "?"
  two      | "??"
  trailing | "a "
  leading  | " a"
  quoted   | "'a'"
  arrow    | "a -> a"
  star     | "a*"
}

type Bytes = Int where 1000 <= it <= 1003
type Content = file(Bytes) | program | link(Name) | folder

fn Content.facts(self) -> Facts {
  match self {
    :file(size) => a_file(size * 100)
    :program => a_program()
    :link(target) => a_link(target.text)
    :folder => a_folder()
  }
}

// An item is in the top or in a folder there, which is chosen by its name so that names often meet.
data Drawn { inside: Name?, name: Name, content: Content, is_deleted: Bool }

// Adds the folder in the top too, if its name is free.
fn add_inside(edit planted: List<Planted>, inside: Name?, item: Planted) {
  if inside is some(above) {
    model.add(edit planted, Planted { folder: "", name: above.text, facts: a_folder() })
  }

  model.add(edit planted, Planted { ..item, folder: inside.map(above => "{above.text}/") else "" })
}

fn as_tree(drawn: [Drawn]) -> List<Planted> {
  var planted = List<Planted>()
  for item in drawn {
    add_inside(edit planted, item.inside, Planted {
      folder: "",
      name: item.name.text,
      facts: item.content.facts(),
      is_deleted: item.is_deleted,
    })
  }

  planted
}

fn name_of(text: Str) -> Name {
  Name.all.first_where(name => name.text == text) else panic("it was drawn")
}

// Returns the name of the folder that the item is in, unless that's the top.
fn folder_of(item: Planted) -> Name? { name_of(try item.folder.strip_suffix("/")) }

// The ways of printing that make these names and sizes look alike.
data Look { replaces: Bool, rounds: Bool, marks: Bool }

// The folders below those in the top are empty, and are left without headings.
fn Look.list(self, planted: [Planted]) -> List<Text> {
  quoting: Quoting = if @replaces { :questions } else { :literal }
  Style {
    date: :with_time,
    quoting,
    marks: @marks,
    rounds: @rounds,
    top: :here,
    notation: :no_blocks,
  }.list(planted, max_depth: 1)
}

test "nothing in an untouched tree is changed or missing" (drawn: List<Drawn>, look: Look) {
  planted = as_tree(drawn)
  items = report_on(look.list(planted), snapshot(planted))
  expect items.size == planted.size
  expect items.all(item => item.status is :consistent | :unknown)
}

test "a deleted file is never covered for by another" (drawn: List<Drawn>, look: Look) {
  planted = as_tree(drawn)
  left = planted.filter(item => not item.is_deleted)
  items = report_on(look.list(planted), snapshot(left))
  found = items.filter(item => item.status is :consistent | :changed).map(item => item.subject)
  expect items.size == planted.size
  expect Set.of(found).size == found.size
  expect found.all(path => left.any(item => item.path() == path))
  expect items.count(item => item.status is :missing) <= planted.size - left.size
}

// How much of a folder at the top can be read.
type Access = full | names_only | denied

// Leaves out what `access` hides in each folder, as `tree.read` would.
fn snapshot_with(planted: [Planted], access: [Access; 10]) -> Tree {
  seen =
    planted.filter(item => not (folder_of(item) is some(above) and access[Int(above)] is :denied))
  var present = snapshot(seen)
  for at, item in seen {
    edit node = present.nodes[at + 1]
    if folder_of(item) is some(above) {
      if access[Int(above)] is :names_only {
        node = Node { ..node, facts: none, trouble: "denied" }
      }
    } else if item.is_folder() and access[Int(name_of(item.name))] is :denied {
      node.trouble = "denied"
    }
  }

  present
}

test "nothing is missing from a tree that has only gained a folder, however little can be read" (
  drawn: List<Drawn>,
  look: Look,
  access: [Access; 10],
  new: Name,
) {
  planted = as_tree(drawn)
  listed = planted.filter(item => (folder_of(item) else name_of(item.name)) != new)
  items = report_on(look.list(listed), snapshot_with(planted, access))
  expect items.size == listed.size
  expect items.filter(item => item.status is :missing) == []
}

test "a remark anywhere is reported with its number" (drawn: List<Drawn>, look: Look, at: u8) {
  planted = as_tree(drawn)
  var lines = look.list(planted)
  index = Int(at) % (lines.size + 1)
  remark = each("see the other box", "Page 2:")
  lines.insert(index, remark)
  items = report_on(lines, snapshot(planted))
  expect items.has(Item { line: index + 1, status: :unread, subject: remark })
  expect not items.any(item => item.status is :changed | :missing)
}

// Each of these is nearly a total, a heading or a row for . or .., and has to be reported.
table Lookalike | line: Str {
  no_size       | "total loss"
  more_words    | "total 8 files"
  other_word    | "subtotal 8"
  colon         | ":"
  remark        | "see the other box:"
  dot_file      | "-rw-r--r-- 1 ann crew 5 Mar 14 09:26 ."
  dot_link      | "lrwxrwxrwx 1 ann crew 1 Mar 14 09:26 .. -> a"
  three_dots    | "drwxr-xr-x 1 ann crew 4096 Mar 14 09:26 .../"
  hidden        | "drwxr-xr-x 1 ann crew 4096 Mar 14 09:26 .a/"
  ends_in_dot   | "drwxr-xr-x 1 ann crew 4096 Mar 14 09:26 a./"
  row_and_colon | "-rw-r--r-- 1 ann crew 5 Mar 14 09:26 b:"
}

test "just the blank lines, headings, totals and dot rows that ls wrote go unreported" (
  drawn: List<Drawn>,
  look: Look,
  extras: [Lookalike?; 5],
) {
  planted = as_tree(drawn)
  var lines = List<Text>(), expected = List<Int>()
  for at, line in look.list(planted) {
    lines.push(line)
    if line.contains(" crew ") { expected.push(lines.size) }
    if line == "total 0" {
      for dot in [".", ".."] {
        lines.push(
          "drwxr-xr-x 1 ann crew 4096 Mar 14 09:26 {dot}{if look.marks { "/" } else { "" }}"
        )
      }
    }

    if line != "" and not line.ends_with(":") and extras[at % 5] is some(extra) {
      lines.push(extra.line)
      expected.push(lines.size)
    }
  }

  // A heading is reported too if a remark has cost its folder's row its place.
  reported = report_on(lines, snapshot(planted)).map(item => item.line)
  expect reported.filter(line => not lines[line - 1].starts_with("./")) == expected
}

const around_a_name = ascii_set("'\"\\/")

test "a damaged listing is still reported on in full" (
  drawn: List<Drawn>,
  look: Look,
  damage: List<(u16, u8?)>,
) {
  planted = as_tree(drawn)
  var contents = look.list(planted).join("\n").into_bytes()
  for (at, new_byte) in damage.first_items(8) {
    index = Int(at) % contents.size
    if new_byte is some(byte) { contents[index] = byte } else { _ = contents.remove(index) }
  }

  lines = paste.read(contents).lines
  items = report_on_saved(contents, snapshot(planted))
  for index, line in lines {
    is_structure = line.is_blank()
      or line.trim().ends_with(":")
      or line.trim().lower_ascii().starts_with("total")
    is_dot_row = line.cut_last(' ').1?.trim_chars(around_a_name) is some("." | "..")
    expect is_structure or is_dot_row or items.any(item => item.line == index + 1)
  }
}

test "a folder's own row isn't outweighed when its entries fit each other's files" {
  drawn: List<(Name, Name, Content, Bool)> = [
    (:grave, :trailing, :file(1000), true),
    (:question, :trailing, :program, false),
    (:grave, :two, :folder, false),
    (:grave, :leading, :program, false),
    (:grave, :grave, :link(:trailing), false),
    (:question, :star, :program, false),
    (:question, :two, :folder, true),
    (:question, :acute, :link(:star), false),
    (:grave, :star, :program, false),
  ]
  planted = as_tree(drawn.map(((inside, name, content, is_deleted)) => Drawn {
    inside,
    name,
    content,
    is_deleted,
  }))

  lines = Look { replaces: true, rounds: false, marks: true }.list(planted)
  items = report_on(lines, snapshot(planted.filter(item => not item.is_deleted)))

  // Both rows fit è perfectly, so neither may take it and leave the other missing.
  expect items.all(item => item.status is :unknown)
}

// Renames the folders at the top by `new_names`, and puts the first few things in other folders.
fn reorganize(planted: [Planted], new_names: [Name?; 10], refiled: [Name?]) -> List<Planted> {
  var after = List<Planted>()
  for at, item in planted.filter(item => not item.is_deleted) {
    inside = refiled.get(at) else folder_of(item).map(above => new_names[Int(above)] else above)
    is_renamed = item.folder == "" and item.is_folder()
    new_name = if is_renamed { new_names[Int(name_of(item.name))] } else { none }
    add_inside(edit after, inside, Planted { ..item, name: new_name?.text else item.name })
  }

  after
}

test "the rules hold for --moves and --unlisted, whatever befell the tree and the listing" (
  drawn: List<Drawn>,
  look: Look,
  new_names: [Name?; 10],
  refiled: List<Name?>,
  locked: (Name, Access),
  damage: List<(u8, Bool)>,
  cut: u8,
) {
  planted = as_tree(drawn)
  var lines = look.list(planted)
  for (at, is_repeated) in damage.first_items(2) {
    index = Int(at) % lines.size
    if is_repeated {
      lines.insert(index, lines[index].replace("ann", "bob"))
    } else {
      lines[index] = ""
    }
  }

  whole = "{lines.join("\n")}\n"
  pasted = paste.read(whole.bytes[..max(whole.size - Int(cut % 4), 0)])
  var access = [Access.full; 10]
  access[Int(locked.0)] = locked.1
  present = snapshot_with(reorganize(planted, new_names, refiled.first_items(3)), access)

  Conclusion { listed, assumed, findings, variants } = conclude(pasted, present)
  var revision = Revision.new(listed, present, variants, assumed, findings)
  moves.find(edit revision)
  first = Results { lines: pasted.lines, listed, present, assumed, findings }
  after = Results { ..first, findings: revision.findings }.items()
  for at, item in first.items() { expect item.status is :missing or after[at] == item }

  files = revision.findings.filter_map(finding => finding.file)
  expect Set.of(files).size == files.size
  for extra in unlisted.find(present, revision.spare) {
    expect not files.has(extra.node)
    expect extra.more_inside == 0 or not files.any(file => present.nodes[file].parent == extra.node)
  }

  // What's spare at the end is just what these findings would leave, had they been the first.
  afresh = Revision.new(listed, present, variants, assumed, revision.findings)
  expect unlisted.find(present, afresh.spare) == unlisted.find(present, revision.spare)
}

test "nothing in an untouched tree has moved or is unlisted" (drawn: List<Drawn>, look: Look) {
  planted = as_tree(drawn)
  report = samples.report_with_moves(paste.Paste { lines: look.list(planted) }, snapshot(planted))
  expect report.last() == "# Unlisted: 0"
  expect not report.any(line => line.contains("moved"))
}

test "capitals make nothing missing or changed, if case is ignored" (
  drawn: List<Drawn>,
  look: Look,
  bits: u8,
) {
  planted = as_tree(drawn)
  present = samples.in_capitals(snapshot(planted), bits)
  items = report_on(look.list(planted), present, samples.ignoring_case())
  expect items.size == planted.size
  expect items.filter(item => item.status is :changed | :missing) == []
}

test "ignoring case alters nothing if no name has capitals" (
  drawn: List<Drawn>,
  look: Look,
  new_names: [Name?; 10],
  refiled: List<Name?>,
) {
  planted = as_tree(drawn)
  pasted = paste.Paste { lines: look.list(planted) }
  present = snapshot(reorganize(planted, new_names, refiled.first_items(3)))
  report = samples.report_with_moves(pasted, present, samples.ignoring_case())

  // A ? may be a capital, so such a folder may have been merged into another that has its files.
  if report.any(line => line.contains("? merged into")) { return }
  expect report == samples.report_with_moves(pasted, present)
}
