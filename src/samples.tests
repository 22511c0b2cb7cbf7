// Helpers that write the lines of a listing and the files that fit them, for the tests of several
// modules.
import system { FileTime }
import time
import unicode
import zone { Zone }
import ./builder
import ./calendar { Calendar }
import ./details { Assumptions }
import ./inquiry { Conclusion, Given }
import ./moves
import ./paste { Paste }
import ./report { Item, Results, Status }
import ./revision { Revision }
import ./tree { Facts, Node, Tree }
import ./unlisted

pub fn file(name: Str, size: Int = 5) -> Text { "-rw-r--r-- 1 ann {size} Mar 14  2009 {name}" }

pub fn folder(name: Str) -> Text { "drwxr-xr-x 2 ann 4096 Mar 14  2009 {name}" }

pub fn link(name: Str, size: Int) -> Text { "lrwxrwxrwx 1 ann {size} Mar 14  2009 {name}" }

pub fn at(text: Str) -> FileTime { FileTime.of(time.parse(text) else panic("not a time")) }

pub fn a_file(size: Int = 5) -> Facts {
  Facts { kind: :file, size, permissions: 0o644, modified: at("2009-03-14T09:26:53Z") }
}

pub fn a_program() -> Facts { Facts { ..a_file(), permissions: 0o755 } }

pub fn a_folder() -> Facts { Facts { ..a_file(4096), kind: :folder, permissions: 0o755 } }

pub fn a_link(target: Str) -> Facts {
  Facts { ..a_file(target.size), kind: :link, permissions: 0o777, target }
}

// Builds a tree from paths, in which each folder comes before its contents.
pub fn tree_of(files: List<(Text, Facts)>) -> Tree {
  var nodes: List<Node> = [Node { name: "", parent: tree.top }]
  for (path, facts) in files {
    (above, name) = split_path(path)
    parent = if above == "" {
      tree.top
    } else {
      1 + (files.find_where(other => other.0 == above) else panic("no such folder"))
    }

    nodes.push(Node { name, parent, facts })
  }

  Tree { nodes }
}

// Returns sample files at these paths. One that ends with a slash is a folder.
pub fn files_at(paths: [Text]) -> List<(Text, Facts)> {
  paths.map(path => {
    (Text(path.trim_suffix("/")), if path.ends_with("/") { a_folder() } else { a_file() })
  })
}

pub fn archive(paths: List<Text>) -> Tree { tree_of(files_at(paths)) }

// Returns the folder of a path, which is "" for the top, and its last name.
pub fn split_path(path: Str) -> (Text, Text) {
  (above, name) = path.cut_last('/')
  if name is some(last) { (above, last) } else { ("", above) }
}

// `paths` has the path of each row, by its line's number and in order.
pub data Written { lines: List<Text> = [], paths: Map<Int, Text> = Map() }

// Lists the files that `tree_of` takes, with rows and sections in their order. `top` is the first
// heading's path. A packed listing has no blank lines or totals.
pub fn listing_of(files: [(Text, Facts)], top: Str = ".", is_packed: Bool = false) -> Written {
  var written = Written {}
  folders = files.filter(((_, facts)) => facts.kind is :folder).map(((path, _)) => Text(path))
  for above in [Text("")] + folders {
    heading = if above == "" { "{top}:" } else { "{top.trim_suffix("/")}/{above}:" }
    written.lines.append(if is_packed { [heading] } else { ["", heading, "total 0"] })
    for (path, facts) in files {
      (parent, name) = split_path(path)
      if parent != above { continue }
      written.lines.push(match facts.kind {
        :folder => folder(name)
        :link => link("{name} -> {facts.target}", facts.size)
        else => file(name, facts.size)
      })

      written.paths[written.lines.size] = path
    }
  }

  written
}

pub fn report_on(lines: [Text], present: Tree, given: Given? = none) -> List<Item> {
  report_on_paste(Paste { lines }, present, given)
}

// Reports on a listing as it was saved, which may not end with a line break.
pub fn report_on_saved(contents: [u8], present: Tree, given: Given? = none) -> List<Item> {
  report_on_paste(paste.read(contents), present, given)
}

pub fn conclude(pasted: Paste, present: Tree, given: Given? = none) -> Conclusion {
  tentative = builder.read(pasted.lines, pasted.may_be_cut_off)
  inquiry.conclude(pasted, tentative, present, given else given_utc())
}

fn report_on_paste(pasted: Paste, present: Tree, given: Given?) -> List<Item> {
  Conclusion { listed, assumed, findings, .. } = conclude(pasted, present, given)
  Results { lines: pasted.lines, listed, present, assumed, findings }.items()
}

// Returns the report's lines, as with --moves and --unlisted, with spaces between their fields.
pub fn report_with_moves(pasted: Paste, present: Tree, given: Given? = none) -> List<Text> {
  Conclusion { listed, assumed, findings, variants } = conclude(pasted, present, given)
  var revision = Revision.new(listed, present, variants, assumed, findings)
  moves.find(edit revision)
  report_on_revision(pasted.lines, revision)
}

pub fn report_on_revision(lines: [Text], revision: Revision) -> List<Text> {
  results = Results {
    lines,
    listed: revision.listed,
    present: revision.present,
    assumed: revision.assumed,
    findings: revision.findings,
    extras: unlisted.find(revision.present, revision.spare),
  }

  shown = results.items().map(item => item.text()) + results.unlisted_lines()
  shown.map(line => line.replace("\t", " "))
}

pub fn given_utc() -> Given { Given { zone: Zone.new_utc() } }

pub fn assuming_utc() -> Assumptions {
  Assumptions { calendar: Calendar { zones: [Zone.new_utc()] } }
}

pub fn ignoring_case() -> Given { Given { ..given_utc(), case: :ignored } }

pub fn caseless_moves(lines: List<Text>, present: Tree) -> List<Text> {
  report_with_moves(Paste { lines }, present, ignoring_case())
}

// Puts the names that the bits choose in capitals. Targets stay as they are.
pub fn in_capitals(take present: Tree, bits: u8) -> Tree {
  for at, edit node in present.nodes {
    if (bits >> (at % 8)) % 2 == 1 { node.name = unicode.upper(node.name) }
  }

  present
}

pub fn verdicts(lines: List<Text>, present: Tree) -> List<Text> {
  report_on(lines, present).map(item => "{item.line} {item.status.name} {item.subject}")
}

// Returns the status and the subject of each item, without its line's number.
pub fn unnumbered(items: [Item], except: [Status]) -> List<(Status, Text)> {
  items.filter(item => not except.has(item.status)).map(item => (item.status, item.subject))
}

pub fn expect_no_loss(lines: [Text], untouched: Tree) {
  expect report_on(lines, untouched).filter(item => item.status is :changed | :missing) == []
}

// Names that are spelled with these often stand for each other.
pub table Piece    | text: Str {
  letter           | "e"
  space            | " "
  accent           | "é"
  separate         | "e\u{301}"
  garbled          | "Ã©"
  question         | "?"
  unknown          | "\u{fffd}"
  capital          | "E"
  accented_capital | "É"
  dotted           | "i"
  dotless          | "ı"
  either_i         | "I"
  two_bytes        | "Ⱥ"
  three_bytes      | "ⱥ"
}

// Joins the pieces that were drawn for a name, from this table or a test's own.
pub fn spell<T>(pieces: [T?], text_of: fn(T) -> Text) -> Text {
  pieces.filter_map(slot => slot.map(piece => text_of(piece))).join("")
}
