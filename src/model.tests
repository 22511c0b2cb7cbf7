// Draws trees, and lists them with a plain model of ls, for the tests of what befalls a listing.
import ./printing { Quoting }
import ./samples { a_file, a_folder, a_link, a_program, tree_of }
import ./tree { Facts, Tree }

// Names are made of these, which are chosen to look like other parts of a listing.
pub table Word | text: Str {
  plain        | "boats"
  long         | "correspondence"
  offset       | "+0100"
  clock        | "02:04"
  month        | "Jun"
  year         | "2004"
  total        | "total"
  colon        | "boats:"
  dot          | "Co."
  accents      | "été"
  cyrillic     | "фото"
  twin         | "дома"
  apostrophe   | "crew's"
  spaced       | "a  b"
}

pub data Name { first: Word, more: List<Word> }

pub fn Name.text(self) -> Text {
  @first.text + @more.first_items(11).map(word => " {word.text}").join("")
}

// The time of every sample file, as each style prints it.
pub table Date | text: Str {
  with_year    | "Mar 14  2009"
  with_time    | "Mar 14 09:26"
  with_seconds | "Mar 14 09:26:53 2009"
  iso          | "2009-03-14 "
  long_iso     | "2009-03-14 09:26"
  no_offset    | "2009-03-14 09:26:53"
  full_iso     | "2009-03-14 09:26:53.000000000 +0000"
}

// README.md's limit: some rows have to show plainly that the date is the shorter one. Tests skip a
// listing by what was drawn, and never by what the program makes of it.
pub fn Date.is_hidden_by(self, names: [Text]) -> Bool {
  not names.is_empty() and match self {
    :iso => names.all(name => name.starts_with(Word.clock.text))
    :no_offset => 2 * names.count(name => name.starts_with(Word.offset.text)) >= names.size
    else => false
  }
}

// BSD prints no heading for the top.
pub table Top | path: Str    | has_heading: Bool {
  here        | "."          | true
  named       | "boats"      | true
  absolute    | "/srv/boats" | true
  bsd         | "."          | false
  bsd_named   | "boats"      | false
}

// How the totals are printed: none, a little and a lot. A disk may give the files no blocks at all.
pub table Notation | zero: Str | small: Str | large: Str {
  no_blocks        | "0"       | "0"        | "0"
  bare             | "0"       | "8"        | "1300"
  human            | "0"       | "8.0K"     | "1.3M"
  half_a_k         | "0"       | "512"      | "1.3M"
  comma            | "0"       | "8,0K"     | "1,3M"
  si               | "0"       | "8.2k"     | "1.4M"
  kibibytes        | "0K"      | "8K"       | "1,300K"
  kilobytes        | "0kB"     | "9kB"      | "1332kB"
  mebibytes        | "0MiB"    | "1MiB"     | "2MiB"
}

// With `rounds`, a size over 10K is printed in K.
pub data Style {
  date: Date,
  quoting: Quoting,
  marks: Bool,
  rounds: Bool,
  top: Top,
  notation: Notation,
}

pub type Content = file | program | link(Word) | folder

pub fn Content.facts(self) -> Facts {
  match self {
    :file => a_file()
    :program => a_program()
    :link(target) => a_link(target.text)
    :folder => a_folder()
  }
}

pub fn Style.quote(self, name: Str) -> Text { @quoting.print(name) }

pub fn Style.row(self, name: Str, facts: Facts) -> Text {
  (mode, ending): (Str, Text) = match facts.kind {
    :folder => ("drwxr-xr-x", if @marks { "/" } else { "" })
    :link => ("lrwxrwxrwx", " -> {@quote(facts.target)}")
    :file if facts.permissions == 0o755 => ("-rwxr-xr-x", if @marks { "*" } else { "" })
    else => ("-rw-r--r--", "")
  }

  size = if @rounds and facts.size > 10_240 {
    "{facts.size.ceil_div(1024)}K"
  } else {
    "{facts.size}"
  }

  "{mode} 1 ann crew {size} {@date.text} {@quote(name)}{ending}"
}

// A name in quotes doesn't look like the rest of a date.
pub fn Style.hides_date(self, names: [Text]) -> Bool {
  @date.is_hidden_by(names.map(name => @quote(name)))
}

// An empty folder's total is zero, and so are some others'.
fn Style.total(self, row_count: Size) -> Text {
  "total {[@notation.zero, @notation.small, @notation.large][row_count % 3]}"
}

pub fn Style.is_total(self, line: Str) -> Bool { [0, 1, 2].any(count => @total(count) == line) }

pub data Drawn { parent: u8, name: Name, content: Content, is_deleted: Bool }
pub data Planted { folder: Text, name: Text, facts: Facts, is_deleted: Bool = false }

// A folder is "" for the top, and otherwise ends with a slash.
pub fn Planted.path(self) -> Text { @folder + @name }

pub fn Planted.is_folder(self) -> Bool { @facts.kind is :folder }

// Adds the item if it could exist: its path is free, and its folder is there. It's deleted if that
// folder is.
pub fn add(edit planted: List<Planted>, item: Planted) {
  parent = planted.first_where(other => other.is_folder() and "{other.path()}/" == item.folder)
  if (parent is none and item.folder != "") or planted.any(other => other.path() == item.path()) {
    return
  }

  is_deleted = item.is_deleted or parent?.is_deleted == true
  planted.push(Planted { ..item, is_deleted })
}

// Puts each item in the top, or in one of the folders before it.
pub fn plant(drawn: [Drawn]) -> List<Planted> {
  var planted = List<Planted>()
  for item in drawn {
    folders = planted.filter(other => other.is_folder()).map(other => "{other.path()}/")
    add(edit planted, Planted {
      folder: folders.get(Int(item.parent) % (folders.size + 1)) else "",
      name: item.name.text(),
      facts: item.content.facts(),
      is_deleted: item.is_deleted,
    })
  }

  planted
}

pub fn snapshot(planted: [Planted]) -> Tree {
  tree_of(planted.map(item => (item.path(), item.facts)))
}

// Folders that are deeper than `max_depth` have their rows, but no sections.
pub fn Style.list(self, planted: [Planted], max_depth: Int? = none) -> List<Text> {
  @sections(planted, "{@top.path}/", "", max_depth)
}

fn Style.sections(
  self,
  planted: [Planted],
  top: Str,
  folder: Str,
  max_depth: Int? = none,
) -> List<Text> {
  inside = planted.filter(item => item.folder == folder)
  heading = @quote("{top}{folder}".trim_suffix("/"))
  var lines = List<Text>()
  if folder != "" { lines.push("") }
  if folder != "" or @top.has_heading { lines.push("{heading}:") }
  lines.push(@total(inside.size))
  for item in inside { lines.push(@row(item.name, item.facts)) }
  if folder.count("/") == max_depth { return lines }
  for item in inside {
    if item.is_folder() {
      lines.append(@sections(planted, top, "{item.path()}/", max_depth))
    }
  }

  lines
}

// As from ls -lR *, which has no heading or total for the top, and no rows for its folders.
pub fn Style.list_operands(self, planted: [Planted]) -> List<Text> {
  inside = planted.filter(item => item.folder == "")
  var lines = inside.filter(item => not item.is_folder()).map(item => @row(item.name, item.facts))
  for above in inside.filter(item => item.is_folder()) {
    for line in @sections(planted, "", "{above.path()}/") {
      if line != "" or not lines.is_empty() { lines.push(line) }
    }
  }

  lines
}
