import ./builder
import ./samples { a_file, a_folder, a_link, assuming_utc, file, folder, link, tree_of }
import ./tree { Facts }

fn findings(lines: List<Text>, present: Tree) -> List<Finding> {
  compare(
    builder.read(lines),
    present,
    Index.new(present),
    Variants.new(present, :matters),
    assuming_utc(),
  )
}

// Returns each entry's verdict, followed by the path of the file that accounts for it.
fn in_brief(lines: List<Text>, files: List<(Text, Facts)>) -> List<Text> {
  present = tree_of(files)
  findings(lines, present).map(finding => {
    word = match finding.verdict {
      :consistent => "ok"
      :changed(_) | :moved(_) => "changed"
      :missing(_) => "missing"
      :unknown(_) => "unknown"
    }

    if finding.file is some(node) { "{word} {present.path(node)}" } else { word }
  })
}

test "a plain entry is consistent, changed or missing" {
  expect in_brief([file("a"), file("b"), file("c")], [("a", a_file()), ("b", a_file(6))])
    == ["ok a", "changed b", "missing"]
}

test "a folder's contents share its fate" {
  lines: List<Text> = [folder("d"), "./d:", file("a")]
  expect in_brief(lines, [("d", a_folder()), ("d/a", a_file())]) == ["ok d", "ok d/a"]
  expect in_brief(lines, [("a", a_file())]) == ["missing", "missing"]
  expect in_brief(lines, [("d", a_file())]) == ["changed d", "missing"]
  expect in_brief(lines, [("d", a_link("."))]) == ["changed d", "unknown"]
}

test "nothing is missing from a folder that couldn't be read" {
  var present = tree_of([("d", a_folder())])
  present.nodes[1].trouble = "permission denied"
  found = findings([folder("d"), "./d:", folder("e"), "./d/e:", file("a")], present)
  expect found.map(finding => finding.verdict)
    == [:consistent, :unknown(:unreadable(1)), :unknown(:unreadable(1))]
}

test "nothing is missing from a folder that may really be one that couldn't be read" {
  lines: List<Text> = [
    folder("?"),
    "./?:",
    file("a"),
    file("b"),
    folder("d"),
    "./?/d:",
    file("c"),
    file("e"),
  ]
  var present = tree_of([
    ("è", a_folder()),
    ("è/a", a_file()),
    ("è/d", a_folder()),
    ("è/d/c", a_file()),
    ("é", a_folder()),
    ("é/d", a_folder()),
  ])
  locked = each(5, 6)
  present.nodes[locked].trouble = "permission denied"
  present.nodes.truncate(locked + 1)
  unseen = Verdict.unknown(:unreadable(locked))
  expect findings(lines, present).map(finding => finding.verdict)
    == [:consistent, :consistent, unseen, :consistent, :consistent, unseen]
}

test "a folder that couldn't be read is still a rival when another entry has taken it" {
  lines: List<Text> = [folder("?"), folder("?"), "./?:", file("a"), file("b"), "./?:", file("c")]
  var present = tree_of([("è", a_folder()), ("è/a", a_file()), ("é", a_folder())])
  present.nodes[3].trouble = "permission denied"
  expect findings(lines, present)[3..].all(finding => finding.verdict == :unknown(:unreadable(3)))
}

test "a folder that couldn't be read hides no loss from one that isn't mistaken for it" {
  (listed, locked) = each(("?", "x"), ("?", "éé"), ("è", "é"), ("è", "è "))
  lines: List<Text> = [folder(listed), "./{listed}:", file("a"), file("b")]
  var present = tree_of([("è", a_folder()), ("è/a", a_file()), (locked, a_folder())])
  present.nodes[3].trouble = "permission denied"
  expect findings(lines, present)[1..].map(finding => finding.verdict)
    == [:consistent, :missing(:not_found)]
}

test "an exact name keeps its file, even from a better fit" {
  expect in_brief([file("a?", 6), file("aé")], [("aé", a_file(6))]) == ["missing", "changed aé"]
}

test "details tell apart the names that were printed alike" {
  lines: List<Text> = [file("a?", 1), file("a?", 2), file("a?", 3)]
  expect in_brief(lines, [("aè", a_file(2)), ("aé", a_file(1))]) == ["ok aé", "ok aè", "missing"]
  expect in_brief(lines, [("aè", a_file(2)), ("aé", a_file(1)), ("aê", a_file(9))])
    == ["ok aé", "ok aè", "changed aê"]
}

test "one file never accounts for two entries that fit it equally" {
  lines: List<Text> = [file("a?"), file("a?")]
  expect in_brief(lines, [("aé", a_file())]) == ["unknown", "unknown"]
  expect in_brief(lines, [("aè", a_file()), ("aé", a_file())]) == ["ok aè", "ok aé"]
}

test "an entry that could be either of two changed files isn't judged" {
  expect in_brief([file("a?")], [("aè", a_file(6)), ("aé", a_file(7))]) == ["unknown"]
}

test "an entry isn't missing because another took its file by chance" {
  expect in_brief([file("?é"), file("è?", 9)], [("èé", a_file()), ("êé", a_file())])
    == ["ok èé", "unknown"]
}

test "links with arrows in their names each find their own" {
  lines: List<Text> = [link("a -> b -> c", 0), link("a -> b -> d", 0)]
  expect in_brief(lines, [("a", a_link("b -> d")), ("a -> b", a_link("c"))])
    == ["ok a -> b", "ok a"]
}

test "a path that's listed twice, or with a slash, isn't called missing" {
  expect in_brief([file("a", 1), file("a", 2), file("d/b")], [("a", a_file(2))])
    == ["unknown", "ok a", "unknown"]
}

test "folders that were printed alike are told apart by what's in them" {
  lines: List<Text> = [
    folder("?"),
    folder("?"),
    "./?:",
    folder("d"),
    "./?/d:",
    file("a", 1),
    "./?:",
    folder("d"),
    "./?/d:",
    file("a", 2),
  ]
  first: List<(Text, Facts)> = [("è", a_folder()), ("è/d", a_folder()), ("è/d/a", a_file(2))]
  second: List<(Text, Facts)> = [("é", a_folder()), ("é/d", a_folder()), ("é/d/a", a_file(1))]
  expect in_brief(lines, first + second)
    == ["ok é", "ok è", "ok é/d", "ok é/d/a", "ok è/d", "ok è/d/a"]
  expect in_brief(lines, first) == ["missing", "ok è", "missing", "missing", "ok è/d", "ok è/d/a"]
}

test "nothing is judged inside a folder that could be either of two" {
  expect in_brief([folder("?"), "./?:", file("a")], [("è", a_folder()), ("é", a_folder())])
    == ["unknown", "unknown"]
}

test "a large missing folder doesn't take a small one's place" {
  var lines: List<Text> = [folder("?"), folder("?"), "./?:", file("?"), "./?:"]
  for size in 10..20 { lines.push(file("?", size)) }
  expect in_brief(lines, [("é", a_folder()), ("é/è", a_file())])
      .filter(verdict => verdict != "missing")
    == ["ok é", "ok é/è"]
}

test "a poor fit inside a folder doesn't hide a good one" {
  lines: List<Text> = [
    folder("??"),
    folder("?"),
    "./??:",
    folder("'a'"),
    file("a"),
    "./?:",
    file(" a"),
  ]
  expect not in_brief(lines, [("?", a_folder()), ("è", a_folder()), ("è/a", a_file())])
    .has("missing")
}

test "a folder that only a heading mentions may have quotes of its own" {
  expect in_brief([".:", "total 0", "./'a':", "total 0"], [("'a'", a_folder())]) == ["ok 'a'"]
}

test "two headings that are printed alike may be two folders, or one" {
  lines: List<Text> = [".:", "total 0", "./?:", "total 4", file("a"), "./?:", "total 4", file("b")]
  first: List<(Text, Facts)> = [("è", a_folder()), ("è/a", a_file())]
  second: List<(Text, Facts)> = [("é", a_folder()), ("é/b", a_file())]
  expect in_brief(lines, first + second) == ["ok è", "ok è/a", "ok é", "ok é/b"]
  expect in_brief(lines, first) == ["ok è", "ok è/a", "unknown", "unknown"]
}

test "a folder doesn't settle for a worse fit because another took its own by chance" {
  lines: List<Text> = [folder("?"), folder("?"), "./?:", file("a"), "./?:", folder("d")]
  first: List<(Text, Facts)> = [("è", a_folder()), ("è/a", a_file()), ("è/d", a_folder())]
  expect not in_brief(lines, first + [("é", a_folder()), ("é/a", a_file())]).has("missing")
}

test "a space that seems to line a name up may be its own" {
  expect in_brief(
    [file(" a"), file("'b c'")],
    [(" a", a_file()), ("'b c'", a_file()), ("a", a_folder())],
  ) == ["ok  a", "ok 'b c'"]
}

test "a folder with one reading is weighed by its contents like its rivals" {
  lines: List<Text> = [
    folder("'a'"),
    folder("a"),
    "./'a':",
    file("x"),
    "./a:",
    file("x"),
    file("y"),
  ]
  files: List<(Text, Facts)> = [
    ("'a'", a_folder()),
    ("a", a_folder()),
    ("a/x", a_file()),
    ("a/y", a_file()),
  ]
  expect in_brief(lines, files) == ["ok 'a'", "ok a", "missing", "ok a/x", "ok a/y"]
}
