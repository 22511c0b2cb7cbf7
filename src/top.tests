import ./builder
import ./samples { a_file, a_folder, a_link, archive, file, folder, tree_of, verdicts }

fn top_for(lines: List<Text>, present: Tree) -> Text {
  listed = builder.read(lines)
  listed.top[
    ..depth(listed, present, Index.new(present), Variants.new(present, :matters), Units {})
  ].join("/")
}

test "a tie between endings goes to the shorter" {
  present = archive(["a/", "a/b/", "a/b/log", "a/b/rota", "b/", "b/log"])
  expect top_for(["/old/a/b:", "total 4", file("log")], present) == "old/a"
  expect top_for(["/old/a/b:", "total 8", file("log"), file("rota")], present) == "old"
}

test "an ending doesn't lead through a link or a file" {
  present = tree_of([("a", each(a_link("c"), a_file())), ("c", a_folder()), ("c/log", a_file())])
  expect top_for(["./a:", "total 4", file("log")], present) == "a"
}

test "an ending is found however its names were printed" {
  (written, name) = each(("????", "да"), (`\303\251`, "é"), (`a\b`, `a\b`), ("a b", "a  b"))
  expect verdicts(["./{written}:", "total 4", file("log")], archive(["{name}/", "{name}/log"]))
    == ["1 consistent {name}", "3 consistent {name}/log"]
}

test "folders that were printed alike are told apart, though they seem to be one top" {
  lines: List<Text> = ["./?:", "total 4", file("log"), "", "./?:", "total 4", file("rota")]
  expect verdicts(lines, archive(["è/", "è/rota", "é/", "é/log"]))
    == ["1 consistent é", "3 consistent é/log", "5 consistent è", "7 consistent è/rota"]
}

test "rows before the first heading move down with the rest" {
  lines: List<Text> = [folder("b"), file("log"), "", "/old/a/b:", "total 0"]
  expect verdicts(lines, archive(["a/", "a/b/", "a/log"]))
    == ["1 consistent a/b", "2 consistent a/log", "4 consistent a"]
}

test "nothing is missing if it may be in an ending that can't be read" {
  var present = archive(["log", "a/"])
  present.nodes[2].trouble = "permission denied"
  start: List<Text> = [each("./a:", "./a/b:"), "total 8", file("log")]
  expect verdicts(start + [file("rota")], present)
    .last_items(2)
    .all(item => item.contains("unknown"))
  expect verdicts(start, present) == ["3 consistent log"]
}

type Letter = a | b | c
type Letters = List<Letter> where it.size <= 3

fn path_of(letters: [Letter]) -> Text { letters.map(letter => letter.name).join("/") }

// Each of the `planted` is a name in the folder of one of the heading's endings.
test "the top is the one that a plain count gives" (
  heading: Letters,
  drawn: List<(Letter, Bool)>,
  planted: List<(u8, Letter)>,
) {
  var paths = Set<Text>()
  for (start, name) in planted {
    letters = heading[Int(start) % (heading.size + 1)..] + [name]
    for size in 1..=letters.size { _ = paths.add(path_of(letters[..size])) }
  }

  rows = Set.of(drawn).keys()
  var best = heading.size, most = -1
  for start in reverse 0..=heading.size {
    if heading.get(start) is some(first) and rows.has((first, true)) { continue }
    count = rows.count(row => paths.has(path_of(heading[start..] + [row.0])))
    if count > most {
      best = start
      most = count
    }
  }

  lines = ["./{path_of(heading)}:", "total 4"]
    + rows.map(((name, is_folder)) => if is_folder { folder(name.name) } else { file(name.name) })
  expect top_for(lines, archive(paths.keys().map(path => "{path}/"))) == path_of(heading[..best])
}
