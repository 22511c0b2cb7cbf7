import ./rows
import ./samples { file }

fn top_of(lines: List<Text>) -> List<Text> { top_path(structure.classify(lines, rows.read(lines))) }

test "a heading's quotes are undone" {
  heading = parse(each("./a b/c:", `./a\ b/c\:`, `"./a b/c\:"`, "'./a b//c:'"))
  expect heading.path == ["a b", "c:"] and heading.anchor == :here
}

test "the top is the folder that holds everything listed" {
  expect top_of(["/srv/old/:", "total 0", "/srv/old/a:", "total 0"]) == ["srv", "old"]
  expect top_of(["old/a:", "total 0", "old/b:", "total 0"]) == ["old"]
  expect top_of(["total 4", file("a:"), "old/a:", "total 0"]) == ["old"]
  expect top_of([file("a:")]).is_empty()
}
