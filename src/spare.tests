import ./inquiry { Conclusion }
import ./paste { Paste }
import ./samples { a_file, a_folder, archive, conclude, file, folder, tree_of }

fn spare_paths(lines: List<Text>, present: Tree, may_be_cut_off: Bool = false) -> List<Text> {
  Conclusion { listed, findings, variants, .. } = conclude(Paste { lines, may_be_cut_off }, present)
  spare = Spare.new(listed, present, variants, findings)
  List
    .filled_by(present.nodes.size, node => node)
    .filter(node => spare.has(node))
    .map(node => present.path(node))
}

test "a name is spare unless it accounts for an entry, even one of another kind" {
  expect spare_paths([file("a"), file("b"), folder("d")], archive([
    "a", "b/", "b/x", "c", "d/", "d/y",
  ])) == ["b/x", "c", "d/y"]
}

test "what could be an entry isn't spare, and nor is anything in it" {
  present = archive(["è/", "è/a", "è/b", "é/", "é/a", "x"])
  expect spare_paths([folder("?"), "./?:", file("a")], present) == ["x"]
  expect spare_paths([file("?"), file("?")], archive(["é", "x"])) == ["x"]
}

test "a file that fits worse than those in doubt is spare" {
  present = tree_of([("è", a_file(6)), ("é", a_file(6)), ("ê", a_folder())])
  expect spare_paths([file("?")], present) == ["ê"]
}

test "a row whose heading is lost could be its name in any folder" {
  lines: List<Text> = [".:", "total 0", folder("d"), "", "total 0", file("caf??"), folder("e")]
  present = archive(["café", "d/", "d/café", "d/x", "new/", "new/e/", "new/e/y"])
  expect spare_paths(lines, present) == ["d/x", "new"]
}

test "a row with a slash could be that path, or an ending of it" {
  path = each("d/a", "./d/a", "/srv/old/d/a")
  expect spare_paths([file(path)], archive(["d/", "d/a", "d/b", "e/", "e/a"]))
    == ["d", "d/b", "e", "e/a"]
}

test "nothing is spare in a folder that could be the second of two rows" {
  lines: List<Text> = [folder("d"), folder("d").replace("4096", "8192")]
  expect spare_paths(lines, archive(["d/", "d/a", "x"])) == ["x"]
}

test "a last row could be any name that it's the start of, unless another entry has that" {
  present = archive(["lodge/", "lodge/a", "log", "logs/", "logs/b", "rota"])
  expect spare_paths([folder("lodge"), folder("lo")], present, may_be_cut_off: true)
    == ["lodge/a", "rota"]
}

test "a row could be in a folder that lost to another because it couldn't be read in full" {
  lines: List<Text> = [folder("?"), "./?:", file("a"), file("b"), file("c")]
  var present = archive(["è/", "è/a", "è/b", "é/", "é/c", "é/x", "é/locked/"])
  present.nodes[7].trouble = "permission denied"
  expect spare_paths(lines, present) == ["é", "é/x", "é/locked"]
}
