import system
import ./inquiry { Conclusion }
import ./paste { Paste }
import ./report { Results }
import ./samples { archive, conclude, file, folder }

fn lines_for(lines: List<Text>, present: Tree) -> List<Text> {
  Conclusion { listed, assumed, findings, variants } = conclude(Paste { lines }, present)
  extras = find(present, Spare.new(listed, present, variants, findings))
  Results { lines, listed, present, assumed, findings, extras }.unlisted_lines()
    .map(line => line.trim_prefix("-\tunlisted\t").replace("\t", ": "))
}

test "the total is given even if nothing is unlisted" {
  expect lines_for([file("a")], archive(["a"])) == ["# Unlisted: 0"]
}

test "a folder with only spare things inside is one line" {
  present = archive(["d/", "d/new/", "d/new/e/", "d/new/e/a", "d/new/f/", "empty/"])
  expect lines_for([folder("d")], present)
    == ["d/new: with 3 more inside", "empty", "# Unlisted: 5"]
}

test "a folder isn't collapsed over what could be an entry" {
  lines: List<Text> = [".:", "total 0", file("a"), "", "total 0", file("log")]
  present = archive(["a", "d/", "d/e/", "d/e/log", "d/f/", "d/f/x"])
  expect lines_for(lines, present) == ["d", "d/e", "d/f: with 1 more inside", "# Unlisted: 4"]
}

test "a folder isn't collapsed over what can't be read" {
  var present = archive(["a", "d/", "d/e/", "d/e/locked/", "d/f/", "d/f/x", "g/", "g/x"])
  present.nodes[4].trouble = "permission denied"
  present.nodes[8].trouble = "permission denied"
  present.nodes[8].facts = none
  expect lines_for([file("a")], present) == [
    "d",
    "d/e",
    "d/e/locked: can't be read",
    "d/f: with 1 more inside",
    "g",
    "g/x: can't be read",
    "# Unlisted: 7",
  ]
}

test "paths are escaped, and in the order of their bytes" {
  stray = system.decode_file_name([0x80])
  present = archive(["é", stray, "d/", "d/a", "d.txt", "d0", "Z", "a\tb"])
  expect lines_for([folder("d")], present)
    == ["Z", `a\011b`, "d.txt", "d/a", "d0", `\200`, "é", "# Unlisted: 7"]
}
