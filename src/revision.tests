import ./inquiry { Conclusion }
import ./paste { Paste }
import ./samples {
  a_file, a_folder, a_link, archive, conclude, file, folder, report_on_revision, tree_of,
}

// Moves the listed folder d, which has these lines below it, to the first present one. Returns the
// lines of the report that follow d's.
fn after_move(inside: List<Text>, present: Tree, may_be_cut_off: Bool = false) -> List<Text> {
  lines: List<Text> = [".:", "total 0", folder("d"), "", "./d:", "total 0"] + inside
  Conclusion { listed, assumed, findings, variants } =
    conclude(Paste { lines, may_be_cut_off }, present)
  var revision = Revision.new(listed, present, variants, assumed, findings)
  revision.move(0, 1)
  shown = report_on_revision(lines, revision)
  expect shown[0] == `3 changed new moved from "d"`
  shown[1..shown.size - 1]
}

test "a moved folder's contents are judged in it, and those not found keep their listed paths" {
  present = tree_of([
    ("new", a_folder()),
    ("other", a_file()),
    ("new/café", a_file()),
    ("new/grown", a_file(6)),
    ("new/e", a_link("x")),
    ("new/extra", a_file()),
  ])
  inside: List<Text> = [
    file("caf??"),
    file("grown"),
    folder("e"),
    folder("f"),
    "./d/e:",
    file("a"),
    "./d/f:",
    file("b"),
  ]
  expect after_move(inside, present) == [
    `7 consistent new/café listed as "caf??"`,
    "8 changed new/grown size was 5, now 6 bytes",
    "9 changed new/e was a folder, now a link",
    "10 missing d/f",
    "12 unknown d/e/a its folder is now a link, which isn't followed",
    "14 missing d/f/b its folder is missing",
    "- unlisted new/extra",
    "- unlisted other",
  ]
}

test "a doubt in a moved folder names its own files, which are then not spare" {
  present =
    tree_of([("new", a_folder()), ("x", a_file()), ("new/è", a_file(6)), ("new/é", a_file(6))])
  expect after_move([file("?")], present) == [`7 unknown d/? could be "è" or "é"`, "- unlisted x"]
  expect after_move([file("?"), file("?")], archive(["new/", "x", "new/é"]))[1..]
    == [`8 unknown d/? could be "é", but so could another entry`, "- unlisted x"]
}

test "a last row may be cut off in a moved folder too" {
  expect after_move([file("lo")], archive(["new/", "new/log"]), may_be_cut_off: true)
    == ["7 unknown d/lo the listing may be cut off inside this line"]
}

test "nothing is missing from a part of a moved folder that can't be read" {
  var present = archive(["new/", "x", "new/e/"])
  present.nodes[3].trouble = "permission denied"
  expect after_move([folder("e"), "./d/e:", file("a")], present) == [
    "7 consistent new/e",
    `9 unknown d/e/a can't read "new/e": permission denied`,
    "- unlisted x",
  ]
}

test "a moved folder's contents are only judged among what's spare" {
  expect after_move([file("a"), "", "total 0", file("a")], archive(["new/", "new/a"]))
    == ["7 missing d/a", "10 unknown a the heading of its folder is lost"]
}
