import file_details
import io
import system { FakeDisk }
import ./samples { folder, link, report_on }

fn sample_disk() -> FakeDisk {
  var disk = FakeDisk.new()
  disk.files["old/a/x"] = copy "12345".bytes
  disk.files["old/b"] = []
  disk
}

with Fs, Disk, FileInfo, FileControl = sample_disk()

fn paths(tree: Tree) -> List<Text> { List.filled_by(tree.nodes.size, at => tree.path(at)) }

test "every name is read once, and links aren't followed" {
  file_details.make_symlink("a", "old/c")
  tree = read("old")
  expect paths(tree) == ["", "a", "a/x", "b", "c"]
  expect tree.nodes[2].facts?.size == 5
  expect tree.nodes[4].facts?.target == "a"
}

test "a folder that can't be read says so, and the rest is still read" {
  file_details.chmod("old/a", 0)
  tree = read("old")
  expect paths(tree) == ["", "a", "b"]
  expect tree.nodes[1].trouble == "permission denied"
}

test "the top has to be a folder" {
  expect read("old/b") fails io.Error { reason: :not_folder, .. }
  expect read("new") fails io.Error { reason: :missing, .. }
}

test "whichever call to the disk fails, what it hides is impossible to judge" {
  file_details.make_symlink("a", "old/c")
  lines: List<Text> = [
    folder("a"),
    "-rw-r--r-- 1 ann 0 Mar  1  2027 b",
    link("c -> a", 1),
    "./a:",
    "-rw-r--r-- 1 ann 5 Mar  1  2027 x",
  ]

  var hidden = Set<Text>()
  for calls_before in 0..40 {
    Fs.failing_calls = [calls_before]
    present = read("old") catch _ { continue }
    for item in report_on(lines, present).filter(item => item.status is not :consistent) {
      expect item.status == :unknown and item.note.starts_with("can't read")
      _ = hidden.add(item.subject)
    }
  }

  expect hidden == Set.of<Text>(["a", "a/x", "b", "c"])
}
