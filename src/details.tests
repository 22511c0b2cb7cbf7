import ./builder
import ./samples { a_file, a_folder, a_link, assuming_utc, at, file, folder, link }
import ./tree { Facts }

fn compare(
  line: Text,
  facts: Facts,
  name: Str = "a",
  assumed: Assumptions = assuming_utc(),
) -> Differences {
  differences(builder.read([line]).entries[0], name, facts, assumed)
}

test "each detail of a file is compared" {
  expect compare(file("a"), a_file()) == Differences {}
  expect compare(file("a"), a_folder()) == Differences { kind: true }
  expect compare(file("a"), a_file(6)) == Differences { size: true }

  copied = Facts { ..a_file(), permissions: 0o755, modified: at("2020-01-01T00:00:00Z") }
  expect compare(file("a"), copied) == Differences { time: :differs, permissions: true }
  lenient = Assumptions { ..assuming_utc(), ignores_times: true, ignores_permissions: true }
  expect compare(file("a"), copied, assumed: lenient) == Differences {}
}

test "a folder's size and time aren't compared" {
  expect compare(folder("a"), Facts {
    ..a_folder(),
    size: 60,
    modified: at("2020-01-01T00:00:00Z"),
  }) == Differences {}
}

test "a link's target has to go with its name" {
  line = link("a -> b -> c", 0)
  expect compare(line, a_link("b -> c")) == Differences {}
  expect compare(line, a_link("c"), name: "a -> b") == Differences {}
  expect compare(line, a_link("c")) == Differences { target: true }
  expect compare(link("a -> caf??", 5), a_link("café")) == Differences {}
}

test "a file that agrees in everything outscores any other" (found: Differences) {
  expect (found.score() < Differences {}.score()) == (found != Differences {})
}
