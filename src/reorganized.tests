// Runs the real main on archives that were reorganized, and copied without times and permissions.
import server/scenarios { CommandResult, run_command }
import ./main

const preface = """
  # Top folder: .
  # Columns: mode, links, owner, group, size, date, name
  # Sizes: exact, in bytes
  # Dates: like Mar 14 09:26, or Mar 14 2009

  """

// `sizes` has the path and the size of each file in the archive.
fn expect_report(options: Str, text: Str, sizes: [(Text, Int)], exit_code: u8, report: Str) {
  owned = sizes.map(((path, size)) => ("archive/{path}", "x".repeat(size)))
  var files = List<(Str, [u8])>()
  for (path, contents) in owned { files.push((path, contents.bytes)) }
  scenarios.run(main.main, autostart: false, files: files, () => {
    expect run_command("{options} --ignore-times --ignore-permissions - archive", input: text)
      == CommandResult { exit_code, stdout: preface + report }
  })
}

test "what's unlisted is shown, and doesn't affect the exit code" with scenarios {
  text = """
    .:
    total 8
    drwxr-xr-x 2 crew crew 4096 Mar 14  2009 boats
    -rw-r--r-- 1 crew crew    4 Mar 14  2009 rota

    ./boats:
    total 4
    -rw-r--r-- 1 crew crew    5 Mar 14  2009 log

    """
  files: List<(Text, Int)> = [
    ("rota", 4),
    ("boats/log", 5),
    ("boats/log.bak", 5),
    (".hidden", 3),
    ("Thumbs.db", 6),
    ("2021/june/launch.jpg", 7),
    ("2021/agm.doc", 8),
  ]
  expected = """
    3\tconsistent\tboats
    4\tconsistent\trota
    8\tconsistent\tboats/log
    -\tunlisted\t.hidden
    -\tunlisted\t2021\twith 3 more inside
    -\tunlisted\tThumbs.db
    -\tunlisted\tboats/log.bak
    # Unlisted: 7
    # Entries: 3 consistent, 0 changed, 0 missing, 0 impossible to judge. Other lines: 0 repeated, 0 unread.

    """
  expect_report("--unlisted", text, files, 0, expected)
}
