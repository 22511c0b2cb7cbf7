// Runs the real main on a simulated machine, for the tests that check a whole report.
import server/scenarios { CommandResult, run_command }
import ./main

// Compares the listing in `text` with an archive that was copied without its times and permissions.
// `sizes` has the path and the size of each of its files. The parameters after `report` say what
// the lines before it have to be.
pub fn expect_report(
  options: Str,
  text: Str,
  sizes: [(Text, Int)],
  exit_code: u8,
  report: Str,
  top: Str = ".",
  columns: Str = "mode, links, owner, group, size, date, name",
  units: Str = "exact, in bytes",
  dates: Str = "Mar 14 09:26, or Mar 14 2009",
) {
  preface = """
    # Top folder: {top}
    # Columns: {columns}
    # Sizes: {units}
    # Dates: like {dates}

    """
  owned = sizes.map(((path, size)) => ("archive/{path}", "x".repeat(size)))
  var files = List<(Str, [u8])>()
  for (path, contents) in owned { files.push((path, contents.bytes)) }
  scenarios.run(main.main, autostart: false, files: files, () => {
    expect run_command("{options} --ignore-times --ignore-permissions - archive", input: text)
      == CommandResult { exit_code, stdout: preface + report }
  })
}
