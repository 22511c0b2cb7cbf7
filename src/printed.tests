// Follows one name from the disk, through ls and whatever became of its listing, to its verdict.
import ./report { Status }
import ./samples { a_file, a_folder, file, folder, report_on, tree_of }
import ./tree { Facts }

fn statuses(lines: List<Text>, files: List<(Text, Facts)>) -> List<Status> {
  report_on(lines, tree_of(files)).map(item => item.status)
}

test "an escaped name is found when the space at its end was trimmed" {
  expect statuses([file(`rota\ 2004\`)], [("rota 2004 ", a_file())]) == [:consistent]
  expect statuses([".:", folder(`boats\`), "", "./boats :"], [("boats ", a_folder())])
    == [:consistent]
}
