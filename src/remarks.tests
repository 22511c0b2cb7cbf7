// Listings with a line that ls didn't write as part of them.
import server/scenarios
import ./reorganized { expect_report }
import ./samples { archive, file, folder, verdicts }

test "a remark after the first heading of ls -lR * is only unread" with scenarios {
  text = """
    -rw-r--r-- 1 crew crew   15 Mar 14  2009 rota

    boats:
    (continued)
    total 8
    drwxr-xr-x 2 crew crew 4096 Mar 14  2009 hope
    -rw-r--r-- 1 crew crew   20 Mar 14  2009 log

    boats/hope:
    total 4
    -rw-r--r-- 1 crew crew    7 Mar 14  2009 x

    """
  files: List<(Text, Int)> = [("rota", 15), ("boats/log", 20), ("boats/hope/x", 7)]
  expected = """
    1\tconsistent\trota
    3\tconsistent\tboats
    4\tunread\t(continued)
    6\tconsistent\tboats/hope
    7\tconsistent\tboats/log
    11\tconsistent\tboats/hope/x
    # Entries: 5 consistent, 0 changed, 0 missing, 0 impossible to judge. Other lines: 0 repeated, 1 unread.

    """
  expect_report("", text, files, 3, expected)
}

test "a remark after BSD's first heading is only unread" with scenarios {
  text = """
    total 8
    drwxr-xr-x 2 crew crew 4096 Mar 14  2009 boats
    -rw-r--r-- 1 crew crew   15 Mar 14  2009 rota

    ./boats:
    --More--
    total 8
    drwxr-xr-x 2 crew crew 4096 Mar 14  2009 hope
    -rw-r--r-- 1 crew crew   20 Mar 14  2009 log

    ./boats/hope:
    total 4
    -rw-r--r-- 1 crew crew    7 Mar 14  2009 x

    """
  files: List<(Text, Int)> = [("rota", 15), ("boats/log", 20), ("boats/hope/x", 7)]
  expected = """
    2\tconsistent\tboats
    3\tconsistent\trota
    6\tunread\t--More--
    8\tconsistent\tboats/hope
    9\tconsistent\tboats/log
    13\tconsistent\tboats/hope/x
    # Entries: 5 consistent, 0 changed, 0 missing, 0 impossible to judge. Other lines: 0 repeated, 1 unread.

    """
  expect_report("", text, files, 3, expected)
}

test "a size above the listing is only unread" with scenarios {
  text = """
    Total 3.2G
    archive:
    total 8
    drwxr-xr-x 2 crew crew 4096 Mar 14  2009 boats
    -rw-r--r-- 1 crew crew   15 Mar 14  2009 rota

    archive/boats:
    total 8
    drwxr-xr-x 2 crew crew 4096 Mar 14  2009 hope
    -rw-r--r-- 1 crew crew   20 Mar 14  2009 log

    archive/boats/hope:
    total 4
    -rw-r--r-- 1 crew crew    7 Mar 14  2009 x

    """
  files: List<(Text, Int)> = [("rota", 15), ("boats/log", 20), ("boats/hope/x", 7)]
  expected = """
    1\tunread\tTotal 3.2G
    4\tconsistent\tboats
    5\tconsistent\trota
    9\tconsistent\tboats/hope
    10\tconsistent\tboats/log
    14\tconsistent\tboats/hope/x
    # Entries: 5 consistent, 0 changed, 0 missing, 0 impossible to judge. Other lines: 0 repeated, 1 unread.

    """
  expect_report("", text, files, 3, expected, top: "archive")
}

test "a remark between two rows isn't a heading, though the listing has no totals" {
  top: List<Text> = ["archive:", folder("boats"), "Note from Ann:", file("rota")]
  rest: List<Text> = each([], ["", "archive/boats:"])
  expect verdicts(top + rest, archive(["boats/", "rota"]))
    == ["2 consistent boats", "3 unread Note from Ann:", "4 unknown rota"]
}

test "a remark that names a folder isn't its heading" {
  top: List<Text> = [".:", "total 8", folder("boats"), "", "boats:", file("rota")]
  lines = top + ["", "./boats:", "total 4", file("log")]
  expect verdicts(lines, archive(["boats/", "boats/log", "rota"]))
    == ["3 consistent boats", "5 unread boats:", "6 unknown rota", "10 consistent boats/log"]
}
