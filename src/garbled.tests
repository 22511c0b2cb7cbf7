// Names whose UTF-8 was read as Latin-1 or Windows-1252, and then had some of its bytes replaced.
import server/scenarios
import ./reorganized { expect_report }

test "names that are both garbled and replaced are found" with scenarios {
  text = """
    .:
    total 20
    -rw-r--r-- 1 crew crew    6 Mar 14  2009 GrÃ¼Ã?e
    -rw-r--r-- 1 crew crew    2 Mar 14  2009 StraÃ?e
    -rw-r--r-- 1 crew crew    3 Mar 14  2009 cafÃ©
    -rw-r--r-- 1 crew crew    4 Mar 14  2009 Ã�lvaro
    drwxr-xr-x 2 crew crew 4096 Mar 14  2009 Ã?bung

    ./Ã?bung:
    total 4
    -rw-r--r-- 1 crew crew    5 Mar 14  2009 plan

    """
  files: List<(Text, Int)> = [
    ("Grüsse", 6),
    ("Straße", 2),
    ("café", 3),
    ("Álvaro", 4),
    ("Übung/plan", 5),
  ]
  expected = """
    3\tmissing\tGrÃ¼Ã?e
    4\tconsistent\tStraße\tlisted as "StraÃ?e"
    5\tconsistent\tcafé\tlisted as "cafÃ©"
    6\tconsistent\tÁlvaro\tlisted as "Ã�lvaro"
    7\tconsistent\tÜbung\tlisted as "Ã?bung"
    11\tconsistent\tÜbung/plan
    # Entries: 5 consistent, 0 changed, 1 missing, 0 impossible to judge. Other lines: 0 repeated, 0 unread.

    """
  expect_report("", text, files, 1, expected)
}
