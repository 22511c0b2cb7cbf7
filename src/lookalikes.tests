// Folders whose names were all printed alike, and some of which may be lost.
import server/scenarios
import ./reorganized { expect_report }

test "a lost folder doesn't take the place of one with many folders in it" with scenarios {
  text = """
    .:
    total 8
    drwxr-xr-x 2 crew crew 4096 Mar 14  2009 ????????
    drwxr-xr-x 2 crew crew 4096 Mar 14  2009 ????????

    ./????????:
    total 4
    drwxr-xr-x 2 crew crew 4096 Mar 14  2009 2009

    ./????????/2009:
    total 20
    -rw-r--r-- 1 crew crew    9 Mar 14  2009 a
    -rw-r--r-- 1 crew crew    9 Mar 14  2009 b
    -rw-r--r-- 1 crew crew    9 Mar 14  2009 c
    -rw-r--r-- 1 crew crew    9 Mar 14  2009 d
    -rw-r--r-- 1 crew crew    9 Mar 14  2009 e

    ./????????:
    total 20
    drwxr-xr-x 2 crew crew 4096 Mar 14  2009 2005
    drwxr-xr-x 2 crew crew 4096 Mar 14  2009 2006
    drwxr-xr-x 2 crew crew 4096 Mar 14  2009 2007
    drwxr-xr-x 2 crew crew 4096 Mar 14  2009 2008
    drwxr-xr-x 2 crew crew 4096 Mar 14  2009 2009

    ./????????/2005:
    total 0

    ./????????/2006:
    total 0

    ./????????/2007:
    total 0

    ./????????/2008:
    total 0

    ./????????/2009:
    total 20
    -rw-r--r-- 1 crew crew    4 Mar 14  2009 a
    -rw-r--r-- 1 crew crew    4 Mar 14  2009 b
    -rw-r--r-- 1 crew crew    4 Mar 14  2009 c
    -rw-r--r-- 1 crew crew    4 Mar 14  2009 d
    -rw-r--r-- 1 crew crew    4 Mar 14  2009 e

    """
  files: List<(Text, Int)> = [
    ("флот/2005/new", 2),
    ("флот/2006/new", 2),
    ("флот/2007/new", 2),
    ("флот/2008/new", 2),
    ("флот/2009/a", 4),
    ("флот/2009/b", 4),
    ("флот/2009/c", 4),
    ("флот/2009/d", 4),
    ("флот/2009/e", 4),
  ]
  expected = """
    3\tmissing\t????????
    4\tconsistent\tфлот\tlisted as "????????"
    8\tmissing\t????????/2009\tits folder is missing
    12\tmissing\t????????/2009/a\tits folder is missing
    13\tmissing\t????????/2009/b\tits folder is missing
    14\tmissing\t????????/2009/c\tits folder is missing
    15\tmissing\t????????/2009/d\tits folder is missing
    16\tmissing\t????????/2009/e\tits folder is missing
    20\tconsistent\tфлот/2005
    21\tconsistent\tфлот/2006
    22\tconsistent\tфлот/2007
    23\tconsistent\tфлот/2008
    24\tconsistent\tфлот/2009
    40\tconsistent\tфлот/2009/a
    41\tconsistent\tфлот/2009/b
    42\tconsistent\tфлот/2009/c
    43\tconsistent\tфлот/2009/d
    44\tconsistent\tфлот/2009/e
    # Entries: 11 consistent, 0 changed, 7 missing, 0 impossible to judge. Other lines: 0 repeated, 0 unread.

    """
  expect_report("", text, files, 1, expected)
}
