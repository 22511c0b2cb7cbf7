// Archives that were reorganized, as --moves and --unlisted report on them.
import server/scenarios
import ./runs { expect_report }

test "what's unlisted is shown, and doesn't affect the exit code" with scenarios {
  text = """
    .:
    total 8
    drwxr-xr-x 2 crew crew 4096 Mar 14  2009 boats
    -rw-r--r-- 1 crew crew    4 Mar 14  2009 rota

    ./boats:
    total 4
    -rw-r--r-- 1 crew crew    5 Mar 14  2009 log

    """
  files: List<(Text, Int)> = [
    ("rota", 4),
    ("boats/log", 5),
    ("boats/log.bak", 5),
    (".hidden", 3),
    ("Thumbs.db", 6),
    ("2021/june/launch.jpg", 7),
    ("2021/agm.doc", 8),
  ]
  expected = """
    3\tconsistent\tboats
    4\tconsistent\trota
    8\tconsistent\tboats/log
    -\tunlisted\t.hidden
    -\tunlisted\t2021\twith 3 more inside
    -\tunlisted\tThumbs.db
    -\tunlisted\tboats/log.bak
    # Unlisted: 7
    # Entries: 3 consistent, 0 changed, 0 missing, 0 impossible to judge. Other lines: 0 repeated, 0 unread.

    """
  expect_report("--unlisted", text, files, 0, expected)
}

test "a file moves by itself if no more than half of its folder went with it" with scenarios {
  text = """
    .:
    total 8
    drwxr-xr-x 2 crew crew 4096 Mar 14  2009 minutes
    -rw-r--r-- 1 crew crew    4 Mar 14  2009 rota

    ./minutes:
    total 12
    -rw-r--r-- 1 crew crew    5 Mar 14  2009 1998.doc
    -rw-r--r-- 1 crew crew    6 Mar 14  2009 1999.doc
    -rw-r--r-- 1 crew crew    0 Mar 14  2009 blank

    """
  files: List<(Text, Int)> = [("rota", 4), ("papers/1998.doc", 5), ("papers/blank", 0)]
  expected = """
    3\tmissing\tminutes
    4\tconsistent\trota
    8\tchanged\tpapers/1998.doc\tmoved from "minutes/1998.doc"
    9\tmissing\tminutes/1999.doc\tits folder is missing
    10\tmissing\tminutes/blank\tits folder is missing
    # Entries: 1 consistent, 1 changed, 3 missing, 0 impossible to judge. Other lines: 0 repeated, 0 unread.

    """
  expect_report("--moves", text, files, 1, expected)
}

test "a file with two places, or a rival for its place, is impossible to judge" with scenarios {
  text = """
    .:
    total 16
    drwxr-xr-x 2 crew crew 4096 Mar 14  2009 boats
    -rw-r--r-- 1 crew crew    7 Mar 14  2009 chart
    -rw-r--r-- 1 crew crew    5 Mar 14  2009 log
    -rw-r--r-- 1 crew crew    4 Mar 14  2009 rota

    ./boats:
    total 8
    -rw-r--r-- 1 crew crew    5 Mar 14  2009 log
    -rw-r--r-- 1 crew crew    4 Mar 14  2009 rota

    """
  files: List<(Text, Int)> = [("rota", 4), ("boats/chart", 7), ("kit/chart", 7), ("kit/log", 5)]
  expected = """
    3\tconsistent\tboats
    4\tunknown\tchart\tcould have moved to "boats/chart" or "kit/chart"
    5\tunknown\tlog\tcould have moved to "kit/log", but so could another entry
    6\tconsistent\trota
    10\tunknown\tboats/log\tcould have moved to "kit/log", but so could another entry
    11\tmissing\tboats/rota
    -\tunlisted\tkit
    # Unlisted: 1
    # Entries: 2 consistent, 0 changed, 1 missing, 3 impossible to judge. Other lines: 0 repeated, 0 unread.

    """
  expect_report("--moves --unlisted", text, files, 1, expected)
}

test "a file that could be a row whose heading is lost isn't spare" with scenarios {
  text = """
    .:
    total 12
    drwxr-xr-x 2 crew crew 4096 Mar 14  2009 boats
    -rw-r--r-- 1 crew crew    5 Mar 14  2009 log
    -rw-r--r-- 1 crew crew    4 Mar 14  2009 rota

    total 4
    -rw-r--r-- 1 crew crew    5 Mar 14  2009 log

    """
  files: List<(Text, Int)> = [("rota", 4), ("boats/log", 5), ("boats/plan", 6)]
  expected = """
    3\tconsistent\tboats
    4\tmissing\tlog
    5\tconsistent\trota
    8\tunknown\tlog\tthe heading of its folder is lost
    -\tunlisted\tboats/plan
    # Unlisted: 1
    # Entries: 2 consistent, 0 changed, 1 missing, 1 impossible to judge. Other lines: 0 repeated, 0 unread.

    """
  expect_report("--moves --unlisted", text, files, 1, expected)
}

test "a hinted file stays spare, and its entry stays missing" with scenarios {
  text = """
    .:
    total 20
    -rw-r--r-- 1 crew crew    9 Mar 14  2009 a.jpg
    -rw-r--r-- 1 crew crew    5 Mar 14  2009 agm.doc
    -rw-r--r-- 1 crew crew    9 Mar 14  2009 b.jpg
    drwxr-xr-x 2 crew crew 4096 Mar 14  2009 boats
    -rw-r--r-- 1 crew crew    4 Mar 14  2009 rota

    ./boats:
    total 4
    -rw-r--r-- 1 crew crew    6 Mar 14  2009 log

    """
  files: List<(Text, Int)> = [("rota", 4), ("c.jpg", 9), ("minutes.doc", 5), ("kit/log", 12)]
  expected = """
    3\tmissing\ta.jpg
    4\tmissing\tagm.doc\tperhaps "minutes.doc"
    5\tmissing\tb.jpg
    6\tmissing\tboats
    7\tconsistent\trota
    11\tmissing\tboats/log\tits folder is missing; perhaps "kit/log"
    -\tunlisted\tc.jpg
    -\tunlisted\tkit\twith 1 more inside
    -\tunlisted\tminutes.doc
    # Unlisted: 4
    # Entries: 1 consistent, 0 changed, 5 missing, 0 impossible to judge. Other lines: 0 repeated, 0 unread.

    """
  expect_report("--moves --unlisted", text, files, 1, expected)
}

test "a renamed folder's contents are judged in it" with scenarios {
  text = """
    .:
    total 8
    drwxr-xr-x 2 crew crew 4096 Mar 14  2009 photos
    -rw-r--r-- 1 crew crew    4 Mar 14  2009 rota

    ./photos:
    total 20
    drwxr-xr-x 2 crew crew 4096 Mar 14  2009 2009
    -rw-r--r-- 1 crew crew    5 Mar 14  2009 door.jpg
    -rw-r--r-- 1 crew crew    6 Mar 14  2009 keel.jpg
    -rw-r--r-- 1 crew crew    7 Mar 14  2009 mast.jpg
    -rw-r--r-- 1 crew crew    0 Mar 14  2009 note

    ./photos/2009:
    total 8
    -rw-r--r-- 1 crew crew    8 Mar 14  2009 roof.jpg
    -rw-r--r-- 1 crew crew    9 Mar 14  2009 slip.jpg

    """
  files: List<(Text, Int)> = [
    ("rota", 4),
    ("pictures/door.jpg", 5),
    ("pictures/keel.jpg", 16),
    ("pictures/note", 0),
    ("pictures/2009/roof.jpg", 8),
    ("pictures/2009/slip.jpg", 9),
  ]
  expected = """
    3\tchanged\tpictures\tmoved from "photos"
    4\tconsistent\trota
    8\tconsistent\tpictures/2009
    9\tconsistent\tpictures/door.jpg
    10\tchanged\tpictures/keel.jpg\tsize was 6, now 16 bytes
    11\tmissing\tphotos/mast.jpg
    12\tconsistent\tpictures/note
    16\tconsistent\tpictures/2009/roof.jpg
    17\tconsistent\tpictures/2009/slip.jpg
    # Entries: 6 consistent, 2 changed, 1 missing, 0 impossible to judge. Other lines: 0 repeated, 0 unread.

    """
  expect_report("--moves", text, files, 1, expected)
}

test "a shallower folder wins, and what's left is unlisted" with scenarios {
  text = """
    .:
    total 8
    drwxr-xr-x 2 crew crew 4096 Mar 14  2009 photos
    -rw-r--r-- 1 crew crew    4 Mar 14  2009 rota

    ./photos:
    total 12
    -rw-r--r-- 1 crew crew    5 Mar 14  2009 door.jpg
    -rw-r--r-- 1 crew crew    6 Mar 14  2009 keel.jpg
    -rw-r--r-- 1 crew crew    7 Mar 14  2009 mast.jpg

    """
  files: List<(Text, Int)> = [
    ("rota", 4),
    ("mast.jpg", 7),
    ("old/pictures/door.jpg", 5),
    ("old/pictures/keel.jpg", 6),
    ("old/pictures/new.jpg", 11),
    ("copies/2020/photos/door.jpg", 5),
    ("copies/2020/photos/keel.jpg", 6),
  ]
  expected = """
    3\tchanged\told/pictures\tmoved from "photos"
    10\tchanged\tmast.jpg\tmoved from "photos/mast.jpg"
    -\tunlisted\tcopies\twith 4 more inside
    -\tunlisted\told
    -\tunlisted\told/pictures/new.jpg
    # Unlisted: 7
    # Entries: 3 consistent, 2 changed, 0 missing, 0 impossible to judge. Other lines: 0 repeated, 0 unread.

    """
  expect_report("-q --moves --unlisted", text, files, 1, expected)
}

test "the listed name settles a tie between folders, and nothing else does" with scenarios {
  text = """
    .:
    total 12
    drwxr-xr-x 2 crew crew 4096 Mar 14  2009 boats
    drwxr-xr-x 2 crew crew 4096 Mar 14  2009 photos
    -rw-r--r-- 1 crew crew    4 Mar 14  2009 rota

    ./boats:
    total 8
    -rw-r--r-- 1 crew crew    5 Mar 14  2009 log
    -rw-r--r-- 1 crew crew    6 Mar 14  2009 plan

    ./photos:
    total 8
    -rw-r--r-- 1 crew crew    7 Mar 14  2009 door.jpg
    -rw-r--r-- 1 crew crew    8 Mar 14  2009 keel.jpg

    """
  files: List<(Text, Int)> = [
    ("rota", 4),
    ("a/boats/log", 5),
    ("a/boats/plan", 6),
    ("a/craft/log", 5),
    ("a/craft/plan", 6),
    ("pics/door.jpg", 7),
    ("pics/keel.jpg", 8),
    ("snaps/door.jpg", 7),
    ("snaps/keel.jpg", 8),
  ]
  expected = """
    3\tchanged\ta/boats\tmoved from "boats"
    4\tunknown\tphotos\tcould have moved to "pics" or "snaps"
    14\tunknown\tphotos/door.jpg\tits folder couldn't be identified
    15\tunknown\tphotos/keel.jpg\tits folder couldn't be identified
    # Entries: 3 consistent, 1 changed, 0 missing, 3 impossible to judge. Other lines: 0 repeated, 0 unread.

    """
  expect_report("-q --moves", text, files, 1, expected)
}
