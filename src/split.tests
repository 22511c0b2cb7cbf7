// Archives whose folders were split or merged when their capitals changed.
import server/scenarios
import ./reorganized { expect_report }

test "the half of a folder that came back in capitals is judged there" with scenarios {
  text = """
    .:
    total 4
    drwxr-xr-x 2 crew crew 4096 Mar 14  2009 Photos

    ./Photos:
    total 20
    drwxr-xr-x 2 crew crew 4096 Mar 14  2009 2009
    -rw-r--r-- 1 crew crew    5 Mar 14  2009 Boat.jpg
    -rw-r--r-- 1 crew crew    6 Mar 14  2009 Door.jpg
    -rw-r--r-- 1 crew crew    7 Mar 14  2009 Keel.jpg
    -rw-r--r-- 1 crew crew    8 Mar 14  2009 Mast.jpg

    ./Photos/2009:
    total 4
    -rw-r--r-- 1 crew crew    3 Mar 14  2009 agm.jpg

    """
  files: List<(Text, Int)> = [
    ("Photos/Boat.jpg", 5),
    ("PHOTOS/DOOR.JPG", 6),
    ("PHOTOS/KEEL.JPG", 16),
    ("PHOTOS/2009/AGM.JPG", 3),
    ("PHOTOS/THUMBS.DB", 2),
  ]
  expected = """
    3\tconsistent\tPhotos
    7\tconsistent\tPHOTOS/2009
    8\tconsistent\tPhotos/Boat.jpg
    9\tconsistent\tPHOTOS/DOOR.JPG\tlisted as "Door.jpg"
    10\tchanged\tPHOTOS/KEEL.JPG\tsize was 7, now 16 bytes; listed as "Keel.jpg"
    11\tmissing\tPhotos/Mast.jpg
    15\tconsistent\tPHOTOS/2009/AGM.JPG\tlisted as "agm.jpg"
    -\tunlisted\tPHOTOS
    -\tunlisted\tPHOTOS/THUMBS.DB
    # Unlisted: 2
    # Entries: 5 consistent, 1 changed, 1 missing, 0 impossible to judge. Other lines: 0 repeated, 0 unread.

    """
  expect_report("--ignore-case --moves --unlisted", text, files, 1, expected)
}

test "a folder that was merged into another is impossible to judge, and its files are found"
    with scenarios {
  text = """
    .:
    total 8
    drwxr-xr-x 2 crew crew 4096 Mar 14  2009 Photos
    drwxr-xr-x 2 crew crew 4096 Mar 14  2009 photos

    ./Photos:
    total 8
    -rw-r--r-- 1 crew crew    5 Mar 14  2009 b.jpg
    -rw-r--r-- 1 crew crew    0 Mar 14  2009 empty
    -rw-r--r-- 1 crew crew    9 Mar 14  2009 index

    ./photos:
    total 20
    -rw-r--r-- 1 crew crew    2 Mar 14  2009 c.jpg
    -rw-r--r-- 1 crew crew    3 Mar 14  2009 d.jpg
    -rw-r--r-- 1 crew crew    4 Mar 14  2009 e.jpg
    -rw-r--r-- 1 crew crew    6 Mar 14  2009 f.jpg
    -rw-r--r-- 1 crew crew    7 Mar 14  2009 index

    """
  files: List<(Text, Int)> = [
    ("PHOTOS/b.jpg", 5),
    ("PHOTOS/empty", 0),
    ("PHOTOS/c.jpg", 2),
    ("PHOTOS/d.jpg", 3),
    ("PHOTOS/e.jpg", 4),
    ("PHOTOS/f.jpg", 6),
    ("PHOTOS/index", 7),
  ]
  expected = """
    3\tunknown\tPhotos\tmerged into "PHOTOS"
    4\tconsistent\tPHOTOS\tlisted as "photos"
    8\tconsistent\tPHOTOS/b.jpg
    9\tconsistent\tPHOTOS/empty
    10\tmissing\tPhotos/index
    14\tconsistent\tPHOTOS/c.jpg
    15\tconsistent\tPHOTOS/d.jpg
    16\tconsistent\tPHOTOS/e.jpg
    17\tconsistent\tPHOTOS/f.jpg
    18\tconsistent\tPHOTOS/index
    # Entries: 8 consistent, 0 changed, 1 missing, 1 impossible to judge. Other lines: 0 repeated, 0 unread.

    """
  expect_report("--ignore-case", text, files, 1, expected)
}
