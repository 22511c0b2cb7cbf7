import ./rows

const row = "-rw-r--r-- 1 ann 5 Mar 14  2009 a:"

fn shapes(lines: List<Text>) -> List<Shape> { classify(lines, rows.read(lines)) }

fn letters(lines: List<Text>) -> Text {
  shapes(lines)
    .map(shape => match shape {
      :blank => "_"
      :total => "t"
      :row => "r"
      :nameless => "n"
      :heading(_) => "H"
      :possible(_) => "h"
      :broken(_) => "b"
      :stray => "s"
      :other => "?"
    })
    .join("")
}

test "a heading is sure when a folder's contents follow it" {
  size = each("4", "4.0K")
  (first, last, ending) = each(
    ("total", "insgesamt", "H_t"),
    ("Итого", "Итого", "H_t"),
    ("total", "Итого", "h_?"),  // Only a remark has a capital where other totals have none.
  )
  expect letters(["$ ls -lR", ".:", "{first} {size}", row, " ", "./a:", "", "{last} 0"])
    == "?Htr_{ending}"
  expect letters(["a:", row, "a/b:", row, "a/c:"]) == "HrHrh"
}

test "remarks and broken headings are only possible ones" {
  expect letters(["Here it is:", "total 4", row, "./a:", "total 0"]) == "htrHt"
  expect letters(["a:", "total 4", row, "Page 2:", row]) == "Htrsr"
  expect letters(["a:", "total 4", "a/new", "line:", "total 0"]) == "Ht?ht"
  expect letters(["a:", "total 4", "", "a/new", "line:", "total 0"]) == "Ht_bst"
}

test "a heading needs no blank line before it until some row has been read whole" {
  wrapped: List<Text> = ["-rw-r--r-- 1 ann 5 Mar 14  2009", "log", "kit:", "total 4", row]
  expect letters(wrapped) == "n?Htr"
  expect letters([row] + wrapped) == "rn?htr"
}
