test "each kind of line ending is read" {
  expect lines(each("a\n\nb", "a\n\nb\n", "a\r\n\r\nb\r\n", "a\r\rb\r")) == ["a", "", "b"]
}

test "a byte-order mark chooses the encoding" {
  expect lines("\u{feff}é\nb") == ["é", "b"]
  expect lines([0xff, 0xfe, 0xe9, 0, '\n', 0, 'b', 0]) == ["é", "b"]
  expect lines([0xfe, 0xff, 0, 0xe9, 0, '\n', 0]) == ["é", "\u{fffd}"]
}

test "colors are removed, and other escapes kept" {
  expect lines("a \u{1b}[0m\u{1b}[01;34mb\u{1b}[0m\u{1b}[K \u{1b}[2J") == ["a b \u{1b}[2J"]
}
