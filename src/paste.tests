test "each kind of line ending is read" {
  expect read(each("a\n\nb", "a\n\nb\n", "a\r\n\r\nb\r\n", "a\r\rb\r")).lines == ["a", "", "b"]
}

test "a byte-order mark chooses the encoding" {
  expect read("\u{feff}é\nb").lines == ["é", "b"]
  expect read([0xff, 0xfe, 0xe9, 0, '\n', 0, 'b', 0]).lines == ["é", "b"]
  expect read([0xfe, 0xff, 0, 0xe9, 0, '\n', 0]).lines == ["é", "\u{fffd}"]
}

test "colors are removed, and other escapes kept" {
  expect read("a \u{1b}[0m\u{1b}[01;34mb\u{1b}[0m\u{1b}[K \u{1b}[2J").lines == ["a b \u{1b}[2J"]
}

test "only a last line with no line break may be cut off" {
  expect read(each("a", "a\nb", "a\r\nb", "a\rb")).may_be_cut_off
  expect not read(each("a\n", "a\r\n", "a\rb\r")).may_be_cut_off
  expect not read([0xff, 0xfe, 'a', 0, '\n', 0]).may_be_cut_off
}

test "half a color code or half a UTF-16 letter at the very end is removed" {
  expect read(each("a\u{1b}", "a\u{1b}[", "a\u{1b}[01;3")).lines == ["a"]
  expect read([0xff, 0xfe, 'a', 0, 'b']).lines == ["a"]
  expect read("a\u{1b}[0\n").lines == ["a\u{1b}[0"]
}
