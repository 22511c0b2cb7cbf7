import system

test "a name can't split a line or control a terminal" {
  expect escape("é\t\n\u{1b}[0m\\") == `é\011\012\033[0m\\`
  expect escape(system.decode_file_name([0xff])) == `\377`
}

test "an escaped name has no control characters" (raw: List<u8>) {
  expect not escape(system.decode_file_name(raw)).has_controls()
}
