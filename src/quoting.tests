import system

fn decode(text: Str) -> Text? { unquote(text) else unescape(text) }

test "each style of quoting is undone" {
  expect decode(each(`caf\303\251\ noir`, `"caf\303\251 noir"`, `'caf'$'\303\251'' noir'`))
    == "café noir"
  expect decode(each(`"it's"`, `'it'\''s'`)) == "it's"
  expect decode(each(`a\nb\\`, `'a'$'\n''b\'`)) == "a\nb\\"
  expect decode(`bad\377`) == system.decode_file_name(concat(["bad", [u8(255)]]))
}

test "a name that only looks quoted isn't decoded" {
  expect decode(each("plain", "'open", "'a' b", "''", `back\slash`, `end\`, `\777`)) is none
}

test "any bytes come back from their octal escapes" (first: u8, rest: List<u8>) {
  raw = concat([[first], rest])
  expect decode(raw.map(byte => "\\{Int(byte).to_radix(8, 3)}").join(""))
    == system.decode_file_name(raw)
}
