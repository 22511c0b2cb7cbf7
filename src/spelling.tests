import system

fn latin_cafe() -> Text { system.decode_file_name(concat(["caf", [u8(0xe9)]])) }

test "a replacement stands for a character or for each of its bytes" {
  expect may_stand_for(each("caf?", "caf??", "caf\u{fffd}", "caf\u{fffd}\u{fffd}"), "café")
  expect may_stand_for(each("???.doc", "??????.doc", "д??.doc"), "дом.doc")
  expect may_stand_for("a?b", each("a\nb", "a\tb", "a?b"))
  expect may_stand_for("caf?", latin_cafe())
}

test "a replacement doesn't stand for a plain character, for none, or for too many" {
  expect not may_stand_for("a?b", each("axb", "a b", "ab", "aééb"))
  expect not may_stand_for("caf????", each("café", latin_cafe()))
  expect not may_stand_for("café", "caf?")
}

test "encodings and accents may differ" {
  spellings: List<Text> = ["café", "cafe\u{301}", "cafÃ©", latin_cafe()]
  expect may_stand_for(spellings[each(0..4)], spellings[each(0..4)])
  expect may_stand_for("itâ€™s", "it’s") and may_stand_for("cafe??", "café")
  expect not may_stand_for("café", each("cafe", "cafè", "Café"))
}

test "spaces may have been trimmed, joined or swapped" {
  expect may_stand_for(each("a b", "a\u{a0}b ", "a    b"), each(" a b ", "a  b", "a\tb", "a b\r"))
  expect not may_stand_for("a b", "ab")
}

test "any name is found from what ls -q prints in the C locale" (raw: List<u8>) {
  name = system.decode_file_name(raw)
  printed = raw.map(byte => if byte is ' '..='~' { byte } else { '?' }).utf8_lossy()
  expect may_stand_for(printed, name) and skeleton(printed) == skeleton(name)
}

test "a name that holds a color code is found without it" {
  expect may_stand_for("ab", "a\u{1b}[0mb")
}

test "another case combines with every other respelling" {
  listed = each("caf??", "Caf?", "café", "cafe\u{301}", "cafÃ©", latin_cafe(), " café ")
  latin_capitals = system.decode_file_name(concat(["CAF", [u8(0xc9)]]))
  present: Text = each("CAFÉ", "CAFE\u{301}", "CAFÃ‰", "CAFé", latin_capitals)
  expect may_stand_for(listed, present, :ignored) and not may_stand_for(listed, present)
  expect not may_stand_for(listed, each("CAFE", "CAFÉS"), :ignored)
}

test "replacements may count a letter's bytes in either case, but never stand for a plain one" {
  expect may_stand_for(each("?", "??", "???"), each("Ⱥ", "ⱥ", "ẞ"), :ignored)
  expect may_stand_for(each("?", "???", "k"), "\u{212a}", :ignored)
  expect not may_stand_for(each("?", "??", "???"), each("I", "k", "S"), :ignored)
  expect not may_stand_for("???", each("д", "å"), :ignored)
}

test "ignoring case loses no spelling" (raw: List<u8>, name: Text) {
  present = system.decode_file_name(raw) + name
  printed = system.raw_name_bytes(present)
    .map(byte => if byte is ' '..='~' { byte } else { '?' })
    .utf8_lossy()
  for listed in [printed, printed.upper_ascii(), unicode.lower_simple(present)] {
    expect may_stand_for(listed, present, :ignored)
    expect skeleton(listed, :ignored) == skeleton(present, :ignored)
  }
}
