const ignored = Case.ignored

test "letters of any alphabet are the same in either case" {
  (a, b) = each(
    ("Door.jpg", "DOOR.JPG"),
    ("école", "ÉCOLE"),
    ("Лодка", "лОДКА"),
    ("σος", "ΣΟΣ"),
    ("straße", "STRAẞE"),
    ("kapı dizi", "KAPI DIZI"),
    ("İzmir", "izmİr"),
    ("ǆ", "ǅ"),
    ("𐐨", "𐐀"),
  )
  expect ignored.are_same(a, b) and ignored.are_same(b, a)
  expect ignored.key(a) == ignored.key(b)
  expect not Case.matters.are_same(a, b)
}

test "an accent or a dot makes another letter, and one letter is never two" {
  (a, b) = each(
    ("e", "É"),
    ("ß", "SS"),
    ("ﬁ", "FI"),
    ("α\u{345}", "ΑΙ"),
    ("ı", "i"),
    ("İ", "I"),
    ("İ", "ı"),
    ("[", "\{"),
    ("a", ""),
  )
  expect not ignored.are_same(a, b) and not ignored.are_same(b, a)
}

test "every letter is the same as its capital, and as its small form" {
  for code in 0..0x20000 {
    letter = Char.of(u32(code)) else continue
    if letter == '\u{345}' { continue }  // It's an accent, though its capital is a letter.
    for other in [unicode.upper_char(letter), unicode.lower_char(letter), ignored.other(letter)] {
      expect ignored.equates(letter, other) and ignored.equates(other, letter)
      expect ignored.equals_of(letter).has(other)
    }

    // Only letters with no ASCII key have a case outside ASCII.
    if code > 127 and Int(fold(letter)) <= 127 { expect ignored.ascii_key(fold(letter)) is none }
  }
}
