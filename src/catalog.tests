fn catalog_of(names: [Text]) -> Catalog<Bool> {
  var catalog = Catalog<Bool>.new()
  for node, name in names { catalog.add([true], node, name) }
  catalog
}

test "a name is only found on its own shelf, and if it's picked" {
  catalog = catalog_of(["café", "log", "cafè", "log"])
  expect catalog.find(true, ["caf??", "rota"], nodes => copy nodes) == [0, 2]
  expect catalog.find(true, ["log"], nodes => copy nodes[1..]) == [3]
  expect catalog.find(false, ["log"], nodes => copy nodes) == []
}

table Piece | text: Str {
  letter    | "e"
  space     | " "
  accent    | "é"
  separate  | "e\u{301}"
  garbled   | "Ã©"
  question  | "?"
  unknown   | "\u{fffd}"
}

fn spell(pieces: [Piece?]) -> Text { pieces.filter_map(piece => piece?.text).join("") }

test "it finds just the names that a listed one may stand for" (
  listed: [Piece?; 3],
  present: List<[Piece?; 3]>,
) {
  names = present.map(pieces => spell(pieces))
  var expected = List<Size>()
  for node, name in names {
    if spelling.may_stand_for(spell(listed), name) { expected.push(node) }
  }

  expect catalog_of(names).find(true, [spell(listed)], nodes => copy nodes) == expected
}
