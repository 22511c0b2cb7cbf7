import ./samples { Piece, spell }

fn catalog_of(names: [Text], case: Case = :matters) -> Catalog<Bool> {
  var catalog = Catalog<Bool>.new(case)
  for node, name in names { catalog.add([true], node, name) }
  catalog
}

test "a name is only found on its own shelf, and if it's wanted" {
  catalog = catalog_of(["café", "log", "cafè", "log"])
  expect catalog.find(true, ["caf??", "rota"], _ => true) == [0, 2]
  expect catalog.find(true, ["log"], node => node > 1) == [3]
  expect catalog.find_among(true, ["log"], _ => (0, 1), _ => true) == [1]
  expect catalog.find(true, ["caf??", "log"], _ => true, enough: 3) == [0, 1, 2]
  expect catalog.find(false, ["log"], _ => true) == []
}

test "it finds just the names that a listed one may stand for" (
  listed: [Piece?; 3],
  present: List<[Piece?; 3]>,
  case: Case,
) {
  names = present.map(pieces => spell(pieces, piece => piece.text))
  var expected = List<Size>()
  for node, name in names {
    if spelling.may_stand_for(spell(listed, piece => piece.text), name, case) {
      expected.push(node)
    }
  }

  expect catalog_of(names, case).find(true, [spell(listed, piece => piece.text)], _ => true)
    == expected
}

test "in either case, it finds what each piece may stand for, and what replacements do" {
  names = Piece.all.map(piece => "a{piece.text}?") + Piece.all.map(piece => "A{piece.text}")
  catalog = catalog_of(names, :ignored)
  for listed in names + ["a??", "a???", "A????"] {
    expect catalog.find(true, [listed], _ => true).map(node => names[node])
      == names.filter(name => spelling.may_stand_for(listed, name, :ignored))
  }
}
