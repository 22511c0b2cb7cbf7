import ./builder
import ./names { Reading }
import ./samples { Piece, a_file, a_folder, archive, file, spell, tree_of }
import ./tree

fn find(name: Str, manner: Manner) -> List<Text> {
  paths: List<Text> = ["ab", "a b", "a  b", "a?b", "aéb", "'ab'", "d", "d/aèb"]
  present = tree_of(paths.map(path => (path, if path == "d" { a_folder() } else { a_file() })))
  entry = builder.read([file(name)]).entries[0]
  Index.new(present)
    .find(tree.top, entry, manner, Units {}, _ => true)
    .map(node => present.path(node))
}

test "an exact search tries each reading, unless it has a replacement" {
  expect find("a b", :exactly) == ["a b"]
  expect find("'ab'", :exactly) == ["ab", "'ab'"]
  expect find("a?b", :exactly).is_empty()
}

test "a loose search finds other spellings in the same folder" {
  expect find("a?b", :loosely) == ["a?b", "aéb"]
  expect find("a b", :loosely) == ["a b", "a  b"]
  expect find(" ab", :loosely) == ["ab"]
}

test "a loose search finds just the names that a listed one may stand for" (
  present: List<[Piece?; 3]>,
  case: Case,
) {
  spelled = Set.of(present.first_items(12).map(pieces => spell(pieces, piece => piece.text))).keys()
  index = Index.new(archive(spelled), case)
  for name in spelled + spelled.map(name => name.upper_ascii()) + ["?", "??", "???"] {
    entry = Entry { line: 1, place: :top, row: none, readings: [Reading { name }] }
    expect index.find(tree.top, entry, :loosely, Units {}, _ => true).map(node => spelled[node - 1])
      == spelled.filter(other => spelling.may_stand_for(name, other, case))
  }
}
