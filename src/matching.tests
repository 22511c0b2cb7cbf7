test "an entry moves over for one that has no other choice" {
  expect share([[1, 2], [2, 3], [1]]) == [:file(2), :file(3), :file(1)]
}

test "entries that outnumber their files are all contested, and the others aren't" {
  expect share([[1], [1], [1, 2]]) == [:contested, :contested, :file(2)]
}

type File = Int where 0 <= it <= 4
type Options = List<List<File>> where it.size <= 6

// Returns how many entries can have a file, by trying every way.
fn most_matched(options: [List<Size>], used: List<Size>) -> Int {
  first = options.first() else return 0
  var most = most_matched(options[1..], used)
  for file in Set.of(first) {
    if not used.has(file) {
      most = max(most, 1 + most_matched(options[1..], used + [file]))
    }
  }

  most
}

test "an entry gets a file exactly when every best sharing gives it one" (drawn: Options) {
  options: List<List<Size>> = drawn.map(files => files.map(file => Size(file)))
  shares = share(options)
  for entry, given in shares {
    var others = copy options
    _ = others.remove(entry)
    expect (given is :file(_)) == (most_matched(others, []) < most_matched(options, []))
    if given is :file(file) {
      expect options[entry].has(file) and shares.count(other => other == given) == 1
    }
  }
}
