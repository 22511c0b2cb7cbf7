test "each break may or may not have been at a space" {
  expect joins("a", ["b", "c"]) == ["a\nb\nc", "a b c", "abc", "a bc", "ab c"]
}

test "a line in very many pieces is only joined in the same way at every break" {
  expect joins("a", List.filled(max_mixed_breaks, "b")).size == 65
  expect joins("a", List.filled(max_mixed_breaks + 1, "b")).size == 3
}
