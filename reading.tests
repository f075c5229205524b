test "a stored none isn't mistaken for a position outside the vector" {
  cells = Vector<Int?>.new(3, some(7), [(1, none)])
  expect cells.get(1) is some(none) and cells.get(3) is none
  expect cells.gather([1, 0, 1]).rebase() == Vector<Int?>.new(3, none, [(1, some(7))])
}
