test "problems say what was wrong" {
  expect "{Problem.negative_size(-2)}" == "a vector can't have a size of -2"
  expect "{Problem.out_of_range(5, 3)}" == "position 5 is outside a vector of size 3"
  expect "{Problem.repeated_position(4)}" == "position 4 is given more than once"
  expect "{Problem.bad_range(2, 1, 3)}" == "2..1 isn't a range in a vector of size 3"
  expect "{Problem.too_long}" == "the joined vector's size doesn't fit in an Int"
  expect "{Problem.different_sizes(2, 3)}" == "vectors of sizes 2 and 3 can't be combined"
  expect "{Problem.bad_paste(4, 3, 6)}"
    == "a vector of size 3 doesn't fit at position 4 in one of size 6"
  expect "{Problem.total_overflow}" == "the vector's total doesn't fit in an Int"
}
