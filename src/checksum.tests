fn sum_at(offset: Size, width: Int, first: Size, last: Size) -> Checksum {
  Checksum { name: "Sum", field: Field { first_bit: 8 * offset, width }, first, last }
}

test "the sum covers both ends of its range, and nothing beyond them" {
  expect sum_at(0, 8, 2, 4).right_value([1, 2, 4, 8, 16, 32]) == 28
  expect sum_at(0, 8, 5, 5).right_value([1, 2, 4, 8, 16, 32]) == 32
}

test "the sum leaves out its own bytes, even if only one of them is in the range" {
  block: List<u8> = [1, 2, 4, 8, 16, 32]
  expect sum_at(2, 8, 0, 5).right_value(block) == 59
  expect sum_at(2, 16, 0, 5).right_value(block) == 51
  expect sum_at(2, 16, 0, 2).right_value(block) == 3
  expect sum_at(2, 16, 3, 5).right_value(block) == 48
  expect sum_at(2, 16, 2, 3).right_value(block) == 0
}

test "the sum wraps at its own width" {
  block = List.filled(260, u8(255))
  expect sum_at(0, 8, 2, 3).right_value(block) == 254
  expect sum_at(0, 16, 2, 3).right_value(block) == 510
  expect sum_at(0, 16, 2, 258).right_value(block) == 65535
  expect sum_at(0, 16, 2, 259).right_value(block) == 254
}
