fn is_close(count: Int) -> Bool {
  (in_bits(of_one_in(count)) - F64(count).log2()).abs() < in_bits(1)
}

test "a power of two costs whole bits" {
  for bits in 0..=40 { expect of_one_in(1 << bits) == bits * per_bit }
}

test "the cost of a small count is right to within a unit" {
  for count in 1..5000 { expect is_close(count) }
}

type Count = Int where 1 <= it < 1 << 40

test "so is that of a large one" (count: Count) {
  expect is_close(count)
  expect of_one_in(count) <= of_one_in(count + 1)
}
