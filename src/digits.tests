type Number = Int where 0 <= it < limit

fn expect_round_trip(number: Number) {
  expect (values_of(number) ^ zeros).le_bytes().utf8_lossy() == number.zero_pad(8)
  expect non_digits(values_of(number)) == 0 and number_of(values_of(number)) == number
}

test "a number's digits are its text, and give it back" (number: Number) {
  expect_round_trip(number)
}

test "every four digits are their text and give their number back, in either half" {
  for four in 0..10_000 { expect_round_trip(four * 10_000 + 9999 - four) }
}

test "a byte that isn't a digit is noticed, in any place" {
  for place in 0..8 {
    for byte in 0..256 {
      expect (non_digits(u64(byte) << (8 * place)) == 0) == (byte <= 9)
    }
  }
}
