// Reads and writes decimal digits eight at a time, as the bytes of one word. The first digit is the
// word's lowest byte, as it is when the word is loaded from text.

// Flipping these bits turns each digit's character into its value, or back.
pub const zeros: u64 = 0x3030_3030_3030_3030

pub spec fn byte_at(word: u64, place: Int) -> Int {
  require 0 <= place < 8

  Int(byte_of(word, place))
}

pub spec fn are_digits(values: u64) -> Bool {
  every place in 0..8 { byte_at(values, place) <= 9 }
}

// The number that eight digits spell.
pub spec fn spelled(values: u64) -> Int {
  10_000_000 * byte_at(values, 0)
    + 1_000_000 * byte_at(values, 1)
    + 100_000 * byte_at(values, 2)
    + 10_000 * byte_at(values, 3)
    + 1000 * byte_at(values, 4)
    + 100 * byte_at(values, 5)
    + 10 * byte_at(values, 6)
    + byte_at(values, 7)
}

// The number that the first few of them spell.
pub spec fn leading(values: u64, count: Int) -> Int {
  require 0 <= count <= 8
  claim result >= 0

  if count == 0 { 0 } else { 10 * leading(values, count - 1) + byte_at(values, count - 1) }
}

pub proof fn leading_is_spelled(values: u64) { claim leading(values, 8) == spelled(values) }

// Whether `skipped` is how many of the first `count` digits are zeros that aren't written.
pub spec fn skips_zeros(values: u64, skipped: Int, count: Int) -> Bool {
  0 <= skipped < count <= 8
    and (every place in 0..skipped { byte_at(values, place) == 0 })
    and (skipped == count - 1 or byte_at(values, skipped) != 0)
}

proof fn zeros_spell_zero(values: u64, count: Int) {
  require 0 <= count <= 8, every place in 0..count { byte_at(values, place) == 0 }
  claim leading(values, count) == 0
}

pub proof fn digits_are_decimal(values: u64, skipped: Int, count: Int) {
  require are_digits(values), skips_zeros(values, skipped, count)

  spec text = decimal(leading(values, count))
  claim text.size == count - skipped
  claim every k in 0..text.size { text[k] == '0' + byte_at(values, skipped + k) }
  claim if byte_at(values, skipped) != 0 { leading(values, count) > 0 }

  if count == skipped + 1 {
    zeros_spell_zero(values, skipped)
  } else {
    digits_are_decimal(values, skipped, count - 1)
    prove leading(values, count) / 10 == leading(values, count - 1)
  }
}

// Isn't 0 if any byte is over 9.
pub inline fn non_digits(values: u64) -> u64 {
  claim (result == 0) == are_digits(values)

  (values | (values +% 0x7676_7676_7676_7676)) & 0x8080_8080_8080_8080
}

// Joins neighboring digits into pairs, then fours, and then all eight.
pub inline fn number_of(values: u64) -> Int {
  claim if are_digits(values) { result == spelled(values) }

  pairs = ((values *% (1 + (10 << 8))) >> 8) & 0x00ff_00ff_00ff_00ff
  fours = ((pairs *% (1 + (100 << 16))) >> 16) & 0x0000_ffff_0000_ffff
  Int((fours *% (1 + (10_000 << 32))) >> 32)
}

pub const limit = 100_000_000

// Splits a number into fours, then pairs, and then digits.
pub inline fn values_of(number: Int) -> u64 {
  require 0 <= number < limit
  claim are_digits(result) and spelled(result) == number

  split_pairs(split_fours(number / 10_000, number % 10_000))
}

type Four = Int where 0 <= it < 10_000

spec fn pair_at(pairs: u64, place: Int) -> Int {
  require 0 <= place < 4

  Int((pairs >> (16 * place)) & 0xffff)
}

// The multiplication and the shift divide each half by 100.
inline fn split_fours(first: Four, second: Four) -> u64 {
  claim pair_at(result, 0) == first / 100 and pair_at(result, 1) == first % 100
  claim pair_at(result, 2) == second / 100 and pair_at(result, 3) == second % 100

  fours = u64(first) | (u64(second) << 32)
  scaled = fours *% 10_486
  hundreds = (scaled >> 20) & 0x0000_007f_0000_007f
  prove hundreds == (scaled >> 20) % 128 + (((scaled >> 52) % 128) << 32) by bits
  prove (scaled >> 20) % 128 == first / 100
  prove (scaled >> 52) % 128 == second / 100
  rests = fours -% hundreds *% 100
  prove rests & 0xffff_ffff == first % 100 and rests >> 32 == second % 100
  hundreds | (rests <<% 16)
}

// These divide each quarter by 10.
inline fn split_pairs(pairs: u64) -> u64 {
  proved require every place in 0..4 { pair_at(pairs, place) < 100 }
  claim are_digits(result)
  claim every place in 0..4 {
    10 * byte_at(result, 2 * place) + byte_at(result, 2 * place + 1) == pair_at(pairs, place)
  }

  tens = ((pairs *% 103) >> 10) & 0x000f_000f_000f_000f
  tens | ((pairs -% tens *% 10) <<% 8)
}
