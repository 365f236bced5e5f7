// Reads and writes decimal digits eight at a time, as the bytes of one word. The first digit is the
// word's lowest byte, as it is when the word is loaded from text.

// Flipping these bits turns each digit's character into its value, or back.
pub const zeros: u64 = 0x3030_3030_3030_3030

// Isn't 0 if any byte is over 9.
pub inline fn non_digits(values: u64) -> u64 {
  (values | (values +% 0x7676_7676_7676_7676)) & 0x8080_8080_8080_8080
}

// Joins neighboring digits into pairs, then fours, and then all eight.
pub inline fn number_of(values: u64) -> Int {
  pairs = ((values *% (1 + (10 << 8))) >> 8) & 0x00ff_00ff_00ff_00ff
  fours = ((pairs *% (1 + (100 << 16))) >> 16) & 0x0000_ffff_0000_ffff
  Int((fours *% (1 + (10_000 << 32))) >> 32)
}

pub const limit = 100_000_000

// Splits a number into fours, then pairs, and then digits. The multiplications and shifts divide
// each part by 100, and then by 10.
pub inline fn values_of(number: Int) -> u64 {
  require 0 <= number < limit

  fours = u64(number / 10_000) | (u64(number % 10_000) << 32)
  hundreds = ((fours *% 10_486) >> 20) & 0x0000_007f_0000_007f
  pairs = hundreds | ((fours -% hundreds *% 100) <<% 16)
  tens = ((pairs *% 103) >> 10) & 0x000f_000f_000f_000f
  tens | ((pairs -% tens *% 10) <<% 8)
}
