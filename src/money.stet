// Reads and writes numbers with two decimal places, as whole hundredths. Decimal(2) would need each
// cell as a Str, and can't hold a total.

// A sum of amounts. It would take more assets than a disk can hold to overflow it.
pub type Total = i128

pub spec fn is_number(text: [u8]) -> Bool {
  text.size > 0 and every byte in text { '0' <= byte <= '9' }
}

// Whether the text is digits, a point, and then this many more.
pub spec fn has_decimals(text: [u8], count: Int) -> Bool {
  point = text.size - count - 1
  0 <= point < text.size
    and text[point] == '.'
    and is_number(text[..point])
    and is_number(text[point + 1..])
}

// The hundredths that a text stands for, however large.
pub spec fn meaning(text: [u8]) -> Int? {
  size = text.size
  if is_number(text) {
    100 * value_of_digits(text, 10)
  } else if has_decimals(text, 1) {
    100 * value_of_digits(text[..size - 2], 10) + 10 * (Int(text[size - 1]) - '0')
  } else if has_decimals(text, 2) {
    100 * value_of_digits(text[..size - 3], 10)
      + 10 * (Int(text[size - 2]) - '0')
      + (Int(text[size - 1]) - '0')
  } else {
    none
  }
}

// How every amount has to be written.
pub spec fn written(hundredths: Int) -> [u8] {
  require hundredths >= 0

  decimal(hundredths / 100) + ['.', u8('0' + hundredths / 10 % 10), u8('0' + hundredths % 10)]
}

// Each month's register is the next one's input, so no amount may change on the way.
pub proof fn reads_back(hundredths: Int) {
  require hundredths >= 0
  claim meaning(written(hundredths)) == hundredths

  decimal_back(hundredths / 100)
}

inline fn digit(byte: u8) -> Int? {
  if byte.is_digit() { Int(byte - '0') } else { none }
}

// Reads 12, 12.5 or 12.50. There's no sign, and nothing is rounded.
pub inline fn parse(text: [u8]) -> Int? {
  claim if result is some(hundredths) { hundredths >= 0 }
  claim if result is some(hundredths) { meaning(text) == hundredths }
  claim if meaning(text) is some(hundredths) and hundredths <= Int.max_value() {
    result is not none
  }

  size = text.size
  (whole, fraction) = if size > 3 and text[size - 3] == '.' {
    (text[..size - 3], 10 * (try digit(text[size - 2])) + (try digit(text[size - 1])))
  } else if size > 2 and text[size - 2] == '.' {
    (text[..size - 2], 10 * try digit(text[size - 1]))
  } else {
    (text, 0)
  }

  units = try whole.parse_digits_max(10, Int.max_value() / 100)
  (units * 100).checked_add(fraction)
}

pub fn text(total: Total) -> Text {
  require total >= 0
  claim result == written(total)

  "{total / 100}.{Int(total % 100).zero_pad(2)}"
}
