// Reads and writes numbers with two decimal places, as whole hundredths. Decimal(2) would need each
// cell as a Str, and can't hold a total.

// A sum of amounts. It would take more assets than a disk can hold to overflow it.
pub type Total = i128

inline fn digit(byte: u8) -> Int? {
  if byte.is_digit() { Int(byte - '0') } else { none }
}

// Reads 12, 12.5 or 12.50. There's no sign, and nothing is rounded.
pub inline fn parse(text: [u8]) -> Int? {
  claim if result is some(hundredths) { hundredths >= 0 }

  size = text.size
  (whole, fraction) = if size > 3 and text[size - 3] == '.' {
    (text[..size - 3], 10 * (try digit(text[size - 2])) + (try digit(text[size - 1])))
  } else if size > 2 and text[size - 2] == '.' {
    (text[..size - 2], 10 * try digit(text[size - 1]))
  } else {
    (text, 0)
  }

  units = try whole.parse_digits_max(10, Int.max_value() / 100)
  (units * 100).checked_add(fraction)
}

pub fn text(total: Total) -> Text {
  require total >= 0

  "{total / 100}.{Int(total % 100).zero_pad(2)}"
}
