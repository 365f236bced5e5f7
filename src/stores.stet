// Puts text and numbers in a buffer that has room to spare. They're stored as whole words and
// blocks whatever their size, and what's left over is for the next to overwrite. Each function
// returns where that goes.
import ./assets { Cents }
import ./digits
import ./money

// Whether `bytes` went from `at` to `end`, and all that was before them is still there.
pub spec fn is_put(bytes: [u8], before: [u8], at: Int, after: [u8], end: Int) -> Bool {
  0 <= at
    and end == at + bytes.size
    and end <= after.size
    and after.size == before.size
    and after[..end] == before[..at] + bytes
}

// It overruns by up to `usual_size` bytes.
pub inline fn put_text<usual_size>(
  edit out: [u8],
  at: Size,
  text: [u8],
  start: Size,
  end: Size,
) -> Size {
  claim start <= end <= text.size and is_put(text[start..end], old out, at, out, result)

  if 0 <= end - start <= usual_size and start + usual_size <= text.size {
    out[at..at + usual_size].copy_from(text[start..start + usual_size])
    return at + end - start
  }

  put(edit out, at, text[start..end])
}

pub fn put(edit out: [u8], at: Size, bytes: [u8]) -> Size {
  claim is_put(bytes, old out, at, out, result)

  out[at..at + bytes.size].copy_from(bytes)
  at + bytes.size
}

// A comma follows the amount.
pub inline fn put_amount(edit out: [u8], at: Size, cents: Cents) -> Size {
  claim is_put(money.written(cents) + ",", old out, at, out, result)

  if cents >= digits.limit { return at + put_large_amount(edit out[at..], cents) }
  values = digits.values_of(cents)
  proof digits.leading_is_spelled(values)
  point = put_digits<6>(edit out, at, values)
  put_cents(edit out, point, values)
}

// Puts the first `count` digits, without the zeros before them. It overruns by up to seven bytes.
inline fn put_digits<count>(edit out: [u8], at: Size, values: u64) -> Size {
  proved require digits.are_digits(values)
  claim is_put(decimal(digits.leading(values, count)), old out, at, out, result)

  zero_bits = (values | (1 << (8 * (count - 1)))).trailing_zeros() & 56
  skipped = zero_bits >> 3
  prove zero_bits == 8 * skipped
  proof digits.digits_are_decimal(values, skipped, count)
  characters = (values ^ digits.zeros) >> zero_bits
  prove every k in 0..8 {
    if skipped + k < 8 {
      byte_of(characters, k) == '0' + digits.byte_at(values, skipped + k)
    }
  } by {
    shifted_characters(values, skipped)
  }

  out.store_le64(at, characters)
  prove every k in 0..8 { out[at + k] == byte_of(characters, k) }
  at + count - skipped
}

proof fn shifted_characters(values: u64, skipped: Int) {
  require digits.are_digits(values), 0 <= skipped < 8
  claim every k in 0..8 {
    if skipped + k < 8 {
      byte_of((values ^ digits.zeros) >> (8 * skipped), k)
        == '0' + digits.byte_at(values, skipped + k)
    }
  }
}

// Puts a point, the last two digits and a comma.
inline fn put_cents(edit out: [u8], at: Size, values: u64) -> Size {
  proved require digits.are_digits(values)
  spec cents = digits.spelled(values)
  claim is_put(
    ['.', u8('0' + cents / 10 % 10), u8('0' + cents % 10), ','],
    old out,
    at,
    out,
    result,
  )

  prove cents % 10 == digits.byte_at(values, 7) and cents / 10 % 10 == digits.byte_at(values, 6)
  characters = u32((values >> 48) << 8) ^ no_cents
  out.store_le32(at, characters)
  at + 4
}

const no_cents = ".00,".bytes.load_le32(0)

// Returns its size.
fn put_large_amount(edit out: [u8], cents: Cents) -> Size {
  require cents >= digits.limit
  claim is_put(money.written(cents) + ",", old out, 0, out, result)

  point = put_number(edit out, 0, cents / 100)
  put_cents(edit out, point, digits.values_of(cents % 100))
}

pub inline fn put_number(edit out: [u8], at: Size, number: Int) -> Size {
  require number >= 0
  claim is_put(decimal(number), old out, at, out, result)

  if number >= digits.limit { return put(edit out, at, "{number}") }
  values = digits.values_of(number)
  put_digits<8>(edit out, at, values)
}

// A text of up to 32 bytes that's known in advance.
pub type Label { bytes: [u8; 32], size: Size }
  claim @size <= 32

pub spec fn Label.text(self) -> [u8] { @bytes[..@size] }

pub fn Label.new(text: Str) -> Label {
  claim result.text() == text

  var bytes = [u8(0); 32]
  bytes[..text.size].copy_from(text)
  Label { bytes, size: text.size }
}

pub inline fn put_label(edit out: [u8], at: Size, label: Label) -> Size {
  claim is_put(label.text(), old out, at, out, result)

  out[at..at + 32].copy_from(label.bytes)
  at + label.size
}
