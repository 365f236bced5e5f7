// Puts text and numbers in a buffer that has room to spare. They're stored as whole words and
// blocks whatever their size, and what's left over is for the next to overwrite. Each function
// returns where that goes.
import ./assets { Cents }
import ./digits

// It overruns by up to `usual_size` bytes.
pub inline fn put_text<usual_size>(
  edit out: [u8],
  at: Size,
  text: [u8],
  start: Size,
  end: Size,
) -> Size {
  if end - start <= usual_size and start + usual_size <= text.size {
    out[at..at + usual_size].copy_from(text[start..start + usual_size])
    return at + end - start
  }

  put(edit out, at, text[start..end])
}

pub fn put(edit out: [u8], at: Size, bytes: [u8]) -> Size {
  out[at..at + bytes.size].copy_from(bytes)
  at + bytes.size
}

// A comma follows the amount.
pub inline fn put_amount(edit out: [u8], at: Size, cents: Cents) -> Size {
  if cents >= digits.limit { return at + put_large_amount(edit out[at..], cents) }
  values = digits.values_of(cents)
  zero_bits = (values | (1 << 40)).trailing_zeros() & 56
  point = at + 6 - (zero_bits >> 3)
  out.store_le64(at, (values ^ digits.zeros) >> zero_bits)
  out.store_le32(point, u32((values >> 48) << 8) ^ no_cents)
  point + 4
}

const no_cents = ".00,".bytes.load_le32(0)

// Returns its size.
fn put_large_amount(edit out: [u8], cents: Cents) -> Size {
  require cents >= digits.limit

  point = put_number(edit out, 0, cents / 100)
  out.store_le32(point, u32((digits.values_of(cents % 100) >> 48) << 8) ^ no_cents)
  point + 4
}

pub inline fn put_number(edit out: [u8], at: Size, number: Int) -> Size {
  require number >= 0

  if number >= digits.limit { return put(edit out, at, "{number}") }
  values = digits.values_of(number)
  zero_bits = (values | (1 << 56)).trailing_zeros() & 56
  out.store_le64(at, (values ^ digits.zeros) >> zero_bits)
  at + 8 - (zero_bits >> 3)
}

// A text of up to 32 bytes that's known in advance.
pub type Label { bytes: [u8; 32], size: Size }

pub fn Label.new(text: Str) -> Label {
  var bytes = [u8(0); 32]
  bytes[..text.size].copy_from(text)
  Label { bytes, size: text.size }
}

pub inline fn put_label(edit out: [u8], at: Size, label: Label) -> Size {
  out[at..at + 32].copy_from(label.bytes)
  at + label.size
}
