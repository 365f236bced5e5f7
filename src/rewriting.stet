// Writes the register's rows for the new month. It stores whole words and blocks, whatever a cell's
// size, and lets the next one overwrite what's left over.
import hint
import ./assets { Asset, Cents, Charge, Life, Method }
import ./cells { Row }
import ./digits
import ./register { Column }

// Only the first `size` bytes have been written.
pub type RowWriter {
  bytes: List<u8>,
  size: Size = 0,
  month: u64,
  month_size: Size,
  ending: u16,
  ending_size: Size,
}

// What's in `buffer` is overwritten.
pub fn RowWriter.new(take buffer: List<u8>, month: Str, ending: Str) -> RowWriter {
  require month.size <= 8, ending.size <= 2

  RowWriter {
    bytes: buffer,
    month: month.bytes.load_le64_padded(),
    month_size: month.size,
    ending: u16(ending.bytes.load_le64_padded()),
    ending_size: ending.size,
  }
}

pub fn RowWriter.finish(take self) -> List<u8> {
  @bytes.truncate(@size)
  take @bytes
}

// A row may gain a life of 19 digits, two amounts of 20 bytes, a month and a carriage return.
const most_growth = 19 + 2 * 20 + 8 + 1
const most_overrun = 96

// Has to be called before the rows are written. `text_size` is their size as they were read.
pub fn RowWriter.make_room(edit self, row_count: Size, text_size: Size) {
  @bytes.grow_to(@size + text_size + row_count * most_growth + most_overrun, 0)
}

// Rewrites the row for `asset`, which already has the month's charge in it.
pub inline fn RowWriter.write(edit self, row: Row, asset: Asset, charge: Charge, is_revised: Bool) {
  edit out = @bytes[..]
  var at = @size
  out.prefetch(at + 1024)
  out.prefetch(at + 1024 + 64)
  if is_revised or charge.switches {
    at = put_changed_terms(edit out, at, row, asset.life, asset.method)
  } else {
    at = put_text<96>(
      edit out,
      at,
      row.text,
      row.start_of(Int(Column.id)),
      row.start_of(Int(Column.accumulated)),
    )
  }

  edit numbers = out[at..at + 64]
  var size = put_amount(edit numbers, 0, asset.accumulated)
  size = put_amount(edit numbers, size, charge.cents)
  numbers.store_le64(size, @month)
  at = put_text<32>(
    edit out,
    at + size + @month_size,
    row.text,
    row.end_of(Int(Column.closed)),
    row.end(),
  )
  out.store_le16(at, @ending)
  @size = at + @ending_size
}

// Each of these returns where the next thing goes.
inline fn put_text<usual_size>(
  edit out: [u8],
  at: Size,
  text: [u8],
  start: Size,
  end: Size,
) -> Size {
  if end - start <= usual_size and start + usual_size <= text.size {
    out[at..at + usual_size].copy_from(text[start..start + usual_size])
    return at + end - start
  }

  put(edit out, at, text[start..end])
}

fn put(edit out: [u8], at: Size, bytes: [u8]) -> Size {
  hint.no_inline()
  out[at..at + bytes.size].copy_from(bytes)
  at + bytes.size
}

// A comma follows the amount.
inline fn put_amount(edit out: [u8], at: Size, cents: Cents) -> Size {
  if cents >= digits.limit { return at + put_large_amount(edit out[at..], cents) }
  values = digits.values_of(cents)
  zero_bits = (values | (1 << 40)).trailing_zeros() & 56
  point = at + 6 - (zero_bits >> 3)
  out.store_le64(at, (values ^ digits.zeros) >> zero_bits)
  out.store_le32(point, u32((values >> 48) << 8) ^ no_cents)
  point + 4
}

const no_cents = ".00,".bytes.load_le32(0)

// Returns its size.
fn put_large_amount(edit out: [u8], cents: Cents) -> Size {
  require cents >= digits.limit

  hint.no_inline()
  point = put_number(edit out, 0, cents / 100)
  out.store_le32(point, u32((digits.values_of(cents % 100) >> 48) << 8) ^ no_cents)
  point + 4
}

fn put_number(edit out: [u8], at: Size, number: Int) -> Size {
  require number >= 1

  end = at + number.ilog10() + 1
  var rest = number
  for place in reverse at..end { (out[place], rest) = ('0' + u8(rest % 10), rest / 10) }
  end
}

// Writes the cells from `id` to `rate`, and a comma.
fn put_changed_terms(edit out: [u8], from: Size, row: Row, life: Life, method: Method) -> Size {
  hint.no_inline()
  var at =
    put(edit out, from, row.text[row.start_of(Int(Column.id))..row.start_of(Int(Column.life))])
  at = put_number(edit out, at, life)
  out[at] = ','
  at = put(edit out, at + 1, method.name)
  put(edit out, at, row.text[row.end_of(Int(Column.method))..row.start_of(Int(Column.accumulated))])
}
