// Writes the register's rows for the new month. It stores whole words and blocks, whatever a cell's
// size, and lets the next one overwrite what's left over.
import ./assets { Asset, Cents, Charge }
import ./cells { Row }
import ./digits
import ./money
import ./register { Column }

// Only the first `size` bytes have been written.
pub type RowWriter {
  bytes: List<u8>,
  size: Size = 0,
  month: u64,
  month_size: Size,
  ending: u16,
  ending_size: Size,
}

// What's in `buffer` is overwritten.
pub fn RowWriter.new(take buffer: List<u8>, month: Str, ending: Str) -> RowWriter {
  require month.size <= 8, ending.size <= 2

  RowWriter {
    bytes: buffer,
    month: month.bytes.load_le64_padded(),
    month_size: month.size,
    ending: u16(ending.bytes.load_le64_padded()),
    ending_size: ending.size,
  }
}

pub fn RowWriter.finish(take self) -> List<u8> {
  @bytes.truncate(@size)
  take @bytes
}

// This is more than a row can grow by, with the most that a store can pass its end by.
const spare_bytes = 256

// Rewrites the row for `asset`, which already has the month's charge in it.
pub inline fn RowWriter.write(edit self, row: Row, asset: Asset, charge: Charge, is_revised: Bool) {
  (start, end) = (row.start_of(Int(Column.id)), row.end())
  if @bytes.size - @size < end - start + spare_bytes { @make_room(end - start) }

  edit out = @bytes[@size..]
  var at = if is_revised or charge.switches {
    put_changed_terms(edit out, row, asset)
  } else {
    put_text<96>(edit out, 0, row.text, start, row.start_of(Int(Column.accumulated)))
  }

  at = put_amount(edit out, at, asset.accumulated)
  at = put_amount(edit out, at, charge.cents)
  out.store_le64(at, @month)
  at = put_text<32>(edit out, at + @month_size, row.text, row.end_of(Int(Column.closed)), end)
  out.store_le16(at, @ending)
  @size += at + @ending_size
}

fn RowWriter.make_room(edit self, row_size: Size) { @bytes.grow_by(row_size + 16 * spare_bytes, 0) }

// Each of these returns where the next thing goes.
inline fn put_text<usual_size>(
  edit out: [u8],
  at: Size,
  text: [u8],
  start: Size,
  end: Size,
) -> Size {
  if end - start <= usual_size and start + usual_size <= text.size {
    out[at..at + usual_size].copy_from(text[start..start + usual_size])
    return at + end - start
  }

  put(edit out, at, text[start..end])
}

fn put(edit out: [u8], at: Size, bytes: [u8]) -> Size {
  out[at..at + bytes.size].copy_from(bytes)
  at + bytes.size
}

// A comma follows the amount.
inline fn put_amount(edit out: [u8], at: Size, cents: Cents) -> Size {
  if cents >= 100 * digits.limit { return put_large_amount(edit out, at, cents) }
  values = digits.values_of(cents / 100)
  leading_zeros = (values | (1 << 56)).trailing_zeros() >> 3
  out.store_le64(at, (values ^ digits.zeros) >> (8 * leading_zeros))
  out.store_le32(at + 8 - leading_zeros, fractions[cents % 100])
  at + 12 - leading_zeros
}

const fractions: List<u32> = List.filled_by(100, n => ".{n.zero_pad(2)},".bytes.load_le32(0))

fn put_large_amount(edit out: [u8], at: Size, cents: Cents) -> Size {
  put(edit out, at, "{money.text(cents)},")
}

// Writes the cells from `id` to `rate`, and a comma.
fn put_changed_terms(edit out: [u8], row: Row, asset: Asset) -> Size {
  var at = put(edit out, 0, row.written(Int(Column.id), Int(Column.start)))
  at = put(edit out, at, ",{asset.life},{asset.method.name},")
  put(edit out, at, row.text[row.start_of(Int(Column.rate))..row.start_of(Int(Column.accumulated))])
}
