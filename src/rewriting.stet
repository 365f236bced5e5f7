// Writes the register's rows for the new month.
import ./assets { Asset, Charge, Life, Method }
import ./cells { Row }
import ./register { Column }
import ./stores { put, put_amount, put_number, put_text }

// Only the first `size` bytes have been written.
pub type RowWriter {
  bytes: List<u8>,
  size: Size = 0,
  month: u64,
  month_size: Size,
  ending: u16,
  ending_size: Size,
}

// What's in `buffer` is overwritten.
pub fn RowWriter.new(take buffer: List<u8>, month: Str, ending: Str) -> RowWriter {
  require month.size <= 8, ending.size <= 2

  RowWriter {
    bytes: buffer,
    month: month.bytes.load_le64_padded(),
    month_size: month.size,
    ending: u16(ending.bytes.load_le64_padded()),
    ending_size: ending.size,
  }
}

pub fn RowWriter.finish(take self) -> List<u8> {
  @bytes.truncate(@size)
  take @bytes
}

// A row may gain a life of 19 digits, two amounts of 20 bytes, a month and a carriage return.
const most_growth = 19 + 2 * 20 + 8 + 1
const most_overrun = 96

// Has to be called before the rows are written. `text_size` is their size as they were read.
pub fn RowWriter.make_room(edit self, row_count: Size, text_size: Size) {
  @bytes.grow_to(@size + text_size + row_count * most_growth + most_overrun, 0)
}

// Rewrites the row for `asset`, which already has the month's charge in it.
pub inline fn RowWriter.write(edit self, row: Row, asset: Asset, charge: Charge, is_revised: Bool) {
  edit out = @bytes[..]
  var at = @size
  out.prefetch(at + 1024)
  out.prefetch(at + 1024 + 64)
  if is_revised or charge.switches {
    at = put_changed_terms(edit out, at, row, asset.life, asset.method)
  } else {
    at = put_text<96>(
      edit out,
      at,
      row.text,
      row.start_of(Int(Column.id)),
      row.start_of(Int(Column.accumulated)),
    )
  }

  edit numbers = out[at..at + 64]
  var size = put_amount(edit numbers, 0, asset.accumulated)
  size = put_amount(edit numbers, size, charge.cents)
  numbers.store_le64(size, @month)
  at = put_text<32>(
    edit out,
    at + size + @month_size,
    row.text,
    row.end_of(Int(Column.closed)),
    row.end(),
  )
  out.store_le16(at, @ending)
  @size = at + @ending_size
}

// Writes the cells from `id` to `rate`, and a comma.
fn put_changed_terms(edit out: [u8], from: Size, row: Row, life: Life, method: Method) -> Size {
  var at =
    put(edit out, from, row.text[row.start_of(Int(Column.id))..row.start_of(Int(Column.life))])
  at = put_number(edit out, at, life)
  out[at] = ','
  at = put(edit out, at + 1, method.name)
  put(edit out, at, row.text[row.end_of(Int(Column.method))..row.start_of(Int(Column.accumulated))])
}
