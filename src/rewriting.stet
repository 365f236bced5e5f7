// Writes the register's rows for the new month.
import ./assets { Asset, Cents, Charge, Life, Method }
import ./cells { Row }
import ./money
import ./register { Column }
import ./stores { put, put_amount, put_number, put_text }

// Only the first `size` bytes have been written.
pub type RowWriter {
  bytes: List<u8>,
  size: Size = 0,
  month: u64,
  month_size: Size,
  ending: u16,
  ending_size: Size,
}
  claim @size <= @bytes.size and @month_size <= 8 and @ending_size <= 2

pub spec fn RowWriter.text(self) -> [u8] { @bytes[..@size] }

spec fn first_bytes(word: u64, size: Int) -> [u8] {
  require 0 <= size <= 8
  claim result.size == size and every at in 0..size { result[at] == byte_of(word, at) }

  range_list(0, size).map(at => byte_of(word, at))
}

// What a writer puts in every row.
pub spec data Stamp { month: List<u8>, ending: List<u8> }

pub spec fn RowWriter.stamp(self) -> Stamp {
  Stamp { month: first_bytes(@month, @month_size), ending: first_bytes(@ending, @ending_size) }
}

// The cells before `start` that a change sets. A department has any quotes that it needs.
pub data Head { department: [u8]? = none, cost: Cents? = none, salvage: Cents? = none }

// A cell and its comma, with this amount or else as it was.
spec fn amount_cell(row: Row, column: Column, amount: Cents?) -> [u8] {
  cents = amount else return row.between(row.position(Int(column)), row.position(Int(column) + 1))
  money.written(cents) + ","
}

// The cells from `id` to `salvage`, and a comma.
pub spec fn new_head(row: Row, head: Head) -> [u8] {
  opaque
  row.between(row.position(Int(Column.id)), row.position(Int(Column.department)))
    + (head.department else row.as_written(Int(Column.department)))
    + ","
    + amount_cell(row, :cost, head.cost)
    + amount_cell(row, :salvage, head.salvage)
}

// The cells from `first` to `rate` and a comma, with a new life and method.
pub spec fn changed_terms(row: Row, first: Column, life: Life, method: Method) -> [u8] {
  row.between(row.position(Int(first)), row.position(Int(Column.life)))
    + decimal(life)
    + ","
    + method.name
    + row.between(row.position(Int(Column.rate)) - 1, row.position(Int(Column.accumulated)))
}

// The row for the new month, from the column `first` on. All that isn't worked out here is copied
// from the old one.
pub spec fn new_row(
  row: Row,
  first: Column,
  accumulated: Int,
  charge: Charge,
  terms: (Life, Method)?,
  stamp: Stamp,
) -> [u8] {
  opaque

  require accumulated >= 0

  before = if terms is some((life, method)) {
    changed_terms(row, first, life, method)
  } else {
    row.between(row.position(Int(first)), row.position(Int(Column.accumulated)))
  }

  after =
    row.between(row.position(Int(Column.closed) + 1) - 1, row.position(row.starts.size - 1) - 1)
  before
    + money.written(accumulated)
    + ","
    + money.written(charge.cents)
    + ","
    + stamp.month
    + after
    + stamp.ending
}

// What's in `buffer` is overwritten.
pub fn RowWriter.new(take buffer: List<u8>, month: Str, ending: Str) -> RowWriter {
  require month.size <= 8, ending.size <= 2
  claim result.text().size == 0
    and result.stamp().month == month
    and result.stamp().ending == ending

  RowWriter {
    bytes: buffer,
    month: month.bytes.load_le64_padded(),
    month_size: month.size,
    ending: u16(ending.bytes.load_le64_padded()),
    ending_size: ending.size,
  }
}

pub fn RowWriter.finish(take self) -> List<u8> {
  claim result == @text()

  @bytes.truncate(@size)
  take @bytes
}

const most_amount_size = 20

// A row may gain a life of 19 digits, two amounts, a month and a carriage return.
const most_growth = 19 + 2 * most_amount_size + 8 + 1
const most_overrun = 96

// Has to be called before the rows are written. `text_size` is their size as they were read.
pub fn RowWriter.make_room(edit self, row_count: Size, text_size: Size) {
  claim @text() == (old self).text() and @stamp() == (old self).stamp()

  @bytes.grow_to(@size + text_size + row_count * most_growth + most_overrun, 0)
}

// Begins a row that has changes. `write` has to finish it, from `start` on.
pub fn RowWriter.write_head(edit self, row: Row, head: Head) {
  claim @text() == (old self).text() + new_head(row, head) and @stamp() == (old self).stamp()

  // The room that's been made doesn't count these cells' growth.
  department = head.department else row.written(Int(Column.department), Int(Column.department))
  @bytes.grow_by(department.size + 2 * most_amount_size, 0)
  edit out = @bytes[..]
  var at = put(
    edit out,
    @size,
    row.text[row.start_of(Int(Column.id))..row.start_of(Int(Column.department))],
  )
  at = put(edit out, at, department)
  out[at] = ','
  at = put_amount_cell(edit out, at + 1, row, :cost, head.cost)
  @size = put_amount_cell(edit out, at, row, :salvage, head.salvage)
}

fn put_amount_cell(edit out: [u8], at: Size, row: Row, column: Column, amount: Cents?) -> Size {
  claim stores.is_put(amount_cell(row, column, amount), old out, at, out, result)

  if amount is some(cents) { return put_amount(edit out, at, cents) }
  put(edit out, at, row.text[row.start_of(Int(column))..row.start_of(Int(column) + 1)])
}

// Rewrites the row for `asset`, which already has the month's charge in it.
pub inline fn RowWriter.write(
  edit self,
  row: Row,
  asset: Asset,
  charge: Charge,
  is_revised: Bool,
  first: Column = :id,
) {
  spec terms = if is_revised or charge.switches { some((asset.life, asset.method)) } else { none }
  claim @text()
    == (old self).text() + new_row(row, first, asset.accumulated, charge, terms, (old self).stamp())
  claim @stamp() == (old self).stamp()

  spec stamp = @stamp()
  spec earlier = @text()
  edit out = @bytes[..]
  var at = @size
  out.prefetch(at + 1024)
  out.prefetch(at + 1024 + 64)
  if is_revised or charge.switches {
    at = put_changed_terms(edit out, at, row, first, asset.life, asset.method)
  } else {
    at = put_text<96>(
      edit out,
      at,
      row.text,
      row.start_of(Int(first)),
      row.start_of(Int(Column.accumulated)),
    )
  }

  spec with_terms = out[..at]
  size = put_numbers(edit out[at..at + 64], asset.accumulated, charge.cents, @month, @month_size)
  prove out[..at + size]
    == with_terms
      + money.written(asset.accumulated)
      + ","
      + money.written(charge.cents)
      + ","
      + stamp.month
  at = put_text<32>(edit out, at + size, row.text, row.end_of(Int(Column.closed)), row.end())
  out.store_le16(at, @ending)
  @size = at + @ending_size
}

// Writes the cells from `accumulated` to `closed`, and returns their size.
inline fn put_numbers(
  edit out: [u8],
  accumulated: Cents,
  charge: Cents,
  month: u64,
  month_size: Size,
) -> Size {
  proved require month_size <= 8
  claim stores.is_put(
    money.written(accumulated) + "," + money.written(charge) + "," + first_bytes(month, month_size),
    old out,
    0,
    out,
    result,
  )

  var size = put_amount(edit out, 0, accumulated)
  size = put_amount(edit out, size, charge)
  out.store_le64(size, month)
  size + month_size
}

// Writes the cells from `first` to `rate`, and a comma.
fn put_changed_terms(
  edit out: [u8],
  from: Size,
  row: Row,
  first: Column,
  life: Life,
  method: Method,
) -> Size {
  claim stores.is_put(changed_terms(row, first, life, method), old out, from, out, result)

  var at = put(edit out, from, row.text[row.start_of(Int(first))..row.start_of(Int(Column.life))])
  at = put_number(edit out, at, life)
  out[at] = ','
  at = put(edit out, at + 1, method.name)
  put(edit out, at, row.text[row.end_of(Int(Column.method))..row.start_of(Int(Column.accumulated))])
}
