// Writes the register's rows for the new month.
import ./assets { Asset, Cents, Charge, Life, Method }
import ./cells { Row }
import ./money
import ./register { Column }
import ./stores { put, put_amount, put_number, put_text }

// Only the first `size` bytes have been written.
pub type RowWriter {
  bytes: List<u8>,
  size: Size = 0,
  month: u64,
  month_size: Size,
  ending: u16,
  ending_size: Size,
}
  claim @size <= @bytes.size and @month_size <= 8 and @ending_size <= 2

pub spec fn RowWriter.text(self) -> [u8] { @bytes[..@size] }

spec fn first_bytes(word: u64, size: Int) -> [u8] {
  require 0 <= size <= 8
  claim result.size == size and every at in 0..size { result[at] == byte_of(word, at) }

  range_list(0, size).map(at => byte_of(word, at))
}

// What a writer puts in every row.
pub spec data Stamp { month: List<u8>, ending: List<u8> }

pub spec fn RowWriter.stamp(self) -> Stamp {
  Stamp { month: first_bytes(@month, @month_size), ending: first_bytes(@ending, @ending_size) }
}

// The cells that an asset's changes set. A department has any quotes that it needs.
pub data NewCells {
  department: [u8]? = none,
  cost: Cents? = none,
  salvage: Cents? = none,
  life: Life? = none,
}

// A cell and its comma, with this amount or else as it was.
spec fn amount_cell(row: Row, column: Column, amount: Cents?) -> [u8] {
  cents = amount else return row.between(row.position(Int(column)), row.position(Int(column) + 1))
  money.written(cents) + ","
}

// The cells from `id` to `salvage`, and a comma.
spec fn new_head(row: Row, set: NewCells) -> [u8] {
  opaque
  row.between(row.position(Int(Column.id)), row.position(Int(Column.department)))
    + (set.department else row.as_written(Int(Column.department)))
    + ","
    + amount_cell(row, :cost, set.cost)
    + amount_cell(row, :salvage, set.salvage)
}

// The cells from `first` to `rate` and a comma, with a new life and method.
spec fn with_life_and_method(row: Row, first: Column, life: Life, method: Method) -> [u8] {
  row.between(row.position(Int(first)), row.position(Int(Column.life)))
    + decimal(life)
    + ","
    + method.name
    + row.between(row.position(Int(Column.rate)) - 1, row.position(Int(Column.accumulated)))
}

// The row for the new month, from the column `first` on.
spec fn new_tail(
  row: Row,
  first: Column,
  accumulated: Int,
  charge: Charge,
  life_and_method: (Life, Method)?,
  stamp: Stamp,
) -> [u8] {
  opaque

  require accumulated >= 0

  before = if life_and_method is some((life, method)) {
    with_life_and_method(row, first, life, method)
  } else {
    row.between(row.position(Int(first)), row.position(Int(Column.accumulated)))
  }

  after =
    row.between(row.position(Int(Column.closed) + 1) - 1, row.position(row.starts.size - 1) - 1)
  before
    + money.written(accumulated)
    + ","
    + money.written(charge.cents)
    + ","
    + stamp.month
    + after
    + stamp.ending
}

// The row for the new month. All that isn't worked out here is copied from the old one. The life
// and the method are written together, if either is new.
pub spec fn new_row(row: Row, asset: Asset, charge: Charge, set: NewCells, stamp: Stamp) -> [u8] {
  opaque
  life_and_method = if set.life is not none or charge.switches {
    some((set.life else asset.life, asset.method))
  } else {
    none
  }

  if set.department is none and set.cost is none and set.salvage is none {
    return new_tail(row, :id, asset.accumulated, charge, life_and_method, stamp)
  }

  new_head(row, set) + new_tail(row, :start, asset.accumulated, charge, life_and_method, stamp)
}

// What's in `buffer` is overwritten.
pub fn RowWriter.new(take buffer: List<u8>, month: Str, ending: Str) -> RowWriter {
  require month.size <= 8, ending.size <= 2
  claim result.text().size == 0
    and result.stamp().month == month
    and result.stamp().ending == ending

  RowWriter {
    bytes: buffer,
    month: month.bytes.load_le64_padded(),
    month_size: month.size,
    ending: u16(ending.bytes.load_le64_padded()),
    ending_size: ending.size,
  }
}

pub fn RowWriter.finish(take self) -> List<u8> {
  claim result == @text()

  @bytes.truncate(@size)
  take @bytes
}

// Rewrites the row for `asset`, which already has its changes and the month's charge in it.
pub inline fn RowWriter.write(
  edit self,
  row: Row,
  asset: Asset,
  charge: Charge,
  set: NewCells = NewCells {},
) {
  claim @text() == (old self).text() + new_row(row, asset, charge, set, (old self).stamp())
  claim @stamp() == (old self).stamp()

  @make_room(row, set)
  has_head = set.department is not none or set.cost is not none or set.salvage is not none
  if has_head { @write_head(row, set) }
  @write_tail(row, if has_head { :start } else { :id }, asset, charge, set.life)
}

// Besides a new department, a row may gain a life of 19 digits, four amounts of 20 bytes, a month
// and its ending.
const most_growth = 19 + 4 * 20 + 8 + 2
const most_overrun = 96

// The buffer grows by this much more than it has to, so that few rows need it to.
const spare_bytes = 4096

inline fn RowWriter.make_room(edit self, row: Row, set: NewCells) {
  claim @text() == (old self).text() and @stamp() == (old self).stamp()

  old_size = row.end() - row.start_of(0)
  needed = @size + old_size + (set.department?.size else 0) + most_growth + most_overrun
  if @bytes.size < needed { @bytes.grow_to(needed + spare_bytes, 0) }
}

// Writes the cells before `start`.
fn RowWriter.write_head(edit self, row: Row, set: NewCells) {
  claim @text() == (old self).text() + new_head(row, set) and @stamp() == (old self).stamp()

  department = set.department else row.written(Int(Column.department), Int(Column.department))
  edit out = @bytes[..]
  var at = put(
    edit out,
    @size,
    row.text[row.start_of(Int(Column.id))..row.start_of(Int(Column.department))],
  )
  at = put(edit out, at, department)
  out[at] = ','
  at = put_amount_cell(edit out, at + 1, row, :cost, set.cost)
  @size = put_amount_cell(edit out, at, row, :salvage, set.salvage)
}

fn put_amount_cell(edit out: [u8], at: Size, row: Row, column: Column, amount: Cents?) -> Size {
  claim stores.is_put(amount_cell(row, column, amount), old out, at, out, result)

  if amount is some(cents) { return put_amount(edit out, at, cents) }
  put(edit out, at, row.text[row.start_of(Int(column))..row.start_of(Int(column) + 1)])
}

// Writes the rest of the row, from the column `first` on.
inline fn RowWriter.write_tail(
  edit self,
  row: Row,
  first: Column,
  asset: Asset,
  charge: Charge,
  new_life: Life?,
) {
  spec life_and_method = if new_life is not none or charge.switches {
    some((new_life else asset.life, asset.method))
  } else {
    none
  }

  claim @text()
    == (old self).text()
      + new_tail(row, first, asset.accumulated, charge, life_and_method, (old self).stamp())
  claim @stamp() == (old self).stamp()

  spec stamp = @stamp()
  spec earlier = @text()
  edit out = @bytes[..]
  var at = @size
  out.prefetch(at + 1024)
  out.prefetch(at + 1024 + 64)
  if new_life is not none or charge.switches {
    at = put_life_and_method(edit out, at, row, first, new_life else asset.life, asset.method)
  } else {
    at = put_text<96>(
      edit out,
      at,
      row.text,
      row.start_of(Int(first)),
      row.start_of(Int(Column.accumulated)),
    )
  }

  spec with_rate = out[..at]
  size = put_numbers(edit out[at..at + 64], asset.accumulated, charge.cents, @month, @month_size)
  prove out[..at + size]
    == with_rate
      + money.written(asset.accumulated)
      + ","
      + money.written(charge.cents)
      + ","
      + stamp.month
  at = put_text<32>(edit out, at + size, row.text, row.end_of(Int(Column.closed)), row.end())
  out.store_le16(at, @ending)
  @size = at + @ending_size
}

// Writes the cells from `accumulated` to `closed`, and returns their size.
inline fn put_numbers(
  edit out: [u8],
  accumulated: Cents,
  charge: Cents,
  month: u64,
  month_size: Size,
) -> Size {
  proved require month_size <= 8
  claim stores.is_put(
    money.written(accumulated) + "," + money.written(charge) + "," + first_bytes(month, month_size),
    old out,
    0,
    out,
    result,
  )

  var size = put_amount(edit out, 0, accumulated)
  size = put_amount(edit out, size, charge)
  out.store_le64(size, month)
  size + month_size
}

// Writes the cells from `first` to `rate`, and a comma.
fn put_life_and_method(
  edit out: [u8],
  from: Size,
  row: Row,
  first: Column,
  life: Life,
  method: Method,
) -> Size {
  claim stores.is_put(with_life_and_method(row, first, life, method), old out, from, out, result)

  var at = put(edit out, from, row.text[row.start_of(Int(first))..row.start_of(Int(Column.life))])
  at = put_number(edit out, at, life)
  out[at] = ','
  at = put(edit out, at + 1, method.name)
  put(edit out, at, row.text[row.end_of(Int(Column.method))..row.start_of(Int(Column.accumulated))])
}
