// The register's file format: a header, and then a row for each asset.
import csv
import time
import ./assets { Asset, Cents, Life, Method, Month, Rate }
import ./cells { Flaw, Row }
import ./money

// Any columns after these are the user's own, and are carried along untouched.
pub type Column =
  | id
  | department
  | cost
  | salvage
  | start
  | life
  | method
  | rate
  | accumulated
  | charge
  | closed

// A rate below 1% is more likely a spreadsheet's fraction, such as 0.4 for 40%.
pub const least_rate = 100

pub data Header {
  line: List<u8>,  // as it was written, with its ending
  width: Size,
  own_columns: List<Text>,
}

// Reads a first row that has to begin with these names.
pub fn Header.parse(line: [u8], names: [Text]) -> Header {
  cells.check_utf8(line)
  text = line.utf8() else panic("it has just been checked")
  rows = csv.rows(text, ',') catch e {
    if e.kind is not :bare_cr { fail Flaw { at: 0, message: "{e.kind.message()}" } }
    earlier_lines = line.split('\n').list()[..e.line - 1]
    fail cells.stray_return(earlier_lines.sum(earlier => earlier.size + 1))
  }

  flaw = Flaw { at: 0, message: "expected a header that begins {names.join(",")}" }
  [found] = rows else fail flaw
  if found.any(name => name.has('\n') and name.ends_with(",")) { fail cells.ditto_marks(0) }
  if not found.starts_with(names) { fail flaw }
  Header { line, width: found.size, own_columns: found[names.size..] }
}

pub fn Header.ending(self) -> Str {
  if @line.ends_with("\r\n") { "\r\n" } else { "\n" }
}

pub fn column_names() -> List<Text> { Column.all.map(column => Text(column.name)) }

pub fn month_number(month: time.YearMonth) -> Month { month.year * 12 + month.month - 1 }

pub fn bad_cell(row: Row, index: Size, name: Str, expected: Str) -> Flaw {
  row.flaw("{name} is \"{cells.value_of(row.cell(index))}\", but has to be {expected}")
}

pub spec fn says_life(cell: [u8], life: Int) -> Bool {
  money.is_number(cell) and value_of_digits(cell, 10) == life
}

pub spec fn says_start(cell: [u8], start: Int) -> Bool {
  time.parsed_date(cell) is some(date) and start == date.year * 12 + date.month - 1
}

pub spec fn says_rate(cell: [u8], method: Method, rate: Int) -> Bool {
  if method is :straight | :digits {
    cell.size == 0 and rate == 0
  } else {
    money.meaning(cell) == rate and 1_00 <= rate <= 1200_00
  }
}

pub spec fn is_trimmed(cell: [u8]) -> Bool {
  cell.size == 0 or (cell[0] != ' ' and cell[cell.size - 1] != ' ')
}

// Whether neither the id nor the department begins or ends with a space.
pub spec fn has_trimmed_names(row: Row) -> Bool {
  is_trimmed(row.unquoted(Int(Column.id))) and is_trimmed(row.unquoted(Int(Column.department)))
}

// Whether the cells from `cost` to `rate` are this asset's.
pub spec fn has_terms(row: Row, asset: Asset) -> Bool {
  money.meaning(row.unquoted(Int(Column.cost))) == asset.cost
    and money.meaning(row.unquoted(Int(Column.salvage))) == asset.salvage
    and says_start(row.unquoted(Int(Column.start)), asset.start)
    and says_life(row.unquoted(Int(Column.life)), asset.life)
    and row.unquoted(Int(Column.method)) == asset.method.name
    and says_rate(row.unquoted(Int(Column.rate)), asset.method, asset.rate)
}

// Whether the row may be closed as this asset. It says just this asset, its names have no stray
// space, and it has been closed for `last_month` or never charged.
pub spec fn is_valid_for(row: Row, asset: Asset, last_month: [u8]) -> Bool {
  opaque
  closed = row.unquoted(Int(Column.closed))
  has_trimmed_names(row)
    and has_terms(row, asset)
    and money.meaning(row.unquoted(Int(Column.accumulated))) == asset.accumulated
    and if closed.size == 0 { asset.accumulated == 0 } else { closed == last_month }
}

pub inline fn has_stray_space(cell: [u8]) -> Bool {
  claim result == not is_trimmed(cell)

  cell.first() == ' ' or cell.last() == ' '
}

// Names are compared exactly, so a stray space would make a second one that looks the same.
pub inline fn check_spaces(row: Row) {
  claim succeeds == has_trimmed_names(row)

  if has_stray_space(row.cell(Int(Column.id))) { fail stray_space(row, :id) }
  if has_stray_space(row.cell(Int(Column.department))) { fail stray_space(row, :department) }
}

fn stray_space(row: Row, column: Column) -> Flaw {
  name = cells.value_of(row.cell(Int(column)))
  row.flaw("{column.name} is \"{name}\", but may not begin or end with a space")
}

pub inline fn read_amount(row: Row, index: Size, name: Str) -> Cents {
  claim if succeeds { money.meaning(row.unquoted(index)) == result }

  money.parse(row.cell(index)) else fail bad_cell(row, index, name, "an amount such as 1250.00")
}

pub inline fn read_life(row: Row) -> Life {
  claim if succeeds { says_life(row.unquoted(Int(Column.life)), result) }

  index = Int(Column.life)
  if row.cell(index).parse_digits(10) is some(months) and months >= 1 { return months }
  fail bad_cell(row, index, "life", "a number of months, from 1 up")
}

inline fn read_start(row: Row) -> Month {
  claim if succeeds { says_start(row.unquoted(Int(Column.start)), result) }

  index = Int(Column.start)
  date = time.Date.parse(row.cell(index))
    else fail bad_cell(row, index, "start", "a date such as 2027-01-31")
  month_number(date.year_month())
}

inline fn read_method(row: Row) -> Method {
  claim if succeeds { row.unquoted(Int(Column.method)) == result.name }

  index = Int(Column.method)
  cell = row.cell(index)
  for method in Method.all {
    if cell == method.name.bytes { return method }
  }

  fail bad_cell(row, index, "method", "straight, declining, switched or digits")
}

inline fn read_rate(row: Row, method: Method) -> Rate {
  claim if succeeds { says_rate(row.unquoted(Int(Column.rate)), method, result) }

  index = Int(Column.rate)
  cell = row.cell(index)
  if method is :straight | :digits {
    if cell.is_empty() { return 0 }
    fail bad_cell(row, index, "rate", "blank for the method {method.name}")
  }

  if money.parse(cell) is some(rate) and least_rate <= rate <= assets.full_rate { return rate }
  fail bad_cell(row, index, "rate", "a yearly percentage from 1 to 1200 (write 40 for 40%)")
}

// Reads the columns from `id` to `rate`, which a purchase has too. `check_spaces` comes first.
pub inline fn read_terms(row: Row, accumulated: Cents) -> Asset {
  claim if succeeds { has_terms(row, result) and result.accumulated == accumulated }

  if row.cell(Int(Column.id)).is_empty() { fail row.flaw("id is blank") }
  if row.cell(Int(Column.department)).is_empty() { fail row.flaw("department is blank") }
  cost = read_amount(row, Int(Column.cost), "cost")
  salvage = read_amount(row, Int(Column.salvage), "salvage")
  if salvage > cost { fail row.flaw("salvage is more than cost") }
  if accumulated > cost - salvage { fail row.flaw("accumulated is more than cost minus salvage") }
  (start, life, method) = (read_start(row), read_life(row), read_method(row))
  Asset { cost, salvage, accumulated, start, life, method, rate: read_rate(row, method) }
}

// A row has to have been closed for `last_month`, or never charged, so that no month is charged
// twice or skipped.
pub inline fn read_asset(row: Row, last_month: Str) -> Asset {
  claim if succeeds { is_valid_for(row, result, last_month) }

  closed = row.cell(Int(Column.closed))
  if not closed.is_empty() and closed != last_month.bytes {
    fail bad_cell(row, Int(Column.closed), "closed", "the month before this one, {last_month}")
  }

  accumulated = read_amount(row, Int(Column.accumulated), "accumulated")
  check_spaces(row)
  asset = read_terms(row, accumulated)
  if closed.is_empty() and asset.accumulated != 0 {
    fail row.flaw(
      "closed is blank, but accumulated isn't 0. Fill in the last month that was charged"
    )
  }

  asset
}
