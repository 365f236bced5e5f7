// Reads an ordinary row of the register a word at a time, and with no branch that depends on its
// cells. Anything else is left to src/register: a mistake, quotes around a number, an amount of 100
// million or more, or a leap day.
import hint
import ./assets { Asset, Method }
import ./cells { Row }
import ./digits
import ./register { Column }

// A cell's value, which means nothing unless `doubts` is 0.
data Guess { value: Size, doubts: u64 }

// `size` bytes from `at`, after enough zeros to make eight digits.
inline fn whole_number(text: [u8], at: Size, size: Int) -> Guess {
  values = (text.load_le64(at) ^ digits.zeros) <<% ((64 - 8 * size) & 63)
  Guess {
    value: digits.number_of(values),
    doubts: digits.non_digits(values) | (u64.wrap(size - 1) >> 3),
  }
}

inline fn amount(row: Row, column: Column) -> Guess {
  (start, end) = (row.start_of(Int(column)), row.end_of(Int(column)))
  last = u64(row.text.load_le32(end - 3))

  // The point and the decimals take 3 bytes, 2 or none.
  fraction_size = (3 * Int(last & 0xff == '.')) | (2 * Int(last & 0xff00 == u64('.') << 8))
  decimals = (((last >> 8) ^ digits.zeros) & 0xffff) >> (24 - 8 * fraction_size)
  units = whole_number(row.text, start, end - start - fraction_size)
  Guess {
    value: 100 * units.value + 10 * Int(decimals & 0xff) + Int(decimals >> 8),
    doubts: units.doubts | digits.non_digits(decimals),
  }
}

const last_days: [u8; 16] = [0, 31, 28, 31, 30, 31, 30, 31, 31, 30, 31, 30, 31, 0, 0, 0]

inline fn start_month(row: Row) -> Guess {
  at = row.start_of(Int(Column.start))
  head = row.text.load_le64(at) ^ word_of("0000-00-")
  days = u64(row.text.load_le16(at + 8) ^ 0x3030)
  year = digits.number_of(head <<% 32)
  month = 10 * Int((head >> 40) & 0xff) + Int((head >> 48) & 0xff)
  day = 10 * Int(days & 0xff) + Int(days >> 8)

  is_valid = (row.end_of(Int(Column.start)) == at + 10)
    & (year >= 1)
    & (month <= 12)
    & (day >= 1)
    & (day <= last_days[month & 15])
  dashes = head & 0xff00_00ff_0000_0000
  Guess {
    value: max(year * 12 + month - 1, 0),
    doubts: digits.non_digits(head) | digits.non_digits(days) | dashes | u64(not is_valid),
  }
}

inline fn word_of(text: [u8]) -> u64 { text.load_le64_padded() }

// A method's name is known by its size, its first four bytes and its last five, which may overlap.
data Name { method: Method, size: Int, head: u32, tail: u64, has_rate: Bool }

const five_bytes: u64 = (1 << 40) - 1

// The names differ in the low three bits of their second letters.
fn names_by_second_letter() -> [Name; 8] {
  var names = [Name { method: :straight, size: -1, head: 0, tail: 0, has_rate: false }; 8]
  for method in Method.all {
    name = method.name.bytes
    names[Int(name[1] & 7)] = Name {
      method,
      size: name.size,
      head: name.load_le32(0),
      tail: word_of(name[name.size - 5..]),
      has_rate: method is :declining | :switched,
    }
  }

  names
}

const method_names = names_by_second_letter()

// What the `closed` cell has to be, unless it's blank.
pub type LastMonth { text: Text, word: u64 }

pub fn LastMonth.new(text: Str) -> LastMonth { LastMonth { text, word: word_of(text) } }

const seven_bytes: u64 = (1 << 56) - 1

// Whether the words that are loaded from the cells up to this one are all inside the text.
inline fn has_room(row: Row, last: Column) -> Bool { row.start_of(Int(last)) + 8 <= row.text.size }

inline fn has_names(row: Row) -> Bool {
  not row.cell(Int(Column.id)).is_empty() and not row.cell(Int(Column.department)).is_empty()
}

// The row has to have its names, and room.
inline fn terms(row: Row, accumulated: Guess) -> Asset? {
  text = row.text
  (cost, salvage, rate) = (amount(row, :cost), amount(row, :salvage), amount(row, :rate))
  (start, life_at) = (start_month(row), row.start_of(Int(Column.life)))
  life = whole_number(text, life_at, row.end_of(Int(Column.life)) - life_at)

  (method_at, method_end) = (row.start_of(Int(Column.method)), row.end_of(Int(Column.method)))
  head = text.load_le32(method_at)
  name = method_names[Int((head >> 8) & 7)]
  tail = text.load_le64(method_end - 5) & five_bytes
  misspelling =
    u64(head ^ name.head) | (tail ^ name.tail) | u64.wrap((method_end - method_at) ^ name.size)

  is_rate_blank = row.end_of(Int(Column.rate)) == method_end + 1
  is_rate_valid = (rate.doubts == 0) & (rate.value >= 1) & (rate.value <= assets.full_rate)
  is_valid = ((name.has_rate & is_rate_valid) | ((not name.has_rate) & is_rate_blank))
    & (salvage.value + accumulated.value <= cost.value)
    & (life.value >= 1)
  doubts = cost.doubts | salvage.doubts | accumulated.doubts | start.doubts | life.doubts
  if (doubts | misspelling | u64(not is_valid)) != 0 { return none }

  Asset {
    cost: cost.value,
    salvage: salvage.value,
    accumulated: accumulated.value,
    start: start.value,
    life: life.value,
    method: name.method,
    rate: rate.value * Int(name.has_rate),
  }
}

inline fn try_read(row: Row, last_month: LastMonth) -> Asset? {
  if not has_room(row, :closed) or not has_names(row) { return none }
  at = row.start_of(Int(Column.closed))
  size = row.end_of(Int(Column.closed)) - at
  is_last_month =
    (size == last_month.text.size) & (row.text.load_le64(at) & seven_bytes == last_month.word)
  if is_last_month | (size == 0) { terms(row, amount(row, :accumulated)) } else { none }
}

fn read_plainly(row: Row, last_month: LastMonth) -> Asset {
  hint.no_inline()
  register.read_asset(row, last_month.text)
}

// Does what `register.read_asset` does.
pub inline fn read_asset(row: Row, last_month: LastMonth) -> Asset {
  try_read(row, last_month) else read_plainly(row, last_month)
}

// Fails where `register.read_terms` does.
pub fn check_terms(row: Row) {
  nothing = Guess { value: 0, doubts: 0 }
  if has_room(row, :accumulated) and has_names(row) and terms(row, nothing) is not none { return }
  _ = register.read_terms(row, 0)
}
