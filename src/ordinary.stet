// Reads ordinary rows of the register with SIMD, one row in each lane and one cell in each word.
// Any other row is left to src/register: one with a mistake, quotes around a number, an amount of
// 100 million or more, or a leap day.
part proofs/ordinary

import masks
import ./assets { Asset, Method }
import ./cells { Row }
import ./digits
import ./lanes { Batch, Group, Lane, width }
import ./money
import ./register { Column, least_rate }
import ./scanning { Rows }

const column_count = 11

// The cells of eight rows, a column at a time.
type Cells {
  starts: [[Size; width]; column_count + 1] = [[0; width]; column_count + 1],
  heads: [[u64; width]; column_count] = [[0; width]; column_count],  // their first eight bytes
  // their last three, and a comma
  tails: [[u64; width]; column_count] = [[0; width]; column_count],
}

inline fn is_name(cell: [u8]) -> Bool { not cell.is_empty() and not register.has_stray_space(cell) }

// A row that can't be ordinary is given a blank `cost`.
inline fn Cells.gather(edit self, k: Lane, row: Row) {
  require row.starts.size > column_count
  claim @lane(k).is_row(row)
  claim every other in 0..width { other == k or @lane(other) == (old self).lane(other) }

  text = row.text
  is_named = is_name(row.cell(Int(Column.id))) and is_name(row.cell(Int(Column.department)))
  if not is_named or row.start_of(Int(Column.closed)) + 8 > text.size {
    @starts[Int(Column.cost) + 1][k] = @starts[Int(Column.cost)][k]
    return
  }

  @gather_cell(k, row, :cost)
  @gather_cell(k, row, :salvage)
  @gather_cell(k, row, :start)
  @gather_cell(k, row, :life)
  @gather_cell(k, row, :method)
  @gather_cell(k, row, :rate)
  @gather_cell(k, row, :accumulated)
  @gather_cell(k, row, :charge)
  @gather_cell(k, row, :closed)
  end = row.start_of(column_count)
  @starts[column_count][k] = end
  @tails[Int(Column.closed)][k] = text.load_le32(end - 4)
}

// Loads the bytes on both sides of the cell's start.
inline fn Cells.gather_cell(edit self, k: Lane, row: Row, column: Column) {
  require column is not :id

  at = row.start_of(Int(column))
  @starts[Int(column)][k] = at
  @tails[Int(column) - 1][k] = row.text.load_le32(at - 4)
  @heads[Int(column)][k] = row.text.load_le64(at)
}

// Each of the functions below reads one column. A lane's value means nothing if that leaves any bit
// set in its `doubts`.
type Doubts = [u64; width]
type Value = Int where 0 <= it < 1 << 40
type Values = [Value; width]

inline fn doubt_unless(is_fine: Bool) -> u64 {
  if is_fine { 0 } else { 1 }
}

inline fn Cells.sizes(self, column: Column) -> [Int; width] {
  claim every k in 0..width { result[k] == @words(column, k).size }

  (from, to) = (@starts[Int(column)], @starts[Int(column) + 1])
  var sizes = [0; width]
  for k in 0..width { sizes[k] = to[k] - from[k] - 1 }
  sizes
}

inline fn whole_number(head: u64, size: Int) -> (Value, u64) {
  claim if result.1 == 0 { is_whole(head, size, result.0) }
  claim result.0 < 1 << 32

  fits = (size >= 1) & (size <= 8)
  used = if fits { size } else { 8 }
  values = (head ^ digits.zeros) <<% (8 * (8 - used))
  proof aligned_is_whole(head, used)
  (digits.number_of(values), digits.non_digits(values) | doubt_unless(fits))
}

// Reads just the first `sizes` bytes of each cell.
inline fn Cells.whole_numbers(
  self,
  column: Column,
  sizes: [Int; width],
  edit doubts: Doubts,
) -> Values {
  claim every k in 0..width {
    if doubts[k] == 0 {
      (old doubts)[k] == 0 and is_whole(@heads[Int(column)][k], sizes[k], result[k])
    }
  }

  heads = @heads[Int(column)]
  var numbers = [Value(0); width]
  for k in 0..width {
    (number, doubt) = whole_number(heads[k], sizes[k])
    numbers[k] = number
    doubts[k] |= doubt
  }

  numbers
}

// Of the two lowest bytes.
inline fn two_digits(values: u64) -> Int { 10 * Int(values & 0xff) + Int((values >> 8) & 0xff) }

// Returns the digits after the point, and their size with it.
inline fn fraction(tail: u64) -> (u64, Int) {
  claim result.1 == fraction_size(tail)
  claim if digits.are_digits(result.0) {
    two_digits(result.0) < 100 and is_fraction(tail, result.1, two_digits(result.0))
  }

  (has_two, has_one) = (tail & 0xff == '.', tail & 0xff00 == u64('.') << 8)
  last_two = ((tail ^ digits.zeros) >> 8) & 0xffff
  (
    if has_two { last_two } else if has_one { last_two >> 8 } else { 0 },
    if has_two { 3 } else if has_one { 2 } else { 0 },
  )
}

inline fn Cells.amounts(self, column: Column, edit doubts: Doubts) -> Values {
  claim every k in 0..width {
    if doubts[k] == 0 {
      (old doubts)[k] == 0 and @words(column, k).is_amount(result[k])
    }
  }

  tails = @tails[Int(column)]
  var sizes = @sizes(column), decimals = [u64(0); width]
  for k in 0..width {
    (values, size) = fraction(tails[k])
    decimals[k] = values
    sizes[k] -= size
    doubts[k] |= digits.non_digits(values)
  }

  wholes = @whole_numbers(column, sizes, edit doubts)
  var amounts = [Value(0); width]
  for k in 0..width { amounts[k] = 100 * wholes[k] + two_digits(decimals[k]) }

  amounts
}

const date_pattern = "0000-00-".bytes.load_le64(0)
const date_dashes: u64 = 0xff00_00ff_0000_0000

// Has two bits for each month from the 0th, which say how many days over 28 it has.
const extra_days: u64 = 0b11_10_11_10_11_11_10_11_10_11_00_11_00

inline fn month_of(head: u64, tail: u64, size: Int) -> (Value, u64) {
  claim if result.1 == 0 {
    Words { size, head, tail }.is_date_in(result.0) and result.0 < 10_000 * 12
  }

  (values, days) = (head ^ date_pattern, ((tail ^ digits.zeros) >> 8) & 0xffff)
  year = 100 * two_digits(values) + two_digits(values >> 16)
  (month, day) = (two_digits(values >> 40), two_digits(days))
  last_day = 28 + Int((extra_days >> ((2 * month) & 63)) & 3)
  is_real = (year >= 1) & (month >= 1) & (month <= 12) & (day >= 1) & (day <= last_day)
  strays = digits.non_digits(values) | digits.non_digits(days) | (values & date_dashes)
  prove if strays == 0 and size == 10 { Words { size, head, tail }.has_date_form() }
  prove if strays == 0 { two_digits(values) == pair_at(head, 0) }
  prove if strays == 0 { two_digits(values >> 16) == pair_at(head, 2) }
  prove if strays == 0 { month == pair_at(head, 5) }
  prove if strays == 0 { day == pair_at(tail, 1) }
  prove if 1 <= month <= 12 { last_day == least_days(month) }
  (max(year * 12 + month - 1, 0), strays | doubt_unless(is_real & (size == 10)))
}

inline fn Cells.months(self, column: Column, edit doubts: Doubts) -> Values {
  claim every k in 0..width {
    if doubts[k] == 0 {
      (old doubts)[k] == 0 and @words(column, k).is_date_in(result[k]) and result[k] < 10_000 * 12
    }
  }

  (heads, tails, sizes) = (@heads[Int(column)], @tails[Int(column)], @sizes(column))
  var months = [Value(0); width]
  for k in 0..width {
    (month, doubt) = month_of(heads[k], tails[k], sizes[k])
    months[k] = month
    doubts[k] |= doubt
  }

  months
}

// What a cell has when it's a certain word of 3 to 11 bytes.
data Word { size: Int, head: u64, head_mask: u64, tail: u64 }

fn Word.of(text: [u8]) -> Word {
  claim if text.size <= 11 { result.stands_for(text) }

  head = text.first_items(8)
  Word {
    size: text.size,
    head: head.load_le64_padded(),
    head_mask: head.map(_ => u8(0xff)).load_le64_padded(),
    tail: text.last_items(3).load_le64_padded(),
  }
}

// Returns 1 in the lanes whose cell is `word`, and 0 in the others.
inline fn Cells.matches(self, column: Column, word: Word) -> [u64; width] {
  claim every k in 0..width {
    result[k] == if @words(column, k).matches(word) { 1 } else { 0 }
  }

  (heads, tails, sizes) = (@heads[Int(column)], @tails[Int(column)], @sizes(column))
  Word { size, head, head_mask, tail } = word
  var found = [u64(0); width]
  for k in 0..width {
    is_word = (sizes[k] == size) & (heads[k] & head_mask == head) & (tails[k] & 0xff_ffff == tail)
    found[k] = if is_word { 1 } else { 0 }
  }

  found
}

const straight = Word.of(Method.straight.name)
const declining = Word.of(Method.declining.name)
const switched = Word.of(Method.switched.name)
const sum_of_digits = Word.of(Method.digits.name)

const method_order = [Method.straight, Method.declining, Method.switched, Method.digits]

// Returns a mask of the lanes that aren't ordinary, whose assets mean nothing.
inline fn Cells.read(self, last_month: Word, edit group: Group) -> u64 {
  claim every k in 0..width {
    has_bit(result, k) or @lane(k).is_asset(group.get(k), last_month)
  }

  var doubts = [u64(0); width], rate_doubts = [u64(0); width]
  cost = @amounts(:cost, edit doubts)
  salvage = @amounts(:salvage, edit doubts)
  accumulated = @amounts(:accumulated, edit doubts)
  start = @months(:start, edit doubts)
  life = @whole_numbers(:life, @sizes(:life), edit doubts)
  (rate, rate_sizes) = (@amounts(:rate, edit rate_doubts), @sizes(:rate))
  (is_straight, is_digits) = (@matches(:method, straight), @matches(:method, sum_of_digits))
  (is_declining, is_switched) = (@matches(:method, declining), @matches(:method, switched))
  (is_last_month, closed_sizes) = (@matches(:closed, last_month), @sizes(:closed))

  spec earlier = doubts
  for k in 0..width {
    invariant every j in k..width { doubts[j] == earlier[j] }
    invariant every j in 0..k {
      if doubts[j] == 0 {
        earlier[j] == 0
          and life[j] >= 1
          and salvage[j] + accumulated[j] <= cost[j]
          and (if closed_sizes[j] == 0 { accumulated[j] == 0 } else { is_last_month[j] == 1 })
          and ((rate_sizes[j] == 0 and (is_straight[j] == 1 or is_digits[j] == 1))
            or (rate_doubts[j] == 0
              and least_rate <= rate[j] <= assets.full_rate
              and (is_declining[j] == 1 or is_switched[j] == 1)))
      }
    }

    is_rate = (rate_doubts[k] == 0) & (rate[k] >= least_rate) & (rate[k] <= assets.full_rate)
    with_rate = if is_rate { is_declining[k] | is_switched[k] } else { 0 }
    without = if rate_sizes[k] == 0 { is_straight[k] | is_digits[k] } else { 0 }
    is_new: u64 = if accumulated[k] == 0 { 1 } else { 0 }
    may_close = if closed_sizes[k] == 0 { is_new } else { is_last_month[k] }
    doubts[k] |= (((with_rate | without) & may_close) ^ 1)
      | doubt_unless(life[k] >= 1)
      | doubt_unless(salvage[k] + accumulated[k] <= cost[k])
  }

  var rates = [Value(0); width]
  for k in 0..width {
    rates[k] = if rate_sizes[k] != 0 { rate[k] } else { 0 }
  }

  methods = method_numbers(is_declining, is_switched, is_digits)
  store(edit group, cost, salvage, accumulated, start, life, rates, methods)

  mask_of(doubts)
}

// Returns places in `method_order`.
inline fn method_numbers(
  is_declining: [u64; width],
  is_switched: [u64; width],
  is_digits: [u64; width],
) -> [u64; width] {
  claim every k in 0..width {
    result[k]
      == if is_declining[k] != 0 {
        1
      } else if is_switched[k] != 0 {
        2
      } else if is_digits[k] != 0 {
        3
      } else {
        0
      }
  }

  var methods = [u64(0); width]
  for k in 0..width {
    methods[k] = if is_declining[k] != 0 {
      1
    } else if is_switched[k] != 0 {
      2
    } else if is_digits[k] != 0 {
      3
    } else {
      0
    }
  }

  methods
}

// Each lane has to hold some valid asset, whatever its row had.
inline fn store(
  edit group: Group,
  cost: Values,
  salvage: Values,
  accumulated: Values,
  start: Values,
  life: Values,
  rate: Values,
  methods: [u64; width],
) {
  claim every k in 0..width {
    asset = group.get(k)
    asset.cost == cost[k]
      and asset.method == method_order[Int(methods[k] & 3)]
      and (salvage[k] + accumulated[k] > cost[k]
        or (asset.salvage == salvage[k] and asset.accumulated == accumulated[k]))
      and (start[k] >= 10_000 * 12 or asset.start == start[k])
      and (life[k] == 0 or asset.life == life[k])
      and (rate[k] > assets.full_rate or asset.rate == rate[k])
  }

  for k in 0..width {
    is_valid = salvage[k] + accumulated[k] <= cost[k]
    group.set_amounts(
      k,
      cost[k],
      if is_valid { salvage[k] } else { 0 },
      if is_valid { accumulated[k] } else { 0 },
    )
  }

  for k in 0..width {
    group.start[k] = if start[k] < 10_000 * 12 { start[k] } else { 0 }
    group.life[k] = max(life[k], 1)
    group.rate[k] = if rate[k] <= assets.full_rate { rate[k] } else { 0 }
  }

  for k in 0..width { group.method[k] = method_order[Int(methods[k] & 3)] }
}

inline fn mask_of(doubts: Doubts) -> u64 {
  claim every k in 0..width { has_bit(result, k) == (doubts[k] != 0) }
  claim result < 1 << width

  var doubtful: u64 = 0
  for k in 0..width {
    doubtful |= if doubts[k] != 0 { u64(1) << k } else { 0 }
  }

  doubtful
}

// Reads the assets of rows that have been closed for `last_month`, or never charged.
pub type Reader {
  pub readonly last_month: Text,
  last_word: Word,
  groups: List<Cells> = [],
  plain_count: Size = 0,  // of rows that weren't ordinary, so that tests can tell
}
  claim @last_word.stands_for(@last_month) and @last_month.bytes.first() != '"'

pub fn Reader.new(last_month: Str) -> Reader {
  require last_month.size <= 11, last_month.bytes.first() != '"'
  claim result.last_month == last_month

  Reader { last_month, last_word: Word.of(last_month) }
}

// Leaves in `batch` what `register.read_asset` makes of each row, or fails as it would.
pub simd fn Reader.read(edit self, rows: Rows, edit batch: Batch) {
  require rows.width >= column_count
  claim @last_month == old @last_month
  claim if succeeds {
    batch.size == rows.count and every index in 0..rows.count {
      register.is_valid_for(rows.row(index), batch.get(index), @last_month)
    }
  }

  batch.resize(rows.count)
  group_count = rows.count.ceil_div(width)
  @groups.grow_to(group_count, Cells {})
  for index in 0..rows.count {
    invariant every done in 0..index {
      @groups[done / width].lane(done % width).is_row(rows.row(done))
    }

    @groups[index / width].gather(index % width, rows.get(index))
  }

  for number in 0..group_count {
    invariant every index in 0..min(number * width, rows.count) {
      register.is_valid_for(rows.row(index), batch.get(index), @last_month)
    }

    var doubtful = @groups[number].read(@last_word, edit batch.group(number))
    prove every index in number * width..min((number + 1) * width, rows.count) {
      has_bit(doubtful, index - number * width)
        or register.is_valid_for(rows.row(index), batch.get(index), @last_month)
    } by {
      if not has_bit(doubtful, index % width) {
        lane_is_valid(
          @groups[number].lane(index % width),
          rows.row(index),
          batch.get(index),
          @last_word,
          @last_month,
        )
      }
    }

    while doubtful != 0 {
      invariant every index in 0..min((number + 1) * width, rows.count) {
        has_bit(doubtful, index - number * width)
          or register.is_valid_for(rows.row(index), batch.get(index), @last_month)
      }

      index = number * width + masks.first_set_bit(doubtful)
      doubtful = masks.clear_first_set_bit(doubtful)
      if index < rows.count { @read_plainly(rows.get(index), index, edit batch) }
    }
  }
}

fn Reader.read_plainly(edit self, row: Row, index: Size, edit batch: Batch) {
  require index < batch.size
  claim identical(self, Reader { ..old self, plain_count: @plain_count })
  claim batch.size == old batch.size
  claim if succeeds { register.is_valid_for(row, batch.get(index), @last_month) }
  claim every other in 0..batch.size {
    other == index or batch.get(other) == (old batch).get(other)
  }

  @plain_count += 1
  batch.set(index, register.read_asset(row, @last_month))
}
