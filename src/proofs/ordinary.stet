// Why the words that a lane holds say what their cells do.
part of ordinary

// All that a lane knows of one cell.
spec data Words { size: Int, head: u64, tail: u64 }

spec fn Cells.words(self, column: Column, k: Lane) -> Words {
  Words {
    size: @starts[Int(column) + 1][k] - @starts[Int(column)][k] - 1,
    head: @heads[Int(column)][k],
    tail: @tails[Int(column)][k],
  }
}

spec fn starts_like(head: u64, cell: [u8]) -> Bool {
  every at in 0..min(cell.size, 8) { byte_of(head, at) == cell[at] }
}

spec fn Words.shows(self, cell: [u8]) -> Bool {
  size = cell.size
  @size == size
    and starts_like(@head, cell)
    and (size < 3 or byte_of(@tail, 0) == cell[size - 3])
    and (size < 2 or byte_of(@tail, 1) == cell[size - 2])
    and (size < 1 or byte_of(@tail, 2) == cell[size - 1])
}

spec fn has_digit(word: u64, place: Int) -> Bool {
  0 <= place < 8 and '0' <= byte_of(word, place) <= '9'
}

spec fn digit_at(word: u64, place: Int) -> Int {
  require 0 <= place < 8

  digits.byte_at(word, place) - '0'
}

// Whether the first `size` bytes are digits that spell `number`.
spec fn is_whole(head: u64, size: Int, number: Int) -> Bool {
  opaque
  1 <= size <= 8
    and (every at in 0..size { has_digit(head, at) })
    and number == digits.leading(head ^ digits.zeros, size)
}

proof fn aligned_is_whole(head: u64, size: Int) {
  require 1 <= size <= 8

  spec values = (head ^ digits.zeros) <<% (8 * (8 - size))
  claim if digits.are_digits(values) { is_whole(head, size, digits.spelled(values)) }

  flipped = head ^ digits.zeros
  prove digits.spelled(values) == digits.leading(flipped, size) by { cases size }

  prove if digits.are_digits(values) {
    every at in 0..size { has_digit(head, at) }
  }
}

proof fn leading_is_value(head: u64, text: [u8], count: Int) {
  require 0 <= count <= min(text.size, 8), starts_like(head, text)
  require every at in 0..count { has_digit(head, at) }
  claim value_of_digits(text[..count], 10) == digits.leading(head ^ digits.zeros, count)

  if count > 0 {
    leading_is_value(head, text, count - 1)
    prove digits.byte_at(head ^ digits.zeros, count - 1) == digit_at(head, count - 1)
  }
}

proof fn whole_is_number(head: u64, cell: [u8], size: Int, number: Int) {
  require is_whole(head, size, number), size <= cell.size, starts_like(head, cell)
  claim size >= 1 and money.is_number(cell[..size]) and value_of_digits(cell[..size], 10) == number

  leading_is_value(head, cell, size)
}

// Whether the cell ends with a point and digits that take `size` bytes, or else has neither.
spec fn is_fraction(tail: u64, size: Int, cents: Int) -> Bool {
  opaque
  (size == 0 and cents == 0)
    or (size == 2
      and byte_of(tail, 1) == '.'
      and has_digit(tail, 2)
      and cents == 10 * digit_at(tail, 2))
    or (size == 3
      and byte_of(tail, 0) == '.'
      and has_digit(tail, 1)
      and has_digit(tail, 2)
      and cents == 10 * digit_at(tail, 1) + digit_at(tail, 2))
}

spec fn Words.is_amount(self, cents: Int) -> Bool {
  opaque
  size = fraction_size(@tail)
  is_fraction(@tail, size, cents % 100)
    and is_whole(@head, @size - size, cents / 100)
    and cents >= 0
}

spec fn fraction_size(tail: u64) -> Int {
  if byte_of(tail, 0) == '.' { 3 } else if byte_of(tail, 1) == '.' { 2 } else { 0 }
}

proof fn amount_is_meant(words: Words, cell: [u8], cents: Int) {
  require words.shows(cell), words.is_amount(cents)
  claim money.meaning(cell) == cents and cell.size > 0 and cell[0] != '"'

  size = fraction_size(words.tail)
  whole_is_number(words.head, cell, cell.size - size, cents / 100)
}

spec fn pair_at(word: u64, place: Int) -> Int {
  require 0 <= place < 7

  10 * digit_at(word, place) + digit_at(word, place + 1)
}

spec fn Words.has_date_form(self) -> Bool {
  @size == 10
    and has_digit(@head, 0)
    and has_digit(@head, 1)
    and has_digit(@head, 2)
    and has_digit(@head, 3)
    and byte_of(@head, 4) == '-'
    and has_digit(@head, 5)
    and has_digit(@head, 6)
    and byte_of(@head, 7) == '-'
    and has_digit(@tail, 1)
    and has_digit(@tail, 2)
}

spec fn Words.is_date_in(self, number: Int) -> Bool {
  opaque
  (year, month, day) =
    (100 * pair_at(@head, 0) + pair_at(@head, 2), pair_at(@head, 5), pair_at(@tail, 1))
  @has_date_form()
    and 1 <= month <= 12
    and 1 <= day <= least_days(month)
    and number == year * 12 + month - 1
}

spec fn least_days(month: Int) -> Int {
  if month == 2 { 28 } else if month is 4 | 6 | 9 | 11 { 30 } else { 31 }
}

proof fn date_is_meant(words: Words, cell: [u8], number: Int) {
  require words.shows(cell), words.is_date_in(number)
  claim register.says_start(cell, number) and cell.size == 10 and cell[0] != '"'
  claim 0 <= number < 10_000 * 12
}

spec fn Words.matches(self, word: Word) -> Bool {
  @size == word.size and @head & word.head_mask == word.head and @tail & 0xff_ffff == word.tail
}

// Whether `word` has all of the text's bytes.
spec fn Word.stands_for(self, text: [u8]) -> Bool {
  size = text.size
  @size == size
    and size <= 11
    and starts_like(@head, text)
    and (every at in 0..min(size, 8) { byte_of(@head_mask, at) == 0xff })
    and (size < 3
      or (byte_of(@tail, 0) == text[size - 3]
        and byte_of(@tail, 1) == text[size - 2]
        and byte_of(@tail, 2) == text[size - 1]))
}

proof fn match_is_equal(words: Words, cell: [u8], word: Word, text: [u8]) {
  require words.shows(cell), words.matches(word), word.stands_for(text)
  claim cell == text

  prove every at in 0..8 {
    if byte_of(word.head_mask, at) == 0xff { byte_of(words.head, at) == byte_of(word.head, at) }
  }
}

// All that a lane knows of its row.
spec data RowWords {
  cost: Words,
  salvage: Words,
  start: Words,
  life: Words,
  method: Words,
  rate: Words,
  accumulated: Words,
  closed: Words,
}

spec fn Cells.lane(self, k: Lane) -> RowWords {
  RowWords {
    cost: @words(:cost, k),
    salvage: @words(:salvage, k),
    start: @words(:start, k),
    life: @words(:life, k),
    method: @words(:method, k),
    rate: @words(:rate, k),
    accumulated: @words(:accumulated, k),
    closed: @words(:closed, k),
  }
}

spec fn Words.is_cell(self, row: Row, column: Column) -> Bool {
  opaque
  @size < 0 or @shows(row.as_written(Int(column)))
}

// A row that can't be ordinary only has to have a `cost` that's no amount.
spec fn RowWords.is_row(self, row: Row) -> Bool {
  opaque
  @cost.size < 0
    or (register.has_trimmed_names(row)
      and @cost.is_cell(row, :cost)
      and @salvage.is_cell(row, :salvage)
      and @start.is_cell(row, :start)
      and @life.is_cell(row, :life)
      and @method.is_cell(row, :method)
      and @rate.is_cell(row, :rate)
      and @accumulated.is_cell(row, :accumulated)
      and @closed.is_cell(row, :closed))
}

spec fn word_for(method: Method) -> Word {
  match method {
    :straight => straight
    :declining => declining
    :switched => switched
    :digits => sum_of_digits
  }
}

spec fn RowWords.is_asset(self, asset: Asset, last_month: Word) -> Bool {
  opaque
  @cost.is_amount(asset.cost)
    and @salvage.is_amount(asset.salvage)
    and @accumulated.is_amount(asset.accumulated)
    and @start.is_date_in(asset.start)
    and is_whole(@life.head, @life.size, asset.life)
    and @method.matches(word_for(asset.method))
    and (if asset.method is :straight | :digits {
      @rate.size == 0 and asset.rate == 0
    } else {
      @rate.is_amount(asset.rate) and 1_00 <= asset.rate <= 1200_00
    })
    and if @closed.size == 0 { asset.accumulated == 0 } else { @closed.matches(last_month) }
}

proof fn amount_is_read(words: Words, row: Row, column: Column, cents: Int) {
  require words.is_cell(row, column), words.is_amount(cents)
  claim money.meaning(row.unquoted(Int(column))) == cents

  amount_is_meant(words, row.as_written(Int(column)), cents)
}

proof fn word_is_read(words: Words, row: Row, column: Column, word: Word, text: [u8]) {
  require words.is_cell(row, column), words.matches(word), word.stands_for(text)
  require text.first() != '"'
  claim row.unquoted(Int(column)) == text

  match_is_equal(words, row.as_written(Int(column)), word, text)
}

proof fn lane_is_valid(lane: RowWords, row: Row, asset: Asset, word: Word, last_month: [u8]) {
  require lane.is_row(row), lane.is_asset(asset, word)
  require word.stands_for(last_month), last_month.first() != '"'
  claim register.is_valid_for(row, asset, last_month)

  prove lane.cost.size > 0

  amount_is_read(lane.cost, row, :cost, asset.cost)
  amount_is_read(lane.salvage, row, :salvage, asset.salvage)
  amount_is_read(lane.accumulated, row, :accumulated, asset.accumulated)

  prove register.says_start(row.unquoted(Int(Column.start)), asset.start) by {
    date_is_meant(lane.start, row.as_written(Int(Column.start)), asset.start)
  }

  prove register.says_life(row.unquoted(Int(Column.life)), asset.life) by {
    life = row.as_written(Int(Column.life))
    prove lane.life.size > 0
    whole_is_number(lane.life.head, life, life.size, asset.life)
  }

  prove word_for(asset.method).stands_for(asset.method.name)
  word_is_read(lane.method, row, :method, word_for(asset.method), asset.method.name)
  prove register.says_rate(row.unquoted(Int(Column.rate)), asset.method, asset.rate) by {
    if asset.method is :declining | :switched { amount_is_read(lane.rate, row, :rate, asset.rate) }
  }

  if lane.closed.size != 0 { word_is_read(lane.closed, row, :closed, word, last_month) }
}
