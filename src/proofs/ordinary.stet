// Why the words that a lane holds say what their cells do.
part of ordinary

// All that a lane knows of one cell.
pub spec data Words { size: Int, head: u64, tail: u64 }

spec fn Cells.words(self, column: Column, k: Lane) -> Words {
  Words {
    size: @starts[Int(column) + 1][k] - @starts[Int(column)][k] - 1,
    head: @heads[Int(column)][k],
    tail: @tails[Int(column)][k],
  }
}

spec fn starts_like(head: u64, cell: [u8]) -> Bool {
  every at in 0..min(cell.size, 8) { byte_of(head, at) == cell[at] }
}

spec fn Words.shows(self, cell: [u8]) -> Bool {
  size = cell.size
  @size == size
    and starts_like(@head, cell)
    and (size < 3 or byte_of(@tail, 0) == cell[size - 3])
    and (size < 2 or byte_of(@tail, 1) == cell[size - 2])
    and (size < 1 or byte_of(@tail, 2) == cell[size - 1])
}

spec fn has_digit(word: u64, place: Int) -> Bool {
  0 <= place < 8 and '0' <= byte_of(word, place) <= '9'
}

spec fn digit_at(word: u64, place: Int) -> Int {
  require 0 <= place < 8

  digits.byte_at(word, place) - '0'
}

// Whether the first `size` bytes are digits that spell `number`.
spec fn is_whole(head: u64, size: Int, number: Int) -> Bool {
  opaque
  1 <= size <= 8
    and (every at in 0..size { has_digit(head, at) })
    and number == digits.leading(head ^ digits.zeros, size)
}

proof fn aligned_is_whole(head: u64, size: Int) {
  require 1 <= size <= 8

  spec values = (head ^ digits.zeros) <<% (8 * (8 - size))
  claim if digits.are_digits(values) { is_whole(head, size, digits.spelled(values)) }

  flipped = head ^ digits.zeros
  prove digits.spelled(values) == digits.leading(flipped, size) by {
    cases size
    unfold digits.leading(flipped, size) 9
  }

  prove if digits.are_digits(values) {
    every at in 0..size { has_digit(head, at) }
  } by {
    cases size
  }
}

proof fn leading_is_value(head: u64, text: [u8], count: Int) {
  require 0 <= count <= min(text.size, 8), starts_like(head, text)
  require every at in 0..count { has_digit(head, at) }
  claim value_of_digits(text[..count], 10) == digits.leading(head ^ digits.zeros, count)

  if count > 0 {
    leading_is_value(head, text, count - 1)
    prove digits.byte_at(head ^ digits.zeros, count - 1) == digit_at(head, count - 1) by {
      cases count
    }

    prove text[..count][..count - 1] == text[..count - 1]
  }
}

proof fn whole_is_number(head: u64, cell: [u8], size: Int, number: Int) {
  require is_whole(head, size, number), size <= cell.size, starts_like(head, cell)
  claim size >= 1 and money.is_number(cell[..size]) and value_of_digits(cell[..size], 10) == number

  leading_is_value(head, cell, size)
}

// Whether the cell ends with a point and digits that take `size` bytes, or else has neither.
spec fn is_fraction(tail: u64, size: Int, cents: Int) -> Bool {
  opaque
  (size == 0 and cents == 0)
    or (size == 2
      and byte_of(tail, 1) == '.'
      and has_digit(tail, 2)
      and cents == 10 * digit_at(tail, 2))
    or (size == 3
      and byte_of(tail, 0) == '.'
      and has_digit(tail, 1)
      and has_digit(tail, 2)
      and cents == 10 * digit_at(tail, 1) + digit_at(tail, 2))
}

spec fn Words.is_amount(self, cents: Int) -> Bool {
  opaque
  size = fraction_size(@tail)
  is_fraction(@tail, size, cents % 100)
    and is_whole(@head, @size - size, cents / 100)
    and cents >= 0
}

spec fn fraction_size(tail: u64) -> Int {
  if byte_of(tail, 0) == '.' { 3 } else if byte_of(tail, 1) == '.' { 2 } else { 0 }
}

pub proof fn amount_is_meant(words: Words, cell: [u8], cents: Int) {
  require words.shows(cell), words.is_amount(cents)
  claim money.meaning(cell) == cents and cell.size > 0 and cell[0] != '"'

  size = fraction_size(words.tail)
  prove is_fraction(words.tail, size, cents % 100)
  whole_is_number(words.head, cell, cell.size - size, cents / 100)
  prove cell[..cell.size - size][0] == cell[0]
  prove if size == 0 { cell[..cell.size] == cell and money.is_number(cell) }
  prove if size == 2 { money.has_decimals(cell, 1) and not money.is_number(cell) }
  prove if size == 3 {
    money.has_decimals(cell, 2) and not money.has_decimals(cell, 1) and not money.is_number(cell)
  }
}
