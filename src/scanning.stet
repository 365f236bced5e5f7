// Finds the rows of CSV text without a branch for each cell. Masks say which commas and line
// endings are outside quotes, and their positions go in a list, of which each row is then a slice.
// From the first blank line, change of line ending or mistake on, the text is left to
// `cells.each_row`.
import masks
import ./cells { Flaw, Row }

// About this many cells are found at a time, so that they and their text stay in the nearest cache.
const cells_at_once = 1024

// The positions of this many of a block's cells are stored whether it has them or not.
const usual_cells = 12

// Some rows, whose cells' starts are `stride` apart.
pub type Rows {
  pub readonly text: [u8],
  starts: [Size],
  pub readonly width: Size,
  stride: Size,
  pub readonly count: Size,
}

// What `get` returns, if it doesn't panic.
pub spec fn Rows.row(self, index: Int) -> Row {
  opaque
  first = index * @stride
  end = first + @width + 1
  Row {
    text: @text,
    starts: if 0 <= first and end <= @starts.size { @starts[first..end] } else { @starts[..0] },
  }
}

pub inline fn Rows.get(self, index: Size) -> Row {
  claim result == @row(index)

  first = index * @stride
  Row { text: @text, starts: @starts[first..first + @width + 1] }
}

// A carriage return counts as ending a cell, so with CR LF each row has an empty one at its end.
type Scanner {
  width: Size,
  starts: List<Size>,   // of cells, from the first row that hasn't been passed on
  count: Size = 1,      // how many of `starts` are in use
  line_ends: Size = 0,  // how many carriage returns and line feeds are among them
  at: Size = 0,         // the next block

  // These say what the block before ended with. The first has every bit set, or none.
  is_quoted: u64 = 0,
  is_after_mark: u64 = 1,
  is_after_closing: u64 = 0,
  has_line_feed: u64 = 0,  // whether its unfinished cell does
}

// Sets each bit that has an odd number of set bits at or below it.
inline fn running_parity(bits: u64) -> u64 {
  var parity = bits
  parity ^= parity <<% 1
  parity ^= parity <<% 2
  parity ^= parity <<% 4
  parity ^= parity <<% 8
  parity ^= parity <<% 16
  parity ^ (parity <<% 32)
}

inline fn marks_in(block: [u8]) -> (u64, u64, u64, u64) {
  require block.size == 64

  (
    masks.bitmask_x64(k => block[k] == ','),
    masks.bitmask_x64(k => block[k] == '"'),
    masks.bitmask_x64(k => block[k] == '\n'),
    masks.bitmask_x64(k => block[k] == '\r'),
  )
}

fn last_marks(rest: [u8]) -> (u64, u64, u64, u64) {
  var block = [u8(0); 64]
  block[..rest.size].copy_from(rest)
  marks_in(block)
}

// Whether any of these quoted cells, whose ends are in the block from `at`, ends with a comma.
inline fn has_ditto(text: [u8], at: Size, ends: u64) -> Bool {
  var rest = ends
  while rest != 0 {
    if text[at + masks.first_set_bit(rest) - 2] == ',' { return true }
    rest = masks.clear_first_set_bit(rest)
  }

  false
}

// Finds more cells, until the list is full or the text ends. Returns false at a stray quote or
// ditto marks.
simd fn Scanner.scan(edit self, text: [u8]) -> Bool {
  var at = @at, count = @count, line_ends = @line_ends
  var is_quoted = @is_quoted, is_after_mark = @is_after_mark, is_after_closing = @is_after_closing
  var has_line_feed = @has_line_feed
  edit starts = @starts[..]
  while at < text.size and count + 64 <= starts.size {
    (commas, quotes, feeds, returns) = if at + 64 <= text.size {
      marks_in(text[at..at + 64])
    } else {
      last_marks(text[at..])
    }

    // An opening quote counts as quoted, and a closing one doesn't.
    (quoted, endings) = (running_parity(quotes) ^ is_quoted, feeds | returns)
    (marks, closing) = (commas | quotes | endings, quotes & ~quoted)
    stray = quotes & quoted & ~((marks <<% 1) | is_after_mark)
    trailing = ((closing <<% 1) | is_after_closing) & ~marks
    if (stray | trailing) != 0 { return false }
    (is_quoted, is_after_mark, is_after_closing) =
      (u64(0) -% (quoted >> 63), marks >> 63, closing >> 63)

    var ends = (commas | endings) & ~quoted
    held = (feeds & quoted) | has_line_feed
    if held != 0 {
      // The addition carries each quoted line feed's bit on to the end of its cell.
      carried = ~ends +% held
      if has_ditto(text, at, carried & ends) { return false }
      has_line_feed = if carried < held { 1 } else { 0 }
    }

    found = ends.count_ones()
    edit slots = starts[count..count + 64]
    for k in 0..usual_cells {
      slots[k] = at + 1 + masks.first_set_bit(ends)
      ends = masks.clear_first_set_bit(ends)
    }

    for k in usual_cells..found {
      slots[k] = at + 1 + masks.first_set_bit(ends)
      ends = masks.clear_first_set_bit(ends)
    }

    count += found
    line_ends += (endings & ~quoted).count_ones()
    at += 64
  }

  (@at, @count, @line_ends, @has_line_feed) = (at, count, line_ends, has_line_feed)
  (@is_quoted, @is_after_mark, @is_after_closing) = (is_quoted, is_after_mark, is_after_closing)
  true
}

// Returns how many rows have been found, or 0 if any of them is irregular. If each has its line
// ending where it should, then there's none left to be anywhere else.
fn Scanner.row_count(self, text: [u8], ending: [u8]) -> Size {
  stride = @width + ending.size - 1
  count = @line_ends / ending.size
  if count * stride >= @count { return 0 }

  // Half of a CR LF is left over only if the scan stopped inside one.
  if @line_ends % ending.size != 0 and text[@starts[@count - 1] - 1] != '\r' { return 0 }
  for row in 0..count {
    end = @starts[row * stride + @width] - 1
    if text[end] != ending[0] or text.get(end + ending.size - 1) != '\n' { return 0 }
  }

  count
}

// Returns where the regular rows end.
fn scan_regular_rows(text: [u8], width: Size, handle: fn(Rows) fails Flaw) -> Size {
  ending = if text.ends_with("\r\n") { "\r\n" } else { "\n" }
  stride = width + ending.size - 1
  var scanner = Scanner { width, starts: List.filled(width + cells_at_once, Size(0)) }
  while scanner.scan(text) {
    count = scanner.row_count(text, ending)
    if count == 0 { break }
    handle(Rows { text, starts: scanner.starts, width, stride, count })
    scanner.count -= count * stride
    scanner.line_ends -= count * ending.size
    scanner.starts.copy_items(count * stride, 0, scanner.count)
  }

  scanner.starts[0]
}

// Passes on the rows that `cells.each_row` would, several at a time, and then fails if it would.
pub fn each_batch(text: [u8], width: Size, handle: fn(Rows) fails Flaw) {
  require width >= 2, text.is_empty() or text.last() == '\n'

  cells.check_utf8(text)
  from = scan_regular_rows(text, width, handle)

  var starts = List<Size>(), mistake: Flaw? = none
  cells.each_row(text, width, row => starts.extend(row.starts), from: from) catch flaw {
    mistake = flaw
  }

  stride = width + 1
  for part in starts.chunks((cells_at_once / stride + 1) * stride) {
    handle(Rows { text, starts: part, width, stride, count: part.size / stride })
  }

  if mistake is some(flaw) { fail flaw }
}

pub fn each_row(text: [u8], width: Size, handle: fn(Row) fails Flaw) {
  each_batch(text, width, rows => {
    for index in 0..rows.count { handle(rows.get(index)) }
  })
}
