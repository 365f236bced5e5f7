// Finds the rows of CSV text without a branch for each cell. Masks say which commas and line feeds
// are outside quotes, and their positions go in a list, of which each row is then a slice. From the
// first blank line or mistake on, it leaves the text to `cells.each_row`.
import masks
import ./cells { Flaw, Row }

// About this many cells are found at a time, so that they and their text stay in the nearest cache.
const cells_at_once = 1024

// The positions of this many of a block's cells are stored whether it has them or not.
const usual_cells = 12

type Scanner {
  width: Size,
  starts: List<Size>,  // of cells, from the first row that hasn't been passed on
  count: Size = 1,     // how many of `starts` are in use
  rows: Size = 0,      // how many line feeds are among them
  at: Size = 0,        // the next block

  // These say what the block before ended with. The first has every bit set, or none.
  is_quoted: u64 = 0,
  is_after_mark: u64 = 1,
  is_after_closing: u64 = 0,
}

// Sets each bit that has an odd number of set bits at or below it.
inline fn running_parity(bits: u64) -> u64 {
  var parity = bits
  parity ^= parity <<% 1
  parity ^= parity <<% 2
  parity ^= parity <<% 4
  parity ^= parity <<% 8
  parity ^= parity <<% 16
  parity ^ (parity <<% 32)
}

inline fn marks_in(block: [u8]) -> (u64, u64, u64) {
  require block.size == 64

  (
    masks.bitmask_x64(k => block[k] == ','),
    masks.bitmask_x64(k => block[k] == '"'),
    masks.bitmask_x64(k => block[k] == '\n'),
  )
}

fn last_marks(rest: [u8]) -> (u64, u64, u64) {
  var block = [u8(0); 64]
  block[..rest.size].copy_from(rest)
  marks_in(block)
}

fn is_crlf_at_each(text: [u8], block: Size, positions: u64) -> Bool {
  var left = positions
  while left != 0 {
    if not text[block + masks.first_set_bit(left)..].starts_with("\r\n") { return false }
    left = masks.clear_first_set_bit(left)
  }

  true
}

// Finds more cells, until the list is full or the text ends. Returns false at a stray quote.
simd fn Scanner.scan(edit self, text: [u8]) -> Bool {
  var at = @at, count = @count, rows = @rows
  var is_quoted = @is_quoted, is_after_mark = @is_after_mark, is_after_closing = @is_after_closing
  edit starts = @starts[..]
  while at < text.size and count + 64 <= starts.size {
    (commas, quotes, line_feeds) = if at + 64 <= text.size {
      marks_in(text[at..at + 64])
    } else {
      last_marks(text[at..])
    }

    // An opening quote counts as quoted, and a closing one doesn't.
    quoted = running_parity(quotes) ^ is_quoted
    (marks, closing) = (commas | quotes | line_feeds, quotes & ~quoted)
    stray = quotes & quoted & ~((marks <<% 1) | is_after_mark)
    trailing = ((closing <<% 1) | is_after_closing) & ~marks
    if (stray | trailing) != 0 {
      if stray != 0 or not is_crlf_at_each(text, at, trailing) { return false }
    }

    (is_quoted, is_after_mark, is_after_closing) =
      (u64(0) -% (quoted >> 63), marks >> 63, closing >> 63)

    var ends = (commas | line_feeds) & ~quoted
    found = ends.count_ones()
    edit slots = starts[count..count + 64]
    for k in 0..usual_cells {
      slots[k] = at + 1 + masks.first_set_bit(ends)
      ends = masks.clear_first_set_bit(ends)
    }

    for k in usual_cells..found {
      slots[k] = at + 1 + masks.first_set_bit(ends)
      ends = masks.clear_first_set_bit(ends)
    }

    count += found
    rows += (line_feeds & ~quoted).count_ones()
    at += 64
  }

  (@at, @count, @rows) = (at, count, rows)
  (@is_quoted, @is_after_mark, @is_after_closing) = (is_quoted, is_after_mark, is_after_closing)
  true
}

// If every row has a line feed where it should, then there's none left to be anywhere else.
fn Scanner.has_whole_rows(self, text: [u8]) -> Bool {
  if @rows == 0 or @rows * @width >= @count { return false }
  for row in 1..=@rows {
    if text[@starts[row * @width] - 1] != '\n' { return false }
  }

  true
}

fn Scanner.drop_rows(edit self) {
  used = @rows * @width
  @count -= used
  @starts.copy_items(used, 0, @count)
  @rows = 0
}

// Does what `cells.each_row` does.
pub inline fn each_row(text: [u8], width: Size, handle: fn(Row) fails Flaw) {
  require width >= 2, text.is_empty() or text.last() == '\n'

  cells.check_utf8(text)

  var scanner = Scanner { width, starts: List.filled(width + cells_at_once, Size(0)) }
  while scanner.scan(text) and scanner.has_whole_rows(text) {
    for row in 0..scanner.rows {
      edit starts = scanner.starts[row * width..(row + 1) * width + 1]

      // The last cell ends before any carriage return, but the next row starts where it did.
      next = starts[width]
      starts[width] = next - Int(text[next - 2] == '\r')
      handle(Row { text, starts })
      starts[width] = next
    }

    scanner.drop_rows()
  }

  cells.each_row(text, width, handle, from: scanner.starts[0])
}
