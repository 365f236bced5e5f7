// Finds the rows and cells of CSV text, 64 bytes at a time and without copying. The csv library
// makes a Text of each cell, and doesn't say where it was, which rewriting a row needs.
import masks

// A mistake in a file, at this offset in the text that was being read.
pub data Flaw { at: Size, message: Text }

// Cell n starts at `starts[n]`, and ends one byte before `starts[n + 1]`.
pub data Row { text: [u8], starts: [Size] }

// These say for any row what the functions below return, where they don't panic.
pub spec fn Row.position(self, column: Int) -> Int { @starts.get(column) else 0 }

pub spec fn Row.between(self, start: Int, end: Int) -> [u8] {
  if 0 <= start <= end <= @text.size { @text[start..end] } else { [] }
}

pub spec fn Row.as_written(self, column: Int) -> [u8] {
  @between(@position(column), @position(column + 1) - 1)
}

pub spec fn Row.unquoted(self, column: Int) -> [u8] { inside_quotes(@as_written(column)) }

pub spec fn inside_quotes(written: [u8]) -> [u8] {
  if written.size >= 2 and written[0] == '"' { written[1..written.size - 1] } else { written }
}

pub inline fn Row.start_of(self, column: Size) -> Size { @starts[column] }

pub inline fn Row.end_of(self, column: Size) -> Int { @starts[column + 1] - 1 }

pub inline fn Row.end(self) -> Int { @end_of(@starts.size - 2) }

// The cells from `first` to `last` as they're written, with their quotes and commas.
pub inline fn Row.written(self, first: Size, last: Size) -> [u8] {
  @text[@start_of(first)..@end_of(last)]
}

// The rest of the row after this cell, from the next comma on.
pub fn Row.after(self, column: Size) -> [u8] { @text[@end_of(column)..@end()] }

pub fn Row.without_first_cell(self) -> Row { Row { text: @text, starts: @starts[1..] } }

// A cell without the quotes around it. A quote inside it stays doubled, so two cells are equal
// just when their values are.
pub inline fn Row.cell(self, column: Size) -> [u8] {
  claim result == @unquoted(column)

  without_quotes(@written(column, column))
}

pub inline fn Row.is_blank(self, column: Size) -> Bool {
  size = @end_of(column) - @start_of(column)
  size == 0 or (size == 2 and @text[@start_of(column)] == '"')
}

pub inline fn without_quotes(written: [u8]) -> [u8] {
  if written.first() == '"' { written[1..written.size - 1] } else { written }
}

pub fn Row.flaw(self, message: Str) -> Flaw { Flaw { at: @starts[0], message } }

// The value of what `Row.cell` returned.
pub fn value_of(cell: [u8]) -> Text { cell.replace(`""`, `"`).utf8_lossy() }

// Has a bit for each comma, quote, line feed and carriage return among the 64 bytes from `at`.
inline fn marks_at(text: [u8], at: Size) -> u64 {
  if text.size - at < 64 { return last_marks(text[at..]) }
  block = text[at..at + 64]
  masks.bitmask_x64(k => is_mark(block[k]))
}

fn last_marks(rest: [u8]) -> u64 { masks.bitmask_x64(k => k < rest.size and is_mark(rest[k])) }

inline fn is_mark(byte: u8) -> Bool {
  (byte == ',') | (byte == '"') | (byte == '\n') | (byte == '\r')
}

// A stray quote has to be refused, since two of them would hide the rows between them.
fn check_quote(text: [u8], at: Size, is_closing: Bool) {
  if is_closing {
    if text.get(at + 1) is some(',' | '"' | '\n' | '\r') { return }
    fail Flaw { at, message: "there's text after a closing quote" }
  }

  if at == 0 or text[at - 1] is ',' | '"' | '\n' { return }
  fail Flaw { at, message: "a cell with a quote in it has to be in quotes, with that one doubled" }
}

// Outside quotes, a carriage return has to be part of a line ending. A spreadsheet would split the
// row at any other.
inline fn is_stray_return(text: [u8], at: Size) -> Bool {
  text[at] == '\r' and text.get(at + 1) != '\n'
}

pub fn stray_return(at: Size) -> Flaw {
  Flaw { at, message: "a carriage return outside quotes isn't followed by a line feed" }
}

// Two ditto marks on different lines make one quoted cell of all that's between them, which is
// valid CSV but hides a row. `at` is where the first one's row starts.
pub fn ditto_marks(at: Size) -> Flaw {
  message = "a quoted cell holds a line break and ends with a comma. "
    + "If its quotes are ditto marks, write out what they stand for"
  Flaw { at, message }
}

pub fn check_utf8(text: [u8], from: Size = 0) {
  at = text[from..].find_invalid_utf8() else return
  fail Flaw { at: from + at, message: "the text isn't UTF-8" }
}

// Passes on each row, which has to have `width` cells. Blank lines are skipped. This is the plain
// reader, which says what every mistake is. A row has to start at `from`.
pub simd fn each_row(text: [u8], width: Size, handle: fn(Row) fails Flaw, from: Size = 0) {
  require width >= 2, text.is_empty() or text.last() == '\n'

  check_utf8(text, from)

  var starts = List.filled(width + 1, from), count: Size = 0, is_quoted = false
  var has_line_feed = false  // whether this cell does
  for block in from..text.size by 64 {
    var marks = marks_at(text, block)
    while marks != 0 {
      at = block + masks.first_set_bit(marks)
      marks = masks.clear_first_set_bit(marks)
      mark = text[at]
      if mark == '"' {
        check_quote(text, at, is_quoted)
        is_quoted = not is_quoted
        if has_line_feed and not is_quoted and text[at + 1] != '"' {
          if text[at - 1] == ',' { fail ditto_marks(starts[0]) }
          has_line_feed = false
        }
      } else if is_quoted {
        if mark == '\n' { has_line_feed = true }
      } else if mark == ',' {
        count += 1
        if count < width { starts[count] = at + 1 }
      } else if mark == '\r' {
        if is_stray_return(text, at) { fail stray_return(at) }
      } else {
        end = if at > 0 and text[at - 1] == '\r' { at - 1 } else { at }
        if count + 1 == width {
          starts[width] = end + 1
          handle(Row { text, starts })
        } else if end > starts[0] {
          fail Flaw { at: starts[0], message: "expected {width} cells, but found {count + 1}" }
        }

        (starts[0], count) = (at + 1, 0)
      }
    }
  }

  if is_quoted {
    fail Flaw { at: starts[0], message: "a quote is never closed" }
  }
}

pub simd fn count_of(text: [u8], byte: u8) -> Size {
  var count: Size = 0, at: Size = 0
  while at + 64 <= text.size {
    block = text[at..at + 64]
    count += masks.bitmask_x64(k => block[k] == byte).count_ones()
    at += 64
  }

  count + text[at..].count(each => each == byte)
}

// Returns where the first row ends. One with a stray quote or carriage return ends with that line,
// since it's going to be refused.
pub fn end_of_first_row(text: [u8]) -> Size? {
  row = text.strip_prefix("\u{feff}") else text
  var is_quoted = false, is_broken = false
  for at, byte in row {
    if byte == '\n' and (is_broken or not is_quoted) { return text.size - row.size + at + 1 }
    if not is_quoted and is_stray_return(row, at) { is_broken = true }
    if byte != '"' { continue }
    check_quote(row, at, is_quoted) catch _ { is_broken = true }
    is_quoted = not is_quoted
  }

  none
}

// Returns where the last whole row ends, in text that begins with a row.
pub fn end_of_last_row(text: [u8]) -> Size? {
  var is_quoted = count_of(text, '"') % 2 == 1
  for at, byte in reverse text {
    if byte == '"' { is_quoted = not is_quoted }
    if byte == '\n' and not is_quoted { return at + 1 }
  }

  none
}
