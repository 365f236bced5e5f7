// Reads a CSV file in pieces of whole rows, which different cores can then work on.
import io
import system
import ./cells { Flaw }

// A mistake in an input file, for which the whole run is refused.
pub data Refusal { file: Text, line: Int, message: Text }

Refusal is Shown {
  fn text(self) -> LogLine { "{@file}, line {@line}: {system.unquoted_line(@message)}" }
}

pub data Piece { file: Text, first_line: Int, line_count: Size, text: List<u8> }

pub fn Piece.new(file: Str, first_line: Int, take text: List<u8>) -> Piece {
  Piece { file, first_line, line_count: cells.count_of(text, '\n'), text }
}

pub fn Piece.empty() -> Piece { Piece("", 1, []) }

pub fn Piece.refusal(self, flaw: Flaw) -> Refusal {
  line = @first_line + cells.count_of(@text[..flaw.at], '\n')
  Refusal { file: @file, line, message: flaw.message }
}

pub type Source { reader: io.Reader, next_line: Int = 1 }

pub fn Source.open(path: Path) -> Source { Source { reader: io.reader(path) } }

pub fn Source.first_line(edit self) -> Piece { @piece_of(@reader.read_until('\n') else []) }

// Returns about `size` bytes, or more if one row is longer.
pub fn Source.next(edit self, size: Size) -> Piece? {
  require size > 0

  var wanted = size
  while @reader.fill(wanted) >= wanted {
    if cells.end_of_last_row(@reader.buffered()[..wanted]) is some(end) { return @cut(end) }
    wanted *= 2
  }

  rest = @reader.buffered().size
  if rest == 0 { none } else { @cut(rest) }
}

pub fn Source.rest(edit self) -> Piece { @cut(@reader.fill(Size.largest())) }

fn Source.cut(edit self, size: Size) -> Piece {
  text = copy @reader.buffered()[..size]
  @reader.skip(size)
  @piece_of(text)
}

fn Source.piece_of(edit self, take text: List<u8>) -> Piece {
  if text.last() != '\n' { text.push('\n') }
  piece = Piece(@reader.name, @next_line, text)
  @next_line += piece.line_count
  piece
}
