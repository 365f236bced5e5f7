// Reads a CSV file in pieces of whole rows, which different cores can then work on.
import io
import system
import ./cells { Flaw }

// A mistake in an input file, for which the whole run is refused.
pub data Refusal { file: Text, line: Int, message: Text }

Refusal is Shown {
  fn text(self) -> LogLine { "{@file}, line {@line}: {system.unquoted_line(@message)}" }
}

// Where a piece is in a file that can be read again.
pub data Span { at: Size, size: Size }

pub data Piece { file: Text, first_line: Int, text: List<u8>, span: Span? = none }

pub fn Piece.new(file: Str, first_line: Int, take text: List<u8>) -> Piece {
  Piece { file, first_line, text }
}

pub fn Piece.empty() -> Piece { Piece("", 1, []) }

pub fn Piece.refusal(self, flaw: Flaw) -> Refusal {
  line = @first_line + cells.count_of(@text[..flaw.at], '\n')
  Refusal { file: @file, line, message: flaw.message }
}

// Its reads block, so that cores can take turns at it under a lock.
pub type Source {
  file: io.File,
  opened: io.Stat,
  end: Size?,  // the file's size when it was opened, unless it's a pipe or the like
  position: Size = 0,
  has_ended: Bool = false,
  unread: List<u8> = [],  // what's been taken from the file and isn't in a piece yet
  next_line: Int = 1,
}

pub fn Source.open(path: Path) -> Source {
  file = io.open(path)
  opened = file.stat()
  end: Size? = if opened.kind is :file and opened.size > 0 { Size(opened.size) } else { none }
  Source { file, opened, end }
}

pub fn Source.first_row(edit self) -> Piece {
  var piece = Piece.empty()
  _ = @cut(4096, edit piece, text => cells.end_of_first_row(text))
  piece
}

// Fills `piece` with about `size` bytes, or more if one row is longer. Returns false at the end.
pub fn Source.next(edit self, size: Size, edit piece: Piece) -> Bool {
  require size > 0

  if @has_ended and @unread.is_empty() { return false }

  // After a stray quote, every line feed in the file may seem to be quoted.
  @cut(size, edit piece, text => cells.end_of_last_row(text) else cells.end_of_first_row(text))
}

pub fn Source.read_again(self, span: Span) -> List<u8> {
  var text = @file.read_exact(span.at, span.size) else fail @changed()
  end_last_line(edit text)
  text
}

// A carriage return at the end of the file has to stay a stray one, which a line feed would hide.
fn end_last_line(edit text: List<u8>) {
  if text.last() == '\n' { return }
  text.extend(if text.last() == '\r' { "\r\n" } else { "\n" })
}

pub fn Source.changed(self) -> io.Error { @file.error(:changed) }

fn Source.has_changed(self) -> Bool {
  if @opened.kind is not :file { return false }
  now = @file.stat()
  now.size != @opened.size or now.modified != @opened.modified
}

// Reads until `find_end` finds where the piece ends, or else the file does. Returns false if there
// was nothing left, and then the piece is a blank line.
fn Source.cut(edit self, size: Size, edit piece: Piece, find_end: fn([u8]) -> Size?) -> Bool {
  // The old bytes stay, since growing the list again would fill it with zeros first.
  edit text = piece.text
  text.truncate(size)
  text.grow_to(size, 0)

  var filled = @fill(edit text)
  loop {
    if find_end(text[..filled]) is some(end) {
      @unread = text[end..filled] + @unread
      filled = end
      break
    }

    if filled < text.size { break }
    text.grow_by(filled, 0)
    filled += @fill(edit text[filled..])
  }

  text.truncate(filled)
  end_last_line(edit text)
  piece.file = @file.name
  piece.span = @end.map(_ => Span { at: @position - @unread.size - filled, size: filled })
  piece.first_line = @next_line
  @next_line += cells.count_of(piece.text, '\n')
  filled > 0
}

// Only fills less than all of `into` at the end of the file.
fn Source.fill(edit self, edit into: [u8]) -> Size {
  kept = min(@unread.size, into.size)
  into[..kept].copy_from(@unread[..kept])
  @unread.remove_range(0, kept)
  if @has_ended { return kept }

  room = into.size - kept
  wanted = if @end is some(end) { min(room, end - @position) } else { room }
  count = match Disk.read_at(@file.handle, @position, edit into[kept..kept + wanted]) {
    :ok(n) => n
    :failed(reason) => fail @file.error(reason)
  }

  // Part of a file mustn't pass for the whole, nor parts of two versions for one.
  if (count < wanted and @end is not none) or @has_changed() { fail @changed() }
  @position += count
  @has_ended = count < room
  kept + count
}
