import csv
import system { FakeDisk }
import tasks
import ./register { Header }
import ./tokens { Token, joined }

const file = "a,b\n1,\"two\nlines\"\n\n2,\"\"\"\"\r\n3,a row that's longer than most pieces\n4,end"

fn disk_with_file() -> FakeDisk {
  var disk = FakeDisk.new()
  disk.files["in.csv"] = file.bytes
  disk
}

with Fs, Disk, FileInfo, FileControl = disk_with_file()

test "pieces of any size hold whole rows, lose nothing and know their lines" {
  var source = Source.open("in.csv"), seen = source.first_row().text, rows = 0
  expect seen == "a,b\n".bytes
  size = each(1..file.size + 2)
  var piece = Piece.empty()
  while source.next(size, edit piece) {
    expect piece.first_line == 1 + seen.count(byte => byte == '\n')
    cells.each_row(piece.text, 2, _ => { rows += 1 })
    expect source.read_again(piece.span else panic("it's a file")) == piece.text
    seen.extend(piece.text)
  }

  expect seen.utf8_lossy() == "{file}\n" and rows == 4
}

fn all_of(edit source: Source) -> Text {
  var text = "", piece = Piece.empty()
  while source.next(16, edit piece) { text.add(piece.text.utf8_lossy()) }
  text
}

test "a file that grows while it's read is an error" {
  var grown = Source.open("in.csv")
  io.open_to_write("in.csv").add("\n5,late")
  expect all_of(edit grown) fails io.Error { reason: :changed, .. }
}

test "a file that shrinks while it's read is an error" {
  var shrunk = Source.open("in.csv")
  io.open_to_write("in.csv").resize(4)
  expect all_of(edit shrunk) fails io.Error { reason: :changed, .. }
}

test "whatever is written meanwhile, the pieces are the file as it is at the end, or an error" (
  pieces_before: u8,
  at: u8,
  bytes: List<u8>,
) {
  var source = Source.open("in.csv"), piece = Piece.empty(), seen = List<u8>()
  for _ in 0..pieces_before % 4 {
    expect source.next(8, edit piece)
    seen.extend(piece.text)
  }

  _ = tasks.sleep(1s)
  io.open_to_write("in.csv").write_at(Int(at) % (file.size + 1), bytes)
  while (source.next(8, edit piece) catch io.Error { reason: :changed, .. } { return }) {
    seen.extend(piece.text)
  }

  var now = io.read("in.csv")
  if now.last() == '\r' { now.push('\r') }
  if now.last() != '\n' { now.push('\n') }
  expect seen == now
}

test "any header that the csv library writes is read back, and the rows start after it" (
  own: List<List<Token>>,
  has_mark: Bool,
  is_quoted: Bool,
) {
  names = own.map(tokens => joined(tokens))
  var header = "{if has_mark { "\u{feff}" } else { "" }}{if is_quoted { `"a"` } else { "a" }},"
  csv.add_exact_row(edit header, [Text("b")] + names, ',')
  io.save("in.csv", "{header}the rows\n")

  var source = Source.open("in.csv")
  line = source.first_row().text
  if names.any(name => name.contains("\n") and name.ends_with(",")) {
    expect Header.parse(line, ["a", "b"]) fails Flaw { at: 0, .. }
  } else {
    expect Header.parse(line, ["a", "b"]).own_columns == names
  }

  expect all_of(edit source) == "the rows\n"
}

test "a stray quote doesn't pull the rest of the file into its piece" {
  io.save("in.csv", "1,27\" screen\n" + "2,desk\n".repeat(100))
  var source = Source.open("in.csv"), piece = Piece.empty()
  expect source.next(32, edit piece) and piece.text.size <= 32
  expect cells.each_row(piece.text, 2, _ => {}) fails Flaw { at: 4, .. }
}

fn flaw_in(text: [u8]) -> Flaw? {
  cells.each_row(text, 2, _ => {}) catch flaw { return flaw }
  none
}

// Ditto marks would be reported before a quote that's left open, so quoted commas are taken out.
fn leaves_quote_open(row: Str) -> Bool {
  var parts = List<Text>()
  for index, part in row.split('"').list() {
    parts.push(if index % 2 == 1 { part.replace(",", "x") } else { part })
  }

  flaw_in(parts.join(`"`))?.message == "a quote is never closed"
}

test "ditto marks are reported before a quote that's left open in their row" {
  row = "\"\n,\",\"\n"
  expect leaves_quote_open(row) and flaw_in(row) == cells.ditto_marks(0)
}

// Only a quoted cell that's still open can take the lines after it.
test "whatever a row holds, pieces stay small and have the whole file's first mistake" (
  tokens: List<Token>,
  size: u8,
) {
  row = "{joined(tokens.filter(token => token is not :long).first_items(8))}\n"
  text = "1,a\n{row}{"2,b\n".repeat(100)}"
  io.save("in.csv", text)
  is_open = leaves_quote_open(row)

  var source = Source.open("in.csv"), piece = Piece.empty(), at: Size = 0, found: Flaw? = none
  while found is none and source.next(1 + size % 32, edit piece) {
    expect is_open or piece.text.size <= 64
    found = flaw_in(piece.text).map(flaw => Flaw { ..flaw, at: at + flaw.at })
    at += piece.text.size
  }

  expect found == flaw_in(text)
}
