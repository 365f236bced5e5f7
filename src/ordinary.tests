import ./cells { Flaw }

const truck = "T1,Fleet,50000.00,5000.5,2026-03-31,60,declining,40,100,1.00,2026-12"
const desk = "D,O,1,0,2026-10-09,1,digits,,0,,"

// Returns whether the row was ordinary. The blank lines give it room.
fn expect_plain_answer(line: [u8], after: Str = "\n\n\n\n\n\n\n\n") -> Bool {
  var is_ordinary = false
  cells.each_row(concat([line, after]), Column.all.size, row => {
    asset = try_read(row, LastMonth("2026-12")) else return
    plain = register.read_asset(row, "2026-12") catch _ { panic("a mistake was accepted") }
    expect asset == plain
    is_ordinary = true
  }) catch Flaw(_) {}

  is_ordinary
}

fn with_cell(line: Str, column: Column, cell: Str) -> Text {
  var parts = line.split(',').list()
  parts[Int(column)] = cell
  parts.join(",")
}

test "usual rows are ordinary" {
  expect expect_plain_answer(each(truck, desk))
  expect expect_plain_answer(with_cell(truck, :cost, "99999999.99"))
  expect expect_plain_answer(with_cell(truck, :method, "switched"))
  expect expect_plain_answer(with_cell(desk, :method, "straight"))
  expect expect_plain_answer(with_cell(truck, :rate, each("0.01", "12.5", "1200.00")))
}

test "a row with any byte changed, added or removed is read as the plain reader would, or left to it" {
  line =
    each(truck, desk, with_cell(desk, :method, "straight"), with_cell(truck, :method, "switched"))
  for at in 0..line.size {
    (before, after) = (line.bytes[..at], line.bytes[at..])
    _ = expect_plain_answer(before + after[1..])
    for byte in "\u{0} \"-./0129:Ggi".bytes {
      _ = expect_plain_answer(concat([before, [byte], after]))
      _ = expect_plain_answer(concat([before, [byte], after[1..]]))
    }
  }
}

test "so is every month and day" {
  for year in ["0000", "0001", "2024", "2100", "9999"] {
    for month in 0..20 {
      for day in [0, 1, 28, 29, 30, 31, 32, 99] {
        _ = expect_plain_answer(
          with_cell(desk, :start, "{year}-{month.zero_pad(2)}-{day.zero_pad(2)}")
        )
      }
    }
  }
}

table Token | text: Str {
  zero      | "0"
  one       | "1"
  nines     | "999"
  point     | "."
  quote     | "\""
}

test "so is anything like a number, in any cell, even at the end of the text" (
  tokens: List<Token>,
) {
  cell = tokens.first_items(7).map(token => token.text).join("")
  for column in Column.all {
    _ = expect_plain_answer(with_cell(with_cell(truck, :cost, "99999999"), column, cell))
    _ = expect_plain_answer(with_cell(",,,,,,,,,,", column, cell), "\n")
    _ = expect_plain_answer(with_cell("a,b,,,,,,,,,", column, cell), "\n".repeat(1 + tokens.size))
  }
}
