import ./cells { Flaw }

const truck = "T1,Fleet,50000.00,5000.5,2026-03-31,60,declining,40,100,1.00,2026-12"
const desk = "D,O,1,0,2026-10-09,1,digits,,0,,"

// Returns whether the row was ordinary. The blank lines give it room.
fn expect_plain_answer(line: [u8], after: Str = "\n\n\n\n\n\n\n\n") -> Bool {
  var reader = Reader("2026-12"), batch = Batch(), count = 0
  scanning.each_batch(concat([line, after]), column_count, rows => {
    expected = List.filled_by(
      rows.count,
      index => register.read_asset(rows.get(index), "2026-12"),
    ) catch flaw {
      expect reader.read(rows, edit batch) fails Flaw { .. }
      return
    }

    reader.read(rows, edit batch) catch _ { panic("a valid row was refused") }
    expect List.filled_by(batch.size, index => batch.get(index)) == expected
    count += rows.count
  }) catch Flaw(_) {}

  count > 0 and reader.plain_count == 0
}

fn with_cell(line: Str, column: Column, cell: Str) -> Text {
  var parts = line.split(',').list()
  parts[Int(column)] = cell
  parts.join(",")
}

test "usual rows are ordinary" {
  expect expect_plain_answer(each(truck, desk))
  expect expect_plain_answer(with_cell(truck, :cost, "99999999.99"))
  expect expect_plain_answer(with_cell(truck, :method, "switched"))
  expect expect_plain_answer(with_cell(desk, :method, "straight"))
  expect expect_plain_answer(with_cell(truck, :rate, each("1", "12.5", "1200.00")))
}

test "a name with a space inside it is ordinary, but not one with a space at either end" {
  column = each(Column.id, Column.department)
  expect expect_plain_answer(with_cell(truck, column, each("a b", `"a b"`, `""" a """`)))
  expect not expect_plain_answer(with_cell(truck, column, each(" ", " a", "a ", `" a"`, `"a "`)))
}

test "a rate that's out of range isn't ordinary" {
  line = with_cell(truck, :method, each("declining", "switched"))
  expect not expect_plain_answer(with_cell(line, :rate, each("0.01", "0.99", "1200.01")))
}

test "a row with any byte changed, added or removed is read as the plain reader would, or left to it" {
  line =
    each(truck, desk, with_cell(desk, :method, "straight"), with_cell(truck, :method, "switched"))
  for at in 0..line.size {
    (before, after) = (line.bytes[..at], line.bytes[at..])
    _ = expect_plain_answer(before + after[1..])
    for byte in "\u{0} \"-./0129:Ggi".bytes {
      _ = expect_plain_answer(concat([before, [byte], after]))
      _ = expect_plain_answer(concat([before, [byte], after[1..]]))
    }
  }
}

test "a mistake is found in any lane" {
  blank = each("", `""`)
  for before in 0..2 * width {
    for column in [Column.id, Column.department, Column.salvage] {
      _ = expect_plain_answer("{truck}\n".repeat(before) + with_cell(truck, column, blank))
    }

    expect expect_plain_answer("{truck}\n".repeat(before) + desk)
  }
}

test "every month and day is read as the plain reader would" {
  for year in ["0000", "0001", "2024", "2100", "9999"] {
    for month in 0..20 {
      for day in [0, 1, 28, 29, 30, 31, 32, 99] {
        _ = expect_plain_answer(
          with_cell(desk, :start, "{year}-{month.zero_pad(2)}-{day.zero_pad(2)}")
        )
      }
    }
  }
}

table Token | text: Str {
  zero      | "0"
  one       | "1"
  nines     | "999"
  point     | "."
  quote     | "\""
}

test "anything like a number is read as the plain reader would, in any cell, even at the text's end" (
  tokens: List<Token>,
) {
  cell = tokens.first_items(7).map(token => token.text).join("")
  for column in Column.all {
    _ = expect_plain_answer(with_cell(with_cell(truck, :cost, "99999999"), column, cell))
    _ = expect_plain_answer(with_cell(",,,,,,,,,,", column, cell), "\n")
    _ = expect_plain_answer(with_cell("a,b,,,,,,,,,", column, cell), "\n".repeat(1 + tokens.size))
  }
}

expect column_count == Column.all.size
