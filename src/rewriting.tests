import ./money

fn rewritten(line: Str, charge: Charge, ending: Str = "\n") -> Text {
  var out = RowWriter("what was here before".bytes, "2027-01", ending)
  cells.each_row(line, Column.all.size + 1, row => {
    out.write(row, register.read_asset(row, "2026-12").after(charge), charge)
  })

  out.finish().utf8_lossy()
}

test "a row is rewritten around the cells that change" {
  truck = "T1,Fleet,50000,5000.5,2026-03-31,60,declining,40,100.00,,2026-12,\"red, dented\"\r\n"
  expect rewritten(truck, Charge { cents: 5, switches: true })
    == "T1,Fleet,50000,5000.5,2026-03-31,60,switched,40,100.05,0.05,2027-01,\"red, dented\"\n"
}

test "rows of any length are rewritten, with amounts of any length" {
  for size in 1..120 {
    terms = "{"T".repeat(size)},F,92233720368547758.07,0,2026-03-31,6,digits,"
    (note, cents) = ("n".repeat(size / 2), 10.pow(size % 19) - size % 2)
    amount = money.text(cents)
    expect rewritten("{terms},0,,,{note}\n".repeat(3), Charge { cents }, "\r\n")
      == "{terms},{amount},{amount},2027-01,{note}\r\n".repeat(3)
  }
}

const most = Int.max_value()

// Writes the row 50 times, with the largest `accumulated` and `charge`. A buffer that has to grow
// gets bytes to spare, so this starts with each size that's near the first row's.
fn expect_room(line: Str, set: NewCells, expected: Str) {
  for size in expected.size - 100..expected.size + 300 {
    var out = RowWriter(List.filled(max(size, 0), u8(0)), "2027-01", "\r\n")
    cells.each_row(line.repeat(50), Column.all.size, row => {
      asset = Asset { ..register.read_asset(row, ""), cost: most, accumulated: most }
      out.write(row, asset, Charge { cents: most }, set)
    })

    expect out.finish().utf8_lossy() == expected.repeat(50)
  }
}

test "there's room for a row that grows as much as a new life can make it" {
  amount = money.text(most)
  expect_room(
    "A,B,{amount},0,2026-03-31,1,digits,,0,,\n",
    NewCells { life: most },
    "A,B,{amount},0,2026-03-31,{most},digits,,{amount},{amount},2027-01\r\n",
  )
}

test "there's room if a change sets every cell that it can, to the longest that it can" {
  (department, both) = ("d".repeat(each(1, 5000)), "{money.text(most)},{money.text(most)}")
  expect_room(
    "A,B,1,0,2026-03-31,1,digits,,0,,\n",
    NewCells { department: department.bytes, cost: most, salvage: most, life: most },
    "A,{department},{both},2026-03-31,{most},digits,,{both},2027-01\r\n",
  )
}
