import ./money

fn rewritten(line: Str, charge: Charge, ending: Str = "\n") -> Text {
  var out = RowWriter("what was here before".bytes, "2027-01", ending)
  cells.each_row(line, Column.all.size + 1, row => {
    out.make_room(1, row.end() - row.start_of(0) + 1)
    out.write(row, register.read_asset(row, "2026-12").after(charge), charge, false)
  })

  out.finish().utf8_lossy()
}

test "a row is rewritten around the cells that change" {
  truck = "T1,Fleet,50000,5000.5,2026-03-31,60,declining,40,100.00,,2026-12,\"red, dented\"\r\n"
  expect rewritten(truck, Charge { cents: 5, switches: true })
    == "T1,Fleet,50000,5000.5,2026-03-31,60,switched,40,100.05,0.05,2027-01,\"red, dented\"\n"
}

test "rows of any length are rewritten, with amounts of any length" {
  for size in 1..120 {
    terms = "{"T".repeat(size)},F,92233720368547758.07,0,2026-03-31,6,digits,"
    (note, cents) = ("n".repeat(size / 2), 10.pow(size % 19) - size % 2)
    amount = money.text(cents)
    expect rewritten("{terms},0,,,{note}\n".repeat(3), Charge { cents }, "\r\n")
      == "{terms},{amount},{amount},2027-01,{note}\r\n".repeat(3)
  }
}

test "there's room for a row that grows as much as any can" {
  var out = RowWriter([], "2027-01", "\r\n")
  (line, most) = ("A,B,92233720368547758.07,0,2026-03-31,1,digits,,0,,\n", Int.max_value())
  out.make_room(50, 50 * line.size)
  cells.each_row(line.repeat(50), Column.all.size, row => {
    asset = Asset { ..register.read_asset(row, ""), accumulated: most, life: most }
    out.write(row, asset, Charge { cents: most }, true)
  })

  amount = money.text(most)
  expect out.finish().utf8_lossy()
    == "A,B,{amount},0,2026-03-31,{most},digits,,{amount},{amount},2027-01\r\n".repeat(50)
}

test "there's room if a change sets every cell that it can, to the longest that it can" {
  var out = RowWriter([], "2027-01", "\r\n")
  (line, most) = ("A,B,1,0,2026-03-31,1,digits,,0,,\n", Int.max_value())
  department = "d".repeat(each(1, 5000))
  out.make_room(50, 50 * line.size)
  cells.each_row(line.repeat(50), Column.all.size, row => {
    asset = Asset { ..register.read_asset(row, ""), cost: most, accumulated: most, life: most }
    out.write_head(row, Head { department: department.bytes, cost: most, salvage: most })
    out.write(row, asset, Charge { cents: most }, true, first: :start)
  })

  both = "{money.text(most)},{money.text(most)}"
  expect out.finish().utf8_lossy()
    == "A,{department},{both},2026-03-31,{most},digits,,{both},2027-01\r\n".repeat(50)
}
