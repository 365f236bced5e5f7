// No asset is charged twice for a month, by closing that month again or by listing it twice.
import server/scenarios { CommandResult }
import ../main { with_tool }
import ./helpers {
  changes_of, close_month, december, january, new_asset, refused, register_of, repeated_id,
  simd_or_plain,
}

test "closing a month twice is refused, and writes nothing" with scenarios {
  message = `closed is "2027-01", but has to be the month before this one, 2026-12`
  with_tool(() => { expect close_month(january) == refused("in.csv", 2, message) })
}

const blank_closed =
  "closed is blank, but accumulated isn't 0. Fill in the last month that was charged"

test "closing a month again is refused after its cell was cleared" with scenarios {
  with_tool(() => {
    expect close_month(register_of("A,Ops,1200,0,2027-01-01,12,straight,,100.00,100.00,\n"))
      == refused("in.csv", 2, blank_closed)
  })
}

test "an asset with any charges has to say its month, even if it's fully charged or sold"
    with scenarios {
  rows = """
    A,Ops,1200,0,2027-01-01,12,straight,,0,,
    B,Ops,1200,0,2026-12-01,12,straight,,{each("0.01", "1200")},,
    """
  changes = changes_of(each("", "sell,B,,,,,,,,900\n"))
  with_tool(() => {
    expect close_month(register_of(rows), changes, simd_or_plain())
      == refused("in.csv", 3, blank_closed)
  })
}

test "an asset with no charges needn't say its month, however its zero is written" with scenarios {
  rows = """
    A,Ops,1200,0,2027-01-01,12,straight,,0,,
    B,Ops,2400,0,2027-01-01,12,straight,,{each("0.00", "0.0", `"0"`, "0000000000000000000000")},,
    C,Ops,1200,0,2026-12-01,12,straight,,100.00,,2026-12
    """
  with_tool(() => {
    expect close_month(register_of(rows))
      == CommandResult { stdout: "2027-01: charged 400.00 on 3 assets\n" }
  })
}

test "an asset that's listed twice is refused, and nothing is written" with scenarios {
  with_tool(() => {
    expect close_month(december + `"D1",Fleet,5,0,2026-01-05,24,straight,,0,,,`)
      == repeated_id("D1")
  })
}

test "a sold asset's id can't be bought again in the same month" with scenarios {
  changes = changes_of("sell,A,,,,,,,,900\nbuy,A,Ops,2400,0,2027-01-01,12,straight,,\n")
  with_tool(() => {
    expect close_month(register_of(new_asset), changes) == repeated_id("A")
  })
}
