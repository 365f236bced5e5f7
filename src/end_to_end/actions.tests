// What each action in the changes does to an asset, and when the asset can't have it.
import server/scenarios { CommandResult, read_file }
import ../main { with_tool }
import ./helpers {
  changes_of, close_february, close_month, closed_january, december, refused, register_of,
  repeated_id, rows_of, simd_or_plain, totals_header, truck,
}

fn change_truck(rows: Str) -> CommandResult { close_month(register_of(truck), changes_of(rows)) }

test "purchases, sales and revisions reach the register, the totals and the journal"
    with scenarios {
  with_tool(() => {
    rows = """
      sell,T1,,,,,,,,45000
      sell,C1,,,,,,,,900
      revise,D1,,,,,36,,,
      buy,V1,Fleet,30000.00,0,2027-01-20,60,straight,,
      """
    expect close_month(december, changes_of(rows)).stdout
      == "2027-01: charged 2325.00 on 3 assets\n"
    expect read_file("jan/register.csv") == """
      id,department,cost,salvage,start,life,method,rate,accumulated,charge,closed,note
      D1,Office,1200.00,0,2026-01-05,36,straight,,625.00,25.00,2027-01,Desk
      P1,Plant,9100.00,100.00,2027-01-10,9,digits,,1800.00,1800.00,2027-01,Press
      V1,Fleet,30000.00,0,2027-01-20,60,straight,,500.00,500.00,2027-01,

      """
    expect read_file("jan/departments.csv") == """
      {totals_header}
      Fleet,1,46400.00,30000.00,46400.00,500.00,29500.00,0.00,0.00,0.00,0.00,30000.00,500.00
      Office,1,1457.71,0.00,857.71,25.00,575.00,0.00,0.00,0.00,0.00,1200.00,625.00
      Plant,1,9100.00,0.00,0.00,1800.00,7300.00,0.00,0.00,0.00,0.00,9100.00,1800.00

      """
    expect (read_file("jan/journal.csv") else "").lines()[1..12].join("\n") == """
      1,2027-01-31,purchase,Fleet,V1,Equipment,30000.00,
      1,2027-01-31,purchase,Fleet,V1,Accounts payable,,30000.00
      2,2027-01-31,sale,Fleet,T1,Accounts receivable,45000.00,
      2,2027-01-31,sale,Fleet,T1,Accumulated depreciation,1600.00,
      2,2027-01-31,sale,Fleet,T1,Loss on sale,1400.00,
      2,2027-01-31,sale,Fleet,T1,Equipment,,48000.00
      3,2027-01-31,sale,Office,C1,Accounts receivable,900.00,
      3,2027-01-31,sale,Office,C1,Accumulated depreciation,1542.29,
      3,2027-01-31,sale,Office,C1,Equipment,,2400.00
      3,2027-01-31,sale,Office,C1,Gain on sale,,42.29
      4,2027-01-31,depreciation,Fleet,,Depreciation expense,500.00,
      """
  })
}

test "an improvement is added to the cost, and charged over the months that are left"
    with scenarios {
  with_tool(() => {
    expect change_truck("improve,T,,3600,,,,,,").stdout == "2027-01: charged 800.00 on 1 asset\n"
    expect rows_of("jan/register.csv")
      == "T,Fleet,51600.00,6000,2025-01-01,60,straight,,17600.00,800.00,2027-01"
    expect rows_of("jan/departments.csv")
      == "Fleet,1,31200.00,0.00,0.00,800.00,34000.00,0.00,0.00,3600.00,0.00,51600.00,17600.00"
    expect rows_of("jan/journal.csv") == """
      1,2027-01-31,improvement,Fleet,T,Equipment,3600.00,
      1,2027-01-31,improvement,Fleet,T,Accounts payable,,3600.00
      2,2027-01-31,depreciation,Fleet,,Depreciation expense,800.00,
      2,2027-01-31,depreciation,Fleet,,Accumulated depreciation,,800.00
      """
  })
}

test "a cost may grow to the largest amount, and no further even if it's then sold" with scenarios {
  with_tool(() => {
    expect change_truck("sell,T,,,,,,,,1\nimprove,T,,92233720368499758.08,,,,,,")
      == refused("changes.csv", 3, "this improvement makes the asset's cost too large")
    expect change_truck("improve,T,,92233720368499758.07,,,,,,").exit_code == 0
    expect rows_of("jan/register.csv").starts_with("T,Fleet,92233720368547758.07,6000,")
  })
}

test "a revision sets the leftover value, the life or both, and leaves the other's cell alone"
    with scenarios {
  (change, expected) = each(
    ("0,,", "0.00,2025-01-01,060,straight,,17666.67,866.67"),
    (",,72", "6000,2025-01-01,72,straight,,17325.00,525.00"),
    ("31200,,72", "31200.00,2025-01-01,72,straight,,16800.00,0.00"),
  )

  row = truck.replace(",60,", ",060,")
  with_tool(() => {
    expect close_month(register_of(row), changes_of("revise,T,,,{change},,,")).exit_code == 0
    expect rows_of("jan/register.csv") == "T,Fleet,48000,{expected},2027-01"
  })
}

test "a leftover value above the book value is refused, even if the asset is then sold"
    with scenarios {
  with_tool(() => {
    expect change_truck("revise,T,,,31200.01,,72,,,\n{each("", "sell,T,,,,,,,,1")}")
      == refused("changes.csv", 2, "this leftover value is more than the asset's book value")
  })
}

test "a write-down is added to accumulated, and is no part of the charge" with scenarios {
  with_tool(() => {
    expect change_truck("writedown,T,,3600,,,,,,").stdout == "2027-01: charged 600.00 on 1 asset\n"
    expect rows_of("jan/register.csv")
      == "T,Fleet,48000,6000,2025-01-01,60,straight,,21000.00,600.00,2027-01"
    expect rows_of("jan/departments.csv")
      == "Fleet,1,31200.00,0.00,0.00,600.00,27000.00,0.00,0.00,0.00,3600.00,48000.00,21000.00"
    expect rows_of("jan/journal.csv") == """
      1,2027-01-31,writedown,Fleet,T,Impairment loss,3600.00,
      1,2027-01-31,writedown,Fleet,T,Accumulated depreciation,,3600.00
      2,2027-01-31,depreciation,Fleet,,Depreciation expense,600.00,
      2,2027-01-31,depreciation,Fleet,,Accumulated depreciation,,600.00
      """
  })
}

test "a write-down may not pass the leftover value" with scenarios {
  with_tool(() => {
    expect change_truck("writedown,T,,25200.01,,,,,,")
      == refused("changes.csv", 2, "this write-down takes the asset below its leftover value")
  })
}

test "a part takes its shares to the nearest cent, and the whole cost is a whole sale"
    with scenarios {
  rows = """
    A,Ops,1000,100.01,2025-01-01,12,straight,,899.99,0.00,2026-12
    B,Ops,1000,0,2026-12-01,2,straight,,100.01,,2026-12
    C,Ops,1200,0,2026-12-01,12,straight,,100.00,,2026-12
    D,Ops,100,0.01,2027-01-01,1,straight,,0,,
    """
  change_rows = """
    sell,A,,500,,,,,,60
    sell,B,,500,,,,,,0
    sell,C,,1200.00,,,,,,1150
    sell,D,,50,,,,,,50
    """
  with_tool(() => {
    expect close_month(register_of(rows), changes_of(change_rows)).stdout
      == "2027-01: charged 499.99 on 3 assets\n"
    expect rows_of("jan/register.csv") == """
      A,Ops,500.00,50.01,2025-01-01,12,straight,,449.99,0.00,2027-01
      B,Ops,500.00,0.00,2026-12-01,2,straight,,500.00,450.00,2027-01
      D,Ops,50.00,0.01,2027-01-01,1,straight,,49.99,49.99,2027-01
      """
    expect rows_of("jan/journal.csv").lines()[..4].join("\n") == """
      1,2027-01-31,sale,Ops,A,Accounts receivable,60.00,
      1,2027-01-31,sale,Ops,A,Accumulated depreciation,450.00,
      1,2027-01-31,sale,Ops,A,Equipment,,500.00
      1,2027-01-31,sale,Ops,A,Gain on sale,,10.00
      """
  })
}

test "a part may not be more than the cost, with any improvement" with scenarios {
  with_tool(() => {
    expect change_truck("improve,T,,1,,,,,,\nsell,T,,48001.01,,,,,,5")
      == refused("changes.csv", 3, "this part is more than the asset's cost")
    expect change_truck("improve,T,,1,,,,,,\nsell,T,,48001,,,,,,5").stdout
      == "2027-01: charged 0.00 on 0 assets\n"
  })
}

test "a moved asset is charged as before, in its new department" with scenarios {
  with_tool(() => {
    expect change_truck("move,T,Plant,,,,,,,").stdout == "2027-01: charged 700.00 on 1 asset\n"
    expect rows_of("jan/register.csv")
      == "T,Plant,48000,6000,2025-01-01,60,straight,,17500.00,700.00,2027-01"
    expect rows_of("jan/departments.csv") == """
      Fleet,0,31200.00,0.00,0.00,0.00,0.00,0.00,31200.00,0.00,0.00,0.00,0.00
      Plant,1,0.00,0.00,0.00,700.00,30500.00,31200.00,0.00,0.00,0.00,48000.00,17500.00
      """
  })
}

test "a move to the asset's own department is refused, with quotes or without" with scenarios {
  with_tool(() => {
    row = truck.replace("Fleet", each("Fleet", `"Fleet"`))
    expect close_month(
      register_of(row),
      changes_of("improve,T,,1,,,,,,\nmove,T,{each("Fleet", `"Fleet"`)},,,,,,,"),
    ) == refused("changes.csv", 3, "this asset is in that department already")
  })
}

test "each change is judged on what the earlier steps left, however they're listed" with scenarios {
  rows = ["T", "U", "V"].map(id => "{id}{truck[1..]}\n").join("")
  change_rows = """
    writedown,T,,30200,,,,,,
    revise,T,,,1000,,,,,
    revise,U,,,32000,,,,,
    improve,U,,800,,,,,,
    revise,V,,,2400,,,,,
    """
  with_tool(() => {
    expect close_month(register_of(rows), changes_of(change_rows)).stdout
      == "2027-01: charged 800.00 on 3 assets\n"
  })
}

test "one asset may have every change in a month, and next month opens where that one closed"
    with scenarios {
  change_rows = """
    sell,T,,15000,,,,,,9000
    writedown,T,,3200,,,,,,
    revise,T,,,3000,,,,,
    improve,T,,12000,,,,,,
    move,T,Plant,,,,,,,
    """
  with_tool(() => {
    expect change_truck(change_rows)
      == CommandResult { stdout: "2027-01: charged 770.83 on 1 asset\n" }
    expect rows_of("jan/register.csv")
      == "T,Plant,45000.00,2250.00,2025-01-01,60,straight,,15770.83,770.83,2027-01"
    expect rows_of("jan/departments.csv") == """
      Fleet,0,31200.00,0.00,0.00,0.00,0.00,0.00,31200.00,0.00,0.00,0.00,0.00
      Plant,1,0.00,0.00,10000.00,770.83,29229.17,31200.00,0.00,12000.00,3200.00,45000.00,15770.83
      """
    expect rows_of("jan/journal.csv") == """
      1,2027-01-31,move,Plant,T,Equipment,48000.00,
      1,2027-01-31,move,Fleet,T,Accumulated depreciation,16800.00,
      1,2027-01-31,move,Fleet,T,Equipment,,48000.00
      1,2027-01-31,move,Plant,T,Accumulated depreciation,,16800.00
      2,2027-01-31,improvement,Plant,T,Equipment,12000.00,
      2,2027-01-31,improvement,Plant,T,Accounts payable,,12000.00
      3,2027-01-31,writedown,Plant,T,Impairment loss,3200.00,
      3,2027-01-31,writedown,Plant,T,Accumulated depreciation,,3200.00
      4,2027-01-31,sale,Plant,T,Accounts receivable,9000.00,
      4,2027-01-31,sale,Plant,T,Accumulated depreciation,5000.00,
      4,2027-01-31,sale,Plant,T,Loss on sale,1000.00,
      4,2027-01-31,sale,Plant,T,Equipment,,15000.00
      5,2027-01-31,depreciation,Plant,,Depreciation expense,770.83,
      5,2027-01-31,depreciation,Plant,,Accumulated depreciation,,770.83
      """

    expect close_february(changes_of("move,T,\"R&D, west\",,,,,,,\nwritedown,T,,2000,,,,,,\n"))
      == CommandResult { stdout: "2027-02: charged 713.69 on 1 asset\n" }
    expect rows_of("feb/register.csv")
      == `T,"R&D, west",45000.00,2250.00,2025-01-01,60,straight,,18484.52,713.69,2027-02`
    expect rows_of("feb/departments.csv").starts_with("Plant,0,29229.17,")
  })
}

test "changes follow a purchase, and an improvement after the life's end is charged at once"
    with scenarios {
  rows = """
    A,Ops,1200,0,2025-01-01,24,straight,,1200.00,50.00,2026-12
    B,Ops,1200,0,2025-01-01,24,straight,,1200.00,50.00,2026-12
    C,Ops,12000,0,2026-07-01,60,declining,24,1200.00,,2026-12
    D,Ops,7800,0,2027-01-01,12,digits,,0,,
    """
  change_rows = """
    improve,A,,600,,,,,,
    improve,B,,600,,,,,,
    revise,B,,,,,36,,,
    improve,C,,1200,,,,,,
    writedown,D,,1300,,,,,,
    move,N,Lab,,,,,,,
    improve,N,,600,,,,,,
    buy,N,Ops,1200,0,2027-01-01,12,straight,,
    """
  with_tool(() => {
    expect close_month(register_of(rows), changes_of(change_rows), simd_or_plain())
      == CommandResult { stdout: "2027-01: charged 2040.00 on 5 assets\n" }
    expect rows_of("jan/register.csv") == """
      A,Ops,1800.00,0,2025-01-01,24,straight,,1800.00,600.00,2027-01
      B,Ops,1800.00,0,2025-01-01,36,straight,,1250.00,50.00,2027-01
      C,Ops,13200.00,0,2026-07-01,60,declining,24,1440.00,240.00,2027-01
      D,Ops,7800,0,2027-01-01,12,digits,,2300.00,1000.00,2027-01
      N,Lab,1800.00,0,2027-01-01,12,straight,,150.00,150.00,2027-01
      """
    expect rows_of("jan/journal.csv").lines()[..4].join("\n") == """
      1,2027-01-31,purchase,Ops,N,Equipment,1200.00,
      1,2027-01-31,purchase,Ops,N,Accounts payable,,1200.00
      2,2027-01-31,move,Lab,N,Equipment,1200.00,
      2,2027-01-31,move,Ops,N,Equipment,,1200.00
      """
  })
}

test "a change has to name an asset, and a purchase a new one" with scenarios {
  with_tool(() => {
    expect close_month(december, changes_of("sell,T1,,,,,,,,1\nsell,T2,,,,,,,,1"))
      == refused("changes.csv", 3, `no asset has the id "T2"`)
    expect close_month(
      december,
      changes_of("sell,T1,,,,,,,,1\nbuy,T1,Fleet,1,0,2027-01-20,60,straight,,"),
    ) == repeated_id("T1")
    expect close_month(december, changes_of("")) == closed_january
  })
}
