// Charges that --whole rounds to whole units.
import server/scenarios { CommandResult, run_command }
import ../main { with_tool }
import ./helpers {
  changes_of, close_february, close_month, december, register_of, rows_of, simd_or_plain, truck,
}

// Each row's `charge`.
fn charges_in(file: Str) -> Text {
  rows_of(file).lines().map(row => Text(row.split(',').list()[9])).join(" ")
}

test "with --whole, all three files show the same whole charge, and later months spread the rest"
    with scenarios {
  with_tool(() => {
    register = register_of("A,Office,1000,0,2027-01-01,3,straight,,0,,\n")
    expect close_month(register, options: "--whole")
      == CommandResult { stdout: "2027-01: charged 333.00 on 1 asset\n" }
    expect rows_of("jan/register.csv")
      == "A,Office,1000,0,2027-01-01,3,straight,,333.00,333.00,2027-01"
    expect rows_of("jan/departments.csv")
      == "Office,1,1000.00,0.00,0.00,333.00,667.00,0.00,0.00,0.00,0.00,1000.00,333.00"
    expect rows_of("jan/journal.csv") == """
      1,2027-01-31,depreciation,Office,,Depreciation expense,333.00,
      1,2027-01-31,depreciation,Office,,Accumulated depreciation,,333.00
      """
    expect close_february(options: "--whole").stdout == "2027-02: charged 334.00 on 1 asset\n"
    expect run_command("feb/register.csv --month 2027-03 --out mar --whole").stdout
      == "2027-03: charged 333.00 on 1 asset\n"
  })
}

test "--whole rounds each asset's charge, by any method, and for that run alone" with scenarios {
  rows = """
    A,Office,1049.60,0,2027-01-01,100,straight,,0,,
    B,Office,1050,0,2027-01-01,100,straight,,0,,
    C,Office,49,0,2027-01-01,100,straight,,0,,
    D,Office,1000,0,2026-12-01,12,straight,,83.33,83.33,2026-12
    E,Fleet,10000,1000,2027-01-15,60,declining,40,0,,
    F,Fleet,2000,200,2026-01-01,36,switched,20,630,,2026-12
    G,Plant,5000,0,2027-01-01,12,digits,,0,,
    H,Plant,1000,0,2027-01-01,12,declining,20,0,,
    I,Plant,900,0,2027-03-01,12,straight,,0,,
    """
  with_tool(() => {
    expect close_month(register_of(rows), options: "{simd_or_plain()} --whole").stdout
      == "2027-01: charged 1338.00 on 9 assets\n"
    expect charges_in("jan/register.csv") == "10.00 11.00 0.00 83.00 333.00 49.00 769.00 83.00 0.00"
    expect close_february().stdout == "2027-02: charged 1264.35 on 9 assets\n"
  })
}

test "an asset whose amounts tie in whole units is still declining next month" with scenarios {
  with_tool(() => {
    register = register_of("D,Fleet,2410,0,2027-01-01,25,declining,47.9,0,,\n")
    expect close_month(register, options: "--whole").stdout == "2027-01: charged 96.00 on 1 asset\n"
    expect rows_of("jan/register.csv")
      == "D,Fleet,2410,0,2027-01-01,25,declining,47.9,96.00,96.00,2027-01"
    expect close_february(changes_of("revise,D,,,,,120,,,\n"), "--whole").stdout
      == "2027-02: charged 92.00 on 1 asset\n"
  })
}

test "--whole rounds nothing in the changes" with scenarios {
  change_rows = """
    sell,T,,15000,,,,,,9000.50
    writedown,T,,3200,,,,,,
    revise,T,,,3000,,,,,
    improve,T,,12000,,,,,,
    move,T,Plant,,,,,,,
    buy,N,Office,2499.99,0,2027-01-20,36,straight,,
    """
  with_tool(() => {
    expect close_month(register_of(truck), changes_of(change_rows), "--whole").stdout
      == "2027-01: charged 840.00 on 2 assets\n"
    expect rows_of("jan/register.csv") == """
      T,Plant,45000.00,2250.00,2025-01-01,60,straight,,15771.00,771.00,2027-01
      N,Office,2499.99,0,2027-01-20,36,straight,,69.00,69.00,2027-01
      """
    expect rows_of("jan/journal.csv").contains(",sale,Plant,T,Loss on sale,999.50,")
  })
}

test "with --whole, an asset still ends at exactly its leftover value" with scenarios {
  rows = """
    A,Ops,1000.40,0,2026-11-01,3,straight,,667.00,334.00,2026-12
    B,Ops,1000,0,2026-11-01,3,straight,,666.40,,2026-12
    C,Ops,1000,0,2020-01-01,3,digits,,999.99,,2026-12
    D,Ops,10.80,10,2027-01-01,2,digits,,0,,
    E,Ops,360,299.60,2027-01-01,60,declining,480,0,,
    """
  with_tool(() => {
    expect close_month(register_of(rows), options: "--whole {simd_or_plain()}").stdout
      == "2027-01: charged 728.21 on 5 assets\n"
    expect charges_in("jan/register.csv") == "333.40 333.60 0.01 0.80 60.40"
    expect close_february(options: "--whole").stdout == "2027-02: charged 0.00 on 5 assets\n"
  })
}

test "--whole is in the help, and takes no value" with scenarios {
  with_tool(() => {
    expect run_command("--help").stdout.contains("--whole")
    expect close_month(december, options: each("--whole=1", "--whole 1")).exit_code == 2
  })
}
