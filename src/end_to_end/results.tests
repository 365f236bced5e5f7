// What a closed month's three files hold.
import server/scenarios { CommandResult, read_file }
import ../main { with_tool }
import ./helpers {
  changes_of, close_month, closed_january, december, header, january, refused, register_of, rows_of,
  simd_or_plain, totals_header,
}

test "a month is closed, with SIMD or without" with scenarios {
  with_tool(() => {
    expect close_month(december, options: simd_or_plain()) == closed_january
    expect read_file("jan/register.csv") == january
  })
}

test "each department has its totals and its entry" with scenarios {
  with_tool(() => {
    expect close_month(december) == closed_january
    expect read_file("jan/departments.csv") == """
      {totals_header}
      Fleet,1,46400.00,0.00,0.00,1546.67,44853.33,0.00,0.00,0.00,0.00,48000.00,3146.67
      Office,2,1457.71,0.00,0.00,100.45,1357.26,0.00,0.00,0.00,0.00,3600.00,2242.74
      Plant,1,9100.00,0.00,0.00,1800.00,7300.00,0.00,0.00,0.00,0.00,9100.00,1800.00

      """
    expect read_file("jan/journal.csv") == """
      entry,date,kind,department,id,account,debit,credit
      1,2027-01-31,depreciation,Fleet,,Depreciation expense,1546.67,
      1,2027-01-31,depreciation,Fleet,,Accumulated depreciation,,1546.67
      2,2027-01-31,depreciation,Office,,Depreciation expense,100.45,
      2,2027-01-31,depreciation,Office,,Accumulated depreciation,,100.45
      3,2027-01-31,depreciation,Plant,,Depreciation expense,1800.00,
      3,2027-01-31,depreciation,Plant,,Accumulated depreciation,,1800.00

      """
  })
}

test "totals may pass 64 bits, quotes don't split a department, and no name is a formula"
    with scenarios {
  with_tool(() => {
    terms = "92233720368547758.07,0,2027-01-01,1,straight,,0,,"
    expect close_month(register_of("A,=1+1,{terms}\nB,\"=1+1\",{terms}\n")).exit_code == 0
    (both, zero) = (`"184467440737095516.14"`, `"0.00"`)
    expect rows_of("jan/departments.csv")
      == `"'=1+1","2",` + "{both},{zero},{zero},{both},{"{zero},".repeat(5)}{both},{both}"
  })
}

test "a thousand purchases all reach the journal" with scenarios {
  with_tool(() => {
    rows = List.filled_by(1000, n => "buy,P{n + 1},Ops,1200,0,2027-01-01,12,straight,,\n")
    expect close_month(register_of(""), changes_of(rows.join("")))
      == CommandResult { stdout: "2027-01: charged 100000.00 on 1,000 assets\n" }

    // That's 2,002 lines, with debits and credits of 1,300,000.00 each.
    var expected = "entry,date,kind,department,id,account,debit,credit\n"
    for n in 1..=1000 {
      expected.add("{n},2027-01-31,purchase,Ops,P{n},Equipment,1200.00,\n")
      expected.add("{n},2027-01-31,purchase,Ops,P{n},Accounts payable,,1200.00\n")
    }

    expected.add("1001,2027-01-31,depreciation,Ops,,Depreciation expense,100000.00,\n")
    expected.add("1001,2027-01-31,depreciation,Ops,,Accumulated depreciation,,100000.00\n")
    expect read_file("jan/journal.csv") == expected
  })
}

test "a register may have no assets, but needs its header" with scenarios {
  with_tool(() => {
    expect close_month("") == refused("in.csv", 1, "expected a header that begins {header}")
    expect close_month(header).stdout == "2027-01: charged 0.00 on 0 assets\n"
    expect read_file("jan/register.csv") == "{header}\n"
    expect read_file("jan/journal.csv") == "entry,date,kind,department,id,account,debit,credit\n"
  })
}
