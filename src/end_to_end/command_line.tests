// Command lines that are refused.
import server/scenarios { CommandResult, run_command, write_file }
import ../main { with_tool }
import ./helpers { changes_of, close_month, december }

test "a wrong command line or a missing file exits with 2" with scenarios {
  with_tool(() => {
    expect run_command("x --month 2027-01 --out jan")
      == CommandResult { exit_code: 2, stderr: "depreciate: \"x\": no such file or folder\n" }
    expect close_month(december, month: "2027-13").exit_code == 2
    expect run_command("--help").stdout.contains("usage")
  })
}

test "a second file of changes is refused, and doesn't take the first one's place" with scenarios {
  with_tool(() => {
    write_file("sales.csv", changes_of("sell,T1,,,,,,,,45000\n"))
    write_file("lives.csv", changes_of("revise,D1,,,,,36,,,\n"))
    expect close_month(december, options: "--changes sales.csv --changes lives.csv")
      == CommandResult {
        exit_code: 2,
        stderr: "depreciate: --changes was given twice (see --help)\n",
      }

    expect close_month(december, options: each("--month 2027-02", "--out feb")).exit_code == 2
  })
}
