// The files in example/, closed as README.md shows.
import server/scenarios { CommandResult, run_command }
import ../main { with_tool }
import ./helpers { close_february, close_month, rows_of, simd_or_plain, unsaved }

const register: [u8] = embed "../../example/register.csv"
const changes: [u8] = embed "../../example/changes.csv"

test "the example closes January, and then February" with scenarios {
  with_tool(() => {
    expect close_month(register, changes)
      == CommandResult { stdout: "2027-01: charged 2375.45 on 4 assets\n" }
    january = """
      D1,Office,1200.00,0,2026-01-05,36,straight,,625.00,25.00,2027-01,Desk
      C1,Office,2400.00,0,2025-06-01,36,switched,66.67,1592.74,50.45,2027-01,Laptop
      P1,Plant,9100.00,100.00,2027-01-10,9,digits,,1800.00,1800.00,2027-01,Press
      V1,Fleet,30000.00,0,2027-01-20,60,straight,,500.00,500.00,2027-01,Van
      """
    expect rows_of("jan/register.csv") == january

    expect close_february(options: simd_or_plain())
      == CommandResult { stdout: "2027-02: charged 2175.45 on 4 assets\n" }
    expect rows_of("feb/register.csv") == """
      D1,Office,1200.00,0,2026-01-05,36,straight,,650.00,25.00,2027-02,Desk
      C1,Office,2400.00,0,2025-06-01,36,switched,66.67,1643.19,50.45,2027-02,Laptop
      P1,Plant,9100.00,100.00,2027-01-10,9,digits,,3400.00,1600.00,2027-02,Press
      V1,Fleet,30000.00,0,2027-01-20,60,straight,,1000.00,500.00,2027-02,Van
      """

    expect run_command("feb/register.csv --month 2027-03 --out jan")
      == unsaved("jan", "it already exists")
    expect rows_of("jan/register.csv") == january
  })
}
