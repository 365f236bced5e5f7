// What the end-to-end tests share. They run the real command on a simulated machine, which
// src/main.tests starts.
import server/scenarios { CommandResult, read_file, run_command, write_file }

pub const header = "id,department,cost,salvage,start,life,method,rate,accumulated,charge,closed"
pub const changes_header = "action,id,department,cost,salvage,start,life,method,rate,proceeds"

pub const totals_header = "department,assets,opening,bought,sold,charged,closing,"
  + "moved_in,moved_out,improved,written_down,cost,accumulated"

// `own` is any columns of the user's own, each after a comma.
pub fn register_of(rows: Str, own: Str = "") -> Text { "{header}{own}\n{rows}" }

pub fn changes_of(rows: Str, own: Str = "") -> Text { "{changes_header}{own}\n{rows}" }

pub const truck = "T,Fleet,48000,6000,2025-01-01,60,straight,,16800.00,700.00,2026-12"
pub const new_asset = "A,Ops,1200,0,2027-01-01,12,straight,,0,,"

// A register, and what closing January makes of it.
pub const december = """
  id,department,cost,salvage,start,life,method,rate,accumulated,charge,closed,note
  T1,Fleet,48000.00,6000.00,2026-12-15,60,declining,40,1600.00,1600.00,2026-12,"Truck, red"
  D1,Office,1200.00,0,2026-01-05,24,straight,,600.00,50.00,2026-12,Desk
  C1,Office,2400.00,0,2025-06-01,36,declining,66.67,1542.29,50.46,2026-12,Laptop
  P1,Plant,9100.00,100.00,2027-01-10,9,digits,,0,,,Press

  """

pub const january = """
  id,department,cost,salvage,start,life,method,rate,accumulated,charge,closed,note
  T1,Fleet,48000.00,6000.00,2026-12-15,60,declining,40,3146.67,1546.67,2027-01,"Truck, red"
  D1,Office,1200.00,0,2026-01-05,24,straight,,650.00,50.00,2027-01,Desk
  C1,Office,2400.00,0,2025-06-01,36,switched,66.67,1592.74,50.45,2027-01,Laptop
  P1,Plant,9100.00,100.00,2027-01-10,9,digits,,1800.00,1800.00,2027-01,Press

  """

pub const closed_january = CommandResult { stdout: "2027-01: charged 3447.12 on 4 assets\n" }

// The command line, for a test that runs it in its own way. in.csv starts out as `december`.
pub const close_january = "in.csv --month 2027-01 --out jan"

// Writes in.csv and changes.csv, and runs the command on them. If `changes` is empty, the command
// isn't given that file.
pub fn close_month(
  register: [u8],
  changes: [u8] = [],
  options: Str = "",
  month: Str = "2027-01",
  out: Str = "jan",
) -> CommandResult {
  write_file("in.csv", register)
  close_file("in.csv", changes, "--month {month} {options}", out)
}

// Goes on from January's results.
pub fn close_february(changes: [u8] = [], options: Str = "") -> CommandResult {
  close_file("jan/register.csv", changes, "--month 2027-02 {options}", "feb")
}

// Every run that's refused is checked to have saved nothing.
fn close_file(register: Str, changes: [u8], options: Str, out: Str) -> CommandResult {
  var line = "{register} --out '{out}' {options}"
  if not changes.is_empty() {
    write_file("changes.csv", changes)
    line.add(" --changes changes.csv")
  }

  result = run_command(line)
  if result.exit_code is 1 | 2 { expect read_file("{out}/register.csv") is none }
  result
}

// Runs the test once with each of these options.
pub fn simd_or_plain() -> Str { each("", "--plain") }

pub fn refused(file: Str, line: Int, message: Str) -> CommandResult {
  CommandResult { exit_code: 1, stderr: "depreciate: \"{file}\", line {line}: {message}\n" }
}

pub fn repeated_id(id: Str) -> CommandResult {
  CommandResult { exit_code: 1, stderr: "depreciate: more than one asset has the id {id}\n" }
}

pub fn unsaved(out: Str, reason: Str) -> CommandResult {
  CommandResult { exit_code: 3, stderr: "depreciate: can't save \"{out}\": {reason}\n" }
}

// A result without its header.
pub fn rows_of(file: Str) -> Text { (read_file(file) else "").lines()[1..].join("\n") }
