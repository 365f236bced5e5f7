// These tests run the real main on a simulated machine.
import server/scenarios {
  CommandResult, check_all_or_nothing, check_concurrent, main_host, read_file, read_file_bytes,
  run_command, write_file,
}
import sim
import system
import ./end_to_end/helpers {
  changes_header, close_february, close_january, closed_january, december, header, january,
  new_asset, refused, rows_of, truck,
}
import ./plain
import ./samples { Sample }

// Starts a simulated machine that has the real main, and `december` as in.csv.
pub fn with_tool(scene: fn()) {
  scenarios.run(main, autostart: false, files: [("in.csv", december)], scene)
}

// The same, but the command reads pieces of this size, so that workers share even a short file.
pub fn with_pieces(piece_bytes: Size, scene: fn(), workers: Size = 2) {
  files = [("in.csv", december.bytes)]
  scenarios.run(() => command(piece_bytes, workers), autostart: false, files: files, scene)
}

pub const usual_size = usual_piece_bytes

test "a failed save isn't blamed on the register, even if it's no file error" {
  failure = error.with_subject(error.other("it timed out"), "register.csv")
  expect why_unsaved(failure).unquoted() == "it timed out"
}

fn expect_plain_results(
  sample: Sample,
  piece_bytes: Size,
  varies_order: Bool = false,
  rounding: Rounding = :cent,
) {
  files = [("in.csv", sample.register[..]), ("changes.csv", sample.changes[..])]
  scenarios.run(() => command(piece_bytes, workers: 3), autostart: false, files: files, () => {
    line = "{close_january} --changes changes.csv{if rounding is :unit { " --whole" } else { "" }}"
    result = if varies_order {
      simulate(only: [], () => run_command(line))
    } else {
      run_command(line)
    }

    expected = plain.close(sample.register, sample.changes, rounding) catch refusal {
      said: LogLine = "depreciate: {system.unquoted_line(refusal.message)}"
      expect result == CommandResult { exit_code: 1, stderr: "{said}\n" }
      expect read_file_bytes("jan/register.csv") is none
      return
    }

    expect result == CommandResult { stdout: expected.summary }
    expect read_file("jan/register.csv") == expected.register.utf8_lossy()
    expect read_file("jan/departments.csv") == expected.departments
    expect read_file("jan/journal.csv") == expected.journal
  })
}

test "generated files give the plain version's results, in pieces of any size" (
  seed: u64,
  count: u8,
  is_wrong: Bool,
) with scenarios {
  set_time_limit(120s)
  piece_bytes = [40, 500, 4000, usual_piece_bytes][Int(seed % 4)]
  expect_plain_results(samples.generate(seed, count / 2, is_wrong), piece_bytes)
}

test "so they do in whole units" (seed: u64, count: u8) with scenarios {
  set_time_limit(120s)
  expect_plain_results(samples.generate(seed, count / 2, false), 4000, rounding: :unit)
}

test "so does a longer register" with scenarios {
  set_time_limit(120s)
  expect_plain_results(samples.generate(u64(each(0..4)), 1500, false), 1 << 15)
}

test "so do several workers, in whatever order they act" with scenarios {
  expect_plain_results(samples.generate(7, 16, false), 200, varies_order: true)
}

test "the first of several mistakes is named, whichever worker finds one first" with scenarios {
  rows = List.filled_by(9, n => "A{n},D,1,{if n < 3 { 0 } else { 2 }},2027-01-01,1,digits,,0,,\n")
  sample = Sample {
    register: "{header}\n{rows.join("")}".bytes,
    changes: "{changes_header}\n".bytes,
  }

  expect_plain_results(sample, 40, varies_order: true)
}

// Otherwise the two versions could agree by refusing every sample.
test "a sample that isn't meant to be wrong is accepted" (seed: u64, count: u8) {
  sample = samples.generate(seed, count / 8, false)
  _ = plain.close(sample.register, sample.changes)
}
