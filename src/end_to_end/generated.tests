// Compares the command with the plain version in src/plain.tests, on files from src/samples.tests.
import system
import server/scenarios { CommandResult, read_file }
import ../assets { Rounding }
import ../main { usual_size, with_pieces }
import ../plain
import ../samples { Sample }
import ./helpers { changes_of, close_month, register_of }

fn expect_plain_results(
  sample: Sample,
  piece_bytes: Size,
  varies_order: Bool = false,
  rounding: Rounding = :cent,
) {
  options = if rounding is :unit { "--whole" } else { "" }
  with_pieces(piece_bytes, workers: 3, () => {
    result = if varies_order {
      simulate(only: [], () => close_month(sample.register, sample.changes, options))
    } else {
      close_month(sample.register, sample.changes, options)
    }

    expected = plain.close(sample.register, sample.changes, rounding) catch refusal {
      said: LogLine = "depreciate: {system.unquoted_line(refusal.message)}"
      expect result == CommandResult { exit_code: 1, stderr: "{said}\n" }
      return
    }

    expect result == CommandResult { stdout: expected.summary }
    expect read_file("jan/register.csv") == expected.register.utf8_lossy()
    expect read_file("jan/departments.csv") == expected.departments
    expect read_file("jan/journal.csv") == expected.journal
  })
}

test "generated files give the plain version's results, in pieces of any size" (
  seed: u64,
  count: u8,
  is_wrong: Bool,
) with scenarios {
  set_time_limit(120s)
  piece_bytes = [40, 500, 4000, usual_size][Int(seed % 4)]
  expect_plain_results(samples.generate(seed, count / 2, is_wrong), piece_bytes)
}

test "generated files give the plain version's results in whole units" (seed: u64, count: u8)
    with scenarios {
  set_time_limit(120s)
  expect_plain_results(samples.generate(seed, count / 2, false), 4000, rounding: :unit)
}

test "a long generated register gives the plain version's results" with scenarios {
  set_time_limit(120s)
  expect_plain_results(samples.generate(u64(each(0..4)), 1500, false), 1 << 15)
}

test "several workers give the plain version's results, in whatever order they act" with scenarios {
  expect_plain_results(samples.generate(7, 16, false), 200, varies_order: true)
}

test "the first of several mistakes is named, whichever worker finds one first" with scenarios {
  rows = List.filled_by(9, n => "A{n},D,1,{if n < 3 { 0 } else { 2 }},2027-01-01,1,digits,,0,,\n")
  sample = Sample { register: register_of(rows.join("")).bytes, changes: changes_of("").bytes }
  expect_plain_results(sample, 40, varies_order: true)
}

// Otherwise the two versions could agree by refusing every sample.
test "a sample that isn't meant to be wrong is accepted" (seed: u64, count: u8) {
  sample = samples.generate(seed, count / 8, false)
  _ = plain.close(sample.register, sample.changes)
}
