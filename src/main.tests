// These tests run the real main on a simulated machine.
import server/scenarios {
  CommandResult, check_all_or_nothing, check_concurrent, main_host, read_file, read_file_bytes,
  run_command, write_file,
}
import sim
import system
import ./end_to_end/helpers {
  changes_header, close_february, close_january, closed_january, december, header, january,
  new_asset, refused, rows_of, truck,
}
import ./plain
import ./samples { Sample }

// Starts a simulated machine that has the real main, and `december` as in.csv.
pub fn with_tool(scene: fn()) {
  scenarios.run(main, autostart: false, files: [("in.csv", december)], scene)
}

// The same, but the command reads pieces of this size, so that workers share even a short file.
pub fn with_pieces(piece_bytes: Size, scene: fn(), workers: Size = 2) {
  files = [("in.csv", december.bytes)]
  scenarios.run(() => command(piece_bytes, workers), autostart: false, files: files, scene)
}

pub const usual_size = usual_piece_bytes

test "earlier results are never overwritten" with scenarios {
  with_tool(() => {
    expect run_command(close_january) == closed_january
    expect run_command("jan/register.csv --month 2027-02 --out jan")
      == unsaved("jan", "it already exists")
    expect read_file("jan/register.csv") == january
  })
}

fn unsaved(out: Str, reason: Str) -> CommandResult {
  CommandResult { exit_code: 3, stderr: "depreciate: can't save \"{out}\": {reason}\n" }
}

test "a limit on file sizes or a full disk isn't blamed on the register" with scenarios {
  with_tool(() => {
    write_file("register.csv", december)
    is_full = each(false, true)
    main_host().edit_disk(disk => {
      if is_full { disk.free_bytes = 10 } else { disk.max_file_size = 100 }
    })

    expect run_command("register.csv --month 2027-01 --out jan")
      == unsaved("jan", if is_full { "the disk is full" } else { "it's too large" })
  })
}

test "nor is a failure that isn't a file error" {
  failure = error.with_subject(error.other("it timed out"), "register.csv")
  expect why_unsaved(failure).unquoted() == "it timed out"
}

// With small pieces, the files are synced early too.
test "whichever write or sync fails, the message names the folder and the reason" with scenarios {
  set_time_limit(120s)
  (piece_bytes, files) = (each(16, usual_piece_bytes), [("in.csv", december.bytes)])
  scenarios.run(() => command(piece_bytes, workers: 2), autostart: false, files: files, () => {
    var result = closed_january
    for passing in 0..120 {
      main_host().edit_disk(disk => { disk.failing_changes = [passing] })
      result = run_command("in.csv --month 2027-01 --out ./jan{passing}/")
      expect result == unsaved("./jan{passing}/", "the system reported an error")
        or (passing > 0 and result == closed_january)
    }

    expect result == closed_january  // So no change was left out.
  })
}

test "whatever is in the folder's way, it's named as it was given" with scenarios {
  (out, reason) = each(
    ("missing/jan", "no such file or folder"),
    (`Büro "2"\a/jan`, "no such file or folder"),
    ("in.csv/jan", "it isn't a folder"),
    ("./books/old/", "it already exists"),
  )

  with_tool(() => {
    write_file("books/old/register.csv", december)
    expect run_command("in.csv --month 2027-01 --out '{out}'") == unsaved(out, reason)
  })
}

test "a file that has to be removed before a save is named too" with scenarios {
  with_tool(() => {
    write_file(".partial-tree-of-jan", "")
    result = run_command(close_january)
    expect result.exit_code == 3
    expect result.stderr.starts_with(`depreciate: can't save "jan": ".partial-tree-of-jan": `)
  })
}

test "whatever fails, the folder has all of the results or isn't there" with scenarios {
  with_tool(() => check_all_or_nothing(close_january))
}

test "that holds while the files are synced early too" with scenarios {
  files = [("in.csv", december.bytes)]
  scenarios.run(
    () => command(16, workers: 2),
    autostart: false,
    files: files,
    () => check_all_or_nothing(close_january),
  )
}

test "two runs at once act as if one ran after the other" with scenarios {
  with_tool(() => check_concurrent(close_january, close_january + " --plain", busy: ["busy"]))
}

test "an input that's rewritten during a run is closed as it was, as it is, or not at all"
    with scenarios {
  set_time_limit(120s)
  old_rows = List.filled_by(4, n => "A{n},D,10,0,2027-01-01,5,digits,,0,,,{"n".repeat(2000)}\n")
  old_text = "{header},note\n{old_rows.join("")}"
  new_text = old_text.replace(",10,", each(",20,", ",200,", ",2,"))
  operation = each(1..=40)
  files = [("in.csv", old_text.bytes)]
  scenarios.run(() => command(2100, workers: 2), autostart: false, files: files, () => {
    (result, _) = sim.pause_at_file_operation(
      operation,
      1m,
      () => run_command(close_january),
      _ => write_file("in.csv", new_text),
    )

    was = plain.close(old_text, "{changes_header}\n").register
    now = plain.close(new_text, "{changes_header}\n").register
    saved = read_file_bytes("jan/register.csv")
    if operation == 1 { expect saved == now }
    if operation == 40 { expect saved == was }  // So no read was left out.
    expect result.exit_code == if saved is none { 2 } else { 0 }
    expect saved is none or saved == was or saved == now
  })
}

fn expect_plain_results(
  sample: Sample,
  piece_bytes: Size,
  varies_order: Bool = false,
  rounding: Rounding = :cent,
) {
  files = [("in.csv", sample.register[..]), ("changes.csv", sample.changes[..])]
  scenarios.run(() => command(piece_bytes, workers: 3), autostart: false, files: files, () => {
    line = "{close_january} --changes changes.csv{if rounding is :unit { " --whole" } else { "" }}"
    result = if varies_order {
      simulate(only: [], () => run_command(line))
    } else {
      run_command(line)
    }

    expected = plain.close(sample.register, sample.changes, rounding) catch refusal {
      said: LogLine = "depreciate: {system.unquoted_line(refusal.message)}"
      expect result == CommandResult { exit_code: 1, stderr: "{said}\n" }
      expect read_file_bytes("jan/register.csv") is none
      return
    }

    expect result == CommandResult { stdout: expected.summary }
    expect read_file("jan/register.csv") == expected.register.utf8_lossy()
    expect read_file("jan/departments.csv") == expected.departments
    expect read_file("jan/journal.csv") == expected.journal
  })
}

test "generated files give the plain version's results, in pieces of any size" (
  seed: u64,
  count: u8,
  is_wrong: Bool,
) with scenarios {
  set_time_limit(120s)
  piece_bytes = [40, 500, 4000, usual_piece_bytes][Int(seed % 4)]
  expect_plain_results(samples.generate(seed, count / 2, is_wrong), piece_bytes)
}

test "so they do in whole units" (seed: u64, count: u8) with scenarios {
  set_time_limit(120s)
  expect_plain_results(samples.generate(seed, count / 2, false), 4000, rounding: :unit)
}

test "so does a longer register" with scenarios {
  set_time_limit(120s)
  expect_plain_results(samples.generate(u64(each(0..4)), 1500, false), 1 << 15)
}

test "so do several workers, in whatever order they act" with scenarios {
  expect_plain_results(samples.generate(7, 16, false), 200, varies_order: true)
}

test "the first of several mistakes is named, whichever worker finds one first" with scenarios {
  rows = List.filled_by(9, n => "A{n},D,1,{if n < 3 { 0 } else { 2 }},2027-01-01,1,digits,,0,,\n")
  sample = Sample {
    register: "{header}\n{rows.join("")}".bytes,
    changes: "{changes_header}\n".bytes,
  }

  expect_plain_results(sample, 40, varies_order: true)
}

// Otherwise the two versions could agree by refusing every sample.
test "a sample that isn't meant to be wrong is accepted" (seed: u64, count: u8) {
  sample = samples.generate(seed, count / 8, false)
  _ = plain.close(sample.register, sample.changes)
}
