// A run saves all of its results or none, never overwrites earlier ones, and says why it couldn't.
import server/scenarios {
  CommandResult, check_all_or_nothing, check_concurrent, main_host, read_file, read_file_bytes,
  run_command, write_file,
}
import sim
import ../main { usual_size, with_pieces, with_tool }
import ../plain
import ./helpers {
  changes_of, close_january, close_month, closed_january, december, january, register_of, unsaved,
}

test "earlier results are never overwritten" with scenarios {
  with_tool(() => {
    expect close_month(december) == closed_january
    expect run_command("jan/register.csv --month 2027-02 --out jan")
      == unsaved("jan", "it already exists")
    expect read_file("jan/register.csv") == january
  })
}

test "whatever fails, the folder has all of the results or isn't there" with scenarios {
  with_tool(() => check_all_or_nothing(close_january))
}

test "the folder is whole or isn't there, even if its files are synced early" with scenarios {
  with_pieces(16, () => check_all_or_nothing(close_january))
}

test "two runs at once act as if one ran after the other" with scenarios {
  with_tool(() => check_concurrent(close_january, close_january + " --plain", busy: ["busy"]))
}

test "an input that's rewritten during a run is closed as it was, as it is, or not at all"
    with scenarios {
  set_time_limit(120s)
  old_rows = List.filled_by(4, n => "A{n},D,10,0,2027-01-01,5,digits,,0,,,{"n".repeat(2000)}\n")
  old_text = register_of(old_rows.join(""), ",note")
  new_text = old_text.replace(",10,", each(",20,", ",200,", ",2,"))
  operation = each(1..=40)
  with_pieces(2100, () => {
    write_file("in.csv", old_text)
    (result, _) = sim.pause_at_file_operation(
      operation,
      1m,
      () => run_command(close_january),
      _ => write_file("in.csv", new_text),
    )

    was = plain.close(old_text, changes_of("")).register
    now = plain.close(new_text, changes_of("")).register
    saved = read_file_bytes("jan/register.csv")
    if operation == 1 { expect saved == now }
    if operation == 40 { expect saved == was }  // So no read was left out.
    expect result.exit_code == if saved is none { 2 } else { 0 }
    expect saved is none or saved == was or saved == now
  })
}

test "a limit on file sizes or a full disk isn't blamed on the register" with scenarios {
  with_tool(() => {
    write_file("register.csv", december)
    is_full = each(false, true)
    main_host().edit_disk(disk => {
      if is_full { disk.free_bytes = 10 } else { disk.max_file_size = 100 }
    })

    expect run_command("register.csv --month 2027-01 --out jan")
      == unsaved("jan", if is_full { "the disk is full" } else { "it's too large" })
  })
}

// With small pieces, the files are synced early too.
test "whichever write or sync fails, the message names the folder and the reason" with scenarios {
  set_time_limit(120s)
  with_pieces(each(16, usual_size), () => {
    var result = closed_january
    for passing in 0..120 {
      main_host().edit_disk(disk => { disk.failing_changes = [passing] })
      result = run_command("in.csv --month 2027-01 --out ./jan{passing}/")
      expect result == unsaved("./jan{passing}/", "the system reported an error")
        or (passing > 0 and result == closed_january)
    }

    expect result == closed_january  // So no change was left out.
  })
}

test "whatever is in the folder's way, it's named as it was given" with scenarios {
  (out, reason) = each(
    ("missing/jan", "no such file or folder"),
    (`Büro "2"\a/jan`, "no such file or folder"),
    ("in.csv/jan", "it isn't a folder"),
    ("./books/old/", "it already exists"),
  )

  with_tool(() => {
    write_file("books/old/register.csv", december)
    expect close_month(december, out: out) == unsaved(out, reason)
  })
}

test "a file that has to be removed before a save is named too" with scenarios {
  with_tool(() => {
    write_file(".partial-tree-of-jan", "")
    result = close_month(december)
    expect result.exit_code == 3
    expect result.stderr.starts_with(`depreciate: can't save "jan": ".partial-tree-of-jan": `)
  })
}
