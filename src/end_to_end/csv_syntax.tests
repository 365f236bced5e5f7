// Byte-order marks, line endings, carriage returns and ditto marks, in both files.
import csv
import random
import server/scenarios { read_file }
import ../main { usual_size, with_pieces, with_tool }
import ./helpers {
  changes_header, changes_of, close_february, close_month, closed_january, december, header,
  january, new_asset, refused, register_of, simd_or_plain,
}

test "a register from a spreadsheet keeps its mark and its line endings" with scenarios {
  with_tool(() => {
    expect close_month("\u{feff}{december.trim().replace("\n", "\r\n")}") == closed_january
    expect read_file("jan/register.csv") == "\u{feff}{january.replace("\n", "\r\n")}"
  })
}

// A register as a spreadsheet saves it.
fn exported(rows: Str) -> Text { "\u{feff}{register_of(rows, ",note")}".replace("\n", "\r\n") }

test "rows from a spreadsheet keep their form through changes and a switch" with scenarios {
  rows = """
    S,Fleet,2400,0,2026-01-01,24,declining,24,1200.00,,2026-12,"Van, red"
    A,Ops,1000.40,0,2026-11-01,3,straight,,667.00,334.00,2026-12,

    """
  january_rows = """
    S,"Plant, north",2400,120.00,2026-01-01,24,switched,24,1290.00,90.00,2027-01,"Van, red"
    A,Ops,1000.40,0,2026-11-01,3,straight,,1000.40,333.40,2027-01,

    """
  february_rows = """
    S,"Plant, north",2400,120.00,2026-01-01,60,switched,24,1311.06,21.06,2027-02,"Van, red"
    A,Ops,1000.40,0,2026-11-01,3,straight,,1000.40,0.00,2027-02,

    """
  changes = changes_of("revise,S,,,120,,,,,\nmove,S,\"Plant, north\",,,,,,,\n")
  with_tool(() => {
    expect close_month(exported(rows), changes, "--whole").stdout
      == "2027-01: charged 423.40 on 2 assets\n"
    expect read_file("jan/register.csv") == exported(january_rows)

    // A longer life doesn't switch it back.
    expect close_february(changes_of("revise,S,,,,,60,,,\n")).stdout
      == "2027-02: charged 21.06 on 2 assets\n"
    expect read_file("feb/register.csv") == exported(february_rows)
  })
}

test "a column of the user's own may have a line break in its name, in both files" with scenarios {
  with_tool(() => {
    name = "\"Serial\nnumber\""
    expect close_month(december.replace("note", name), changes_of("", ",{name}")) == closed_january
    expect read_file("jan/register.csv") == january.replace("note", name)
  })
}

const stray_return = "a carriage return outside quotes isn't followed by a line feed"

test "a stray carriage return in the register is refused, even as its last byte" with scenarios {
  with_tool(() => {
    expect close_month(register_of("{new_asset},x{each("\r\r\n", "\r")}", ",note"))
      == refused("in.csv", 2, stray_return)
  })
}

test "a stray carriage return in the changes is refused" with scenarios {
  with_tool(() => {
    expect close_month(december, changes_of("buy,B,Op\rs,2400,0,2027-01-01,12,straight,,\n"))
      == refused("changes.csv", 2, stray_return)
  })
}

test "carriage returns in quotes are carried from month to month" with scenarios {
  with_tool(() => {
    note = "\"x\ry\r\""
    expect close_month("{header},note\r\n{new_asset},{note}\r\n").stdout
      == "2027-01: charged 100.00 on 1 asset\n"
    expect close_february().stdout == "2027-02: charged 100.00 on 1 asset\n"
    expect read_file("feb/register.csv")
      == "{header},note\r\nA,Ops,1200,0,2027-01-01,12,straight,,200.00,100.00,2027-02,{note}\r\n"
  })
}

// Neither file ends its last line, and only cells that may hold any text are in quotes.
const noted_register = """
  {header},"a
  name"
  {new_asset},"a ""b"" c"
  B,Ops,1,0,2027-01-01,1,digits,,0,,,d

  C,Ops,1,0,2027-01-01,1,digits,,0,,,"e
  f"
  """

const noted_changes = """
  {changes_header}
  buy,"D","Ops",1,0,2027-01-01,1,digits,,
  revise,B,,,,,2,,,
  """

fn notes_in(file: Str) -> List<Text> {
  rows = csv.rows(read_file(file) else "", ',') catch e { panic("{e}") }
  rows.map(row => row[row.size - 1])
}

test "wherever it is, a carriage return is data in quotes, part of a line ending, or refused"
    with scenarios {
  set_time_limit(120s)
  ending = each("\n", "\r\n")
  (held, given) = (noted_register.replace("\n", ending), noted_changes.replace("\n", ending))
  (name, whole) = each(("in.csv", held[..]), ("changes.csv", given[..]))
  with_pieces(64, () => {
    for at in 0..=whole.size {
      (before, after) = (whole[..at], whole[at..])
      text = "{before}\r{after}"
      (register, changes) = if name == "in.csv" {
        (text[..], given[..])
      } else {
        (held[..], text[..])
      }

      result = close_month(register, changes, out: "{at}")
      is_quoted = before.count(`"`) % 2 == 1
      if is_quoted or (after.starts_with("\n") and not before.ends_with("\r")) {
        expect result.exit_code == 0
        expect notes_in("{at}/register.csv") == notes_in("in.csv") + [""]
      } else {
        expect result == refused(name, 1 + before.count("\n"), stray_return)
      }
    }
  })
}

const ditto = "a quoted cell holds a line break and ends with a comma. "
  + "If its quotes are ditto marks, write out what they stand for"

test "ditto marks in the changes don't hide a sale" with scenarios {
  rows = """
    A,Ops,1200,0,2027-01-01,12,straight,,0,,,Desk
    B,Ops,1200,0,2027-01-01,12,straight,,0,,,Chair
    C,Ops,1200,0,2027-01-01,12,straight,,0,,,Lamp

    """
  change_rows = """
    sell,A,,,,,,,,900,Auction
    sell,B,,,,,,,,900,"
    sell,C,,,,,,,,900,"

    """
  with_tool(() => {
    expect close_month(
      register_of(rows, ",note"),
      changes_of(change_rows, ",note"),
      simd_or_plain(),
    ) == refused("changes.csv", 3, ditto)
  })
}

test "ditto marks in the register don't hide an asset" with scenarios {
  rows = """
    {header}
    A,Ops,1200,0,2027-01-01,12,straight,,0,,
    B,",2400,0,2027-01-01,12,straight,,0,,
    C,",3600,0,2027-01-01,12,straight,,0,,

    """
  with_tool(() => {
    expect close_month(rows.replace("\n", "\r\n"), changes_header, simd_or_plain())
      == refused("in.csv", 3, ditto)
  })
}

// The first mark may be in the header. The second may be in any column but the first, where it
// wouldn't follow a comma.
test "ditto marks on any two lines of either file are refused, with the first one's line" (
  seed: u64,
) with scenarios {
  set_time_limit(120s)
  var rng = random.new(seed)
  count = 2 + rng.below(120)
  held = List.filled_by(count, n => "A{n}{new_asset[1..]},Desk")
  given = List.filled_by(count, n => "sell,A{n},,,,,,,,900,Auction")
  var files = [
    ("in.csv", ["{header},note"] + held),
    ("changes.csv", ["{changes_header},note"] + given),
  ]

  (wrong, first) = (rng.below(2), if rng.below(8) == 0 { 0 } else { rng.below(count) })
  for index in [first, first + 1 + rng.below(count - first)] {
    edit line = files[wrong].1[index]
    var parts = line.split(',').map(cell => Text(cell))
    column = if index == first { rng.below(parts.size) } else { 1 + rng.below(parts.size - 1) }
    parts[column] = `"`
    line = parts.join(",")
  }

  (ending, piece_bytes) = (["\n", "\r\n"][rng.below(2)], [40, 500, usual_size][rng.below(3)])
  with_pieces(piece_bytes, () => {
    expect close_month(files[0].1.join(ending), files[1].1.join(ending), simd_or_plain())
      == refused(files[wrong].0, first + 1, ditto)
  })
}
