import ./gathering { Gathered, Part }
import ./pieces { Refusal }

const rows = """
  T1,Fleet,48000.00,6000.5,2026-12-15,60,declining,40,1600.00,1600.00,2026-12,"a ""red"" one"
  "D1","Office",1200,0,2026-01-05,24,straight,,600.00,,2026-12,\r
  P1,Plant,9100.00,100.00,2027-01-10,9,digits,,0,,,Press

  """

const change_rows = """
  sell,T1,,,,,,,,45000
  revise,"D1",,,,,36,,,
  move,P1,"Lab",,,,,,,
  improve,P1,,900,,,,,,
  revise,P1,,,50,,,,,
  writedown,P1,,99.99,,,,,,
  sell,P1,,5000,,,,,,10
  buy,V1,Fleet,30000.00,0,2027-01-20,60,straight,,

  """

fn close_text(
  text: [u8],
  change_text: [u8],
  month: Int,
  year: Int = 2027,
) -> (List<u8>, totals.Figures) {
  header = Header.parse("{register.column_names().join(",")},note", register.column_names())
  change_header = Header { line: [], width: 10, own_columns: [] }
  var gathered = Gathered()
  piece = Piece("changes", 2, change_text)
  gathered.add(Part.parse(piece, change_header, header, year * 12 + month - 1))
  (given, purchases) = gathered.finish()
  plan = Plan {
    month: time.YearMonth { year, month },
    rounding: :cent,
    header,
    changes: given,
    is_plain: false,
  }

  var buyer = Closer(plan), closer = Closer(plan)
  _ = buyer.close(plan, purchases[0], :bought, [])
  (closed, _) = closer.close(plan, Piece("register", 2, text), :held, [])
  (closed.rows, closer.totals.overall())
}

table Damage | byte: u8 {
  quote      | '"'
  comma      | ','
  line_feed  | '\n'
  cr         | '\r'
  point      | '.'
  zero       | '0'
  nine       | '9'
  not_utf8   | 0xff
}

// The last line feed stays, as every piece has one.
fn damaged(text: Str, edits: [(u16, Damage?)]) -> List<u8> {
  var bytes = copy text.bytes
  for (position, damage) in edits.first_items(2) {
    at = Int(position) * 7 % (bytes.size - 1)
    if damage is some(kind) { bytes[at] = kind.byte } else { _ = bytes.remove(at) }
  }

  bytes
}

test "the undamaged files are accepted" { expect close_text(rows, change_rows, 1).1.assets == 2 }

test "damaged input is refused, or gives a register that next month accepts" (
  edits: List<(u16, Damage?)>,
  is_in_changes: Bool,
) {
  text = damaged(rows, if is_in_changes { [] } else { edits })
  change_text = damaged(change_rows, if is_in_changes { edits } else { [] })
  (closed_rows, january) = close_text(text, change_text, 1) catch Refusal(_) { return }
  (_, february) = close_text(closed_rows, "", 2)
  expect february.opening == january.closing()
}

// The long note leaves room after `closed`, without which the lanes wouldn't read the row.
test "in any month, an asset with charges is only charged if its row names the month before" (
  drawn_year: u16,
  drawn_cents: u64,
) {
  year = 2 + Int(drawn_year) % 9997
  for month in 1..=12 {
    for cents in [0, 1, 100, Int(drawn_cents >> 1)] {
      for months_ago in [none, some(-1), some(0), some(1), some(2), some(13)] {
        number = months_ago.map(ago => year * 12 + month - 1 - ago)
        closed = number.map(n => "{(n / 12).zero_pad(4)}-{(n % 12 + 1).zero_pad(2)}") else ""
        amount = money.text(cents)
        row = "A,Ops,{amount},0,2020-01-01,12,straight,,{amount},,{closed},a long note\n"
        if months_ago == 1 or (months_ago is none and cents == 0) {
          expect close_text(row, "", month, year).1.assets == 1
        } else {
          expect close_text(row, "", month, year) fails Refusal { line: 2, .. }
        }
      }
    }
  }
}
