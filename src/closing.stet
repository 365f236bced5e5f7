// Closes a month for one piece of the register. Nothing here uses a port, so pieces can be closed
// on all cores.
import time
import ./cells
import ./lanes
import ./pieces { Piece }
import ./register { Header, Layout }

pub data Plan { month: time.YearMonth, header: Header, is_plain: Bool }

pub data Closed { rows: List<u8> }

pub fn Plan.close(self, piece: Piece) -> Closed {
  last_month = @month.plus_months(-1)?.text() else ""
  var batch = lanes.Batch(), layouts = List<Layout>()
  cells.each_row(piece.text, @header.width, row => {
    batch.push(register.read_asset(row, last_month))
    layouts.push(Layout.of(row))
  }) catch flaw {
    fail piece.refusal(flaw)
  }

  month = register.month_number(@month)
  charges = if @is_plain { lanes.plain_charges(batch, month) } else { lanes.charges(batch, month) }

  (month_text, ending) = (@month.text(), @header.ending())
  var rows = List<u8>()
  for index, layout in layouts {
    charge = charges[index]
    layout.write(piece.text, batch.get(index).after(charge), charge, month_text, edit rows)
    rows.extend(ending)
  }

  Closed { rows }
}
