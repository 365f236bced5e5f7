// Closes a month for one piece of the register. Nothing here uses a port, so pieces can be closed
// on all cores.
import time
import ./cells
import ./ids { Ids, SortedIds }
import ./journal { Entry }
import ./lanes
import ./pieces { Piece }
import ./register { Column, Header, Layout }
import ./totals { Totals }

pub data Plan { month: time.YearMonth, header: Header, is_plain: Bool }

// What's kept of the pieces that have been closed, once their rows are written.
pub data Summary { totals: Totals = Totals(), ids: List<SortedIds> = [] }

pub fn Summary.add(edit self, take other: Summary) {
  @totals.add(other.totals)
  @ids.append(take other.ids)
}

pub data RepeatedId { id: Text }

RepeatedId is Shown {
  fn text(self) -> LogLine { "more than one asset has the id {@id}" }
}

// An asset that's listed twice would be charged twice.
pub fn Summary.check_ids(self) {
  if ids.first_repeat(@ids) is some(id) { fail RepeatedId { id: cells.value_of(id) } }
}

pub fn Summary.entries(self) -> List<Entry> {
  @totals.by_name().map(((name, movement)) => Entry.depreciation(name, movement.charged))
}

pub data Closed { rows: List<u8>, summary: Summary }

pub fn Plan.close(self, piece: Piece) -> Closed {
  last_month = @month.plus_months(-1)?.text() else ""
  var batch = lanes.Batch(), layouts = List<Layout>(), seen = Ids()
  cells.each_row(piece.text, @header.width, row => {
    batch.push(register.read_asset(row, last_month))
    seen.add(row.cell(Int(Column.id)))
    layouts.push(Layout.of(row))
  }) catch flaw {
    fail piece.refusal(flaw)
  }

  month = register.month_number(@month)
  charges = if @is_plain { lanes.plain_charges(batch, month) } else { lanes.charges(batch, month) }

  (month_text, ending) = (@month.text(), @header.ending())
  var rows = List<u8>(), summary = Summary { ids: [seen.sorted()] }
  for index, layout in layouts {
    (asset, charge) = (batch.get(index), charges[index])
    summary.totals.of(layout.department(piece.text)).keep(asset, charge)
    layout.write(piece.text, asset.after(charge), charge, month_text, edit rows)
    rows.extend(ending)
  }

  Closed { rows, summary }
}
