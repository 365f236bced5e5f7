// Closes a month for one piece of the register. Nothing here uses a port, so pieces can be closed
// on all cores.
import time
import ./cells
import ./changes { Changes }
import ./ids { Ids, SortedIds }
import ./journal { Journal, Trades }
import ./lanes
import ./pieces { Piece }
import ./register { Column, Header, Layout }
import ./totals { Origin, Totals }

pub data Plan { month: time.YearMonth, header: Header, changes: Changes, is_plain: Bool }

// What's kept of the pieces that have been closed, once their rows are written.
pub data Summary {
  totals: Totals = Totals(),
  ids: List<SortedIds> = [],
  purchases: List<Trades> = [],
  sales: List<Trades> = [],
  applied: Set<Int> = Set(),  // the changes whose assets were found
}

pub fn Summary.add(edit self, take other: Summary) {
  @totals.add(other.totals)
  @ids.append(take other.ids)
  @purchases.append(take other.purchases)
  @sales.append(take other.sales)
  @applied.add_all(other.applied)
}

pub data RepeatedId { id: Text }

RepeatedId is Shown {
  fn text(self) -> LogLine { "more than one asset has the id {@id}" }
}

// Looks for the mistakes that only show once every piece is in.
pub fn Summary.check(self, given: Changes) {
  if ids.first_repeat(@ids) is some(id) { fail RepeatedId { id: cells.value_of(id) } }
  given.check_applied(@applied)
}

pub fn Summary.write_journal<E>(self, date: time.Date, add: fn([u8]) fails E) {
  var out = Journal(date)
  for trades in @purchases {
    out.add_purchases(trades)
    out.drain(add)
  }

  for trades in @sales {
    out.add_sales(trades)
    out.drain(add)
  }

  for (department, movement) in @totals.by_name() {
    out.add_depreciation(department, movement.charged)
    out.drain(add)
  }
}

// The assets that are left after the month's changes, and where their rows are.
type Kept { batch: lanes.Batch, layouts: List<Layout> = [] }

fn Plan.read(self, piece: Piece, origin: Origin, edit summary: Summary) -> Kept {
  last_month = @month.plus_months(-1)?.text() else ""
  var kept = Kept { batch: lanes.Batch(piece.line_count) }, seen = Ids()
  var purchases = Trades(), sales = Trades()
  kept.layouts.reserve(piece.line_count)
  cells.each_row(piece.text, @header.width, row => {
    var asset = register.read_asset(row, last_month), is_revised = false
    (id, department) = (row.cell(Int(Column.id)), row.cell(Int(Column.department)))
    seen.add(id)
    if origin is :bought { purchases.add(department, id, asset) }
    if @changes.get(id) is some(change) {
      summary.applied.add(change.at)
      if change.proceeds is some(proceeds) {
        sales.add(department, id, asset, proceeds)
        return summary.totals.of(department).sell(asset, origin)
      }

      if change.new_life is some(life) { (asset.life, is_revised) = (life, true) }
    }

    kept.batch.push(asset)
    kept.layouts.push(Layout.of(row, is_revised))
  }) catch flaw {
    fail piece.refusal(flaw)
  }

  summary.ids.push(seen.sorted())
  purchases.shrink_to_fit()
  sales.shrink_to_fit()
  summary.purchases.push(purchases)
  summary.sales.push(sales)
  kept
}

pub data Closed { rows: List<u8>, summary: Summary }

pub fn Plan.close(self, piece: Piece, origin: Origin) -> Closed {
  var rows = List<u8>(), summary = Summary {}
  Kept { batch, layouts } = @read(piece, origin, edit summary)

  month = register.month_number(@month)
  charges = if @is_plain { lanes.plain_charges(batch, month) } else { lanes.charges(batch, month) }

  (month_text, ending) = (@month.text(), @header.ending())
  rows.reserve(piece.text.size + piece.text.size / 4)
  for index, layout in layouts {
    (asset, charge) = (batch.get(index), charges[index])
    summary.totals.of(layout.department(piece.text)).keep(asset, origin, charge)
    layout.write(piece.text, asset.after(charge), charge, month_text, edit rows)
    rows.extend(ending)
  }

  Closed { rows, summary }
}
