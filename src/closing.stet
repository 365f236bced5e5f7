// Closes a month for one piece of the register. Nothing here uses a port, so pieces can be closed
// on all cores.
import time
import ./cells
import ./changes { Changes }
import ./ids { Ids, SortedIds }
import ./journal { Journal, Trades }
import ./lanes
import ./names
import ./ordinary { LastMonth }
import ./pieces { Piece }
import ./register { Column, Header, Layout }
import ./scanning
import ./totals { Origin, Totals }

pub data Plan { month: time.YearMonth, header: Header, changes: Changes, is_plain: Bool }

// What's kept of a piece, once its rows are written.
pub data Findings {
  ids: SortedIds,
  purchases: Trades,
  sales: Trades,
  applied: List<Size>,  // the changes whose assets were found
}

pub data Closed { rows: List<u8>, findings: Findings }

pub data Summary {
  totals: Totals = Totals(),
  ids: List<SortedIds> = [],
  purchases: List<Trades> = [],
  sales: List<Trades> = [],
  is_applied: List<Bool> = [],  // for each change
}

pub fn Summary.add(edit self, take findings: Findings) {
  Findings { ids: seen, purchases, sales, applied } = take findings
  @ids.push(seen)
  @purchases.push(purchases)
  @sales.push(sales)
  for number in applied { @is_applied[number] = true }
}

pub data RepeatedId { id: Text }

RepeatedId is Shown {
  fn text(self) -> LogLine { "more than one asset has the id {@id}" }
}

// Looks for the mistakes that only show once every piece is in.
pub fn Summary.check(self, given: Changes) {
  if ids.first_repeat(@ids) is some(id) { fail RepeatedId { id: cells.value_of(id) } }
  given.check_applied(@is_applied)
}

pub fn Summary.write_journal<E>(self, date: time.Date, add: fn([u8]) fails E) {
  var out = Journal(date)
  out.drain(add)
  for trades in @purchases {
    out.add_purchases(trades)
    out.drain(add)
  }

  for trades in @sales {
    out.add_sales(trades)
    out.drain(add)
  }

  for (department, movement) in @totals.by_name() {
    out.add_depreciation(department, movement.charged)
    out.drain(add)
  }
}

// One core's totals so far.
pub type Closer { pub totals: Totals = Totals() }

pub fn Closer.new() -> Closer { Closer {} }

// `rows` is only there for its memory.
pub simd fn Closer.close(
  edit self,
  plan: Plan,
  piece: Piece,
  origin: Origin,
  take rows: List<u8>,
) -> Closed {
  last_month = LastMonth(plan.month.plus_months(-1)?.text() else "")
  var batch = lanes.Batch(), layouts = List<Layout>(), seen = Ids()
  var purchases = Trades(), sales = Trades(), applied = List<Size>()
  scanning.each_row(piece.text, plan.header.width, row => {
    var asset = ordinary.read_asset(row, last_month), is_revised = false
    (id, department) = (row.cell(Int(Column.id)), row.cell(Int(Column.department)))
    seen.add(id)
    if origin is :bought { purchases.add(department, id, asset) }
    if plan.changes.find(id, names.hash(id)) is some(number) {
      change = plan.changes.get(number)
      applied.push(number)
      if change.proceeds is some(proceeds) {
        sales.add(department, id, asset, proceeds)
        return @totals.of(department).sell(asset, origin)
      }

      if change.new_life is some(life) { (asset.life, is_revised) = (life, true) }
    }

    batch.push(asset)
    layouts.push(Layout.of(row, is_revised))
  }) catch flaw {
    fail piece.refusal(flaw)
  }

  month = register.month_number(plan.month)
  charges = if plan.is_plain {
    lanes.plain_charges(batch, month)
  } else {
    lanes.charges(batch, month)
  }

  (month_text, ending) = (plan.month.text(), plan.header.ending())
  rows.clear()
  for index, layout in layouts {
    (asset, charge) = (batch.get(index), charges[index])
    @totals.of(layout.department(piece.text)).keep(asset, origin, charge)
    layout.write(piece.text, asset.after(charge), charge, month_text, edit rows)
    rows.extend(ending)
  }

  purchases.shrink_to_fit()
  sales.shrink_to_fit()
  Closed { rows, findings: Findings { ids: seen.sorted(), purchases, sales, applied } }
}
