// Closes a month for one piece of the register. Nothing here uses a port, so pieces can be closed
// on all cores.
import time
import ./assets { Asset }
import ./cells { Row }
import ./changes { Changes }
import ./ids { Ids, SortedIds }
import ./journal { Entry }
import ./lanes
import ./pieces { Piece }
import ./register { Column, Header, Layout }
import ./totals { Origin, Totals }

pub data Plan { month: time.YearMonth, header: Header, changes: Changes, is_plain: Bool }

// What's kept of the pieces that have been closed, once their rows are written.
pub data Summary {
  totals: Totals = Totals(),
  ids: List<SortedIds> = [],
  trades: List<Entry> = [],
  applied: Set<Int> = Set(),  // the changes whose assets were found
}

pub fn Summary.add(edit self, take other: Summary) {
  @totals.add(other.totals)
  @ids.append(take other.ids)
  @trades.append(take other.trades)
  @applied.add_all(other.applied)
}

pub data RepeatedId { id: Text }

RepeatedId is Shown {
  fn text(self) -> LogLine { "more than one asset has the id {@id}" }
}

// Looks for the mistakes that only show once every piece is in.
pub fn Summary.check(self, given: Changes) {
  if ids.first_repeat(@ids) is some(id) { fail RepeatedId { id: cells.value_of(id) } }
  given.check_applied(@applied)
}

pub fn Summary.entries(self) -> List<Entry> {
  @trades + @totals.by_name().map(((name, movement)) => Entry.depreciation(name, movement.charged))
}

fn value_in(row: Row, column: Column) -> Text { cells.value_of(row.cell(Int(column))) }

fn Summary.buy(edit self, row: Row, asset: Asset) {
  @trades.push(Entry.purchase(value_in(row, :department), value_in(row, :id), asset))
}

fn Summary.sell(edit self, row: Row, asset: Asset, origin: Origin, proceeds: assets.Cents) {
  @trades.push(Entry.sale(value_in(row, :department), value_in(row, :id), asset, proceeds))
  @totals.of(row.cell(Int(Column.department))).sell(asset, origin)
}

// The assets that are left after the month's changes, and where their rows are.
type Kept { batch: lanes.Batch, layouts: List<Layout> = [] }

fn Plan.read(self, piece: Piece, origin: Origin, edit summary: Summary) -> Kept {
  last_month = @month.plus_months(-1)?.text() else ""
  var kept = Kept { batch: lanes.Batch(piece.line_count) }, seen = Ids()
  kept.layouts.reserve(piece.line_count)
  cells.each_row(piece.text, @header.width, row => {
    var asset = register.read_asset(row, last_month), is_revised = false
    id = row.cell(Int(Column.id))
    seen.add(id)
    if origin is :bought { summary.buy(row, asset) }
    if @changes.get(id) is some(change) {
      summary.applied.add(change.at)
      if change.proceeds is some(proceeds) { return summary.sell(row, asset, origin, proceeds) }
      if change.new_life is some(life) { (asset.life, is_revised) = (life, true) }
    }

    kept.batch.push(asset)
    kept.layouts.push(Layout.of(row, is_revised))
  }) catch flaw {
    fail piece.refusal(flaw)
  }

  summary.ids.push(seen.sorted())
  kept
}

pub data Closed { rows: List<u8>, summary: Summary }

pub fn Plan.close(self, piece: Piece, origin: Origin) -> Closed {
  var rows = List<u8>(), summary = Summary {}
  Kept { batch, layouts } = @read(piece, origin, edit summary)

  month = register.month_number(@month)
  charges = if @is_plain { lanes.plain_charges(batch, month) } else { lanes.charges(batch, month) }

  (month_text, ending) = (@month.text(), @header.ending())
  rows.reserve(piece.text.size + piece.text.size / 4)
  for index, layout in layouts {
    (asset, charge) = (batch.get(index), charges[index])
    summary.totals.of(layout.department(piece.text)).keep(asset, origin, charge)
    layout.write(piece.text, asset.after(charge), charge, month_text, edit rows)
    rows.extend(ending)
  }

  Closed { rows, summary }
}
