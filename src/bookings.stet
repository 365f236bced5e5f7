// What one row has to add to each of the three results. This is only for the claims in src/closing.
import ./assets { Asset, Charge, Month }
import ./cells { Row }
import ./changes { Change }
import ./journal { Account, Kind }
import ./rewriting { Stamp }
import ./scanning { Rows }
import ./totals { Figure, Origin }

// `asset` is as the row has it, and `department` is a number in the totals.
pub data Booking { asset: Asset, department: Size, change: Change? = none }

pub spec fn Booking.proceeds(self) -> Int? {
  if @change is some(change) { change.proceeds } else { none }
}

pub spec fn Booking.is_sold(self) -> Bool { @proceeds() is not none }

pub spec fn Booking.is_revised(self) -> Bool {
  not @is_sold() and @change is some(change) and change.new_life is not none
}

pub spec fn Booking.revised(self) -> Asset {
  if not @is_sold() and @change is some(change) and change.new_life is some(life) {
    Asset { ..@asset, life }
  } else {
    @asset
  }
}

// The one charge that all three results have to show.
pub spec fn Booking.charge(self, month: Month) -> Charge {
  opaque
  @revised().charge_for(month)
}

pub spec fn Booking.in_register(self, row: Row, month: Month, stamp: Stamp) -> [u8] {
  opaque
  if @is_sold() { return [] }
  (asset, charge) = (@revised(), @charge(month))
  method = if charge.switches { assets.Method.switched } else { asset.method }
  terms = if @is_revised() or charge.switches { some((asset.life, method)) } else { none }
  rewriting.new_row(row, asset.accumulated + charge.cents, charge, terms, stamp)
}

pub spec fn Booking.in_totals(
  self,
  department: Int,
  figure: Figure,
  month: Month,
  origin: Origin,
) -> Int {
  opaque
  if department != @department { return 0 }
  totals.share_in(figure, @asset, origin, if @is_sold() { none } else { @charge(month) })
}

pub spec fn Booking.in_sales(self, account: Account) -> Int {
  proceeds = @proceeds() else return 0
  journal.sale_net(account, @asset.cost, @asset.accumulated, proceeds)
}

// The first `count` rows for the new month: each once and in order, without the sold ones.
pub spec fn new_rows(rows: Rows, all: [Booking], count: Int, month: Month, stamp: Stamp) -> [u8] {
  if not 0 < count <= all.size { return [] }
  new_rows(rows, all, count - 1, month, stamp)
    + all[count - 1].in_register(rows.row(count - 1), month, stamp)
}

pub spec fn in_totals(
  all: [Booking],
  department: Int,
  figure: Figure,
  month: Month,
  origin: Origin,
) -> Int {
  all.sum(booking => booking.in_totals(department, figure, month, origin))
}

pub spec fn in_journal(all: [Booking], kind: Kind, account: Account) -> Int {
  all.sum(booking => if kind is :sale { booking.in_sales(account) } else { 0 })
}

pub spec fn in_purchases(all: [Booking], account: Account) -> Int {
  all.sum(booking => journal.purchase_net(account, booking.asset.cost))
}

// The journal moves the value of the equipment by just what the totals do. A purchase's row has no
// charges yet, which is only tested.
pub proof fn journal_agrees_with_totals(booking: Booking, month: Month, origin: Origin) {
  require origin is :held or booking.asset.accumulated == 0

  spec department = booking.department
  spec charged = booking.in_totals(department, :charged, month, origin)
  claim (if origin is :bought { journal.purchase_net(:equipment, booking.asset.cost) } else { 0 })
      + booking.in_sales(:equipment)
      + booking.in_sales(:accumulated)
      + journal.depreciation_net(:accumulated, charged)
    == booking.in_totals(department, :closing, month, origin)
      - booking.in_totals(department, :opening, month, origin)
}

// Whatever its change, an asset that's kept gains no value, and isn't left below its leftover
// value.
pub proof fn keeps_leftover_value(booking: Booking, month: Month, origin: Origin) {
  require not booking.is_sold()

  spec asset = booking.asset
  claim asset.salvage
    <= booking.in_totals(booking.department, :closing, month, origin)
    <= asset.cost - asset.accumulated
}
