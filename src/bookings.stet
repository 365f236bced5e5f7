// What one row has to add to each of the three results. This is only for the claims in src/closing.
import ./assets { Asset, Charge, Month }
import ./cells { Row }
import ./changes { Changes }
import ./effects { Change, Effect }
import ./journal { Account, Kind }
import ./rewriting { Head, Stamp }
import ./scanning { Rows }
import ./totals { Figure, Origin }

// `asset` and `department` are as the row has them. If it has changes, they leave it in
// `destination`. Both departments are numbers in the totals.
pub data Booking { asset: Asset, department: Size, effect: Effect? = none, destination: Size = 0 }

pub spec fn Booking.is_consistent(self) -> Bool {
  if @effect is some(effect) { effect.before == @asset and effect.is_as_asked() } else { true }
}

pub spec fn Booking.is_moved(self) -> Bool { @effect?.change.destination is not none }

// The department that it's charged in.
pub spec fn Booking.home(self) -> Int {
  if @is_moved() { @destination } else { @department }
}

// What's still held after the changes.
pub spec fn Booking.kept(self) -> Asset? {
  if @effect is some(effect) { effect.kept } else { @asset }
}

// The one charge that all three results have to show. It means nothing if nothing is kept.
pub spec fn Booking.charge(self, month: Month) -> Charge {
  opaque
  (@kept() else @asset).charge_for(month)
}

pub spec fn Booking.in_register(
  self,
  row: Row,
  given: Changes,
  month: Month,
  stamp: Stamp,
) -> [u8] {
  opaque
  asset = @kept() else return []
  change = @effect?.change else Change {}
  changed_row(row, given, change, asset.after(@charge(month)), @charge(month), stamp)
}

// The new row for what's kept of an asset, which has the change and the month's charge in it.
pub spec fn changed_row(
  row: Row,
  given: Changes,
  change: Change,
  asset: Asset,
  charge: Charge,
  stamp: Stamp,
) -> [u8] {
  is_part_sold = change.proceeds is not none
  head = Head {
    department: given.written_destination(change),
    cost: if change.improvement > 0 or is_part_sold { asset.cost } else { none },
    salvage: if change.new_salvage is not none or is_part_sold { asset.salvage } else { none },
  }

  has_new_terms = change.new_life is not none or charge.switches
  terms = if has_new_terms { some((asset.life, asset.method)) } else { none }
  if head == Head {} {
    return rewriting.new_row(row, :id, asset.accumulated, charge, terms, stamp)
  }

  rewriting.new_head(row, head)
    + rewriting.new_row(row, :start, asset.accumulated, charge, terms, stamp)
}

pub spec fn Booking.in_totals(
  self,
  department: Int,
  figure: Figure,
  month: Month,
  origin: Origin,
) -> Int {
  opaque
  charge = @charge(month)
  (before, after) = if @effect is some(effect) {
    (totals.share_before(figure, effect, origin), totals.share_after(figure, effect, charge))
  } else {
    (totals.opening_share(figure, @asset, origin), totals.closing_share(figure, @asset, charge))
  }

  (if department == @department { before } else { 0 })
    + (if department == @home() { after } else { 0 })
}

// The entries for its changes.
pub spec fn Booking.in_journal(self, kind: Kind, account: Account) -> Int {
  opaque
  if @effect is some(effect) { journal.effect_net(effect, kind, account) } else { 0 }
}

// The first `count` rows for the new month: each once and in order, without the sold ones.
pub spec fn new_rows(
  rows: Rows,
  given: Changes,
  all: [Booking],
  count: Int,
  month: Month,
  stamp: Stamp,
) -> [u8] {
  if not 0 < count <= all.size { return [] }
  new_rows(rows, given, all, count - 1, month, stamp)
    + all[count - 1].in_register(rows.row(count - 1), given, month, stamp)
}

pub spec fn in_totals(
  all: [Booking],
  department: Int,
  figure: Figure,
  month: Month,
  origin: Origin,
) -> Int {
  all.sum(booking => booking.in_totals(department, figure, month, origin))
}

pub spec fn in_journal(all: [Booking], kind: Kind, account: Account) -> Int {
  all.sum(booking => booking.in_journal(kind, account))
}

pub spec fn in_purchases(all: [Booking], account: Account) -> Int {
  all.sum(booking => journal.purchase_net(account, booking.asset.cost))
}

// What it adds to a figure of the whole company.
spec fn Booking.in_all(self, figure: Figure, month: Month, origin: Origin) -> Int {
  @in_totals(@department, figure, month, origin)
    + if @home() == @department { 0 } else { @in_totals(@home(), figure, month, origin) }
}

// The journal moves the value of the equipment by just what the totals do. A purchase's row has no
// charges yet, which is only tested.
pub proof fn journal_agrees_with_totals(booking: Booking, month: Month, origin: Origin) {
  require booking.is_consistent(), origin is :held or booking.asset.accumulated == 0

  spec charged = booking.in_all(:charged, month, origin)
  claim (if origin is :bought { journal.purchase_net(:equipment, booking.asset.cost) } else { 0 })
      + Kind.all.sum(kind => booking.in_journal(kind, :equipment))
      + Kind.all.sum(kind => booking.in_journal(kind, :accumulated))
      + journal.depreciation_net(:accumulated, charged)
    == booking.in_all(:closing, month, origin) - booking.in_all(:opening, month, origin)
}

// Whatever its changes, what's kept of an asset gains no value but its improvement, and isn't left
// below its leftover value. At the end of its life, its charges and write-downs have taken it
// there.
pub proof fn keeps_leftover_value(booking: Booking, kept: Asset, month: Month, origin: Origin) {
  require booking.is_consistent(), booking.kept() == kept

  spec asset = booking.asset
  claim kept.salvage
    <= booking.in_all(:closing, month, origin)
    <= asset.cost + (booking.effect?.change.improvement else 0) - asset.accumulated
  claim if month >= kept.start + kept.life - 1 {
    booking.in_all(:accumulated, month, origin) == kept.cost - kept.salvage
  }

  prove booking.charge(month) == kept.charge_for(month)
}

// A move alone changes no charge, and none of the company's figures but the moves in and out.
pub proof fn move_changes_nothing_else(
  moved: Booking,
  destination: Size,
  month: Month,
  origin: Origin,
) {
  require moved.is_consistent(), moved.effect?.change == Change { destination }

  spec unmoved = Booking { asset: moved.asset, department: moved.department }
  claim moved.kept() == moved.asset and moved.charge(month) == unmoved.charge(month)
  claim every figure: Figure {
    moved.in_all(figure, month, origin)
      == if figure is :moved_in | :moved_out {
        moved.asset.book_value()
      } else {
        unmoved.in_all(figure, month, origin)
      }
  }
}
