// What one row has to add to each of the three results. This is only for the claims in src/closing.
import ./assets { Asset, Charge, Month, Rounding }
import ./cells { Row }
import ./changes { Changes }
import ./effects { Change, Effect }
import ./entries { Account, Kind }
import ./rewriting { NewCells, Stamp }
import ./scanning { Rows }
import ./totals { Figure, Origin }

// `asset` and `department` are as the row has them. If it has changes, they leave it in
// `destination`. Both departments are numbers in the totals.
pub data Booking { asset: Asset, department: Size, effect: Effect? = none, destination: Size = 0 }

pub spec fn Booking.is_consistent(self) -> Bool {
  if @effect is some(effect) { effect.before == @asset and effect.is_as_asked() } else { true }
}

pub spec fn Booking.is_moved(self) -> Bool { @effect?.change.destination is not none }

// The department that it's charged in.
pub spec fn Booking.home(self) -> Int {
  if @is_moved() { @destination } else { @department }
}

// What's still held after the changes.
pub spec fn Booking.kept(self) -> Asset? {
  if @effect is some(effect) { effect.kept } else { @asset }
}

// The one charge that all three results have to show. It means nothing if nothing is kept.
pub spec fn Booking.charge(self, month: Month, rounding: Rounding) -> Charge {
  opaque
  (@kept() else @asset).charge_for(month, rounding)
}

pub spec fn Booking.in_register(
  self,
  row: Row,
  given: Changes,
  month: Month,
  rounding: Rounding,
  stamp: Stamp,
) -> [u8] {
  opaque
  asset = @kept() else return []
  change = @effect?.change else Change {}
  charge = @charge(month, rounding)
  rewriting.new_row(row, asset.after(charge), charge, cells_set_by(given, change, asset), stamp)
}

pub spec fn cells_set_by(given: Changes, change: Change, kept: Asset) -> NewCells {
  is_part_sold = change.proceeds is not none
  NewCells {
    department: given.written_destination(change),
    cost: if change.improvement > 0 or is_part_sold { kept.cost } else { none },
    salvage: if change.new_salvage is not none or is_part_sold { kept.salvage } else { none },
    life: if change.new_life is not none { kept.life } else { none },
  }
}

// No cell is copied from the old row once a change has made it untrue.
pub proof fn copied_cells_still_hold(given: Changes, effect: Effect, kept: Asset) {
  require effect.is_as_asked(), effect.kept == kept

  spec was = effect.before
  spec set = cells_set_by(given, effect.change, kept)
  claim kept.cost == (set.cost else was.cost) and kept.salvage == (set.salvage else was.salvage)
  claim kept.life == (set.life else was.life)
  claim (kept.start, kept.method, kept.rate) == (was.start, was.method, was.rate)
}

pub spec fn Booking.in_totals(
  self,
  department: Int,
  figure: Figure,
  month: Month,
  rounding: Rounding,
  origin: Origin,
) -> Int {
  opaque
  charge = @charge(month, rounding)
  (before, after) = if @effect is some(effect) {
    (totals.share_before(figure, effect, origin), totals.share_after(figure, effect, charge))
  } else {
    (totals.opening_share(figure, @asset, origin), totals.closing_share(figure, @asset, charge))
  }

  (if department == @department { before } else { 0 })
    + (if department == @home() { after } else { 0 })
}

// The name of a department, among those in the totals.
spec fn name_of(number: Int, names: [List<u8>]) -> [u8] { names.get(number) else [] }

// What the entries for its changes do to an account of the department `name`.
pub spec fn Booking.in_journal(
  self,
  names: [List<u8>],
  kind: Kind,
  name: [u8],
  account: Account,
) -> Int {
  opaque
  effect = @effect else return 0
  entries.effect_net(
    effect,
    name_of(@department, names),
    name_of(@home(), names),
    kind,
    name,
    account,
  )
}

// The same for its purchase, if it's bought.
spec fn Booking.in_purchases(self, names: [List<u8>], name: [u8], account: Account) -> Int {
  entries.only_in(name_of(@department, names), name, entries.purchase_net(account, @asset.cost))
}

// The first `count` rows for the new month: each once and in order, without the sold ones.
pub spec fn new_rows(
  rows: Rows,
  given: Changes,
  all: [Booking],
  count: Int,
  month: Month,
  rounding: Rounding,
  stamp: Stamp,
) -> [u8] {
  if not 0 < count <= all.size { return [] }
  new_rows(rows, given, all, count - 1, month, rounding, stamp)
    + all[count - 1].in_register(rows.row(count - 1), given, month, rounding, stamp)
}

pub spec fn in_totals(
  all: [Booking],
  department: Int,
  figure: Figure,
  month: Month,
  rounding: Rounding,
  origin: Origin,
) -> Int {
  all.sum(booking => booking.in_totals(department, figure, month, rounding, origin))
}

pub spec fn in_journal(
  all: [Booking],
  names: [List<u8>],
  kind: Kind,
  name: [u8],
  account: Account,
) -> Int {
  all.sum(booking => booking.in_journal(names, kind, name, account))
}

pub spec fn in_purchases(all: [Booking], names: [List<u8>], name: [u8], account: Account) -> Int {
  all.sum(booking => booking.in_purchases(names, name, account))
}

// What it adds to a figure of the whole company.
spec fn Booking.in_all(
  self,
  figure: Figure,
  month: Month,
  rounding: Rounding,
  origin: Origin,
) -> Int {
  @in_totals(@department, figure, month, rounding, origin)
    + if @home() == @department { 0 } else { @in_totals(@home(), figure, month, rounding, origin) }
}

// What all of its entries do to an account of the department `name`.
spec fn Booking.in_ledger(
  self,
  names: [List<u8>],
  name: [u8],
  account: Account,
  month: Month,
  rounding: Rounding,
  origin: Origin,
) -> Int {
  charged = @in_totals(@home(), :charged, month, rounding, origin)
  (if origin is :bought { @in_purchases(names, name, account) } else { 0 })
    + Kind.all.sum(kind => @in_journal(names, kind, name, account))
    + entries.only_in(name_of(@home(), names), name, entries.depreciation_net(account, charged))
}

// In every department, the journal takes out the cost and accumulated of the old row, if there was
// one there, and puts in those of the new row, if there is one. A purchase's row has no charges
// yet, which is only tested.
pub proof fn journal_explains_register(
  booking: Booking,
  names: [List<u8>],
  name: [u8],
  month: Month,
  rounding: Rounding,
  origin: Origin,
) {
  require booking.is_consistent(), origin is :held or booking.asset.accumulated == 0

  spec was_there = origin is :held and name_of(booking.department, names) == name
  spec was = if was_there { some(booking.asset) } else { none }
  spec now = if name_of(booking.home(), names) == name and booking.kept() is some(kept) {
    some(kept.after(booking.charge(month, rounding)))
  } else {
    none
  }

  claim booking.in_ledger(names, name, :equipment, month, rounding, origin)
    == (now?.cost else 0) - (was?.cost else 0)
  claim booking.in_ledger(names, name, :accumulated, month, rounding, origin)
    == (was?.accumulated else 0) - (now?.accumulated else 0)
}

// In every department, the journal moves the value of the equipment by just what the totals do.
pub proof fn journal_agrees_with_totals(
  booking: Booking,
  names: [List<u8>],
  department: Int,
  month: Month,
  rounding: Rounding,
  origin: Origin,
) {
  require booking.is_consistent(), origin is :held or booking.asset.accumulated == 0

  // No other department has its name.
  spec name = name_of(department, names)

  require if name_of(booking.department, names) == name { booking.department == department }
  require if name_of(booking.home(), names) == name { booking.home() == department }

  claim booking.in_ledger(names, name, :equipment, month, rounding, origin)
      + booking.in_ledger(names, name, :accumulated, month, rounding, origin)
    == booking.in_totals(department, :closing, month, rounding, origin)
      - booking.in_totals(department, :opening, month, rounding, origin)

  journal_explains_register(booking, names, name, month, rounding, origin)
}

// Whatever its changes, what's kept of an asset gains no value but its improvement, and isn't left
// below its leftover value. At the end of its life, its charges and write-downs have taken it
// there.
pub proof fn keeps_leftover_value(
  booking: Booking,
  kept: Asset,
  month: Month,
  rounding: Rounding,
  origin: Origin,
) {
  require booking.is_consistent(), booking.kept() == kept

  spec asset = booking.asset
  claim kept.salvage
    <= booking.in_all(:closing, month, rounding, origin)
    <= asset.cost + (booking.effect?.change.improvement else 0) - asset.accumulated
  claim if month >= kept.start + kept.life - 1 {
    booking.in_all(:accumulated, month, rounding, origin) == kept.cost - kept.salvage
  }
}

// A move alone changes no charge, and none of the company's figures but the moves in and out.
pub proof fn move_changes_nothing_else(
  moved: Booking,
  destination: Size,
  month: Month,
  rounding: Rounding,
  origin: Origin,
) {
  require moved.is_consistent(), moved.effect?.change == Change { destination }

  spec unmoved = Booking { asset: moved.asset, department: moved.department }
  claim moved.kept() == moved.asset
    and moved.charge(month, rounding) == unmoved.charge(month, rounding)
  claim every figure: Figure {
    moved.in_all(figure, month, rounding, origin)
      == if figure is :moved_in | :moved_out {
        moved.asset.book_value()
      } else {
        unmoved.in_all(figure, month, rounding, origin)
      }
  }
}
