// How each department's book value moved over the month.
import csv
import ./assets { Asset, Charge }
import ./cells
import ./money { Total }

// Whether an asset was in the register already, or came this month.
pub type Origin = held | bought

pub type Movement {
  pub readonly assets: Int = 0,  // how many it has at the end
  pub readonly opening: Total = 0,
  pub readonly bought: Total = 0,
  pub readonly sold: Total = 0,
  pub readonly charged: Total = 0,
  pub readonly closing: Total = 0,
}
  claim @closing == @opening + @bought - @sold - @charged

// Counts an asset as it was before its charge.
pub inline fn Movement.keep(edit self, asset: Asset, origin: Origin, charge: Charge) {
  claim @assets == old @assets + 1 and @charged == old @charged + charge.cents
  claim @closing == old @closing + asset.after(charge).book_value()

  if origin is :held { @opening += asset.book_value() } else { @bought += asset.book_value() }
  @assets += 1
  @charged += charge.cents
  @closing += asset.after(charge).book_value()
}

pub fn Movement.sell(edit self, asset: Asset, origin: Origin) {
  claim @sold == old @sold + asset.book_value()
  claim @assets == old @assets and @charged == old @charged and @closing == old @closing

  if origin is :held { @opening += asset.book_value() } else { @bought += asset.book_value() }
  @sold += asset.book_value()
}

fn Movement.add(edit self, other: Movement) {
  claim @assets == old @assets + other.assets and @opening == old @opening + other.opening
  claim @bought == old @bought + other.bought and @sold == old @sold + other.sold
  claim @charged == old @charged + other.charged

  @assets += other.assets
  @opening += other.opening
  @bought += other.bought
  @sold += other.sold
  @charged += other.charged
  @closing += other.closing
}

pub type Totals { by_department: Map<List<u8>, Movement> = Map() }

pub fn Totals.new() -> Totals { Totals {} }

pub inline fn Totals.of(edit self, department: [u8]) -> edit Movement {
  @by_department.get_or_insert(department, Movement {})
}

pub fn Totals.add(edit self, other: Totals) {
  for department, movement in other.by_department { @of(department).add(movement) }
}

pub fn Totals.overall(self) -> Movement {
  var all = Movement {}
  for _, movement in @by_department { all.add(movement) }
  all
}

// Each name is as `Row.cell` returned it. Doubling their quotes doesn't change their order.
pub fn Totals.by_name(self) -> List<(List<u8>, Movement)> {
  @by_department.map((cell, movement) => (cell, movement)).sorted_by(it => it.0[..])
}

pub fn Totals.to_csv(self) -> Text {
  var out = csv.Writer.for_people(',', line_ending: :lf)
  out.write_row(["department", "assets", "opening", "bought", "sold", "charged", "closing"])
  for (name, movement) in @by_name() {
    out.write_cell(cells.value_of(name))
    out.write_cell("{movement.assets}")
    for total in [
      movement.opening,
      movement.bought,
      movement.sold,
      movement.charged,
      movement.closing,
    ] {
      out.write_cell(money.text(total))
    }

    out.end_row()
  }

  out.take_text()
}
