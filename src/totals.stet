// How each department's book value moved over the month.
import csv
import ./assets { Asset, Charge }
import ./cells
import ./money { Total }
import ./names { Names, Outline }

// Whether an asset was in the register already, or came this month.
pub type Origin = held | bought

pub type Movement {
  pub readonly assets: Int = 0,  // how many it has at the end
  pub readonly opening: Total = 0,
  pub readonly bought: Total = 0,
  pub readonly sold: Total = 0,
  pub readonly charged: Total = 0,
  pub readonly closing: Total = 0,
}
  claim @closing == @opening + @bought - @sold - @charged

// Counts an asset as it was before its charge.
pub inline fn Movement.keep(edit self, asset: Asset, origin: Origin, charge: Charge) {
  claim @assets == old @assets + 1 and @charged == old @charged + charge.cents
  claim @closing == old @closing + asset.after(charge).book_value()

  if origin is :held { @opening += asset.book_value() } else { @bought += asset.book_value() }
  @assets += 1
  @charged += charge.cents
  @closing += asset.after(charge).book_value()
}

pub fn Movement.sell(edit self, asset: Asset, origin: Origin) {
  claim @sold == old @sold + asset.book_value()
  claim @assets == old @assets and @charged == old @charged and @closing == old @closing

  if origin is :held { @opening += asset.book_value() } else { @bought += asset.book_value() }
  @sold += asset.book_value()
}

fn Movement.add(edit self, other: Movement) {
  claim @assets == old @assets + other.assets and @opening == old @opening + other.opening
  claim @bought == old @bought + other.bought and @sold == old @sold + other.sold
  claim @charged == old @charged + other.charged

  @assets += other.assets
  @opening += other.opening
  @bought += other.bought
  @sold += other.sold
  @charged += other.charged
  @closing += other.closing
}

// Each department's name is as `Row.cell` returned it, and its number is its place in the lists.
pub type Totals {
  departments: Names = Names(),
  outlines: List<Outline> = [],
  movements: List<Movement> = [],
}

pub fn Totals.new() -> Totals { Totals {} }

pub inline fn Totals.number_of(edit self, department: [u8]) -> Size {
  if @departments.guess(names.hash(department)) is some(number)
      and @outlines[number].is_surely(Outline.of(department)) {
    @movements.prefetch(number)
    return number
  }

  @find_or_add(department)
}

fn Totals.find_or_add(edit self, department: [u8]) -> Size {
  number = @departments.add(department, names.hash(department))
  if number == @movements.size {
    @outlines.push(Outline.of(department))
    @movements.push(Movement {})
  }

  number
}

pub inline fn Totals.at(self, number: Size) -> edit Movement { @movements[number] }

pub fn Totals.add(edit self, take other: Totals) {
  if @movements.is_empty() {
    self = other
  } else {
    for number, movement in other.movements {
      own_number = @find_or_add(other.departments.get(number))
      @movements[own_number].add(movement)
    }
  }
}

pub spec fn Totals.charged(self) -> Int { @movements.sum(movement => movement.charged) }

pub fn Totals.overall(self) -> Movement {
  claim result.charged == @charged()

  var all = Movement {}
  for movement in @movements { all.add(movement) }
  all
}

// Doubling the names' quotes doesn't change their order.
pub fn Totals.by_name(self) -> List<([u8], read Movement)> {
  claim result.size == @movements.size and result.sum(each => each.1.charged) == @charged()

  var all = List<([u8], read Movement)>()
  for number, movement in @movements { all.push((@departments.get(number), movement)) }
  all.sort_by(it => it.0)
  all
}

pub fn Totals.to_csv(self) -> Text {
  var out = csv.Writer.for_people(',', line_ending: :lf)
  out.write_row(["department", "assets", "opening", "bought", "sold", "charged", "closing"])
  for (name, movement) in @by_name() {
    out.write_cell(cells.value_of(name))
    out.write_cell("{movement.assets}")
    for total in [
      movement.opening,
      movement.bought,
      movement.sold,
      movement.charged,
      movement.closing,
    ] {
      out.write_cell(money.text(total))
    }

    out.end_row()
  }

  out.take_text()
}
