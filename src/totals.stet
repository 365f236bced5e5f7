// Each department's figures, which lead from its opening book value to its closing one.
import csv
import ./assets { Asset, Charge }
import ./cells
import ./csv_names
import ./effects { Effect }
import ./money { Total }
import ./names { Names, Outline }

// Whether an asset was in the register already, or came this month.
pub type Origin = held | bought

// One department's row in the totals.
pub type Figures {
  pub readonly assets: Int = 0,  // how many it has at the end
  pub readonly opening: Total = 0,
  pub readonly bought: Total = 0,
  pub readonly sold: Total = 0,
  pub readonly charged: Total = 0,
  pub readonly cost: Total = 0,  // of what it has at the end
  pub readonly moved_in: Total = 0,
  pub readonly moved_out: Total = 0,
  pub readonly improved: Total = 0,
  pub readonly written_down: Total = 0,
}

// Working it out saves a sum for each row. The claims below show that it's the book value of the
// assets that are kept.
pub fn Figures.closing(self) -> Total {
  claim result == @figure(:closing)

  @opening + @bought + @moved_in - @moved_out + @improved - @written_down - @sold - @charged
}

fn Figures.accumulated(self) -> Total {
  claim result == @figure(:accumulated)

  @cost - @closing()
}

// A column of the totals, so that one claim can be about each of them.
pub spec type Figure =
  | assets
  | opening
  | bought
  | sold
  | charged
  | closing
  | moved_in
  | moved_out
  | improved
  | written_down
  | cost
  | accumulated

pub spec fn Figures.figure(self, figure: Figure) -> Int {
  closing: Int =
    Int(@opening) + @bought + @moved_in - @moved_out + @improved - @written_down - @sold - @charged
  match figure {
    :assets => @assets
    :opening => @opening
    :bought => @bought
    :sold => @sold
    :charged => @charged
    :closing => closing
    :moved_in => @moved_in
    :moved_out => @moved_out
    :improved => @improved
    :written_down => @written_down
    :cost => @cost
    :accumulated => @cost - closing
  }
}

// What an asset adds to a figure by being there when the month's changes begin.
pub spec fn opening_share(figure: Figure, asset: Asset, origin: Origin) -> Int {
  is_its_figure = if origin is :held { figure is :opening } else { figure is :bought }
  if is_its_figure { asset.cost - asset.accumulated } else { 0 }
}

// What it adds by moving to another department.
pub spec fn leaving_share(figure: Figure, asset: Asset) -> Int {
  if figure is :moved_out { asset.cost - asset.accumulated } else { 0 }
}

// What its changes add, in the department that they leave it in.
pub spec fn changed_share(figure: Figure, effect: Effect) -> Int {
  match figure {
    :moved_in => if effect.change.destination is none { 0 } else { effect.before.book_value() }
    :improved => effect.change.improvement
    :written_down => effect.change.writedown
    :sold => effect.sold.cost - effect.sold.accumulated
    else => 0
  }
}

// What it adds by being kept and charged.
pub spec fn closing_share(figure: Figure, asset: Asset, charge: Charge) -> Int {
  match figure {
    :assets => 1
    :charged => charge.cents
    :closing => asset.cost - asset.accumulated - charge.cents
    :cost => asset.cost
    :accumulated => asset.accumulated + charge.cents
    else => 0
  }
}

// What an asset with changes adds in the department that it was in.
pub spec fn share_before(figure: Figure, effect: Effect, origin: Origin) -> Int {
  opening_share(figure, effect.before, origin)
    + if effect.change.destination is none { 0 } else { leaving_share(figure, effect.before) }
}

// What it adds in the one that they leave it in.
pub spec fn share_after(figure: Figure, effect: Effect, charge: Charge) -> Int {
  changed_share(figure, effect)
    + if effect.kept is some(kept) { closing_share(figure, kept, charge) } else { 0 }
}

// These four each count a part of an asset's month. `closing` only adds up once all of its parts
// are in, so the claims are on `Totals.add_unchanged` and `Totals.add_effect`.

// Counts an asset that's there when the month's changes begin.
inline fn Figures.open(edit self, asset: Asset, origin: Origin) {
  if origin is :held { @opening += asset.book_value() } else { @bought += asset.book_value() }
}

fn Figures.move_out(edit self, asset: Asset) { @moved_out += asset.book_value() }

// Counts an asset's changes, in the department that they leave it in.
fn Figures.change(edit self, effect: Effect) {
  if effect.change.destination is not none { @moved_in += effect.before.book_value() }
  @improved += effect.change.improvement
  @written_down += effect.change.writedown
  @sold += effect.sold.cost - effect.sold.accumulated
}

// Counts an asset that's still there at the end. `asset` doesn't have the charge in it yet.
inline fn Figures.keep(edit self, asset: Asset, charge: Charge) {
  @assets += 1
  @charged += charge.cents
  @cost += asset.cost
}

fn Figures.add(edit self, other: Figures) {
  claim every figure: Figure {
    @figure(figure) == (old self).figure(figure) + other.figure(figure)
  }

  @assets += other.assets
  @opening += other.opening
  @bought += other.bought
  @sold += other.sold
  @charged += other.charged
  @cost += other.cost
  @moved_in += other.moved_in
  @moved_out += other.moved_out
  @improved += other.improved
  @written_down += other.written_down
}

// Each department's name is as `Row.cell` returned it, and its number is its place in the lists.
pub type Totals {
  departments: Names = Names(),
  outlines: List<Outline> = [],
  by_number: List<Figures> = [],
}
  claim @outlines.size == @departments.all.size and @by_number.size == @departments.all.size
  claim every number in 0..@outlines.size { @outlines[number].is_of(@departments.all[number]) }

pub spec fn Totals.names(self) -> List<List<u8>> { @departments.all }

// A department that isn't there yet has nothing.
pub spec fn Totals.figure(self, number: Int, figure: Figure) -> Int {
  if 0 <= number < @by_number.size { @by_number[number].figure(figure) } else { 0 }
}

pub spec fn Totals.is_after_naming(self, before: Totals) -> Bool {
  before.names().is_prefix_of(@names()) and every number: Int, figure: Figure {
    @figure(number, figure) == before.figure(number, figure)
  }
}

pub fn Totals.new() -> Totals { Totals {} }

pub inline fn Totals.number_of(edit self, department: [u8]) -> Size {
  claim @names().get(result) == department and @is_after_naming(old self)

  if @departments.guess(names.hash(department)) is some(number)
      and @outlines[number].is_surely(Outline.of(department)) {
    proof names.sure_names_are_equal(
      @outlines[number],
      @names()[number],
      Outline.of(department),
      department,
    )
    @by_number.prefetch(number)
    return number
  }

  @find_or_add(department)
}

fn Totals.find_or_add(edit self, department: [u8]) -> Size {
  claim @names().get(result) == department and @is_after_naming(old self)
  claim @by_number == old @by_number
    or (@by_number == old @by_number + [Figures {}] and result == old @by_number.size)

  number = @departments.add(department, names.hash(department))
  if number == @by_number.size {
    @outlines.push(Outline.of(department))
    @by_number.push(Figures {})
  }

  number
}

pub inline fn Totals.name(self, number: Size) -> [u8] { @departments.get(number) }

// Counts an asset that has no changes.
pub inline fn Totals.add_unchanged(
  edit self,
  asset: Asset,
  department: Size,
  origin: Origin,
  charge: Charge,
) {
  claim @names() == (old self).names()
  claim every number: Int, figure: Figure {
    @figure(number, figure)
      == (old self).figure(number, figure)
        + if number == department {
          opening_share(figure, asset, origin) + closing_share(figure, asset, charge)
        } else {
          0
        }
  }

  edit figures = @by_number[department]
  figures.open(asset, origin)
  figures.keep(asset, charge)
}

// Counts an asset that was in the department `old_number`, and that its changes leave in
// `new_number`. If none of it is kept, its charge is ignored.
pub fn Totals.add_effect(
  edit self,
  effect: Effect,
  old_number: Size,
  new_number: Size,
  origin: Origin,
  charge: Charge,
) {
  proved require effect.change.destination is not none or old_number == new_number
  claim @names() == (old self).names()
  claim every number: Int, figure: Figure {
    @figure(number, figure)
      == (old self).figure(number, figure)
        + (if number == old_number { share_before(figure, effect, origin) } else { 0 })
        + (if number == new_number { share_after(figure, effect, charge) } else { 0 })
  }

  edit before = @by_number[old_number]
  before.open(effect.before, origin)
  if effect.change.destination is not none { before.move_out(effect.before) }

  edit after = @by_number[new_number]
  after.change(effect)
  if effect.kept is some(kept) { after.keep(kept, charge) }
}

pub fn Totals.add(edit self, take other: Totals) {
  // Nothing is lost or counted twice, and it all stays in its own department.
  claim every name: List<u8>, figure: Figure {
    @named(name, figure) == (old self).named(name, figure) + other.named(name, figure)
  }

  if @by_number.is_empty() {
    self = other
  } else {
    for number, figures in other.by_number {
      invariant every name: List<u8>, figure: Figure {
        @named(name, figure)
          == (old self).named(name, figure) + other.named_below(number, name, figure)
      }

      @add_figures(other.departments.get(number), figures)
    }
  }
}

fn Totals.add_figures(edit self, department: [u8], figures: Figures) {
  claim every name: List<u8>, figure: Figure {
    @named(name, figure)
      == (old self).named(name, figure)
        + if name == department { figures.figure(figure) } else { 0 }
  }

  number = @find_or_add(department)
  spec found = self

  @by_number[number].add(figures)
  prove every name: List<u8>, figure: Figure {
    @named(name, figure)
      == found.named(name, figure) + if name == department { figures.figure(figure) } else { 0 }
  } by {
    differs_at(found, self, @by_number.size, number, name, figure)
  }
}

// A figure of the department with this name.
pub spec fn Totals.named(self, name: [u8], figure: Figure) -> Int {
  @named_below(@by_number.size, name, figure)
}

spec fn Totals.named_below(self, end: Int, name: [u8], figure: Figure) -> Int {
  if end <= 0 { return 0 }
  @named_below(end - 1, name, figure)
    + if @names().get(end - 1) == name { @figure(end - 1, figure) } else { 0 }
}

proof fn differs_at(
  before: Totals,
  after: Totals,
  end: Int,
  changed: Int,
  name: [u8],
  figure: Figure,
) {
  require 0 <= end <= before.names().size, before.names().is_prefix_of(after.names())
  require every number in 0..end {
    number == changed or after.figure(number, figure) == before.figure(number, figure)
  }

  claim after.named_below(end, name, figure)
    == before.named_below(end, name, figure)
      + if 0 <= changed < end and before.names()[changed] == name {
        after.figure(changed, figure) - before.figure(changed, figure)
      } else {
        0
      }

  if end > 0 { differs_at(before, after, end - 1, changed, name, figure) }
}

pub spec fn Totals.charged(self) -> Int { @by_number.sum(figures => figures.charged) }

pub fn Totals.overall(self) -> Figures {
  claim result.charged == @charged()

  var all = Figures {}
  for figures in @by_number { all.add(figures) }
  all
}

pub spec fn charged_to(name: [u8], departments: [([u8], read Figures)]) -> Int {
  departments.sum(each => if each.0 == name { each.1.charged } else { 0 })
}

// Doubling the names' quotes doesn't change their order.
pub fn Totals.by_name(self) -> List<([u8], read Figures)> {
  claim result.size == @by_number.size and result.sum(each => each.1.charged) == @charged()
  claim every name: List<u8> { charged_to(name, result) == @named(name, :charged) }

  var all = List<([u8], read Figures)>()
  for number, figures in @by_number { all.push((@departments.get(number), figures)) }

  all.sort_by(it => it.0)
  all
}

fn Figures.amounts(self) -> [Total; 11] {
  [
    @opening,
    @bought,
    @sold,
    @charged,
    @closing(),
    @moved_in,
    @moved_out,
    @improved,
    @written_down,
    @cost,
    @accumulated(),
  ]
}

const header = "department,assets,opening,bought,sold,charged,closing,"
  + "moved_in,moved_out,improved,written_down,cost,accumulated\n"

pub fn Totals.to_csv(self) -> Text {
  var out = Text(header)
  for (name, figures) in @by_name() {
    if csv_names.is_simple(name) {
      add_simple_row(edit out, name, figures)
      continue
    }

    var writer = csv.Writer.for_people(',', line_ending: :lf)
    writer.write_cell(cells.value_of(name))
    writer.write_cell("{figures.assets}")
    for total in figures.amounts() { writer.write_cell(money.text(total)) }
    writer.end_row()
    out.add(writer.take_text())
  }

  out
}

// The csv library would look at every cell, and then write the same.
fn add_simple_row(edit out: Text, name: [u8], figures: Figures) {
  out.add("{cells.value_of(name)},{figures.assets}")
  for total in figures.amounts() {
    if total == 0 { out.add(",0.00") } else { out.add(",{money.text(total)}") }
  }

  out.push('\n')
}
