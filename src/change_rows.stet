// The format of the changes file: its header, and what each cell of a row may hold. src/gathering
// makes these checks in order.
import ./assets { Cents, Life, Month }
import ./cells { Flaw, Row }
import ./effects { Action }
import ./names { Names }
import ./register { Column, Header }

// After `action`, the columns are the register's as far as `rate`, and then `proceeds`.
pub const proceeds_column = Int(Column.rate) + 1

pub fn column_names() -> List<Text> {
  var all: List<Text> = ["action"]
  all.extend(register.column_names()[..proceeds_column])
  all + ["proceeds"]
}

// The file's own columns have to be the register's, if it has any. Purchases take theirs along.
pub fn parse_header(line: [u8], register_header: Header) -> Header {
  header = Header.parse(line, column_names())
  own = header.own_columns
  if own.is_empty() or own == register_header.own_columns { return header }
  fail Flaw { at: 0, message: "any columns after proceeds have to be the register's after closed" }
}

// What a row that isn't a purchase asks for.
pub type Step =
  | move(destination: Size)
  | improve(Cents)
  | revise(Life?, salvage: Cents?)
  | writedown(Cents)
  | sell(proceeds: Cents, part: Cents?)

pub inline fn Step.action(self) -> Action {
  match self {
    :move(_) => :move
    :improve(_) => :improve
    :revise(_, _) => :revise
    :writedown(_) => :writedown
    :sell(_, _) => :sell
  }
}

pub fn read_action(row: Row) -> Action {
  for action in Action.all {
    if row.cell(0) == action.name.bytes { return action }
  }

  fail register.bad_cell(row, 0, "action", "buy, move, improve, revise, writedown or sell")
}

fn uses_column(action: Action, index: Size) -> Bool {
  match action {
    :buy => index != proceeds_column
    :move => index == Int(Column.department)
    :improve | :writedown => index == Int(Column.cost)
    :sell => index == proceeds_column or index == Int(Column.cost)
    :revise => index == Int(Column.life) or index == Int(Column.salvage)
  }
}

fn unused_by(action: Action) -> List<Size> {
  var unused = List<Size>()
  for index in Int(Column.department)..=proceeds_column {
    if not uses_column(action, index) { unused.push(index) }
  }

  unused
}

const unused_columns = Action.all.map(action => unused_by(action))

// A cell that an action would ignore is likely a mistake, such as a new cost on a revision.
pub fn check_blanks(row: Row, action: Action) {
  for index in unused_columns[Int(action)] {
    if row.is_blank(index) { continue }
    fail register.bad_cell(row, index, column_names()[index + 1], "blank for {action.name}")
  }
}

// A life that ended before `month` is likely a mistyped year, and would be charged at once.
pub inline fn check_purchase(row: Row, month: Month) {
  asset = register.read_terms(row, 0)
  if asset.life > month - asset.start { return }
  start = cells.value_of(row.cell(Int(Column.start)))
  fail row.flaw(
    "start is \"{start}\" and life is \"{asset.life}\", so this purchase's life ended before this month"
  )
}

// A move's department is added to `destinations`.
pub inline fn read_step(row: Row, action: Action, edit destinations: Names) -> Step {
  match action {
    :buy => panic("a purchase becomes a row of the register")
    :move => {
      department = read_department(row)
      :move(destinations.add(department, names.hash(department)))
    }
    :improve => :improve(read_cost(row))
    :revise => read_revision(row)
    :writedown => :writedown(read_cost(row))
    :sell => {
      part = if row.is_blank(Int(Column.cost)) { none } else { some(read_cost(row)) }
      :sell(register.read_amount(row, proceeds_column, "proceeds"), part)
    }
  }
}

fn read_department(row: Row) -> [u8] {
  index = Int(Column.department)
  if row.is_blank(index) { fail row.flaw("department is blank") }
  row.written(index, index)
}

fn read_cost(row: Row) -> Cents {
  index = Int(Column.cost)
  cents = register.read_amount(row, index, "cost")
  if cents == 0 { fail register.bad_cell(row, index, "cost", "more than zero") }
  cents
}

fn read_revision(row: Row) -> Step {
  index = Int(Column.salvage)
  var salvage: Cents? = none, life: Life? = none
  if not row.is_blank(index) { salvage = register.read_amount(row, index, "salvage") }
  if not row.is_blank(Int(Column.life)) { life = register.read_life(row) }
  if life is none and salvage is none { fail row.flaw("life is blank, and so is salvage") }
  :revise(life, salvage)
}
