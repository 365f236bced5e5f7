// The file of a month's purchases, sales and revised lifetimes.
import ./assets { Cents, Life }
import ./cells { Flaw, Row }
import ./pieces { Piece }
import ./register { Column, Header }
import ./scanning

type Action = buy | sell | revise

// After `action`, the columns are the register's as far as `rate`, and then `proceeds`.
const proceeds_column = Int(Column.rate) + 1

fn column_names() -> List<Text> {
  var names: List<Text> = ["action"]
  names.extend(register.column_names()[..proceeds_column])
  names + ["proceeds"]
}

// What happens to one asset. `at` is where the file first says so.
pub data Change { at: Size, new_life: Life? = none, proceeds: Cents? = none }

pub type Changes {
  rows: Piece,
  by_id: Map<List<u8>, Change> = Map(),
  pub readonly purchases: Piece,  // as rows of the register
}

pub fn Changes.empty() -> Changes { Changes { rows: Piece.empty(), purchases: Piece.empty() } }

// The file's own columns have to be the register's, if it has any. Purchases take theirs along.
pub fn parse_header(line: [u8], register_header: Header) -> Header {
  header = Header.parse(line, column_names())
  own = header.own_columns
  if own.is_empty() or own == register_header.own_columns { return header }
  fail Flaw { at: 0, message: "any columns after proceeds have to be the register's after closed" }
}

pub fn Changes.parse(take rows: Piece, header: Header, register_header: Header) -> Changes {
  require header.own_columns.size <= register_header.own_columns.size

  blanks = ",".repeat(register_header.own_columns.size - header.own_columns.size)
  var by_id = Map<List<u8>, Change>(), purchases = List<u8>()
  scanning.each_row(rows.text, header.width, whole => {
    action = Action.from_name(cells.value_of(whole.cell(0)))
      else fail register.bad_cell(whole, 0, "action", "buy, sell or revise")
    row = whole.without_first_cell()
    check_blanks(row, action)
    if action is :buy {
      _ = register.read_terms(row, 0)
      purchases.extend(row.written(Int(Column.id), Int(Column.rate)))
      purchases.extend(concat([",0,,", row.after(proceeds_column), blanks, "\n"]))
    } else {
      edit change = by_id.get_or_insert(row.cell(Int(Column.id)), Change { at: row.start_of(0) })
      change.add(row, action)
    }
  }) catch flaw {
    fail rows.refusal(flaw)
  }

  Changes { purchases: Piece(rows.file, 1, purchases), by_id, rows }
}

// A cell that an action would ignore is likely a mistake, such as a new cost on a revision.
fn check_blanks(row: Row, action: Action) {
  for index in 1..=proceeds_column {
    is_used = match action {
      :buy => index != proceeds_column
      :sell => index == proceeds_column
      :revise => index == Int(Column.life)
    }

    if is_used or row.cell(index).is_empty() { continue }
    fail register.bad_cell(row, index, column_names()[index + 1], "blank for {action.name}")
  }
}

fn Change.add(edit self, row: Row, action: Action) {
  if action is :sell {
    if @proceeds is not none { fail row.flaw("this asset is sold twice") }
    @proceeds = register.read_amount(row, proceeds_column, "proceeds")
  } else {
    if @new_life is not none { fail row.flaw("this asset is revised twice") }
    @new_life = register.read_life(row)
  }
}

pub inline fn Changes.get(self, id: [u8]) -> Change? {
  if @by_id.is_empty() { none } else { @by_id.get(id) }
}

// `applied` has the `at` of each change whose asset was found.
pub fn Changes.check_applied(self, applied: Set<Int>) {
  for id, change in @by_id {
    if applied.has(change.at) { continue }
    fail @rows.refusal(Flaw {
      at: change.at,
      message: "no asset has the id \"{cells.value_of(id)}\"",
    })
  }
}
