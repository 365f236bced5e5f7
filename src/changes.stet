// The file of a month's purchases and sales, and of what happens to assets in between.
import ./assets { Asset, Cents }
import ./cells { Flaw, Row }
import ./effects { Action, Change, Effect, Objection }
import ./ids { Keys }
import ./names { Names }
import ./pieces { Piece, Refusal }
import ./register { Column, Header }
import ./scanning

// After `action`, the columns are the register's as far as `rate`, and then `proceeds`.
const proceeds_column = Int(Column.rate) + 1

fn column_names() -> List<Text> {
  var all: List<Text> = ["action"]
  all.extend(register.column_names()[..proceeds_column])
  all + ["proceeds"]
}

type Line = Int where it >= 1

const action_count = Action.all.size

// One asset's change, with the line that gives each action, or 0 if none does.
data Listed { change: Change = Change {}, lines: [Int; action_count] = [0; action_count] }

fn Listed.first_line(self) -> Int {
  @lines.filter(line => line != 0).min() else panic("an asset is only listed by a line")
}

// All but the purchases. Each asset that has any has a number, which is its id's in `ids`.
pub type Changes {
  file: Text = "",
  ids: Names = Names(),
  list: List<Listed> = [],
  destinations: Names = Names(),  // the moves' departments, as they're written

  // Each id sets three bits of one word, so that nearly every other id is ruled out by one load.
  filter: List<u64> = [0],
  pub readonly bought_keys: Keys = Keys(),
}

// The file's own columns have to be the register's, if it has any. Purchases take theirs along.
pub fn parse_header(line: [u8], register_header: Header) -> Header {
  header = Header.parse(line, column_names())
  own = header.own_columns
  if own.is_empty() or own == register_header.own_columns { return header }
  fail Flaw { at: 0, message: "any columns after proceeds have to be the register's after closed" }
}

// One row that isn't a purchase. Its change has only what its action sets.
data Edit { line: Line, id_end: Size, id_hash: u64, action: Action, change: Change = Change {} }

// What one piece of the file says, up to any mistake. Pieces can be read on all cores.
pub type Part {
  file: Text,
  purchases: List<u8> = [],  // as rows of the register
  bought_keys: Keys = Keys(),
  edited_ids: List<u8> = [],
  edits: List<Edit> = [],
  destinations: Names = Names(),  // numbered for this part alone
  mistake: Refusal? = none,
}

// It only fails for text that isn't UTF-8, which is reported before the file's other mistakes.
pub fn Part.parse(piece: Piece, header: Header, register_header: Header) -> Part {
  require header.own_columns.size <= register_header.own_columns.size

  cells.check_utf8(piece.text) catch flaw { fail piece.refusal(flaw) }
  ending = ",".repeat(register_header.own_columns.size - header.own_columns.size) + "\n"
  var part = Part { file: piece.file }, line = piece.first_line, counted: Size = 0
  scanning.each_row(piece.text, header.width, whole => {
    action = action_in(whole)
    row = whole.without_first_cell()
    check_blanks(row, action)
    if action is :buy { return part.add_purchase(row, ending) }
    line += cells.count_of(piece.text[counted..whole.start_of(0)], '\n')
    counted = whole.start_of(0)
    part.add_edit(row, action, line)
  }) catch flaw {
    part.mistake = piece.refusal(flaw)
  }

  part.purchases.shrink_to_fit()
  part
}

fn action_in(row: Row) -> Action {
  for action in Action.all {
    if row.cell(0) == action.name.bytes { return action }
  }

  fail register.bad_cell(row, 0, "action", "buy, move, improve, revise, writedown or sell")
}

fn Part.add_purchase(edit self, row: Row, ending: Str) {
  _ = register.read_terms(row, 0)
  @bought_keys.add(row.cell(Int(Column.id)))
  @purchases.extend(row.written(Int(Column.id), Int(Column.rate)))
  @purchases.extend(",0,,")
  @purchases.extend(row.after(proceeds_column))
  @purchases.extend(ending)
}

// The edit is kept even if its cells are wrong, since a repeated action is the row's first mistake.
fn Part.add_edit(edit self, row: Row, action: Action, line: Line) {
  id = row.cell(Int(Column.id))
  @edited_ids.extend(id)
  @edits.push(Edit { line, id_end: @edited_ids.size, id_hash: names.hash(id), action })
  @edits[@edits.size - 1].change = match action {
    :buy => panic("a purchase becomes a row of the register")
    :move => Change { destination: add_name(edit @destinations, read_department(row)) }
    :improve => Change { improvement: read_cost(row) }
    :revise => read_revision(row)
    :writedown => Change { writedown: read_cost(row) }
    :sell => Change {
      part: if row.is_blank(Int(Column.cost)) { none } else { read_cost(row) },
      proceeds: register.read_amount(row, proceeds_column, "proceeds"),
    }
  }
}

fn add_name(edit all: Names, name: [u8]) -> Size { all.add(name, names.hash(name)) }

fn read_department(row: Row) -> [u8] {
  index = Int(Column.department)
  if row.is_blank(index) { fail row.flaw("department is blank") }
  row.written(index, index)
}

fn read_cost(row: Row) -> Cents {
  index = Int(Column.cost)
  cents = register.read_amount(row, index, "cost")
  if cents == 0 { fail register.bad_cell(row, index, "cost", "more than zero") }
  cents
}

fn read_revision(row: Row) -> Change {
  var change = Change {}
  salvage = Int(Column.salvage)
  if not row.is_blank(salvage) {
    change.new_salvage = register.read_amount(row, salvage, "salvage")
  }

  if not row.is_blank(Int(Column.life)) { change.new_life = register.read_life(row) }
  if change == Change {} { fail row.flaw("life is blank, and so is salvage") }
  change
}

// A cell that an action would ignore is likely a mistake, such as a new cost on a revision.
fn check_blanks(row: Row, action: Action) {
  for index in 1..=proceeds_column {
    is_used = match action {
      :buy => index != proceeds_column
      :move => index == Int(Column.department)
      :improve | :writedown => index == Int(Column.cost)
      :sell => index == proceeds_column or index == Int(Column.cost)
      :revise => index == Int(Column.life) or index == Int(Column.salvage)
    }

    if is_used or row.is_blank(index) { continue }
    fail register.bad_cell(row, index, column_names()[index + 1], "blank for {action.name}")
  }
}

// Puts a file's parts together, in order.
pub type Gathered {
  changes: Changes = Changes {},
  purchases: Deque<Piece> = Deque(),
  mistake: Refusal? = none,
}

pub fn Gathered.new() -> Gathered { Gathered {} }

pub fn Gathered.add(edit self, take part: Part) {
  if @mistake is not none { return }
  @changes.file = part.file
  @changes.bought_keys.add_all(part.bought_keys)
  for each in part.edits { @changes.prefetch_change(each.id_hash) }

  var start: Size = 0
  for edit each in part.edits {
    if edit each.change.destination is some(number) {
      number = add_name(edit @changes.destinations, part.destinations.get(number))
    }

    @changes.add(part.edited_ids[start..each.id_end], each) catch refusal {
      @mistake = refusal
      return
    }

    start = each.id_end
  }

  @mistake = part.mistake
  @purchases.push_back(Piece(part.file, 1, take part.purchases))
}

// Returns the changes to assets, and the purchases as pieces of a register.
pub fn Gathered.finish(take self) -> (Changes, Deque<Piece>) {
  if @mistake is some(refusal) { fail refusal }
  @changes.fill_filter()
  (take @changes, take @purchases)
}

// The part of a change that one action sets.
spec fn step_of(change: Change, action: Action) -> Change {
  match action {
    :buy => Change {}
    :move => Change { destination: change.destination }
    :improve => Change { improvement: change.improvement }
    :revise => Change { new_life: change.new_life, new_salvage: change.new_salvage }
    :writedown => Change { writedown: change.writedown }
    :sell => Change { proceeds: change.proceeds, part: change.part }
  }
}

inline fn Listed.add(edit self, each: Edit) {
  @lines[Int(each.action)] = each.line
  match each.action {
    :buy => {}
    :move => @change.destination = each.change.destination
    :improve => @change.improvement = each.change.improvement
    :revise => {
      @change.new_life = each.change.new_life
      @change.new_salvage = each.change.new_salvage
    }
    :writedown => @change.writedown = each.change.writedown
    :sell => {
      @change.proceeds = each.change.proceeds
      @change.part = each.change.part
    }
  }
}

fn Changes.add(edit self, id: [u8], each: Edit) {
  // The row goes to this id's change, as what its action says, and never replaces another.
  claim if succeeds {
    any number in 0..@list.size {
      was = (old @list).get(number) else Listed {}
      now = @list[number]
      @ids.all.get(number) == id
        and (every other in 0..old @list.size {
          other == number or @list.get(other) == (old @list)[other]
        })
        and was.lines[Int(each.action)] == 0
        and every action: Action {
          step_of(now.change, action)
              == step_of(if action == each.action { each.change } else { was.change }, action)
            and now.lines[Int(action)]
              == if action == each.action { each.line } else { was.lines[Int(action)] }
        }
    }
  }

  number = @ids.add(id, each.id_hash)
  if number == @list.size { @list.push(Listed {}) }
  if @list[number].lines[Int(each.action)] != 0 {
    fail Refusal { file: @file, line: each.line, message: "this asset is {each.action.done} twice" }
  }

  @list[number].add(each)
}

inline fn filter_word(bits: u64, size: Size) -> Size { Int(bits.mul_high(u64(size))) }

inline fn filter_bits(bits: u64) -> u64 {
  (u64(1) << Int(bits & 63))
    | (u64(1) << Int((bits >> 6) & 63))
    | (u64(1) << Int((bits >> 12) & 63))
}

fn Changes.fill_filter(edit self) {
  @filter = List.filled(@list.size / 4 + 1, u64(0))
  for number in 0..@list.size {
    bits = names.hash(@ids.get(number))
    @filter[filter_word(bits, @filter.size)] |= filter_bits(bits)
  }
}

pub inline fn Changes.prefetch(self, bits: u64) {
  @filter.prefetch(filter_word(bits, @filter.size))
}

// Is false for nearly every hash of an id that has no change, and for no other.
pub inline fn Changes.may_have(self, bits: u64) -> Bool {
  filter_bits(bits) & ~@filter[filter_word(bits, @filter.size)] == 0
}

pub inline fn Changes.prefetch_change(self, bits: u64) { @ids.prefetch(bits) }

pub spec fn Changes.has_at(self, number: Int, id: [u8], change: Change) -> Bool {
  0 <= number < @list.size and @ids.all.get(number) == id and @list[number].change == change
}

pub spec fn Changes.has(self, id: [u8], change: Change) -> Bool {
  any number in 0..@list.size { @has_at(number, id, change) }
}

// Returns the number of the asset's change. `bits` has to be the id's hash.
pub inline fn Changes.find(self, id: [u8], bits: u64) -> Size? { @ids.find(id, bits) }

pub fn Changes.get(self, number: Size) -> Change { @list[number].change }

pub spec fn Changes.written_destination(self, change: Change) -> [u8]? {
  @destinations.all.get(try change.destination)
}

// The department that a change moves its asset to, with any quotes around it.
pub inline fn Changes.destination(self, change: Change) -> [u8]? {
  claim result == @written_destination(change)

  @destinations.get(try change.destination)
}

// `department` is the one that the asset is in, from `Row.cell`.
pub fn Changes.apply(self, number: Size, asset: Asset, department: [u8]) -> Effect {
  change = @get(number)
  if @destination(change) is some(written) and cells.without_quotes(written) == department {
    fail Objection.already_there
  }

  change.apply(asset)
}

pub fn Changes.count(self) -> Size { @list.size }

// `is_applied` says for each change whether its asset was found and could have it. `objections`
// says why not, by the change's number, for those that were found.
pub fn Changes.check_applied(self, is_applied: [Bool], objections: [(Size, Objection)]) {
  claim succeeds == every is_done in is_applied { is_done }

  number = is_applied.find(false) else return
  listed = @list[number]
  if objections.first_where(each => each.0 == number) is some((_, objection)) {
    line = listed.lines[Int(objection.action)]
    fail Refusal { file: @file, line, message: objection.message }
  }

  message = "no asset has the id \"{cells.value_of(@ids.get(number))}\""
  fail Refusal { file: @file, line: listed.first_line(), message }
}
