// The file of a month's purchases and sales, and of what happens to assets in between.
import ./assets { Asset, Cents, Life, Month }
import ./cells { Flaw, Row }
import ./effects { Action, Change, Effect, Objection }
import ./ids { Keys }
import ./names { Names }
import ./pieces { Piece, Refusal }
import ./register { Column, Header }
import ./scanning

// After `action`, the columns are the register's as far as `rate`, and then `proceeds`.
const proceeds_column = Int(Column.rate) + 1

fn column_names() -> List<Text> {
  var all: List<Text> = ["action"]
  all.extend(register.column_names()[..proceeds_column])
  all + ["proceeds"]
}

// What a row that isn't a purchase asks for.
type Step =
  | move(destination: Size)
  | improve(Cents)
  | revise(Life?, salvage: Cents?)
  | writedown(Cents)
  | sell(proceeds: Cents, part: Cents?)

inline fn Step.action(self) -> Action {
  match self {
    :move(_) => :move
    :improve(_) => :improve
    :revise(_, _) => :revise
    :writedown(_) => :writedown
    :sell(_, _) => :sell
  }
}

type Line = Int where it >= 1

const action_count = Action.all.size

// One asset's change, with the line that gives each action, or 0 if none does.
data Listed { change: Change = Change {}, lines: [Int; action_count] = [0; action_count] }

inline fn Listed.gives(self, action: Action) -> Bool { @lines[Int(action)] != 0 }

fn Listed.first_line(self) -> Int {
  @lines.filter(line => line != 0).min() else panic("an asset is only listed by a line")
}

// What a change asks for by this action.
spec fn step_in(change: Change, action: Action) -> Step? {
  match action {
    :buy => none
    :move => Step.move(try change.destination)
    :improve => Step.improve(change.improvement)
    :revise => Step.revise(change.new_life, change.new_salvage)
    :writedown => Step.writedown(change.writedown)
    :sell => Step.sell(try change.proceeds, change.part)
  }
}

inline fn Listed.with_step(self, line: Line, step: Step) -> Listed {
  // A step sets its own action's line and its own part of the change, and no other.
  claim every action: Action {
    is_own = action == step.action()
    result.lines[Int(action)] == (if is_own { line } else { @lines[Int(action)] })
      and step_in(result.change, action)
        == if is_own { some(step) } else { step_in(@change, action) }
  }

  var lines = @lines
  lines[Int(step.action())] = line
  change = match step {
    :move(destination) => Change { ..@change, destination }
    :improve(improvement) => Change { ..@change, improvement }
    :revise(new_life, new_salvage) => Change { ..@change, new_life, new_salvage }
    :writedown(writedown) => Change { ..@change, writedown }
    :sell(proceeds, part) => Change { ..@change, proceeds, part }
  }

  Listed { change, lines }
}

// Most assets have just one step, which takes a third of the memory.
type Stored = one(Line, Step) | several(Box<Listed>)

inline fn Stored.listed(self) -> Listed {
  match self {
    :one(line, step) => Listed {}.with_step(line, step)
    :several(all) => all.value
  }
}

// All but the purchases. Each asset that has any has a number, which is its id's in `ids`.
pub type Changes {
  file: Text = "",
  ids: Names = Names(),
  list: List<Stored> = [],
  destinations: Names = Names(),  // the moves' departments, as they're written

  // Each id sets three bits of one word, so that nearly every other id is ruled out by one load.
  filter: List<u64> = [0],
  pub readonly bought_keys: Keys = Keys(),
}

// The file's own columns have to be the register's, if it has any. Purchases take theirs along.
pub fn parse_header(line: [u8], register_header: Header) -> Header {
  header = Header.parse(line, column_names())
  own = header.own_columns
  if own.is_empty() or own == register_header.own_columns { return header }
  fail Flaw { at: 0, message: "any columns after proceeds have to be the register's after closed" }
}

// One row that isn't a purchase.
data Edit { line: Line, id_end: Size, id_hash: u64, step: Step }

// What one piece of the file says, up to any mistake. Pieces can be read on all cores.
pub type Part {
  file: Text,
  purchases: List<u8> = [],  // as rows of the register
  bought_keys: Keys = Keys(),
  edited_ids: List<u8> = [],
  edits: List<Edit> = [],
  destinations: Names = Names(),  // numbered for this part alone
  mistake: Refusal? = none,
  attempt: Attempt? = none,  // what the mistake's row asks for, if only its values are wrong
}

data Attempt { id: List<u8>, action: Action, line: Line }

// Counts the lines of a piece, as far as the latest row that has needed its number.
type LineCounter { line: Line, counted: Size = 0 }

inline fn LineCounter.line_of(edit self, row: Row) -> Line {
  @line += cells.count_of(row.text[@counted..row.start_of(0)], '\n')
  @counted = row.start_of(0)
  @line
}

// It only fails for text that isn't UTF-8, which is reported before the file's other mistakes.
pub fn Part.parse(piece: Piece, header: Header, register_header: Header, month: Month) -> Part {
  require header.own_columns.size <= register_header.own_columns.size

  cells.check_utf8(piece.text) catch flaw { fail piece.refusal(flaw) }
  ending = ",".repeat(register_header.own_columns.size - header.own_columns.size) + "\n"
  var part = Part { file: piece.file }, lines = LineCounter { line: piece.first_line }
  scanning.each_row(piece.text, header.width, row => {
    part.add_row(row, edit lines, month, ending)
  }) catch flaw {
    part.mistake = piece.refusal(flaw)
  }

  part.purchases.shrink_to_fit()
  part
}

// A row is refused for the first of these mistakes that it has:
// 1. an unknown action
// 2. a stray space around its id or department
// 3. a cell that's filled in, but that its action doesn't use
// 4. an action that an earlier row gave the same asset, unless it's a purchase
// 5. a wrong value
// The earlier row may be in another piece, so the fourth is left to `Gathered.add`.
fn Part.add_row(edit self, whole: Row, edit lines: LineCounter, month: Month, ending: Str) {
  claim if succeeds { register.has_trimmed_names(whole.without_first_cell()) }

  action = read_action(whole)
  row = whole.without_first_cell()
  register.check_spaces(row)
  check_blanks(row, action)
  if action is :buy {
    check_purchase(row, month)
    return @add_purchase(row, ending)
  }

  (id, line) = (row.cell(Int(Column.id)), lines.line_of(whole))
  step = read_step(row, action, edit @destinations) catch flaw {
    @attempt = Attempt { id, action, line }
    fail flaw
  }

  @edited_ids.extend(id)
  @edits.push(Edit { line, id_end: @edited_ids.size, id_hash: names.hash(id), step })
}

fn read_action(row: Row) -> Action {
  for action in Action.all {
    if row.cell(0) == action.name.bytes { return action }
  }

  fail register.bad_cell(row, 0, "action", "buy, move, improve, revise, writedown or sell")
}

// A life that ended before `month` is likely a mistyped year, and would be charged at once.
inline fn check_purchase(row: Row, month: Month) {
  asset = register.read_terms(row, 0)
  if asset.life > month - asset.start { return }
  start = cells.value_of(row.cell(Int(Column.start)))
  fail row.flaw(
    "start is \"{start}\" and life is \"{asset.life}\", so this purchase's life ended before this month"
  )
}

inline fn Part.add_purchase(edit self, row: Row, ending: Str) {
  @bought_keys.add(row.cell(Int(Column.id)))
  @purchases.extend(row.written(Int(Column.id), Int(Column.rate)))
  @purchases.extend(",0,,")
  @purchases.extend(row.after(proceeds_column))
  @purchases.extend(ending)
}

// A move's department is added to `destinations`.
inline fn read_step(row: Row, action: Action, edit destinations: Names) -> Step {
  match action {
    :buy => panic("a purchase becomes a row of the register")
    :move => :move(add_name(edit destinations, read_department(row)))
    :improve => :improve(read_cost(row))
    :revise => read_revision(row)
    :writedown => :writedown(read_cost(row))
    :sell => {
      part = if row.is_blank(Int(Column.cost)) { none } else { some(read_cost(row)) }
      :sell(register.read_amount(row, proceeds_column, "proceeds"), part)
    }
  }
}

fn add_name(edit all: Names, name: [u8]) -> Size { all.add(name, names.hash(name)) }

fn read_department(row: Row) -> [u8] {
  index = Int(Column.department)
  if row.is_blank(index) { fail row.flaw("department is blank") }
  row.written(index, index)
}

fn read_cost(row: Row) -> Cents {
  index = Int(Column.cost)
  cents = register.read_amount(row, index, "cost")
  if cents == 0 { fail register.bad_cell(row, index, "cost", "more than zero") }
  cents
}

fn read_revision(row: Row) -> Step {
  index = Int(Column.salvage)
  var salvage: Cents? = none, life: Life? = none
  if not row.is_blank(index) { salvage = register.read_amount(row, index, "salvage") }
  if not row.is_blank(Int(Column.life)) { life = register.read_life(row) }
  if life is none and salvage is none { fail row.flaw("life is blank, and so is salvage") }
  :revise(life, salvage)
}

fn uses_column(action: Action, index: Size) -> Bool {
  match action {
    :buy => index != proceeds_column
    :move => index == Int(Column.department)
    :improve | :writedown => index == Int(Column.cost)
    :sell => index == proceeds_column or index == Int(Column.cost)
    :revise => index == Int(Column.life) or index == Int(Column.salvage)
  }
}

fn unused_by(action: Action) -> List<Size> {
  var unused = List<Size>()
  for index in Int(Column.department)..=proceeds_column {
    if not uses_column(action, index) { unused.push(index) }
  }

  unused
}

const unused_columns = Action.all.map(action => unused_by(action))

// A cell that an action would ignore is likely a mistake, such as a new cost on a revision.
fn check_blanks(row: Row, action: Action) {
  for index in unused_columns[Int(action)] {
    if row.is_blank(index) { continue }
    fail register.bad_cell(row, index, column_names()[index + 1], "blank for {action.name}")
  }
}

// Puts a file's parts together, in order.
pub type Gathered {
  changes: Changes = Changes {},
  purchases: Deque<Piece> = Deque(),
  mistake: Refusal? = none,
}

pub fn Gathered.new() -> Gathered { Gathered {} }

pub fn Gathered.add(edit self, take part: Part) {
  if @mistake is not none { return }
  @changes.file = part.file
  @changes.bought_keys.add_all(part.bought_keys)
  for each in part.edits { @changes.prefetch_change(each.id_hash) }

  var start: Size = 0
  for edit each in part.edits {
    if edit each.step is :move(number) {
      number = add_name(edit @changes.destinations, part.destinations.get(number))
    }

    @changes.add(part.edited_ids[start..each.id_end], each) catch refusal {
      @mistake = refusal
      return
    }

    start = each.id_end
  }

  if part.attempt is some(Attempt { id, action, line }) {
    @changes.check_not_given(id, action, line) catch refusal {
      @mistake = refusal
      return
    }
  }

  @mistake = part.mistake
  @purchases.push_back(Piece(part.file, 1, take part.purchases))
}

// Returns the changes to assets, and the purchases as pieces of a register.
pub fn Gathered.finish(take self) -> (Changes, Deque<Piece>) {
  if @mistake is some(refusal) { fail refusal }
  @changes.fill_filter()
  (take @changes, take @purchases)
}

fn Changes.add(edit self, id: [u8], each: Edit) {
  // The step goes to this id's change, as what its action says, and never replaces another.
  claim if succeeds {
    any number in 0..@list.size {
      was = (old @list).get(number)?.listed() else Listed {}
      @ids.all.get(number) == id
        and (every other in 0..old @list.size {
          other == number or @list.get(other) == (old @list)[other]
        })
        and was.lines[Int(each.step.action())] == 0
        and @list[number].listed() == was.with_step(each.line, each.step)
    }
  }

  number = @ids.add(id, each.id_hash)
  if number == @list.size { return @list.push(:one(each.line, each.step)) }
  (listed, action) = (@list[number].listed(), each.step.action())
  if listed.gives(action) { fail @repeat(action, each.line) }
  @list[number] = :several(Box.of(listed.with_step(each.line, each.step)))
}

// Fails as `add` would, if an earlier row has given the asset this action.
fn Changes.check_not_given(self, id: [u8], action: Action, line: Line) {
  number = @ids.find(id, names.hash(id)) else return
  if @list[number].listed().gives(action) { fail @repeat(action, line) }
}

fn Changes.repeat(self, action: Action, line: Line) -> Refusal {
  Refusal { file: @file, line, message: "this asset is {action.done} twice" }
}

inline fn filter_word(bits: u64, size: Size) -> Size { Int(bits.mul_high(u64(size))) }

inline fn filter_bits(bits: u64) -> u64 {
  (u64(1) << Int(bits & 63))
    | (u64(1) << Int((bits >> 6) & 63))
    | (u64(1) << Int((bits >> 12) & 63))
}

fn Changes.fill_filter(edit self) {
  @filter = List.filled(@list.size / 4 + 1, u64(0))
  for number in 0..@list.size {
    bits = names.hash(@ids.get(number))
    @filter[filter_word(bits, @filter.size)] |= filter_bits(bits)
  }
}

pub inline fn Changes.prefetch(self, bits: u64) {
  @filter.prefetch(filter_word(bits, @filter.size))
}

// Is false for nearly every hash of an id that has no change, and for no other.
pub inline fn Changes.may_have(self, bits: u64) -> Bool {
  filter_bits(bits) & ~@filter[filter_word(bits, @filter.size)] == 0
}

pub inline fn Changes.prefetch_change(self, bits: u64) { @ids.prefetch(bits) }

pub spec fn Changes.has_at(self, number: Int, id: [u8], change: Change) -> Bool {
  0 <= number < @list.size
    and @ids.all.get(number) == id
    and @list[number].listed().change == change
}

pub spec fn Changes.has(self, id: [u8], change: Change) -> Bool {
  any number in 0..@list.size { @has_at(number, id, change) }
}

// Returns the number of the asset's change. `bits` has to be the id's hash.
pub inline fn Changes.find(self, id: [u8], bits: u64) -> Size? { @ids.find(id, bits) }

inline fn Changes.get(self, number: Size) -> Change { @list[number].listed().change }

pub spec fn Changes.written_destination(self, change: Change) -> [u8]? {
  @destinations.all.get(try change.destination)
}

// The department that a change moves its asset to, with any quotes around it.
pub inline fn Changes.destination(self, change: Change) -> [u8]? {
  claim result == @written_destination(change)

  @destinations.get(try change.destination)
}

spec fn Changes.allows(self, change: Change, asset: Asset, department: [u8]) -> Bool {
  if @written_destination(change) is some(written) and cells.inside_quotes(written) == department {
    return false
  }

  change.objection(asset) is none
}

// `department` is the one that the asset is in, from `Row.cell`.
pub fn Changes.apply(self, number: Size, asset: Asset, department: [u8]) -> Effect {
  // A change is refused just when it moves the asset nowhere, or another of its steps can't be
  // taken.
  claim number < @list.size and succeeds == @allows(@get(number), asset, department)

  change = @get(number)
  if @destination(change) is some(written) and cells.without_quotes(written) == department {
    fail Objection.already_there
  }

  change.apply(asset)
}

pub fn Changes.count(self) -> Size { @list.size }

// `is_applied` says for each change whether its asset was found and could have it. `objections`
// says why not, by the change's number, for those that were found.
pub fn Changes.check_applied(self, is_applied: [Bool], objections: [(Size, Objection)]) {
  claim succeeds == every is_done in is_applied { is_done }

  number = is_applied.find(false) else return
  listed = @list[number].listed()
  if objections.first_where(each => each.0 == number) is some((_, objection)) {
    line = listed.lines[Int(objection.action)]
    fail Refusal { file: @file, line, message: objection.message }
  }

  message = "no asset has the id \"{cells.value_of(@ids.get(number))}\""
  fail Refusal { file: @file, line: listed.first_line(), message }
}
