// Reads the changes file. Its pieces become `Part`s on all cores, and `Gathered` then joins those
// in order. A purchase becomes a row of the register, and is closed like any other. Every other row
// goes through these types:
// - `Step` (src/change_rows) is what that one row asks for.
// - `StepRow` holds it in its part, with its line and its id.
// - `Stored` (src/changes) holds all of one asset's steps in the table, in little memory.
// - `Listed` is the same unpacked, as a change and the line of each of its actions.
// - `Change` (src/effects) is all that the month asks for that asset, which closing applies.
import ./assets { Month }
import ./cells { Row }
import ./change_rows { Step }
import ./changes { Changes, Line }
import ./effects { Action }
import ./ids { Keys }
import ./names { Names }
import ./pieces { Piece, Refusal }
import ./register { Column, Header }
import ./scanning

// A step, with the line that gives it and the id that it's for. That id ends at `id_end` in its
// part's `ids`.
data StepRow { line: Line, id_end: Size, id_hash: u64, step: Step }

// What one piece of the file says, up to any mistake. Pieces can be read on all cores.
pub type Part {
  file: Text,
  purchases: List<u8> = [],  // as rows of the register
  bought_keys: Keys = Keys(),
  ids: List<u8> = [],
  steps: List<StepRow> = [],
  destinations: Names = Names(),  // numbered for this part alone
  mistake: Refusal? = none,
  attempt: Attempt? = none,  // of the row that has the mistake
}

// What a row asks for, although its values are wrong.
data Attempt { id: List<u8>, action: Action, line: Line }

// Counts the lines of a piece, as far as the latest row that has needed its number.
type LineCounter { line: Line, counted: Size = 0 }

inline fn LineCounter.line_of(edit self, row: Row) -> Line {
  @line += cells.count_of(row.text[@counted..row.start_of(0)], '\n')
  @counted = row.start_of(0)
  @line
}

// It only fails for text that isn't UTF-8, which is reported before the file's other mistakes.
pub fn Part.parse(piece: Piece, header: Header, register_header: Header, month: Month) -> Part {
  require header.own_columns.size <= register_header.own_columns.size

  cells.check_utf8(piece.text) catch flaw { fail piece.refusal(flaw) }
  ending = ",".repeat(register_header.own_columns.size - header.own_columns.size) + "\n"
  var part = Part { file: piece.file }, lines = LineCounter { line: piece.first_line }
  scanning.each_row(piece.text, header.width, row => {
    part.add_row(row, edit lines, month, ending)
  }) catch flaw {
    part.mistake = piece.refusal(flaw)
  }

  part.purchases.shrink_to_fit()
  part
}

// A row is refused for the first of these mistakes that it has:
// 1. an unknown action
// 2. a stray space around its id or department
// 3. a cell that's filled in, but that its action doesn't use
// 4. an action that an earlier row gave the same asset, unless it's a purchase
// 5. a wrong value
// The earlier row may be in another piece, so the fourth is left to `Gathered.add`.
fn Part.add_row(edit self, whole: Row, edit lines: LineCounter, month: Month, ending: Str) {
  claim if succeeds { register.has_trimmed_names(whole.without_first_cell()) }

  action = change_rows.read_action(whole)
  row = whole.without_first_cell()
  register.check_spaces(row)
  change_rows.check_blanks(row, action)
  if action is :buy {
    change_rows.check_purchase(row, month)
    return @add_purchase(row, ending)
  }

  (id, line) = (row.cell(Int(Column.id)), lines.line_of(whole))
  step = change_rows.read_step(row, action, edit @destinations) catch flaw {
    @attempt = Attempt { id, action, line }
    fail flaw
  }

  @ids.extend(id)
  @steps.push(StepRow { line, id_end: @ids.size, id_hash: names.hash(id), step })
}

inline fn Part.add_purchase(edit self, row: Row, ending: Str) {
  @bought_keys.add(row.cell(Int(Column.id)))
  @purchases.extend(row.written(Int(Column.id), Int(Column.rate)))
  @purchases.extend(",0,,")
  @purchases.extend(row.after(change_rows.proceeds_column))
  @purchases.extend(ending)
}

// Puts a file's parts together, in order.
pub type Gathered {
  changes: Changes = Changes(),
  purchases: Deque<Piece> = Deque(),
  mistake: Refusal? = none,
}

pub fn Gathered.new() -> Gathered { Gathered {} }

// A mistake waits for `finish`, since a later piece that isn't UTF-8 is reported before it.
pub fn Gathered.add(edit self, take part: Part) {
  if @mistake is not none { return }
  @changes.file = part.file
  @changes.bought_keys.add_all(part.bought_keys)
  @add_steps(part) catch repeat {
    @mistake = repeat
    return
  }

  @mistake = part.mistake
  @purchases.push_back(Piece(part.file, 1, take part.purchases))
}

// Fails at the first row that repeats an action.
fn Gathered.add_steps(edit self, part: Part) {
  for row in part.steps { @changes.prefetch_change(row.id_hash) }

  var start: Size = 0
  for row in part.steps {
    step: Step = if row.step is :move(number) {
      :move(@changes.add_destination(part.destinations.get(number)))
    } else {
      row.step
    }

    @changes.add(part.ids[start..row.id_end], row.id_hash, row.line, step)
    start = row.id_end
  }

  if part.attempt is some(Attempt { id, action, line }) {
    @changes.check_not_given(id, action, line)
  }
}

// Returns the changes to assets, and the purchases as pieces of a register.
pub fn Gathered.finish(take self) -> (Changes, Deque<Piece>) {
  if @mistake is some(refusal) { fail refusal }
  @changes.fill_filter()
  (take @changes, take @purchases)
}
