// Closes a month in the plainest way: a row at a time, on one core, with Maps and the csv library.
// The tests compare all that the real command writes with this. It shares only the plain reader of
// rows and the plain charges with it.
import csv
import time
import ./assets { Asset, Cents, Life, Rounding }
import ./cells { Flaw, Row }
import ./money
import ./register { Column, Header }

pub data Results { summary: Text, register: List<u8>, departments: Text, journal: Text }

// What the command says after "depreciate: ".
pub data Refused { message: Text }

const month = time.YearMonth { year: 2027, month: 1 }
const change_columns = "action,id,department,cost,salvage,start,life,method,rate,proceeds"
const proceeds_column = 8

const kinds = "purchase move improvement writedown sale"

const total_columns = "department,assets,opening,bought,sold,charged,closing,"
  + "moved_in,moved_out,improved,written_down,cost,accumulated"

// One row of the changes.
data Step {
  at: Size,
  department: Text,
  written_department: Text,
  cost: Cents? = none,
  salvage: Cents? = none,
  life: Life? = none,
  proceeds: Cents = 0,
}

data Change {
  at: Size,
  steps: Map<Text, Step> = Map(),
  is_found: Bool = false,
  mistake: Flaw? = none,
}

data Sums {
  assets: Int = 0,
  opening: i128 = 0,
  bought: i128 = 0,
  sold: i128 = 0,
  charged: i128 = 0,
  moved_in: i128 = 0,
  moved_out: i128 = 0,
  improved: i128 = 0,
  written_down: i128 = 0,
  cost: i128 = 0,
  accumulated: i128 = 0,
}

// Each line has a department, an account and an amount. A debit is positive, and a credit negative.
data Entry { kind: Text, id: Text, lines: List<(Text, Text, i128)> }

type Books {
  rows: List<u8>,
  ending: Text,
  rounding: Rounding,
  changes: Map<Text, Change> = Map(),
  purchase_rows: List<u8> = [],
  ids: List<Text> = [],
  sums: Map<Text, Sums> = Map(),
  entries: List<Entry> = [],
}

fn split_header(file: [u8], names: [Text]) -> (Header, [u8]) {
  end = file.find_or_end('\n') + 1
  (Header.parse(file[..end], names) catch _ { panic("the tests' headers are valid") }, file[end..])
}

fn refused(name: Str, rows: [u8], flaw: Flaw) -> Refused {
  line = 2 + rows[..flaw.at].count(byte => byte == '\n')
  Refused { message: "\"{name}\", line {line}: {flaw.message}" }
}

fn value(row: Row, index: Size) -> Text { cells.value_of(row.cell(index)) }

fn Books.read_change(edit self, whole: Row, blanks: Str) {
  (action, row) = (value(whole, 0), whole.without_first_cell())
  (used, done) = match action[..] {
    "buy" => ("department cost salvage start life method rate", "bought")
    "move" => ("department", "moved")
    "improve" => ("cost", "improved")
    "revise" => ("salvage life", "revised")
    "writedown" => ("cost", "written down")
    "sell" => ("cost proceeds", "sold")
    else =>
      fail register.bad_cell(whole, 0, "action", "buy, move, improve, revise, writedown or sell")
  }

  for index, column in ["id", "department"] {
    name = value(row, index)
    if not name.starts_with(" ") and not name.ends_with(" ") { continue }
    fail row.flaw("{column} is \"{name}\", but may not begin or end with a space")
  }

  for index, name in change_columns.split(',').list()[1..] {
    if index == 0 or used.words().has(name) or value(row, index).is_empty() { continue }
    fail register.bad_cell(row, index, name, "blank for {action}")
  }

  if action == "buy" {
    Asset { start, life, .. } = register.read_terms(row, 0)
    if i128(start) + life - 1 < register.month_number(month) {
      said = "start is \"{value(row, Int(Column.start))}\" and life is \"{life}\""
      fail row.flaw("{said}, so this purchase's life ended before this month")
    }

    terms = row.written(Int(Column.id), Int(Column.rate))
    return @purchase_rows.extend(concat([terms, ",0,,", row.after(proceeds_column), blanks, "\n"]))
  }

  edit change = @changes.get_or_insert(value(row, 0), Change { at: row.start_of(0) })
  if change.steps.has(action) { fail row.flaw("this asset is {done} twice") }
  var step = Step {
    at: row.start_of(0),
    department: value(row, 1),
    written_department: row.written(1, 1).utf8_lossy(),
  }

  if action == "move" and step.department.is_empty() { fail row.flaw("department is blank") }
  if action == "improve" or action == "writedown" or not value(row, Int(Column.cost)).is_empty() {
    step.cost = register.read_amount(row, Int(Column.cost), "cost")
    if step.cost == 0 {
      fail register.bad_cell(row, Int(Column.cost), "cost", "more than zero")
    }
  }

  if not value(row, Int(Column.salvage)).is_empty() {
    step.salvage = register.read_amount(row, Int(Column.salvage), "salvage")
  }

  if not value(row, Int(Column.life)).is_empty() { step.life = register.read_life(row) }
  if action == "revise" and step.life is none and step.salvage is none {
    fail row.flaw("life is blank, and so is salvage")
  }

  if action == "sell" {
    step.proceeds = register.read_amount(row, proceeds_column, "proceeds")
  }

  change.steps[action] = step
}

// An asset as the steps so far have left it, with its cells from `id` to `rate` as they're written.
data Held { id: Text, department: Text, asset: Asset, written: List<Text> }

fn Held.set(edit self, column: Column, text: Str) { @written[Int(column)] = text }

fn Held.set_terms(edit self) {
  @set(:life, "{@asset.life}")
  @set(:method, @asset.method.name)
}

fn Books.post(edit self, kind: Str, held: Held, lines: [(Text, i128)]) {
  @entries.push(Entry {
    kind,
    id: held.id,
    lines: lines.map(line => (copy held.department, copy line.0, line.1)),
  })
}

fn Books.move(edit self, edit held: Held, step: Step) {
  if step.department == held.department {
    fail Flaw { at: step.at, message: "this asset is in that department already" }
  }

  Asset { cost, accumulated, .. } = held.asset
  @sums[held.department].moved_out += cost - accumulated
  @sums.get_or_insert(step.department, Sums {}).moved_in += cost - accumulated
  lines: List<(Text, Text, i128)> = [
    (step.department, "Equipment", cost),
    (held.department, "Accumulated depreciation", accumulated),
    (held.department, "Equipment", -cost),
    (step.department, "Accumulated depreciation", -accumulated),
  ]
  @entries.push(Entry { kind: "move", id: held.id, lines })
  held.department = step.department
  held.set(:department, step.written_department)
}

fn Books.improve(edit self, edit held: Held, step: Step) {
  amount = step.cost else panic("it's required")
  held.asset.cost = Int.of(i128(held.asset.cost) + amount)
    else fail Flaw { at: step.at, message: "this improvement makes the asset's cost too large" }
  held.set(:cost, money.text(held.asset.cost))
  @sums[held.department].improved += amount
  @post("improvement", held, [("Equipment", amount), ("Accounts payable", -amount)])
}

fn revise(edit held: Held, step: Step) {
  if step.life is some(life) {
    held.asset.life = life
    held.set_terms()
  }

  if step.salvage is some(salvage) {
    if held.asset.cost - held.asset.accumulated < salvage {
      fail Flaw { at: step.at, message: "this leftover value is more than the asset's book value" }
    }

    held.asset.salvage = salvage
    held.set(:salvage, money.text(salvage))
  }
}

fn Books.write_down(edit self, edit held: Held, step: Step) {
  amount = step.cost else panic("it's required")
  if held.asset.cost - held.asset.accumulated - amount < held.asset.salvage {
    fail Flaw { at: step.at, message: "this write-down takes the asset below its leftover value" }
  }

  held.asset.accumulated += amount
  @sums[held.department].written_down += amount
  @post("writedown", held, [("Impairment loss", amount), ("Accumulated depreciation", -amount)])
}

fn share(amount: Cents, part: Cents, whole: Cents, is_half_up: Bool) -> Cents {
  if part == whole { return amount }
  product = i128(amount) * part
  twice_rest = 2 * (product % whole)
  Int(product / whole) + Int(twice_rest > whole or (twice_rest == whole and is_half_up))
}

// Returns whether any of the asset is left.
fn Books.sell(edit self, edit held: Held, step: Step) -> Bool {
  whole = held.asset
  cost = step.cost else whole.cost
  if cost > whole.cost {
    fail Flaw { at: step.at, message: "this part is more than the asset's cost" }
  }

  accumulated = share(whole.accumulated, cost, whole.cost, is_half_up: true)
  salvage = share(whole.salvage, cost, whole.cost, is_half_up: false)
  book = i128(cost) - accumulated
  @sums[held.department].sold += book
  lines: List<(Text, i128)> = [
    ("Accounts receivable", step.proceeds),
    ("Accumulated depreciation", accumulated),
    ("Loss on sale", max(book - step.proceeds, 0)),
    ("Equipment", -cost),
    ("Gain on sale", min(book - step.proceeds, 0)),
  ]
  @post("sale", held, lines)
  held.asset = Asset {
    ..whole,
    cost: whole.cost - cost,
    salvage: whole.salvage - salvage,
    accumulated: whole.accumulated - accumulated,
  }

  held.set(:cost, money.text(held.asset.cost))
  held.set(:salvage, money.text(held.asset.salvage))
  cost < whole.cost
}

// Returns whether any of the asset is left.
fn Books.take_steps(edit self, edit held: Held, steps: Map<Text, Step>) -> Bool {
  if steps.get("move") is some(step) { @move(edit held, step) }
  if steps.get("improve") is some(step) { @improve(edit held, step) }
  if steps.get("revise") is some(step) { revise(edit held, step) }
  if steps.get("writedown") is some(step) { @write_down(edit held, step) }
  if steps.get("sell") is some(step) { @sell(edit held, step) } else { true }
}

fn Books.close_row(edit self, row: Row, is_bought: Bool) {
  var held = Held {
    id: value(row, 0),
    department: value(row, 1),
    asset: register.read_asset(row, "2026-12"),
    written: List.filled_by(proceeds_column, index => row.written(index, index).utf8_lossy()),
  }

  @ids.push(held.id)
  book = i128(held.asset.book_value())
  if is_bought {
    @sums.get_or_insert(held.department, Sums {}).bought += book
    @post("purchase", held, [("Equipment", book), ("Accounts payable", -book)])
  } else {
    @sums.get_or_insert(held.department, Sums {}).opening += book
  }

  if @changes.has(held.id) {
    @changes[held.id].is_found = true
    is_kept = @take_steps(edit held, @changes[held.id].steps) catch mistake {
      @changes[held.id].mistake = mistake
      return
    }

    if not is_kept { return }
  }

  charge = held.asset.charge_for(register.month_number(month), @rounding)
  held.asset = held.asset.after(charge)
  if charge.switches { held.set_terms() }
  edit sums = @sums[held.department]
  sums.assets += 1
  sums.charged += charge.cents
  sums.cost += held.asset.cost
  sums.accumulated += held.asset.accumulated

  @rows.extend(held.written.join(","))
  @rows.extend(",{money.text(held.asset.accumulated)},{money.text(charge.cents)},{month}")
  @rows.extend(concat([row.after(Int(Column.closed)), @ending]))
}

fn journal_of(entries: [Entry]) -> Text {
  var out = csv.Writer.for_people(',', line_ending: :lf)
  out.write_row(["entry", "date", "kind", "department", "id", "account", "debit", "credit"])
  for index, entry in entries.filter(each => each.lines.any(line => line.2 != 0)) {
    for (department, account, amount) in entry.lines.filter(line => line.2 != 0) {
      out.write_row([
        "{index + 1}",
        "{month.last_day()}",
        entry.kind,
        department,
        entry.id,
        account,
        if amount > 0 { money.text(amount) } else { "" },
        if amount < 0 { money.text(-amount) } else { "" },
      ])
    }
  }

  out.take_text()
}

fn Books.results(self) -> Results {
  var out = csv.Writer.for_people(',', line_ending: :lf)
  var entries = kinds.words().list().flat_map(kind => @entries.filter(entry => entry.kind == kind))
  var all = Sums {}
  out.write_row(total_columns.split(',').map(name => Text(name)))
  for department in @sums.keys().sorted() {
    Sums { assets: count, opening, bought, sold, charged, cost, accumulated, .. } =
      @sums[department]
    Sums { moved_in, moved_out, improved, written_down, .. } = @sums[department]
    closing = opening + bought + moved_in - moved_out + improved - written_down - sold - charged
    out.write_cell(department)
    out.write_cell("{count}")
    for total in [
      opening,
      bought,
      sold,
      charged,
      closing,
      moved_in,
      moved_out,
      improved,
      written_down,
      cost,
      accumulated,
    ] {
      out.write_cell(money.text(total))
    }

    out.end_row()
    lines: List<(Text, Text, i128)> = [
      (department, "Depreciation expense", charged),
      (department, "Accumulated depreciation", -charged),
    ]
    entries.push(Entry { kind: "depreciation", id: "", lines })
    all.assets += count
    all.charged += charged
  }

  held = all.assets.with_noun("asset", "assets")
  Results {
    summary: "{month}: charged {money.text(all.charged)} on {held}\n",
    register: @rows,
    departments: out.take_text(),
    journal: journal_of(entries),
  }
}

// Closes January 2027 for the files in.csv and changes.csv, each of which ends with a line feed.
pub fn close(register_file: [u8], changes_file: [u8], rounding: Rounding = :cent) -> Results {
  (header, rows) = split_header(register_file, register.column_names())
  names = change_columns.split(',').map(name => Text(name))
  (change_header, change_rows) = split_header(changes_file, names)
  blanks = ",".repeat(header.own_columns.size - change_header.own_columns.size)

  var books = Books { rows: header.line, ending: header.ending(), rounding }
  cells.each_row(change_rows, change_header.width, row => books.read_change(row, blanks)) catch e {
    fail refused("changes.csv", change_rows, e)
  }

  cells.each_row(rows, header.width, row => books.close_row(row, false)) catch e {
    fail refused("in.csv", rows, e)
  }

  cells.each_row(
    books.purchase_rows.take(),
    header.width,
    row => books.close_row(row, true),
  ) catch _ {
    panic("a purchase was checked as it was read")
  }

  var seen = Set<Text>()
  for id in books.ids {
    line: LogLine = "more than one asset has the id {id}"
    if seen.has(id) { fail Refused { message: "{line}" } }
    seen.add(id)
  }

  for id, change in books.changes {
    if change.mistake is some(mistake) { fail refused("changes.csv", change_rows, mistake) }
    if change.is_found { continue }
    flaw = Flaw { at: change.at, message: "no asset has the id \"{id}\"" }
    fail refused("changes.csv", change_rows, flaw)
  }

  books.results()
}
