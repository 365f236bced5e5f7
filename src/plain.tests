// Closes a month in the plainest way: a row at a time, on one core, with Maps and the csv library.
// The tests compare all that the real command writes with this. It shares only the plain reader of
// rows and the plain charges with it.
import csv
import time
import ./assets { Asset, Cents, Life }
import ./cells { Flaw, Row }
import ./money
import ./register { Column, Header }

pub data Results { summary: Text, register: List<u8>, departments: Text, journal: Text }

// What the command says after "depreciate: ".
pub data Refused { message: Text }

const month = time.YearMonth { year: 2027, month: 1 }
const change_columns = "action,id,department,cost,salvage,start,life,method,rate,proceeds"
const proceeds_column = 8

const total_columns = "department,assets,opening,bought,sold,charged,closing,"
  + "moved_in,moved_out,improved,written_down,cost,accumulated"

data Change { at: Size, life: Life? = none, proceeds: Cents? = none, is_applied: Bool = false }

data Sums {
  assets: Int = 0,
  opening: i128 = 0,
  bought: i128 = 0,
  sold: i128 = 0,
  charged: i128 = 0,
  moved_in: i128 = 0,
  moved_out: i128 = 0,
  improved: i128 = 0,
  written_down: i128 = 0,
  cost: i128 = 0,
  accumulated: i128 = 0,
}

// A debit is positive, and a credit is negative.
data Entry { kind: Text, department: Text, id: Text, lines: List<(Text, i128)> }

type Books {
  rows: List<u8>,
  ending: Text,
  changes: Map<Text, Change> = Map(),
  purchase_rows: List<u8> = [],
  ids: List<Text> = [],
  sums: Map<Text, Sums> = Map(),
  purchases: List<Entry> = [],
  sales: List<Entry> = [],
}

fn split_header(file: [u8], names: [Text]) -> (Header, [u8]) {
  end = file.find_or_end('\n') + 1
  (Header.parse(file[..end], names) catch _ { panic("the tests' headers are valid") }, file[end..])
}

fn refused(name: Str, rows: [u8], flaw: Flaw) -> Refused {
  line = 2 + rows[..flaw.at].count(byte => byte == '\n')
  Refused { message: "\"{name}\", line {line}: {flaw.message}" }
}

fn value(row: Row, index: Size) -> Text { cells.value_of(row.cell(index)) }

fn Books.read_change(edit self, whole: Row, blanks: Str) {
  (action, row) = (value(whole, 0), whole.without_first_cell())
  used: List<Int> = match action[..] {
    "buy" => [1, 2, 3, 4, 5, 6, 7]
    "sell" => [proceeds_column]
    "revise" => [Int(Column.life)]
    else => fail register.bad_cell(whole, 0, "action", "buy, sell or revise")
  }

  for index, name in change_columns.split(',').list()[1..] {
    if index == 0 or used.has(index) or value(row, index).is_empty() { continue }
    fail register.bad_cell(row, index, name, "blank for {action}")
  }

  if action == "buy" {
    _ = register.read_terms(row, 0)
    terms = row.written(Int(Column.id), Int(Column.rate))
    return @purchase_rows.extend(concat([terms, ",0,,", row.after(proceeds_column), blanks, "\n"]))
  }

  edit change = @changes.get_or_insert(value(row, 0), Change { at: row.start_of(0) })
  if action == "sell" {
    if change.proceeds is not none { fail row.flaw("this asset is sold twice") }
    change.proceeds = register.read_amount(row, proceeds_column, "proceeds")
  } else {
    if change.life is not none { fail row.flaw("this asset is revised twice") }
    change.life = register.read_life(row)
  }
}

fn Books.close_row(edit self, row: Row, is_bought: Bool) {
  var asset = register.read_asset(row, "2026-12"), is_revised = false
  (id, department, book) = (value(row, 0), value(row, 1), i128(asset.book_value()))
  @ids.push(id)
  edit sums = @sums.get_or_insert(department, Sums {})
  if is_bought {
    sums.bought += book
    lines: List<(Text, i128)> = [("Equipment", book), ("Accounts payable", -book)]
    @purchases.push(Entry { kind: "purchase", department, id, lines })
  } else {
    sums.opening += book
  }

  if edit @changes.get(id) is some(change) {
    change.is_applied = true
    if change.proceeds is some(proceeds) {
      sums.sold += book
      lines: List<(Text, i128)> = [
        ("Accounts receivable", proceeds),
        ("Accumulated depreciation", asset.accumulated),
        ("Loss on sale", max(book - proceeds, 0)),
        ("Equipment", -asset.cost),
        ("Gain on sale", min(book - proceeds, 0)),
      ]
      return @sales.push(Entry { kind: "sale", department, id, lines })
    }

    if change.life is some(life) { (asset.life, is_revised) = (life, true) }
  }

  charge = asset.charge_for(register.month_number(month))
  after = asset.after(charge)
  sums.assets += 1
  sums.charged += charge.cents
  sums.cost += after.cost
  sums.accumulated += after.accumulated

  @rows.extend(row.written(Int(Column.id), Int(Column.start)))
  if is_revised or charge.switches {
    @rows.extend(",{after.life},{after.method.name},")
  } else {
    @rows.extend(concat([",", row.written(Int(Column.life), Int(Column.method)), ","]))
  }

  @rows.extend(row.written(Int(Column.rate), Int(Column.rate)))
  @rows.extend(",{money.text(after.accumulated)},{money.text(charge.cents)},{month}")
  @rows.extend(concat([row.after(Int(Column.closed)), @ending]))
}

fn journal_of(entries: [Entry]) -> Text {
  var out = csv.Writer.for_people(',', line_ending: :lf)
  out.write_row(["entry", "date", "kind", "department", "id", "account", "debit", "credit"])
  for index, entry in entries.filter(each => each.lines.any(line => line.1 != 0)) {
    for (account, amount) in entry.lines.filter(line => line.1 != 0) {
      out.write_row([
        "{index + 1}",
        "{month.last_day()}",
        entry.kind,
        entry.department,
        entry.id,
        account,
        if amount > 0 { money.text(amount) } else { "" },
        if amount < 0 { money.text(-amount) } else { "" },
      ])
    }
  }

  out.take_text()
}

fn Books.results(self) -> Results {
  var out = csv.Writer.for_people(',', line_ending: :lf), entries = @purchases + @sales
  var all = Sums {}
  out.write_row(total_columns.split(',').map(name => Text(name)))
  for department in @sums.keys().sorted() {
    Sums { assets: count, opening, bought, sold, charged, cost, accumulated, .. } =
      @sums[department]
    Sums { moved_in, moved_out, improved, written_down, .. } = @sums[department]
    closing = opening + bought + moved_in - moved_out + improved - written_down - sold - charged
    out.write_cell(department)
    out.write_cell("{count}")
    for total in [
      opening,
      bought,
      sold,
      charged,
      closing,
      moved_in,
      moved_out,
      improved,
      written_down,
      cost,
      accumulated,
    ] {
      out.write_cell(money.text(total))
    }

    out.end_row()
    lines: List<(Text, i128)> = [
      ("Depreciation expense", charged),
      ("Accumulated depreciation", -charged),
    ]
    entries.push(Entry { kind: "depreciation", department, id: "", lines })
    all.assets += count
    all.charged += charged
  }

  held = all.assets.with_noun("asset", "assets")
  Results {
    summary: "{month}: charged {money.text(all.charged)} on {held}\n",
    register: @rows,
    departments: out.take_text(),
    journal: journal_of(entries),
  }
}

// Closes January 2027 for the files in.csv and changes.csv, each of which ends with a line feed.
pub fn close(register_file: [u8], changes_file: [u8]) -> Results {
  (header, rows) = split_header(register_file, register.column_names())
  names = change_columns.split(',').map(name => Text(name))
  (change_header, change_rows) = split_header(changes_file, names)
  blanks = ",".repeat(header.own_columns.size - change_header.own_columns.size)

  var books = Books { rows: header.line, ending: header.ending() }
  cells.each_row(change_rows, change_header.width, row => books.read_change(row, blanks)) catch e {
    fail refused("changes.csv", change_rows, e)
  }

  cells.each_row(rows, header.width, row => books.close_row(row, false)) catch e {
    fail refused("in.csv", rows, e)
  }

  cells.each_row(
    books.purchase_rows.take(),
    header.width,
    row => books.close_row(row, true),
  ) catch _ {
    panic("a purchase was checked as it was read")
  }

  var seen = Set<Text>()
  for id in books.ids {
    line: LogLine = "more than one asset has the id {id}"
    if seen.has(id) { fail Refused { message: "{line}" } }
    seen.add(id)
  }

  for id, change in books.changes {
    if change.is_applied { continue }
    flaw = Flaw { at: change.at, message: "no asset has the id \"{id}\"" }
    fail refused("changes.csv", change_rows, flaw)
  }

  books.results()
}
