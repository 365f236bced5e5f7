// The month's double-entry accounting entries.
import csv
import time
import ./assets { Asset, Cents }
import ./cells
import ./money { Total }

table Account | title: Str {
  equipment   | "Equipment"
  accumulated | "Accumulated depreciation"
  expense     | "Depreciation expense"
  payable     | "Accounts payable"
  receivable  | "Accounts receivable"
  gain        | "Gain on sale"
  loss        | "Loss on sale"
}

data Line { account: Account, amount: Total }

// Fills the places that an entry doesn't need. Lines for nothing aren't written.
const no_line = Line { account: :equipment, amount: 0 }

type Kind = purchase | sale | depreciation

type Entry { kind: Kind, debits: [Line; 3], credits: [Line; 2] }
  // Every entry balances, and not by way of a negative amount.
  claim @debits.sum(line => line.amount) == @credits.sum(line => line.amount)
  claim @debits.all(line => line.amount >= 0) and @credits.all(line => line.amount >= 0)

fn Entry.transfer(kind: Kind, debited: Account, credited: Account, amount: Total) -> Entry {
  require amount >= 0

  Entry {
    kind,
    debits: [Line { account: debited, amount }, no_line, no_line],
    credits: [Line { account: credited, amount }, no_line],
  }
}

fn Entry.sale(cost: Cents, accumulated: Cents, proceeds: Cents) -> Entry {
  gain = Total(proceeds) + accumulated - cost
  Entry {
    kind: :sale,
    debits: [
      Line { account: :receivable, amount: proceeds },
      Line { account: :accumulated, amount: accumulated },
      Line { account: :loss, amount: max(-gain, 0) },
    ],
    credits: [
      Line { account: :equipment, amount: cost },
      Line { account: :gain, amount: max(gain, 0) },
    ],
  }
}

// Adds the cells `department` and `id`, with the commas on both sides of them. It's the csv library
// that keeps a name from running as a formula. For some names it quotes every cell in the row, and
// then the quotes that are next to those commas are added too. Both names are from `Row.cell`.
fn add_subject(edit out: List<u8>, department: [u8], id: [u8]) {
  var writer = csv.Writer.for_people(',', line_ending: :lf)
  writer.write_row(["x", cells.value_of(department), cells.value_of(id), "x"])
  row = writer.take_text()
  margin = if row.starts_with("\"") { 2 } else { 1 }
  out.extend(row.bytes[margin..row.size - 1 - margin])
}

// A purchase has only a cost.
data Trade { subject_end: Size, cost: Cents, accumulated: Cents, proceeds: Cents }

// Purchases or sales, which are kept until the register has been written.
pub type Trades { subjects: List<u8> = [], list: List<Trade> = [] }

pub fn Trades.new() -> Trades { Trades {} }

pub fn Trades.add(edit self, department: [u8], id: [u8], asset: Asset, proceeds: Cents = 0) {
  add_subject(edit @subjects, department, id)
  @list.push(Trade {
    subject_end: @subjects.size,
    cost: asset.cost,
    accumulated: asset.accumulated,
    proceeds,
  })
}

pub fn Trades.shrink_to_fit(edit self) {
  @subjects.shrink_to_fit()
  @list.shrink_to_fit()
}

// Numbers the entries, and holds their lines until they're taken.
pub type Journal { date: Text, count: Size = 0, lines: List<u8>, line_start: List<u8> = [] }

pub fn Journal.new(date: time.Date) -> Journal {
  Journal { date: "{date}", lines: "entry,date,kind,department,id,account,debit,credit\n".bytes }
}

// Passes on the lines that have been added since the last call.
pub fn Journal.drain<E>(edit self, add: fn([u8]) fails E) {
  add(@lines)
  @lines.clear()
}

pub fn Journal.add_purchases(edit self, trades: Trades) {
  @add_trades(trades, trade => Entry.transfer(:purchase, :equipment, :payable, trade.cost))
}

pub fn Journal.add_sales(edit self, trades: Trades) {
  @add_trades(trades, trade => Entry.sale(trade.cost, trade.accumulated, trade.proceeds))
}

pub fn Journal.add_depreciation(edit self, department: [u8], charged: Total) {
  var subject = List<u8>()
  add_subject(edit subject, department, "")
  @add(Entry.transfer(:depreciation, :expense, :accumulated, charged), subject)
}

fn Journal.add_trades(edit self, trades: Trades, entry_for: fn(Trade) -> Entry) {
  var start: Size = 0
  for trade in trades.list {
    @add(entry_for(trade), trades.subjects[start..trade.subject_end])
    start = trade.subject_end
  }
}

// Lines for nothing are left out, and so is an entry that has no others.
fn Journal.add(edit self, entry: Entry, subject: [u8]) {
  if entry.debits.all(line => line.amount == 0) { return }
  @count += 1
  if subject[0] == '"' {
    @add_lines(entry, subject, `"`, `","`)
  } else {
    @add_lines(entry, subject, "", ",")
  }
}

inline fn Journal.add_lines(edit self, entry: Entry, subject: [u8], quote: Str, comma: Str) {
  @line_start.clear()
  @line_start.extend(quote)
  @line_start.extend_number(@count, 10)
  @line_start.extend(comma)
  @line_start.extend(@date)
  @line_start.extend(comma)
  @line_start.extend(entry.kind.name)
  @line_start.extend(subject)
  for line in entry.debits { @add_line(line, true, quote, comma) }
  for line in entry.credits { @add_line(line, false, quote, comma) }
}

inline fn Journal.add_line(edit self, line: Line, is_debit: Bool, quote: Str, comma: Str) {
  if line.amount == 0 { return }
  @lines.extend(@line_start)
  @lines.extend(line.account.title)
  @lines.extend(comma)
  if not is_debit { @lines.extend(comma) }
  if Int.of(line.amount) is some(cents) {
    money.write(edit @lines, cents)
  } else {
    @lines.extend(money.text(line.amount))
  }

  if is_debit { @lines.extend(comma) }
  @lines.extend(quote)
  @lines.push('\n')
}
