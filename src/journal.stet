// The month's double-entry accounting entries.
import csv
import time
import ./assets { Asset, Cents }
import ./cells
import ./money { Total }
import ./stores { Label, put, put_amount, put_label, put_number }

table Account | title: Str {
  equipment   | "Equipment"
  accumulated | "Accumulated depreciation"
  expense     | "Depreciation expense"
  payable     | "Accounts payable"
  receivable  | "Accounts receivable"
  gain        | "Gain on sale"
  loss        | "Loss on sale"
}

data Line { account: Account, amount: Total }

// Fills the places that an entry doesn't need. Lines for nothing aren't written.
const no_line = Line { account: :equipment, amount: 0 }

type Kind = purchase | sale | depreciation

type Entry { kind: Kind, debits: [Line; 3], credits: [Line; 2] }
  // Every entry balances, and not by way of a negative amount.
  claim @debits.sum(line => line.amount) == @credits.sum(line => line.amount)
  claim @debits.all(line => line.amount >= 0) and @credits.all(line => line.amount >= 0)

fn Entry.transfer(kind: Kind, debited: Account, credited: Account, amount: Total) -> Entry {
  require amount >= 0

  Entry {
    kind,
    debits: [Line { account: debited, amount }, no_line, no_line],
    credits: [Line { account: credited, amount }, no_line],
  }
}

fn Entry.sale(cost: Cents, accumulated: Cents, proceeds: Cents) -> Entry {
  gain = Total(proceeds) + accumulated - cost
  Entry {
    kind: :sale,
    debits: [
      Line { account: :receivable, amount: proceeds },
      Line { account: :accumulated, amount: accumulated },
      Line { account: :loss, amount: max(-gain, 0) },
    ],
    credits: [
      Line { account: :equipment, amount: cost },
      Line { account: :gain, amount: max(gain, 0) },
    ],
  }
}

const letters_and_digits = ascii_set_where(c => c is 'a'..='z' | 'A'..='Z' | '0'..='9')

// The csv library writes these names as they are: words of letters and digits, with one space,
// dash, point, slash or underscore between each two. It quotes a leading ID, which can confuse
// Excel.
fn is_simple(name: [u8]) -> Bool {
  var is_after_word = false
  for byte in name {
    is_in_word = letters_and_digits.has(byte)
    if not (is_in_word or (is_after_word and byte is ' ' | '-' | '.' | '/' | '_')) { return false }
    is_after_word = is_in_word
  }

  is_after_word and not name.starts_with("ID")
}

// Adds the cells `department` and `id`, with the commas on both sides of them. It's the csv library
// that keeps a name from running as a formula. For some names it quotes every cell in the row, and
// then the quotes that are next to those commas are added too. Both names are from `Row.cell`.
fn add_subject(edit out: List<u8>, department: [u8], id: [u8]) {
  if is_simple(department) and (id.is_empty() or is_simple(id)) {
    out.push(',')
    out.extend(department)
    out.push(',')
    out.extend(id)
    return out.push(',')
  }

  var writer = csv.Writer.for_people(',', line_ending: :lf)
  writer.write_row(["x", cells.value_of(department), cells.value_of(id), "x"])
  row = writer.take_text()
  margin = if row.starts_with("\"") { 2 } else { 1 }
  out.extend(row.bytes[margin..row.size - 1 - margin])
}

// A purchase has only a cost.
data Trade { subject_end: Size, cost: Cents, accumulated: Cents, proceeds: Cents }

// Purchases or sales, which are kept until the register has been written.
pub type Trades { subjects: List<u8> = [], list: List<Trade> = [] }

pub fn Trades.new() -> Trades { Trades {} }

pub fn Trades.add(edit self, department: [u8], id: [u8], asset: Asset, proceeds: Cents = 0) {
  add_subject(edit @subjects, department, id)
  @list.push(Trade {
    subject_end: @subjects.size,
    cost: asset.cost,
    accumulated: asset.accumulated,
    proceeds,
  })
}

pub fn Trades.shrink_to_fit(edit self) {
  @subjects.shrink_to_fit()
  @list.shrink_to_fit()
}

// The fixed parts of a line, with every cell in quotes or with none.
type Style {
  quote_size: Size,
  before_subject: List<Label>,  // for each kind
  before_debit: List<Label>,    // for each account
  before_credit: List<Label>,
  after_debit: Label,
  after_credit: Label,
}

fn Style.new(date: time.Date, quote: Str) -> Style {
  comma = "{quote},{quote}"
  Style {
    quote_size: quote.size,
    before_subject: Kind.all.map(kind => Label("{comma}{date}{comma}{kind.name}")),
    before_debit: Account.all.map(account => Label("{account.title}{comma}")),
    before_credit: Account.all.map(account => Label("{account.title}{comma}{comma}")),
    after_debit: Label("{comma}{quote}\n"),
    after_credit: Label("{quote}\n"),
  }
}

// Numbers the entries, and holds their lines in the first `size` bytes until they're passed on.
pub type Journal { bare: Style, quoted: Style, count: Size = 0, bytes: List<u8>, size: Size }

pub fn Journal.new(date: time.Date) -> Journal {
  header = "entry,date,kind,department,id,account,debit,credit\n"
  Journal {
    bare: Style(date, ""),
    quoted: Style(date, `"`),
    bytes: header.bytes,
    size: header.size,
  }
}

// Passes on the lines that have been added since the last call.
pub fn Journal.drain<E>(edit self, add: fn([u8]) fails E) {
  add(@bytes[..@size])
  @size = 0
}

pub fn Journal.add_purchases(edit self, trades: Trades) {
  @add_trades(trades, trade => Entry.transfer(:purchase, :equipment, :payable, trade.cost))
}

pub fn Journal.add_sales(edit self, trades: Trades) {
  @add_trades(trades, trade => Entry.sale(trade.cost, trade.accumulated, trade.proceeds))
}

pub fn Journal.add_depreciation(edit self, department: [u8], charged: Total) {
  var subject = List<u8>()
  add_subject(edit subject, department, "")
  @add(Entry.transfer(:depreciation, :expense, :accumulated, charged), subject)
}

fn Journal.add_trades(edit self, trades: Trades, entry_for: fn(Trade) -> Entry) {
  var start: Size = 0
  for trade in trades.list {
    @add(entry_for(trade), trades.subjects[start..trade.subject_end])
    start = trade.subject_end
  }
}

// This is more than a line has apart from its subject, with what a store may overrun by.
const line_room = 256

// Lines for nothing are left out, and so is an entry that has no others.
inline fn Journal.add(edit self, entry: Entry, subject: [u8]) {
  if entry.debits.all(line => line.amount == 0) { return }
  @count += 1
  for line in entry.debits {
    if line.amount != 0 { @add_line(entry.kind, subject, line, true) }
  }

  for line in entry.credits {
    if line.amount != 0 { @add_line(entry.kind, subject, line, false) }
  }
}

simd fn Journal.add_line(edit self, kind: Kind, subject: [u8], line: Line, is_debit: Bool) {
  if @bytes.size < @size + subject.size + line_room {
    @bytes.grow_by(subject.size + 16 * line_room, 0)
  }

  style = if subject[0] == '"' { @quoted } else { @bare }
  (befores, after) = if is_debit {
    (style.before_debit[..], style.after_debit)
  } else {
    (style.before_credit[..], style.after_credit)
  }

  edit out = @bytes[..]
  out[@size] = '"'
  var at = put_number(edit out, @size + style.quote_size, @count)
  at = put_label(edit out, at, style.before_subject[Int(kind)])
  at = put(edit out, at, subject)
  at = put_label(edit out, at, befores[Int(line.account)])
  at = if Int.of(line.amount) is some(cents) {
    put_amount(edit out, at, cents) - 1
  } else {
    put(edit out, at, money.text(line.amount))
  }

  @size = put_label(edit out, at, after)
}
