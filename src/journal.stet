// Writes the text of journal.csv.
import time
import ./csv_names { add_subject }
import ./entries { Account, Entry, Kind, Line, amount_for, depreciation_net, only_in }
import ./events { Events, Subject, net_of }
import ./money { Total }
import ./outlet { Outlet }
import ./stores { Label, put, put_amount, put_label, put_number }

// The fixed parts of a line, with every cell in quotes or with none.
type Style {
  quote_size: Size,
  before_subject: List<Label>,  // for each kind
  before_debit: List<Label>,    // for each account
  before_credit: List<Label>,
  after_debit: Label,
  after_credit: Label,
}

spec fn Style.is_for(self, quote: [u8]) -> Bool {
  comma = quote + "," + quote
  @quote_size == quote.size
    and @after_debit.text() == comma + quote + "\n"
    and @after_credit.text() == quote + "\n"
    and every account: Account {
      @before_debit.get(Int(account))?.text() == account.title + comma
        and @before_credit.get(Int(account))?.text() == account.title + comma + comma
    }
}

// The cells `account`, `debit` and `credit`, from just after the first one's opening quote.
spec fn last_cells(line: Line, is_debit: Bool, quote: [u8]) -> [u8] {
  require line.amount >= 0

  (comma, amount) = (quote + "," + quote, money.written(line.amount))
  line.account.title
    + comma
    + (if is_debit { amount + comma } else { comma + amount })
    + quote
    + "\n"
}

fn Style.new(date: time.Date, quote: Str) -> Style {
  claim result.is_for(quote)

  comma = "{quote},{quote}"
  Style {
    quote_size: quote.size,
    before_subject: Kind.all.map(kind => Label("{comma}{date}{comma}{kind.name}")),
    before_debit: Account.all.map(account => Label("{account.title}{comma}")),
    before_credit: Account.all.map(account => Label("{account.title}{comma}{comma}")),
    after_debit: Label("{comma}{quote}\n"),
    after_credit: Label("{quote}\n"),
  }
}

// A line, with the department that it names.
spec data Posting { department: List<u8>, line: Line }

spec fn posted_to(name: [u8], account: Account, postings: [Posting]) -> Int {
  postings.sum(each => if each.department == name and each.line.account == account {
    each.line.amount
  } else {
    0
  })
}

// Numbers the entries, and holds their lines in the first `size` bytes until they're passed on.
pub type Journal {
  bare: Style,
  quoted: Style,
  count: Size = 0,
  bytes: List<u8>,
  size: Size,
  outlet: Outlet = Outlet(),

  // Every line that `add_line` has written.
  debits: ProofOnly<List<Posting>> = proof_only([]),
  credits: ProofOnly<List<Posting>> = proof_only([]),
  text: ProofOnly<List<u8>>,  // the header, and then those lines
}
  claim @size <= @bytes.size and @bare.is_for("") and @quoted.is_for(`"`)

  // Each byte has been passed on once and in order, or is still waiting.
  claim @outlet.passed + @bytes[..@size] == @text

pub spec fn Journal.is_all_passed_on(self) -> Bool { @outlet.passed == @text }

// An account's debits minus its credits, in the department with this name.
pub spec fn Journal.net(self, name: [u8], account: Account) -> Int {
  posted_to(name, account, @debits) - posted_to(name, account, @credits)
}

pub fn Journal.new(date: time.Date) -> Journal {
  claim every name: List<u8>, account: Account { result.net(name, account) == 0 }

  header = "entry,date,kind,department,id,account,debit,credit\n"
  Journal {
    bare: Style(date, ""),
    quoted: Style(date, `"`),
    bytes: header.bytes,
    size: header.size,
    text: proof_only(header.bytes),
  }
}

// Passes on the lines that have been added since the last call.
pub fn Journal.drain<E>(edit self, add: fn([u8]) fails E) {
  claim every name: List<u8>, account: Account {
    @net(name, account) == (old self).net(name, account)
  }

  claim if succeeds { @is_all_passed_on() }

  @outlet.pass(@bytes[..@size], add)
  @size = 0
}

pub fn Journal.add_events(edit self, kind: Kind, events: Events) {
  claim every name: List<u8>, account: Account {
    @net(name, account) == (old self).net(name, account) + events.net(kind, name, account)
  }

  section = events.sections[Int(kind)]
  for at, kept in section.list {
    invariant every name: List<u8>, account: Account {
      @net(name, account)
        == (old self).net(name, account) + net_of(section.list[..at], name, account)
    }

    (subject, old_subject) = section.subjects_of(at)
    @add(kept.event.entry(), subject, old_subject)
  }
}

pub fn Journal.add_depreciation(edit self, department: [u8], charged: Total) {
  claim every name: List<u8>, account: Account {
    @net(name, account)
      == (old self).net(name, account)
        + only_in(department, name, depreciation_net(account, charged))
  }

  var written = List<u8>()
  add_subject(edit written, department, "")
  subject = Subject { cells: written, department: proof_only(department) }
  @add(Entry.depreciation(charged), subject, subject)
}

// This is more than a line has apart from its subject, with what a store may overrun by.
const line_room = 256

// What some of an entry's lines come to, in an account of the department `name`.
spec fn amount_in(
  name: [u8],
  account: Account,
  lines: [Line],
  subject: Subject,
  old_subject: Subject,
) -> Int {
  only_in(subject.department, name, amount_for(account, lines, false))
    + only_in(old_subject.department, name, amount_for(account, lines, true))
}

// Lines for nothing are left out, and so is an entry that has no others.
inline fn Journal.add(edit self, entry: Entry, subject: Subject, old_subject: Subject) {
  claim every name: List<u8>, account: Account {
    @net(name, account)
      == (old self).net(name, account)
        + only_in(subject.department, name, entry.net(account))
        + only_in(old_subject.department, name, entry.old_net(account))
  }

  if entry.debits.all(line => line.amount == 0) { return }
  @count += 1
  for at, line in entry.debits {
    invariant every name: List<u8>, account: Account {
      @net(name, account)
        == (old self).net(name, account)
          + amount_in(name, account, entry.debits[..at], subject, old_subject)
    }

    named = if line.is_for_old_department { old_subject } else { subject }
    if line.amount != 0 {
      @add_line(entry.kind, named.cells, named.department, line, true)
    }
  }

  for at, line in entry.credits {
    invariant every name: List<u8>, account: Account {
      @net(name, account)
        == (old self).net(name, account)
          + amount_in(name, account, entry.debits, subject, old_subject)
          - amount_in(name, account, entry.credits[..at], subject, old_subject)
    }

    named = if line.is_for_old_department { old_subject } else { subject }
    if line.amount != 0 {
      @add_line(entry.kind, named.cells, named.department, line, false)
    }
  }
}

simd fn Journal.add_line(
  edit self,
  kind: Kind,
  subject: [u8],
  department: ProofOnly<List<u8>>,
  line: Line,
  is_debit: Bool,
) {
  spec posting = Posting { department, line }
  claim @debits == if is_debit { old @debits + [posting] } else { old @debits }
  claim @credits == if is_debit { old @credits } else { old @credits + [posting] }

  // The text gains a line, with this account's title and this amount in the right column.
  claim line.amount >= 0 and @size > old @size and @bytes[..old @size] == (old @bytes)[..old @size]
  claim @text == old @text + @bytes[old @size..@size]
  claim @bytes[old @size..@size].ends_with(
    subject + last_cells(line, is_debit, if subject[0] == '"' { `"` } else { "" })
  )

  if is_debit {
    @debits = proof_only(@debits + [posting])
  } else {
    @credits = proof_only(@credits + [posting])
  }

  if @bytes.size < @size + subject.size + line_room {
    @bytes.grow_by(subject.size + 16 * line_room, 0)
  }

  style = if subject[0] == '"' { @quoted } else { @bare }
  (befores, after) = if is_debit {
    (style.before_debit[..], style.after_debit)
  } else {
    (style.before_credit[..], style.after_credit)
  }

  edit out = @bytes[..]
  out[@size] = '"'
  var at = put_number(edit out, @size + style.quote_size, @count)
  at = put_label(edit out, at, style.before_subject[Int(kind)])
  spec opening = out[..at]
  spec quote: [u8] = if subject[0] == '"' { `"` } else { "" }
  at = put(edit out, at, subject)
  at = put_label(edit out, at, befores[Int(line.account)])
  spec titled = out[..at]
  at = if Int.of(line.amount) is some(cents) {
    put_amount(edit out, at, cents) - 1
  } else {
    put(edit out, at, money.text(line.amount))
  }

  prove out[..at] == titled + money.written(line.amount)
  at = put_label(edit out, at, after)
  prove out[..at] == opening + subject + last_cells(line, is_debit, quote)
  @text = proof_only(@text + @bytes[@size..at])
  @size = at
}
