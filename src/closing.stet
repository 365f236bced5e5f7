// Closes a month for one piece of the register. Nothing here uses a port, so pieces can be closed
// on all cores.
import time
import ./assets { Asset, Charge }
import ./cells { Row }
import ./changes { Changes }
import ./ids { Digest, Joined, Keys, Recall }
import ./journal { Account, Journal, Trades }
import ./lanes
import ./names
import ./ordinary
import ./pieces { Piece }
import ./register { Column, Header }
import ./rewriting { RowWriter }
import ./scanning { Rows }
import ./totals { Origin, Totals }

pub data Plan { month: time.YearMonth, header: Header, changes: Changes, is_plain: Bool }

// What's kept of a piece, once its rows are written.
pub data Findings {
  purchases: Trades = Trades(),
  sales: Trades = Trades(),
  applied: List<Size> = [],  // the changes whose assets were found
}

pub data Closed { rows: List<u8>, findings: Findings }

pub data Summary {
  totals: Totals = Totals(),
  purchases: List<Trades> = [],
  sales: List<Trades> = [],
  is_applied: List<Bool> = [],  // for each change
}

pub fn Summary.add(edit self, take findings: Findings) {
  Findings { purchases, sales, applied } = take findings
  @purchases.push(purchases)
  @sales.push(sales)
  for number in applied { @is_applied[number] = true }
}

pub fn Summary.write_journal<E>(self, edit out: Journal, add: fn([u8]) fails E) {
  // The journal gets each purchase and each sale once, and just the charges that the totals have.
  claim if succeeds {
    every account: Account {
      out.net(account)
        == (old out).net(account)
          + all_purchases(account, @purchases)
          + all_sales(account, @sales)
          + journal.depreciation_net(account, @totals.charged())
    }
  }

  out.drain(add)
  for at, trades in @purchases {
    invariant every account: Account {
      out.net(account) == (old out).net(account) + all_purchases(account, @purchases[..at])
    }

    out.add_purchases(trades)
    out.drain(add)
  }

  spec after_purchases = out
  for at, trades in @sales {
    invariant every account: Account {
      out.net(account) == after_purchases.net(account) + all_sales(account, @sales[..at])
    }

    out.add_sales(trades)
    out.drain(add)
  }

  spec after_sales = out
  departments = @totals.by_name()
  for at, (department, movement) in departments {
    invariant every account: Account {
      out.net(account)
        == after_sales.net(account)
          + journal.depreciation_net(account, departments[..at].sum(each => each.1.charged))
    }

    out.add_depreciation(department, movement.charged)
    out.drain(add)
  }
}

spec fn all_purchases(account: Account, pieces: [Trades]) -> Int {
  pieces.sum(trades => journal.net_of_purchases(account, trades.list))
}

spec fn all_sales(account: Account, pieces: [Trades]) -> Int {
  pieces.sum(trades => journal.net_of_sales(account, trades.list))
}

// What the month's changes do to a row.
type Fate = kept | revised | sold

// What's known so far of one row of a batch.
data Note { id_hash: u64, department: Size, fate: Fate = :kept }

// One core's totals so far, and its scratch space. Each step takes a whole batch of rows, so that
// what it will look up in a large table has time to arrive from memory.
pub type Closer {
  pub totals: Totals = Totals(),
  reader: ordinary.Reader,
  batch: lanes.Batch = lanes.Batch(),
  notes: List<Note> = [],
  suspects: List<Size> = [],
  id_hashes: List<u64> = [],  // of the whole piece
}

pub fn Closer.new(plan: Plan) -> Closer {
  Closer { reader: ordinary.Reader(plan.month.plus_months(-1)?.text() else "") }
}

// `buffer` is only there for its memory.
pub fn Closer.close(
  edit self,
  plan: Plan,
  piece: Piece,
  origin: Origin,
  take buffer: List<u8>,
) -> (Closed, Digest) {
  @id_hashes.clear()
  var findings = Findings {}, keys = Keys()
  var out = RowWriter(buffer, plan.month.text(), plan.header.ending())
  month = register.month_number(plan.month)
  scanning.each_batch(piece.text, plan.header.width, rows => {
    @note_names(rows, plan.changes, edit keys)
    @reader.read(rows, edit @batch)
    @filter_changes(plan.changes)
    if origin is :bought { @note_purchases(rows, edit findings) }
    @apply_changes(rows, plan.changes, edit findings)
    charges = if plan.is_plain {
      lanes.plain_charges(@batch, month)
    } else {
      lanes.charges(@batch, month)
    }

    @book(rows, charges, origin, edit out)
  }) catch flaw {
    fail piece.refusal(flaw)
  }

  findings.purchases.shrink_to_fit()
  findings.sales.shrink_to_fit()
  recall: Recall = if piece.span is some(span) {
    :in_file(span)
  } else {
    :kept(plan.ids_in(piece.text) catch _ { panic("these rows have just been read") })
  }

  (
    Closed { rows: out.finish(), findings },
    Digest(@id_hashes, keys, plan.changes.bought_keys, recall),
  )
}

pub fn Plan.ids_in(self, text: [u8]) -> Joined {
  var joined = Joined()
  scanning.each_row(text, @header.width, row => joined.add(id_in(row)))
  joined
}

inline fn id_in(row: Row) -> [u8] { row.cell(Int(Column.id)) }

inline fn department_in(row: Row) -> [u8] { row.cell(Int(Column.department)) }

simd fn Closer.note_names(edit self, rows: Rows, given: Changes, edit keys: Keys) {
  require rows.width > Int(Column.closed)

  @notes.truncate(rows.count)
  @notes.grow_to(rows.count, Note { id_hash: 0, department: 0 })
  for index, edit note in @notes {
    row = rows.get(index)
    id = id_in(row)
    id_hash = names.hash(id)
    given.prefetch(id_hash)
    keys.add(ids.key_of(id))
    note = Note { id_hash, department: @totals.number_of(department_in(row)) }
  }

  for note in @notes { @id_hashes.push(note.id_hash) }
}

fn Closer.note_purchases(self, rows: Rows, edit findings: Findings) {
  for index in 0..rows.count {
    row = rows.get(index)
    findings.purchases.add(department_in(row), id_in(row), @batch.get(index))
  }
}

// Lists the rows that may have a change.
simd fn Closer.filter_changes(edit self, given: Changes) {
  @suspects.clear()
  for index, note in @notes {
    if not given.may_have(note.id_hash) { continue }
    given.prefetch_change(note.id_hash)
    @suspects.push(index)
  }
}

fn Closer.apply_changes(edit self, rows: Rows, given: Changes, edit findings: Findings) {
  for index in @suspects {
    edit note = @notes[index]
    row = rows.get(index)
    number = given.find(id_in(row), note.id_hash) else continue
    findings.applied.push(number)
    change = given.get(number)
    if change.proceeds is some(proceeds) {
      findings.sales.add(department_in(row), id_in(row), @batch.get(index), proceeds)
      note.fate = :sold
    } else if change.new_life is some(life) {
      @batch.set(index, Asset { ..@batch.get(index), life })
      note.fate = :revised
    }
  }
}

// Adds each asset to its department's totals, and writes its row. A sold one's charge is ignored.
simd fn Closer.book(edit self, rows: Rows, charges: [Charge], origin: Origin, edit out: RowWriter) {
  require rows.width > Int(Column.closed)

  out.make_room(rows.count, rows.text_size())
  for index, note in @notes {
    edit movement = @totals.at(note.department)
    (asset, charge) = (@batch.get(index), charges[index])
    if note.fate is :sold {
      movement.sell(asset, origin)
    } else {
      movement.keep(asset, origin, charge)
      out.write(rows.get(index), asset.after(charge), charge, note.fate is :revised)
    }
  }
}
