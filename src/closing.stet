// Closes a month for one piece of the register. Nothing here uses a port, so pieces can be closed
// on all cores.
part proofs/closing

import time
import ./assets { Asset, Charge, Month, Rounding }
import ./bookings { Booking }
import ./cells { Row }
import ./changes { Changes }
import ./effects { Change, Effect, Objection }
import ./entries { Account, Kind }
import ./events { Events }
import ./ids { Digest, Joined, Listing, Recall }
import ./lanes
import ./money
import ./ordinary
import ./pieces { Piece }
import ./register { Column, Header }
import ./rewriting { NewCells, RowWriter }
import ./scanning { Rows }
import ./totals { Figure, Origin, Totals }

pub data Plan {
  month: time.YearMonth,
  rounding: Rounding,
  header: Header,
  changes: Changes,
  is_plain: Bool,
}

inline fn Plan.month_number(self) -> Month { register.month_number(@month) }

pub fn Plan.ids_in(self, text: [u8]) -> Joined {
  var joined = Joined()
  scanning.each_row(text, @header.width, row => joined.add(id_in(row)))
  joined
}

inline fn id_in(row: Row) -> [u8] { row.cell(Int(Column.id)) }

inline fn department_in(row: Row) -> [u8] { row.cell(Int(Column.department)) }

// What's kept of a piece, once its rows are written.
pub data Findings {
  events: Events = Events(),
  applied: List<Size> = [],                  // the changes that have been made to their assets
  objections: List<(Size, Objection)> = [],  // those that couldn't be
}

pub data Closed { rows: List<u8>, findings: Findings }

// What's known so far of one row of a batch. If it has changes, `changed` is its place among the
// batch's rows that do.
data Note { id_hash: u64, department: Size, changed: Size? = none }

// `department` is the one that the changes leave the asset in.
data Changed { effect: Effect, department: Size }

// One core's totals so far, and its scratch space. Each step takes a whole batch of rows, so that
// what it will look up in a large table has time to arrive from memory.
pub type Closer {
  pub totals: Totals = Totals(),
  reader: ordinary.Reader,
  batch: lanes.Batch = lanes.Batch(),
  notes: List<Note> = [],
  suspects: List<Size> = [],  // the rows that may have a change
  changed: List<Changed> = [],
  charges: List<Charge> = [],
  listing: Listing = Listing(),  // of the whole piece

  // What the steps have made of each row of the batch, for their claims.
  booked: ProofOnly<List<Booking>> = proof_only([]),
}

pub fn Closer.new(plan: Plan) -> Closer {
  Closer { reader: ordinary.Reader(plan.month.plus_months(-1)?.text() else "") }
}

// `buffer` is only there for its memory.
pub fn Closer.close(
  edit self,
  plan: Plan,
  piece: Piece,
  origin: Origin,
  take buffer: List<u8>,
) -> (Closed, Digest) {
  @listing.clear()
  var findings = Findings {}
  var out = RowWriter(buffer, plan.month.text(), plan.header.ending())
  scanning.each_batch(piece.text, plan.header.width, rows => {
    @close_batch(plan, rows, origin, edit findings, edit out)
  }) catch flaw {
    fail piece.refusal(flaw)
  }

  findings.events.shrink_to_fit()
  recall: Recall = if piece.span is some(span) {
    :in_file(span)
  } else {
    :kept(plan.ids_in(piece.text) catch _ { panic("these rows have just been read") })
  }

  (Closed { rows: out.finish(), findings }, Digest(@listing, plan.changes.bought_keys, recall))
}

// Takes the rows through the steps below, which are in the order that they run.
fn Closer.close_batch(
  edit self,
  plan: Plan,
  rows: Rows,
  origin: Origin,
  edit findings: Findings,
  edit out: RowWriter,
) {
  spec this_month = plan.month_number()

  // Each row has one booking, with its own asset, its own department and no other asset's change.
  // A move takes it to the department that's asked for, which is another one.
  claim if succeeds {
    @booked.size == rows.count and every index in 0..rows.count {
      row = rows.row(index)
      register.is_valid_for(row, @booked[index].asset, old @reader.last_month)
        and @totals.names().get(@booked[index].department) == row.unquoted(Int(Column.department))
        and is_own_change(plan.changes, row, @booked[index])
        and goes_where_asked(plan.changes, row, @booked[index], @totals.names())
    }
  }

  // No charge is added to earlier ones unless the row says that they run to last month.
  claim if succeeds {
    every index in 0..rows.count {
      row = rows.row(index)
      closed = row.unquoted(Int(Column.closed))
      money.meaning(row.unquoted(Int(Column.accumulated))) == 0
        or (closed.size > 0 and closed == old @reader.last_month)
    }
  }

  // A change only counts as applied once it's in the booking of a row with its id.
  claim if succeeds {
    every number in findings.applied {
      (old findings.applied).has(number) or is_booked(plan.changes, number, rows, @booked)
    }
  }

  // Each row's id goes to the search for a repeat.
  claim if succeeds {
    @listing.ids() == (old @listing).ids() + ids_of(rows, rows.count)
  }

  // The register, the totals and the events each get those bookings once, and nothing else.
  claim if succeeds {
    out.text()
      == (old out).text() + bookings.new_rows(
        rows,
        plan.changes,
        @booked,
        rows.count,
        this_month,
        plan.rounding,
        (old out).stamp(),
      )
  }

  claim if succeeds {
    every department: Int, figure: Figure {
      @totals.figure(department, figure)
        == (old @totals).figure(department, figure)
          + bookings.in_totals(@booked, department, figure, this_month, plan.rounding, origin)
    }
  }

  claim if succeeds {
    every kind: Kind, name: List<u8>, account: Account {
      findings.events.net(kind, name, account)
        == (old findings.events).net(kind, name, account)
          + bookings.in_journal(@booked, @totals.names(), kind, name, account)
          + if origin is :bought and kind is :purchase {
            bookings.in_purchases(@booked, @totals.names(), name, account)
          } else {
            0
          }
    }
  }

  claim if succeeds {
    (old @totals).names().is_prefix_of(@totals.names())
      and out.stamp() == (old out).stamp()
      and @reader.last_month == old @reader.last_month
  }

  @note_names(rows, plan.changes)
  @read_assets(rows)
  @find_suspects(plan.changes)
  @apply_changes(rows, plan.changes, edit findings.applied, edit findings.objections)
  if origin is :bought { @note_purchases(rows, edit findings.events) }
  @compute_charges(plan)
  @book(plan, rows, origin, edit out, edit findings.events)
}

// Lists each row's id for the search for a repeat, and finds its department in the totals.
simd fn Closer.note_names(edit self, rows: Rows, given: Changes) {
  require rows.width > Int(Column.closed)
  claim @notes.size == rows.count and @totals.is_after_naming(old @totals)
  claim @listing.ids() == (old @listing).ids() + ids_of(rows, rows.count)
  claim every index in 0..rows.count {
    @notes[index].changed is none
      and @totals.names().get(@notes[index].department)
        == rows.row(index).unquoted(Int(Column.department))
  }

  @notes.truncate(rows.count)
  @notes.grow_to(rows.count, Note { id_hash: 0, department: 0 })
  for index, edit note in @notes {
    row = rows.get(index)
    id_hash = @listing.add(id_in(row))
    given.prefetch(id_hash)
    note = Note { id_hash, department: @totals.number_of(department_in(row)) }
  }
}

inline fn Closer.read_assets(edit self, rows: Rows) {
  @reader.read(rows, edit @batch)
  @booked = proof_only(unchanged(@notes, @batch))
}

// Rules out nearly every row that has no change.
simd fn Closer.find_suspects(edit self, given: Changes) {
  claim are_rising(@suspects)

  @suspects.clear()
  for index, note in @notes {
    if not given.may_have(note.id_hash) { continue }
    given.prefetch_change(note.id_hash)
    @suspects.push(index)
  }
}

// Leaves in the batch what's kept of each asset that has changes.
fn Closer.apply_changes(
  edit self,
  rows: Rows,
  given: Changes,
  edit applied: List<Size>,
  edit objections: List<(Size, Objection)>,
) {
  proved require agrees(@notes, [], @batch, @booked) and are_rising(@suspects)
  proved require every booking in @booked { booking.effect is none }
  claim agrees(@notes, @changed, @batch, @booked)
    and has_own_changes(@booked, old @booked, rows, given)
  claim @totals.is_after_naming(old @totals)
  claim every index in 0..@booked.size {
    goes_where_asked(given, rows.row(index), @booked[index], @totals.names())
  }

  claim every number in applied {
    (old applied).has(number) or is_booked(given, number, rows, @booked)
  }

  @changed.clear()
  for at, index in @suspects {
    invariant agrees(@notes, @changed, @batch, @booked)
      and has_own_changes(@booked, old @booked, rows, given)
    invariant every each in 0..@booked.size {
      goes_where_asked(given, rows.row(each), @booked[each], @totals.names())
    }

    invariant every later in at..@suspects.size { @booked.get(@suspects[later])?.effect is none }

    edit note = @notes[index]
    row = rows.get(index)
    number = given.find(id_in(row), note.id_hash) else continue
    effect = given.apply(number, @batch.get(index), department_in(row)) catch objection {
      // The run is refused at its end, since this row may yet turn out to have a repeated id.
      objections.push((number, objection))
      continue
    }

    applied.push(number)
    prove given.has(rows.row(index).unquoted(Int(Column.id)), effect.change)
    department = if given.destination(effect.change) is some(written) {
      @totals.number_of(cells.without_quotes(written))
    } else {
      note.department
    }

    @booked = proof_only(
      @booked.with_item_at(index, Booking { ..@booked[index], effect, destination: department })
    )
    if effect.kept is some(kept) { @batch.set(index, kept) }
    note.changed = @changed.size
    @changed.push(Changed { effect, department })
  }
}

// A purchase is booked as it was before any of its changes.
fn Closer.note_purchases(self, rows: Rows, edit events: Events) {
  proved require agrees(@notes, @changed, @batch, @booked)
  claim every kind: Kind, name: List<u8>, account: Account {
    events.net(kind, name, account)
      == (old events).net(kind, name, account)
        + if kind is :purchase {
          bookings.in_purchases(@booked, @totals.names(), name, account)
        } else {
          0
        }
  }

  for index, note in @notes {
    invariant every kind: Kind, name: List<u8>, account: Account {
      events.net(kind, name, account)
        == (old events).net(kind, name, account)
          + if kind is :purchase {
            bookings.in_purchases(@booked[..index], @totals.names(), name, account)
          } else {
            0
          }
    }

    asset = if note.changed is some(at) { @changed[at].effect.before } else { @batch.get(index) }
    events.add(:purchase(asset.cost), @totals.name(note.department), id_in(rows.get(index)))
  }
}

inline fn Closer.compute_charges(edit self, plan: Plan) {
  @charges = if plan.is_plain {
    lanes.plain_charges(@batch, plan.month_number(), plan.rounding)
  } else {
    lanes.charges(@batch, plan.month_number(), plan.rounding)
  }
}

// Adds each asset to its department's totals, keeps the events for its changes, and writes its
// row. The charge of one that's sold whole is ignored.
simd fn Closer.book(
  edit self,
  plan: Plan,
  rows: Rows,
  origin: Origin,
  edit out: RowWriter,
  edit events: Events,
) {
  spec month = plan.month_number()
  spec rounding = plan.rounding
  require rows.width > Int(Column.closed)
  proved require agrees(@notes, @changed, @batch, @booked)
  proved require @charges.size == @booked.size
    and every index in 0..@booked.size { @charges[index] == @booked[index].charge(month, rounding) }
  claim out.text()
    == (old out).text() + bookings.new_rows(
      rows,
      plan.changes,
      @booked,
      @booked.size,
      month,
      rounding,
      (old out).stamp(),
    )
  claim every department: Int, figure: Figure {
    @totals.figure(department, figure)
      == (old @totals).figure(department, figure)
        + bookings.in_totals(@booked, department, figure, month, rounding, origin)
  }

  claim every kind: Kind, name: List<u8>, account: Account {
    events.net(kind, name, account)
      == (old events).net(kind, name, account)
        + bookings.in_journal(@booked, (old @totals).names(), kind, name, account)
  }

  claim out.stamp() == (old out).stamp() and @totals.names() == (old @totals).names()

  for index, note in @notes {
    invariant every department: Int, figure: Figure {
      @totals.figure(department, figure)
        == (old @totals).figure(department, figure)
          + bookings.in_totals(@booked[..index], department, figure, month, rounding, origin)
    }

    invariant every kind: Kind, name: List<u8>, account: Account {
      events.net(kind, name, account)
        == (old events).net(kind, name, account)
          + bookings.in_journal(@booked[..index], (old @totals).names(), kind, name, account)
    }

    spec (counted, written) = (@totals, out.text())
    (row, charge) = (rows.get(index), @charges[index])
    if note.changed is some(at) {
      Changed { effect, department } = @changed[at]
      @totals.add_effect(effect, note.department, department, origin, charge)
      events.add_effect(effect, @totals.name(note.department), @totals.name(department), id_in(row))
      if effect.kept is some(kept) {
        write_changed(edit out, row, plan.changes, effect.change, kept.after(charge), charge)
      }
    } else {
      asset = @batch.get(index)
      @totals.add_unchanged(asset, note.department, origin, charge)
      out.write(row, asset.after(charge), charge)
    }

    prove out.text()
      == written + @booked[index].in_register(
        rows.row(index),
        plan.changes,
        month,
        rounding,
        (old out).stamp(),
      )
    prove every department: Int, figure: Figure {
      @totals.figure(department, figure)
        == counted.figure(department, figure)
          + @booked[index].in_totals(department, figure, month, rounding, origin)
    }
  }
}

// `asset` already has the change and the month's charge in it. This isn't inlined, so that the loop
// over the rows stays small.
fn write_changed(
  edit out: RowWriter,
  row: Row,
  given: Changes,
  change: Change,
  asset: Asset,
  charge: Charge,
) {
  spec asked = bookings.cells_set_by(given, change, asset)
  claim out.text()
    == (old out).text() + rewriting.new_row(row, asset, charge, asked, (old out).stamp())
  claim out.stamp() == (old out).stamp()

  var set = NewCells { department: given.destination(change) }
  is_part_sold = change.proceeds is not none
  if change.improvement > 0 or is_part_sold { set.cost = asset.cost }
  if change.new_salvage is not none or is_part_sold { set.salvage = asset.salvage }
  if change.new_life is not none { set.life = asset.life }
  out.write(row, asset, charge, set)
}
