// The terms that the claims about a batch use.
part of closing

// The ids of the first `count` rows.
spec fn ids_of(rows: Rows, count: Int) -> List<List<u8>> {
  if count <= 0 {
    []
  } else {
    ids_of(rows, count - 1) + [rows.row(count - 1).unquoted(Int(Column.id))]
  }
}

// The bookings before any change is applied.
spec fn unchanged(notes: [Note], batch: lanes.Batch) -> List<Booking> {
  require notes.size == batch.size
  claim result.size == notes.size
  claim every index in 0..notes.size {
    result[index] == Booking { asset: batch.get(index), department: notes[index].department }
  }

  range_list(0, notes.size)
    .map(index => Booking { asset: batch.get(index), department: notes[index].department })
}

spec fn are_rising(list: [Size]) -> Bool {
  every j in 0..list.size {
    every i in 0..j { list[i] < list[j] }
  }
}

// Whether any change that the booking has is the one for its row's id, and was applied as asked.
spec fn is_own_change(given: Changes, row: Row, booking: Booking) -> Bool {
  if booking.effect is some(effect) {
    given.has(row.unquoted(Int(Column.id)), effect.change) and booking.is_consistent()
  } else {
    true
  }
}

// Whether `all` is `before`, but for each row's own change.
spec fn has_own_changes(all: [Booking], before: [Booking], rows: Rows, given: Changes) -> Bool {
  all.size == before.size and every index in 0..all.size {
    all[index].asset == before[index].asset
      and all[index].department == before[index].department
      and is_own_change(given, rows.row(index), all[index])
  }
}

// Whether any move takes the asset to the department that it names, which is another one.
spec fn goes_where_asked(given: Changes, row: Row, booking: Booking, names: [List<u8>]) -> Bool {
  if not booking.is_moved() { return true }
  effect = booking.effect else return true
  written = given.written_destination(effect.change) else return false
  name = cells.inside_quotes(written)
  names.get(booking.destination) == name and name != row.unquoted(Int(Column.department))
}

// Whether the change with this number is in the booking of a row with its id.
spec fn is_booked(given: Changes, number: Int, rows: Rows, all: [Booking]) -> Bool {
  any index in 0..all.size {
    all[index].effect is some(effect)
      and given.has_at(number, rows.row(index).unquoted(Int(Column.id)), effect.change)
  }
}

// Whether the scratch space says what `all` does.
spec fn agrees(notes: [Note], changed: [Changed], batch: lanes.Batch, all: [Booking]) -> Bool {
  notes.size == all.size and batch.size == all.size and every index in 0..all.size {
    notes[index].department == all[index].department
      and batch.get(index) == (all[index].kept() else all[index].asset)
      and if notes[index].changed is some(at) {
        at < changed.size
          and all[index].effect == changed[at].effect
          and all[index].destination == changed[at].department
          and changed[at].effect.before == all[index].asset
          and all[index].home() == changed[at].department
      } else {
        all[index].effect is none
      }
  }
}
