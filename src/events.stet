// Keeps the assets' events until the register has been written, since the journal lists them by
// kind. Their names are written out as they're added, so that this is done on all cores.
import ./csv_names { add_subject }
import ./effects { Effect }
import ./entries { Account, Event, Kind, effect_net, only_in }

// What `add_subject` wrote, and the department that it was given.
pub data Subject { cells: [u8], department: ProofOnly<List<u8>> }

pub data Kept {
  event: Event,
  subject_end: Size,
  department: ProofOnly<List<u8>>,
  old_department: ProofOnly<List<u8>>,
}

// The events of one kind, in the register's order. A move's subject comes after one for its old
// department, which is empty for any other event.
pub type Section {
  pub readonly list: List<Kept> = [],
  subjects: List<u8> = [],
  old_subject_ends: List<Size> = [],  // only for moves, to save memory
}

// Returns an event's subject, and then the one for its old department.
pub inline fn Section.subjects_of(self, at: Size) -> (Subject, Subject) {
  (start, kept) = (if at == 0 { 0 } else { @list[at - 1].subject_end }, @list[at])
  middle = if kept.event is :move(_, _) { @old_subject_ends[at] } else { start }
  (
    Subject { cells: @subjects[middle..kept.subject_end], department: kept.department },
    Subject { cells: @subjects[start..middle], department: kept.old_department },
  )
}

pub spec fn net_of(list: [Kept], name: [u8], account: Account) -> Int {
  list.sum(
    kept => only_in(kept.department, name, kept.event.net(account))
      + only_in(kept.old_department, name, kept.event.old_net(account))
  )
}

const kind_count = Kind.all.size

// The events of one piece of the register. None is a depreciation, so that kind's section stays
// empty.
pub type Events { pub readonly sections: [Section; kind_count] = [Section {}; kind_count] }

pub spec fn Events.net(self, kind: Kind, name: [u8], account: Account) -> Int {
  net_of(@sections[Int(kind)].list, name, account)
}

pub fn Events.new() -> Events { Events {} }

pub inline fn Events.add(
  edit self,
  event: Event,
  department: [u8],
  id: [u8],
  old_department: [u8] = "",
) {
  claim every kind: Kind, name: List<u8>, account: Account {
    @net(kind, name, account)
      == (old self).net(kind, name, account)
        + if kind == event.kind() {
          only_in(department, name, event.net(account))
            + only_in(old_department, name, event.old_net(account))
        } else {
          0
        }
  }

  edit section = @sections[Int(event.kind())]
  if event is :move(_, _) {
    add_subject(edit section.subjects, old_department, id)
    section.old_subject_ends.push(section.subjects.size)
  }

  add_subject(edit section.subjects, department, id)
  section.list.push(Kept {
    event,
    subject_end: section.subjects.size,
    department: proof_only(department),
    old_department: proof_only(old_department),
  })
}

// The two departments are the same unless the asset moves.
pub fn Events.add_effect(
  edit self,
  effect: Effect,
  old_department: [u8],
  department: [u8],
  id: [u8],
) {
  claim every kind: Kind, name: List<u8>, account: Account {
    @net(kind, name, account)
      == (old self).net(kind, name, account)
        + effect_net(effect, old_department, department, kind, name, account)
  }

  Effect { change, before, sold, .. } = effect
  if change.destination is not none {
    @add(:move(before.cost, before.accumulated), department, id, old_department)
  }

  if change.improvement > 0 { @add(:improvement(change.improvement), department, id) }

  if change.writedown > 0 { @add(:writedown(change.writedown), department, id) }

  if change.proceeds is some(proceeds) {
    @add(:sale(sold.cost, sold.accumulated, proceeds), department, id)
  }
}

pub fn Events.shrink_to_fit(edit self) {
  claim every kind: Kind, name: List<u8>, account: Account {
    @net(kind, name, account) == (old self).net(kind, name, account)
  }

  for edit section in @sections {
    section.subjects.shrink_to_fit()
    section.old_subject_ends.shrink_to_fit()
    section.list.shrink_to_fit()
  }
}
