// What a whole run has found once every piece is closed, and the journal that's made from it.
import ./closing { Findings }
import ./effects { Objection }
import ./entries { Account, Kind }
import ./events { Events }
import ./journal { Journal }
import ./totals { Totals }

pub data Summary {
  totals: Totals = Totals(),
  events: List<Events> = [],    // for each piece
  is_applied: List<Bool> = [],  // for each change
  objections: List<(Size, Objection)> = [],
}

pub fn Summary.add(edit self, take findings: Findings) {
  claim @events == old @events + [findings.events]
  claim @is_applied.size == old @is_applied.size
  claim every number in 0..@is_applied.size {
    @is_applied[number] == ((old @is_applied)[number] or findings.applied.has(number))
  }

  Findings { events, applied, objections } = take findings
  @events.push(events)
  @objections.append(objections)
  for number in applied { @is_applied[number] = true }
}

pub fn Summary.write_journal<E>(self, edit out: Journal, add: fn([u8]) fails E) {
  // In each department, the journal gets each event once, and just the charges that the totals
  // have.
  claim if succeeds {
    every name: List<u8>, account: Account {
      out.net(name, account)
        == (old out).net(name, account)
          + Kind.all.sum(kind => net_of(@events, kind, name, account))
          + entries.depreciation_net(account, @totals.named(name, :charged))
    }
  }

  // No line is left behind, however many there are.
  claim if succeeds { out.is_all_passed_on() }

  out.drain(add)
  for done, kind in Kind.all {
    invariant out.is_all_passed_on()
    invariant every name: List<u8>, account: Account {
      out.net(name, account)
        == (old out).net(name, account)
          + Kind.all[..done].sum(each => net_of(@events, each, name, account))
    }

    spec before = out
    for at, events in @events {
      invariant every name: List<u8>, account: Account {
        out.net(name, account)
          == before.net(name, account) + net_of(@events[..at], kind, name, account)
      }

      out.add_events(kind, events)
      out.drain(add)
    }
  }

  spec after_events = out
  departments = @totals.by_name()
  for at, (department, figures) in departments {
    invariant every name: List<u8>, account: Account {
      out.net(name, account)
        == after_events.net(name, account)
          + entries.depreciation_net(account, totals.charged_to(name, departments[..at]))
    }

    out.add_depreciation(department, figures.charged)
    out.drain(add)
  }
}

spec fn net_of(pieces: [Events], kind: Kind, name: [u8], account: Account) -> Int {
  pieces.sum(events => events.net(kind, name, account))
}
