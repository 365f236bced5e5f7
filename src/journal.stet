// The month's double-entry accounting entries.
import csv
import time
import ./money { Total }

table Account | title: Str {
  expense     | "Depreciation expense"
  accumulated | "Accumulated depreciation"
}

data Line { account: Account, amount: Total }

pub type Entry { kind: Kind, department: Text, debits: List<Line>, credits: List<Line> }
  // Every entry balances.
  claim @debits.sum(line => line.amount) == @credits.sum(line => line.amount)

type Kind = depreciation

pub fn Entry.depreciation(department: Str, charged: Total) -> Entry {
  Entry {
    kind: :depreciation,
    department,
    debits: [Line { account: :expense, amount: charged }],
    credits: [Line { account: :accumulated, amount: charged }],
  }
}

// Lines for nothing are left out, and so is an entry that has no others.
pub fn to_csv(entries: [Entry], date: time.Date) -> Text {
  var out = csv.Writer.for_people(',', line_ending: :lf), number = 0
  out.write_row(["entry", "date", "kind", "department", "account", "debit", "credit"])
  for entry in entries {
    if entry.debits.any(line => line.amount != 0) { number += 1 }
    for index, line in entry.debits + entry.credits {
      if line.amount == 0 { continue }
      amount = money.text(line.amount)
      (debit, credit) = if index < entry.debits.size { (amount[..], "") } else { ("", amount[..]) }
      out.write_row([
        "{number}",
        "{date}",
        entry.kind.name,
        entry.department,
        line.account.title,
        debit,
        credit,
      ])
    }
  }

  out.take_text()
}
