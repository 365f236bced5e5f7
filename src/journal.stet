// The month's double-entry accounting entries.
import csv
import time
import ./assets { Asset, Cents }
import ./money { Total }

table Account | title: Str {
  equipment   | "Equipment"
  accumulated | "Accumulated depreciation"
  expense     | "Depreciation expense"
  payable     | "Accounts payable"
  receivable  | "Accounts receivable"
  gain        | "Gain on sale"
  loss        | "Loss on sale"
}

data Line { account: Account, amount: Total }

// The journal has the kinds in this order.
type Kind = purchase | sale | depreciation

pub type Entry {
  kind: Kind,
  department: Text,
  id: Text = "",  // of the asset, if it's about just one
  debits: List<Line>,
  credits: List<Line>,
}
  // Every entry balances, and not by way of a negative amount.
  claim @debits.sum(line => line.amount) == @credits.sum(line => line.amount)
  claim (@debits + @credits).all(line => line.amount >= 0)

pub fn Entry.purchase(department: Str, id: Str, asset: Asset) -> Entry {
  Entry {
    kind: :purchase,
    department,
    id,
    debits: [Line { account: :equipment, amount: asset.cost }],
    credits: [Line { account: :payable, amount: asset.cost }],
  }
}

pub fn Entry.sale(department: Str, id: Str, asset: Asset, proceeds: Cents) -> Entry {
  Entry {
    kind: :sale,
    department,
    id,
    debits: [
      Line { account: :receivable, amount: proceeds },
      Line { account: :accumulated, amount: asset.accumulated },
      Line { account: :loss, amount: max(asset.book_value() - proceeds, 0) },
    ],
    credits: [
      Line { account: :equipment, amount: asset.cost },
      Line { account: :gain, amount: max(proceeds - asset.book_value(), 0) },
    ],
  }
}

pub fn Entry.depreciation(department: Str, charged: Total) -> Entry {
  require charged >= 0

  Entry {
    kind: :depreciation,
    department,
    debits: [Line { account: :expense, amount: charged }],
    credits: [Line { account: :accumulated, amount: charged }],
  }
}

// Lines for nothing are left out, and so is an entry that has no others.
pub fn to_csv(take entries: List<Entry>, date: time.Date) -> Text {
  entries.sort_by(entry => Int(entry.kind))
  var out = csv.Writer.for_people(',', line_ending: :lf), number = 0
  out.write_row(["entry", "date", "kind", "department", "id", "account", "debit", "credit"])
  for entry in entries {
    if entry.debits.any(line => line.amount != 0) { number += 1 }
    for index, line in entry.debits + entry.credits {
      if line.amount == 0 { continue }
      amount = money.text(line.amount)
      (debit, credit) = if index < entry.debits.size { (amount[..], "") } else { ("", amount[..]) }
      out.write_row([
        "{number}",
        "{date}",
        entry.kind.name,
        entry.department,
        entry.id,
        line.account.title,
        debit,
        credit,
      ])
    }
  }

  out.take_text()
}
