// The month's double-entry accounting: which accounts each kind of entry debits and credits.
// src/journal writes the entries out.
import ./assets { Cents }
import ./effects { Effect }
import ./money { Total }

pub table Account | title: Str {
  equipment       | "Equipment"
  accumulated     | "Accumulated depreciation"
  expense         | "Depreciation expense"
  payable         | "Accounts payable"
  receivable      | "Accounts receivable"
  gain            | "Gain on sale"
  loss            | "Loss on sale"
  impairment      | "Impairment loss"
}

// Only a move has lines for the department that its asset has left.
pub data Line { account: Account, amount: Total, is_for_old_department: Bool = false }

// Fills the places that an entry doesn't need. Lines for nothing aren't written.
const no_line = Line { account: :equipment, amount: 0 }

// The journal has its entries in this order.
pub type Kind = purchase | move | improvement | writedown | sale | depreciation

pub type Entry {
  pub readonly kind: Kind,
  pub readonly debits: [Line; 3],
  pub readonly credits: [Line; 2],
}
  // Every entry balances, and not by way of a negative amount.
  claim @debits.sum(line => line.amount) == @credits.sum(line => line.amount)
  claim @debits.all(line => line.amount >= 0) and @credits.all(line => line.amount >= 0)

pub spec fn amount_for(account: Account, lines: [Line], is_old: Bool) -> Int {
  lines.sum(line => if line.account == account and line.is_for_old_department == is_old {
    line.amount
  } else {
    0
  })
}

// An account's debits minus its credits, in the asset's department.
pub spec fn Entry.net(self, account: Account) -> Int {
  amount_for(account, @debits, false) - amount_for(account, @credits, false)
}

// The same in the department that it has left.
pub spec fn Entry.old_net(self, account: Account) -> Int {
  amount_for(account, @debits, true) - amount_for(account, @credits, true)
}

// No account of a department is on both sides, so its net is the lines' own amount.
spec fn Entry.has_no_offsets(self) -> Bool {
  every account: Account, is_old: Bool {
    amount_for(account, @debits, is_old) == 0 or amount_for(account, @credits, is_old) == 0
  }
}

// An amount for `department` counts in that one alone.
pub spec fn only_in(department: [u8], name: [u8], amount: Int) -> Int {
  if name == department { amount } else { 0 }
}

// What each kind of entry has to do to each account. A debit is positive, and a credit negative.
pub spec fn purchase_net(account: Account, cost: Int) -> Int {
  match account {
    :equipment => cost
    :payable => -cost
    else => 0
  }
}

// This is for the new department. The old one gets the opposite.
pub spec fn move_net(account: Account, cost: Int, accumulated: Int) -> Int {
  match account {
    :equipment => cost
    :accumulated => -accumulated
    else => 0
  }
}

pub spec fn writedown_net(account: Account, amount: Int) -> Int {
  match account {
    :impairment => amount
    :accumulated => -amount
    else => 0
  }
}

pub spec fn sale_net(account: Account, cost: Int, accumulated: Int, proceeds: Int) -> Int {
  book_value = cost - accumulated
  match account {
    :equipment => -cost
    :accumulated => accumulated
    :receivable => proceeds
    :gain => if proceeds > book_value { book_value - proceeds } else { 0 }
    :loss => if proceeds < book_value { book_value - proceeds } else { 0 }
    :expense | :payable | :impairment => 0
  }
}

pub spec fn depreciation_net(account: Account, charged: Int) -> Int {
  match account {
    :expense => charged
    :accumulated => -charged
    else => 0
  }
}

fn Entry.transfer(kind: Kind, debited: Account, credited: Account, amount: Total) -> Entry {
  require amount >= 0, debited != credited
  claim result.kind == kind
  claim every account: Account {
    result.net(account)
        == if account == debited { amount } else if account == credited { -amount } else { 0 }
      and result.old_net(account) == 0
  }

  Entry {
    kind,
    debits: [Line { account: debited, amount }, no_line, no_line],
    credits: [Line { account: credited, amount }, no_line],
  }
}

fn Entry.move(cost: Cents, accumulated: Cents) -> Entry {
  claim result.has_no_offsets()

  Entry {
    kind: :move,
    debits: [
      Line { account: :equipment, amount: cost },
      Line { account: :accumulated, amount: accumulated, is_for_old_department: true },
      no_line,
    ],
    credits: [
      Line { account: :equipment, amount: cost, is_for_old_department: true },
      Line { account: :accumulated, amount: accumulated },
    ],
  }
}

pub fn Entry.sale(cost: Cents, accumulated: Cents, proceeds: Cents) -> Entry {
  claim result.kind is :sale
  claim every account: Account {
    result.net(account) == sale_net(account, cost, accumulated, proceeds)
      and result.old_net(account) == 0
  }

  claim result.has_no_offsets()

  gain = Total(proceeds) + accumulated - cost
  Entry {
    kind: :sale,
    debits: [
      Line { account: :receivable, amount: proceeds },
      Line { account: :accumulated, amount: accumulated },
      Line { account: :loss, amount: max(-gain, 0) },
    ],
    credits: [
      Line { account: :equipment, amount: cost },
      Line { account: :gain, amount: max(gain, 0) },
    ],
  }
}

pub inline fn Entry.depreciation(charged: Total) -> Entry {
  require charged >= 0
  claim result.kind is :depreciation
  claim every account: Account {
    result.net(account) == depreciation_net(account, charged) and result.old_net(account) == 0
  }

  Entry.transfer(:depreciation, :expense, :accumulated, charged)
}

// Something that happened to one asset, and gets an entry of its own. Depreciation isn't one, since
// it's entered for a whole department.
pub type Event =
  | purchase(cost: Cents)
  | move(cost: Cents, accumulated: Cents)
  | improvement(amount: Cents)
  | writedown(amount: Cents)
  | sale(cost: Cents, accumulated: Cents, proceeds: Cents)

pub inline fn Event.kind(self) -> Kind {
  match self {
    :purchase(_) => :purchase
    :move(_, _) => :move
    :improvement(_) => :improvement
    :writedown(_) => :writedown
    :sale(_, _, _) => :sale
  }
}

pub spec fn Event.net(self, account: Account) -> Int {
  match self {
    :purchase(amount) | :improvement(amount) => purchase_net(account, amount)
    :move(cost, accumulated) => move_net(account, cost, accumulated)
    :writedown(amount) => writedown_net(account, amount)
    :sale(cost, accumulated, proceeds) => sale_net(account, cost, accumulated, proceeds)
  }
}

// The same in the department that the asset has left.
pub spec fn Event.old_net(self, account: Account) -> Int {
  if self is :move(cost, accumulated) { -move_net(account, cost, accumulated) } else { 0 }
}

pub inline fn Event.entry(self) -> Entry {
  claim result.kind == @kind()
  claim every account: Account {
    result.net(account) == @net(account) and result.old_net(account) == @old_net(account)
  }

  match self {
    :purchase(cost) => Entry.transfer(:purchase, :equipment, :payable, cost)
    :move(cost, accumulated) => Entry.move(cost, accumulated)
    :improvement(amount) => Entry.transfer(:improvement, :equipment, :payable, amount)
    :writedown(amount) => Entry.transfer(:writedown, :impairment, :accumulated, amount)
    :sale(cost, accumulated, proceeds) => Entry.sale(cost, accumulated, proceeds)
  }
}

// What an asset's changes have to do to an account of the department `name`, in the entries of one
// kind. All but the move are for the new department alone.
pub spec fn effect_net(
  effect: Effect,
  old_department: [u8],
  department: [u8],
  kind: Kind,
  name: [u8],
  account: Account,
) -> Int {
  Effect { change, before, sold, .. } = effect
  net = match kind {
    :purchase | :depreciation => 0
    :move => if change.destination is none {
      0
    } else {
      move_net(account, before.cost, before.accumulated)
    }
    :improvement => purchase_net(account, change.improvement)
    :writedown => writedown_net(account, change.writedown)
    :sale => sale_net(account, sold.cost, sold.accumulated, change.proceeds else 0)
  }

  only_in(department, name, net)
    - if kind is :move { only_in(old_department, name, net) } else { 0 }
}
