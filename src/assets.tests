fn new_asset(method: Method, cost: Cents, salvage: Cents, life: Life, rate: Rate = 0) -> Asset {
  Asset { cost, salvage, accumulated: 0, start: 0, life, method, rate }
}

// Returns the charges for the first `months` months.
fn schedule(first: Asset, months: Month) -> List<Int> {
  var asset = first, charges = List<Int>()
  for month in 0..months {
    charge = asset.charge_for(month)
    asset = asset.after(charge)
    charges.push(charge.cents)
  }

  charges
}

test "equal amounts share out the odd cents, and stop at the end of the life" {
  expect schedule(new_asset(:straight, 110_00, 10_00, 3), 4) == [33_33, 33_34, 33_33, 0]
}

test "nothing is charged before the start" {
  expect schedule(Asset { ..new_asset(:straight, 10, 0, 2), start: 2 }, 5) == [0, 0, 5, 5, 0]
}

// These are the textbook's five years of double declining balance, a month for each year.
test "a declining asset switches when equal amounts are larger" {
  expect schedule(new_asset(:declining, 1000_00, 0, 5, rate: 480_00), 6)
    == [400_00, 240_00, 144_00, 108_00, 108_00, 0]
}

test "a tie doesn't switch" {
  tied = new_asset(:declining, 100_00, 0, 4, rate: 300_00)
  expect tied.charge_for(0) == Charge { cents: 25_00 }
  expect tied.after(tied.charge_for(0)).charge_for(1) == Charge { cents: 25_00, switches: true }
}

test "a switched asset stays on equal amounts when its life is extended" {
  expect new_asset(:switched, 100_00, 0, 100, rate: 480_00).charge_for(0) == Charge { cents: 1_00 }
}

test "a declining share stops at the leftover value" {
  expect schedule(new_asset(:declining, 1000_00, 300_00, 5, rate: 480_00), 5)
    == [400_00, 240_00, 60_00, 0, 0]
}

test "the sum of the digits falls by the same step each month" {
  expect schedule(new_asset(:digits, 160_00, 10_00, 5), 6) == [50_00, 40_00, 30_00, 20_00, 10_00, 0]
}

test "a life that's cut to less than the age is charged off at once" {
  asset = Asset { ..new_asset(:straight, 100_00, 5_00, 3), accumulated: 20_00 }
  expect asset.charge_for(10).cents == 75_00
}

test "the largest cost and life don't overflow" {
  most = Int.max_value()
  for method in Method.all {
    expect lifetime_charges(new_asset(method, most, 1, most, rate: 40_00), [most, most, 3])
      == most - 1
  }
}

test "equal amounts differ by a cent at most" (cost: Cents, years: u8) {
  life = Int(years) + 1
  charges = schedule(new_asset(:straight, cost, 0, life), life)
  expect charges.all(cents => 0 <= cents - cost / life <= 1)
}
