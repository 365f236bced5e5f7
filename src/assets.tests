fn new_asset(method: Method, cost: Cents, salvage: Cents, life: Life, rate: Rate = 0) -> Asset {
  Asset { cost, salvage, accumulated: 0, start: 0, life, method, rate }
}

// Returns the charges for the first `months` months.
fn schedule(first: Asset, months: Month, rounding: Rounding = :cent) -> List<Int> {
  var asset = first, charges = List<Int>()
  for month in 0..months {
    charge = asset.charge_for(month, rounding)
    asset = asset.after(charge)
    charges.push(charge.cents)
  }

  charges
}

test "equal amounts share out the odd cents, and stop at the end of the life" {
  expect schedule(new_asset(:straight, 110_00, 10_00, 3), 4) == [33_33, 33_34, 33_33, 0]
}

test "nothing is charged before the start" {
  expect schedule(Asset { ..new_asset(:straight, 10, 0, 2), start: 2 }, 5) == [0, 0, 5, 5, 0]
}

// These are the textbook's five years of double declining balance, a month for each year.
test "a declining asset switches when equal amounts are larger" {
  expect schedule(new_asset(:declining, 1000_00, 0, 5, rate: 480_00), 6)
    == [400_00, 240_00, 144_00, 108_00, 108_00, 0]
}

test "a tie doesn't switch" {
  tied = new_asset(:declining, 100_00, 0, 4, rate: 300_00)
  expect tied.charge_for(0, :cent) == Charge { cents: 25_00 }
  expect tied.after(tied.charge_for(0, :cent)).charge_for(1, :cent)
    == Charge { cents: 25_00, switches: true }
}

test "a switched asset stays on equal amounts when its life is extended" {
  expect new_asset(:switched, 100_00, 0, 100, rate: 480_00).charge_for(0, :cent)
    == Charge { cents: 1_00 }
}

test "a declining share stops at the leftover value" {
  expect schedule(new_asset(:declining, 1000_00, 300_00, 5, rate: 480_00), 5)
    == [400_00, 240_00, 60_00, 0, 0]
}

test "the sum of the digits falls by the same step each month" {
  expect schedule(new_asset(:digits, 160_00, 10_00, 5), 6) == [50_00, 40_00, 30_00, 20_00, 10_00, 0]
}

test "a life that's cut to less than the age is charged off at once" {
  asset = Asset { ..new_asset(:straight, 100_00, 5_00, 3), accumulated: 20_00 }
  expect asset.charge_for(10, :cent).cents == 75_00
}

test "the largest cost and life don't overflow" {
  (most, rounding) = (Int.max_value(), each(Rounding.all))
  for method in Method.all {
    asset = new_asset(method, most, 1, most, rate: 40_00)
    expect lifetime_charges(asset, [most, most, 3], [rounding; 3]) == most - 1
  }
}

test "equal amounts differ by a cent at most" (cost: Cents, years: u8) {
  life = Int(years) + 1
  charges = schedule(new_asset(:straight, cost, 0, life), life)
  expect charges.all(cents => 0 <= cents - cost / life <= 1)
}

test "whole units are rounded once, from the exact amount, and half a unit goes up" {
  (cost, cents) = each((1049_60, 10_00), (1049_99, 10_00), (1050_00, 11_00), (49_00, 0))
  expect new_asset(:straight, cost, 0, 100).charge_for(0, :unit).cents == cents
  expect new_asset(:digits, cost, 0, 199).charge_for(0, :unit).cents == cents
  expect new_asset(:declining, cost, 0, 999, rate: 12_00).charge_for(0, :unit).cents == cents
}

test "later months spread what whole units have left" {
  expect schedule(new_asset(:straight, 1000_00, 0, 3), 4, :unit) == [333_00, 334_00, 333_00, 0]
}

test "the last month takes the odd cents, whichever way they'd round, and so does a later one" {
  odd = each(1, 40, 50, 99)
  expect schedule(new_asset(:straight, 900_00 + odd, 0, 3), 4, :unit)
    == [300_00, 300_00, 300_00 + odd, 0]
  for method in Method.all {
    expect new_asset(method, 10_00, 5_00 - odd, 3, rate: 40_00).charge_for(10, :unit).cents
      == 5_00 + odd
  }
}

test "whole units stop at the leftover value before the last month too" {
  expect schedule(new_asset(:digits, 10_80, 10_00, 2), 2, :unit) == [80, 0]
  expect schedule(new_asset(:declining, 1000_00, 299_60, 5, rate: 480_00), 5, :unit)
    == [400_00, 240_00, 60_40, 0, 0]
  expect schedule(new_asset(:declining, 1000_00, 600_20, 5, rate: 479_50), 2, :unit) == [399_80, 0]
}

test "the switch compares whole units, and a tie in them doesn't switch" {
  tied = new_asset(:declining, 2410_00, 0, 25, rate: 47_90)
  expect tied.charge_for(0, :cent) == Charge { cents: 96_40, switches: true }
  expect tied.charge_for(0, :unit) == Charge { cents: 96_00 }
  expect Asset { ..tied, cost: 2412_50 }.charge_for(0, :unit)
    == Charge { cents: 97_00, switches: true }
}

test "the last month's odd cents don't break a tie in whole units" {
  last = new_asset(:declining, 1000_00, 899_60, 1, rate: 120_00)
  expect last.charge_for(0, :unit) == Charge { cents: 100_40 }
  expect Asset { ..last, salvage: 899_50 }.charge_for(0, :unit)
    == Charge { cents: 100_50, switches: true }
}

test "the largest amount is rounded to whole units too" {
  most = Int.max_value()
  expect new_asset(:declining, most, 0, 2, rate: full_rate).charge_for(0, :unit).cents == most - 7
}
