import random

fn batch_of(list: [Asset]) -> Batch {
  var batch = Batch()
  batch.resize(list.size)
  for index, asset in list { batch.set(index, asset) }
  batch
}

// Every size of number up to `bits` bits is about as likely as any other.
fn any_number(edit rng: random.Rng, bits: Int) -> Int { rng.below(1 << (1 + rng.below(bits))) }

fn any_asset(edit rng: random.Rng, bits: Int) -> Asset {
  cost = any_number(edit rng, bits)
  salvage = min(any_number(edit rng, bits), cost) / (1 + rng.below(10))
  Asset {
    cost,
    salvage,
    accumulated: rng.below(cost - salvage + 1),
    start: rng.below(120),
    life: 1 + any_number(edit rng, if rng.below(8) == 0 { bits } else { 8 }),
    method: Method.all[rng.below(Method.all.size)],
    rate: min(any_number(edit rng, 17), assets.full_rate),
  }
}

test "SIMD charges match the plain ones, for any mix of assets" (seed: u64, count: u8) {
  var rng = random.new(seed)
  bits = [6, 30, 50, 62][rng.below(4)]
  var list = List<Asset>()
  for _ in 0..count { list.push(any_asset(edit rng, bits)) }
  for rounding in Rounding.all {
    expect charges(batch_of(list), 100, rounding)
      == list.map(asset => asset.charge_for(100, rounding))
  }
}

fn unused_asset(method: Method, cost: Cents, life: Life, rate: Rate = 0) -> Asset {
  Asset { cost, salvage: 0, accumulated: 0, start: 0, life, method, rate }
}

// Each asset is alone in its group, so that no other can send it to the plain version.
fn expect_match(asset: Asset) {
  for rounding in Rounding.all {
    expect charges(batch_of([asset]), 0, rounding) == [asset.charge_for(0, rounding)]
  }
}

// A float would first go wrong on a large amount that's a hair to one side of half a cent.
test "SIMD charges match beside half a cent, on both sides of the lanes' limit" (
  life: u32,
  rate: Rate,
) {
  for size in [amount_limit - 1, amount_limit << 1, (1 << 50) - 1, 1 << 51, 1 << 53, 1 << 54] {
    for method in [Method.straight, Method.digits] {
      for months in [Int(life) + 1, Int(life) % life_limit + 1] {
        whole = if method is :digits { months + 1 } else { months }
        half = if method is :digits { whole / 4 } else { whole / 2 }
        half_way = (size / whole - 1) * whole + half
        for cost in half_way - 1..=half_way + 1 { expect_match(unused_asset(method, cost, months)) }
      }
    }

    most = size / max(rate, 1)
    for cost in most - 4..=most {
      expect_match(unused_asset(:declining, cost, 1 << 40, rate))
      expect_match(unused_asset(:declining, cost, life_limit - 1, rate))
    }
  }
}

test "SIMD charges match beside half a unit" (life: u32) {
  months = Int(life) % life_limit + 1
  for size in [1 << 30, amount_limit - 1, amount_limit << 1] {
    for (method, unit) in [(Method.straight, 100 * months), (Method.digits, 50 * (months + 1))] {
      half_way = size / unit * unit - unit / 2
      for cost in half_way - 1..=half_way + 1 { expect_match(unused_asset(method, cost, months)) }
    }
  }
}

test "SIMD charges match on every small asset" {
  (rounding, most) = each((Rounding.cent, 12), (Rounding.unit, 260))
  var list = List<Asset>()
  for method in Method.all {
    for cost in 0..=most {
      for life in 1..6 {
        for rate in [0, 300_00, 600_00, assets.full_rate] {
          list.push(unused_asset(method, cost, life, rate))
          list.push(Asset { ..unused_asset(method, cost, life, rate), salvage: cost / 2, start: 1 })
        }
      }
    }
  }

  batch = batch_of(list)
  for month in 0..7 {
    expect charges(batch, month, rounding) == list.map(asset => asset.charge_for(month, rounding))
  }
}

// The proof would still hold if every guess were wrong, but nothing would then be charged by SIMD.
test "the lanes take any ordinary asset themselves" (seed: u64) {
  var rng = random.new(seed), out = [Charge { cents: 0 }; width], list = List<Asset>()
  for _ in 0..width {
    list.push(Asset { ..any_asset(edit rng, 33), life: 1 + any_number(edit rng, 12) })
  }

  for rounding in Rounding.all {
    expect batch_of(list).groups[0].charge(100, rounding, edit out)
  }
}

// Its share is a 120,000th of a cent short of a half, and the product has more bits than a float.
test "a guess that's a cent out isn't used" {
  var out = [Charge { cents: 0 }; width]
  asset = unused_asset(:declining, 17_000_000_340_001, 120, 1199_99)
  expect guess_rounded(F64(asset.cost) * F64(asset.rate), F64(assets.full_rate))
    == asset.charge_for(0, :cent).cents + 1
  expect not batch_of([asset]).groups[0].charge(0, :cent, edit out)
  expect_match(asset)
}

test "the lanes take a billion at 40% themselves, and decline what's too large" {
  var out = [Charge { cents: 0 }; width]
  billion = unused_asset(:declining, 1_000_000_000_00, 120, 40_00)
  expect batch_of([billion]).groups[0].charge(0, :cent, edit out)
  expect out[0] == Charge { cents: 33_333_333_33 }
  expect batch_of([billion]).groups[0].charge(0, :unit, edit out)
  expect out[0] == Charge { cents: 33_333_333_00 }
  too_large = batch_of([Asset { ..billion, cost: Int.max_value() }])
  expect not too_large.groups[0].charge(0, each(Rounding.all), edit out)
}
