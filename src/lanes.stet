// Computes a month's charges with SIMD, one asset in each lane.
//
// Vectors can't divide integers, so the lanes divide F64s, and then confirm each quotient by
// multiplying it back in integers. So the proof needs nothing of the floats. A group gets the plain
// version if any quotient isn't confirmed, or if an asset is too large for those products.
import ./assets { Asset, Cents, Charge, Life, Method, Month, Rate, Rounding }

pub const width = 8

pub type Lane = Int where 0 <= it < width

// Eight assets, stored a field at a time so that each field loads straight into vectors. An unused
// lane may hold any asset.
pub type Group {
  cost: [Cents; width] = [0; width],
  salvage: [Cents; width] = [0; width],
  accumulated: [Cents; width] = [0; width],
  pub start: [Month; width] = [0; width],
  pub life: [Life; width] = [1; width],
  pub method: [Method; width] = [:straight; width],
  pub rate: [Rate; width] = [0; width],
}
  claim every k in 0..width { @salvage[k] + @accumulated[k] <= @cost[k] }

// A list of assets, laid out for SIMD.
pub type Batch { groups: List<Group> = [], pub readonly size: Size = 0 }
  claim @groups.size == (@size + width - 1) / width

pub fn Batch.new() -> Batch { Batch {} }

// Any new places hold assets that mean nothing until they're set.
pub fn Batch.resize(edit self, size: Size) {
  claim @size == size

  group_count = (size + width - 1) / width
  @groups.truncate(group_count)
  @groups.grow_to(group_count, Group {})
  @size = size
}

pub inline fn Batch.group(self, number: Size) -> edit Group { @groups[number] }

pub inline fn Batch.set(edit self, index: Size, asset: Asset) {
  require index < @size
  claim @size == old @size and @get(index) == asset
  claim every other in 0..@size { other == index or @get(other) == (old self).get(other) }

  @groups[index / width].set(index % width, asset)
}

pub inline fn Group.set_amounts(
  edit self,
  k: Lane,
  cost: Cents,
  salvage: Cents,
  accumulated: Cents,
) {
  require salvage + accumulated <= cost

  @cost[k] = cost
  @salvage[k] = salvage
  @accumulated[k] = accumulated
}

inline fn Group.set(edit self, k: Lane, asset: Asset) {
  @set_amounts(k, asset.cost, asset.salvage, asset.accumulated)
  @start[k] = asset.start
  @life[k] = asset.life
  @method[k] = asset.method
  @rate[k] = asset.rate
}

pub inline fn Batch.get(self, index: Size) -> Asset {
  require index < @size

  @groups[index / width].get(index % width)
}

pub inline fn Group.get(self, k: Lane) -> Asset {
  Asset {
    cost: @cost[k],
    salvage: @salvage[k],
    accumulated: @accumulated[k],
    start: @start[k],
    life: @life[k],
    method: @method[k],
    rate: @rate[k],
  }
}

// An amount times a number of months, or times a rate, then fits in an Int.
const amount_limit = 1 << 44
const life_limit = 1 << 18

// Adding this to a smaller whole number leaves that number in the float's low bits. AVX2 has no
// other way to convert 64-bit integers.
const two_to_52 = 4_503_599_627_370_496.0
const two_to_52_bits: u64 = 0x4330_0000_0000_0000

inline fn to_float(whole: Int) -> F64 {
  F64.from_bits(u64.wrap(whole) | two_to_52_bits) - two_to_52
}

type Guess = Int where 0 <= it < amount_limit

// Rounds the fraction to the nearest whole number, with a half going up. That's exact while the
// numerator is below 2^50, and nearly always above it.
inline fn guess_rounded(numerator: F64, denominator: F64) -> Guess {
  quotient = ((numerator + 0.5 * denominator) / denominator).floor()
  Int((quotient + two_to_52).bits() & (amount_limit - 1))
}

// The guess counts steps of `step` cents. It wraps for an asset that's too large, whose answer
// isn't used.
inline fn confirms(guess: Guess, numerator: Int, denominator: Int, step: assets.Step) -> Bool {
  claim if 0 <= numerator < 1 << 62 and 1 <= denominator <= life_limit {
    result
      == (guess * step < amount_limit and assets.is_rounded(guess, numerator, denominator * step))
  }

  (cents, whole) = (guess * step, denominator *% step)
  rest = numerator +% (whole >> 1) -% cents *% denominator
  (cents < amount_limit) & (rest >= 0) & (rest < whole)
}

// The charge means nothing unless it's sure.
inline fn Group.charge_lane(self, k: Lane, month: Month, rounding: Rounding) -> (Charge, Bool) {
  claim if result.1 { result.0 == @get(k).charge_for(month, rounding) }

  step = rounding.step
  age = month - @start[k]
  book = @cost[k] - @accumulated[k]
  remaining = if age < 0 { 0 } else { book -% @salvage[k] }
  months_left = max(@life[k] - max(age, 0), 1)

  // Equal amounts and the sum of the digits share one division.
  is_digits = Int(@method[k]) == Int(Method.digits)
  numerator = if is_digits { remaining *% 2 } else { remaining }
  denominator = if is_digits { months_left +% 1 } else { months_left }
  spread_steps = guess_rounded(to_float(numerator), to_float(denominator) * F64(step))
  share_steps = guess_rounded(to_float(book) * to_float(@rate[k]), F64(assets.full_rate * step))

  // Rounded to cents, a spread never passes what remains, and in the last month it's all of that.
  is_in_units = rounding is :unit
  most = max(remaining, 0)
  spread = if is_in_units { min(spread_steps * step, most) } else { spread_steps }
  share = min(share_steps * step, most)

  is_declining = Int(@method[k]) == Int(Method.declining)
  amount = if is_declining & (share >= spread) { share } else { spread }
  cents = if is_in_units & (months_left == 1) { most } else { amount }
  is_sure = (@cost[k] < amount_limit)
    & (@life[k] < life_limit)
    & confirms(spread_steps, numerator, denominator, step)
    & confirms(share_steps, book *% @rate[k], assets.full_rate, step)

  // A fraction rounds to only one number, so each confirmed guess is the plain version's amount.
  spec asset = @get(k)
  prove if is_sure {
    assets.is_rounded(spread_steps, numerator, denominator * step)
  }

  prove if is_sure and age >= 0 { share == asset.declining_amount(rounding) }
  prove if is_sure and age >= 0 and is_digits { spread == asset.digits_amount(month, rounding) }
  prove if is_sure and age >= 0 and not is_digits { spread == asset.equal_amount(month, rounding) }
  (Charge { cents, switches: is_declining & (share < spread) }, is_sure)
}

// Returns false, and leaves `out` alone, unless every lane is sure.
inline fn Group.charge(self, month: Month, rounding: Rounding, edit out: [Charge]) -> Bool {
  require out.size == width
  claim if result {
    every k in 0..width { out[k] == @get(k).charge_for(month, rounding) }
  }

  var cents = [Cents(0); width], switches = [false; width], doubts = 0
  for k in 0..width {
    (charge, is_sure) = @charge_lane(k, month, rounding)
    cents[k] = charge.cents
    switches[k] = charge.switches
    doubts |= Int(not is_sure)
  }

  if doubts != 0 { return false }
  for k in 0..width { out[k] = Charge { cents: cents[k], switches: switches[k] } }
  true
}

pub fn plain_charges(batch: Batch, month: Month, rounding: Rounding) -> List<Charge> {
  claim result.size == batch.size
  claim every index in 0..batch.size {
    result[index] == batch.get(index).charge_for(month, rounding)
  }

  List.filled_by(batch.size, index => batch.get(index).charge_for(month, rounding))
}

pub simd fn charges(batch: Batch, month: Month, rounding: Rounding) -> List<Charge> {
  claim same as plain_charges
  claim result.size == batch.size
  claim every index in 0..batch.size {
    result[index] == batch.get(index).charge_for(month, rounding)
  }

  var all = List.filled(batch.groups.size * width, Charge { cents: 0 })
  for index, group in batch.groups {
    edit out = all[index * width..(index + 1) * width]

    // Each rounding gets its own copy of the lanes' code, so cents pay nothing for whole units.
    is_sure = match rounding {
      :cent => group.charge(month, :cent, edit out)
      :unit => group.charge(month, :unit, edit out)
    }

    if is_sure { continue }
    for k in 0..width { out[k] = group.get(k).charge_for(month, rounding) }
  }

  all.truncate(batch.size)
  all
}
