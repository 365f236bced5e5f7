// Computes a month's charges with SIMD, one asset in each lane.
//
// Vectors can't divide integers, so the lanes hold whole numbers as F64s. Those are exact below
// 2^53, and floor(a / b) is then exact too, as long as a + b is also below 2^53: a quotient that
// isn't whole is at least 1 / b short of the next whole number, which is more than the division
// can round by. Assets whose numbers are too large for that get the plain version.
import ./assets { Asset, Cents, Charge, Life, Method, Month, Rate }

pub const width = 8

pub type Lane = Int where 0 <= it < width

// Eight assets, stored a field at a time so that each field loads straight into vectors. An unused
// lane may hold any asset.
pub type Group {
  cost: [Cents; width] = [0; width],
  salvage: [Cents; width] = [0; width],
  accumulated: [Cents; width] = [0; width],
  pub start: [Month; width] = [0; width],
  pub life: [Life; width] = [1; width],
  pub method: [Method; width] = [:straight; width],
  pub rate: [Rate; width] = [0; width],
}
  claim every k in 0..width { @salvage[k] + @accumulated[k] <= @cost[k] }

// A list of assets, laid out for SIMD.
pub type Batch { groups: List<Group> = [], pub readonly size: Size = 0 }
  claim @groups.size == (@size + width - 1) / width

pub fn Batch.new() -> Batch { Batch {} }

// Any new places hold assets that mean nothing until they're set.
pub fn Batch.resize(edit self, size: Size) {
  claim @size == size

  group_count = (size + width - 1) / width
  @groups.truncate(group_count)
  @groups.grow_to(group_count, Group {})
  @size = size
}

pub inline fn Batch.group(self, number: Size) -> edit Group { @groups[number] }

pub inline fn Batch.set(edit self, index: Size, asset: Asset) {
  require index < @size
  claim @size == old @size and @get(index) == asset
  claim every other in 0..@size { other == index or @get(other) == (old self).get(other) }

  @groups[index / width].set(index % width, asset)
}

pub inline fn Group.set_amounts(
  edit self,
  k: Lane,
  cost: Cents,
  salvage: Cents,
  accumulated: Cents,
) {
  require salvage + accumulated <= cost

  @cost[k] = cost
  @salvage[k] = salvage
  @accumulated[k] = accumulated
}

inline fn Group.set(edit self, k: Lane, asset: Asset) {
  @set_amounts(k, asset.cost, asset.salvage, asset.accumulated)
  @start[k] = asset.start
  @life[k] = asset.life
  @method[k] = asset.method
  @rate[k] = asset.rate
}

pub inline fn Batch.get(self, index: Size) -> Asset {
  require index < @size

  @groups[index / width].get(index % width)
}

inline fn Group.get(self, k: Lane) -> Asset {
  Asset {
    cost: @cost[k],
    salvage: @salvage[k],
    accumulated: @accumulated[k],
    start: @start[k],
    life: @life[k],
    method: @method[k],
    rate: @rate[k],
  }
}

// Keeps every numerator plus its denominator below 2^53, even counted in halves.
const lane_limit = 1 << 50

// Adding this to a smaller whole number leaves that number in the float's low bits. AVX2 has no
// other way to convert 64-bit integers.
const two_to_52 = 4_503_599_627_370_496.0
const two_to_52_bits: u64 = 0x4330_0000_0000_0000

inline fn to_float(whole: Int) -> F64 {
  F64.from_bits(u64.wrap(whole) | two_to_52_bits) - two_to_52
}

inline fn to_cents(float: F64) -> Cents { Int((float + two_to_52).bits() & ((1 << 52) - 1)) }

// Rounds the fraction to the nearest whole number, with a half going up.
inline fn rounded(numerator: F64, denominator: F64) -> F64 {
  ((numerator + 0.5 * denominator) / denominator).floor()
}

// Returns false, and leaves `out` alone, if an asset is too large for a lane.
inline fn Group.charge(self, month: Month, edit out: [Charge]) -> Bool {
  require out.size == width

  var cents = [Cents(0); width], switches = [false; width], too_large = 0
  for k in 0..width {
    age = month - @start[k]
    book = to_float(@cost[k] - @accumulated[k])
    remaining = if age < 0 { 0.0 } else { book - to_float(@salvage[k]) }
    months_left = to_float(max(@life[k] - max(age, 0), 1))

    // Equal amounts and the sum of the digits share one division.
    is_digits = Int(@method[k]) == Int(Method.digits)
    numerator = if is_digits { 2.0 * remaining } else { remaining }
    spread = rounded(numerator, if is_digits { months_left + 1.0 } else { months_left })

    rated = book * to_float(@rate[k])
    whole_share = rounded(rated, F64(assets.full_rate))
    share = if whole_share < remaining { whole_share } else { remaining }

    is_declining = Int(@method[k]) == Int(Method.declining)
    cents[k] = to_cents(if is_declining & (share >= spread) { share } else { spread })
    switches[k] = is_declining & (share < spread)
    too_large |= Int(((@cost[k] | @life[k]) >= lane_limit) | (rated >= F64(lane_limit)))
  }

  if too_large != 0 { return false }
  for k in 0..width { out[k] = Charge { cents: cents[k], switches: switches[k] } }
  true
}

pub fn plain_charges(batch: Batch, month: Month) -> List<Charge> {
  claim result.size == batch.size
  claim every index in 0..batch.size { result[index] == batch.get(index).charge_for(month) }

  List.filled_by(batch.size, index => batch.get(index).charge_for(month))
}

pub simd fn charges(batch: Batch, month: Month) -> List<Charge> {
  tested claim same as plain_charges

  var all = List.filled(batch.groups.size * width, Charge { cents: 0 })
  for index, group in batch.groups {
    edit out = all[index * width..(index + 1) * width]
    if group.charge(month, edit out) { continue }
    for k in 0..width { out[k] = group.get(k).charge_for(month) }
  }

  all.truncate(batch.size)
  all
}
