// The depreciation rules for one asset, in exact integers. This is the plain version, which says
// what every charge has to be.

pub type Cents = Int where it >= 0

// A calendar month, counted from January of the year 0.
pub type Month = Int where 0 <= it < 10_000 * 12

// A useful life in months, counted from the asset's start.
pub type Life = Int where it >= 1

// A rate is a share for a year, in hundredths of a percent. This one takes everything in a month.
pub const full_rate = 12 * 100 * 100

pub type Rate = Int where 0 <= it <= full_rate

pub type Method =
  | straight   // equal amounts
  | declining  // a fixed share of the book value, until equal amounts are larger
  | switched   // a declining asset that has gone over to equal amounts
  | digits     // the sum of the months' digits

pub data Asset {
  cost: Cents,
  salvage: Cents,      // the leftover value
  accumulated: Cents,  // all its charges and write-downs so far
  start: Month,
  life: Life,
  method: Method,
  rate: Rate,
} where salvage <= cost, accumulated <= cost - salvage

// What a run's charges are rounded to. `step` is in cents.
pub table Rounding | step: Step {
  cent             | 1
  unit             | 100
}

pub type Step = Int where 1 <= it <= 100

// One month's charge, and whether the asset goes over to equal amounts with it.
pub data Charge { cents: Cents, switches: Bool = false }

pub fn Asset.book_value(self) -> Cents { @cost - @accumulated }

// What is still to be charged.
pub fn Asset.remaining(self) -> Cents { @book_value() - @salvage }

// Counts `month` too. Once the life is over, whatever remains is due at once.
fn Asset.months_left(self, month: Month) -> Life {
  require @start <= month

  max(@life - (month - @start), 1)
}

// Whether `cents` is the fraction rounded to the nearest whole number, with a half going up.
pub spec fn is_rounded(cents: Int, numerator: Int, denominator: Int) -> Bool {
  0 - denominator < 2 * (cents * denominator - numerator) <= denominator
}

fn share_of(amount: Cents, part: Int, whole: i128) -> Cents {
  require 0 <= part <= whole, 1 <= whole <= 100 << 63
  claim is_rounded(result, amount * part, whole)
  claim result <= amount
  claim if part == whole { result == amount }

  Int((i128(amount) * part + whole / 2) / whole)
}

// Whether `cents` is the fraction rounded to the nearest step, but stopped at the leftover value.
pub spec fn Asset.is_amount(
  self,
  cents: Int,
  numerator: Int,
  denominator: Int,
  rounding: Rounding,
) -> Bool {
  step = if rounding is :unit { 100 } else { 1 }
  any steps: Int {
    is_rounded(steps, numerator, denominator * step)
      and cents == min(steps * step, @cost - @salvage - @accumulated)
  }
}

// A share of the book value may be more than remains, and so may any share that's rounded up to a
// whole unit.
inline fn Asset.amount(self, base: Cents, part: Int, whole: i128, rounding: Rounding) -> Cents {
  require 0 <= part <= whole, 1 <= whole <= 1 << 63
  claim @is_amount(result, base * part, whole, rounding)

  match rounding {
    :cent => min(share_of(base, part, whole), @remaining())
    :unit => Int(min(100 * i128(share_of(base, part, 100 * whole)), @remaining()))
  }
}

pub inline fn Asset.equal_amount(self, month: Month, rounding: Rounding) -> Cents {
  require @start <= month
  claim @is_amount(
    result,
    @cost - @salvage - @accumulated,
    max(@start + @life - month, 1),
    rounding,
  )

  @amount(@remaining(), 1, @months_left(month), rounding)
}

pub inline fn Asset.declining_amount(self, rounding: Rounding) -> Cents {
  claim @is_amount(result, (@cost - @accumulated) * @rate, 12 * 10_000, rounding)

  @amount(@book_value(), @rate, full_rate, rounding)
}

// With n months left, this month takes n parts out of 1 + 2 + … + n, which is 2 out of n + 1.
pub inline fn Asset.digits_amount(self, month: Month, rounding: Rounding) -> Cents {
  require @start <= month
  claim @is_amount(
    result,
    2 * (@cost - @salvage - @accumulated),
    max(@start + @life - month, 1) + 1,
    rounding,
  )

  @amount(@remaining(), 2, i128(@months_left(month)) + 1, rounding)
}

pub fn Asset.charge_for(self, month: Month, rounding: Rounding) -> Charge {
  claim never panics
  claim terminates

  // An asset never drops below its leftover value, and reaches it in the last month of its life.
  claim @cost - @accumulated - result.cents >= @salvage
  claim if month >= @start + @life - 1 { @accumulated + result.cents == @cost - @salvage }

  // In whole units, only the charge that takes an asset to its leftover value may have cents.
  claim if rounding is :unit and result.cents % 100 != 0 {
    @accumulated + result.cents == @cost - @salvage
  }

  // Only a declining asset switches, and it does so as soon as equal amounts are larger.
  claim result.switches
    == (month >= @start
      and @method is :declining
      and @equal_amount(month, rounding) > @declining_amount(rounding))

  // In cents, even the last month's charge is its method's amount.
  claim if month < @start + @life - 1 or rounding is :cent {
    result.cents
      == if month < @start {
        0
      } else {
        match @method {
          :straight | :switched => @equal_amount(month, rounding)
          :declining => max(@declining_amount(rounding), @equal_amount(month, rounding))
          :digits => @digits_amount(month, rounding)
        }
      }
  }

  if month < @start { return Charge { cents: 0 } }
  charge = match @method {
    :straight | :switched => Charge { cents: @equal_amount(month, rounding) }
    :digits => Charge { cents: @digits_amount(month, rounding) }
    :declining => {
      (share, equal) = (@declining_amount(rounding), @equal_amount(month, rounding))
      if equal > share { Charge { cents: equal, switches: true } } else { Charge { cents: share } }
    }
  }

  // The last month takes any cents that rounding down to a whole unit would leave for ever.
  takes_rest = rounding is :unit and @months_left(month) == 1
  if takes_rest { Charge { ..charge, cents: @remaining() } } else { charge }
}

pub fn Asset.after(self, charge: Charge) -> Asset {
  require charge.cents <= @remaining()
  claim result.accumulated == @accumulated + charge.cents
  claim result.method == if charge.switches { Method.switched } else { @method }
  claim Asset { ..result, accumulated: @accumulated, method: @method } == self

  method: Method = if charge.switches { :switched } else { @method }
  Asset { ..self, accumulated: @accumulated + charge.cents, method }
}

// Whether `rest` is what's left once a part with this cost has taken its shares. Half a cent goes
// up in the part's accumulated, and down in its leftover value, so up in that of the rest.
pub spec fn Asset.leaves(self, part: Int, rest: Asset) -> Bool {
  rest.cost == @cost - part
    and is_rounded(@accumulated - rest.accumulated, @accumulated * part, @cost)
    and is_rounded(rest.salvage, @salvage * (@cost - part), @cost)
    and (rest.start, rest.life, rest.method, rest.rate) == (@start, @life, @method, @rate)
}

// The two halves go opposite ways, or the rest could be left a cent below its leftover value.
pub fn Asset.without_part(self, part: Cents) -> Asset {
  require part < @cost
  claim never panics
  claim @leaves(part, result)

  // The part's book value isn't negative, and a fully charged asset stays so.
  claim 0 <= @accumulated - result.accumulated <= part
  claim if @remaining() == 0 { result.remaining() == 0 }

  cost = @cost - part
  accumulated = @accumulated - share_of(@accumulated, part, @cost)
  Asset { ..self, cost, salvage: share_of(@salvage, cost, @cost), accumulated }
}

// Follows a new asset from its start, with its life revised to `lives[n]` in its nth month, and its
// charge rounded by `roundings[n]`. This is here for its claims: no revision, and no mix of
// roundings, can make the charges miss or pass cost minus leftover value.
pub fn lifetime_charges(bought: Asset, lives: [Life], roundings: [Rounding]) -> Cents {
  require bought.accumulated == 0, bought.start + lives.size <= 10_000 * 12
  require roundings.size == lives.size
  claim never panics
  claim result <= bought.cost - bought.salvage
  claim if lives.last() is some(life) and lives.size >= life {
    result == bought.cost - bought.salvage
  }

  var asset = bought, total: Cents = 0
  for age, life in lives {
    invariant asset.start == bought.start and asset.accumulated == total

    // If last month was the last of the life as it then stood, nothing is left to charge.
    invariant if age > 0 and age >= lives[age - 1] { total == bought.cost - bought.salvage }

    asset.life = life
    charge = asset.charge_for(bought.start + age, roundings[age])
    asset = asset.after(charge)
    total += charge.cents
  }

  total
}
