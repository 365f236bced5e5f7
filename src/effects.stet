// What a month's changes do to one asset, before it's charged.
import ./assets { Asset, Cents, Life }

// An asset's changes apply in this order, however the file lists them.
pub table Action | done: Str {
  buy            | "bought"
  move           | "moved"
  improve        | "improved"
  revise         | "revised"
  writedown      | "written down"
  sell           | "sold"
}

// All that the month's changes ask for one asset, after any purchase.
pub data Change {
  destination: Size? = none,  // for a move, its number among the changes' destinations
  improvement: Cents = 0,
  new_life: Life? = none,
  new_salvage: Cents? = none,
  writedown: Cents = 0,
  proceeds: Cents? = none,
  part: Cents? = none,  // the cost of what's sold, if the sale gives one
}

// Why an asset can't have one of its changes.
pub table Objection   | action: Action | message: Str {
  already_there       | :move          | "this asset is in that department already"
  cost_too_large      | :improve       | "this improvement makes the asset's cost too large"
  salvage_too_large   | :revise        | "this leftover value is more than the asset's book value"
  writedown_too_large | :writedown     | "this write-down takes the asset below its leftover value"
  part_too_large      | :sell          | "this part is more than the asset's cost"
}

// What leaves the books in a sale.
pub data Sold { cost: Cents = 0, accumulated: Cents = 0 }

pub type Effect {
  pub readonly change: Change,
  pub readonly before: Asset,
  pub readonly sold: Sold,
  pub readonly kept: Asset?,  // what's still held, and is to be charged
}
  // All that the asset had is either sold or kept.
  claim @before.cost + @change.improvement == @sold.cost + (@kept?.cost else 0)
  claim @before.accumulated + @change.writedown == @sold.accumulated + (@kept?.accumulated else 0)
  claim @sold.accumulated <= @sold.cost and (@change.proceeds is not none or @sold == Sold {})

// The first step after any move that can't be taken, with each judged on what the earlier ones
// left.
pub spec fn Change.objection(self, asset: Asset) -> Objection? {
  if asset.cost + @improvement > Int.max_value() { return :cost_too_large }
  book_value = asset.cost + @improvement - asset.accumulated
  salvage = @new_salvage else asset.salvage
  if book_value < salvage { return :salvage_too_large }
  if book_value - @writedown < salvage { return :writedown_too_large }
  if @proceeds is not none and @part is some(part) and part > asset.cost + @improvement {
    return :part_too_large
  }

  none
}

// The asset after every step but the sale.
spec fn Change.before_sale(self, asset: Asset) -> Asset {
  require @objection(asset) is none

  Asset {
    ..asset,
    cost: asset.cost + @improvement,
    salvage: @new_salvage else asset.salvage,
    accumulated: asset.accumulated + @writedown,
    life: @new_life else asset.life,
  }
}

pub spec fn Effect.is_as_asked(self) -> Bool {
  opaque
  if @change.objection(@before) is not none { return false }
  asset = @change.before_sale(@before)
  if @change.proceeds is none { return @kept == asset }
  part = @change.part else asset.cost
  if @kept is some(rest) {
    part < asset.cost and asset.leaves(part, rest)
  } else {
    part == asset.cost
  }
}

pub fn Change.apply(self, before: Asset) -> Effect {
  claim if @objection(before) is some(objection) {
    fails Objection(given) and given == objection
  } else {
    succeeds
  }

  claim if succeeds {
    result.change == self and result.before == before and result.is_as_asked()
  }

  var asset = before
  asset.cost = asset.cost.checked_add(@improvement) else fail Objection.cost_too_large
  if @new_life is some(life) { asset.life = life }
  if @new_salvage is some(salvage) {
    if salvage > asset.book_value() { fail Objection.salvage_too_large }
    asset.salvage = salvage
  }

  if @writedown > asset.remaining() { fail Objection.writedown_too_large }
  asset.accumulated += @writedown
  if @proceeds is none {
    return Effect { change: self, before, sold: Sold {}, kept: asset }
  }

  part = @part else asset.cost
  if part > asset.cost { fail Objection.part_too_large }
  kept = if part < asset.cost { some(asset.without_part(part)) } else { none }
  sold = Sold { cost: part, accumulated: asset.accumulated - (kept?.accumulated else 0) }
  Effect { change: self, before, sold, kept }
}
