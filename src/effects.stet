// What a month's changes do to one asset, before it's charged.
import ./assets { Asset, Cents, Life }

// An asset's changes apply in this order, however the file lists them.
pub table Action | done: Str {
  buy            | "bought"
  improve        | "improved"
  revise         | "revised"
  writedown      | "written down"
  sell           | "sold"
}

// All that the month's changes ask for one asset, after any purchase.
pub data Change {
  improvement: Cents = 0,
  new_life: Life? = none,
  new_salvage: Cents? = none,
  writedown: Cents = 0,
  proceeds: Cents? = none,
}

// Why an asset can't have one of its changes.
pub table Objection   | action: Action | message: Str {
  cost_too_large      | :improve       | "this improvement makes the asset's cost too large"
  salvage_too_large   | :revise        | "this leftover value is more than the asset's book value"
  writedown_too_large | :writedown     | "this write-down takes the asset below its leftover value"
}

// What leaves the books in a sale.
pub data Sold { cost: Cents = 0, accumulated: Cents = 0 }

pub type Effect {
  pub readonly change: Change,
  pub readonly before: Asset,
  pub readonly sold: Sold,
  pub readonly kept: Asset?,  // what's still held, and is to be charged
}
  // All that the asset had is either sold or kept.
  claim @before.cost + @change.improvement == @sold.cost + (@kept?.cost else 0)
  claim @before.accumulated + @change.writedown == @sold.accumulated + (@kept?.accumulated else 0)
  claim @change.proceeds is not none or @sold == Sold {}

// The first step that can't be taken, with each judged on what the earlier ones left.
pub spec fn Change.objection(self, asset: Asset) -> Objection? {
  if asset.cost + @improvement > Int.max_value() { return :cost_too_large }
  book_value = asset.cost + @improvement - asset.accumulated
  salvage = @new_salvage else asset.salvage
  if book_value < salvage { return :salvage_too_large }
  if book_value - @writedown < salvage { return :writedown_too_large }
  none
}

pub spec fn Effect.is_as_asked(self) -> Bool {
  opaque
  cost = @before.cost + @change.improvement
  kept = @kept else return @change.proceeds is not none
  @change.proceeds is none
    and kept.cost == cost
    and kept.salvage == (@change.new_salvage else @before.salvage)
    and kept.life == (@change.new_life else @before.life)
    and (kept.start, kept.method, kept.rate) == (@before.start, @before.method, @before.rate)
}

pub fn Change.apply(self, before: Asset) -> Effect {
  claim if @objection(before) is some(objection) {
    fails Objection(given) and given == objection
  } else {
    succeeds
  }

  claim if succeeds {
    result.change == self and result.before == before and result.is_as_asked()
  }

  var asset = before
  asset.cost = asset.cost.checked_add(@improvement) else fail Objection.cost_too_large
  if @new_life is some(life) { asset.life = life }
  if @new_salvage is some(salvage) {
    if salvage > asset.book_value() { fail Objection.salvage_too_large }
    asset.salvage = salvage
  }

  if @writedown > asset.remaining() { fail Objection.writedown_too_large }
  asset.accumulated += @writedown
  if @proceeds is none {
    return Effect { change: self, before, sold: Sold {}, kept: asset }
  }

  sold = Sold { cost: asset.cost, accumulated: asset.accumulated }
  Effect { change: self, before, sold, kept: none }
}
