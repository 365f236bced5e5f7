// What a month's changes do to one asset, before it's charged.
import ./assets { Asset, Cents, Life }

// An asset's changes apply in this order, however the file lists them.
pub table Action | done: Str {
  buy            | "bought"
  revise         | "revised"
  sell           | "sold"
}

// All that the month's changes ask for one asset, after any purchase.
pub data Change { new_life: Life? = none, proceeds: Cents? = none }

// What leaves the books in a sale.
pub data Sold { cost: Cents = 0, accumulated: Cents = 0 }

pub type Effect {
  pub readonly change: Change,
  pub readonly before: Asset,
  pub readonly sold: Sold,
  pub readonly kept: Asset?,  // what's still held, and is to be charged
}
  // All that the asset had is either sold or kept.
  claim @before.cost == @sold.cost + (@kept?.cost else 0)
  claim @before.accumulated == @sold.accumulated + (@kept?.accumulated else 0)
  claim @change.proceeds is not none or @sold == Sold {}

pub spec fn Effect.is_as_asked(self) -> Bool {
  opaque
  @kept
    == if @change.proceeds is none {
      some(Asset { ..@before, life: @change.new_life else @before.life })
    } else {
      none
    }
}

pub fn Change.apply(self, before: Asset) -> Effect {
  claim result.change == self and result.before == before and result.is_as_asked()

  var asset = before
  if @new_life is some(life) { asset.life = life }
  if @proceeds is none {
    return Effect { change: self, before, sold: Sold {}, kept: asset }
  }

  sold = Sold { cost: asset.cost, accumulated: asset.accumulated }
  Effect { change: self, before, sold, kept: none }
}
