// A journey as it's kept between sittings.
import json { Json }
import ./campaign/campaign
import ./journey { Journey, Order }

// The dice depend only on the seed, so giving the orders again rebuilds everything, undo included.
// It has its own copy of both files, since an edit to either would rewrite the past.
pub data Saved {
  map: Text,
  tables: Text,
  seed: Int,
  orders: List<Order> = [],
  // The orders that it had before the landmark rule. Undo doesn't shorten this.
  old_orders: List<Order> = [],
}

pub Saved is Json {
  is_saved = true
  version = 2
  fn upgrade(take old: SavedV1) -> Saved {
    Saved {
      map: old.map,
      tables: old.tables,
      seed: old.seed,
      orders: old.orders,
      old_orders: old.orders,
    }
  }
}

// This was saved before the landmark rule.
data SavedV1 { map: Text, tables: Text, seed: Int, orders: List<Order> = [] }

pub SavedV1 is Json

// `step` counts from 1.
pub data ImpossibleOrder { step: Int }

pub fn Saved.replay(self) -> Journey {
  var journey = Journey.new(campaign.parse(@map, @tables), @seed, @old_orders)
  for index, order in @orders {
    if not journey.allows(order) { fail ImpossibleOrder { step: index + 1 } }
    journey.give(order)
  }

  journey
}
