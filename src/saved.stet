// A journey as it's kept between sittings.
import json { Json }
import ./campaign/campaign
import ./journey { Journey, Order }

// The dice depend only on the seed, so giving the orders again rebuilds everything, undo included.
// It has its own copy of both files, since an edit to either would rewrite the past.
pub data Saved { map: Text, tables: Text, seed: Int, orders: List<Order> = [] }

pub Saved is Json { is_saved = true }

// `step` counts from 1.
pub data ImpossibleOrder { step: Int }

pub fn Saved.replay(self) -> Journey {
  var journey = Journey.new(campaign.parse(@map, @tables), @seed)
  for index, order in @orders {
    if not journey.allows(order) { fail ImpossibleOrder { step: index + 1 } }
    journey.give(order)
  }

  journey
}
