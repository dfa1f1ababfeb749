// A journey from its start: the orders that were given, where they led, and the record of it.
import ./campaign/campaign { Campaign }
import ./common/hex { Hex }
import ./world { Activity, World }

// One step of a journey.
pub type Order = spend_time(Activity)

// A line of the game master's log.
pub data LogEntry { hour: Int, at: Hex, text: Text }

// An order that was given, and what undoing it goes back to. The log only grows, so its size is
// enough.
type Step { order: Order, world: World, log_size: Size }

pub type Journey {
  pub readonly world: World,
  pub readonly log: List<LogEntry> = [],
  steps: List<Step> = [],
}

pub fn Journey.new(take campaign: Campaign, seed: Int) -> Journey {
  Journey { world: World.new(campaign, seed) }
}

pub fn Journey.give(edit self, order: Order) {
  @steps.push(Step { order, world: @world, log_size: @log.size })
  match order {
    :spend_time(activity) => @world.work_at(activity)
  }

  for event in @world.take_events() {
    @log.push(LogEntry { hour: event.hour, at: event.at, text: event.observation.sentence() })
  }
}

// Takes back the latest order. Returns false if there's none.
pub fn Journey.undo(edit self) -> Bool {
  step = @steps.pop() else return false
  @world = step.world
  @log.truncate(step.log_size)
  true
}

// Giving any order and undoing it leaves every part of the journey as it was. That includes the
// earlier steps, so the same goes for any number of orders.
pub fn undo_is_exact(journey: Journey, order: Order) -> ProofOnly<Bool> {
  claim result

  var changed = copy journey
  changed.give(order)
  was_undone = changed.undo()
  proof_only(was_undone and identical(changed, journey))
}
