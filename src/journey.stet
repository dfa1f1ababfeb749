// A journey from its start: the orders that were given, where they led, and the record of it.
import ./campaign/campaign { Campaign }
import ./common/hex { Hex }
import ./world { Activity, World }

// One step of a journey.
pub type Order = spend_time(Activity)

// A line of the game master's log.
pub data LogEntry { hour: Int, at: Hex, text: Text }

pub type Journey { pub readonly world: World, pub readonly log: List<LogEntry> = [] }

pub fn Journey.new(take campaign: Campaign) -> Journey { Journey { world: World.new(campaign) } }

pub fn Journey.give(edit self, order: Order) {
  match order {
    :spend_time(activity) => @world.work_at(activity)
  }

  for event in @world.take_events() {
    @log.push(LogEntry { hour: event.hour, at: event.at, text: event.observation.sentence() })
  }
}
