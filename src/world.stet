// The truth about a journey at one moment, and the rules that move it on.
import ./campaign/campaign { Campaign }
import ./common/board { Ground }
import ./common/calendar
import ./common/hex { Direction, Hex }
import ./players/observation { Observation }

// What the party can spend time on.
pub type Activity = march(Direction) | wait | camp

// Something that happened, with the time and the cell that the party was really in.
pub data Event { hour: Int, at: Hex, observation: Observation }

pub type World {
  pub readonly campaign: Frozen<Campaign>,
  pub readonly hour: Int,
  // The cell that the party is in. On a march, it stays there until the last hour is up.
  pub readonly at: Hex,
  events: List<Event> = [],
}

// How long it takes to find that there's no way on.
const hours_to_turn_back = 1

const beyond_the_map = Ground { name: "the edge of the map", symbol: '×', tint: :grey }

pub fn World.new(take campaign: Campaign) -> World {
  World { hour: campaign.tables.day.dawn, at: campaign.start, campaign: Frozen.of(campaign) }
}

// Returns what has happened since the last call.
pub fn World.take_events(edit self) -> List<Event> { replace(edit @events, []) }

pub fn World.work_at(edit self, activity: Activity) {
  @hour += @begin(activity)
  @complete(activity)
}

// Returns how many hours the activity will take.
fn World.begin(edit self, activity: Activity) -> Int {
  match activity {
    :march(direction) => @hours_to_march(direction)
    :wait => 1
    :camp => {
      @observe(:camped)
      calendar.hours_until(@hour, @campaign.tables.day.dawn)
    }
  }
}

fn World.complete(edit self, activity: Activity) {
  match activity {
    :march(direction) => @arrive(direction)
    :wait => @observe(:waited)
    :camp => {}
  }
}

fn World.hours_to_march(self, direction: Direction) -> Int {
  @campaign.land.hours_to_enter(@at.neighbor(direction)) else hours_to_turn_back
}

fn World.arrive(edit self, direction: Direction) {
  destination = @at.neighbor(direction)
  ground = @campaign.land.terrain_at(destination)?.ground else beyond_the_map
  if @campaign.land.hours_to_enter(destination) is none {
    return @observe(:blocked(direction, ground))
  }

  @at = destination
  @observe(:moved(direction, ground))
}

fn World.observe(edit self, take observation: Observation) {
  @events.push(Event { hour: @hour, at: @at, observation })
}
