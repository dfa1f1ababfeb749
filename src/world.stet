// The truth about a journey at one moment. Its parts have the rules that move it on.
part hours, instant, marching, meetings, observable, search

import random { Rng }
import ./campaign/campaign { Campaign }
import ./campaign/groups { Group }
import ./campaign/places { Place }
import ./campaign/sheet { max_amount }
import ./campaign/tables { Terrain }
import ./campaign/weather { Weather }
import ./common/board { Ground }
import ./common/calendar
import ./common/hex { Direction, Hex }
import ./common/pack { Pack }
import ./lookout { Lookout }
import ./players/observation { Glimpse, Observation, Sight, Sighting }
import ./roamer { Roamer }
import ./secret { Secret }
import ./veer { Veer }

// What the party can spend time on.
pub type Activity = march(Direction) | wait | camp | forage | search

// The rules that a step goes by. Before landmarks, a march rolled even if it was making for one.
pub type Rules = current | before_landmarks

// How much of a supply is gained, or lost if it's negative.
pub type Change = Int where -max_amount <= it <= max_amount

// What's left of an activity.
pub data Task { activity: Activity, hours_left: Size }

// Something that happened, with the time and the cell that the party was really in.
pub data Event { hour: Int, at: Hex, what: Happening }

pub type Happening = observed(Observation) | secret(Secret)

pub type World {
  pub readonly campaign: Frozen<Campaign>,
  pub readonly hour: Int,
  // The cell that the party is in. On a march, it stays there until the last hour is up.
  pub readonly at: Hex,
  pub readonly veer: Veer = :straight,
  // The veer of the latest march, which only becomes the party's own when they arrive.
  course: Veer = :straight,
  pub readonly pack: Pack,
  pub readonly roamers: List<Roamer>,
  // The places as they are now, so a secret that has been found is a site. Read these, and not the
  // campaign's, which stay as the journey began.
  pub readonly places: Frozen<List<Place>>,
  // What an encounter cut short. The same activity takes it up again. Any other activity drops it,
  // and so does telling them where they are. The other steps that take no time leave it alone.
  pub readonly interrupted: Task? = none,
  weather_kind: Size = 0,
  weather_ends: Int,
  // Every roll comes from here, so an earlier copy of the world rolls the same again.
  rng: Rng,
  events: List<Event> = [],
}

pub const beyond_the_map: Ground = Ground { name: "the edge of the map", symbol: '×', tint: :grey }

pub fn World.new(take campaign: Campaign, seed: Int) -> World {
  claim every index, roamer in result.roamers {
    World.encounter(index: index).calls.size == once_if(roamer.at == result.at)
  }

  claim result.places.value == result.campaign.places

  var rng = random.new(seed)
  hour = campaign.tables.day.dawn
  weather_ends = hour + campaign.tables.weathers[0].lasts.roll(edit rng)
  roamers = List.filled_by(campaign.groups.size, group => {
    Roamer { group, at: campaign.groups[group].start, since: hour }
  })

  var world = World {
    hour,
    at: campaign.start,
    pack: campaign.pack,
    roamers,
    places: Frozen.of(campaign.places),
    weather_ends,
    rng,
    campaign: Frozen.of(campaign),
  }

  world.observe(:set_out)
  world.visit_places()
  world.meet_groups_here()
  world.look_around()
  world
}

pub fn World.weather(self) -> read Weather { @campaign.tables.weathers[@weather_kind] }

// The terrain that the party is in.
pub fn World.terrain(self) -> read Terrain {
  @campaign.land.terrain_at(@at) else panic("the party never leaves the map")
}

pub fn World.group_of(self, roamer: Roamer) -> read Group { @campaign.groups[roamer.group] }

pub fn World.is_dark(self) -> Bool { @campaign.tables.day.is_dark(@hour) }

pub fn World.lookout(self) -> Lookout {
  Lookout {
    at: @at,
    veer: @veer,
    range: if @is_dark() { 0 } else { min(@terrain().sight, @weather().sight) },
  }
}

// What the party would see if it looked around now.
pub fn World.sight(self) -> Sight {
  claim @is_true_sight(result)

  // Nothing that they could see is missed.
  claim every cell: Hex {
    every offset: Hex {
      if @campaign.land.has(cell) and @can_see(cell) and @veer.leads_to(@at, offset, cell) {
        any glimpse in result.glimpses { glimpse.offset == offset }
      }
    }
  }

  claim every place in @places.value {
    if @can_see_place(place) {
      any seen in result.places { @shows_place(seen, place) }
    }
  }

  claim every roamer in @roamers {
    if @can_see_group(roamer) {
      any seen in result.groups { @shows_group(seen, roamer) }
    }
  }

  Sight {
    hour: @hour,
    is_dark: @is_dark(),
    weather: @weather().name,
    pack: @pack,
    glimpses: @lookout().glimpses(@campaign.land),
    places: @lookout().places_seen(@places.value),
    groups: @lookout().groups_seen(@roamers, @campaign.groups),
  }
}

// Nothing has happened since the events were last taken.
pub spec fn World.is_quiet(self) -> Bool { @events.is_empty() }

// Returns what has happened since the last call.
pub fn World.take_events(edit self) -> List<Event> { replace(edit @events, []) }

fn World.look_around(edit self) { @observe(:looked(@sight())) }

// All that the party is told goes through here.
fn World.observe(edit self, take observation: Observation) {
  proved require @is_observable(observation)

  @events.push(Event { hour: @hour, at: @at, what: :observed(observation) })
}

fn World.keep_secret(edit self, take secret: Secret) {
  @events.push(Event { hour: @hour, at: @at, what: :secret(secret) })
}
