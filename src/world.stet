// The truth about a journey at one moment, and the rules that move it on.
part meetings, observable, search

import random { Rng }
import ./campaign/campaign { Campaign }
import ./campaign/groups { Group }
import ./campaign/places { Place }
import ./campaign/sheet { max_amount }
import ./campaign/tables { Terrain }
import ./campaign/weather { Weather }
import ./common/board { Ground }
import ./common/calendar
import ./common/hex { Direction, Hex }
import ./common/pack { Pack }
import ./lookout { Lookout }
import ./players/observation { Glimpse, Observation, Sight, Sighting }
import ./roamer { Roamer }
import ./secret { Secret }
import ./veer { Veer }

// What the party can spend time on.
pub type Activity = march(Direction) | wait | camp | forage | search

// The rules that a step goes by. Before landmarks, a march rolled even if it was making for one.
pub type Rules = current | before_landmarks

// How much of a supply is gained, or lost if it's negative.
pub type Change = Int where -max_amount <= it <= max_amount

// What's left of an activity.
pub data Task { activity: Activity, hours_left: Size }

// Something that happened, with the time and the cell that the party was really in.
pub data Event { hour: Int, at: Hex, what: Happening }

pub type Happening = observed(Observation) | secret(Secret)

pub type World {
  pub readonly campaign: Frozen<Campaign>,
  pub readonly hour: Int,
  // The cell that the party is in. On a march, it stays there until the last hour is up.
  pub readonly at: Hex,
  pub readonly veer: Veer = :straight,
  // The veer of the latest march, which only becomes the party's own when they arrive.
  course: Veer = :straight,
  pub readonly pack: Pack,
  pub readonly roamers: List<Roamer>,
  // The campaign's places as they are now. A secret that has been found is a site.
  pub readonly places: Frozen<List<Place>>,
  // The same order takes this up again, and any other drops it.
  pub readonly interrupted: Task? = none,
  weather_kind: Size = 0,
  weather_ends: Int,
  // Every roll comes from here, so an earlier copy of the world rolls the same again.
  rng: Rng,
  events: List<Event> = [],
}

// How long it takes to find that there's no way on.
const hours_to_turn_back = 1

pub const beyond_the_map: Ground = Ground { name: "the edge of the map", symbol: '×', tint: :grey }

pub fn World.new(take campaign: Campaign, seed: Int) -> World {
  claim every index, roamer in result.roamers {
    World.encounter(index: index).calls.size == once_if(roamer.at == result.at)
  }

  claim result.places.value == result.campaign.places

  var rng = random.new(seed)
  hour = campaign.tables.day.dawn
  weather_ends = hour + campaign.tables.weathers[0].lasts.roll(edit rng)
  roamers = List.filled_by(campaign.groups.size, group => {
    Roamer { group, at: campaign.groups[group].start, since: hour }
  })

  var world = World {
    hour,
    at: campaign.start,
    pack: campaign.pack,
    roamers,
    places: Frozen.of(campaign.places),
    weather_ends,
    rng,
    campaign: Frozen.of(campaign),
  }

  world.observe(:set_out)
  world.visit_places()
  world.meet_groups_here()
  world.look_around()
  world
}

pub fn World.weather(self) -> read Weather { @campaign.tables.weathers[@weather_kind] }

// The terrain that the party is in.
pub fn World.terrain(self) -> read Terrain {
  @campaign.land.terrain_at(@at) else panic("the party never leaves the map")
}

pub fn World.group_of(self, roamer: Roamer) -> read Group { @campaign.groups[roamer.group] }

pub fn World.is_dark(self) -> Bool { @campaign.tables.day.is_dark(@hour) }

pub fn World.lookout(self) -> Lookout {
  Lookout {
    at: @at,
    veer: @veer,
    range: if @is_dark() { 0 } else { min(@terrain().sight, @weather().sight) },
  }
}

// What the party would see if it looked around now.
pub fn World.sight(self) -> Sight {
  claim @is_true_sight(result)

  // Nothing that they could see is missed.
  claim every cell: Hex {
    every offset: Hex {
      if @campaign.land.has(cell) and @can_see(cell) and @veer.leads_to(@at, offset, cell) {
        any glimpse in result.glimpses { glimpse.offset == offset }
      }
    }
  }

  claim every place in @places.value {
    if @can_see_place(place) {
      any seen in result.places { @shows_place(seen, place) }
    }
  }

  claim every roamer in @roamers {
    if @can_see_group(roamer) {
      any seen in result.groups { @shows_group(seen, roamer) }
    }
  }

  Sight {
    hour: @hour,
    is_dark: @is_dark(),
    weather: @weather().name,
    pack: @pack,
    glimpses: @lookout().glimpses(@campaign.land),
    places: @lookout().places_seen(@places.value),
    groups: @lookout().groups_seen(@roamers, @campaign.groups),
  }
}

// Nothing has happened since the events were last taken.
pub spec fn World.is_quiet(self) -> Bool { @events.is_empty() }

// Returns what has happened since the last call.
pub fn World.take_events(edit self) -> List<Event> { replace(edit @events, []) }

// Spends hours on an activity until it's done, or an encounter interrupts it.
pub fn World.work_at(edit self, activity: Activity, rules: Rules) {
  // The hours that passed and those that are left come to what the activity costs.
  claim if old @interrupted is some(task) and task.activity == activity {
    @due() - old @hour == task.hours_left and @course == old @course
  } else {
    (old self).costs(activity, @course, @due() - old @hour)
  }

  claim World.pass_hour.calls.size == @hour - old @hour
  claim before World.pass_hour(_, doing, _) { doing == activity }

  // Only a search that's carried to its end can make a secret known.
  claim (activity is :search and @interrupted is none) or identical(@places, old @places)

  // However they veer, they're only told of the direction that they meant to take.
  claim before World.observe(_, observation) {
    match observation {
      :moved(direction, _) | :blocked(direction, _) => activity == :march(direction)
      :guided(_) | :heard_of(_, _) | :noted(_) => false
      else => true
    }
  }

  // A course is set as a march begins, and only then.
  claim World.set_course.calls.size
    == once_if(activity is :march(_) and (old @interrupted)?.activity != activity)
  claim before World.set_course(_, direction, rules_used) {
    activity == :march(direction) and rules_used == rules and not World.pass_hour called
  }

  // A march that's making for a landmark goes straight.
  claim if rules is :current and activity is :march(direction) and World.set_course called {
    if (old self).is_making_for_landmark(direction) { @course is :straight }
  }

  // A straight march ends where it was meant to, even after an interruption.
  claim if activity is :march(direction) and @course is :straight and World.complete called {
    @has_gone_straight(old @at, direction)
  }

  // It's completed once, unless an encounter stops it short. No hour passes after an encounter.
  claim World.complete.calls.size == once_if(@hour > old @hour and @interrupted is none)
  claim before World.pass_hour(_, _, _) { not World.encounter called }
  claim if @interrupted is some(task) {
    task.activity == activity and task.hours_left > 0 and @at == old @at and World.encounter called
  }

  hours = match @interrupted.take() {
    some(task) if task.activity == activity => task.hours_left
    else => @begin(activity, rules)
  }

  for hours_left in reverse 0..hours {
    invariant World.complete.calls.size == once_if(hours > 0 and hours_left == 0)
    invariant World.complete called or @at == old @at
    invariant if activity is :march(direction) and @course is :straight and World.complete called {
      @has_gone_straight(old @at, direction)
    }

    was_met = @pass_hour(activity, is_last: hours_left == 0)
    if was_met and hours_left > 0 {
      @interrupted = Task { activity, hours_left }
      return @observe(:interrupted)
    }
  }
}

// Moves everything on by an hour. Returns whether a group came upon the party.
fn World.pass_hour(edit self, activity: Activity, is_last: Bool) -> Bool {
  claim @hour == old @hour + 1

  // They eat at dusk and at no other time. Nothing else changes their pack but the end of a forage.
  claim Pack.eat.calls.size == once_if(@hour % 24 == @campaign.tables.day.dusk)
  claim (is_last and activity is :forage)
    or if Pack.eat called { @pack.is_after_meal(old @pack) } else { @pack == old @pack }

  // A search is made once, as its last hour ends, and nothing else changes a place.
  claim World.search.calls.size == once_if(is_last and activity is :search)
  claim (is_last and activity is :search) or identical(@places, old @places)

  // They only move as a march ends, and then by one cell on their course, if it can be entered.
  claim if is_last and activity is :march(direction) {
    every cell: Hex {
      if (old @course).leads_to(old @at, direction.offset, cell) {
        @at == if @campaign.land.terrain_of(cell)?.hours is none { old @at } else { cell }
      }
    }
  } else {
    @at == old @at
  }

  // A group is met once if the party enters its cell, and once if it then enters the party's. So
  // one that only stays with the party isn't met again.
  claim @roamers.size == old @roamers.size
  claim every index, roamer in old @roamers {
    World.encounter(index: index).calls.size
      == once_if(@at != old @at and roamer.at == @at)
        + once_if(roamer.at != @at and @roamers[index].at == @at)
  }

  @hour += 1

  // The party moves before the groups do, so two that come head on can't pass each other.
  if is_last { @complete(activity) }
  if @hour >= @weather_ends { @turn_weather() }
  if calendar.hour_of_day(@hour) == @campaign.tables.day.dusk { @eat() }
  was_met = @move_groups()
  @look_around()
  was_met
}

// Someone tells the party where it is, which takes no time.
pub fn World.guide(edit self) {
  // Neither a veer nor a march that was begun on one outlives this.
  claim @veer is :straight and @interrupted is none
  claim identical(self, World {
    ..old self,
    veer: @veer,
    interrupted: @interrupted,
    events: @events,
  })

  @interrupted = none
  @straighten()
  @observe(:guided(@at.minus(@campaign.start)))
  @look_around()
}

pub fn World.can_restock(self, supply: Size, change: Change) -> Bool {
  @pack.stocks.get(supply) is some(stock) and change != 0 and stock.amount + change >= 0
}

// The party buys, finds or loses some of a supply, which takes no time.
pub fn World.restock(edit self, supply: Size, change: Change) {
  require @can_restock(supply, change)
  claim identical(self, World { ..old self, pack: @pack, events: @events })
  claim @pack.stocks.size == old @pack.stocks.size
  claim every index, stock in old @pack.stocks {
    @pack.stocks[index].amount == stock.amount + if index == supply { change } else { 0 }
  }

  before = @pack
  @pack.stocks[supply].amount += change
  @observe(:restocked(@pack.gains_since(before)))
  @look_around()
}

// Takes a group off the map, as when it's slain.
pub fn World.disband(edit self, group: Size) {
  claim identical(self, World { ..old self, roamers: @roamers, events: @events })
  claim @roamers == (old @roamers).filter(roamer => roamer.group != group)

  @roamers.retain(roamer => roamer.group != group)
  @keep_secret(:disbanded(@campaign.groups[group].sign.name))
  @look_around()
}

// The players write in their own diary, which takes no time.
pub fn World.share_note(edit self, text: Str) {
  claim identical(self, World { ..old self, events: @events })

  @observe(:noted(text))
}

// The game master writes in her log, which takes no time.
pub fn World.hide_note(edit self, text: Str) {
  claim identical(self, World { ..old self, events: @events })

  @keep_secret(:noted(text))
}

// Someone tells the party how far a place is, and which way by the compass. It takes no time.
pub fn World.direct_to(edit self, index: Size) {
  claim identical(self, World { ..old self, events: @events })
  claim World.observe.calls.size == 1
  claim before World.observe(_, observation) {
    observation is :heard_of(sign, offset)
      and (old @places).value.get(index) is some(meant)
      and sign == meant.sign
      and hex.leads_to(old @at, offset, meant.at)
  }

  place = @places.value[index]
  @observe(:heard_of(place.sign, place.at.minus(@at)))
}

// Returns how many hours the activity will take.
fn World.begin(edit self, activity: Activity, rules: Rules) -> Int {
  match activity {
    :march(direction) => {
      @set_course(direction, rules)
      @hours_to_march(direction)
    }
    :wait => 1
    :forage | :search => @campaign.tables.day.forage_hours
    :camp => {
      @observe(:camped)
      calendar.hours_until(@hour, @campaign.tables.day.dawn)
    }
  }
}

// The hour at which the latest activity ended, or will end if it's taken up again.
spec fn World.due(self) -> Int { @hour + (@interrupted?.hours_left else 0) }

// The tables give this many hours for an activity that begins now, on this course if it's a march.
spec fn World.costs(self, activity: Activity, course: Veer, hours: Int) -> Bool {
  day = @campaign.tables.day
  match activity {
    :wait => hours == 1
    :forage | :search => hours == day.forage_hours
    :camp => 1 <= hours <= 24 and (@hour + hours - day.dawn) % 24 == 0
    :march(direction) => every cell: Hex {
      if course.leads_to(@at, direction.offset, cell) { @costs_to_enter(cell, hours) }
    }
  }
}

spec fn World.costs_to_enter(self, cell: Hex, hours: Int) -> Bool {
  walking = @campaign.land.terrain_of(cell)?.hours else return hours == 1
  hunger = @pack.stocks.sum(stock => if stock.is_short { stock.supply.slows } else { 0 })
  @campaign.tables.weathers.get(@weather_kind) is some(sky)
    and hours == walking + sky.slows + hunger
}

fn World.complete(edit self, activity: Activity) {
  match activity {
    :march(direction) => @arrive(direction)
    :wait => @observe(:waited)
    :forage => @gather()
    :search => @search()
    :camp => @straighten()
  }
}

// A party that's already veering carries on, unless it's where nobody gets lost, as on a road.
// Any other rolls, unless it's making for a landmark.
fn World.set_course(edit self, direction: Direction, rules: Rules) {
  spec can_stray = old @veer is :straight and (old @campaign).land.terrain_of(old @at)?.lost != 0
  spec is_making_for = rules is :current and (old self).is_making_for_landmark(direction)

  // Of all the places, only a landmark that they can see has any say in whether there's a roll.
  claim Rng.between.calls.size == once_if(can_stray and not is_making_for)
  claim if is_making_for { @course is :straight and identical(@rng, old @rng) }

  // In place of the roll, she reads the name of the first such landmark.
  claim if is_making_for { @events.size == old @events.size + once_if(can_stray) }

  claim if is_making_for and can_stray {
    @events[old @events.size].what is :secret(:made_for(name))
      and @places.value.first_where(place => @sees_landmark_ahead(direction, place))?.sign.name
        == name
  }

  if @terrain().lost == 0 { @straighten() }
  @course = @veer
  if @terrain().lost == 0 or @veer is not :straight { return }

  if rules is :current
      and @lookout().landmark_in(@at.neighbor(direction), @places.value) is some(landmark) {
    return @keep_secret(:made_for(landmark.sign.name))
  }

  night = if @is_dark() { @campaign.tables.day.night_lost } else { 0 }
  chance = @terrain().lost + @weather().lost + night
  roll = @rng.between(1, 100)
  if roll <= chance {
    @course = if @rng.below(2) == 0 { :left } else { :right }
  }

  @keep_secret(:navigated(roll, chance, @course))
}

// A march that began now in this direction would be making for a landmark.
spec fn World.is_making_for_landmark(self, direction: Direction) -> Bool {
  @veer is :straight and any place in @places.value { @sees_landmark_ahead(direction, place) }
}

spec fn World.sees_landmark_ahead(self, direction: Direction, place: Place) -> Bool {
  place.visibility is :landmark
    and hex.leads_to(@at, direction.offset, place.at)
    and @can_see(place.at)
}

// The party is in the cell next to `from` in this direction, unless that can't be entered.
spec fn World.has_gone_straight(self, from: Hex, direction: Direction) -> Bool {
  every cell: Hex {
    if hex.leads_to(from, direction.offset, cell) {
      @at == if @campaign.land.terrain_of(cell)?.hours is none { from } else { cell }
    }
  }
}

fn World.straighten(edit self) {
  if @veer is not :straight { @keep_secret(:straightened) }
  @veer = :straight
}

// The cell that a march on the present course really leads to.
fn World.destination(self, direction: Direction) -> Hex {
  @at.plus(@course.true_offset(direction.offset))
}

fn World.hours_to_march(self, direction: Direction) -> Int {
  hours = @campaign.land.hours_to_enter(@destination(direction)) else return hours_to_turn_back
  hours + @weather().slows + @pack.slows()
}

fn World.arrive(edit self, direction: Direction) {
  @veer = @course
  destination = @destination(direction)
  ground = @campaign.land.terrain_at(destination)?.ground else beyond_the_map
  if @campaign.land.hours_to_enter(destination) is none {
    return @observe(:blocked(direction, ground))
  }

  @at = destination
  @observe(:moved(direction, ground))
  @visit_places()
  @meet_groups_here()
}

fn World.visit_places(edit self) {
  for place in @places.value.filter(place => place.at == @at) {
    if place.visibility is not :secret {
      @observe(:reached(place.sign.name))
      @straighten()
    }

    if place.visibility is :secret or not place.note.is_empty() { @keep_secret(:entered(place)) }
  }
}

fn World.gather(edit self) {
  before = @pack
  forage = @terrain().forage
  for (supply, dice) in forage { @pack.stocks[supply].amount += dice.roll(edit @rng) }
  @observe(:foraged(@pack.gains_since(before)))
}

fn World.eat(edit self) {
  before = @pack
  @pack.eat()
  if @pack != before or not @pack.shortages().is_empty() {
    @observe(:ate(@pack.gains_since(before), @pack.shortages()))
  }
}

fn World.turn_weather(edit self) {
  earlier = @weather_kind
  @weather_kind = @campaign.tables.weathers[earlier].roll_next(edit @rng)
  @weather_ends = @hour + @campaign.tables.weathers[@weather_kind].lasts.roll(edit @rng)
  if @weather_kind != earlier { @observe(:weather_turned(@weather().name)) }
}

fn World.look_around(edit self) { @observe(:looked(@sight())) }

// All that the party is told goes through here.
fn World.observe(edit self, take observation: Observation) {
  proved require @is_observable(observation)

  @events.push(Event { hour: @hour, at: @at, what: :observed(observation) })
}

fn World.keep_secret(edit self, take secret: Secret) {
  @events.push(Event { hour: @hour, at: @at, what: :secret(secret) })
}
