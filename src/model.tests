// The whole game again, written plainly from README.md and NOTES.md, for the real one to be
// compared with. It shares only the parsed files, the dice and the wording of a position. It makes
// its rolls in the same order, so it also notices a change that would rewrite the past of saved
// journeys.
import random { Rng }
import ./campaign/campaign { Campaign }
import ./campaign/groups { Group }
import ./campaign/places { Place }
import ./campaign/tables { Terrain }
import ./campaign/weather { Weather }
import ./common/hex { Direction, Hex }
import ./journey { Journey, Order }
import ./players/knowledge { Entry }
import ./testing/fixtures { random_order, random_scene, sample }
import ./world { Activity }

data Band { group: Group, at: Hex, moves_at: Int, steps: Int = 0, truce_ends: Int = 0 }

// `turn` and `course` count sixths of a circle, counterclockwise.
data Model {
  campaign: Campaign,
  rng: Rng,
  hour: Int,
  at: Hex,
  amounts: List<Int>,
  bands: List<Band>,
  sky: Weather,
  sky_ends: Int = 0,
  turn: Int = 0,
  course: Int = 0,
  hunger: Int = 0,
  unfinished: (Activity, Int)? = none,
  believed: Hex = hex.origin,
  is_sure: Bool = false,
  chart: Map<Hex, Text> = Map(),
  pins: Map<Text, Hex> = Map(),
  leads: Map<Text, Hex> = Map(),
  // The names of the secret places that searches have turned up.
  found: Set<Text> = Set(),
  in_sight: List<(Text, Hex)> = [],
  diary: List<Entry> = [],
  // The game master's lines about who met whom, with the hour and the party's true cell.
  meetings: List<(Int, Hex, Text)> = [],
  // Her lines about making for a landmark, with the hour.
  made_for: List<(Int, Text)> = [],
  // The orders so far, and those that were saved before the landmark rule.
  given: List<Order> = [],
  old_orders: List<Order>,
}

fn turned(offset: Hex, sixths: Int) -> Hex {
  var way = offset
  for _ in 0..sixths.floor_mod(6) { way = Hex { q: way.q + way.r, r: -way.q } }
  way
}

fn Model.new(campaign: Campaign, seed: Int, old_orders: [Order]) -> Model {
  hour = campaign.tables.day.dawn
  var model = Model {
    campaign,
    rng: random.new(seed),
    hour,
    at: campaign.start,
    amounts: campaign.pack.stocks.map(stock => Int(stock.amount)),
    bands: campaign.groups.map(group => Band {
      group,
      at: group.start,
      moves_at: hour + (group.pace else 0),
    }),
    sky: campaign.tables.weathers[0],
    old_orders,
  }

  model.sky_ends = hour + model.sky.lasts.roll(edit model.rng)
  model.write("We set out.")
  model.enter()
  model.look()
  model
}

fn Model.give(edit self, order: Order) {
  @given.push(order)
  match order {
    :spend_time(activity) => return @spend_time(activity)
    :guide => {
      (@believed, @is_sure, @turn, @unfinished) = (@at.minus(@campaign.start), true, 0, none)
      @write("We learn where we are: {@believed.bearing()}.")
    }
    :restock(supply, change) => @write("Our supplies change: {@gain([(supply, change)])}.")
    :players_note(text) => return @write("Note: {text}")
    :secret_note(_) => return
    :lead(index) => {
      place = copy @campaign.places[index]
      spot = Hex { q: @believed.q + place.at.q - @at.q, r: @believed.r + place.at.r - @at.r }
      @leads[place.sign.name] = spot
      return @write("We hear of {place.sign.name}, at {spot.bearing()}.")
    }
    :disband(group) => {
      name = copy @campaign.groups[group].sign.name
      @bands.retain(band => band.group.sign.name != name)
    }
  }

  @look()
}

fn Model.spend_time(edit self, activity: Activity) {
  var left = if @unfinished.take() is some((same, hours)) and same == activity {
    hours
  } else {
    @begin(activity)
  }

  while left > 0 {
    @hour += 1
    left -= 1
    if left == 0 { @finish(activity) }
    if @hour == @sky_ends { @change_sky() }
    if @hour % 24 == @campaign.tables.day.dusk { @eat() }
    earlier = copy @bands
    var was_met = false
    for index in 0..@bands.size {
      if @step(index) and @bands[index].at == @at {
        @meet(index)
        was_met = true
      }
    }

    @cross(earlier)
    @look()
    if was_met and left > 0 {
      @unfinished = (activity, left)
      return @write("We break off.")
    }
  }
}

fn Model.begin(edit self, activity: Activity) -> Int {
  day = copy @campaign.tables.day
  match activity {
    :wait => 1
    :forage | :search => day.forage_hours
    :camp => {
      @write("We make camp.")
      var hours = 1
      while (@hour + hours) % 24 != day.dawn { hours += 1 }
      hours
    }
    :march(direction) => {
      lost = @here().lost
      if lost == 0 { @turn = 0 }
      @course = @turn
      chance = lost + @sky.lost + if @is_night() { day.night_lost } else { 0 }
      if lost > 0 and @turn == 0 {
        if @landmark_toward(direction) is some(name) {
          @made_for.push((@hour, "On course (making for {name})."))
        } else if @rng.between(1, 100) <= chance {
          @course = if @rng.below(2) == 0 { 1 } else { -1 }
        }
      }

      ahead = @terrain(@at.plus(turned(direction.offset, @course)))
      if ahead?.hours is some(hours) { hours + @sky.slows + @hunger } else { 1 }
    }
  }
}

fn Model.landmark_toward(self, direction: Direction) -> Text? {
  if @given == @old_orders.first_items(@given.size) { return none }
  if @is_night() or @here().sight == 0 or @sky.sight == 0 { return none }
  for place in @campaign.places {
    if place.visibility is :landmark and place.at == @at.plus(direction.offset) {
      return place.sign.name
    }
  }

  none
}

fn Model.finish(edit self, activity: Activity) {
  match activity {
    :wait => @write("We wait an hour.")
    :camp => @turn = 0
    :forage => {
      var found = List<(Size, Int)>()
      for (supply, dice) in @here().forage { found.push((supply, dice.roll(edit @rng))) }
      @write("We forage: {@gain(found.sorted())}.")
    }
    :search => {
      roll = @rng.between(1, 100)
      names = @campaign.places
        .filter(place => place.at == @at and @is_hidden(place) and place.find >= roll)
        .map(place => place.sign.name)
      for name in names {
        @found.add(name)
        @pins[name] = @believed
      }

      @write(
        if names.is_empty() { "We search: nothing." } else { "We search: {names.join(", ")}!" }
      )
    }
    :march(direction) => {
      (@turn, @is_sure) = (@course, false)
      cell = @at.plus(turned(direction.offset, @turn))
      name = @terrain(cell)?.ground.name else "the edge of the map"
      if @terrain(cell)?.hours is none {
        @chart[@believed.plus(direction.offset)] = name
        return @write("We can't go {direction.title}: {name}.")
      }

      (@at, @believed) = (cell, @believed.plus(direction.offset))
      @write("We march {direction.title}: {name}.")
      @enter()
    }
  }
}

fn Model.enter(edit self) {
  for place in copy @campaign.places {
    if place.at != @at or @is_hidden(place) { continue }
    var text = "We are at {place.sign.name}."
    if @pins.get(place.sign.name) is some(drawn) {
      if drawn != @believed {
        text = "We are at {place.sign.name}! We aren't where we thought we were."
      }

      (@believed, @is_sure) = (drawn, true)
    }

    @turn = 0
    @write(text)
  }

  for index in 0..@bands.size {
    if @bands[index].at == @at { @meet(index) }
  }
}

fn Model.meet(edit self, index: Size) {
  @bands[index].moves_at = @hour + (@bands[index].group.pace else 0)
  @bands[index].truce_ends = @hour + 24
  group = copy @bands[index].group
  @write("We meet {group.looks}!")
  @meetings.push((@hour, @at, "Encounter: {group.sign.name}. {group.note}"))
}

// Returns whether the group moved.
fn Model.step(edit self, index: Size) -> Bool {
  band = copy @bands[index]
  pace = band.group.pace else return false
  if @hour != band.moves_at { return false }
  @bands[index].moves_at += pace
  ways = match band.group.habit {
    :patrols(route) => [route[band.steps % route.size]]
    :wanders(hunts) => {
      open =
        Direction.all.map(way => band.at.plus(way.offset)).filter(cell => @admits(band.group, cell))
      closer = open.filter(cell => cell.distance(@at) < band.at.distance(@at))
      hunts_now = band.at.distance(@at) <= hunts and @hour >= band.truce_ends
      if hunts_now and closer.size > 0 { closer } else { open }
    }
  }

  @bands[index].at = @rng.choice(ways) else return false
  @bands[index].steps += 1
  true
}

// `earlier` has the groups as the hour began. The first to be named is the first that moved.
fn Model.cross(edit self, earlier: [Band]) {
  var pairs = Set<(Int, Int)>()
  for one, band in @bands {
    for two, other in @bands {
      (from, other_from) = (earlier[one].at, earlier[two].at)
      if band.at == from or from == other_from or pairs.has((two, one)) { continue }
      if band.at == other.at or (band.at, other.at) == (other_from, from) {
        pairs.add((one, two))
        names = "{band.group.sign.name} and {other.group.sign.name}"
        @meetings.push((@hour, @at, "{names} meet at {band.at.grid_name()}."))
      }
    }
  }
}

fn Model.admits(self, group: Group, cell: Hex) -> Bool {
  terrain = @terrain(cell) else return false
  group.terrains.has(terrain.ground.name)
    or (group.terrains.is_empty() and terrain.hours is not none)
}

fn Model.change_sky(edit self) {
  next = copy @campaign.tables.weathers[@sky.roll_next(edit @rng)]
  if next.name != @sky.name { @write("The weather turns: {next.name}.") }
  (@sky_ends, @sky) = (@hour + next.lasts.roll(edit @rng), next)
}

fn Model.eat(edit self) {
  var eaten = List<(Size, Int)>(), short = List<Text>()
  @hunger = 0
  for index, supply in @campaign.tables.supplies {
    eaten.push((index, -min(supply.daily, @amounts[index])))
    if @amounts[index] < supply.daily {
      short.push(supply.name)
      @hunger += supply.slows
    }
  }

  complaint = if short.is_empty() { "" } else { " We go short of {short.join(" and ")}." }
  @write("Supper: {@gain(eaten)}.{complaint}")
}

// Changes the supplies, and says by how much.
fn Model.gain(edit self, changes: [(Size, Int)]) -> Text {
  var words = List<Text>()
  for (supply, change) in changes {
    @amounts[supply] += change
    name = @campaign.tables.supplies[supply].name
    if change != 0 {
      words.push("{if change > 0 { "+" } else { "" }}{change} {name}")
    }
  }

  if words.is_empty() { "nothing" } else { words.join(", ") }
}

fn Model.look(edit self) {
  range = if @is_night() { 0 } else { min(@here().sight, @sky.sight) }
  for r in -range..=range {
    for q in -range..=range {
      cell = @at.plus(Hex { q, r })
      terrain = @terrain(cell) else continue
      spot = @on_chart(cell)
      if @at.distance(cell) <= range and (cell == @at or @is_sure or not @chart.has(spot)) {
        @chart[spot] = terrain.ground.name
      }
    }
  }

  for place in copy @campaign.places {
    is_near = place.visibility is :landmark and @at.distance(place.at) <= range
    if not is_near and (place.at != @at or @is_hidden(place)) { continue }
    is_new = not @pins.has(place.sign.name)
    spot = @on_chart(place.at)
    if is_new or @is_sure { @pins[place.sign.name] = spot }
    _ = @leads.swap_remove(place.sign.name)
    if is_new and place.at != @at { @write("We sight {place.sign.name}, at {spot.bearing()}.") }
  }

  earlier = replace(edit @in_sight, [])
  for band in copy @bands {
    if band.at != @at and (band.group.is_stealthy or @at.distance(band.at) > range) { continue }
    (looks, spot) = (band.group.looks, @on_chart(band.at))
    @in_sight.push((looks, spot))
    if band.at != @at and not earlier.any(seen => seen.0 == looks) {
      @write("We see {looks}, at {spot.bearing()}.")
    }
  }
}

// Where the party would draw a cell of the true map.
fn Model.on_chart(self, cell: Hex) -> Hex { @believed.plus(turned(cell.minus(@at), -@turn)) }

fn Model.is_hidden(self, place: Place) -> Bool {
  place.visibility is :secret and not @found.has(place.sign.name)
}

fn Model.terrain(self, cell: Hex) -> Terrain? { @campaign.land.terrain_at(cell) }

fn Model.here(self) -> Terrain { @terrain(@at) else panic("the party is off the map") }

fn Model.is_night(self) -> Bool {
  @hour % 24 < @campaign.tables.day.dawn or @hour % 24 >= @campaign.tables.day.dusk
}

fn Model.write(edit self, text: Str) { @diary.push(Entry { hour: @hour, at: @believed, text }) }

fn expect_same(journey: Journey, model: Model) {
  (now, known) = (journey.world, journey.knowledge)
  expect journey.diary == model.diary
  expect journey.log.filter(entry => not entry.is_secret).map(entry => Entry {
    hour: entry.hour,
    at: entry.believed.minus(now.campaign.start),
    text: entry.text,
  }) == model.diary

  expect journey.log
      .filter(entry => entry.text.starts_with("Encounter") or entry.text.contains(" meet at "))
      .map(entry => (entry.hour, entry.at, entry.text))
    == model.meetings
  expect journey.log
      .filter(entry => entry.text.contains("making for"))
      .map(entry => (entry.hour, entry.text))
    == model.made_for
  expect (now.hour, now.at, known.at) == (model.hour, model.at, model.believed)
  expect now.pack.stocks.map(stock => Int(stock.amount)) == model.amounts
  expect now.roamers.map(roamer => roamer.at) == model.bands.map(band => band.at)
  expect Map.of(known.chart.cells(), cell => (cell, known.chart.get(cell)?.name else ""))
    == model.chart
  expect Map.of(known.pins.value.values(), pin => (pin.sign.name, pin.at)) == model.pins
  expect Map.of(known.leads.value.values(), pin => (pin.sign.name, pin.at)) == model.leads
  expect known.sight.groups.map(seen => (seen.sign.name, known.at.plus(seen.offset)))
    == model.in_sight
}

// Gives both the same orders, and takes some of them back.
fn compare(campaign: Campaign, seed: Int, edit rng: Rng, old_orders: [Order] = []) -> Journey {
  var journey = Journey.new(campaign, seed, old_orders), past = List<Model>()
  var model = Model.new(campaign, seed, old_orders)
  expect_same(journey, model)
  for _ in 0..60 {
    order = if old_orders.get(past.size) is some(same) and rng.below(10) > 0 {
      same
    } else {
      random_order(edit rng)
    }

    if rng.below(10) == 0 {
      expect journey.undo() == not past.is_empty()
      if past.pop() is some(earlier) { model = earlier }
    } else if journey.allows(order) {
      past.push(model)
      journey.give(order)
      model.give(order)
    }

    expect_same(journey, model)
  }

  journey
}

test "a journey goes as the plain rules say" (seed: Int) {
  var rng = random.new(seed)
  _ = compare(each(sample(), random_scene(edit rng).campaign()), seed, edit rng)
}

// Most marches here are toward a landmark, and some of those are on water.
fn among_landmarks(edit rng: Rng) -> Campaign {
  var scene = random_scene(edit rng)
  for number in 0..30 {
    scene.places.add("\nStone {number} | S | {rng.between(1, 6)},{rng.between(1, 6)} | landmark")
  }

  scene.campaign()
}

test "so does one among many landmarks, even if it began before the landmark rule" (seed: Int) {
  var rng = random.new(seed)
  campaign = among_landmarks(edit rng)
  old_orders = List.filled_by(each(0, 20), _ => random_order(edit rng))
  _ = compare(campaign, seed, edit rng, old_orders)
}

test "the journeys that are compared have all the rarer turns in them" {
  var log = ""
  for seed in 0..40 {
    var rng = random.new(seed)
    journey = compare(random_scene(edit rng).campaign(), seed, edit rng)
    for entry in journey.log { log.add(entry.text) }
  }

  for turn in [
    "veer left", "veer right", "break off", "we thought", "go short", "We sight", "Hidden",
    "search: nothing", "search: Crypt", "at Crypt", "hear of Tower", "hear of Hoard",
  ] {
    expect log.count(turn) >= 10
  }
}

test "those among many landmarks often make for one, and often veer all the same" {
  var log = ""
  for seed in 0..10 {
    var rng = random.new(seed)
    journey = compare(among_landmarks(edit rng), seed, edit rng)
    for entry in journey.log { log.add(entry.text) }
  }

  expect log.count("making for") >= 10 and log.count("They veer") >= 10
}
