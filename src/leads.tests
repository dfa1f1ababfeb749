// Leads, from the directions that are given to the place that's seen.
import random
import server/scenarios
import ./campaign/places { Visibility }
import ./journey { Journey }
import ./players/export
import ./testing/fixtures { Scene, carry_on, in_bog, play, random_order, random_scene }
import ./testing/machine { new_journey, play_sitting, players_diary, with_sample }
import ./testing/records { diary_of }

// Positions in the bog's table of places.
const hut = 0
const cache = 1

fn with_lead(take journey: Journey, place: Size) -> Journey {
  journey.give(:lead(place))
  journey
}

// What their export lists below its map, after the party itself.
fn listed(journey: Journey) -> List<Text> {
  text = export.markdown(journey.knowledge, journey.diary)
  text.lines()
    .filter(line => line.starts_with("- `") and not line.contains("@"))
    .map(line => "{line[2..]}")
}

test "a veer doesn't turn a lead, and a search there finds the place" {
  lost = carry_on(in_bog(1), "d")
  expect lost.world.at.grid_name() == "3,4" and lost.knowledge.at.bearing() == "1E"
  told = with_lead(lost, cache)
  expect diary_of(told).skip(lost.diary.size).texts() == ["We hear of Cache, at 2N 3E."]
    and told.world.veer is :right

  there = carry_on(told, "eed")
  expect (there.world.hour, there.world.at.grid_name()) == (10, "5,2")
  expect there.knowledge.at.bearing() == "2N 3E"
  expect diary_of(there).skip(told.diary.size).texts().all(text => text.starts_with("We march"))
  expect listed(there) == ["`V` Cache, said to be at 2N 3E"]

  found = carry_on(there, "h")
  expect diary_of(found).skip(there.diary.size).texts() == ["We search: Cache!"]
    and found.world.hour == 14
  expect listed(found) == ["`V` Cache, at 2N 3E"] and not found.allows(:lead(cache))

  back = carry_on(found, "ad")
  expect back.diary.last()?.text == "We are at Cache."
  expect back.log.last() is some(entry) and entry.text == "Cache: Gold." and entry.is_secret
}

test "entering a place that they've only heard of doesn't change their reckoning" {
  told = with_lead(in_bog(7), hut)
  expect told.diary.last()?.text == "We hear of Hut, at 1N 0.5E."

  there = carry_on(told, "d")
  expect there.world.at.grid_name() == "3,2" and there.knowledge.at.bearing() == "1E"
  expect diary_of(there).skip(told.diary.size).texts() == ["We march east: road.", "We are at Hut."]
  expect listed(there) == ["`H` Hut, at 1E"]
}

test "their map has a lead's symbol and a ?, on a blank cell or under their feet" {
  told = with_lead(carry_on(in_bog(1), "d"), cache)
  expect export.markdown(told.knowledge, told.diary).contains("```\n             V?\n")

  there = carry_on(told, "eed")
  expect export.markdown(there.knowledge, there.diary).contains("=@V?")

  found = carry_on(there, "h")
  text = export.markdown(found.knowledge, found.diary)
  expect text.contains("=@V ") and not text.contains("?")
}

test "a lead stays when they're told where they are, and new directions move it" {
  guided = carry_on(with_lead(carry_on(in_bog(1), "d"), cache), "rh")
  expect listed(guided) == ["`V` Cache, said to be at 2N 3E"]
  expect listed(with_lead(guided, cache)) == ["`V` Cache, said to be at 1N 2.5E"]
}

test "a landmark that they've heard of is sighted like any other" {
  told = with_lead(play(Scene { places: "Tower | T | 3,1 | landmark" }, ""), 0)
  nearer = carry_on(told, "d")
  expect diary_of(nearer).skip(told.diary.size).texts().last() == "We sight Tower, at 2E."
  expect listed(nearer) == ["`T` Tower, at 2E"]
}

test "a lead tells nothing of a place's kind, note or terrain" {
  plain = Scene { map: ". . . .", places: "Den | D | 4,1 | site" }
  other = Scene { map: ". . . ~", places: "Den | D | 4,1 | {each(Visibility.all).name} | Gold." }
  (one, two) = (with_lead(play(plain, ""), 0), with_lead(play(other, ""), 0))
  expect one.knowledge == two.knowledge and one.diary == two.diary
}

test "a journey goes just the same without its leads" (seed: Int) {
  var rng = random.new(seed)
  var plain = Journey.new(random_scene(edit rng).campaign(), seed)
  var told = copy plain
  for _ in 0..40 {
    place = rng.below(8)
    if told.allows(:lead(place)) { told.give(:lead(place)) }
    order = random_order(edit rng)
    if not plain.allows(order) or order is :lead(_) { continue }
    plain.give(order)
    told.give(order)
    expect told.knowledge.at == plain.knowledge.at and told.knowledge.pins == plain.knowledge.pins
  }

  expect told.knowledge.chart == plain.knowledge.chart
  expect told.log.filter(entry => not entry.text.starts_with("We hear")) == plain.log
}

test "a lead reaches the players' export, and nothing else of the place does" with scenarios {
  with_sample(() => {
    _ = play_sitting(new_journey, "l\x1b[B\x1b[B\x1b[B\r")
    _ = play_sitting("trip", "poG")
    theirs = players_diary() else ""
    expect theirs.contains("- 06:00 (start) We hear of Vorn's cache, at 3N 7.5E.\n")
    expect theirs.contains("- `V` Vorn's cache, said to be at 3N 7.5E\n")
      and theirs.contains("  V?\n")
    expect not theirs.contains("600 gold") and not theirs.contains("secret")
  })
}
