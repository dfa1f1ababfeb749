import ./testing/fixtures { Scene, carry_on, in_bog, play }
import ./testing/records { log_of, pinned }

test "each search rolls once, and undo hides what it found" {
  var journey = carry_on(in_bog(1), "hhhh")
  expect log_of(journey).about("search").in_full() == [
    (10, "Search: rolled 71.", true),
    (10, "We search: nothing.", false),
    (14, "Search: rolled 53.", true),
    (14, "We search: nothing.", false),
    (18, "Search: rolled 58.", true),
    (18, "We search: nothing.", false),
    (22, "Search: rolled 40.", true),
    (22, "We search: Vault!", false),
  ]
  expect journey.world.pack.stocks[0].amount == 8 and pinned(journey, "Vault")?.bearing() == "start"

  log = journey.log
  expect journey.undo() and journey.world.hour == 18 and journey.world.pack.stocks[0].amount == 9
  expect journey.world.places.value[2].visibility is :secret and pinned(journey, "Vault") is none
  expect carry_on(journey, "h").log == log
}

test "a search finds each secret in its cell whose chance is the roll or more, and only once" {
  places = """
    Well  | W | 1,1 | secret | | 71
    Crypt | C | 1,1 | secret | | 70
    Inn   | I | 1,1 | site
    Hoard | H | 2,1 | secret
    Altar | A | 1,1 | secret
    Dream | D | 1,1 | secret | | 0
    """

  expect log_of(play(Scene { places }, "hhh")).about("search").texts() == [
    "Search: rolled 71.",
    "We search: Well, Altar!",
    "Search: rolled 53.",
    "We search: Crypt!",
    "Search: rolled 58.",
    "We search: nothing.",
  ]
}

test "a search gathers nothing" {
  journey = play(Scene { map: "f" }, "h")
  expect journey.world.hour == 9 and journey.world.pack == journey.world.campaign.pack
}

test "finding a place leaves a lost party lost, and it's a site from then on" (seed: Int) {
  places = "Cave | C | 3,3 | secret | Damp.\nPit | P | 3,5 | secret | Damp."
  found = play(Scene { map: "m m m m\n".repeat(7), start: "2,4", places, seed }, "dh")
  name = if found.world.veer is :left { "Cave" } else { "Pit" }
  expect found.world.veer is not :straight and found.knowledge.at.bearing() == "1E"
  expect found.knowledge.pins.value.keys() == [name] and pinned(found, name)?.bearing() == "1E"

  back = carry_on(found, "da")
  expect back.diary.last()?.text == "We are at {name}." and back.world.veer is :straight
  expect back.log.last()?.text == "{name}: Damp."
}

test "an encounter interrupts a search, which only rolls when the same order finishes it" {
  scene = Scene { places: "Hoard | H | 1,1 | secret", groups: "Wolf | w | a wolf | 2,1 | 2 | | 1" }
  stopped = play(scene, "h")
  expect stopped.world.hour == 8 and log_of(stopped).about("search").texts().is_empty()
  expect log_of(carry_on(stopped, "h")).about("search").in_full().last()
    == (9, "We search: Hoard!", false)
  expect log_of(carry_on(stopped, "f")).about("search").texts().is_empty()
    and carry_on(stopped, "f").world.hour > 9
}
