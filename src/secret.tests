// Whole journeys, checked for anything that reaches the players without having been observed.
import random
import tasks
import extra/tui { Run }
import server/scenarios
import ./app { App }
import ./campaign/campaign { Campaign }
import ./campaign/places
import ./common/board { Camera }
import ./common/hex { Hex }
import ./journey { Journey, Order }
import ./players/export
import ./players/observation { Sign }
import ./testing/fixtures {
  Scene, bog_map, carry_on, in_bog, random_order, random_scene, sample, sample_map,
}
import ./testing/machine { frame, press, quit, start, with_sample }
import ./testing/records { log_of }
import ./testing/screens { Sitting }

fn travel(take campaign: Campaign, seed: Int, orders: [Order]) -> Journey {
  var journey = Journey.new(campaign, seed)
  for order in orders.first_items(30) {
    // A lead is meant to tell them of a place that they can't see.
    if journey.allows(order) and order is not :lead(_) { journey.give(order) }
  }

  journey
}

// Their diary, and their screen with its colors.
fn all_they_get(take journey: Journey) -> (Text, List<List<Run>>) {
  diary = export.markdown(journey.knowledge, journey.diary)
  var sitting = Sitting(App { journey, audience: :players }, (120, 40))
  (diary, sitting.render().runs())
}

// No search can find a secret in this, or in `sample_with_other_secrets`.
fn sample_with_deep_secrets() -> Campaign {
  var deep = sample()
  for edit place in deep.places { place.find = 0 }
  deep
}

fn sample_with_other_secrets() -> Campaign {
  var other = sample()
  other.places.retain(place => place.visibility is not :secret)
  for edit place in other.places { place.note = "" }
  for edit group in other.groups {
    (group.sign, group.note) = (Sign { name: "X", symbol: 'X' }, "X")
  }

  // A secret in every cell around the start.
  for direction in hex.Direction.all {
    at = other.start.neighbor(direction)
    other.places.push(places.Place {
      sign: Sign { name: "Trap", symbol: 'X' },
      at,
      visibility: :secret,
      note: "",
      find: 0,
    })
  }

  other
}

test "the players can't tell if the secrets are different" (seed: Int, orders: List<Order>) {
  expect all_they_get(travel(sample_with_other_secrets(), seed, orders))
    == all_they_get(travel(sample_with_deep_secrets(), seed, orders))
}

test "searches that find nothing look the same, whether or not something is hidden" (seed: Int) {
  var rng = random.new(seed)
  var full = random_scene(edit rng).campaign()
  for edit place in full.places { place.find = rng.below(30) }
  var bare = copy full
  bare.places.retain(place => place.visibility is not :secret)

  var over_secrets = Journey.new(full, seed), over_nothing = Journey.new(bare, seed)
  for step in 0..30 {
    order: Order = if step % 3 == 0 { :spend_time(:search) } else { random_order(edit rng) }
    if not over_nothing.allows(order) { continue }
    over_secrets.give(order)
    if over_secrets.world.places.value != full.places {
      _ = over_secrets.undo()
      continue
    }

    over_nothing.give(order)
    expect over_secrets.knowledge == over_nothing.knowledge
  }

  expect all_they_get(over_secrets) == all_they_get(over_nothing)
}

test "three searches over a vault look like three over nothing, and roll the same" {
  no_vault = bog_map.replace("Vault |", "# Vault |")
  (over_vault, over_nothing) = (carry_on(in_bog(1), "hhh"), carry_on(in_bog(1, no_vault), "hhh"))
  expect all_they_get(over_vault) == all_they_get(over_nothing)
  for journey in [over_vault, over_nothing] {
    expect log_of(journey).texts().filter(text => text.starts_with("Search"))
      == ["Search: rolled 71.", "Search: rolled 53.", "Search: rolled 58."]
  }
}

// An island alone, and the same one near land. The party can't leave it, and can see two cells out
// to sea.
fn islands() -> (Campaign, Campaign) {
  sea = "~ ~ ~ ~ ~ ~ ~"
  rows = [sea, sea, "~ ~ m n f ~ ~", "~ ~ . m m ~ ~", "~ ~ f m n ~ ~", sea, sea]
  alone = Scene {
    map: rows.join("\n"),
    start: "4,4",
    maze_lost: 50,
    groups: "Goat | b | a goat | 5,4 | 2",
  }

  near_land = Scene {
    ..alone,
    map: "n n n n n n n n n\n".repeat(2) + rows.map(row => "f {row} .").join("\n"),
    start: "5,6",
    places: "Tower | T | 1,6 | landmark",
    groups: "Goat | b | a goat | 6,6 | 2\nGiant | g | a giant | 9,6",
  }

  (alone.campaign(), near_land.campaign())
}

test "the players can't tell what lies beyond their sight, or where on the map they are" (
  seed: Int,
  orders: List<Order>,
) {
  (alone, near_land) = islands()
  expect all_they_get(travel(near_land, seed, orders)) == all_they_get(travel(alone, seed, orders))
}

// This has room for both of the game master's maps.
const wide_screen = (132, 24)

const shared_keys: List<Text> = [
  "w", "e", "a", "d", "z", "x", "w", "e", "a", "d", "z", "x", "s", "c", "f", "h", "u", "o", "m",
  "\x1b[A", "\x1b[C", "\x1b[5~",
]

// Turns in the game master's view, each followed by one in the players'. She also uses `her_keys`.
fn random_keys(seed: Int, her_keys: [Text]) -> List<Text> {
  hers = shared_keys
    + her_keys
    + ["?p", "gp\x1b", "i]\r", "i-\x1b", "nhidden\r", "nhidden\x1b", "lp\x1b"]
  theirs = shared_keys + ["?", "?", "r", "g", "i", "k", "l", "nHi\r"]
  var rng = random.new(seed), keys = List<Text>()
  for _ in 0..3 {
    keys += rng.sample(hers, 3) + ["p"] + rng.sample(theirs, 4)

    // If the help is open, the first of these only closes it.
    keys += ["G", "G"]
  }

  keys + ["p"]
}

// The screen after each key that leaves the players' view showing, and then their diary.
fn all_they_watch(
  take campaign: Campaign,
  seed: Int,
  keys: [Text],
) -> (List<List<List<Run>>>, Text) {
  var sitting = Sitting(App { journey: Journey.new(campaign, seed) }, wide_screen)
  var screens = List<List<List<Run>>>()
  for key in keys {
    frame = sitting.press(key)
    if not frame.text().contains("GAME MASTER ONLY") { screens.push(frame.runs()) }
  }

  expect screens.size >= 16
  (screens, export.markdown(sitting.app.journey.knowledge, sitting.app.journey.diary))
}

test "no key shows the players a secret" (seed: Int) {
  keys = random_keys(seed, ["r", "gk", "gk"])
  expect all_they_watch(sample_with_other_secrets(), seed, keys)
    == all_they_watch(sample_with_deep_secrets(), seed, keys)
}

test "the players can't tell what she has noted, or that she has" (seed: Int) {
  // Undo would take back her note in one journey, and the step before it in the other.
  keys = random_keys(seed, ["r", "l\r"]).map(key => if key == "u" { "s" } else { "{key}" })
  with_notes = keys.map(key => if key == "p" { "nThe {seed} follow.\rp" } else { "{key}" })
  expect all_they_watch(sample(), seed, with_notes) == all_they_watch(sample(), seed, keys)
}

test "no key shows the players what's out of sight, or their true cell" (seed: Int) {
  (alone, near_land) = islands()
  keys = random_keys(seed, ["r"])
  expect all_they_watch(near_land, seed, keys) == all_they_watch(alone, seed, keys)
}

test "no key shows the players that they've veered" (seed: Int) {
  // The edge is too far off to be seen.
  lost = Scene { map: "{"m".repeat(49)}\n".repeat(49), start: "25,25", maze_sight: 1 }
  sure = Scene { ..lost, maze_lost: 0 }
  keys = random_keys(seed, [])
  expect all_they_watch(lost.campaign(), seed, keys) == all_they_watch(sure.campaign(), seed, keys)
}

test "nothing of the game master's view is left in the players'" (seed: Int) {
  var rng = random.new(seed)
  var sitting =
    Sitting(App { journey: Journey.new(random_scene(edit rng).campaign(), seed) }, wide_screen)
  for key in random_keys(seed, ["r", "gk", "l\r"]) {
    frame = sitting.press(key)
    text = frame.text()
    if text.contains("GAME MASTER ONLY") { continue }
    for secret in [
      "hidden", "Vorn", "Wolf", "Scout", "Troll", "Ogre", "Guard", "veer", "think", "rolled",
    ] {
      expect not text.contains(secret)
    }

    journey = sitting.app.journey
    for index, place in journey.world.places.value {
      if place.visibility is :secret and not journey.orders().has(:lead(index)) {
        expect not text.contains(place.sign.name)
      }
    }

    if key != "p" { continue }
    camera = Camera { zoom: sitting.app.camera.zoom }
    var fresh =
      Sitting(App { journey: sitting.app.journey, audience: :players, camera }, wide_screen)
    expect frame.runs() == fresh.press("").runs()
  }
}

// The players' screens, as the terminal draws them over the game master's, and the diary's file.
fn all_the_players_get(folder: Str, map: Str) -> (List<List<List<Run>>>, Text?) {
  program = start("{folder} --map {map} --tables tables.txt --seed 1")
  var screens = List<List<List<Run>>>()
  for keys in ["ddop", "?", "?e", "o", "Ggkp", "u", "G?pp", "Gi]\rrp", "c", "o"] {
    press(program, keys, "PLAYERS' VIEW")
    _ = tasks.sleep(1s)
    screens.push(frame(program).runs())
  }

  expect quit(program) == 0
  (screens, scenarios.read_file("{folder}/players-diary.md"))
}

test "the terminal and the diary's file give the players no secret" with scenarios {
  with_sample(() => {
    other = sample_map()
      .replace("Vorn", "Zed")
      .replace("Wolf pack", "Dogs")
      .replace("The reeve", "A spy")
      .replace("12,5  | secret", "5,8 | secret")
    scenarios.write_file("other.txt", other)
    theirs = all_the_players_get("trip", "map.txt")
    expect theirs.1 is not none and theirs == all_the_players_get("other", "other.txt")
  })
}
