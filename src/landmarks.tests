// Marches that are making for a landmark in the next cell, and those that only nearly are.
import ./campaign/campaign
import ./journey { Journey }
import ./testing/fixtures { Scene, carry_on, map_by_tower, play, sample_tables }
import ./testing/records { diary_of, log_of }

const moor_tables = """
  [day]
  dawn | dusk | forage hours
  6    | 20   | 4
  [supplies]
  name | daily
  food | 1
  [terrain]
  name | symbol | hours      | lost | sight
  moor | m      | 2          | 100  | 2
  lake | ~      | impassable
  [weather]
  name  | lasts | sight | next
  clear | 1000  |       | clear 1
  """

const moor_map = """
  [map]
  m m m m m
   m m m m m
  m m m m m
   m ~ m m m
  m m m m m
  [party]
  start | supplies
  3,3   | food 9
  [places]
  name   | symbol | at  | kind
  Tower  | T      | 4,3 | landmark
  Oak    | O      | 4,3 | landmark
  Hut    | H      | 2,3 | site
  Beacon | B      | 2,4 | landmark
  Cairn  | C      | 4,1 | landmark
  """

const first_veer = "They veer right (100% lost, rolled 71)."

fn on_moor(typed: Str, tables: Str = moor_tables, map: Str = moor_map) -> Journey {
  carry_on(Journey.new(campaign.parse(map, tables), 1), typed)
}

fn cell(journey: Journey) -> Text { journey.world.at.grid_name() }

test "a march at the Broken Tower gets there, and only the game master reads why" {
  journey = carry_on(Journey.new(campaign.parse(map_by_tower(), sample_tables()), 9), "a")
  expect log_of(journey).secret().timed()[0] == (6, "On course (making for Broken Tower).")
  expect diary_of(journey).at(10).texts() == ["We march west: hills.", "We are at Broken Tower."]
  expect diary_of(journey).about("making").texts().is_empty()
}

test "it makes no roll, and the log names the cell's first landmark" {
  journey = on_moor("dh")
  expect log_of(journey).secret().timed()
    == [(6, "On course (making for Tower)."), (12, "Search: rolled 71.")]
  expect diary_of(journey).at(8).texts()
    == ["We march east: moor.", "We are at Tower.", "We are at Oak."]
}

test "a landmark on impassable ground stops them as usual" {
  journey = on_moor("z")
  expect log_of(journey).secret().timed() == [(6, "On course (making for Beacon).")]
  expect diary_of(journey).at(7).texts() == ["We can't go southwest: lake."]
    and cell(journey) == "3,3"
}

test "dusk on the way doesn't turn it, but a march that begins in the dark rolls" {
  late = on_moor("s".repeat(13) + "d")
  expect log_of(late).secret().timed() == [(19, "On course (making for Tower).")]
  expect diary_of(late).at(20).texts() == ["Supper: -1 food."]
  expect diary_of(late).at(21).texts().has("We are at Tower.")

  dark = on_moor("s".repeat(14) + "d")
  expect log_of(dark).secret().timed() == [(20, first_veer)] and cell(dark) == "3,4"
}

test "a march rolls if the weather or their terrain hides the landmark" {
  (clear, blind) = each(("1000  |       |", "1000 | 0 |"), ("100  | 2", "100 | 0"))
  journey = on_moor("d", moor_tables.replace(clear, blind))
  expect log_of(journey).secret().timed() == [(6, first_veer)] and cell(journey) == "3,4"
}

test "a march toward a site, or a landmark that's two cells off, rolls" {
  (typed, end) = each(("a", "2,2"), ("e", "4,3"))
  expect log_of(on_moor(typed)).secret().timed()[0] == (6, first_veer)
    and cell(on_moor(typed)) == end
}

test "a party that's already veering carries on past a landmark" {
  expect cell(on_moor("w")) == "3,2"
  journey = on_moor("wx")
  expect log_of(journey).secret().timed() == [(6, first_veer)] and cell(journey) == "3,3"
  expect journey.world.hour == 10
}

// The party is in the middle of a maze, sees one cell, and veers whenever it rolls.
fn maze_with(places: Str, seed: Int) -> Scene {
  Scene { map: "m m m m m\n".repeat(5), start: "3,3", maze_sight: 1, places, seed }
}

const tower_to_the_east = "Tower | T | 4,3 | landmark"

test "fog on the way doesn't turn it" (seed: Int) {
  weather = "clear | 1 | fog 1\nfog | 99 | fog 1 | | 0"
  journey = play(Scene { ..maze_with(tower_to_the_east, seed), weather }, "d")
  expect diary_of(journey).at(7).texts() == ["The weather turns: fog."] and cell(journey) == "4,3"
}

test "an interrupted march keeps its course, but one that's given up begins afresh" (seed: Int) {
  // They set out at 19:00, and the wolf stops them at dusk.
  groups = "Wolf | w | a wolf | 2,3 | 14 | | 1"
  stopped = play(Scene { ..maze_with(tower_to_the_east, seed), groups }, "s".repeat(13) + "d")
  expect stopped.world.hour == 20 and stopped.world.interrupted is not none

  resumed = carry_on(stopped, "d")
  expect cell(resumed) == "4,3"
    and log_of(resumed).secret().timed() == log_of(stopped).secret().timed()
  expect log_of(carry_on(stopped, "sd")).secret().timed().last() is some((21, text))
    and text.contains("They veer")
}

test "a veer that began in the dark isn't mended by taking the march up at dawn" (seed: Int) {
  groups = "Wolf | w | a wolf | 2,3 | 24 | | 1"
  stopped = play(Scene { ..maze_with(tower_to_the_east, seed), groups }, "s".repeat(23) + "d")
  expect stopped.world.hour == 30 and stopped.world.interrupted is not none
  expect carry_on(stopped, "d").gap() == 1
}

test "there's no entry on terrain where nobody gets lost" {
  journey = play(Scene { ..maze_with(tower_to_the_east, 1), maze_lost: 0 }, "d")
  expect cell(journey) == "4,3" and log_of(journey).secret().texts().is_empty()
}

test "the log passes over a site or a secret that comes before the landmark" {
  places = "Inn | I | 4,3 | site\nHoard | H | 4,3 | secret\n{tower_to_the_east}"
  expect log_of(play(maze_with(places, 1), "d")).secret().timed()[0]
    == (6, "On course (making for Tower).")
}

test "a march toward a found secret or a lead rolls" (seed: Int) {
  found = play(maze_with("Hoard | H | 3,3 | secret\n{tower_to_the_east}", seed), "hda")
  expect found.knowledge.pins.value.has("Hoard") and found.gap() == 1

  var told = play(Scene { ..maze_with(tower_to_the_east, seed), maze_sight: 0 }, "")
  told.give(:lead(0))
  expect carry_on(told, "d").gap() == 1
}

test "a march is rolled for as if no place that they can't see were there" (seed: Int) {
  (kind, maze_sight, waits) =
    each(("site", 1, 0), ("secret", 1, 0), ("landmark", 0, 0), ("landmark", 1, 14))
  (bare, full) = ("", "Place | P | 4,3 | {kind}")
  courses = [bare, full].map(places => {
    scene = Scene { ..maze_with(places, seed), maze_sight, maze_lost: 50 }
    log_of(play(scene, "s".repeat(waits) + "d")).secret().texts()[0]
  })

  expect courses[0].contains("rolled") and courses[1] == courses[0]
}
