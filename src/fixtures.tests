// Campaigns for tests to share.
import ./campaign/campaign { Campaign }
import ./journey { Journey }
import ./keys

const sample_map_bytes: [u8] = embed "../sample/map.txt"
const sample_tables_bytes: [u8] = embed "../sample/tables.txt"

pub fn sample_map() -> Text { sample_map_bytes.utf8_lossy() }

pub fn sample_tables() -> Text { sample_tables_bytes.utf8_lossy() }

pub fn sample() -> Campaign { campaign.parse(sample_map(), sample_tables()) }

// A small campaign in which nothing happens by chance, unless a test says so.
pub data Scene {
  map: Text = ". . . . . . .",
  start: Text = "1,1",
  weather: Text = "clear | 1000 | clear 1",
  supplies: Text = "food 100; water 100",
  places: Text = "",
  groups: Text = "",
  maze_lost: Int = 100,
  maze_sight: Int = 0,
  seed: Int = 1,
}

pub fn Scene.campaign(self) -> Campaign {
  campaign.parse(
    """
      [map]
      {@map}
      [party]
      start    | supplies
      {@start} | {@supplies}
      [places]
      name | symbol | at | kind | note
      {@places}
      [groups]
      name | symbol | looks | at | pace | terrain | hunts | route | stealthy | note
      {@groups}
      """,
    """
      [day]
      dawn | dusk | forage hours | night lost
      6    | 20   | 3            | 30
      [supplies]
      name  | daily | slows
      food  | 4     | 1
      water | 2     | 2
      [terrain]
      name   | symbol | hours | sight | forage            | lost
      plains | .      | 2
      forest | f      | 4     | 0     | food 5; water 1d6
      hills  | n      | 3     | 2
      maze   | m      | 2     | {@maze_sight} |           | {@maze_lost}
      quick  | q      | 1
      water  | ~      | impassable
      [weather]
      name | lasts | next | slows | sight | lost
      {@weather}
      """,
  )
}

// Starts a journey, and gives the orders that these keys stand for.
pub fn play(scene: Scene, typed: Str) -> Journey {
  var journey = Journey.new(scene.campaign(), scene.seed)
  for key in typed.chars {
    journey.give(keys.order_for(key) else panic("{key} isn't an order"))
  }

  journey
}
