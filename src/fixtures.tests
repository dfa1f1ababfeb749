// Campaigns for tests to share.
import ./campaign/campaign { Campaign }
import ./journey { Journey }
import ./keys

const sample_map_bytes: [u8] = embed "../sample/map.txt"
const sample_tables_bytes: [u8] = embed "../sample/tables.txt"

pub fn sample_map() -> Text { sample_map_bytes.utf8_lossy() }

pub fn sample_tables() -> Text { sample_tables_bytes.utf8_lossy() }

pub fn sample() -> Campaign { campaign.parse(sample_map(), sample_tables()) }

// A small campaign in which nothing happens by chance, unless a test says so.
pub data Scene {
  map: Text = ". . . . . . .",
  start: Text = "1,1",
  weather: Text = "clear | 1000 | clear 1",
  seed: Int = 1,
}

pub fn Scene.campaign(self) -> Campaign {
  campaign.parse(
    "[map]\n{@map}\n[party]\nstart\n{@start}",
    """
      [day]
      dawn | dusk
      6    | 20
      [terrain]
      name   | symbol | hours
      plains | .      | 2
      forest | f      | 4
      water  | ~      | impassable
      [weather]
      name | lasts | next | slows
      {@weather}
      """,
  )
}

// Starts a journey, and gives the orders that these keys stand for.
pub fn play(scene: Scene, typed: Str) -> Journey {
  var journey = Journey.new(scene.campaign(), scene.seed)
  for key in typed.chars {
    journey.give(keys.order_for(key) else panic("{key} isn't an order"))
  }

  journey
}
