// Campaigns for tests to share.
import json
import random { Rng }
import ../campaign/campaign { Campaign }
import ../journey { Journey, Order }
import ../keys

const sample_map_bytes: [u8] = embed "../../sample/map.txt"
const sample_tables_bytes: [u8] = embed "../../sample/tables.txt"

pub fn sample_map() -> Text { sample_map_bytes.utf8_lossy() }

pub fn sample_tables() -> Text { sample_tables_bytes.utf8_lossy() }

pub fn sample() -> Campaign { campaign.parse(sample_map(), sample_tables()) }

// The party starts one cell east of the Broken Tower.
pub fn map_by_tower() -> Text { sample_map().replace("4,8   | food", "11,5  | food") }

// A save as it was written before the landmark rule, with the sample's tables and orders in JSON.
pub fn old_save(map: Str, seed: Int, orders: [Str]) -> List<u8> {
  concat([
    `{"map":`,
    json.encode(map),
    `,"tables":`,
    json.encode(sample_tables()),
    `,"seed":`,
    "{seed}",
    `,"orders":[`,
    orders.join(","),
    `]}`,
  ])
}

// An old save, after a march at the tower and a search.
pub fn old_save_by_tower(seed: Int) -> List<u8> {
  old_save(map_by_tower(), seed, [`{"spend_time":{"march":"west"}}`, `{"spend_time":"search"}`])
}

pub const bog_tables = """
  [day]
  dawn | dusk | forage hours
  6    | 20   | 4
  [supplies]
  name | daily
  food | 1
  [terrain]
  name | symbol | hours | lost | sight
  road | =      | 1     |      | 1
  bog  | b      | 1     | 100  | 0
  [weather]
  name  | lasts | next
  clear | 1000  | clear 1
  """

// The party starts in a bog, on top of the vault, and always veers as it leaves.
pub const bog_map = """
  [map]
  = = = = = =
   = = = = = =
  = = b = = =
   = = = = = =
  [party]
  start | supplies
  3,3   | food 9
  [places]
  name  | symbol | at  | kind   | find | note
  Hut   | H      | 3,2 | site   |      | Empty.
  Cache | V      | 5,2 | secret |      | Gold.
  Vault | U      | 3,3 | secret | 40   | Bones.
  """

// A small campaign in which nothing happens by chance, unless a test says so.
pub data Scene {
  map: Text = ". . . . . . .",
  start: Text = "1,1",
  weather: Text = "clear | 1000 | clear 1",
  supplies: Text = "food 100; water 100",
  places: Text = "",
  groups: Text = "",
  maze_lost: Int = 100,
  maze_sight: Int = 0,
  seed: Int = 1,
}

pub fn Scene.campaign(self) -> Campaign {
  campaign.parse(
    """
      [map]
      {@map}
      [party]
      start    | supplies
      {@start} | {@supplies}
      [places]
      name | symbol | at | kind | note | find
      {@places}
      [groups]
      name | symbol | looks | at | pace | terrain | hunts | route | stealthy | note
      {@groups}
      """,
    """
      [day]
      dawn | dusk | forage hours | night lost
      6    | 20   | 3            | 30
      [supplies]
      name  | daily | slows
      food  | 4     | 1
      water | 2     | 2
      [terrain]
      name   | symbol | hours | sight | forage            | lost
      plains | .      | 2
      forest | f      | 4     | 0     | food 5; water 1d6
      hills  | n      | 3     | 2
      maze   | m      | 2     | {@maze_sight} |           | {@maze_lost}
      quick  | q      | 1
      water  | ~      | impassable
      [weather]
      name | lasts | next | slows | sight | lost
      {@weather}
      """,
  )
}

// The party starts in the one cell of maze, and always veers as it leaves. With this seed, a march
// east ends at 3,3, and they believe that they're at 3,2.
pub const small_maze: Scene = Scene { map: "f f f\nf m .\nf f f", start: "2,2" }

// On a march east they veer right, and then have the tower on their left hand and the riders
// straight ahead.
pub const maze_with_a_view: Scene = Scene {
  map: "f m f f\n f . f f\nf f . f",
  start: "2,1",
  places: "Tower | T | 3,2 | landmark",
  groups: "Vorn | v | six riders | 3,3",
}

// Starts a journey, and gives the orders that these keys stand for.
pub fn play(scene: Scene, typed: Str) -> Journey {
  carry_on(Journey.new(scene.campaign(), scene.seed), typed)
}

pub fn carry_on(take journey: Journey, typed: Str) -> Journey {
  for key in typed.chars {
    journey.give(keys.order_for(key) else panic("{key} isn't an order"))
  }

  journey
}

pub fn in_bog(seed: Int, map: Str = bog_map) -> Journey {
  Journey.new(campaign.parse(map, bog_tables), seed)
}

// A small, crowded wilderness, in which a party soon gets lost, runs short and is interrupted.
pub fn random_scene(edit rng: Rng) -> Scene {
  var rows = List<Text>(), open_cells = List<Text>()
  for row in 1..=6 {
    var line = ""
    for column in 1..=6 {
      symbol = if row == column { 'm' } else { "mmmmnn.fq~".char_list()[rng.below(10)] }
      line.push_char(symbol)
      if symbol != '~' { open_cells.push("{column},{row}") }
    }

    rows.push(line)
  }

  at = List.filled_by(12, _ => open_cells[rng.below(open_cells.size)])

  // Every cell has something to search for.
  crypts = open_cells.map(cell => "Crypt {cell} | C | {cell} | secret | hidden | {rng.below(101)}")
  Scene {
    map: rows.join("\n"),
    start: at[0],
    weather: """
      clear | 2d8 | clear 1; rain 2; fog 1
      rain  | 1d6 | clear 2; fog 1 | 1 | 1 | 10
      fog   | 1d4 | clear 1        |   | 0 | 30
      """,
    supplies: "food {rng.below(20)}; water {rng.below(10)}",
    places: """
      Tower | T | {at[1]} | landmark | hidden ghost
      Spire | S | {at[2]} | landmark
      Inn   | I | {at[3]} | site     | hidden cellar
      Well  | W | {at[4]} | site
      Hoard | H | {at[5]} | secret   | hidden gold
      {crypts.join("\n")}
      """,
    groups: """
      Vorn  | v | riders  | {at[6]}  | 2 |      | 3 | |     | hidden toll
      Wolf  | w | a wolf  | {at[7]}  | 1 |      | 2 | | yes
      Scout | s | riders  | {at[8]}  | 3
      Troll | t | a giant | {at[9]}  |   |      |   | | yes
      Ogre  | o | an ogre | {at[10]}
      Guard | g | a guard | 1,1      | 2 | maze; hills; plains; forest; quick; water | | 6,6
      """,
    maze_lost: 40,
    maze_sight: rng.below(4),
    seed: rng.below(1 << 48),
  }
}

// Most of these are marches. The journey may not allow it.
pub fn random_order(edit rng: Rng) -> Order {
  letters = "weadzxweadzxweadzxscfhhrignNlll".char_list()
  match letters[rng.below(letters.size)] {
    'i' => :restock(rng.below(2), rng.between(-5, 9))
    'g' => :disband(rng.below(6))
    'l' => :lead(rng.below(6))
    'n' => :players_note("Our feet hurt.")
    'N' => :secret_note("A hidden spy follows.")
    key => keys.order_for(key) else panic("{key} isn't an order")
  }
}
