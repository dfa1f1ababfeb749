// Where the party believes that it is, and where it draws the places that it sees.
import ./common/hex { Hex }
import ./journey { Journey }
import ./players/map
import ./testing/fixtures { Scene, play }
import ./testing/records { diary_of, pinned }

// They leave the inn, veer out of the maze, and come back to the inn from the side.
const inn_by_maze = Scene {
  map: ". . . .\n. m . .\n. . . .",
  start: "3,2",
  places: "Inn | I | 3,2 | site",
}

test "coming on a place that they've charted tells them where they are" (seed: Int) {
  scene = Scene { ..inn_by_maze, seed }
  lost = play(scene, "ad")
  expect lost.gap() == 1 and lost.knowledge.at == hex.origin

  home = play(scene, if lost.world.veer is :left { "adx" } else { "ade" })
  expect home.gap() == 0
  expect diary_of(home).texts().last() == "We are at Inn! We aren't where we thought we were."
  expect home.knowledge.chart.get(hex.origin)?.name == "plains"
}

test "a place that's found while lost is charted where they believe they are" (seed: Int) {
  places = "Cave | C | 3,1 | site\nPit | P | 3,3 | site"
  journey = play(Scene { ..inn_by_maze, start: "2,2", places, seed }, "d")
  expect journey.knowledge.pins.value.values().map(pin => pin.at) == [Hex { q: 1, r: 0 }]
  expect journey.gap() == 1 and journey.world.veer is :straight
}

test "a guide closes the gap, and they redraw what's in sight" (seed: Int) {
  places = "Cave | C | 3,1 | site\nPit | P | 3,3 | site"
  journey = play(Scene { ..inn_by_maze, start: "2,2", places, seed }, "dr")
  expect journey.gap() == 0 and journey.world.hour == 8
  expect journey.knowledge.pins.value.values().map(pin => pin.at) == [journey.knowledge.at]
  for glimpse in journey.knowledge.sight.glimpses {
    expect journey.knowledge.chart.get(journey.knowledge.at.plus(glimpse.offset)) == glimpse.ground
  }
}

test "the map doesn't turn when they know where they are, veer and are blocked" (seed: Int) {
  // They see the forest to the west. Either veer from the east leads into water.
  journey = play(Scene { map: ". . ~\nf m .\n. . ~", start: "2,2", maze_sight: 1, seed }, "rd")
  expect journey.world.veer is not :straight and journey.gap() == 0
  expect journey.knowledge.chart.get(Hex { q: -1, r: 0 })?.name == "forest"
}

// The cells of the players' map that show this symbol.
fn drawn_at(journey: Journey, symbol: Char) -> List<Hex> {
  marks = map.marks(journey.knowledge, journey.diary)
  marks.cells.keys().filter(cell => marks.at(cell).any(mark => mark.symbol == symbol))
}

test "a landmark stays where they drew it, and only there, when they veer" (seed: Int) {
  // They can see the tower from every cell. In the second map, the veer leads into water.
  land = each("m m m\nm m m\nm m m", "m m ~\nm m m\nm m ~")
  places = "Tower | T | 1,2 | landmark"
  scene = Scene { map: land, start: "2,2", places, maze_sight: 3, seed }
  lost = play(scene, each("d", "rd"))
  expect lost.world.veer is not :straight and lost.knowledge.sight.places.size == 1
  expect pinned(lost, "Tower") == Hex { q: -1, r: 0 }
  expect drawn_at(lost, 'T') == [Hex { q: -1, r: 0 }]
}
