import ./journey { Journey }
import ./testing/fixtures { Scene, play }

// Everyone gets lost in the maze, which looks the same all over.
const maze = "m m m m m m m m m\n".repeat(9)

fn in_maze(seed: Int, typed: Str) -> Journey {
  play(Scene { map: maze, start: "5,5", seed }, typed)
}

test "a lost party keeps veering to one side, and believes that it went straight" (seed: Int) {
  journey = in_maze(seed, "ddd")
  expect journey.knowledge.at == Hex { q: 3, r: 0 }
  expect journey.world.at.grid_name() == if journey.world.veer is :left { "6,2" } else { "6,8" }
  expect journey.gap() == 3
}

test "the players can't tell a veer from a straight march" (seed: Int) {
  lost = in_maze(seed, "dxzc")
  sure = play(Scene { map: maze, start: "5,5", seed, maze_lost: 0 }, "dxzc")
  expect lost.gap() > 0 and sure.gap() == 0
  expect lost.knowledge == sure.knowledge and lost.diary == sure.diary
}

test "what a veering party sees is placed by its own sense of direction" (seed: Int) {
  // Whichever way they veer, they come out facing water, and think that it's to the east.
  map = ". . . ~\n. . . .\n. . m .\n. . . .\n. . . ~"
  journey = play(Scene { map, start: "3,3", seed }, "d")
  chart = journey.knowledge.chart
  expect chart.get(Hex { q: 2, r: 0 })?.name == "water" and chart.get(hex.origin)?.name == "maze"
}

test "a night's camp or safe terrain ends a veer, but doesn't close the gap" (seed: Int) {
  camped = in_maze(seed, "dc")
  expect camped.world.veer is :straight and camped.gap() == 1

  walked = play(Scene { map: ". . . .\n. m . .\n. . . .", start: "2,2", seed }, "dd")
  expect walked.world.veer is :straight and walked.gap() == 1 and walked.world.at.column() == 4
}

// Returns how many of 400 parties veer left on their first march, and how many veer right.
fn veers(scene: Scene, before: Str) -> (Int, Int) {
  all = List.filled_by(400, seed => play(Scene { ..scene, seed }, before + "d").world.veer)
  (all.count(veer => veer is :left), all.count(veer => veer is :right))
}

test "the chances of terrain, weather and night add up" {
  scene = Scene { map: maze, start: "5,5", maze_lost: 20 }
  (left, right) = veers(scene, "")
  expect 20 < left < 60 and 20 < right < 60

  // The fixtures' night adds 30.
  mist = "mist | 99 | mist 1 | | | 50"
  (night_left, night_right) = veers(Scene { ..scene, weather: mist }, "s".repeat(14))
  expect night_left + night_right == 400
  expect veers(Scene { ..scene, weather: mist, maze_lost: 0 }, "s".repeat(14)) == (0, 0)
}
