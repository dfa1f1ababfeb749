import ./journey { Journey }
import ./testing/fixtures { Scene, play }

// The party's chart of the row that they started in, from 3 cells west to 6 east.
fn charted_row(journey: Journey) -> Text {
  var row = ""
  for q in -3..=6 {
    row.push_char(journey.knowledge.chart.get(Hex { q, r: 0 })?.symbol else '_')
  }

  row
}

test "the terrain that they stand in says how far they see" {
  scene = Scene { map: ". . f n . ~ . .", start: "2,1" }
  expect charted_row(play(scene, "")) == "__..f_____"
  expect charted_row(play(scene, "d")) == "__..f_____"
  expect charted_row(play(scene, "dd")) == "__..fn.~__"
}

test "they see every cell in range, and none beyond it" {
  map = ". . . . . . .\n".repeat(3) + ". . . n . . .\n" + ". . . . . . .\n".repeat(3)
  cells = play(Scene { map, start: "4,4" }, "").knowledge.chart.cells()
  expect cells.size == 19 and cells.all(cell => hex.origin.distance(cell) <= 2)
}

test "fog hides what's around them until it lifts" {
  scene = Scene { map: "n . f", weather: "fog | 2 | clear 1 | | 0\nclear | 9 | clear 1" }
  expect charted_row(play(scene, "s")) == "___n______"
  expect charted_row(play(scene, "ss")) == "___n.f____"
}

test "from dusk to dawn they see only their own cell" {
  scene = Scene { map: ". . f" }
  expect charted_row(play(scene, "s".repeat(11) + "d")) == "___..f____"
  expect charted_row(play(scene, "s".repeat(12) + "d" + "s".repeat(9))) == "___.._____"
  expect charted_row(play(scene, "s".repeat(12) + "d" + "s".repeat(10))) == "___..f____"
}

test "they chart what blocks their way, even unseen" {
  expect charted_row(play(Scene { map: "f ~" }, "")) == "___f______"
  expect charted_row(play(Scene { map: "f ~" }, "da")) == "__×f~_____"
}
