import ./journey { Journey }
import ./testing/fixtures { Scene, play }
import ./testing/records { diary_of, log_of, pinned }

// The party's chart of the row that they started in, from 3 cells west to 6 east.
fn charted_row(journey: Journey) -> Text {
  var row = ""
  for q in -3..=6 {
    row.push_char(journey.knowledge.chart.get(Hex { q, r: 0 })?.symbol else '_')
  }

  row
}

test "the terrain that they stand in says how far they see" {
  scene = Scene { map: ". . f n . ~ . .", start: "2,1" }
  expect charted_row(play(scene, "")) == "__..f_____"
  expect charted_row(play(scene, "d")) == "__..f_____"
  expect charted_row(play(scene, "dd")) == "__..fn.~__"
}

test "they see every cell in range, and none beyond it" {
  map = ". . . . . . .\n".repeat(3) + ". . . n . . .\n" + ". . . . . . .\n".repeat(3)
  cells = play(Scene { map, start: "4,4" }, "").knowledge.chart.cells()
  expect cells.size == 19 and cells.all(cell => hex.origin.distance(cell) <= 2)
}

test "fog hides what's around them until it lifts" {
  scene = Scene { map: "n . f", weather: "fog | 2 | clear 1 | | 0\nclear | 9 | clear 1" }
  expect charted_row(play(scene, "s")) == "___n______"
  expect charted_row(play(scene, "ss")) == "___n.f____"
}

test "from dusk to dawn they see only their own cell" {
  scene = Scene { map: ". . f" }
  expect charted_row(play(scene, "s".repeat(11) + "d")) == "___..f____"
  expect charted_row(play(scene, "s".repeat(12) + "d" + "s".repeat(9))) == "___.._____"
  expect charted_row(play(scene, "s".repeat(12) + "d" + "s".repeat(10))) == "___..f____"
}

test "they chart what blocks their way, even unseen" {
  expect charted_row(play(Scene { map: "f ~" }, "")) == "___f______"
  expect charted_row(play(Scene { map: "f ~" }, "da")) == "__×f~_____"
}

test "the chart of a party that never veers is true, and has just the cells that came in sight" (
  seed: Int,
  marches: List<hex.Direction>,
) {
  // Every march takes an hour here, so the test sees each cell that they look from.
  scene = Scene { map: "q q ~ q q\nq ~ q q q\nq q q q ~\nq q q q q", start: "3,3", seed }
  var journey = Journey.new(scene.campaign(), seed), in_sight = Set<Hex>()
  start = journey.world.at
  for step in 0..=min(marches.size, 30) {
    if step > 0 {
      in_sight.add(journey.world.at.neighbor(marches[step - 1]))
      journey.give(:spend_time(:march(marches[step - 1])))
    }

    now = journey.world
    in_sight.add(now.at)
    for direction in hex.Direction.all {
      cell = now.at.neighbor(direction)
      if 6 <= now.hour % 24 < 20 and now.campaign.land.terrain_at(cell) is not none {
        in_sight.add(cell)
      }
    }
  }

  chart = journey.knowledge.chart
  expect Set.of(chart.cells().map(cell => start.plus(cell))) == in_sight
  for cell in in_sight {
    truth = journey.world.campaign.land.terrain_at(cell)?.ground.name else "the edge of the map"
    expect chart.get(cell.minus(start))?.name == truth
  }
}

const three_kinds = """
  Tower | T | 3,1 | landmark | has a ghost
  Ruin  | R | 2,1 | site
  Hoard | H | 2,1 | secret   | 900 gold
  """

test "a landmark is seen from afar, a site on entering, and a secret not by itself" {
  scene = Scene { map: "n . .", places: three_kinds }
  expect play(scene, "").knowledge.pins.value.keys() == ["Tower"]

  journey = play(scene, "dd")
  expect pinned(journey, "Ruin") == Hex { q: 1, r: 0 } and pinned(journey, "Hoard") is none
  expect diary_of(journey).skip(1).texts() == [
    "We sight Tower, at 2E.",
    "We march east: plains.",
    "We are at Ruin.",
    "We march east: plains.",
    "We are at Tower.",
  ]
  expect log_of(journey).secret().texts() == ["Hidden here: Hoard. 900 gold", "Tower: has a ghost"]
}

test "the party notes a group once as it comes into sight, by its looks" {
  scene = Scene { map: "n . . . .", groups: "Vorn | v | six riders | 4,1 | 1 | | | 2,1" }
  expect diary_of(play(scene, "")).about("We see").texts().is_empty()
  expect diary_of(play(scene, "sss")).about("We see").texts() == ["We see six riders, at 2E."]
}

test "the party notes a group that's in sight as it sets out" {
  expect diary_of(play(Scene { groups: "Vorn | v | six riders | 2,1" }, "s"))
      .about("We see")
      .texts()
    == ["We see six riders, at 1E."]
}

test "a stealthy group isn't seen from another cell" {
  scene = Scene { groups: "Spy | s | a peddler | 2,1 | | | | | yes" }
  expect play(scene, "s").knowledge == play(Scene {}, "s").knowledge
}
