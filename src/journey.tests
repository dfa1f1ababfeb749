import ./testing/fixtures { Scene, play, sample }
import ./testing/records { log_of }

test "a march takes the hours of the terrain that it enters" {
  journey = play(Scene { map: ". . f ." }, "dd")
  expect journey.world.at.grid_name() == "3,1"
  expect journey.log[1..].map(entry => (entry.hour, entry.at.grid_name(), entry.text))
    == [(8, "2,1", "We march east: plains."), (12, "3,1", "We march east: forest.")]
}

test "finding the way blocked takes an hour, and goes nowhere" {
  journey = play(Scene { map: ". ~" }, "da")
  expect journey.world.at.grid_name() == "1,1" and journey.world.hour == 8
  expect log_of(journey).skip(1).texts()
    == ["We can't go east: water.", "We can't go west: the edge of the map."]
}

test "a wait is an hour, and a camp lasts until the next dawn" {
  expect play(Scene {}, "ss").world.hour == 8
  expect play(Scene {}, each("c", "sc", "s".repeat(23) + "c")).world.hour == 30
}

// The dice can't be compared, but they show in what happens next.
fn is_alike(a: Journey, b: Journey) -> Bool {
  a.log == b.log
    and a.world.hour == b.world.hour
    and a.world.pack == b.world.pack
    and a.knowledge == b.knowledge
    and a.diary == b.diary
    and a.world.roamers == b.world.roamers
    and a.world.at == b.world.at
    and a.world.weather() == b.world.weather()
}

test "undo goes back through every step, and each then repeats exactly" (
  seed: Int,
  orders: List<Order>,
) {
  var journey = Journey.new(sample(), seed)
  var history: List<Journey> = [journey]
  var given = List<Order>()
  for order in orders.first_items(30) {
    if not journey.allows(order) { continue }
    journey.give(order)
    given.push(order)
    history.push(journey)
  }

  for index, order in reverse given {
    expect journey.undo() and is_alike(journey, history[index])
    var again = copy journey
    again.give(order)
    expect is_alike(again, history[index + 1])
  }

  expect not journey.undo() and is_alike(journey, history[0])
}
