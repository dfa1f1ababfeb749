import ./testing/fixtures { sample }

// The dice can't be compared, but they show in what happens next.
fn is_alike(a: Journey, b: Journey) -> Bool {
  a.log == b.log
    and a.world.hour == b.world.hour
    and a.world.pack == b.world.pack
    and a.knowledge == b.knowledge
    and a.diary == b.diary
    and a.world.roamers == b.world.roamers
    and a.world.at == b.world.at
    and a.world.weather() == b.world.weather()
}

test "undo goes back through every step, and each then repeats exactly" (
  seed: Int,
  orders: List<Order>,
) {
  var journey = Journey.new(sample(), seed)
  var history: List<Journey> = [journey]
  var given = List<Order>()
  for order in orders.first_items(30) {
    if not journey.allows(order) { continue }
    journey.give(order)
    given.push(order)
    history.push(journey)
  }

  for index, order in reverse given {
    expect journey.undo() and is_alike(journey, history[index])
    var again = copy journey
    again.give(order)
    expect is_alike(again, history[index + 1])
  }

  expect not journey.undo() and is_alike(journey, history[0])
}
