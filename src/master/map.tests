import random
import ../testing/fixtures { random_order, random_scene }
import ./export

test "a cell is marked just if the party has drawn it wrong, on the map or off it" (seed: Int) {
  var rng = random.new(seed)
  var journey = Journey.new(random_scene(edit rng).campaign(), seed)
  for _ in 0..30 {
    order = random_order(edit rng)
    if journey.allows(order) { journey.give(order) }
  }

  (campaign, chart) = (journey.world.campaign, journey.knowledge.chart)
  all_marks = marks(journey, journey.log)
  var exported = 0
  for spot in chart.cells() {
    cell = campaign.start.plus(spot)
    truth = campaign.land.terrain_at(cell)?.ground.name else "the edge of the map"
    is_wrong = chart.get(spot)?.name != truth
    expect tile_at(journey, all_marks, cell).marks.has(error_mark) == is_wrong

    // An exported cell has room for two marks.
    if is_wrong and all_marks.at(cell).size < 2 { exported += 1 }
  }

  expect export.markdown(journey).count("≠") == exported
}
