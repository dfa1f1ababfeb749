// Whole journeys, checked for anything that reaches the players without having been observed.
import extra/term_ui as ui
import extra/tui { Run }
import ./app { App }
import ./campaign/campaign { Campaign }
import ./campaign/places
import ./common/hex { Hex }
import ./fixtures { Scene, sample }
import ./journey { Journey, Order }
import ./players/export
import ./players/observation { Sign }
import ./view

fn travel(take campaign: Campaign, seed: Int, orders: [Order]) -> Journey {
  var journey = Journey.new(campaign, seed)
  for order in orders.first_items(30) {
    if journey.allows(order) { journey.give(order) }
  }

  journey
}

// Their diary, and their screen with its colors.
fn all_they_get(take journey: Journey) -> (Text, List<List<Run>>) {
  var app = App { journey, audience: :players }, session = ui.Session.new((120, 40))
  frame = session.render((edit provider) => with ui.View = edit provider { view.show(edit app) })
  (export.markdown(app.journey.knowledge, app.journey.diary), frame.runs())
}

test "the players can't tell if the secrets are different" (seed: Int, orders: List<Order>) {
  var other = sample()
  other.places.retain(place => place.visibility is not :secret)
  for edit place in other.places { place.note = "" }
  for edit group in other.groups {
    (group.sign, group.note) = (Sign { name: "X", symbol: 'X' }, "X")
  }

  // A secret in every cell around the start.
  for direction in hex.Direction.all {
    at = other.start.neighbor(direction)
    other.places.push(places.Place {
      sign: Sign { name: "Trap", symbol: 'X' },
      at,
      visibility: :secret,
      note: "",
    })
  }

  expect all_they_get(travel(other, seed, orders)) == all_they_get(travel(sample(), seed, orders))
}

test "the players can't tell what lies beyond their sight, or where on the map they are" (
  seed: Int,
  orders: List<Order>,
) {
  // The party can't leave the island, and can see two cells out to sea.
  sea = "~ ~ ~ ~ ~ ~ ~"
  rows = [sea, sea, "~ ~ m n f ~ ~", "~ ~ . m m ~ ~", "~ ~ f m n ~ ~", sea, sea]
  alone = Scene { map: rows.join("\n"), start: "4,4", maze_lost: 50 }
  near_land = Scene {
    ..alone,
    map: "n n n n n n n n n\n".repeat(2) + rows.map(row => "f {row} .").join("\n"),
    start: "5,6",
    places: "Tower | T | 1,6 | landmark",
    groups: "Giant | g | a giant | 9,6",
  }

  expect all_they_get(travel(near_land.campaign(), seed, orders))
    == all_they_get(travel(alone.campaign(), seed, orders))
}

test "the chart of a party that never veers is true, and has just the cells that came in sight" (
  seed: Int,
  marches: List<hex.Direction>,
) {
  // Every march takes an hour here, so the test sees each cell that they look from.
  scene = Scene { map: "q q ~ q q\nq ~ q q q\nq q q q ~\nq q q q q", start: "3,3", seed }
  var journey = Journey.new(scene.campaign(), seed), in_sight = Set<Hex>()
  start = journey.world.at
  for step in 0..=min(marches.size, 30) {
    if step > 0 {
      in_sight.add(journey.world.at.neighbor(marches[step - 1]))
      journey.give(:spend_time(:march(marches[step - 1])))
    }

    now = journey.world
    in_sight.add(now.at)
    for direction in hex.Direction.all {
      cell = now.at.neighbor(direction)
      if 6 <= now.hour % 24 < 20 and now.campaign.land.terrain_at(cell) is not none {
        in_sight.add(cell)
      }
    }
  }

  chart = journey.knowledge.chart
  expect Set.of(chart.cells().map(cell => start.plus(cell))) == in_sight
  for cell in in_sight {
    truth = journey.world.campaign.land.terrain_at(cell)?.ground.name else "the edge of the map"
    expect chart.get(cell.minus(start))?.name == truth
  }
}
