import ./journey { Journey, Order }
import ./testing/fixtures { Scene, play, sample }
import ./testing/records { log_of }

test "a wait is an hour, and a camp lasts until the next dawn" {
  expect play(Scene {}, "ss").world.hour == 8
  expect play(Scene {}, each("c", "sc", "s".repeat(23) + "c")).world.hour == 30
}

const showers = "clear | 3 | rain 1\nrain | 5 | clear 1 | 2"

test "the weather turns when its hours are up" {
  expect log_of(play(Scene { weather: showers }, "c")).skip(1).timed()[..4] == [
    (6, "We make camp."),
    (9, "The weather turns: rain."),
    (14, "The weather turns: clear."),
    (17, "The weather turns: rain."),
  ]
}

test "a march is slowed by the weather that it starts in" {
  expect play(Scene { weather: showers }, "dd").world.hour == 10
  expect play(Scene { weather: showers }, "ddd").world.hour == 14
}

test "the next weather comes up as often as its weight says" {
  scene = Scene { weather: "a | 1 | b 1; c 3\nb | 1 | a 1\nc | 1 | a 1\nd | 1 | a 1" }
  log = play(scene, "c".repeat(100)).log
  [b, c, d] = ["b", "c", "d"].map(name => log.count(entry => entry.text.ends_with(": {name}.")))
    else panic("there are three")
  expect b + c == 1200 and 250 < b < 350 and d == 0
}

fn amounts(journey: Journey) -> List<Int> { journey.world.pack.stocks.map(stock => stock.amount) }

test "the party eats once a day, at dusk, whatever it's doing" {
  expect amounts(play(Scene {}, "s".repeat(13))) == [100, 100]
  expect amounts(play(Scene {}, each("s".repeat(14), "ddddddaa", "fffff", "c"))) == [96, 98]
  expect log_of(play(Scene {}, "c")).timed().last() == (20, "Supper: -4 food, -2 water.")
}

test "going short slows a march until the next full meal" {
  scene = Scene { map: "f . .", supplies: "food 3; water 100" }
  expect log_of(play(scene, "c")).timed().last()
    == (20, "Supper: -3 food, -2 water. We go short of food.")
  expect play(scene, "cd").world.hour == 30 + 2 + 1
  expect play(scene, "cfcd").world.hour == 54 + 2
  expect play(Scene { supplies: "" }, "cd").world.hour == 30 + 2 + 1 + 2
}

test "foraging takes its hours, and finds what the terrain has" {
  journey = play(Scene { map: "f" }, "f")
  expect journey.world.hour == 9 and amounts(journey)[0] == 105
  expect 101 <= amounts(journey)[1] <= 106
  expect log_of(play(Scene {}, "f")).skip(1).timed() == [(9, "We forage: nothing.")]
}

test "the log accounts for every ration, with a meal each dusk" (seed: Int, orders: List<Order>) {
  var journey = Journey.new(sample(), seed)
  for order in orders.first_items(40) {
    if journey.allows(order) { journey.give(order) }
  }

  var food = 28
  for entry in journey.log {
    // A note can say anything about food.
    if entry.text.starts_with("Note: ") { continue }
    words = entry.text.words().list()
    index = words.find_where(word => word.starts_with("food")) else continue
    if words[index - 1].to_int() is some(change) { food += change }
  }

  expect food == amounts(journey)[0]
  meals = journey.log.filter(entry => entry.text.starts_with("Supper")).map(entry => entry.hour)
  expect meals == List.filled_by((journey.world.hour + 4) / 24, day => 24 * day + 20)
}
