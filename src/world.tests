import ./fixtures { Scene, play }
import ./journey { Journey }

fn logged(journey: Journey) -> List<(Int, Text)> {
  journey.log.map(entry => (entry.hour, entry.text))
}

const showers = "clear | 3 | rain 1\nrain | 5 | clear 1 | 2"

test "the weather turns when its hours are up" {
  expect logged(play(Scene { weather: showers }, "c"))[..4] == [
    (6, "We make camp."),
    (9, "The weather turns: rain."),
    (14, "The weather turns: clear."),
    (17, "The weather turns: rain."),
  ]
}

test "a march is slowed by the weather that it starts in" {
  expect play(Scene { weather: showers }, "dd").world.hour == 10
  expect play(Scene { weather: showers }, "ddd").world.hour == 14
}

test "the next weather comes up as often as its weight says" {
  scene = Scene { weather: "a | 1 | b 1; c 3\nb | 1 | a 1\nc | 1 | a 1\nd | 1 | a 1" }
  log = play(scene, "c".repeat(100)).log
  [b, c, d] = ["b", "c", "d"].map(name => log.count(entry => entry.text.ends_with(": {name}.")))
    else panic("there are three")
  expect b + c == 1200 and 250 < b < 350 and d == 0
}
