// Getting lost is tested in veer.tests, and making for a landmark in landmarks.tests.
import ./testing/fixtures { Scene, play }
import ./testing/records { log_of }

test "a march takes the hours of the terrain that it enters" {
  journey = play(Scene { map: ". . f ." }, "dd")
  expect journey.world.at.grid_name() == "3,1"
  expect journey.log[1..].map(entry => (entry.hour, entry.at.grid_name(), entry.text))
    == [(8, "2,1", "We march east: plains."), (12, "3,1", "We march east: forest.")]
}

test "finding the way blocked takes an hour, and goes nowhere" {
  journey = play(Scene { map: ". ~" }, "da")
  expect journey.world.at.grid_name() == "1,1" and journey.world.hour == 8
  expect log_of(journey).skip(1).texts()
    == ["We can't go east: water.", "We can't go west: the edge of the map."]
}
