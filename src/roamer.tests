import ./testing/fixtures { Scene, play }

// Returns where the first group is after each of so many hours of waiting.
fn track(scene: Scene, hours: Int) -> List<Text> {
  List.filled_by(hours, hour => play(scene, "s".repeat(hour + 1)).world.roamers[0].at.grid_name())
}

test "a patrol takes the shortest way round its stops, at its pace" {
  scene = Scene { map: ". ~ . ~ .\n~ ~ . . ~", groups: "Guard | g | a guard | 3,1 | 2 | | | 5,1" }
  expect track(scene, 14).join(" ") == "3,1 3,2 3,2 4,2 4,2 5,1 5,1 4,2 4,2 3,2 3,2 3,1 3,1 3,2"
}

test "a wanderer keeps to its terrain" (seed: Int) {
  scene = Scene { map: ". . ~ ~ .", groups: "Eel | e | ripples | 3,1 | 1 | water", seed }
  expect track(scene, 4) == ["4,1", "3,1", "4,1", "3,1"]
}

test "a group with no pace, or no way out, stays put" {
  groups = each("Troll | t | a troll | 2,1", "Troll | t | a troll | 2,1 | 1 | forest")
  expect track(Scene { map: ". f .", groups }, 3) == ["2,1", "2,1", "2,1"]
}

test "a hunter makes for a party that's within its reach" (seed: Int) {
  expect track(Scene { groups: "Wolf | w | a wolf | 5,1 | 1 | | 4", seed }, 3)
    == ["4,1", "3,1", "2,1"]
}

test "a hunter wanders while the party is beyond its reach" {
  scene = Scene { groups: "Wolf | w | a wolf | 5,1 | 1 | | 3" }
  expect Set.of(List.filled_by(20, seed => track(Scene { ..scene, seed }, 1)[0])).size == 2
}

test "after an encounter, a hunter leaves off hunting for a day" {
  campaign = Scene { groups: "Wolf | w | a wolf | 3,1 | 1 | | 9" }.campaign()
  var wolf = Roamer { group: 0, at: campaign.groups[0].start, since: 0 }
  wolf.meet_party(10)
  expect wolf.choices(campaign.groups[0], campaign, campaign.start, 33).size == 2
  expect wolf.choices(campaign.groups[0], campaign, campaign.start, 34).size == 1
}
