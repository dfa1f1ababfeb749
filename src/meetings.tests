import ./journey { Journey }
import ./testing/fixtures { Scene, play }
import ./testing/records { log_of }

// The hour and the true cell of each encounter.
fn encounters(journey: Journey) -> List<(Int, Text)> {
  journey.log
    .filter(entry => entry.text.starts_with("Encounter"))
    .map(entry => (entry.hour, entry.at.grid_name()))
}

test "the party meets a group by entering its cell, and again only after they've parted" {
  scene = Scene { groups: "Troll | t | a giant | 3,1" }
  expect encounters(play(scene, "dc")).is_empty()
  expect encounters(play(scene, "ddssc")) == [(10, "3,1")]
  expect encounters(play(scene, "ddda")) == [(10, "3,1"), (14, "3,1")]
  expect encounters(play(Scene { ..scene, start: "3,1" }, "s")) == [(6, "3,1")]
}

test "staying together isn't a new encounter, whatever the party does there" {
  // The ferryman is due to move each hour, but has nowhere to go.
  scene = Scene { map: "f ~", groups: "Ferryman | f | a man | 1,1 | {each("", "1")}" }
  journey = play(scene, each("s", "c", "f", "h", "d", "a", "r"))
  expect encounters(journey) == [(6, "1,1")] and journey.world.interrupted is none
}

test "a party and a group that come head on can't pass each other" {
  (start, pace) = (each(2..=7), each(1..=5))
  scene = Scene { groups: "Cart | c | a cart | {start},1 | {pace} | | | 1,1" }
  expect not encounters(play(scene, "d".repeat(7))).is_empty()
}

test "it's the true cell that counts, and not the one that they believe in" (seed: Int) {
  scene = Scene { map: "f f f\nf m f\nf f f", start: "2,2", seed }
  expect encounters(play(Scene { ..scene, groups: "A | a | a | 3,2" }, "d")).is_empty()
  expect encounters(play(Scene { ..scene, groups: "A | a | a | 3,1\nB | b | b | 3,3" }, "d")).size
    == 1
}

const ambush = Scene { map: ". f\n. ~", groups: "Wolf | w | a wolf | 1,2 | 3 | plains | 1" }

test "an encounter interrupts a march, which the same order then finishes" {
  stopped = play(ambush, "d")
  expect encounters(stopped) == [(9, "1,1")] and stopped.world.hour == 9
  expect stopped.world.at.grid_name() == "1,1" and stopped.knowledge.at == hex.origin

  resumed = play(ambush, "dd")
  expect resumed.world.hour == 10 and resumed.world.at.grid_name() == "2,1"
  expect play(ambush, "dsd").world.hour == 14
}

test "being told where they are drops an interrupted march" {
  expect play(ambush, "dr").world.interrupted is none
  expect play(ambush, "drd").world.hour == 9 + 4
}

test "changing a supply or removing a group leaves an interrupted march to be finished" {
  var journey = play(ambush, "d")
  journey.give(each(:restock(0, -1), :disband(0)))
  journey.give(:spend_time(:march(:east)))
  expect journey.world.hour == 10 and journey.world.at.grid_name() == "2,1"
}

test "an encounter wakes a camp" { expect play(ambush, "c").world.hour == 9 }

test "groups that meet each other are only in the game master's log" {
  groups = "Cart | c | a cart | 5,1 | 1 | | | 7,1\nTroll | t | a giant | 7,1"
  journey = play(Scene { groups }, "ss")
  expect log_of(journey).secret().timed() == [(8, "Cart and Troll meet at 7,1.")]
  expect journey.diary == play(Scene {}, "ss").diary
}

// The lines about groups that meet each other in three hours.
fn crossings(groups: [Str]) -> List<Text> {
  journey = play(Scene { map: ". ".repeat(9), groups: groups.join("\n") }, "sss")
  log_of(journey).about(" meet at ").texts()
}

test "groups that travel together, or one behind the other, don't meet at each step" {
  cart = "Cart | c | a cart | 5,1 | 1 | | | 9,1"
  other = "Guard | g | a guard | {each(4, 5)},1 | 1 | | | 9,1"
  expect crossings(each([cart, other], [other, cart])).is_empty()
}

// The rule in the spec's words, with the groups starting close by so that they often meet.
test "each hour, the encounters are with just the groups that have come together" (
  seed: Int,
  marches: List<Direction?>,
) {
  groups = "A | a | a | 1,1 | 1\nB | b | b | 3,3 | 2 | | 3\nC | c | c | 3,1 | 3 | | | 1,3"
  var journey = play(Scene { map: "q q q\n".repeat(3), start: "2,2", groups, seed }, "")
  for march in marches.first_items(40) {
    before = journey.world
    logged = journey.log.size
    journey.give(:spend_time(if march is some(direction) { :march(direction) } else { :wait }))
    now = journey.world
    expect now.hour == before.hour + 1

    for index, roamer in now.roamers {
      has_moved = now.at != before.at or roamer.at != before.roamers[index].at
      text = "Encounter: {now.group_of(roamer).sign.name}. "
      expect journey.log[logged..].count(entry => entry.text == text)
        == if roamer.at == now.at and has_moved { 1 } else { 0 }
    }
  }
}

// This goes by the map as the game master sees it on the hour, so the order of moves has no part.
test "each hour, groups meet just if they've come together or passed head on" (seed: Int) {
  groups = "A | a | a | 1,1 | 1\nB | b | b | 1,1 | 1\nC | c | c | 3,1 | 2\nD | d | d | 2,2"
  var journey = play(Scene { map: "q q q\n".repeat(2), groups, seed }, "")
  for _ in 0..20 {
    before = journey.world.roamers.map(roamer => roamer.at)
    logged = journey.log.size
    journey.give(:spend_time(:wait))
    after = journey.world.roamers.map(roamer => roamer.at)
    lines = log_of(journey).skip(logged).texts()
    for one, name in ["A", "B", "C", "D"] {
      for two, other in ["A", "B", "C", "D"] {
        has_joined = after[one] == after[two]
        has_passed = after[one] == before[two] and after[two] == before[one]
        wordings = ["{name} and {other} meet", "{other} and {name} meet"]
        expect lines.count(line => wordings.any(wording => line.starts_with(wording)))
          == if before[one] != before[two] and (has_joined or has_passed) { 1 } else { 0 }
      }
    }
  }
}
