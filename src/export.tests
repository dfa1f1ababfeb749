// The two diaries, as they're exported.
import server/scenarios
import ./journey { Journey }
import ./master/export as master_export
import ./players/export as players_export
import ./testing/fixtures { Scene, maze_with_a_view, play, small_maze }
import ./testing/machine { master_diary, new_journey, players_diary, press, start, with_sample }

// The party means to go east, veers to the right, and comes on a cave and a troll.
fn lost_journey() -> Journey {
  scene = Scene {
    ..small_maze,
    places: "Cave | C | 3,3 | site | It floods.",
    groups: "Grub | g | a troll | 3,3 | | | | | | He's asleep.",
  }

  play(scene, "d")
}

test "the players' diary has what they saw, where they think they saw it" {
  journey = lost_journey()
  expect players_export.markdown(journey.knowledge, journey.diary) == """
    # The party's diary

    Day 1, 10:00. Weather: clear, 100 food (25 days), 100 water (50 days).

    ```
    m•  f@!

    m maze   f forest
    ```

    - `@` us, at 1E
    - `C` Cave, at 1E
    - `!` a troll, at 1E

    ## Day 1

    - 06:00 (start) We set out.
    - 10:00 (1E) We march east: forest.
    - 10:00 (1E) We are at Cave.
    - 10:00 (1E) We meet a troll!

    """
}

test "the game master's diary has the truth beside the belief" {
  expect master_export.markdown(lost_journey()) == """
    # The game master's diary

    Day 1, 10:00. Weather: clear, 100 food (25 days), 100 water (50 days).

    ```
    f   f   f
      f   m•  .?≠
    f   f   f@g

    f forest   m maze   . plains
    ```

    - `@` the party, at 3,3, believing 3,2
    - `C` Cave, at 3,3
    - `g` Grub, at 3,3

    ## Day 1

    - 06:00 (2,2) We set out.
    - 06:00 (2,2) **Secret:** They veer right (100% lost, rolled 71).
    - 10:00 (3,3, believing 3,2) We march east: forest.
    - 10:00 (3,3, believing 3,2) We are at Cave.
    - 10:00 (3,3, believing 3,2) **Secret:** They stop veering.
    - 10:00 (3,3, believing 3,2) **Secret:** Cave: It floods.
    - 10:00 (3,3, believing 3,2) We meet a troll!
    - 10:00 (3,3, believing 3,2) **Secret:** Encounter: Grub. He's asleep.

    """
}

test "what a lost party sights is put that far from where they think they are" {
  journey = play(maze_with_a_view, "d")
  expect journey.world.at.grid_name() == "2,2" and journey.world.veer is :right
  expect players_export.markdown(journey.knowledge, journey.diary) == """
    # The party's diary

    Day 1, 08:00. Weather: clear, 100 food (25 days), 100 water (50 days).

    ```
      f   fT
    m•  .@  .!
      f   f

    f forest   m maze   . plains
    ```

    - `@` us, at 1E
    - `T` Tower, at 1N 1.5E
    - `!` six riders, at 2E

    ## Day 1

    - 06:00 (start) We set out.
    - 08:00 (1E) We march east: plains.
    - 08:00 (1E) We sight Tower, at 1N 1.5E.
    - 08:00 (1E) We see six riders, at 2E.

    """
}

test "land that they've drawn beyond the edge of the map is marked as wrong" {
  // They veer right, and draw the forest that they enter to the east of the maze.
  journey = play(Scene { map: "f m\n f f", start: "2,1" }, "d")
  expect journey.world.at.grid_name() == "2,2" and journey.believed().grid_name() == "3,1"
  expect master_export.markdown(journey).contains("f   m•   ?≠\n")
}

test "o exports the diary of the view that's showing, and not the other" with scenarios {
  with_sample(() => {
    program = start(new_journey)
    press(program, "dpo", "Wrote players-diary.md.")
    expect master_diary() is none
    press(program, "Go", "Wrote master-diary.md.")
    expect master_diary() is some(hers) and hers.contains("Vorn")
    expect players_diary() is some(theirs)
      and theirs.contains("We march east")
      and not theirs.contains("Vorn")
  })
}
