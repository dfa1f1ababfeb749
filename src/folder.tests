import system { FakeDisk }
import ./testing/fixtures {
  Scene, maze_with_a_view, old_save_by_tower, play, sample_map, sample_tables, small_maze,
}

// The party means to go east, veers to the right, and comes on a cave and a troll.
fn lost_journey() -> Journey {
  scene = Scene {
    ..small_maze,
    places: "Cave | C | 3,3 | site | It floods.",
    groups: "Grub | g | a troll | 3,3 | | | | | | He's asleep.",
  }

  play(scene, "d")
}

test "the players' diary has what they saw, where they think they saw it" {
  journey = lost_journey()
  expect players_export.markdown(journey.knowledge, journey.diary) == """
    # The party's diary

    Day 1, 10:00. Weather: clear, 100 food (25 days), 100 water (50 days).

    ```
    m•  f@!

    m maze   f forest
    ```

    - `@` us, at 1E
    - `C` Cave, at 1E
    - `!` a troll, at 1E

    ## Day 1

    - 06:00 (start) We set out.
    - 10:00 (1E) We march east: forest.
    - 10:00 (1E) We are at Cave.
    - 10:00 (1E) We meet a troll!

    """
}

test "the game master's diary has the truth beside the belief" {
  expect master_export.markdown(lost_journey()) == """
    # The game master's diary

    Day 1, 10:00. Weather: clear, 100 food (25 days), 100 water (50 days).

    ```
    f   f   f
      f   m•  .?≠
    f   f   f@g

    f forest   m maze   . plains
    ```

    - `@` the party, at 3,3, believing 3,2
    - `C` Cave, at 3,3
    - `g` Grub, at 3,3

    ## Day 1

    - 06:00 (2,2) We set out.
    - 06:00 (2,2) **Secret:** They veer right (100% lost, rolled 71).
    - 10:00 (3,3, believing 3,2) We march east: forest.
    - 10:00 (3,3, believing 3,2) We are at Cave.
    - 10:00 (3,3, believing 3,2) **Secret:** They stop veering.
    - 10:00 (3,3, believing 3,2) **Secret:** Cave: It floods.
    - 10:00 (3,3, believing 3,2) We meet a troll!
    - 10:00 (3,3, believing 3,2) **Secret:** Encounter: Grub. He's asleep.

    """
}

test "what a lost party sights is put that far from where they think they are" {
  journey = play(maze_with_a_view, "d")
  expect journey.world.at.grid_name() == "2,2" and journey.world.veer is :right
  expect players_export.markdown(journey.knowledge, journey.diary) == """
    # The party's diary

    Day 1, 08:00. Weather: clear, 100 food (25 days), 100 water (50 days).

    ```
      f   fT
    m•  .@  .!
      f   f

    f forest   m maze   . plains
    ```

    - `@` us, at 1E
    - `T` Tower, at 1N 1.5E
    - `!` six riders, at 2E

    ## Day 1

    - 06:00 (start) We set out.
    - 08:00 (1E) We march east: plains.
    - 08:00 (1E) We sight Tower, at 1N 1.5E.
    - 08:00 (1E) We see six riders, at 2E.

    """
}

test "land that they've drawn beyond the edge of the map is marked as wrong" {
  // They veer right, and draw the forest that they enter to the east of the maze.
  journey = play(Scene { map: "f m\n f f", start: "2,1" }, "d")
  expect journey.world.at.grid_name() == "2,2" and journey.believed().grid_name() == "3,1"
  expect master_export.markdown(journey).contains("f   m•   ?≠\n")
}

// The seed tells one journey from another.
fn start_in(name: Str, seed: Int) -> Folder {
  create("./{name}", Saved { map: sample_map(), tables: sample_tables(), seed })
}

fn Folder.save_a_step(edit self) {
  var journey = @journey()
  journey.give(:guide)
  @save(journey)
}

// The seed of the journey that's saved under this name, and how many steps it has.
fn kept_in(name: Str) -> (Int, Int)? {
  saved = json.decode_saved<Saved>(try Fs.files.get("{name}/journey.json"))
  (saved.seed, saved.orders.size)
}

with Fs, Disk, FileInfo, FileControl = FakeDisk.new()

test "a journey whose folder is renamed isn't saved over the one that took its name" {
  var first = start_in("trip", seed: 1)
  io.rename("trip", "old")
  var second = start_in("trip", seed: 2)
  second.save_a_step()
  second.save_a_step()
  first.save_a_step()
  expect kept_in("trip") == (2, 2) and kept_in("old") == (1, 1)

  first.export_diary(first.journey(), :master)
  expect io.exists("old/master-diary.md") and not io.exists("trip/master-diary.md")
}

type Name = a | b

// What can be done in a terminal, or to a folder from outside.
type Act = start(Name) | step(terminal: u8) | rename(Name) | remove(Name) | make(Name)

test "whatever is done to the folders, a save changes its own journey and no other" (
  acts: List<Act>,
) {
  var terminals: List<Folder> = [start_in("a", seed: 0)]
  for act in acts.first_items(12) {
    match act {
      :start(name) => if not io.exists("./{name.name}") {
        terminals.push(start_in(name.name, seed: terminals.size))
      }
      :rename(to) => _ = io.rename_new(if to is :a { "b" } else { "a" }, "./{to.name}") catch _ {}
      :remove(name) => io.remove_tree("./{name.name}")
      :make(name) => io.make_folders("./{name.name}")
      :step(terminal) => expect_own_save(edit terminals[Int(terminal) % terminals.size])
    }
  }
}

// It has to succeed if its journey is still on the disk, and mustn't seem to if it's nowhere.
fn expect_own_save(edit home: Folder) {
  (seed, before) = (home.saved.seed, Name.all.map(name => kept_in(name.name)))
  var is_saved = true
  home.save_a_step() catch _ { is_saved = false }
  latest = (seed, home.saved.orders.size)
  after = Name.all.map(name => kept_in(name.name))
  expect is_saved == after.has(latest)
  for index, earlier in before {
    if earlier is some(kept) {
      expect after[index] == if kept.0 == seed { latest } else { kept }
    }
  }
}

test "a journey whose folder is deleted is saved once the folder is made again" {
  var home = start_in("trip", seed: 1)
  io.remove_tree("trip")
  expect home.save_a_step() fails Unusable { reason: "the folder is gone" }
  io.make_folders("trip")
  home.save_a_step()
  expect kept_in("trip") == (1, 2)
  expect open("trip") fails Unusable { reason: "its journey is open in another terminal" }
}

test "a save that failed isn't taken for another's, however far it got" {
  var home = start_in("trip", seed: 1)
  if each(false, true) {
    io.remove_tree("trip")
    io.make_folders("trip")
  }

  for failing_change in [each(0..8), each(0..8)] {
    Fs.failing_changes = [failing_change]
    home.save_a_step() catch io.Error(_) {}
  }

  Fs.failing_changes = []
  home.save_a_step()
  expect kept_in("trip") == (1, home.saved.orders.size)
}

test "another journey that's put in a deleted folder's place keeps its diary, and can be opened" {
  var home = start_in("trip", seed: 1)
  io.remove_tree("trip")
  _ = start_in("trip", seed: 2)
  expect home.save_a_step() fails Unusable { reason: "the folder has a different journey.json" }
  expect home.export_diary(home.journey(), :master) fails io.Error { .. }
  expect open("trip").saved.seed == 2
}

test "a save is only written if the journey has changed" {
  Fs.files["trip/journey.json"] = old_save_by_tower(9)
  var home = open("trip")
  home.save(home.journey())
  expect io.read("trip/journey.json") == old_save_by_tower(9)
}

test "a backup is left alone even if it's just what couldn't be saved" {
  var home = start_in("trip", seed: 1)
  (earlier, backup) = (home.journey(), io.read("trip/journey.json"))
  home.save_a_step()
  io.remove_tree("trip")
  expect home.save(earlier) fails Unusable { .. }
  Fs.files["trip/journey.json"] = backup
  expect home.save_a_step() fails Unusable { reason: "the folder has a different journey.json" }
}
