// These use a Folder on a fake disk. folder_changes.tests and saving.tests run the whole program.
import system { FakeDisk }
import ./testing/fixtures { old_save_by_tower, sample_map, sample_tables }

// A journey that's open in a terminal. The seed tells it from any other.
data Game { seed: Int, home: Folder, journey: Journey }

fn start_in(name: Str, seed: Int) -> Game {
  home = create("./{name}", Saved { map: sample_map(), tables: sample_tables(), seed })
  Game { seed, journey: home.journey(), home }
}

fn Game.save_a_step(edit self) {
  @journey.give(:guide)
  @home.save(@journey)
}

// The seed of the journey that's saved under this name, and how many steps it has.
fn kept_in(name: Str) -> (Int, Int)? {
  saved = json.decode_saved<Saved>(try Fs.files.get("{name}/journey.json"))
  (saved.seed, saved.orders.size)
}

with Fs, Disk, FileInfo, FileControl = FakeDisk.new()

test "a journey whose folder is renamed isn't saved over the one that took its name" {
  var first = start_in("trip", seed: 1)
  io.rename("trip", "old")
  var second = start_in("trip", seed: 2)
  second.save_a_step()
  second.save_a_step()
  first.save_a_step()
  expect kept_in("trip") == (2, 2) and kept_in("old") == (1, 1)

  first.home.export_diary(first.journey, :master)
  expect io.exists("old/master-diary.md") and not io.exists("trip/master-diary.md")
}

type Name = a | b

// What can be done in a terminal, or to a folder from outside.
type Act = start(Name) | step(terminal: u8) | rename(Name) | remove(Name) | make(Name)

test "whatever is done to the folders, a save changes its own journey and no other" (
  acts: List<Act>,
) {
  var terminals: List<Game> = [start_in("a", seed: 0)]
  for act in acts.first_items(12) {
    match act {
      :start(name) => if not io.exists("./{name.name}") {
        terminals.push(start_in(name.name, seed: terminals.size))
      }
      :rename(to) => _ = io.rename_new(if to is :a { "b" } else { "a" }, "./{to.name}") catch _ {}
      :remove(name) => io.remove_tree("./{name.name}")
      :make(name) => io.make_folders("./{name.name}")
      :step(terminal) => expect_own_save(edit terminals[Int(terminal) % terminals.size])
    }
  }
}

// It has to succeed if its journey is still on the disk, and mustn't seem to if it's nowhere.
fn expect_own_save(edit game: Game) {
  (seed, before) = (game.seed, Name.all.map(name => kept_in(name.name)))
  var is_saved = true
  game.save_a_step() catch _ { is_saved = false }
  latest = (seed, game.journey.orders().size)
  after = Name.all.map(name => kept_in(name.name))
  expect is_saved == after.has(latest)
  for index, earlier in before {
    if earlier is some(kept) {
      expect after[index] == if kept.0 == seed { latest } else { kept }
    }
  }
}

test "a journey whose folder is deleted is saved once the folder is made again" {
  var game = start_in("trip", seed: 1)
  io.remove_tree("trip")
  expect game.save_a_step() fails Unusable { reason: "the folder is gone" }
  io.make_folders("trip")
  game.save_a_step()
  expect kept_in("trip") == (1, 2)
  expect open("trip") fails Unusable { reason: "its journey is open in another terminal" }
}

test "a save that failed isn't taken for another's, however far it got" {
  var game = start_in("trip", seed: 1)
  if each(false, true) {
    io.remove_tree("trip")
    io.make_folders("trip")
  }

  for failing_change in [each(0..8), each(0..8)] {
    Fs.failing_changes = [failing_change]
    game.save_a_step() catch io.Error(_) {}
  }

  Fs.failing_changes = []
  game.save_a_step()
  expect kept_in("trip") == (1, game.journey.orders().size)
}

test "a save that failed isn't taken for another's, even if it couldn't be read back" {
  var game = start_in("trip", seed: 1)

  // The disk answers this many calls, and fails the rest.
  good_calls = each(0..=40)
  Fs.failing_calls = [good_calls] + List.filled(40, 0)
  var has_failed = false
  game.save_a_step() catch io.Error(_) { has_failed = true }
  if good_calls == 40 { expect not has_failed }  // So no call was left out.

  Fs.failing_calls = []
  game.save_a_step()
  expect kept_in("trip") == (1, 2)
}

test "a step that's undone doesn't stay in the folder, though its save seemed to fail" {
  var game = start_in("trip", seed: 1)
  Fs.failing_changes = [each(0..8)]
  game.save_a_step() catch io.Error(_) {}
  expect game.journey.undo()
  Fs.failing_changes = [each(0..8)]
  game.home.save(game.journey) catch io.Error(_) {}

  Fs.failing_changes = []
  game.home.save(game.journey)
  expect kept_in("trip") == (1, 0)
}

test "another journey that's put in a deleted folder's place keeps its diary, and can be opened" {
  var game = start_in("trip", seed: 1)
  io.remove_tree("trip")
  _ = start_in("trip", seed: 2)
  expect game.save_a_step() fails Unusable { reason: "the folder has a different journey.json" }
  expect game.home.export_diary(game.journey, :master) fails io.Error { .. }
  expect open("trip").saved.seed == 2
}

test "a save is only written if the journey has changed" {
  Fs.files["trip/journey.json"] = old_save_by_tower(9)
  var home = open("trip")
  home.save(home.journey())
  expect io.read("trip/journey.json") == old_save_by_tower(9)
}

test "a backup is left alone even if it's just what couldn't be saved" {
  var game = start_in("trip", seed: 1)
  (earlier, backup) = (game.journey, io.read("trip/journey.json"))
  game.save_a_step()
  io.remove_tree("trip")
  expect game.home.save(earlier) fails Unusable { .. }
  Fs.files["trip/journey.json"] = backup
  expect game.save_a_step() fails Unusable { reason: "the folder has a different journey.json" }
}
