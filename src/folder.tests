import system { FakeDisk }
import ./testing/fixtures { old_save_by_tower, sample_map, sample_tables }

// The seed tells one journey from another.
fn start_in(name: Str, seed: Int) -> Folder {
  create("./{name}", Saved { map: sample_map(), tables: sample_tables(), seed })
}

fn Folder.save_a_step(edit self) {
  var journey = @journey()
  journey.give(:guide)
  @save(journey)
}

// The seed of the journey that's saved under this name, and how many steps it has.
fn kept_in(name: Str) -> (Int, Int)? {
  saved = json.decode_saved<Saved>(try Fs.files.get("{name}/journey.json"))
  (saved.seed, saved.orders.size)
}

with Fs, Disk, FileInfo, FileControl = FakeDisk.new()

test "a journey whose folder is renamed isn't saved over the one that took its name" {
  var first = start_in("trip", seed: 1)
  io.rename("trip", "old")
  var second = start_in("trip", seed: 2)
  second.save_a_step()
  second.save_a_step()
  first.save_a_step()
  expect kept_in("trip") == (2, 2) and kept_in("old") == (1, 1)

  first.export_diary(first.journey(), :master)
  expect io.exists("old/master-diary.md") and not io.exists("trip/master-diary.md")
}

type Name = a | b

// What can be done in a terminal, or to a folder from outside.
type Act = start(Name) | step(terminal: u8) | rename(Name) | remove(Name) | make(Name)

test "whatever is done to the folders, a save changes its own journey and no other" (
  acts: List<Act>,
) {
  var terminals: List<Folder> = [start_in("a", seed: 0)]
  for act in acts.first_items(12) {
    match act {
      :start(name) => if not io.exists("./{name.name}") {
        terminals.push(start_in(name.name, seed: terminals.size))
      }
      :rename(to) => _ = io.rename_new(if to is :a { "b" } else { "a" }, "./{to.name}") catch _ {}
      :remove(name) => io.remove_tree("./{name.name}")
      :make(name) => io.make_folders("./{name.name}")
      :step(terminal) => expect_own_save(edit terminals[Int(terminal) % terminals.size])
    }
  }
}

// It has to succeed if its journey is still on the disk, and mustn't seem to if it's nowhere.
fn expect_own_save(edit home: Folder) {
  (seed, before) = (home.saved.seed, Name.all.map(name => kept_in(name.name)))
  var is_saved = true
  home.save_a_step() catch _ { is_saved = false }
  latest = (seed, home.saved.orders.size)
  after = Name.all.map(name => kept_in(name.name))
  expect is_saved == after.has(latest)
  for index, earlier in before {
    if earlier is some(kept) {
      expect after[index] == if kept.0 == seed { latest } else { kept }
    }
  }
}

test "a journey whose folder is deleted is saved once the folder is made again" {
  var home = start_in("trip", seed: 1)
  io.remove_tree("trip")
  expect home.save_a_step() fails Unusable { reason: "the folder is gone" }
  io.make_folders("trip")
  home.save_a_step()
  expect kept_in("trip") == (1, 2)
  expect open("trip") fails Unusable { reason: "its journey is open in another terminal" }
}

test "a save that failed isn't taken for another's, however far it got" {
  var home = start_in("trip", seed: 1)
  if each(false, true) {
    io.remove_tree("trip")
    io.make_folders("trip")
  }

  for failing_change in [each(0..8), each(0..8)] {
    Fs.failing_changes = [failing_change]
    home.save_a_step() catch io.Error(_) {}
  }

  Fs.failing_changes = []
  home.save_a_step()
  expect kept_in("trip") == (1, home.saved.orders.size)
}

test "another journey that's put in a deleted folder's place keeps its diary, and can be opened" {
  var home = start_in("trip", seed: 1)
  io.remove_tree("trip")
  _ = start_in("trip", seed: 2)
  expect home.save_a_step() fails Unusable { reason: "the folder has a different journey.json" }
  expect home.export_diary(home.journey(), :master) fails io.Error { .. }
  expect open("trip").saved.seed == 2
}

test "a save is only written if the journey has changed" {
  Fs.files["trip/journey.json"] = old_save_by_tower(9)
  var home = open("trip")
  home.save(home.journey())
  expect io.read("trip/journey.json") == old_save_by_tower(9)
}

test "a backup is left alone even if it's just what couldn't be saved" {
  var home = start_in("trip", seed: 1)
  (earlier, backup) = (home.journey(), io.read("trip/journey.json"))
  home.save_a_step()
  io.remove_tree("trip")
  expect home.save(earlier) fails Unusable { .. }
  Fs.files["trip/journey.json"] = backup
  expect home.save_a_step() fails Unusable { reason: "the folder has a different journey.json" }
}
