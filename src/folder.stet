// The folder that a journey's files are kept in.
import io
import json
import ./app { Audience }
import ./campaign/campaign
import ./journey { Journey }
import ./master/export as master_export
import ./players/export as players_export
import ./saved { Saved }

const save_name = "journey.json"

pub table diary_name(audience: Audience) -> Str {
  :master  => "master-diary.md"
  :players => "players-diary.md"
}

// The lock keeps a second copy of the program from saving over this one's steps. Files are written
// through `opened`, which is the folder that's locked, since `path` may come to name another.
pub type Folder { path: Path, opened: io.Folder, lock: io.Lock, saved: Saved }

pub data Unusable { reason: Text }

// Saves a new journey, unless the folder already has one.
pub fn create(path: Path, take saved: Saved) -> Folder {
  io.make_folders(path)
  move_into(path, saved) catch io.Error { reason: :exists, .. } {
    fail Unusable { reason: "it already has a journey. To carry on, give only the folder" }
  }
}

// Locks a folder that has no journey, and saves this one there.
fn move_into(path: Path, take saved: Saved) -> Folder {
  opened = io.Folder.open_to_edit(path)
  held = lock(opened)
  opened.save_new(save_name, json.encode(saved))
  Folder { path, opened, lock: held, saved }
}

pub fn open(path: Path) -> Folder {
  if not io.exists("{path}/{save_name}") {
    fail Unusable { reason: "it has no journey. To start one, give --map and --tables" }
  }

  opened = io.Folder.open_to_edit(path)
  held = lock(opened)
  saved = json.decode_saved<Saved>(opened.read(save_name)) catch json.Error(e) {
    fail damaged("{e}")
  }

  Folder { path, opened, lock: held, saved }
}

fn lock(opened: io.Folder) -> io.Lock {
  opened.lock(0s) catch io.Error { reason: :busy, .. } {
    fail Unusable { reason: "its journey is open in another terminal" }
  }
}

fn damaged(detail: Str) -> Unusable { Unusable { reason: "{save_name} is damaged: {detail}" } }

pub fn Folder.journey(self) -> Journey {
  @saved.replay() catch e {
    fail damaged(match e {
      campaign.Invalid(invalid) => invalid.describe("map", "tables")
      saved.ImpossibleOrder(order) => "step {order.step} is impossible"
    })
  }
}

pub fn Folder.save(edit self, journey: Journey) {
  @saved.orders = journey.orders()
  @opened.save(save_name, json.encode(@saved)) catch io.Error { reason: :missing, .. } {
    // The folder has been deleted. Making it again rescues the journey.
    self = move_into(@path, copy @saved) catch Unusable(_) { fail io.error(@path, :busy) }
  }
}

pub fn Folder.export_diary(self, journey: Journey, audience: Audience) {
  text = match audience {
    :master => master_export.markdown(journey)
    :players => players_export.markdown(journey.knowledge, journey.diary)
  }

  @opened.save(diary_name(audience), text)
}
