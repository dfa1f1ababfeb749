// The folder that a journey's files are kept in.
import io
import json
import ./app { Audience }
import ./campaign/campaign
import ./journey { Journey }
import ./master/export as master_export
import ./players/export as players_export
import ./saved { Saved }

const save_name = "journey.json"

pub table diary_name(audience: Audience) -> Str {
  :master  => "master-diary.md"
  :players => "players-diary.md"
}

// The lock keeps a second copy of the program from saving over this one's steps.
pub type Folder { path: Path, lock: io.Lock, saved: Saved }

pub data Unusable { reason: Text }

// Saves a new journey, unless the folder already has one.
pub fn create(path: Path, take saved: Saved) -> Folder {
  io.make_folders(path)
  held = lock(path)
  io.save_new("{path}/{save_name}", json.encode(saved)) catch io.Error { reason: :exists, .. } {
    fail Unusable { reason: "it already has a journey. To carry on, give only the folder" }
  }

  Folder { path, lock: held, saved }
}

pub fn open(path: Path) -> Folder {
  if not io.exists("{path}/{save_name}") {
    fail Unusable { reason: "it has no journey. To start one, give --map and --tables" }
  }

  held = lock(path)
  saved = json.decode_saved<Saved>(io.read("{path}/{save_name}")) catch json.Error(e) {
    fail damaged("{e}")
  }

  Folder { path, lock: held, saved }
}

fn lock(path: Path) -> io.Lock {
  io.lock("{path}/", 0s) catch io.Error { reason: :busy, .. } {
    fail Unusable { reason: "its journey is open in another terminal" }
  }
}

fn damaged(detail: Str) -> Unusable { Unusable { reason: "{save_name} is damaged: {detail}" } }

pub fn Folder.journey(self) -> Journey {
  @saved.replay() catch e {
    fail damaged(match e {
      campaign.Invalid(invalid) => invalid.describe("map", "tables")
      saved.ImpossibleOrder(order) => "step {order.step} is impossible"
    })
  }
}

pub fn Folder.save(edit self, journey: Journey) {
  @saved.orders = journey.orders()
  io.save("{@path}/{save_name}", json.encode(@saved))
}

pub fn Folder.export_diary(self, journey: Journey, audience: Audience) {
  text = match audience {
    :master => master_export.markdown(journey)
    :players => players_export.markdown(journey.knowledge, journey.diary)
  }

  io.save("{@path}/{diary_name(audience)}", text)
}
