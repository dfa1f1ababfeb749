// The folder that a journey's files are kept in.
import io
import json
import ./app { Audience }
import ./campaign/campaign
import ./journey { Journey, Order }
import ./master/export as master_export
import ./players/export as players_export
import ./saved { Saved }

const save_name = "journey.json"

pub table diary_name(audience: Audience) -> Str {
  :master  => "master-diary.md"
  :players => "players-diary.md"
}

// The lock keeps a second copy of the program from saving over this one's steps. Files are written
// through `opened`, which is the folder that's locked, since `path` may come to name another.
pub type Folder {
  path: Path,
  opened: io.Folder,
  lock: io.Lock,
  saved: Saved,
  is_written: Bool = true,
  // The save as this sitting last read or wrote it.
  last_known: List<u8>,
  // A later one that may be in the folder, though writing it failed.
  unconfirmed: List<u8>? = none,
}

pub data Unusable { reason: Text }

pub Unusable is Shown {
  fn text(self) -> Text { @reason }
}

// Saves a new journey, unless the folder already has one.
pub fn create(path: Path, take saved: Saved) -> Folder {
  io.make_folders(path)
  opened = io.Folder.open_to_edit(path)
  held = lock(opened)
  bytes = json.encode(saved).into_bytes()
  opened.save_new(save_name, bytes) catch io.Error { reason: :exists, .. } {
    fail Unusable { reason: "it already has a journey. To carry on, give only the folder" }
  }

  Folder { path, opened, lock: held, saved, last_known: bytes }
}

pub fn open(path: Path) -> Folder {
  if not io.exists("{path}/{save_name}") {
    fail Unusable { reason: "it has no journey. To start one, give --map and --tables" }
  }

  opened = io.Folder.open_to_edit(path)
  held = lock(opened)
  bytes = opened.read(save_name)
  saved = json.decode_saved<Saved>(bytes) catch json.Error(e) { fail damaged("{e}") }
  Folder { path, opened, lock: held, saved, last_known: bytes }
}

fn lock(opened: io.Folder) -> io.Lock {
  opened.lock(0s) catch io.Error { reason: :busy, .. } {
    fail Unusable { reason: "its journey is open in another terminal" }
  }
}

fn damaged(detail: Str) -> Unusable { Unusable { reason: "{save_name} is damaged: {detail}" } }

pub fn Folder.journey(self) -> Journey {
  @saved.replay() catch e {
    fail damaged(match e {
      campaign.Invalid(invalid) => invalid.describe("map", "tables")
      saved.ImpossibleOrder(order) => "step {order.step} is impossible"
    })
  }
}

// Sees to it that the folder has this journey, unless it has a different save.
pub fn Folder.save(edit self, journey: Journey) {
  @write(journey.orders()) catch io.Error { reason: :missing, .. } {
    @move_to_new_folder()
    @write(journey.orders())
  }
}

fn Folder.write(edit self, take orders: List<Order>) {
  // A save is only replaced just after it was found to be this sitting's.
  claim before io.Folder.save(_, _, _, _, _) { last Folder.own_save_in returned some(_) }

  found = @own_save_in(@opened)
  if found is some(own) {
    if @is_written and orders == @saved.orders { return }
    @last_known = own
  }

  (@saved.orders, @is_written) = (orders, false)
  bytes = json.encode(@saved).into_bytes()
  {
    if found is none { @opened.save_new(save_name, bytes) } else { @opened.save(save_name, bytes) }
  } catch e {
    @unconfirmed = if @may_hold(bytes) { bytes } else { none }
    fail e
  }

  (@last_known, @unconfirmed, @is_written) = (bytes, none, true)
}

fn Folder.may_hold(self, bytes: [u8]) -> Bool {
  (@opened.read(save_name) == bytes) catch e { e.reason is not :missing }
}

// Returns the save that's in a folder, if it has one. It fails if that isn't this sitting's.
fn Folder.own_save_in(self, opened: io.Folder) -> List<u8>? {
  bytes = opened.read(save_name) catch io.Error { reason: :missing, .. } { return none }
  if bytes != @last_known and bytes != @unconfirmed {
    fail Unusable { reason: "the folder has a different {save_name}" }
  }

  bytes
}

// After the folder has been deleted, takes over one that has been made in its place.
fn Folder.move_to_new_folder(edit self) {
  opened = io.Folder.open_to_edit(@path) catch io.Error { reason: :missing, .. } {
    fail Unusable { reason: "the folder is gone" }
  }

  // Another journey's folder mustn't be locked, or have its diaries replaced.
  _ = @own_save_in(opened)
  @lock = lock(opened)
  @opened = opened
}

pub fn Folder.export_diary(self, journey: Journey, audience: Audience) {
  text = match audience {
    :master => master_export.markdown(journey)
    :players => players_export.markdown(journey.knowledge, journey.diary)
  }

  @opened.save(diary_name(audience), text)
}
