// The folder that a journey's files are kept in.
import io
import json
import ./app { Audience }
import ./campaign/campaign
import ./journey { Journey, Order }
import ./master/export as master_export
import ./players/export as players_export
import ./saved { Saved }

const save_name = "journey.json"

pub table diary_name(audience: Audience) -> Str {
  :master  => "master-diary.md"
  :players => "players-diary.md"
}

// The lock keeps a second copy of the program from saving over this one's steps. Files are written
// through `opened`, which is the folder that's locked, since `path` may come to name another.
pub type Folder {
  path: Path,
  opened: io.Folder,
  lock: io.Lock,
  // The journey as it was last read or saved. A write that fails leaves this alone.
  saved: Saved,
  own_save: OwnSave,
}

// The bytes by which a sitting tells its own save from any other.
type OwnSave =
  // The latest read or write worked, so these are the bytes of `Folder.saved`.
  | current(List<u8>)
  // The latest write failed, and isn't in the folder.
  | stale(earlier: List<u8>)
  // The latest write failed, but may be in the folder all the same.
  | in_doubt(earlier: List<u8>, attempted: List<u8>)

// The latest save that's known to have been in the folder.
fn OwnSave.last_known(self) -> [u8] {
  match self {
    :current(bytes) | :stale(bytes) | :in_doubt(bytes, _) => bytes
  }
}

fn OwnSave.matches(self, bytes: [u8]) -> Bool {
  bytes == @last_known() or (self is :in_doubt(_, attempted) and bytes == attempted)
}

pub data Unusable { reason: Text }

pub Unusable is Shown {
  fn text(self) -> Text { @reason }
}

// Saves a new journey, unless the folder already has one.
pub fn create(path: Path, take saved: Saved) -> Folder {
  io.make_folders(path)
  opened = io.Folder.open_to_edit(path)
  held = lock(opened)
  bytes = encode(saved)
  opened.save_new(save_name, bytes) catch io.Error { reason: :exists, .. } {
    fail Unusable { reason: "it already has a journey. To carry on, give only the folder" }
  }

  Folder { path, opened, lock: held, saved, own_save: :current(bytes) }
}

pub fn open(path: Path) -> Folder {
  if not io.exists("{path}/{save_name}") {
    fail Unusable { reason: "it has no journey. To start one, give --map and --tables" }
  }

  opened = io.Folder.open_to_edit(path)
  held = lock(opened)
  bytes = opened.read(save_name)
  saved = json.decode_saved<Saved>(bytes) catch json.Error(e) { fail damaged("{e}") }
  Folder { path, opened, lock: held, saved, own_save: :current(bytes) }
}

fn lock(opened: io.Folder) -> io.Lock {
  opened.lock(0s) catch io.Error { reason: :busy, .. } {
    fail Unusable { reason: "its journey is open in another terminal" }
  }
}

fn damaged(detail: Str) -> Unusable { Unusable { reason: "{save_name} is damaged: {detail}" } }

pub fn Folder.journey(self) -> Journey {
  @saved.replay() catch e {
    fail damaged(match e {
      campaign.Invalid(invalid) => invalid.describe("map", "tables")
      saved.ImpossibleOrder(order) => "step {order.step} is impossible"
    })
  }
}

// Sees to it that the folder has this journey, unless it has a different save.
pub fn Folder.save(edit self, journey: Journey) {
  @write_if_needed(journey.orders()) catch io.Error { reason: :missing, .. } {
    @move_to_new_folder()
    @write_if_needed(journey.orders())
  }
}

fn Folder.write_if_needed(edit self, take orders: List<Order>) {
  // A save is only replaced just after it was found to be this sitting's.
  claim before io.Folder.save(_, _, _, _, _) { last Folder.own_save_in returned some(_) }

  found = @own_save_in(@opened)
  is_up_to_date = found is not none and @own_save is :current(_) and orders == @saved.orders
  if not is_up_to_date { @write(Saved { ..@saved, orders }, replacing: found) }
}

fn Folder.write(edit self, take saved: Saved, replacing: List<u8>?) {
  bytes = encode(saved)
  {
    if replacing is none {
      @opened.save_new(save_name, bytes)
    } else {
      @opened.save(save_name, bytes)
    }
  } catch e {
    @note_failed_write(bytes, replacing)
    fail e
  }

  (@saved, @own_save) = (saved, :current(bytes))
}

fn encode(saved: Saved) -> List<u8> { json.encode(saved).into_bytes() }

fn Folder.note_failed_write(edit self, take attempted: List<u8>, replacing: List<u8>?) {
  earlier: List<u8> = replacing else @own_save.last_known()
  @own_save = if @may_hold(attempted) { :in_doubt(earlier, attempted) } else { :stale(earlier) }
}

// A write can fail after its file is in place. If that can't be read to find out, the answer is
// yes. A wrong no would make this sitting's own save look like another's, and stop it from saving.
// A wrong yes can only let it replace a file that has the very bytes that it tried to write.
fn Folder.may_hold(self, bytes: [u8]) -> Bool {
  (@opened.read(save_name) == bytes) catch e { e.reason is not :missing }
}

// Returns the save that's in a folder, if it has one. It fails if that isn't this sitting's.
fn Folder.own_save_in(self, opened: io.Folder) -> List<u8>? {
  bytes = opened.read(save_name) catch io.Error { reason: :missing, .. } { return none }
  if not @own_save.matches(bytes) {
    fail Unusable { reason: "the folder has a different {save_name}" }
  }

  bytes
}

// After the folder has been deleted, takes over one that has been made in its place.
fn Folder.move_to_new_folder(edit self) {
  opened = io.Folder.open_to_edit(@path) catch io.Error { reason: :missing, .. } {
    fail Unusable { reason: "the folder is gone" }
  }

  // Another journey's folder mustn't be locked, or have its diaries replaced.
  _ = @own_save_in(opened)
  @lock = lock(opened)
  @opened = opened
}

pub fn Folder.export_diary(self, journey: Journey, audience: Audience) {
  text = match audience {
    :master => master_export.markdown(journey)
    :players => players_export.markdown(journey.knowledge, journey.diary)
  }

  @opened.save(diary_name(audience), text)
}
