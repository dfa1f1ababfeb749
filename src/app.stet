// The state of the interface, and what the game master can do to it.
import colors { ColorSupport }
import unicode
import extra/tui { Editor }
import ./alt_and_esc { KeyFilter }
import ./common/board { Camera }
import ./common/hex
import ./journey { Journey, Order }
import ./world { Change }

// Who may be looking at the screen.
pub type Audience = master | players

pub type Dialog =
  | help
  | groups
  | supplies(changes: List<Change>)
  | note(draft: Editor)
  | leads(places: List<Size>)

pub type SaveStatus =
  | saved
  // A step or an undo is waiting to be saved.
  | due
  // This lasts until a save works, whatever steps are taken. The players may read the reason.
  | failed(reason: Text)

pub data App {
  journey: Journey,
  save_status: SaveStatus = :saved,
  audience: Audience = :master,
  camera: Camera = Camera {},
  // The colors that the terminal has.
  palette: ColorSupport = :true_color,
  dialog: Dialog? = none,
  key_filter: KeyFilter = KeyFilter.new(),
  // The row of the dialog's list.
  selected: Size = 0,
  // A diary that's waiting to be written, since a view has no files.
  diary_to_export: Audience? = none,
  // The players may read this, so it never has a secret.
  notice: Text = "",
}

pub fn App.give(edit self, order: Order) {
  // In front of the players, a slip of the finger mustn't tell them where they are.
  if @audience is :players and order is not :spend_time(_) | :players_note(_) { return }

  // allow(slow-guard): it looks through the groups once for a key.
  @journey.give(order)
  @after_change()
}

pub fn App.undo(edit self) {
  @notice = if @journey.undo() { "Undone." } else { "There's nothing to undo." }
  @after_change()
}

fn App.after_change(edit self) {
  if @save_status is :saved { @save_status = :due }
  @camera.pan = hex.origin
}

// The camera goes back to the party, so that it can't point the players at what she was studying.
pub fn App.show_to(edit self, audience: Audience) {
  @audience = audience
  @camera.pan = hex.origin
}

// What Esc does. Any dialog closes, and what was typed or dialed in it is dropped.
pub fn App.cancel(edit self) {
  @dialog = none
  @notice.clear()
}

// Opens the list of groups at the one that's nearest to the party.
pub fn App.open_groups(edit self) {
  now = @journey.world
  @selected = now.roamers.find_min_by(roamer => roamer.at.distance(now.at)) else 0
  @dialog = :groups
}

pub fn App.disband_selected(edit self) {
  roamer = @journey.world.roamers.get(@selected) else return
  @give(:disband(roamer.group))
  @dialog = none
}

pub fn App.open_supplies(edit self) {
  @selected = 0
  @dialog = :supplies(List.filled(@journey.world.pack.stocks.size, 0))
}

// The dial stops where the supply would run out.
pub fn App.dial_supply(edit self, amount: Int) {
  stock = @journey.world.pack.stocks.get(@selected) else return
  if edit @dialog is some(:supplies(changes)) {
    changes[@selected] = Change.of(max(changes[@selected] + amount, -stock.amount)) else return
  }
}

pub fn App.apply_supplies(edit self) {
  some(:supplies(changes)) = @dialog.take() else return
  for supply, change in changes {
    if change != 0 { @give(:restock(supply, change)) }
  }
}

pub fn App.open_leads(edit self) {
  @selected = 0
  @dialog = :leads(@journey.unseen_places())
}

pub fn App.give_selected_lead(edit self) {
  some(:leads(places)) = @dialog.take() else return
  if places.get(@selected) is some(place) { @give(:lead(place)) }
}

pub fn App.open_note(edit self) { @dialog = :note(Editor.new([])) }

// The view that it was written in says who reads it.
pub fn App.keep_note(edit self) {
  claim before Journey.give(_, order) { (order is :secret_note(_)) == (old @audience is :master) }

  some(:note(draft)) = @dialog.take() else return
  typed = draft.text()
  text = unicode.trim(typed)
  if text.is_empty() { return }
  @give(match @audience {
    :master => :secret_note(text)
    :players => :players_note(text)
  })
}
