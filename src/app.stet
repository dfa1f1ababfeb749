// The state of the interface, and what the game master can do to it.
import ./common/board { Camera }
import ./common/hex
import ./journey { Journey, Order }

// Who may be looking at the screen.
pub type Audience = master | players

pub data App {
  journey: Journey,
  audience: Audience = :master,
  camera: Camera = Camera {},
  // The players may read this, so it never has a secret.
  notice: Text = "",
}

pub fn App.give(edit self, order: Order) {
  // In front of the players, a slip of the finger mustn't tell them where they are.
  if @audience is :players and order is not :spend_time(_) { return }
  @journey.give(order)
  if @journey.world.interrupted is not none { @notice = "Interrupted! The same key carries on." }
  @camera.pan = hex.origin
}

pub fn App.undo(edit self) {
  @notice = if @journey.undo() { "Undone." } else { "There's nothing to undo." }
  @camera.pan = hex.origin
}

// The camera goes back to the party, so that it can't point the players at what she was studying.
pub fn App.show_to(edit self, audience: Audience) {
  @audience = audience
  @camera.pan = hex.origin
}
