// The state of the interface, and what the game master can do to it.
import ./common/board { Zoom }
import ./journey { Journey, Order }

pub data App { journey: Journey, zoom: Zoom = :near, notice: Text = "" }

pub fn App.give(edit self, order: Order) { @journey.give(order) }

pub fn App.undo(edit self) {
  @notice = if @journey.undo() { "Undone." } else { "There's nothing to undo." }
}

pub fn App.switch_zoom(edit self) {
  @zoom = if @zoom is :near { :far } else { :near }
}
