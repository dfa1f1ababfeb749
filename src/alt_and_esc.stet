// Tells a press of Esc from a key that's pressed with Alt, which a terminal sends as Esc and then
// the key. The library reads most of those as one key, but reads Alt-Esc as two presses of Esc. So
// an Esc is held back until it's known that no key came with it. Of keys that come at once:
//
//     Esc          is a press of Esc
//     Esc Esc      is Alt-Esc, and does nothing
//     Esc Esc Esc  is Alt-Esc, and then a press of Esc
import extra/term_ui as ui
import extra/tui

pub type KeyFilter { is_holding_esc: Bool }

pub fn KeyFilter.new() -> KeyFilter { KeyFilter { is_holding_esc: false } }

// Returns whether the event is kept from the widgets, as Esc and any key with Alt are.
pub fn KeyFilter.takes(edit self, event: tui.Event) -> Bool {
  :key(key, mods) = event else return false
  if mods.has_alt or @is_holding_esc {
    // The key is dropped, along with any Esc that it came with.
    @is_holding_esc = false
  } else if key is :escape {
    @is_holding_esc = true
  } else {
    return false
  }

  true
}

// Returns true once for each Esc that came alone. Call it on each run of the view.
pub fn KeyFilter.is_esc_pressed(edit self) -> Bool {
  // Keys that came together are all handled before a timer, so long as it has some delay.
  came_alone = @is_holding_esc and ui.after("escape", 1ms)
  if came_alone { @is_holding_esc = false }
  came_alone
}
