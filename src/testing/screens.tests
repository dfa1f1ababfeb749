// The interface as it's used at a table, by keys alone. It has no terminal and no files.
import extra/term_ui as ui
import extra/tui
import ../app { App }
import ../journey { Journey }
import ../view
import ./fixtures { sample }

pub data Sitting { app: App, session: ui.Session }

pub fn Sitting.new(take app: App, size: (Int, Int) = (80, 24)) -> Sitting {
  Sitting { app, session: ui.Session.new(size) }
}

// Returns the screen after these keys. There's a pause after each Esc, so none of them is Alt.
pub fn Sitting.press(edit self, keys: Str) -> tui.Frame {
  var parser = tui.InputParser.new(1 << 24)
  parser.push(keys)
  parser.flush()
  while parser.next_without_alt() is some(event) {
    @session.send_event(event)
    if event is :key(:escape, :plain) {
      _ = @render()
      @session.advance(50ms)
      _ = @render()
    }
  }

  @render()
}

pub fn Sitting.render(edit self) -> tui.Frame {
  @session.render((edit provider) => with ui.View = edit provider { view.show(edit @app) })
}

// The text on the screen after these keys.
pub fn screen_of(take journey: Journey, keys: Str, size: (Int, Int) = (80, 24)) -> Text {
  var sitting = Sitting(App { journey }, size)
  sitting.press(keys).text()
}

// The same, for a new journey on the sample.
pub fn screen_after(keys: Str, size: (Int, Int) = (80, 24)) -> Text {
  screen_of(Journey.new(sample(), 1), keys, size)
}
