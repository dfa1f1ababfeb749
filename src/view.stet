// What the screen shows, and what each key does.
import extra/term_ui as ui
import extra/tui { Style }
import ./app { App }
import ./keys
import ./master/screen as master_screen

// This runs again after every key or timer, so change the state only inside a handler, such as
// `if ui.is_pressed(…)` or `if ui.every(…)`.
pub fn show(edit app: App) {
  master_screen.show(app.journey, app.zoom)
  ui.label(app.notice, style: Style { color: :yellow, bold: true })
  ui.label("weadzx march  s wait  c camp  f forage  u undo  m zoom  q quit", style: Style {
    dim: true,
  })

  // A notice lasts until the next key.
  ui.intercept_keys(_ => {
    app.notice.clear()
    false
  })

  ui.on_event(event => {
    :key(:char(key), :plain) = event else return false
    order = keys.order_for(key) else return false
    app.give(order)
    true
  })

  if ui.is_pressed(:char('u')) { app.undo() }
  if ui.is_pressed(:char('m')) { app.switch_zoom() }
  if ui.is_pressed(:char('q')) { ui.quit() }
}
