// What the screen shows, and what each key does.
import extra/term_ui as ui
import extra/tui { Style }
import ./app { App, Audience }
import ./common/hex { Hex }
import ./help
import ./keys
import ./master/dialogs
import ./master/screen as master_screen
import ./note_box
import ./players/screen as players_screen
import ./world { Activity }

// This runs again after every key or timer, so change the state only inside a handler, such as
// `if ui.is_pressed(…)` or `if ui.every(…)`.
pub fn show(edit app: App) {
  banner(app.audience, app.notice)
  if app.journey.world.interrupted is some(task) { reminder(task.activity) }
  if app.save_status is :failed(reason) {
    ui.text("Not saved: {reason}", style: Style { color: :red, bold: true })
  }

  journey = app.journey
  match app.audience {
    :master => master_screen.show(journey, app.camera, app.palette)
    :players => players_screen.show(journey.knowledge, journey.diary, app.camera, app.palette)
  }

  ui.label(key_hints(app.audience), style: Style { dim: true })
  handle_keys(edit app)
  match copy app.dialog {
    some(:help) => if help.show(app.audience) { app.dialog = none }
    some(:groups) => dialogs.groups(edit app)
    some(:supplies(changes)) => dialogs.supplies(edit app, changes)
    some(:leads(places)) => dialogs.leads(edit app, places)
    some(:note(draft)) => note_box.show(edit app, draft)
    none => {}
  }
}

fn banner(audience: Audience, notice: Str) {
  (title, color) = match audience {
    :master => (" GAME MASTER ONLY ", tui.Color.red)
    :players => (" PLAYERS' VIEW ", tui.Color.green)
  }

  ui.row(gap: 1, () => {
    ui.label(title, style: Style { color, reverse: true, bold: true })
    ui.label(notice, style: Style { color: :yellow, bold: true }, width: :fill)
  })
}

// The players read this too, so it's only told what was ordered.
fn reminder(activity: Activity) {
  order: Text = match activity {
    :march(direction) => "march {direction.title}"
    :wait => "wait"
    :camp => "camp"
    :forage => "forage"
    :search => "search"
  }

  ui.label(
    "Interrupted! Press {keys.key_for(activity)} to carry on with the {order}.",
    style: Style { color: :yellow, bold: true },
  )
}

fn key_hints(audience: Audience) -> Text {
  switch = match audience {
    :master => "p players"
    :players => "G master"
  }

  "weadzx go  s wait  c camp  f forage  u undo  {switch}  o export  ? help  q quit"
}

fn handle_keys(edit app: App) {
  // This is one handler, since a second made every key about 15% slower.
  ui.intercept_keys(event => {
    if app.key_filter.takes(event) { return true }

    // A notice lasts until the next key.
    app.notice.clear()
    false
  })

  if app.key_filter.is_esc_pressed() { app.cancel() }

  ui.on_event(event => {
    :key(:char(key), :plain) = event else return false
    order = keys.order_for(key) else return false
    app.give(order)
    true
  })

  if ui.is_pressed(:char('u')) { app.undo() }
  if ui.is_pressed(:char('o')) { app.diary_to_export = app.audience }
  if ui.is_pressed(:char('q')) { ui.quit() }

  if ui.is_pressed(:char('?')) { app.dialog = :help }
  if ui.is_pressed(:char('n')) { app.open_note() }
  if app.audience is :master {
    if ui.is_pressed(:char('g')) { app.open_groups() }
    if ui.is_pressed(:char('i')) { app.open_supplies() }
    if ui.is_pressed(:char('l')) { app.open_leads() }
  }

  // Going back takes a capital, so that a slip or a repeated key can't show the players the truth.
  if ui.is_pressed(:char('p')) { app.show_to(:players) }
  if ui.is_pressed(:char('G')) { app.show_to(:master) }

  if ui.is_pressed(:char('m')) { app.camera.switch_zoom() }
  if ui.is_pressed(:left) { app.camera.move(Hex { q: -2, r: 0 }) }
  if ui.is_pressed(:right) { app.camera.move(Hex { q: 2, r: 0 }) }
  if ui.is_pressed(:up) { app.camera.move(Hex { q: 1, r: -2 }) }
  if ui.is_pressed(:down) { app.camera.move(Hex { q: -1, r: 2 }) }
}
