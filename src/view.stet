// What the screen shows, and what each key does.
import extra/term_ui as ui
import ./app { App }
import ./common/board { Tile }
import ./common/hex { Direction }

// These keys surround S on the keyboard as a hex's neighbors surround it.
table march_key(direction: Direction) -> Char {
  :north_west => 'w'
  :north_east => 'e'
  :west       => 'a'
  :east       => 'd'
  :south_west => 'z'
  :south_east => 'x'
}

// This runs again after every key or timer, so change the state only inside a handler, such as
// `if ui.is_pressed(…)` or `if ui.every(…)`.
pub fn show(edit app: App) {
  ui.panel("At {app.party.grid_name()}", height: :fill, () => ui.canvas((edit frame) => {
    board.draw(edit frame, app.party, app.zoom, cell => Tile {
      ground: app.campaign.land.terrain_at(cell)?.ground,
      marks: if cell == app.party { [board.party_mark] } else { [] },
    })
  }))

  ui.label("weadzx march  m zoom  q quit")

  for direction in Direction.all {
    if ui.is_pressed(:char(march_key(direction))) { app.march(direction) }
  }

  if ui.is_pressed(:char('m')) { app.switch_zoom() }
  if ui.is_pressed(:char('q')) { ui.quit() }
}
