// The game master's view, which shows the truth.
import extra/term_ui as ui
import ../common/board { Camera, Tile }
import ../common/hex { Hex }
import ../common/widgets
import ../journey { Journey }
import ../players/screen as players_screen

// With this much room, the party's map is shown beside the true one.
const columns_for_two_maps = 88

pub fn show(journey: Journey, camera: Camera) {
  widgets.page(
    columns => map_panels(journey, camera, columns),
    () => {
      status_panel(journey)
      log_panel(journey)
    },
  )
}

fn map_panels(journey: Journey, camera: Camera, columns: Size) {
  trail = Set.of(journey.log.last_items(widgets.trail_entries).map(entry => entry.at))
  widgets.map_panel("The truth", journey.world.at, camera, cell => tile_at(journey, trail, cell))
  if columns >= columns_for_two_maps {
    players_screen.map_panel("Their map", journey.knowledge, journey.diary, camera)
  }
}

pub fn tile_at(journey: Journey, trail: Set<Hex>, cell: Hex) -> Tile {
  now = journey.world
  var tile = Tile { ground: now.campaign.land.terrain_at(cell)?.ground }
  if cell == now.at { tile.marks.push(board.party_mark) }
  if tile.marks.is_empty() and trail.has(cell) { tile.marks.push(board.trail_mark) }
  tile
}

fn status_panel(journey: Journey) {
  now = journey.world
  widgets.status_panel(now.hour, now.is_dark(), now.weather().name, now.pack, () => {
    ui.text("At {now.at.grid_name()}, {now.terrain().ground.name}.")
  })
}

fn log_panel(journey: Journey) {
  widgets.entries_panel("Your log", journey.log.size, index => {
    entry = journey.log[index]
    widgets.entry(entry.hour, entry.text)
  })
}
