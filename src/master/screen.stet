// The game master's view, which shows the truth.
import extra/term_ui as ui
import ../common/board { Tile, Zoom }
import ../common/calendar
import ../common/hex { Hex }
import ../common/widgets
import ../journey { Journey }

pub fn show(journey: Journey, zoom: Zoom) {
  now = journey.world
  widgets.page(
    () => widgets.map_panel("The truth", now.at, zoom, cell => tile_at(journey, cell)),
    () => {
      ui.panel(calendar.text(now.hour), () => {
        ui.label("Weather: {now.weather().name}")
        widgets.supplies(now.pack)
        ui.label("At {now.at.grid_name()}")
      })

      log_panel(journey)
    },
  )
}

fn tile_at(journey: Journey, cell: Hex) -> Tile {
  Tile {
    ground: journey.world.campaign.land.terrain_at(cell)?.ground,
    marks: if cell == journey.world.at { [board.party_mark] } else { [] },
  }
}

fn log_panel(journey: Journey) {
  widgets.entries_panel("Your log", journey.log.size, index => {
    entry = journey.log[index]
    widgets.entry(entry.hour, entry.text)
  })
}
