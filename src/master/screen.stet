// The game master's view, which shows the truth.
import colors { ColorSupport }
import extra/term_ui as ui
import extra/tui { Style }
import ../common/board { Camera }
import ../common/widgets
import ../journey { Journey }
import ../players/screen as players_screen
import ./map

const secret_style = Style { color: :magenta }

// With this much room, the party's map is shown beside the true one.
const columns_for_two_maps = 88

pub fn show(journey: Journey, camera: Camera, palette: ColorSupport) {
  widgets.page(
    columns => map_panels(journey, camera, palette, columns),
    rows => {
      status_panel(journey, rows)
      log_panel(journey)
    },
  )
}

fn map_panels(journey: Journey, camera: Camera, palette: ColorSupport, columns: Size) {
  marks = map.marks(journey, journey.log.last_items(widgets.trail_entries))
  widgets.map_panel(
    "The truth",
    journey.world.at,
    camera,
    palette,
    cell => map.tile_at(journey, marks, cell),
  )
  if columns >= columns_for_two_maps {
    players_screen.map_panel("Their map", journey.knowledge, journey.diary, camera, palette)
  }
}

fn status_panel(journey: Journey, rows: Size) {
  now = journey.world
  widgets.status_panel(rows, now.hour, now.is_dark(), now.weather().name, now.pack, () => {
    ui.text("At {now.at.grid_name()}, {now.terrain().ground.name}.")
    if journey.gap() > 0 {
      off = journey.gap().with_noun("cell", "cells")
      ui.text("They think {journey.believed().grid_name()}: {off} off.", style: secret_style)
    }

    if now.veer is not :straight { ui.text("Veering {now.veer.name}.", style: secret_style) }
    for roamer in now.roamers {
      if roamer.at == now.at { widgets.company(now.group_of(roamer).sign.name) }
    }
  })
}

fn log_panel(journey: Journey) {
  widgets.entries_panel("Your log", journey.log.size, index => {
    entry = journey.log[index]
    widgets.entry(entry.hour, entry.text, if entry.is_secret { secret_style } else { Style {} })
  })
}
