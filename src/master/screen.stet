// The game master's view, which shows the truth.
import extra/term_ui as ui
import extra/tui { Style }
import ../common/board { Camera, Mark, Tile }
import ../common/hex { Hex }
import ../common/widgets
import ../journey { Journey }
import ../players/screen as players_screen

pub const belief_mark: Mark = Mark { symbol: '?', color: :rgb(255, 130, 255) }
pub const error_mark: Mark = Mark { symbol: '≠', color: :rgb(255, 130, 255) }

const secret_style = Style { color: :magenta }

// With this much room, the party's map is shown beside the true one.
const columns_for_two_maps = 88

pub fn show(journey: Journey, camera: Camera) {
  widgets.page(
    columns => map_panels(journey, camera, columns),
    () => {
      status_panel(journey)
      log_panel(journey)
    },
  )
}

fn map_panels(journey: Journey, camera: Camera, columns: Size) {
  trail = Set.of(journey.log.last_items(widgets.trail_entries).map(entry => entry.at))
  widgets.map_panel("The truth", journey.world.at, camera, cell => tile_at(journey, trail, cell))
  if columns >= columns_for_two_maps {
    players_screen.map_panel("Their map", journey.knowledge, journey.diary, camera)
  }
}

pub fn tile_at(journey: Journey, trail: Set<Hex>, cell: Hex) -> Tile {
  now = journey.world
  ground = now.campaign.land.terrain_at(cell)?.ground
  charted = journey.knowledge.chart.get(cell.minus(now.campaign.start))
  var tile = Tile { ground, is_faded: charted is none }
  if cell == now.at { tile.marks.push(board.party_mark) }
  for roamer in now.roamers {
    if roamer.at == cell {
      tile.marks.push(board.group_mark(now.group_of(roamer).sign.symbol))
    }
  }

  if cell == journey.believed() and journey.gap() > 0 { tile.marks.push(belief_mark) }
  for place in now.campaign.places {
    if place.at == cell { tile.marks.push(board.place_mark(place.sign.symbol)) }
  }

  if charted is not none and ground is not none and charted != ground {
    tile.marks.push(error_mark)
  }

  if tile.marks.is_empty() and trail.has(cell) { tile.marks.push(board.trail_mark) }
  tile
}

fn status_panel(journey: Journey) {
  now = journey.world
  widgets.status_panel(now.hour, now.is_dark(), now.weather().name, now.pack, () => {
    ui.text("At {now.at.grid_name()}, {now.terrain().ground.name}.")
    if journey.gap() > 0 {
      off = journey.gap().with_noun("cell", "cells")
      ui.text("They think {journey.believed().grid_name()}: {off} off.", style: secret_style)
    }

    if now.veer is not :straight { ui.text("Veering {now.veer.name}.", style: secret_style) }
    for roamer in now.roamers {
      if roamer.at == now.at { widgets.company(now.group_of(roamer).sign.name) }
    }
  })
}

fn log_panel(journey: Journey) {
  widgets.entries_panel("Your log", journey.log.size, index => {
    entry = journey.log[index]
    widgets.entry(entry.hour, entry.text, if entry.is_secret { secret_style } else { Style {} })
  })
}
