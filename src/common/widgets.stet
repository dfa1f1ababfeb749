// The parts that a view is put together from.
pub module

import extra/term_ui as ui
import extra/tui { Style }
import ./board { Camera, Tile }
import ./calendar
import ./hex { Hex }
import ./pack { Pack }

// A map shows where the party was for this many of the latest entries.
pub const trail_entries = 40

// Lays out maps on the left, and a column of panels beside them. `maps` is told its width.
pub fn page(maps: fn(Size), sidebar: fn()) {
  ui.with_size((columns, _) => ui.row(height: :fill, () => {
    sidebar_columns = min(max(38, columns / 3), columns)
    maps(columns - sidebar_columns)
    ui.column(width: :fixed(sidebar_columns), sidebar)
  }))
}

pub fn map_panel(title: Str, party: Hex, camera: Camera, tile_at: fn(Hex) -> Tile) {
  ui.panel(title, width: :fill, height: :fill, () => {
    ui.canvas((edit frame) => board.draw(edit frame, party.plus(camera.pan), camera.zoom, tile_at))
  })
}

// Shows the time, the weather and the supplies, and then whatever `details` adds.
pub fn status_panel(hour: Int, is_dark: Bool, weather: Str, pack: Pack, details: fn()) {
  ui.panel("{calendar.text(hour)}{if is_dark { ", night" } else { "" }}", () => {
    ui.label("Weather: {weather}")
    supplies(pack)
    details()
  })
}

// A list that keeps its latest entry in sight. Page Up and Page Down scroll it.
pub fn entries_panel(title: Str, count: Size, show_entry: fn(Size)) {
  ui.panel(title, height: :fill, () => {
    ui.scroll_list(title, count, follows_end: true, takes_focus: false, show_entry)

    // Otherwise an encounter could go unseen while an earlier day is being read.
    if ui.has_changed("{title} size", "{count}") { ui.scroll_to(title, count) }
  })
}

pub fn entry(hour: Int, text: Str, style: Style = Style {}) {
  ui.row(gap: 1, () => {
    ui.label("{calendar.day(hour)}/{calendar.clock_text(hour)}", style: Style { dim: true })
    ui.text(text, style: style, width: :fill)
  })
}

fn supplies(pack: Pack) {
  for stock in pack.stocks {
    is_low = stock.is_short or stock.amount < stock.supply.daily
    ui.label(stock.summary(), style: Style { color: if is_low { :red } else { :usual } })
  }
}

// Names a group that's in the party's cell.
pub fn company(name: Str) {
  ui.text("Here: {name}", style: Style { color: :red, bold: true })
}
