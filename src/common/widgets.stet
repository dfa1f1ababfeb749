// The parts that a view is put together from.
pub module

import colors { ColorSupport }
import extra/term_ui as ui
import extra/tui { Run, Style }
import ./board { Camera, Tile }
import ./calendar
import ./hex { Hex }
import ./pack { Pack }

// A map shows where the party was for this many of the latest entries.
pub const trail_entries = 40

// The status panel leaves at least this much of the sidebar to the entries.
const rows_for_entries = 8

// More supplies than this are run together, and don't each have a line.
const max_listed_supplies = 4

// Lays out maps on the left, and a column of panels beside them. `maps` is told its width, and
// `sidebar` its height.
pub fn page(maps: fn(Size), sidebar: fn(Size)) {
  ui.with_size((columns, rows) => ui.row(height: :fill, () => {
    sidebar_columns = min(max(38, columns / 3), columns)
    maps(columns - sidebar_columns)
    ui.column(width: :fixed(sidebar_columns), () => sidebar(rows))
  }))
}

pub fn map_panel(
  title: Str,
  party: Hex,
  camera: Camera,
  palette: ColorSupport,
  tile_at: fn(Hex) -> Tile,
) {
  center = party.plus(camera.pan)
  ui.panel(title, width: :fill, height: :fill, () => {
    ui.canvas((edit frame) => board.draw(edit frame, center, camera.zoom, palette, tile_at))
  })
}

// Shows the time, the weather and whatever `details` adds, in a sidebar of so many rows. The
// supplies come last, since they may be cut short.
pub fn status_panel(rows: Size, hour: Int, is_dark: Bool, weather: Str, pack: Pack, details: fn()) {
  title = "{calendar.text(hour)}{if is_dark { ", night" } else { "" }}"
  ui.panel(title, height: :at_most(max(rows - rows_for_entries, rows / 2)), () => {
    ui.label("Weather: {weather}")
    details()
    supplies(pack)
  })
}

// A list that keeps its latest entry in sight. Page Up and Page Down scroll it.
pub fn entries_panel(title: Str, count: Size, show_entry: fn(Size)) {
  ui.panel(title, height: :fill, () => {
    ui.scroll_list(title, count, follows_end: true, takes_focus: false, show_entry)

    // Otherwise an encounter could go unseen while an earlier day is being read.
    if ui.has_changed("{title} size", "{count}") { ui.scroll_to(title, count) }
  })
}

pub fn entry(hour: Int, text: Str, style: Style = Style {}) {
  ui.row(gap: 1, () => {
    ui.label("{calendar.day(hour)}/{calendar.clock_text(hour)}", style: Style { dim: true })
    ui.text(text, style: style, width: :fill)
  })
}

fn supplies(pack: Pack) {
  separator = if pack.stocks.size <= max_listed_supplies { "\n" } else { ", " }
  var runs = List<Run>()
  for index, stock in pack.stocks {
    if index > 0 { runs.push(Run { text: separator }) }
    is_low = stock.is_short or stock.amount < stock.supply.daily
    runs.push(Run {
      text: stock.summary(),
      style: Style { color: if is_low { :red } else { :usual } },
    })
  }

  if not runs.is_empty() { ui.styled_text(runs) }
}

// Names a group that's in the party's cell.
pub fn company(name: Str) {
  ui.text("Here: {name}", style: Style { color: :red, bold: true })
}
