// The parts that a view is put together from.
pub module

import extra/term_ui as ui
import extra/tui { Style }
import ./board { Tile, Zoom }
import ./calendar
import ./hex { Hex }
import ./pack { Pack }

// Lays out maps on the left, and a column of panels beside them.
pub fn page(maps: fn(), sidebar: fn()) {
  ui.with_size((columns, _) => ui.row(height: :fill, () => {
    maps()
    ui.column(width: :fixed(max(38, columns / 3)), sidebar)
  }))
}

pub fn map_panel(title: Str, center: Hex, zoom: Zoom, tile_at: fn(Hex) -> Tile) {
  ui.panel(title, width: :fill, height: :fill, () => {
    ui.canvas((edit frame) => board.draw(edit frame, center, zoom, tile_at))
  })
}

// A list that keeps its latest entry in sight. Page Up and Page Down scroll it.
pub fn entries_panel(title: Str, count: Size, show_entry: fn(Size)) {
  ui.panel(title, height: :fill, () => {
    ui.scroll_list(title, count, follows_end: true, takes_focus: false, show_entry)
  })
}

pub fn entry(hour: Int, text: Str, style: Style = Style {}) {
  ui.row(gap: 1, () => {
    ui.label("{calendar.day(hour)}/{calendar.clock_text(hour)}", style: Style { dim: true })
    ui.text(text, style: style, width: :fill)
  })
}

pub fn supplies(pack: Pack) {
  for stock in pack.stocks {
    is_low = stock.is_short or stock.amount < stock.supply.daily
    ui.label(stock.summary(), style: Style { color: if is_low { :red } else { :usual } })
  }
}
