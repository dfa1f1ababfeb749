// Draws hexes on the screen. It's told what each cell holds, and knows nothing else of a journey.
pub module

part camera, coloring, marks

import colors { ColorSupport }
import extra/tui { Color, Frame, Style }
import ./hex { Hex }

// What a kind of terrain looks like.
pub data Ground { name: Text, symbol: Char, tint: Tint }

// The most important mark comes first, since there may be no room for the rest.
pub data Tile { ground: Ground? = none, is_faded: Bool = false, marks: List<Mark> = [] }

// Fills the frame with the cells around `center`.
pub fn draw(
  edit frame: Frame,
  center: Hex,
  zoom: Zoom,
  palette: ColorSupport,
  tile_at: fn(Hex) -> Tile,
) {
  reach_down = frame.rows / zoom.rows / 2 + 1
  reach_across = frame.columns / zoom.columns / 2 + 1
  for r in -reach_down..=reach_down {
    for across in -reach_across..=reach_across {
      offset = Hex { q: across - r.floor_div(2), r }
      cell = center.plus(offset)
      column = (frame.columns + (offset.half_columns() - 1) * zoom.columns).floor_div(2)
      row = (frame.rows - zoom.rows) / 2 + r * zoom.rows
      tile = tile_at(cell)
      draw_tile(edit frame, (column, row), zoom, tile, Coloring.new(palette, cell, tile))
    }
  }
}

// `corner` is the tile's top left in the frame.
fn draw_tile(edit frame: Frame, corner: (Int, Int), zoom: Zoom, tile: Tile, coloring: Coloring) {
  (column, row) = corner
  var ground_style = Style {}
  if tile.ground is some(ground) {
    ground_style = coloring.ground_style(ground.tint)
    for down in 0..zoom.rows {
      frame.put(column, row + down, " ".repeat(zoom.columns), ground_style)
    }

    frame.put(column + zoom.columns / 2 - 1, row, "{ground.symbol}", ground_style)
  }

  // From near, the marks have a row of their own. From far, they cover the ground's symbol.
  indent = zoom.columns / 2 - 1
  for index, mark in lay_out(tile.marks, zoom.columns - indent) {
    style = coloring.mark_style(mark, ground_style)
    frame.put(column + indent + index, row + zoom.rows - 1, "{mark.symbol}", style)
  }
}
