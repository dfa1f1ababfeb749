// Draws hexes on the screen. It's told what each cell holds, and knows nothing else of a journey.
pub module

part camera, coloring, marks

import colors { ColorSupport }
import extra/tui { Color, Frame, Style }
import ./hex { Hex }

// What a kind of terrain looks like.
pub data Ground { name: Text, symbol: Char, tint: Tint }

// The most important mark comes first, since there may be no room for the rest.
pub data Tile { ground: Ground? = none, is_faded: Bool = false, marks: List<Mark> = [] }

// Fills the frame with the cells around `center`.
pub fn draw(
  edit frame: Frame,
  center: Hex,
  zoom: Zoom,
  palette: ColorSupport,
  tile_at: fn(Hex) -> Tile,
) {
  reach_down = frame.rows / zoom.rows / 2 + 1
  reach_across = frame.columns / zoom.columns / 2 + 1
  for r in -reach_down..=reach_down {
    for across in -reach_across..=reach_across {
      offset = Hex { q: across - r.floor_div(2), r }
      cell = center.plus(offset)
      column = (frame.columns + (offset.half_columns() - 1) * zoom.columns).floor_div(2)
      row = (frame.rows - zoom.rows) / 2 + r * zoom.rows
      draw_tile(edit frame, column, row, zoom, palette, tile_at(cell), shade(cell))
    }
  }
}

fn draw_tile(
  edit frame: Frame,
  column: Int,
  row: Int,
  zoom: Zoom,
  palette: ColorSupport,
  tile: Tile,
  shading: Int,
) {
  var paper = Style {}
  if tile.ground is some(ground) {
    paper = ground.tint.style(palette, tile.is_faded, shading)
    for down in 0..zoom.rows {
      frame.put(column, row + down, " ".repeat(zoom.columns), paper)
    }

    frame.put(column + zoom.columns / 2 - 1, row, "{ground.symbol}", paper)
  }

  // From near, the marks have a row of their own. From far, they cover the ground's symbol.
  indent = zoom.columns / 2 - 1
  for index, mark in lay_out(tile.marks, zoom.columns - indent) {
    style = mark.style(palette, tile, paper)
    frame.put(column + indent + index, row + zoom.rows - 1, "{mark.symbol}", style)
  }
}
