// Draws hexes on the screen. It's told what each cell holds, and knows nothing else of a journey.
pub module

import colors { ColorSupport }
import extra/tui { Color, Frame, Style }
import ./hex { Hex }

// The colors that terrain can have. They're dark, so that marks stand out against them. With 16
// colors, a symbol is `ink` on `paper`, or if it's faded, `faded_ink` on black.
pub table Tint | rgb: (u8, u8, u8) | paper: Color | ink: Color   | faded_ink: Color {
  grey         | (92, 92, 98)      | :white       | :black       | :white
  white        | (138, 144, 156)   | bright_white | :black       | bright_white
  green        | (28, 84, 44)      | :green       | :black       | :green
  lime         | (88, 120, 52)     | bright_green | :black       | bright_green
  yellow       | (142, 120, 62)    | :yellow      | :black       | :yellow
  brown        | (108, 78, 48)     | :red         | bright_white | :red
  red          | (124, 48, 40)     | bright_red   | bright_white | bright_red
  purple       | (88, 58, 116)     | :magenta     | bright_white | :magenta
  blue         | (34, 70, 132)     | :blue        | bright_white | bright_blue
  teal         | (38, 96, 96)      | :cyan        | :black       | :cyan
}

const bright_red: Color = :numbered(9)
const bright_green: Color = :numbered(10)
const bright_blue: Color = :numbered(12)
const bright_white: Color = :numbered(15)

// What a kind of terrain looks like.
pub data Ground { name: Text, symbol: Char, tint: Tint }

// Something that's drawn on top of the ground. If it's hearsay, a ? follows its symbol.
pub data Mark { symbol: Char, color: Color, is_hearsay: Bool = false }

pub const party_mark: Mark = Mark { symbol: '@', color: :rgb(255, 255, 255) }

pub const trail_mark: Mark = Mark { symbol: '•', color: :rgb(235, 225, 190) }

pub fn place_mark(symbol: Char) -> Mark { Mark { symbol, color: :rgb(255, 220, 70) } }

pub fn lead_mark(symbol: Char) -> Mark { Mark { ..place_mark(symbol), is_hearsay: true } }

pub fn group_mark(symbol: Char) -> Mark { Mark { symbol, color: :rgb(255, 120, 100) } }

// Lays out marks in at most so many columns, with one for each. Hearsay that only has one column is
// just a ?, since its symbol alone would pass for a place that has been seen.
pub fn lay_out(marks: [Mark], columns: Int) -> List<Mark> {
  var row = List<Mark>()
  for mark in marks {
    if row.size >= columns { break }
    if not mark.is_hearsay or row.size + 1 < columns { row.push(mark) }
    if mark.is_hearsay { row.push(Mark { ..mark, symbol: '?' }) }
  }

  row
}

// The marks of a whole map, by cell. Add the most important first.
pub data Marks { cells: Map<Hex, List<Mark>> = Map() }

pub fn Marks.add(edit self, cell: Hex, mark: Mark) {
  @cells.get_or_insert(cell, []).push_unique(mark)
}

// A trail is only shown where there's nothing else.
pub fn Marks.add_trail(edit self, cell: Hex) {
  if not @cells.has(cell) { @add(cell, trail_mark) }
}

pub fn Marks.at(self, cell: Hex) -> List<Mark> { @cells.get(cell) else [] }

// The most important mark comes first, since there may be no room for the rest.
pub data Tile { ground: Ground? = none, is_faded: Bool = false, marks: List<Mark> = [] }

// How many columns and rows of the screen a cell takes.
pub table Zoom | columns: Int | rows: Int {
  near         | 4            | 2
  far          | 2            | 1
}

// How a map is looked at. `pan` leads from the party to the middle of the picture.
pub data Camera { zoom: Zoom = :near, pan: Hex = hex.origin, palette: ColorSupport = :true_color }

pub fn Camera.switch_zoom(edit self) {
  @zoom = if @zoom is :near { :far } else { :near }
}

pub fn Camera.move(edit self, offset: Hex) { @pan = @pan.plus(offset) }

// Fills the frame with the cells around `center`.
pub fn draw(
  edit frame: Frame,
  center: Hex,
  zoom: Zoom,
  palette: ColorSupport,
  tile_at: fn(Hex) -> Tile,
) {
  reach_down = frame.rows / zoom.rows / 2 + 1
  reach_across = frame.columns / zoom.columns / 2 + 1
  for r in -reach_down..=reach_down {
    for across in -reach_across..=reach_across {
      offset = Hex { q: across - r.floor_div(2), r }
      cell = center.plus(offset)
      column = (frame.columns + (offset.half_columns() - 1) * zoom.columns).floor_div(2)
      row = (frame.rows - zoom.rows) / 2 + r * zoom.rows
      draw_tile(edit frame, column, row, zoom, palette, tile_at(cell), shade(cell))
    }
  }
}

// A brightness in percent that no neighbor shares, so cells of one terrain can be told apart.
fn shade(cell: Hex) -> Int { 80 + 10 * (cell.q - cell.r).floor_mod(3) }

fn draw_tile(
  edit frame: Frame,
  column: Int,
  row: Int,
  zoom: Zoom,
  palette: ColorSupport,
  tile: Tile,
  shading: Int,
) {
  var paper = Style {}
  if tile.ground is some(ground) {
    paper = ground.tint.style(palette, tile.is_faded, shading)
    for down in 0..zoom.rows {
      frame.put(column, row + down, " ".repeat(zoom.columns), paper)
    }

    frame.put(column + zoom.columns / 2 - 1, row, "{ground.symbol}", paper)
  }

  // From near, the marks have a row of their own. From far, they cover the ground's symbol.
  indent = zoom.columns / 2 - 1
  for index, mark in lay_out(tile.marks, zoom.columns - indent) {
    style = mark.style(palette, tile, paper)
    frame.put(column + indent + index, row + zoom.rows - 1, "{mark.symbol}", style)
  }
}

// Two shades of a tint would come out as the same one of 16 colors.
fn Tint.style(self, palette: ColorSupport, is_faded: Bool, shading: Int) -> Style {
  if palette is not :ansi16 {
    brightness = if is_faded { shading * 2 / 3 } else { shading }
    Style { color: @color(brightness + 110), background: @color(brightness) }
  } else if is_faded {
    Style { color: @faded_ink, background: :black }
  } else {
    Style { color: @ink, background: @paper }
  }
}

// With 16 colors, a mark could be lost against the ground, so it brings its own background. That's
// black just where a cell's would be, since from far it may cover the whole cell.
fn Mark.style(self, palette: ColorSupport, tile: Tile, paper: Style) -> Style {
  if palette is not :ansi16 {
    Style { ..paper, color: @color, bold: true }
  } else if tile.is_faded or tile.ground is none {
    Style { color: @color, background: :black, bold: true }
  } else {
    Style { color: :black, background: @color }
  }
}

fn Tint.color(self, percent: Int) -> Color {
  (red, green, blue) = @rgb
  :rgb(scaled(red, percent), scaled(green, percent), scaled(blue, percent))
}

fn scaled(level: u8, percent: Int) -> u8 { u8((Int(level) * percent / 100).clamp(0, 255)) }
