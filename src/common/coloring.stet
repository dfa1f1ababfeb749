// The colors of a cell and its marks, on any kind of terminal.
part of board

// The colors that terrain can have. They're dark, so that marks stand out against them. With 16
// colors, a symbol is `ink` on `fill`, or if it's faded, `faded_ink` on black.
pub table Tint | rgb: (u8, u8, u8) | fill: Color  | ink: Color   | faded_ink: Color {
  grey         | (92, 92, 98)      | :white       | :black       | :white
  white        | (138, 144, 156)   | bright_white | :black       | bright_white
  green        | (28, 84, 44)      | :green       | :black       | :green
  lime         | (88, 120, 52)     | bright_green | :black       | bright_green
  yellow       | (142, 120, 62)    | :yellow      | :black       | :yellow
  brown        | (108, 78, 48)     | :red         | bright_white | :red
  red          | (124, 48, 40)     | bright_red   | bright_white | bright_red
  purple       | (88, 58, 116)     | :magenta     | bright_white | :magenta
  blue         | (34, 70, 132)     | :blue        | bright_white | bright_blue
  teal         | (38, 96, 96)      | :cyan        | :black       | :cyan
}

const bright_red: Color = :numbered(9)
const bright_green: Color = :numbered(10)
const bright_blue: Color = :numbered(12)
const bright_white: Color = :numbered(15)

// How one cell is colored. Two shades of a tint would come out as the same one of 16 colors, so
// with only those, a cell is either filled or black.
type Coloring =
  // In percent of the tint's `rgb`.
  | shaded(brightness: Int)
  | filled
  | on_black

fn Coloring.new(palette: ColorSupport, cell: Hex, tile: Tile) -> Coloring {
  if palette is not :ansi16 { return :shaded(brightness_of(cell, tile.is_faded)) }
  if tile.is_faded or tile.ground is none { :on_black } else { :filled }
}

fn brightness_of(cell: Hex, is_faded: Bool) -> Int {
  // No neighbor shares this, so cells of one terrain can be told apart.
  shade = 80 + 10 * (cell.q - cell.r).floor_mod(3)

  // At two thirds, the brightest faded cell (66) is plainly darker than any other (80 or more), and
  // still shows its tint.
  if is_faded { shade * 2 / 3 } else { shade }
}

// How much brighter a terrain's symbol is than its cell. It more than doubles any cell's
// brightness, and since it's added and isn't a factor, a faded cell's symbol is still bright enough
// to read.
const symbol_boost = 110

fn Coloring.ground_style(self, tint: Tint) -> Style {
  match self {
    :shaded(brightness) => Style {
      color: tint.color(brightness + symbol_boost),
      background: tint.color(brightness),
    }
    :filled => Style { color: tint.ink, background: tint.fill }
    :on_black => Style { color: tint.faded_ink, background: :black }
  }
}

// With 16 colors, a mark could be lost against the ground, so it brings its own background. That's
// black just where the cell's is, since from far a mark may cover the whole cell.
fn Coloring.mark_style(self, mark: Mark, ground_style: Style) -> Style {
  match self {
    :shaded(_) => Style { ..ground_style, color: mark.color, bold: true }
    :filled => Style { color: :black, background: mark.color }
    :on_black => Style { color: mark.color, background: :black, bold: true }
  }
}

fn Tint.color(self, percent: Int) -> Color {
  (red, green, blue) = @rgb
  :rgb(scaled(red, percent), scaled(green, percent), scaled(blue, percent))
}

fn scaled(level: u8, percent: Int) -> u8 { u8((Int(level) * percent / 100).clamp(0, 255)) }
