// The colors of a cell and its marks, on any kind of terminal.
part of board

// The colors that terrain can have. They're dark, so that marks stand out against them. With 16
// colors, a symbol is `ink` on `paper`, or if it's faded, `faded_ink` on black.
pub table Tint | rgb: (u8, u8, u8) | paper: Color | ink: Color   | faded_ink: Color {
  grey         | (92, 92, 98)      | :white       | :black       | :white
  white        | (138, 144, 156)   | bright_white | :black       | bright_white
  green        | (28, 84, 44)      | :green       | :black       | :green
  lime         | (88, 120, 52)     | bright_green | :black       | bright_green
  yellow       | (142, 120, 62)    | :yellow      | :black       | :yellow
  brown        | (108, 78, 48)     | :red         | bright_white | :red
  red          | (124, 48, 40)     | bright_red   | bright_white | bright_red
  purple       | (88, 58, 116)     | :magenta     | bright_white | :magenta
  blue         | (34, 70, 132)     | :blue        | bright_white | bright_blue
  teal         | (38, 96, 96)      | :cyan        | :black       | :cyan
}

const bright_red: Color = :numbered(9)
const bright_green: Color = :numbered(10)
const bright_blue: Color = :numbered(12)
const bright_white: Color = :numbered(15)

// A brightness in percent that no neighbor shares, so cells of one terrain can be told apart.
fn shade(cell: Hex) -> Int { 80 + 10 * (cell.q - cell.r).floor_mod(3) }

// Two shades of a tint would come out as the same one of 16 colors.
fn Tint.style(self, palette: ColorSupport, is_faded: Bool, shading: Int) -> Style {
  if palette is not :ansi16 {
    brightness = if is_faded { shading * 2 / 3 } else { shading }
    Style { color: @color(brightness + 110), background: @color(brightness) }
  } else if is_faded {
    Style { color: @faded_ink, background: :black }
  } else {
    Style { color: @ink, background: @paper }
  }
}

// With 16 colors, a mark could be lost against the ground, so it brings its own background. That's
// black just where a cell's would be, since from far it may cover the whole cell.
fn Mark.style(self, palette: ColorSupport, tile: Tile, paper: Style) -> Style {
  if palette is not :ansi16 {
    Style { ..paper, color: @color, bold: true }
  } else if tile.is_faded or tile.ground is none {
    Style { color: @color, background: :black, bold: true }
  } else {
    Style { color: :black, background: @color }
  }
}

fn Tint.color(self, percent: Int) -> Color {
  (red, green, blue) = @rgb
  :rgb(scaled(red, percent), scaled(green, percent), scaled(blue, percent))
}

fn scaled(level: u8, percent: Int) -> u8 { u8((Int(level) * percent / 100).clamp(0, 255)) }
