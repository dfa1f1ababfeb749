// src/contrast.tests checks that 16 colors can be read on real terminals.

// The styles of one cell, which fills the frame.
fn styles_of(tile: Tile, zoom: Zoom, palette: ColorSupport) -> List<Style> {
  var frame = Frame.new((zoom.columns, zoom.rows))
  draw(edit frame, hex.origin, zoom, palette, _ => copy tile)
  frame.runs().flat_map(row => row.map(run => run.style))
}

test "with 16 colors, a cell is black just if it's faded, however many marks cover it" {
  ground = Ground { name: "land", symbol: '.', tint: each(Tint.all) }
  marks = [party_mark, group_mark('w'), place_mark('T')].first_items(each(0..=3))
  tile = Tile { ground, is_faded: each(false, true), marks }
  styles = styles_of(tile, each(Zoom.all), :ansi16)
  expect not styles.is_empty()
    and styles.all(style => (style.background is :black) == tile.is_faded)
}

test "with any other palette, a cell is in shades of its tint" {
  tile = Tile { ..island(hex.origin), is_faded: each(false, true) }
  ground: Style = if tile.is_faded {
    Style { color: :rgb(143, 195, 84), background: :rgb(46, 63, 27) }
  } else {
    Style { color: :rgb(167, 228, 98), background: :rgb(70, 96, 41) }
  }

  expect styles_of(tile, :near, each(:true_color, :ansi256, :no_color))
    == [ground, ground, Style { ..ground, color: party_mark.color, bold: true }, ground]
}
