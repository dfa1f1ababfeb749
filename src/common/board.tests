// A party at the origin, with grass in the cells around it.
fn island(cell: Hex) -> Tile {
  if cell.distance(hex.origin) > 1 { return Tile {} }
  ground = Ground { name: "grass", symbol: '.', tint: :lime }
  Tile { ground, marks: if cell == hex.origin { [party_mark] } else { [] } }
}

fn drawn(size: (Int, Int), zoom: Zoom) -> List<Text> {
  var frame = Frame.new(size)
  draw(edit frame, hex.origin, zoom, :true_color, island)
  frame.text().lines().map(line => "{line.trim_end()}")
}

test "from far, a mark covers the ground" {
  expect drawn((6, 3), :far) == [" . .", ". @ .", " . ."]
}

test "from near, a mark is below the ground's symbol" {
  expect drawn((12, 6), :near)[..5] == ["   .   .", "", " .   .   .", "     @", "   .   ."]
}

test "a lead's symbol is never shown without its ?" {
  (marks, columns, expected): (List<Mark>, Int, Str) = each(
    ([lead_mark('V')], 2, "V?"),
    ([party_mark, lead_mark('V')], 3, "@V?"),
    ([party_mark, lead_mark('V')], 2, "@?"),
    ([lead_mark('V'), lead_mark('U')], 3, "V??"),
    ([party_mark, place_mark('H'), lead_mark('V')], 2, "@H"),
  )

  expect lay_out(marks, columns).map(mark => "{mark.symbol}").join("") == expected
}

// The styles of one cell, which fills the frame.
fn styles_of(tile: Tile, zoom: Zoom, palette: ColorSupport) -> List<Style> {
  var frame = Frame.new((zoom.columns, zoom.rows))
  draw(edit frame, hex.origin, zoom, palette, _ => copy tile)
  frame.runs().flat_map(row => row.map(run => run.style))
}

test "with 16 colors, a cell is black just if it's faded, however many marks cover it" {
  ground = Ground { name: "land", symbol: '.', tint: each(Tint.all) }
  marks = [party_mark, group_mark('w'), place_mark('T')].first_items(each(0..=3))
  tile = Tile { ground, is_faded: each(false, true), marks }
  styles = styles_of(tile, each(Zoom.all), :ansi16)
  expect not styles.is_empty()
    and styles.all(style => (style.background is :black) == tile.is_faded)
}

test "with any other palette, a cell is in shades of its tint" {
  tile = Tile { ..island(hex.origin), is_faded: each(false, true) }
  paper: Style = if tile.is_faded {
    Style { color: :rgb(143, 195, 84), background: :rgb(46, 63, 27) }
  } else {
    Style { color: :rgb(167, 228, 98), background: :rgb(70, 96, 41) }
  }

  expect styles_of(tile, :near, each(:true_color, :ansi256, :no_color))
    == [paper, paper, Style { ..paper, color: party_mark.color, bold: true }, paper]
}
