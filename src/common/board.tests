// A party at the origin, with grass in the cells around it.
fn island(cell: Hex) -> Tile {
  if cell.distance(hex.origin) > 1 { return Tile {} }
  ground = Ground { name: "grass", symbol: '.', tint: :lime }
  Tile { ground, marks: if cell == hex.origin { [party_mark] } else { [] } }
}

fn drawn(size: (Int, Int), zoom: Zoom) -> List<Text> {
  var frame = Frame.new(size)
  draw(edit frame, hex.origin, zoom, :true_color, island)
  frame.text().lines().map(line => "{line.trim_end()}")
}

test "from far, a mark covers the ground" {
  expect drawn((6, 3), :far) == [" . .", ". @ .", " . ."]
}

test "from near, a mark is below the ground's symbol" {
  expect drawn((12, 6), :near)[..5] == ["   .   .", "", " .   .   .", "     @", "   .   ."]
}
