// What's drawn on the players' map.
pub module

import ../common/board { Marks, Tile }
import ../common/hex { Hex }
import ./knowledge { Entry, Knowledge }

// The trail goes through the cells that these entries were written in.
pub fn marks(known: Knowledge, trail: [Entry]) -> Marks {
  var found = Marks {}
  found.add(known.at, board.party_mark)
  for group in known.sight.groups {
    found.add(known.at.plus(group.offset), board.group_mark(group.sign.symbol))
  }

  for _, pin in known.pins.value { found.add(pin.at, board.place_mark(pin.sign.symbol)) }

  // A landmark may be in plain sight somewhere other than where they drew it.
  for place in known.sight.places {
    found.add(known.at.plus(place.offset), board.place_mark(place.sign.symbol))
  }

  for entry in trail { found.add_trail(entry.at) }
  found
}

pub fn tile_at(known: Knowledge, all_marks: Marks, cell: Hex) -> Tile {
  Tile { ground: known.chart.get(cell), marks: all_marks.at(cell) }
}
