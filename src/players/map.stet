// What's drawn on the players' map.
pub module

import ../common/board { Marks, Tile }
import ../common/hex { Hex }
import ./knowledge { Entry, Knowledge }

// The trail goes through the cells that these entries were written in.
pub fn marks(known: Knowledge, trail: [Entry]) -> Marks {
  var found = Marks {}
  found.add(known.at, board.party_mark)
  for group in known.sight.groups {
    found.add(known.at.plus(group.offset), board.group_mark(group.sign.symbol))
  }

  // A landmark is only marked where they drew it. A second mark, where it now seems to lie, would
  // give a veer away.
  for _, pin in known.pins.value { found.add(pin.at, board.place_mark(pin.sign.symbol)) }
  for entry in trail { found.add_trail(entry.at) }
  found
}

pub fn tile_at(known: Knowledge, all_marks: Marks, cell: Hex) -> Tile {
  Tile { ground: known.chart.get(cell), marks: all_marks.at(cell) }
}
