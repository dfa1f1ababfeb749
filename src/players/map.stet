// What's drawn on the players' map.
pub module

import ../common/board { Mark, Marks, Tile }
import ../common/hex { Hex }
import ./knowledge { Entry, Knowledge }

// The trail goes through the cells that these entries were written in.
pub fn marks(known: Knowledge, trail: [Entry]) -> Marks {
  claim every cell, drawn in result.cells {
    every mark in drawn { belongs_in(mark, cell, known, trail) }
  }

  claim result.at(known.at).has(board.party_mark)
  claim every group in known.sight.groups {
    result.at(known.at.plus(group.offset)).has(board.group_mark(group.sign.symbol))
  }

  claim every _, pin in known.pins.value {
    result.at(pin.at).has(board.place_mark(pin.sign.symbol))
  }

  claim every _, lead in known.leads.value {
    result.at(lead.at).has(board.lead_mark(lead.sign.symbol))
  }

  var found = Marks {}
  found.add(known.at, board.party_mark)
  for group in known.sight.groups {
    found.add(known.at.plus(group.offset), board.group_mark(group.sign.symbol))
  }

  // A landmark is only marked where they drew it. A second mark, where it now seems to lie, would
  // give a veer away.
  for _, pin in known.pins.value { found.add(pin.at, board.place_mark(pin.sign.symbol)) }
  for _, lead in known.leads.value { found.add(lead.at, board.lead_mark(lead.sign.symbol)) }
  for entry in trail { found.add_trail(entry.at) }
  found
}

pub fn tile_at(known: Knowledge, all_marks: Marks, cell: Hex) -> Tile {
  Tile { ground: known.chart.get(cell), marks: all_marks.at(cell) }
}

// A mark is the party, a group in sight, a place, a lead or the trail, in the cell that they
// believe it's in.
spec fn belongs_in(mark: Mark, cell: Hex, known: Knowledge, trail: [Entry]) -> Bool {
  (mark == board.party_mark and cell == known.at)
    or (any group in known.sight.groups {
      mark == board.group_mark(group.sign.symbol) and hex.leads_to(known.at, group.offset, cell)
    })
    or (any _, pin in known.pins.value {
      mark == board.place_mark(pin.sign.symbol) and cell == pin.at
    })
    or (any _, lead in known.leads.value {
      mark == board.lead_mark(lead.sign.symbol) and cell == lead.at
    })
    or any entry in trail { mark == board.trail_mark and cell == entry.at }
}
