// The players' view.
pub module

import extra/term_ui as ui
import ../common/board { Camera, Tile }
import ../common/hex { Hex }
import ../common/widgets
import ./knowledge { Entry, Knowledge }

pub fn show(known: Knowledge, diary: [Entry], camera: Camera) {
  sight = known.sight
  widgets.page(
    _ => map_panel("Our map", known, diary, camera),
    () => {
      widgets.status_panel(sight.hour, sight.is_dark, sight.weather, sight.pack, () => {
        ui.text("Our reckoning: {known.at.bearing()}")
        for group in sight.groups {
          if group.offset == hex.origin { widgets.company(group.sign.name) }
        }
      })

      widgets.entries_panel("Our diary", diary.size, index => {
        widgets.entry(diary[index].hour, diary[index].text)
      })
    },
  )
}

pub fn map_panel(title: Str, known: Knowledge, diary: [Entry], camera: Camera) {
  trail = Set.of(diary.last_items(widgets.trail_entries).map(entry => entry.at))
  widgets.map_panel(title, known.at, camera, cell => tile_at(known, trail, cell))
}

pub fn tile_at(known: Knowledge, trail: Set<Hex>, cell: Hex) -> Tile {
  var tile = Tile { ground: known.chart.get(cell) }
  if cell == known.at { tile.marks.push(board.party_mark) }
  for group in known.sight.groups {
    if known.at.plus(group.offset) == cell { tile.marks.push(board.group_mark(group.sign.symbol)) }
  }

  for _, pin in known.pins.value {
    if pin.at == cell { tile.marks.push(board.place_mark(pin.sign.symbol)) }
  }

  // A landmark may be in plain sight somewhere other than where they drew it.
  for place in known.sight.places {
    if known.at.plus(place.offset) == cell {
      tile.marks.push_unique(board.place_mark(place.sign.symbol))
    }
  }

  if tile.marks.is_empty() and trail.has(cell) { tile.marks.push(board.trail_mark) }
  tile
}
