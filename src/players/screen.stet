// The players' view.
pub module

import colors { ColorSupport }
import extra/term_ui as ui
import ../common/board { Camera }
import ../common/hex
import ../common/widgets
import ./knowledge { Entry, Knowledge }
import ./map

pub fn show(known: Knowledge, diary: [Entry], camera: Camera, palette: ColorSupport) {
  sight = known.sight
  widgets.page(
    _ => map_panel("Our map", known, diary, camera, palette),
    rows => {
      widgets.status_panel(rows, sight.hour, sight.is_dark, sight.weather, sight.pack, () => {
        ui.text("Our reckoning: {known.at.bearing()}")
        for group in sight.groups {
          if group.offset == hex.origin { widgets.company(group.sign.name) }
        }
      })

      widgets.entries_panel("Our diary", diary.size, index => {
        widgets.entry(diary[index].hour, diary[index].text)
      })
    },
  )
}

pub fn map_panel(
  title: Str,
  known: Knowledge,
  diary: [Entry],
  camera: Camera,
  palette: ColorSupport,
) {
  marks = map.marks(known, diary.last_items(widgets.trail_entries))
  widgets.map_panel(title, known.at, camera, palette, cell => map.tile_at(known, marks, cell))
}
