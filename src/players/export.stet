// The diary that the players take home.
pub module

import ../common/document { Document }
import ./knowledge { Entry, Knowledge }
import ./map

pub fn markdown(known: Knowledge, diary: [Entry]) -> Text {
  var document =
    Document("The party's diary", known.sight.hour, known.sight.weather, known.sight.pack)
  marks = map.marks(known, diary)
  document.add_map(
    known.chart.cells() + marks.cells.keys(),
    cell => map.tile_at(known, marks, cell),
  )
  document.add_list(
    ["`@` us, at {known.at.bearing()}"]
      + known.pins.value.map((name, pin) => "`{pin.sign.symbol}` {name}, at {pin.at.bearing()}")
      + known.leads.value.map((name, lead) => {
        "`{lead.sign.symbol}` {name}, said to be at {lead.at.bearing()}"
      })
      + known.sight.groups.map(group => {
        "`{group.sign.symbol}` {group.sign.name}, at {known.at.plus(group.offset).bearing()}"
      })
  )

  for entry in diary {
    document.add_entry(entry.hour, entry.at.bearing(), entry.text)
  }

  document.text
}
