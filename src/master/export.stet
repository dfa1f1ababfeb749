// The game master's diary, which has the truth.
import ../common/document { Document }
import ../common/hex { Hex }
import ../journey { Journey }
import ../players/observation { Sign }
import ./map

pub fn markdown(journey: Journey) -> Text {
  now = journey.world
  var document = Document("The game master's diary", now.hour, now.weather().name, now.pack)
  marks = map.marks(journey, journey.log)
  document.add_map(
    now.campaign.land.sides() + marks.cells.keys() + map.mistakes(journey),
    cell => map.tile_at(journey, marks, cell),
  )
  document.add_list(
    ["`@` the party, at {position(now.at, journey.believed())}"]
      + now.places.value.map(place => legend(place.sign, place.at))
      + now.roamers.map(roamer => legend(now.group_of(roamer).sign, roamer.at))
  )

  for entry in journey.log {
    text = if entry.is_secret { "**Secret:** {entry.text}" } else { entry.text }
    document.add_entry(entry.hour, position(entry.at, entry.believed), text)
  }

  document.text
}

fn legend(sign: Sign, at: Hex) -> Text { "`{sign.symbol}` {sign.name}, at {at.grid_name()}" }

fn position(at: Hex, believed: Hex) -> Text {
  if at == believed { at.grid_name() } else { "{at.grid_name()}, believing {believed.grid_name()}" }
}
