// What the party can notice. This is all that the players' side is ever told, so none of it may
// name a cell of the true map.
pub module

import ../common/board { Ground }
import ../common/hex { Direction, Hex }
import ../common/pack { Pack, Portion }

// The ground that seems to lie this way from the party.
pub data Glimpse { offset: Hex, ground: Ground }

// How something appears in the diary and on a map.
pub data Sign { name: Text, symbol: Char }

// Something that seems to lie this way from the party.
pub data Sighting { offset: Hex, sign: Sign }

// What the party finds when it looks around.
pub data Sight {
  hour: Int,
  is_dark: Bool,
  weather: Text,
  pack: Pack,
  glimpses: List<Glimpse>,
  places: List<Sighting>,
  groups: List<Sighting>,
}

// A direction here is the one that the party meant to take.
pub type Observation =
  | set_out
  | looked(Sight)
  | moved(Direction, Ground)
  | blocked(Direction, Ground)
  | reached(place: Text)
  // Someone has told them how far they really are from where they set out.
  | guided(Hex)
  // Someone has told them that a place lies this way by the compass, whichever way they veer.
  | heard_of(Sign, offset: Hex)
  | met(looks: Text)
  | interrupted
  | waited
  | camped
  | weather_turned(Text)
  | ate(gains: List<Portion>, shortages: List<Text>)
  | foraged(List<Portion>)
  | searched(found: List<Text>)
  | restocked(List<Portion>)
  // The players have written this themselves.
  | noted(Text)
