// What the party can notice. This is all that the players' side is ever told, so none of it may
// name a cell of the true map.
pub module

import ../common/board { Ground }
import ../common/hex { Direction, Hex }
import ../common/pack { Pack, Portion }

// The ground that seems to lie this way from the party.
pub data Glimpse { offset: Hex, ground: Ground }

// What the party finds when it looks around.
pub data Sight { hour: Int, is_dark: Bool, weather: Text, pack: Pack, glimpses: List<Glimpse> }

// A direction here is the one that the party meant to take.
pub type Observation =
  | set_out
  | looked(Sight)
  | moved(Direction, Ground)
  | blocked(Direction, Ground)
  | waited
  | camped
  | weather_turned(Text)
  | ate(gains: List<Portion>, shortages: List<Text>)
  | foraged(List<Portion>)

// What the party would write of it.
pub fn Observation.sentences(self) -> List<Text> {
  match self {
    :looked(_) => []
    :set_out => ["We set out."]
    :moved(direction, ground) => ["We march {direction.title}: {ground.name}."]
    :blocked(direction, ground) => ["We can't go {direction.title}: {ground.name}."]
    :waited => ["We wait an hour."]
    :camped => ["We make camp."]
    :weather_turned(name) => ["The weather turns: {name}."]
    :ate(gains, []) => ["Supper: {amounts(gains)}."]
    :ate(gains, shortages) => [
      "Supper: {amounts(gains)}. We go short of {shortages.join(" and ")}.",
    ]
    :foraged(gains) => ["We forage: {amounts(gains)}."]
  }
}

fn amounts(gains: [Portion]) -> Text {
  if gains.is_empty() { return "nothing" }
  gains.map(gain => "{if gain.amount > 0 { "+" } else { "" }}{gain.amount} {gain.name}").join(", ")
}
