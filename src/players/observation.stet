// What the party can notice. This is all that the players' side is ever told, so none of it may
// name a cell of the true map.
pub module

import ../common/board { Ground }
import ../common/hex { Direction }

// A direction here is the one that the party meant to take.
pub type Observation =
  | moved(Direction, Ground)
  | blocked(Direction, Ground)
  | waited
  | camped
  | weather_turned(Text)

// What the party would write of it.
pub fn Observation.sentence(self) -> Text {
  match self {
    :moved(direction, ground) => "We march {direction.title}: {ground.name}."
    :blocked(direction, ground) => "We can't go {direction.title}: {ground.name}."
    :waited => "We wait an hour."
    :camped => "We make camp."
    :weather_turned(name) => "The weather turns: {name}."
  }
}
