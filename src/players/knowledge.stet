// What the party believes. It's built from their observations and nothing else.
pub module

import ../common/hex { Hex }
import ./chart { Chart }
import ./observation { Observation, Sight }

// A line of the party's diary. `at` is a cell of their chart.
pub data Entry { hour: Int, at: Hex, text: Text }

pub type Knowledge {
  // The cell of their chart that they think they're in.
  pub readonly at: Hex = hex.origin,
  pub readonly chart: Chart = Chart.new(),
  // What they saw when they last looked around.
  pub readonly sight: Sight,
}

pub Knowledge is Equal

pub fn Knowledge.new(take sight: Sight) -> Knowledge { Knowledge { sight } }

// Takes in an observation, and returns what the party writes of it.
pub fn Knowledge.learn(edit self, hour: Int, observation: Observation) -> List<Entry> {
  sentences = observation.sentences()
  match observation {
    :looked(sight) => @survey(sight)
    :moved(direction, _) => @at = @at.neighbor(direction)
    :blocked(direction, ground) => @chart.put(@at.neighbor(direction), ground)
    :set_out | :waited | :camped | :weather_turned(_) | :ate(_, _) | :foraged(_) => {}
  }

  sentences.map(text => Entry { hour, at: @at, text })
}

// The party trusts its chart over a distant view. Otherwise the map would turn before the players'
// eyes as soon as they veered.
fn Knowledge.survey(edit self, sight: Sight) {
  for glimpse in sight.glimpses {
    cell = @at.plus(glimpse.offset)
    if cell == @at or @chart.get(cell) is none { @chart.put(cell, glimpse.ground) }
  }

  @sight = sight
}
