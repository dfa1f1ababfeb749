// A group on the move.
import random { Rng }
import ./campaign/campaign { Campaign }
import ./campaign/groups { Group }
import ./common/hex { Hex }

// After an encounter, a hunter leaves the party alone for this long.
const hours_of_truce = 24

pub data Roamer {
  // Its position in the campaign's groups.
  group: Size,
  at: Hex,
  // The hour from which its pace is counted.
  since: Int,
  steps_taken: Size = 0,
  hunts_from: Int = 0,
}

// Moves it on a cell if it's due to. Returns whether it moved.
pub fn Roamer.roam(edit self, campaign: Campaign, party: Hex, hour: Int, edit rng: Rng) -> Bool {
  claim result == (@at != old @at)

  group = campaign.groups[@group]
  pace = group.pace else return false
  if hour - @since < pace { return false }

  @since = hour
  next = rng.choice(@choices(group, campaign, party, hour)) else return false
  @steps_taken += 1
  replace(edit @at, next) != next
}

// It halts, so that it's still there when the game master runs the encounter.
pub fn Roamer.meet_party(edit self, hour: Int) {
  @since = hour
  @hunts_from = hour + hours_of_truce
}

// The cells that it may step to next.
fn Roamer.choices(self, group: Group, campaign: Campaign, party: Hex, hour: Int) -> List<Hex> {
  match group.habit {
    :patrols(route) => [route[@steps_taken % route.size]]
    :wanders(hunts) => {
      ways = group.ways_from(campaign.land, @at)
      distance = @at.distance(party)
      closer = ways.filter(cell => cell.distance(party) < distance)
      is_hunting = distance <= hunts and hour >= @hunts_from
      if is_hunting and not closer.is_empty() { closer } else { ways }
    }
  }
}
