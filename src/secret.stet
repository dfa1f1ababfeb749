// What happens without the party knowing. It goes in the game master's log alone.
import ./campaign/places { Place }
import ./common/hex { Hex }
import ./veer { Veer }

pub type Secret =
  | navigated(roll: Int, chance: Int, veer: Veer)
  | made_for(landmark: Text)
  | straightened
  | entered(Place)
  | searched(roll: Int)
  | encountered(group: Text, note: Text)
  | crossed(group: Text, other: Text, at: Hex)
  | disbanded(group: Text)
  | noted(Text)

pub fn Secret.sentence(self) -> Text {
  match self {
    :navigated(roll, chance, :straight) => "On course ({chance}% lost, rolled {roll})."
    :navigated(roll, chance, veer) => "They veer {veer.name} ({chance}% lost, rolled {roll})."
    :made_for(landmark) => "On course (making for {landmark})."
    :straightened => "They stop veering."
    :entered(place) if place.visibility is :secret => "Hidden here: {place.sign.name}. {place.note}"
    :entered(place) => "{place.sign.name}: {place.note}"
    :searched(roll) => "Search: rolled {roll}."
    :encountered(group, note) => "Encounter: {group}. {note}"
    :crossed(group, other, at) => "{group} and {other} meet at {at.grid_name()}."
    :disbanded(group) => "Taken off the map: {group}."
    :noted(text) => "Note: {text}"
  }
}
