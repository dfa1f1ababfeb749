// How the party words its diary.
import ../common/hex { Hex }
import ../common/pack { Portion }
import ./knowledge { Knowledge }
import ./observation { Observation, Sight }

// What a party that knew this much would write of the observation.
pub fn sentences(known: Knowledge, observation: Observation) -> List<Text> {
  claim if observation is :looked(sight) {
    every text in result { is_sighting(text, known.at, sight) }
  }

  match observation {
    :looked(sight) => news_in(known, sight)
    :set_out => ["We set out."]
    :moved(direction, ground) => ["We march {direction.title}: {ground.name}."]
    :blocked(direction, ground) => ["We can't go {direction.title}: {ground.name}."]
    :reached(place) if known.pins.value.get(place) is some(pin) and pin.at != known.at => [
      "We are at {place}! We aren't where we thought we were.",
    ]
    :reached(place) => ["We are at {place}."]
    :guided(cell) => ["We learn where we are: {cell.bearing()}."]
    :heard_of(sign, offset) => ["We hear of {sign.name}, at {known.at.plus(offset).bearing()}."]
    :met(looks) => ["We meet {looks}!"]
    :interrupted => ["We break off."]
    :waited => ["We wait an hour."]
    :camped => ["We make camp."]
    :weather_turned(name) => ["The weather turns: {name}."]
    :ate(gains, []) => ["Supper: {amounts(gains)}."]
    :ate(gains, shortages) => [
      "Supper: {amounts(gains)}. We go short of {shortages.join(" and ")}.",
    ]
    :restocked(gains) => ["Our supplies change: {amounts(gains)}."]
    :foraged(gains) => ["We forage: {amounts(gains)}."]
    :searched([]) => ["We search: nothing."]
    :searched(found) => ["We search: {found.join(", ")}!"]
    :noted(text) => ["Note: {text}"]
  }
}

fn news_in(known: Knowledge, sight: Sight) -> List<Text> {
  var news = List<Text>()
  for place in sight.places {
    if place.offset != hex.origin and not known.pins.value.has(place.sign.name) {
      news.push("We sight {place.sign.name}, at {known.at.plus(place.offset).bearing()}.")
    }
  }

  for group in sight.groups {
    if group.offset != hex.origin and not known.sight.groups.any(seen => seen.sign == group.sign) {
      news.push("We see {group.sign.name}, at {known.at.plus(group.offset).bearing()}.")
    }
  }

  news
}

// The text names something that's in sight, and puts it that far from where they believe they are.
pub spec fn is_sighting(text: Str, believed: Hex, sight: Sight) -> Bool {
  (any place in sight.places {
    text == "We sight {place.sign.name}, at {believed.plus(place.offset).bearing()}."
  })
    or any group in sight.groups {
      text == "We see {group.sign.name}, at {believed.plus(group.offset).bearing()}."
    }
}

fn amounts(gains: [Portion]) -> Text {
  if gains.is_empty() { return "nothing" }
  gains.map(gain => "{if gain.amount > 0 { "+" } else { "" }}{gain.amount} {gain.name}").join(", ")
}
