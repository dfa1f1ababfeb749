// What the party believes. It's built from their observations and nothing else.
pub module

import ../common/hex { Hex }
import ./chart { Chart }
import ./observation { Glimpse, Observation, Sight, Sighting, Sign }
import ./wording

// A line of the party's diary. `at` is a cell of their chart.
pub data Entry { hour: Int, at: Hex, text: Text }

// A place, and the cell of their chart that they've drawn it in.
pub data Pin { sign: Sign, at: Hex }

pub type Knowledge {
  // The cell of their chart that they think they're in.
  pub readonly at: Hex = hex.origin,
  pub readonly chart: Chart = Chart.new(),
  // The places that they've seen, by name.
  pub readonly pins: Frozen<Map<Text, Pin>> = Frozen.of(Map()),
  // Those that they've only heard of. They never take their position from one.
  pub readonly leads: Frozen<Map<Text, Pin>> = Frozen.of(Map()),
  // Whether they've been able to check where they are since their last march.
  is_sure: Bool = false,
  // What they saw when they last looked around.
  pub readonly sight: Sight,
}

pub Knowledge is Equal

// They've seen no group yet, so those in sight are news at their first look around.
pub fn Knowledge.new(take sight: Sight) -> Knowledge {
  Knowledge { sight: Sight { ..sight, groups: [] } }
}

// Takes in an observation, and returns what the party writes of it.
pub fn Knowledge.learn(edit self, hour: Int, observation: Observation) -> List<Entry> {
  // They believe that a march went where they meant it to. Only a place on their chart or a guide
  // can make them think otherwise.
  claim match observation {
    :moved(direction, _) => @at == (old @at).neighbor(direction)
    :reached(place) => @at == ((old @pins).value.get(place)?.at else old @at)
    :guided(cell) => @at == cell
    else => @at == old @at
  }

  claim every entry in result { entry.at == @at and entry.hour == hour }
  claim if observation is :looked(sight) {
    every entry in result { wording.is_sighting(entry.text, @at, sight) }
  }

  // A cell of the chart only changes to ground that they've just seen, that far from where they
  // believe they are.
  claim every cell: Hex {
    @chart.get(cell) == (old @chart).get(cell) or match observation {
      :looked(sight) => is_drawn_from(@chart, cell, @at, sight.glimpses)
      :blocked(direction, ground) => cell == @at.neighbor(direction) and @chart.get(cell) == ground
      else => false
    }
  }

  // They're only sure of their position from a guide or a place on their chart, until a march ends.
  claim @is_sure == match observation {
    :moved(_, _) | :blocked(_, _) => false
    :reached(place) => old @is_sure or (old @pins).value.has(place)
    :guided(_) => true
    else => old @is_sure
  }

  claim match observation {
    :looked(sight) => is_surveyed(old self, self, sight)
    else => identical(@pins, old @pins) and identical(@sight, old @sight)
  }

  // A lead is drawn that far from where they believe they are, and stays until they see its place.
  claim every name: Text {
    match observation {
      :heard_of(sign, offset) if sign.name == name => @leads.value.get(name) is some(lead)
        and lead.sign == sign
        and hex.leads_to(@at, offset, lead.at)
      :looked(sight) if is_among(name, sight.places) => not @leads.value.has(name)
      else => @leads.value.get(name) == (old @leads).value.get(name)
    }
  }

  sentences = wording.sentences(self, observation)
  match observation {
    :looked(sight) => {
      @survey(sight)
      @drop_leads_to(sight.places)
    }
    :moved(direction, _) => (@at, @is_sure) = (@at.neighbor(direction), false)
    :reached(place) => if @pins.value.get(place) is some(pin) { (@at, @is_sure) = (pin.at, true) }
    :guided(cell) => (@at, @is_sure) = (cell, true)
    :heard_of(sign, offset) => {
      pin = Pin { sign, at: @at.plus(offset) }
      @leads.edit_value(leads => leads[sign.name] = pin)
    }
    :blocked(direction, ground) => {
      @chart.put(@at.neighbor(direction), ground)
      @is_sure = false
    }
    :met(_) | :interrupted | :restocked(_) | :searched(_) | :noted(_) => {}
    :set_out | :waited | :camped | :weather_turned(_) | :ate(_, _) | :foraged(_) => {}
  }

  sentences.map(text => Entry { hour, at: @at, text })
}

// Unless it's sure where it is, the party trusts its chart over a distant view. Otherwise the map
// would turn before the players' eyes as soon as they veered.
fn Knowledge.survey(edit self, sight: Sight) {
  claim @at == old @at and @is_sure == old @is_sure and identical(@sight, sight)
  claim identical(@leads, old @leads)
  claim every cell: Hex {
    @chart.get(cell) == (old @chart).get(cell) or is_drawn_from(@chart, cell, @at, sight.glimpses)
  }

  claim is_surveyed(old self, self, sight)

  for glimpse in sight.glimpses {
    cell = @at.plus(glimpse.offset)
    if @is_sure or cell == @at or @chart.get(cell) is none { @chart.put(cell, glimpse.ground) }
  }

  for place in sight.places {
    if @is_sure or not @pins.value.has(place.sign.name) {
      pin = Pin { sign: place.sign, at: @at.plus(place.offset) }
      @pins.edit_value(pins => pins[place.sign.name] = pin)
    }
  }

  @sight = sight
}

fn Knowledge.drop_leads_to(edit self, seen: [Sighting]) {
  claim @differs_only_in_leads(old self)
  claim every name: Text {
    @leads.value.get(name) == if is_among(name, seen) { none } else { (old @leads).value.get(name) }
  }

  for place in seen {
    if @leads.value.has(place.sign.name) {
      @leads.edit_value(leads => leads.retain((name, _) => name != place.sign.name))
    }
  }
}

pub spec fn Knowledge.differs_only_in_leads(self, other: Knowledge) -> Bool {
  identical(self, Knowledge { ..other, leads: @leads })
}

spec fn is_among(name: Str, seen: [Sighting]) -> Bool {
  any place in seen { place.sign.name == name }
}

spec fn is_drawn_from(chart: Chart, cell: Hex, believed: Hex, glimpses: [Glimpse]) -> Bool {
  any glimpse in glimpses {
    hex.leads_to(believed, glimpse.offset, cell) and chart.get(cell) == glimpse.ground
  }
}

spec fn is_surveyed(before: Knowledge, after: Knowledge, sight: Sight) -> Bool {
  identical(after.sight, sight)
    and has_drawn_all(after, sight)
    and has_only_pinned_sightings(before, after, sight)
    and (before.is_sure or has_only_filled_blanks(before, after))
}

// Nothing that's in sight is left off their map.
spec fn has_drawn_all(known: Knowledge, sight: Sight) -> Bool {
  (every glimpse in sight.glimpses { known.chart.get(known.at.plus(glimpse.offset)) is not none })
    and every place in sight.places { known.pins.value.has(place.sign.name) }
}

// A pin only changes to a place that they've just seen, that far from where they believe they are.
spec fn has_only_pinned_sightings(before: Knowledge, after: Knowledge, sight: Sight) -> Bool {
  every name: Text {
    after.pins.value.get(name) == before.pins.value.get(name)
      or after.pins.value.get(name) is some(pin) and any place in sight.places {
        place.sign.name == name
          and pin.sign == place.sign
          and hex.leads_to(after.at, place.offset, pin.at)
      }
  }
}

// No place has moved, and no ground has changed but what's under their feet, so the map can't give
// a veer away.
spec fn has_only_filled_blanks(before: Knowledge, after: Knowledge) -> Bool {
  (every name: Text {
    not before.pins.value.has(name) or after.pins.value.get(name) == before.pins.value.get(name)
  })
    and every cell: Hex {
      cell == after.at
        or before.chart.get(cell) is none
        or after.chart.get(cell) == before.chart.get(cell)
    }
}
