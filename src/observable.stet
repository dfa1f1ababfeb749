// What the party may be told, in the words of the rules. Only proofs use this, and it's kept apart
// from the code that works out what they see, so that one slip can't change both.
part of world

// It's true of the world as it is now, and the party is in a position to notice it.
spec fn World.is_observable(self, observation: Observation) -> Bool {
  match observation {
    :looked(sight) => @is_true_sight(sight)
    :moved(_, ground) => @campaign.land.terrain_of(@at)?.ground == ground
    :blocked(direction, ground) => match @campaign.land.terrain_of(@seems_at(direction.offset)) {
      some(terrain) => terrain.hours is none and terrain.ground == ground
      none => ground == beyond_the_map
    }
    :reached(name) => @is_at(name)
    :searched(names) => every name in names { @is_at(name) }
    :guided(offset) => hex.leads_to(@campaign.start, offset, @at)
    :heard_of(sign, offset) => any place in @places.value {
      place.sign == sign and hex.leads_to(@at, offset, place.at)
    }
    :met(looks) => any roamer in @roamers {
      roamer.at == @at and @campaign.groups.get(roamer.group)?.looks == looks
    }
    :weather_turned(name) => @campaign.tables.weathers.get(@weather_kind)?.name == name
    // These only tell of the party's own doings and supplies.
    :set_out | :interrupted | :waited | :camped | :ate(_, _) | :foraged(_) | :restocked(_) => true
    :noted(_) => true
  }
}

// The party is in the cell of a place with this name, which isn't a secret.
spec fn World.is_at(self, name: Str) -> Bool {
  any place in @places.value {
    place.at == @at and place.visibility is not :secret and place.sign.name == name
  }
}

spec fn World.is_true_sight(self, sight: Sight) -> Bool {
  sight.hour == @hour
    and sight.is_dark == not @is_daytime()
    and @campaign.tables.weathers.get(@weather_kind)?.name == sight.weather
    and sight.pack == @pack
    and (every glimpse in sight.glimpses { @shows_ground(glimpse) })
    and (every seen in sight.places {
      any place in @places.value { @shows_place(seen, place) }
    })
    and every seen in sight.groups {
      any roamer in @roamers { @shows_group(seen, roamer) }
    }
}

spec fn World.shows_ground(self, glimpse: Glimpse) -> Bool {
  cell = @seems_at(glimpse.offset)
  @can_see(cell) and @campaign.land.terrain_of(cell)?.ground == glimpse.ground
}

spec fn World.shows_place(self, seen: Sighting, place: Place) -> Bool {
  @can_see_place(place) and seen.sign == place.sign and @veer.leads_to(@at, seen.offset, place.at)
}

// A group is only known by its looks.
spec fn World.shows_group(self, seen: Sighting, roamer: Roamer) -> Bool {
  @can_see_group(roamer)
    and @campaign.groups.get(roamer.group)?.looks == seen.sign.name
    and seen.sign.symbol == '!'
    and @veer.leads_to(@at, seen.offset, roamer.at)
}

spec fn World.can_see_place(self, place: Place) -> Bool {
  match place.visibility {
    :landmark => @can_see(place.at)
    :site => place.at == @at
    :secret => false
  }
}

spec fn World.can_see_group(self, roamer: Roamer) -> Bool {
  @campaign.groups.get(roamer.group) is some(group)
    and if group.is_stealthy { roamer.at == @at } else { @can_see(roamer.at) }
}

// They always see their own cell. Any other takes daylight, and both the terrain and the weather
// have to allow it.
spec fn World.can_see(self, cell: Hex) -> Bool {
  distance = hex.steps(cell.q - @at.q, cell.r - @at.r)
  cell == @at
    or (@is_daytime()
      and @campaign.land.terrain_of(@at) is some(terrain)
      and distance <= terrain.sight
      and @campaign.tables.weathers.get(@weather_kind) is some(sky)
      and distance <= sky.sight)
}

spec fn World.is_daytime(self) -> Bool {
  @campaign.tables.day.dawn <= @hour % 24 < @campaign.tables.day.dusk
}

// The true cell that seems to the party to lie at `offset`.
spec fn World.seems_at(self, offset: Hex) -> Hex { @at.plus(@veer.true_offset(offset)) }
