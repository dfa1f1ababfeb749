// Works out what can be seen from where the party really stands.
import ./campaign/groups { Group }
import ./campaign/land { Land }
import ./campaign/places { Place }
import ./common/hex { Hex }
import ./players/observation { Glimpse, Sighting, Sign }
import ./roamer { Roamer }
import ./veer { Veer }

// A group's own symbol might give away who it is.
const stranger = '!'

// `range` is how many cells away they can see.
pub data Lookout { at: Hex, veer: Veer, range: Size }

// The cell that seems to the party to lie at `offset`.
pub fn Lookout.true_cell(self, offset: Hex) -> Hex { @at.plus(@veer.true_offset(offset)) }

// Returns the ground of each cell of the map that's in range.
pub fn Lookout.glimpses(self, land: Land) -> List<Glimpse> {
  claim every glimpse in result { @is_true_glimpse(glimpse, land) }
  claim if land.has(@at) {
    every offset: Hex { @is_covered(offset, result, land) }
  }

  reach = min(@range, land.span())
  var glimpses = List<Glimpse>()
  for r in -reach..reach + 1 {
    for q in -reach..reach + 1 {
      invariant every done: Hex {
        if land.has(@at) and (done.r < r or (done.r == r and done.q < q)) {
          @is_covered(done, glimpses, land)
        }
      }

      offset = Hex { q, r }
      if hex.origin.distance(offset) > @range { continue }
      terrain = land.terrain_at(@true_cell(offset)) else continue
      glimpses.push(Glimpse { offset, ground: terrain.ground })
    }
  }

  glimpses
}

// Returns the landmarks that are in range, and the sites in the party's own cell.
pub fn Lookout.places_seen(self, places: [Place]) -> List<Sighting> {
  claim every seen in result {
    any place in places {
      place.visibility is not :secret
        and seen.sign == place.sign
        and @is_in_view(seen.offset, place.at, if place.visibility is :site { 0 } else { @range })
    }
  }

  places.filter(place => @can_see_place(place)).map(place => @sighting(place.at, place.sign))
}

// Returns the first landmark that they can see in a cell.
pub fn Lookout.landmark_in(self, cell: Hex, places: [Place]) -> read Place? {
  places.first_where(place => {
    place.at == cell and place.visibility is :landmark and @can_see_place(place)
  })
}

fn Lookout.can_see_place(self, place: Place) -> Bool {
  match place.visibility {
    :landmark => @at.distance(place.at) <= @range
    :site => place.at == @at
    :secret => false
  }
}

// Returns the groups that are in range, as they look to the party.
pub fn Lookout.groups_seen(self, roamers: [Roamer], groups: [Group]) -> List<Sighting> {
  claim every seen in result {
    any roamer in roamers {
      groups.get(roamer.group) is some(group)
        and seen.sign.name == group.looks
        and seen.sign.symbol == '!'
        and @is_in_view(seen.offset, roamer.at, if group.is_stealthy { 0 } else { @range })
    }
  }

  roamers
    .filter(roamer => @can_see_group(roamer.at, groups[roamer.group].is_stealthy))
    .map(roamer => @sighting(roamer.at, Sign {
      name: groups[roamer.group].looks,
      symbol: stranger,
    }))
}

fn Lookout.can_see_group(self, cell: Hex, is_stealthy: Bool) -> Bool {
  @at.distance(cell) <= if is_stealthy { 0 } else { @range }
}

fn Lookout.sighting(self, cell: Hex, sign: Sign) -> Sighting {
  Sighting { offset: @veer.seeming_offset(cell.minus(@at)), sign }
}

// The cell is within `range` of the party, and seems to them to lie at `offset`.
spec fn Lookout.is_in_view(self, offset: Hex, cell: Hex, range: Int) -> Bool {
  @veer.leads_to(@at, offset, cell) and hex.steps(cell.q - @at.q, cell.r - @at.r) <= range
}

spec fn Lookout.is_true_glimpse(self, glimpse: Glimpse, land: Land) -> Bool {
  cell = @true_cell(glimpse.offset)
  @is_in_view(glimpse.offset, cell, @range) and land.terrain_of(cell)?.ground == glimpse.ground
}

// If the cell that seems to lie at `offset` is on the map and in range, it has been glimpsed.
pub spec fn Lookout.is_covered(self, offset: Hex, glimpses: [Glimpse], land: Land) -> Bool {
  every cell: Hex {
    if land.has(cell) and @is_in_view(offset, cell, @range) {
      any glimpse in glimpses { glimpse.offset == offset }
    }
  }
}
