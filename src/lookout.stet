// Works out what can be seen from where the party really stands.
import ./campaign/land { Land }
import ./common/hex { Hex }
import ./players/observation { Glimpse }

// `range` is how many cells away they can see.
pub data Lookout { at: Hex, range: Size }

// Returns the ground of each cell of the map that's in range.
pub fn Lookout.glimpses(self, land: Land) -> List<Glimpse> {
  reach = min(@range, land.span())
  var glimpses = List<Glimpse>()
  for r in -reach..=reach {
    for q in -reach..=reach {
      offset = Hex { q, r }
      if hex.origin.distance(offset) > @range { continue }
      terrain = land.terrain_at(@at.plus(offset)) else continue
      glimpses.push(Glimpse { offset, ground: terrain.ground })
    }
  }

  glimpses
}
