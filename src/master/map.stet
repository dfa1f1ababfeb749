// What's drawn on the true map.
import ../common/board { Mark, Marks, Tile }
import ../common/hex { Hex }
import ../journey { Journey, LogEntry }
import ../world { beyond_the_map }

const belief_mark = Mark { symbol: '?', color: :rgb(255, 130, 255) }
const error_mark = Mark { symbol: '≠', color: :rgb(255, 130, 255) }

// The trail goes through the cells that these entries were written in.
pub fn marks(journey: Journey, trail: [LogEntry]) -> Marks {
  now = journey.world
  var found = Marks {}
  found.add(now.at, board.party_mark)
  for roamer in now.roamers {
    found.add(roamer.at, board.group_mark(now.group_of(roamer).sign.symbol))
  }

  if journey.gap() > 0 { found.add(journey.believed(), belief_mark) }
  for place in now.places.value { found.add(place.at, board.place_mark(place.sign.symbol)) }
  for entry in trail { found.add_trail(entry.at) }
  found
}

// A cell is faded if it's blank on the party's chart, and marked if it's wrong there.
pub fn tile_at(journey: Journey, all_marks: Marks, cell: Hex) -> Tile {
  campaign = journey.world.campaign
  ground = campaign.land.terrain_at(cell)?.ground
  charted = journey.knowledge.chart.get(cell.minus(campaign.start))
  var tile = Tile { ground, is_faded: charted is none, marks: all_marks.at(cell) }
  if is_drawn_wrong(journey, cell) { tile.marks.push(error_mark) }
  tile
}

// The cells that are wrong on the party's chart. Some may lie beyond the edge of the true map.
pub fn mistakes(journey: Journey) -> List<Hex> {
  journey.knowledge.chart.cells()
    .map(spot => journey.world.campaign.start.plus(spot))
    .filter(cell => is_drawn_wrong(journey, cell))
}

fn is_drawn_wrong(journey: Journey, cell: Hex) -> Bool {
  campaign = journey.world.campaign
  charted = journey.knowledge.chart.get(cell.minus(campaign.start)) else return false
  charted != (campaign.land.terrain_at(cell)?.ground else beyond_the_map)
}
