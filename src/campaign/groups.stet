// The groups that roam the map, as the game master describes them.
import ../common/hex { Direction, Hex }
import ../players/observation { Sign }
import ./land { Land }
import ./sheet { Amount, Row, Sheet }
import ./tables

pub data Group {
  // Its name and symbol, and `note`, are for the game master alone.
  sign: Sign,
  note: Text,
  // What the party sees, such as "six riders".
  looks: Text,
  // Whether it can't be seen from another cell.
  is_stealthy: Bool,
  start: Hex,
  // The hours between its steps, or none if it never moves.
  pace: Amount?,
  // The names of the terrains that it keeps to. If there are none, any will do.
  terrains: List<Text>,
  habit: Habit = :wanders(hunts: 0),
}

pub type Habit =
  // It steps at random, but makes for a party that's within so many cells.
  | wanders(hunts: Amount)
  // It goes round these cells, each next to the one before. The last is its start.
  | patrols(List<Hex>)

const columns: [Str] = [
  "name", "symbol", "looks", "stealthy", "at", "pace", "terrain", "hunts", "route", "note",
]

pub fn parse_table(file: Sheet, land: Land, terrain_names: [Text]) -> List<Group> {
  file.named_rows("groups", columns).map(row => parse_group(row, land, terrain_names))
}

fn parse_group(row: Row, land: Land, terrain_names: [Text]) -> Group {
  terrains = row.items("terrain")
  for name in terrains { _ = row.find_name("terrain", name, terrain_names) }
  var group = Group {
    sign: Sign { name: row.text("name"), symbol: tables.parse_symbol(row) },
    note: row.text_or("note", ""),
    looks: row.text("looks"),
    is_stealthy: row.find_name("stealthy", row.text_or("stealthy", "no"), ["no", "yes"]) == 1,
    start: land.parse_cell(row.text("at"), row, "at"),
    pace: if row.has("pace") { row.number("pace", low: 1) } else { none },
    terrains,
  }

  if not group.can_enter(land, group.start) {
    fail row.mistake("at", "it can't enter that terrain")
  }

  group.habit = parse_habit(row, group, land)
  group
}

fn parse_habit(row: Row, group: Group, land: Land) -> Habit {
  if group.pace is none and (row.has("route") or row.has("hunts")) {
    fail row.mistake("pace", "a group that hunts or has a route needs a pace")
  }

  if not row.has("route") { return :wanders(hunts: row.number_or("hunts", 0)) }
  if row.has("hunts") {
    fail row.mistake("hunts", "a group that has a route can't also hunt")
  }

  var cells = List<Hex>()
  for stop in row.items("route").map(item => land.parse_cell(item, row, "route")) + [group.start] {
    leg = group.shortest_way(land, cells.last() else group.start, stop)
      else fail row.mistake("route", "it has no way to {stop.grid_name()}")
    cells.append(leg)
  }

  if cells.is_empty() {
    fail row.mistake("route", "expected a stop other than its start")
  }

  :patrols(cells)
}

// A group may name terrain that's impassable to the party, as a flock or a boat would.
pub fn Group.can_enter(self, land: Land, cell: Hex) -> Bool {
  terrain = land.terrain_at(cell) else return false
  if @terrains.is_empty() { terrain.hours is not none } else { @terrains.has(terrain.ground.name) }
}

pub fn Group.ways_from(self, land: Land, cell: Hex) -> List<Hex> {
  Direction.all.map(direction => cell.neighbor(direction)).filter(next => @can_enter(land, next))
}

// Returns the cells after `from`, up to and including `to`. It searches outward from `to`.
fn Group.shortest_way(self, land: Land, from: Hex, to: Hex) -> List<Hex>? {
  if not @can_enter(land, to) { return none }
  var onward = Map<Hex, Hex>(), frontier = Deque<Hex>()
  onward[to] = to
  frontier.push_back(to)
  while not onward.has(from) {
    cell = try frontier.pop_front()
    for next in @ways_from(land, cell) {
      if onward.has(next) { continue }
      onward[next] = cell
      frontier.push_back(next)
    }
  }

  var way = List<Hex>(), at = from
  while at != to {
    at = onward.get(at) else panic("each cell that was reached leads onward")
    way.push(at)
  }

  way
}
