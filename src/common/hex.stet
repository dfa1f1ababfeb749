// The geometry of a map of hexes, which lie in rows from west to east.
pub module

// A cell, or the way from one cell to another. `q` counts steps east, and `r` steps southeast.
pub data Hex { q: Int, r: Int }

pub const origin: Hex = Hex { q: 0, r: 0 }

pub table Direction | title: Str  | offset: Hex {
  east              | "east"      | Hex { q: 1, r: 0 }
  north_east        | "northeast" | Hex { q: 1, r: -1 }
  north_west        | "northwest" | Hex { q: 0, r: -1 }
  west              | "west"      | Hex { q: -1, r: 0 }
  south_west        | "southwest" | Hex { q: -1, r: 1 }
  south_east        | "southeast" | Hex { q: 0, r: 1 }
}

// Going by `offset` from one cell ends in the other.
pub spec fn leads_to(from: Hex, offset: Hex, to: Hex) -> Bool {
  to.q == from.q + offset.q and to.r == from.r + offset.r
}

pub fn Hex.plus(self, offset: Hex) -> Hex {
  claim leads_to(self, offset, result)

  Hex { q: @q + offset.q, r: @r + offset.r }
}

pub fn Hex.minus(self, other: Hex) -> Hex { Hex { q: @q - other.q, r: @r - other.r } }

pub fn Hex.neighbor(self, direction: Direction) -> Hex { @plus(direction.offset) }

// How many steps it takes to go `q` east and `r` southeast.
pub spec fn steps(q: Int, r: Int) -> Int { (q.abs() + r.abs() + (q + r).abs()) / 2 }

// The fewest steps that lead from this cell to the other.
pub fn Hex.distance(self, other: Hex) -> Int {
  claim result == steps(other.q - @q, other.r - @r)

  way = other.minus(self)
  max(max(way.q.abs(), way.r.abs()), (way.q + way.r).abs())
}

// How far east of the origin this cell lies, in halves of a cell, since each row is shifted by half
// a cell from the one above.
pub fn Hex.half_columns(self) -> Int { 2 * @q + @r }

// A cell's column and row as a map file has them. Both start at 1, and even rows are shifted east.
pub fn from_grid(column: Int, row: Int) -> Hex {
  Hex { q: column - 1 - (row - 1).floor_div(2), r: row - 1 }
}

pub fn Hex.column(self) -> Int { @q + @r.floor_div(2) + 1 }

pub fn Hex.row(self) -> Int { @r + 1 }

pub fn Hex.grid_name(self) -> Text { "{@column()},{@row()}" }

// Where this cell lies from the origin, in rows north or south and cells east or west.
pub fn Hex.bearing(self) -> Text {
  var parts = List<Text>()
  if @r != 0 { parts.push("{@r.abs()}{if @r < 0 { "N" } else { "S" }}") }
  halves = @half_columns()
  if halves != 0 {
    fraction = if halves % 2 == 0 { "" } else { ".5" }
    parts.push("{halves.abs() / 2}{fraction}{if halves < 0 { "W" } else { "E" }}")
  }

  if parts.is_empty() { "start" } else { parts.join(" ") }
}
