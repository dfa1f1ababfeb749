// The true lie of the land: which terrain is in each cell.
import ../common/hex { Hex }
import ./sheet { Line, Mistake, Row }
import ./tables { Terrain }

// `rows` holds positions in `terrains`.
pub type Land { terrains: List<Terrain>, rows: List<List<Size>> }
  claim @rows.size > 0, every row in @rows { row.size == @rows[0].size }

// Reads a line of symbols for each row. Spaces are only there for the eye.
pub fn parse(lines: [Line], terrains: [Terrain]) -> Land {
  var rows = List<List<Size>>()
  for line in lines {
    var cells = List<Size>()
    for symbol in line.text.chars {
      if symbol.is_space() { continue }
      terrain = terrains.find_where(each_terrain => each_terrain.ground.symbol == symbol)
        else fail line.mistake("no terrain has the symbol {symbol}")
      cells.push(terrain)
    }

    if rows.first() is some(first) and first.size != cells.size {
      fail line.mistake("this row has {cells.size} cells, but the first has {first.size}")
    }

    rows.push(cells)
  }

  if rows.is_empty() {
    fail Mistake { message: "expected a [map] with at least one row" }
  }

  Land { terrains, rows }
}

// The cell is on the map. Each pair of rows begins one step further west than the pair above.
pub spec fn Land.has(self, cell: Hex) -> Bool {
  0 <= cell.r < @rows.size and 0 <= cell.q + cell.r / 2 < @rows[0].size
}

// What the map has in a cell, for claims.
pub spec fn Land.terrain_of(self, cell: Hex) -> Terrain? {
  if @has(cell) { @terrains.get(@rows[cell.r][cell.q + cell.r / 2]) } else { none }
}

// Returns none beyond the edge of the map.
pub fn Land.terrain_at(self, cell: Hex) -> read Terrain? {
  claim (result is not none) == @has(cell) and result == @terrain_of(cell)

  row = try @rows.get(cell.row() - 1)
  @terrains[try row.get(cell.column() - 1)]
}

// Returns none if nobody can enter the cell.
pub fn Land.hours_to_enter(self, cell: Hex) -> sheet.Amount? { (try @terrain_at(cell)).hours }

// No two cells of the map are further apart than this.
pub fn Land.span(self) -> Int {
  claim every from: Hex {
    every to: Hex {
      if @has(from) and @has(to) { hex.steps(to.q - from.q, to.r - from.r) <= result }
    }
  }

  @rows.size + @rows[0].size
}

// The first and last cell of each row.
pub fn Land.sides(self) -> List<Hex> {
  var cells = List<Hex>()
  for index, row in @rows {
    cells += [hex.from_grid(1, index + 1), hex.from_grid(row.size, index + 1)]
  }

  cells
}

// Reads a cell of this map that's written as "column,row", from the given column of a table.
pub fn Land.parse_cell(self, text: Str, row: Row, column: Str) -> Hex {
  cell =
    parse_grid_name(text) else fail row.mistake(column, "expected a column and a row, as in 4,8")
  if @terrain_at(cell) is none { fail row.mistake(column, "{text} is off the map") }
  cell
}

fn parse_grid_name(text: Str) -> Hex? {
  (column, row) = text.cut(',')
  hex.from_grid(try sheet.parse_amount(column.trim()), try sheet.parse_amount((try row).trim()))
}
