test "each neighbor is one step away" (q: i16, r: i16, direction: Direction) {
  cell = Hex { q, r }
  expect cell.distance(cell.neighbor(direction)) == 1
}

test "a column and a row lead back to their cell" (column: i16, row: i16) {
  cell = from_grid(column, row)
  expect cell.column() == column and cell.row() == row
}

test "even rows are shifted east" {
  neighbors = Direction.all.map(direction => from_grid(3, 2).neighbor(direction).grid_name())
  expect neighbors.join(" ") == "4,2 4,1 3,1 2,2 3,3 4,3"
  expect from_grid(3, 3).neighbor(:north_east).grid_name() == "3,2"
}

expect from_grid(1, 1).distance(from_grid(4, 5)) == 5

test "a bearing counts rows and cells" {
  expect origin.bearing() == "start" and Hex { q: -2, r: 0 }.bearing() == "2W"
  expect Hex { q: 1, r: -2 }.bearing() == "2N" and Hex { q: 1, r: 1 }.bearing() == "1S 1.5E"
}
