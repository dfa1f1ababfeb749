// What's drawn on top of the ground: the party, its trail, places and groups.
part of board

// If a mark is hearsay, a ? follows its symbol.
pub data Mark { symbol: Char, color: Color, is_hearsay: Bool = false }

pub const party_mark: Mark = Mark { symbol: '@', color: :rgb(255, 255, 255) }

pub const trail_mark: Mark = Mark { symbol: '•', color: :rgb(235, 225, 190) }

pub fn place_mark(symbol: Char) -> Mark { Mark { symbol, color: :rgb(255, 220, 70) } }

pub fn lead_mark(symbol: Char) -> Mark { Mark { ..place_mark(symbol), is_hearsay: true } }

pub fn group_mark(symbol: Char) -> Mark { Mark { symbol, color: :rgb(255, 120, 100) } }

// Lays out marks in at most so many columns, with one for each. Hearsay that only has one column is
// just a ?, since its symbol alone would pass for a place that has been seen.
pub fn lay_out(marks: [Mark], columns: Int) -> List<Mark> {
  var row = List<Mark>()
  for mark in marks {
    if row.size >= columns { break }
    if not mark.is_hearsay or row.size + 1 < columns { row.push(mark) }
    if mark.is_hearsay { row.push(Mark { ..mark, symbol: '?' }) }
  }

  row
}

// The marks of a whole map, by cell. Add the most important first.
pub data Marks { cells: Map<Hex, List<Mark>> = Map() }

pub fn Marks.add(edit self, cell: Hex, mark: Mark) {
  @cells.get_or_insert(cell, []).push_unique(mark)
}

// A trail is only shown where there's nothing else.
pub fn Marks.add_trail(edit self, cell: Hex) {
  if not @cells.has(cell) { @add(cell, trail_mark) }
}

pub fn Marks.at(self, cell: Hex) -> List<Mark> { @cells.get(cell) else [] }
