// The parts that an exported diary is put together from, in Markdown.
pub module

import ./board { Tile }
import ./calendar
import ./hex { Hex }
import ./pack { Pack }

pub type Document { pub readonly text: Text, day: Int = 0 }

// Each cell of a map has room for its ground and two marks, with a space or a lead's ? after them.
const cell_columns = 4

pub fn Document.new(title: Str, hour: Int, weather: Str, pack: Pack) -> Document {
  state = ["Weather: {weather}"] + pack.stocks.map(stock => stock.summary())
  Document { text: "# {title}\n\n{calendar.text(hour)}. {state.join(", ")}.\n" }
}

pub fn Document.add_list(edit self, items: [Text]) {
  @text.add("\n")
  for item in items { @text.add("- {item}\n") }
}

// Draws the smallest map that has all these cells, and says what its terrain symbols mean.
pub fn Document.add_map(edit self, cells: [Hex], tile_at: fn(Hex) -> Tile) {
  require not cells.is_empty()

  (west, east) = extent(cells.map(cell => cell.half_columns()))
  (north, south) = extent(cells.map(cell => cell.r))
  var legend = Map<Char, Text>()
  @text.add("\n```\n")
  for r in north..=south {
    first = Hex { q: (west - r).ceil_div(2), r }
    var line = " ".repeat((first.half_columns() - west) * cell_columns / 2)
    for q in first.q..=(east - r).floor_div(2) {
      tile = tile_at(Hex { q, r })
      if tile.ground is some(ground) { _ = legend.get_or_insert(ground.symbol, ground.name) }
      line.add(cell_text(tile))
    }

    @text.add("{line.trim_end()}\n")
  }

  @text.add("\n{legend.map((symbol, name) => "{symbol} {name}").join("   ")}\n```\n")
}

fn extent(numbers: [Int]) -> (Int, Int) {
  require not numbers.is_empty()

  (numbers.min() else panic("there are numbers"), numbers.max() else panic("there are numbers"))
}

fn cell_text(tile: Tile) -> Text {
  var text = "{tile.ground?.symbol else ' '}"
  marks = board.lay_out(tile.marks.first_items(cell_columns - 2), cell_columns - 1)
  for mark in marks { text.push_char(mark.symbol) }
  text + " ".repeat(cell_columns - 1 - marks.size)
}

// Adds a line under its day's heading. Lines have to come in the order of their hours.
pub fn Document.add_entry(edit self, hour: Int, place: Str, text: Str) {
  if calendar.day(hour) != @day {
    @day = calendar.day(hour)
    @text.add("\n## Day {@day}\n\n")
  }

  @text.add("- {calendar.clock_text(hour)} ({place}) {text}\n")
}
