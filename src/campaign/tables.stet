// The game master's travel tables, which can serve for any number of maps.
import extra/tui
import ../common/board { Ground, Tint }
import ./sheet { Amount, Mistake, Row }
import ./weather { Weather }

pub data Terrain {
  ground: Ground,
  // How long it takes to enter a cell, or none if nobody can.
  hours: Amount?,
}

// `dawn` and `dusk` are hours of the clock.
pub data Day { dawn: Amount, dusk: Amount }

pub data Tables { day: Day, terrains: List<Terrain>, weathers: List<Weather> }

pub fn parse(text: Str) -> Tables {
  file = sheet.parse(text, ["day", "terrain", "weather"])
  Tables {
    day: parse_day(file),
    terrains: parse_terrains(file),
    weathers: weather.parse_table(file),
  }
}

fn parse_day(file: sheet.Sheet) -> Day {
  row = file.only_row("day", ["dawn", "dusk"])
  dawn = row.number("dawn", high: 22)
  Day { dawn, dusk: row.number("dusk", low: dawn + 1, high: 23) }
}

fn parse_terrains(file: sheet.Sheet) -> List<Terrain> {
  var terrains = List<Terrain>()
  for row in file.named_rows("terrain", ["name", "symbol", "color", "hours"]) {
    ground = Ground { name: row.text("name"), symbol: parse_symbol(row), tint: parse_tint(row) }
    if terrains.any(earlier => earlier.ground.symbol == ground.symbol) {
      fail row.mistake("symbol", "an earlier terrain also uses {ground.symbol}")
    }

    is_impassable = row.text("hours") == "impassable"
    terrains.push(Terrain {
      ground,
      hours: if is_impassable { none } else { row.number("hours", low: 1) },
    })
  }

  if terrains.is_empty() { fail Mistake { message: "expected a [terrain] table" } }
  terrains
}

// On a map, # would begin a comment and [ a heading, and @ is the party.
pub fn parse_symbol(row: Row) -> Char {
  text = row.text("symbol")
  if text.char_list() is [symbol]
      and symbol is not '#' | '[' | '@'
      and not symbol.is_unsafe_to_print()
      and tui.display_width(text) == 1 {
    return symbol
  }

  fail row.mistake("symbol", "expected one narrow character, other than #, [ or @")
}

fn parse_tint(row: Row) -> Tint {
  if Tint.from_name(row.text_or("color", "grey")) is some(tint) { return tint }
  fail row.mistake("color", "expected one of: {Tint.all.map(tint => tint.name).join(", ")}")
}
