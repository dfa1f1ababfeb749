// The game master's travel tables, which can serve for any number of maps.
import extra/tui
import ../common/board { Ground, Tint }
import ../common/calendar
import ../common/pack { Supply }
import ./dice { Dice }
import ./sheet { Amount, Mistake, Row }
import ./weather { Weather }

pub data Terrain {
  ground: Ground,
  // How long it takes to enter a cell, or none if nobody can.
  hours: Amount?,
  // The chance in percent of veering on a march from here.
  lost: Amount,
  // How many cells away the party can see from here.
  sight: Amount,
  // What foraging here finds, by the supply's position in its table.
  forage: List<(Size, Dice)>,
}

// `dawn` and `dusk` are hours of the clock. `night_lost` is added to the chance of veering.
pub data Day { dawn: Amount, dusk: Amount, forage_hours: Amount, night_lost: Amount }

pub fn Day.is_dark(self, hour: Int) -> Bool { not @dawn <= calendar.hour_of_day(hour) < @dusk }

pub data Tables {
  day: Day,
  supplies: List<Supply>,
  terrains: List<Terrain>,
  weathers: List<Weather>,
}

pub fn parse(text: Str) -> Tables {
  file = sheet.parse(text, ["day", "supplies", "terrain", "weather"])
  supplies = parse_supplies(file)
  Tables {
    day: parse_day(file),
    terrains: parse_terrains(file, supplies.map(supply => supply.name)),
    supplies,
    weathers: weather.parse_table(file),
  }
}

fn parse_day(file: sheet.Sheet) -> Day {
  row = file.only_row("day", ["dawn", "dusk", "forage hours", "night lost"])
  dawn = row.number("dawn", high: 22)
  Day {
    dawn,
    dusk: row.number("dusk", low: dawn + 1, high: 23),
    forage_hours: row.number("forage hours", low: 1),
    night_lost: row.number_or("night lost", 0, high: 100),
  }
}

fn parse_supplies(file: sheet.Sheet) -> List<Supply> {
  file.named_rows("supplies", ["name", "daily", "slows"]).map(row => Supply {
    name: row.text("name"),
    daily: row.number_or("daily", 0),
    slows: row.number_or("slows", 0),
  })
}

fn parse_terrains(file: sheet.Sheet, supply_names: [Text]) -> List<Terrain> {
  var terrains = List<Terrain>()
  for row in file.named_rows("terrain", [
    "name", "symbol", "color", "hours", "lost", "sight", "forage",
  ]) {
    ground = Ground { name: row.text("name"), symbol: parse_symbol(row), tint: parse_tint(row) }
    if terrains.any(earlier => earlier.ground.symbol == ground.symbol) {
      fail row.mistake("symbol", "an earlier terrain also uses {ground.symbol}")
    }

    is_impassable = row.text("hours") == "impassable"
    terrains.push(Terrain {
      ground,
      hours: if is_impassable { none } else { row.number("hours", low: 1) },
      lost: row.number_or("lost", 0, high: 100),
      sight: row.number_or("sight", 1),
      forage: row.pairs("forage", supply_names)
        .map(((supply, text)) => { (supply, dice.parse_in(text, row, "forage")) }),
    })
  }

  if terrains.is_empty() { fail Mistake { message: "expected a [terrain] table" } }
  terrains
}

// On a map, # would begin a comment and [ a heading, and @ is the party.
pub fn parse_symbol(row: Row) -> Char {
  text = row.text("symbol")
  if text.char_list() is [symbol]
      and symbol is not '#' | '[' | '@'
      and not symbol.is_unsafe_to_print()
      and tui.display_width(text) == 1 {
    return symbol
  }

  fail row.mistake("symbol", "expected one narrow character, other than #, [ or @")
}

fn parse_tint(row: Row) -> Tint {
  if Tint.from_name(row.text_or("color", "grey")) is some(tint) { return tint }
  fail row.mistake("color", "expected one of: {Tint.all.map(tint => tint.name).join(", ")}")
}
