// All that the game master has prepared. None of it changes during a journey.
import ../common/hex { Hex }
import ../common/pack { Pack, Stock, Supply }
import ./groups { Group }
import ./land { Land }
import ./places { Place }
import ./sheet { Mistake, Row }
import ./tables { Tables }

pub data Campaign {
  tables: Tables,
  land: Land,
  start: Hex,
  pack: Pack,
  places: List<Place>,
  groups: List<Group>,
}

pub type Document = map | tables

// A mistake, and which of the two files it's in.
pub data Invalid { document: Document, mistake: Mistake }

pub fn Invalid.describe(self, map_name: Str, tables_name: Str) -> Text {
  name = match @document {
    :map => map_name
    :tables => tables_name
  }

  line = if @mistake.line is some(number) { ":{number}" } else { "" }
  "{name}{line}: {@mistake.message}"
}

pub fn parse(map_text: Str, tables_text: Str) -> Campaign {
  travel_tables = tables.parse(tables_text) catch mistake {
    fail Invalid { document: :tables, mistake }
  }

  parse_map(map_text, travel_tables) catch mistake { fail Invalid { document: :map, mistake } }
}

fn parse_map(text: Str, take travel_tables: Tables) -> Campaign {
  file = sheet.parse(text, ["map", "party", "places", "groups"])
  country = land.parse(file.lines("map"), travel_tables.terrains)
  party = file.only_row("party", ["start", "supplies"])
  start = country.parse_cell(party.text("start"), party, "start")
  if country.hours_to_enter(start) is none {
    fail party.mistake("start", "that cell is impassable")
  }

  pack = parse_pack(party, travel_tables.supplies)
  terrain_names = travel_tables.terrains.map(terrain => terrain.ground.name)
  Campaign {
    groups: groups.parse_table(file, country, terrain_names),
    places: places.parse_table(file, country),
    tables: travel_tables,
    land: country,
    start,
    pack,
  }
}

fn parse_pack(party: Row, supplies: [Supply]) -> Pack {
  var stocks = supplies.map(supply => Stock { supply, amount: 0 })
  for (index, amount) in party.pairs("supplies", supplies.map(supply => supply.name)) {
    stocks[index].amount = sheet.parse_amount(amount)
      else fail party.mistake("supplies", "expected an amount after {supplies[index].name}")
  }

  Pack { stocks }
}
