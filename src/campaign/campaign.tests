import ../testing/fixtures { bog_map, bog_tables, sample, sample_map, sample_tables }

// Returns what's said of the sample when a piece of one of its files is replaced.
fn complaint(piece: Str, replacement: Str) -> Text {
  expect sample_map().contains(piece) != sample_tables().contains(piece)
  _ = parse(
    sample_map().replace(piece, replacement),
    sample_tables().replace(piece, replacement),
  ) catch e {
    return "{e.document.name}: {e.mistake.message}"
  }

  "none"
}

test "each symbol of the map is its terrain" {
  country = sample().land
  expect country.terrain_at(hex.from_grid(4, 8))?.ground.name == "road"
  expect country.hours_to_enter(hex.from_grid(7, 3)) == 4
  expect country.hours_to_enter(hex.from_grid(20, 16)) is none
  (column, row) = each((0, 1), (1, 0), (21, 2), (1, 17))
  expect country.terrain_at(hex.from_grid(column, row)) is none
}

test "mistakes in the terrain table" {
  expect complaint("| f  ", "| n") == "tables: symbol: an earlier terrain also uses n"
  expect complaint("| f  ", "| {each("ff", "#", "@", "森")}").contains("one narrow character")
  expect complaint("lime", "pink").starts_with("tables: color: expected one of: grey, white")
  expect complaint("yellow | 2", "yellow | 0")
    == "tables: hours: expected a number from 1 to 1,000,000"
  expect parse(sample_map(), "") fails Invalid { document: :tables, .. }
}

test "dusk comes after dawn" {
  expect complaint("6    | 20", "6 | 6") == "tables: dusk: expected a number from 7 to 23"
}

test "mistakes in the weather table" {
  expect complaint("1d6+3", "1d6-1") == "tables: lasts: weather has to last at least an hour"
  expect complaint("1d6+3", "long") == "tables: lasts: expected a number, or dice such as 2d6+1"
  expect complaint("rain 2; clear 1", "rain 0") == "tables: next: some weather has to follow"
  expect complaint("rain 2; clear 1", "rain") == "tables: next: expected an amount after rain"
  expect complaint("rain 2; clear 1", "rain x") == "tables: next: expected a weight after rain"
  expect complaint("rain 2; clear 1", "rain 1; rain 2") == "tables: next: rain appears twice"
  expect complaint("rain 2; clear 1", "hail 1").contains(`"hail" isn't one of: clear, overcast`)
}

test "mistakes about supplies" {
  expect complaint("food 28", "ale 28") == `map: supplies: "ale" isn't one of: food, water`
  expect complaint("food 28", "food 2d6") == "map: supplies: expected an amount after food"
  expect complaint("food 1d8", "food lots")
    .starts_with("tables: forage: expected a number, or dice")
}

test "a place has to say whether it's secret" {
  expect complaint("| secret ", "| ") == "map: kind: this can't be blank"
  expect complaint("| secret ", "| hidden") == "map: kind: expected landmark, site or secret"
}

test "a secret place's chance of being found is 100 if it's blank" {
  find = each(0, 40, 100)
  hidden = parse(bog_map.replace("40", "{find}"), bog_tables).places[1..]
  expect hidden.map(place => Int(place.find)) == [100, find]
  expect sample().places.last()?.find == 100
}

fn map_complaint(map: Str) -> Text {
  _ = parse(map, bog_tables) catch e { return e.describe("map", "tables") }
  "none"
}

test "find is a number up to 100, and only for a secret place" {
  expect map_complaint(bog_map.replace("40", each("101", "-1", "1.5", "d6", "40%")))
    == "map:13: find: expected a number from 0 to 100"
  expect map_complaint(
    bog_map.replace("site   |", "{each("site", "landmark")} | {each(0, 50, 100)}")
  ) == "map:11: find: only a secret place is found by searching"
}

test "mistakes about groups" {
  expect complaint("lean wolves", "") == "map: looks: this can't be blank"
  expect complaint("forest; hills", "hills") == "map: at: it can't enter that terrain"
  expect complaint("forest; hills", "woods").starts_with(`map: terrain: "woods" isn't one of`)
  expect complaint("4,8; 19,7", "3,8") == "map: route: it has no way to 3,8"
  expect complaint("4,8; 19,7", "13,9") == "map: route: expected a stop other than its start"
  expect complaint("|       | 4,8;", "| 2 | 4,8;").contains("can't also hunt")
  expect complaint("8,7   | 3", "8,7 |").contains("needs a pace")
  expect complaint("| yes      | 8,7", "| very | 8,7").contains("isn't one of: no, yes")
}

test "mistakes in the map" {
  expect complaint("~ . . = =", "~ . % = =") == "map: no terrain has the symbol %"
  expect complaint("~ . . = =", "~ . = =") == "map: this row has 19 cells, but the first has 20"
  expect complaint("4,8   | food", "4 | food")
    == "map: start: expected a column and a row, as in 4,8"
  expect complaint("4,8   | food", "4,17 | food") == "map: start: 4,17 is off the map"
  expect complaint("4,8   | food", "1,1 | food") == "map: start: that cell is impassable"
  expect parse("", sample_tables()) fails Invalid { document: :map, .. }
}

fn damaged(text: Str, position: u16, byte: u8?) -> Text {
  var bytes = copy text.bytes
  index = Int(position) % bytes.size
  if byte is some(new_byte) { bytes[index] = new_byte } else { bytes.truncate(index) }
  bytes.utf8_lossy()
}

test "a damaged file is read or refused, without a panic" (position: u16, byte: u8?) {
  _ = parse(damaged(sample_map(), position, byte), sample_tables()) catch _ {}
  _ = parse(sample_map(), damaged(sample_tables(), position, byte)) catch _ {}
}

test "two places can't share a name, since the party finds itself by it" {
  expect complaint("Fordhaven", "Greywatch")
    == `map: name: an earlier row is also called "Greywatch"`
}

test "neither a forage nor a group's step can take no time" {
  expect complaint("20   | 4", "20   | 0")
    == "tables: forage hours: expected a number from 1 to 1,000,000"
  expect complaint("13,9  | 4", "13,9  | 0") == "map: pace: expected a number from 1 to 1,000,000"
}
