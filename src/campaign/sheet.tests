fn pets(text: Str) -> List<Row> {
  parse(text, ["pets", "map"]).named_rows("pets", ["name", "legs"])
}

fn complaint(text: Str) -> Text {
  _ = pets(text).map(pet => pet.number_or("legs", 4, high: 8)) catch e {
    return "{e.line else 0}: {e.message}"
  }

  "none"
}

test "columns come in any order, and blank cells may be left off" {
  rows = pets("\u{feff}# Ours\r\n[pets]\r\nlegs | name\r\n\r\n 2 | Polly the parrot |\r\n | Rex")
  expect rows.map(row => (row.line, row.text("name"), row.number_or("legs", 4)))
    == [(5, "Polly the parrot", 2), (6, "Rex", 4)]
}

test "a missing table has no rows" {
  expect pets("").is_empty()
  expect parse("", ["pets"]).only_row("pets", ["name"]) fails Mistake { line: none, .. }
}

test "a cell can hold a list" {
  expect pets("[pets]\nname\na; b c ;")[0].items("name") == ["a", "b c"]
}

test "a mistake says where it is and what was expected" {
  expect complaint("Rex") == "1: expected a heading such as [pets]"
  expect complaint("[cats]") == "1: [cats] isn't one of: pets, map"
  expect complaint("[pets]\n[pets]") == "2: [pets] appears twice"
  expect complaint("[pets]\nname|paws") == `2: the column "paws" isn't one of: name, legs`
  expect complaint("[pets]\nname|name") == `2: the column "name" appears twice`
  expect complaint("[pets]\nname\nRex|4") == "3: this row has more cells than the table has columns"
  expect complaint("[pets]\nname|legs\n|4") == "3: name: this can't be blank"
  expect complaint("[pets]\nname\nRex\nRex") == `4: name: an earlier row is also called "Rex"`
  expect complaint("[pets]\nname|legs\nRex|{each("9", "-1", "x", "99999999999999999999")}")
    == "3: legs: expected a number from 0 to 8"
}
