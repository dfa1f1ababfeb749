// The kinds of weather, and how one follows another.
import random { Rng }
import ./dice { Dice }
import ./sheet { Amount, Mistake, Row, Sheet }

pub data Weather {
  name: Text,
  // How many hours it lasts, which is at least 1.
  lasts: Dice,
  // The hours that it adds to a march.
  slows: Amount,
  // What it adds to the chance of veering, in percent.
  lost: Amount,
  // How many cells away the party can see in it, at most.
  sight: Amount,
  // The chance of each kind coming next, as a weight for each row of the table.
  next: List<Amount>,
}

// Returns the position in the table of the weather that follows this.
pub fn Weather.roll_next(self, edit rng: Rng) -> Size {
  var roll = rng.below(@next.sum(weight => Int(weight)))
  for kind, weight in @next {
    if roll < weight { return kind }
    roll -= weight
  }

  panic("the roll is less than the sum of the weights")
}

pub fn parse_table(file: Sheet) -> List<Weather> {
  rows = file.named_rows("weather", ["name", "lasts", "slows", "lost", "sight", "next"])
  if rows.is_empty() { fail Mistake { message: "expected a [weather] table" } }
  names = rows.map(row => row.text("name"))
  rows.map(row => Weather {
    name: row.text("name"),
    lasts: parse_lasts(row),
    slows: row.number_or("slows", 0),
    lost: row.number_or("lost", 0, high: 100),
    sight: row.number_or("sight", sheet.max_amount),
    next: parse_weights(row, names),
  })
}

fn parse_lasts(row: Row) -> Dice {
  lasts = dice.parse_in(row.text("lasts"), row, "lasts")
  if lasts.lowest() == 0 {
    fail row.mistake("lasts", "weather has to last at least an hour")
  }

  lasts
}

fn parse_weights(row: Row, names: [Text]) -> List<Amount> {
  var weights = List<Amount>.filled(names.size, 0)
  for (kind, weight) in row.pairs("next", names) {
    weights[kind] = sheet.parse_amount(weight)
      else fail row.mistake("next", "expected a weight after {names[kind]}")
  }

  if weights.all(weight => weight == 0) { fail row.mistake("next", "some weather has to follow") }
  weights
}
