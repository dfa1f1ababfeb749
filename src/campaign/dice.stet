// Dice as a game master writes them: 2d6, d4-1, 1d8+2, or just 3.
import random { Rng }
import ./sheet { Amount, Row }

type Sides = Amount where it >= 1
type Bonus = Int where -sheet.max_amount <= it <= sheet.max_amount

pub type Dice { count: Amount, sides: Sides, bonus: Bonus }

pub fn parse(text: Str) -> Dice? {
  (count, rest) = text.cut('d')
  after_d = rest else return Dice { count: 0, sides: 1, bonus: try sheet.parse_amount(text) }
  sign_at = after_d.find('+') else after_d.find('-') else after_d.size
  Dice {
    count: if count.is_empty() { 1 } else { try sheet.parse_amount(count) },
    sides: try Sides.of(try sheet.parse_amount(after_d[..sign_at])),
    bonus: if sign_at == after_d.size { 0 } else { try Bonus.of(try after_d[sign_at..].to_int()) },
  }
}

// Reads dice that are written in the given column of a table.
pub fn parse_in(text: Str, row: Row, column: Str) -> Dice {
  parse(text) else fail row.mistake(column, "expected a number, or dice such as 2d6+1")
}

// A total below 0 counts as 0.
pub fn Dice.roll(self, edit rng: Rng) -> Size {
  var total: Int = @bonus
  for _ in 0..@count { total += rng.between(1, @sides) }
  max(total, 0)
}

pub fn Dice.lowest(self) -> Size { max(@count + @bonus, 0) }
