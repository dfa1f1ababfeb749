// The towns, ruins and other things that stay where they are.
import ../common/hex { Hex }
import ../players/observation { Sign }
import ./land { Land }
import ./sheet { Amount, Row, Sheet }
import ./tables

pub type Visibility =
  | landmark  // seen from as far as the party can see
  | site      // found by entering its cell
  | secret    // only found by searching its cell

// `note` is for the game master alone. `find` is the chance in percent that a search finds a
// secret.
pub data Place { sign: Sign, at: Hex, visibility: Visibility, note: Text, find: Amount = 100 }

pub fn parse_table(file: Sheet, land: Land) -> List<Place> {
  file.named_rows("places", ["name", "symbol", "at", "kind", "find", "note"]).map(row => Place {
    sign: Sign { name: row.text("name"), symbol: tables.parse_symbol(row) },
    at: land.parse_cell(row.text("at"), row, "at"),
    visibility: parse_visibility(row),
    note: row.text_or("note", ""),
    find: parse_find(row),
  })
}

// This has no default, so that a blank can't give a secret away.
fn parse_visibility(row: Row) -> Visibility {
  Visibility.from_name(row.text("kind"))
    else fail row.mistake("kind", "expected landmark, site or secret")
}

fn parse_find(row: Row) -> Amount {
  if row.has("find") and parse_visibility(row) is not :secret {
    fail row.mistake("find", "only a secret place is found by searching")
  }

  row.number_or("find", 100, high: 100)
}
