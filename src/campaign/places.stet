// The towns, ruins and other things that stay where they are.
import ../common/hex { Hex }
import ../players/observation { Sign }
import ./land { Land }
import ./sheet { Row, Sheet }
import ./tables

pub type Visibility =
  | landmark  // seen from as far as the party can see
  | site      // found by entering its cell
  | secret    // never shown to the players

// `note` is for the game master alone.
pub data Place { sign: Sign, at: Hex, visibility: Visibility, note: Text }

pub fn parse_table(file: Sheet, land: Land) -> List<Place> {
  file.named_rows("places", ["name", "symbol", "at", "kind", "note"]).map(row => Place {
    sign: Sign { name: row.text("name"), symbol: tables.parse_symbol(row) },
    at: land.parse_cell(row.text("at"), row, "at"),
    visibility: parse_visibility(row),
    note: row.text_or("note", ""),
  })
}

// This has no default, so that a blank can't give a secret away.
fn parse_visibility(row: Row) -> Visibility {
  Visibility.from_name(row.text("kind"))
    else fail row.mistake("kind", "expected landmark, site or secret")
}
