import ./journey { Journey, Order }
import ./testing/fixtures { sample }
import ./testing/screens { Sitting }

data Outcome { orders: List<Order>, screen: Text, has_quit: Bool }

fn after(keys: Str, size: (Int, Int) = (80, 24)) -> Outcome {
  var sitting = Sitting(App { journey: Journey.new(sample(), 1) }, size)
  screen = sitting.press(keys).text()
  Outcome { orders: sitting.app.journey.orders(), screen, has_quit: sitting.session.has_quit() }
}

// The note that the game master keeps by pressing these keys in the box.
fn kept(keys: Str) -> Text {
  outcome = after("n{keys}\r")
  [:secret_note(text)] = outcome.orders else panic("expected one note")
  expect not outcome.has_quit and outcome.screen.contains("GAME MASTER ONLY")
  text
}

fn pasted(text: Str) -> Text { "\x1b[200~{text}\x1b[201~" }

test "the box says who will read the note, and it goes to them" {
  expect after("nA trap").screen.contains("Only you") and after("nA trap").screen.contains("A trap")
  expect after("pn").screen.contains("The players and the game master will read this")
  expect after("nA trap\rpn  Zoë fell.  \r").orders
    == [:secret_note("A trap"), :players_note("Zoë fell.")]
}

test "a note that's dropped or blank is no step" {
  start = each("", "p")
  expect after("{start}nquad\x1bn  \r") == after(start)
  expect after("{start}n{each("", "\u{3000}", pasted("\n\t"))}\r") == after(start)
}

test "no character in the box is an order" {
  every_key = List.filled_by(94, index => "{Char(u8(33 + index))}").join("")
  expect kept(each(every_key, pasted(every_key))) == every_key
}

test "a pasted line break is a space, even at the end of the paste" {
  line_break = each("\n", "\r", "\r\n", "\u{2028}")
  expect kept(pasted("one{line_break}dd{line_break}") + "q") == "one dd q"
  expect kept("a\tb\nd") == "a b d"
}

test "the box takes 500 characters of any language, and no more" {
  character = each("a", "森", "e\u{301}", "👩\u{200d}🌾")
  full = character.repeat(500)
  expect kept(each(pasted(full + "dq"), pasted(full) + "dq", "{pasted(full)}\x1b[Hdq")) == full
  expect after("n{pasted(full)}").screen.contains("500 of 500")
}

test "a paste into the middle of a note is cut short, and leaves the rest" {
  expect kept("az\x1b[D{pasted("m".repeat(600))}\x7f!") == "a{"m".repeat(497)}!z"
}

test "whatever is typed and pasted, the box keeps a valid note or none" (
  inputs: List<(u8, Text)>,
  columns: u8,
) {
  // Left, Home, End, Backspace, and readline's keys that cut, put back, swap and undo.
  edits = ["\x1b[D", "\x1b[H", "\x1b[F", "\x7f", "\x0b", "\x15", "\x17", "\x19", "\x14", "\x1f"]
  var keys = "n"
  for (choice, text) in inputs.first_items(20) {
    keys.add(pasted(text.replace("\x1b[201~", "").repeat(Int(choice) / 16)))
    keys.add(edits[Int(choice) % edits.size])
  }

  expect after(keys, (columns, 24)).orders.is_empty()
  orders = after("{keys}\r").orders
  expect orders.is_empty() or (orders is [:secret_note(text)] and note.is_valid(text))
}

test "nothing that she cut or dropped can be put back in the players' box" {
  hers = "nA trap{each("\x15\x1b", "\x1b", "\x17\r")}"
  expect after("{hers}pn\x19\x1f\x1b[A").screen == after("pn").screen
}
