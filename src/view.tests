// A Session runs the view with no terminal.
import ./fixtures { sample }
import ./journey { Journey }

// Returns the text on the screen after these keys are typed.
fn screen_after(keys: Str) -> Text {
  var app = App { journey: Journey.new(sample(), 1) }, session = ui.Session.new((80, 24))
  session.send_keys(keys)
  frame = session.render((edit provider) => with ui.View = edit provider { show(edit app) })
  frame.text()
}

test "six keys move the party" {
  expect screen_after("").contains("At 4,8")
  expect screen_after("dxx").contains("At 6,10")
  expect screen_after("dxzawe").contains("At 4,8")
}

test "m zooms out" { expect screen_after("m").contains("~ . . @ = . f") }

test "the screen shows the time and the log" {
  screen = screen_after("dsc")
  expect screen.contains("Day 2, 06:00") and screen.contains("1/08:00 We march east: road.")
}

test "u undoes a step, and says so until the next key" {
  expect screen_after("ddu").contains("Undone.") and screen_after("ddum") == screen_after("dm")
  expect screen_after("u").contains("nothing to undo")
}
