// A Session runs the view with no terminal.
import ./fixtures { sample }

// Returns the text on the screen after these keys are typed.
fn screen_after(keys: Str) -> Text {
  var app = App.new(sample()), session = ui.Session.new((80, 24))
  session.send_keys(keys)
  frame = session.render((edit provider) => with ui.View = edit provider { show(edit app) })
  frame.text()
}

test "six keys move the party" {
  expect screen_after("").contains("At 4,8")
  expect screen_after("dxx").contains("At 6,10")
  expect screen_after("dxzawe").contains("At 4,8")
}

test "m zooms out" { expect screen_after("m").contains("~ . . @ = . f") }
