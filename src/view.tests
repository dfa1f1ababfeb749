import ./common/pack { Stock, Supply }
import ./journey { Journey }
import ./testing/fixtures { Scene, maze_with_a_view, play, small_maze }
import ./testing/screens { screen_after, screen_of }

test "six keys move the party" {
  (key, cell) =
    each(("w", "2,1"), ("e", "3,1"), ("a", "1,2"), ("d", "3,2"), ("z", "2,3"), ("x", "3,3"))
  journey = play(Scene { map: ". . .\n".repeat(3), start: "2,2" }, "")
  expect screen_of(journey, key).contains("At {cell}")
}

test "m zooms out" { expect screen_after("m").contains("~ . . @G= . f") }

test "the screen shows the time and the log" {
  screen = screen_after("dsc")
  expect screen.contains("Day 2, 06:00") and screen.contains("1/08:00 We march east: road.")
}

test "u undoes a step, and says so until the next key" {
  expect screen_after("ddu").contains("Undone.") and screen_after("ddum") == screen_after("dm")
  expect screen_after("u").contains("nothing to undo")
}

test "the players' view has their map and their reckoning, and no true cell" {
  screen = screen_after("ddmp")
  expect screen.contains("PLAYERS' VIEW") and screen.contains("Our reckoning: 2E")
  expect screen.contains(". G • @ f") and not screen.contains("~") and not screen.contains("6,8")
}

test "the players' screen shows a lost party's surroundings about where they think they are" {
  screen = screen_of(play(maze_with_a_view, "d"), "pm")

  // The middle of the map's panel.
  expect screen.lines()[10..13].map(line => "{line.first_bytes(40).trim_prefix("│").trim_end()}")
    == ["                  f T", "                 • @ !", "                  f f"]

  expect screen.contains("Our reckoning: 1E") and not screen.contains("Here:")
  expect screen.contains("1/06:00 We set out.") and screen.contains("1/08:00 We see six riders")
  expect screen_of(play(maze_with_a_view, "s".repeat(14)), "p").contains("Day 1, 20:00, night")
}

test "only G leaves the players' view" (key: Char) {
  expect screen_after("pG").contains("GAME MASTER")
  if key != 'G' { expect screen_after("p{key}").contains("PLAYERS' VIEW") }
}

test "arrows pan the map, until the next order or change of view" {
  right = "\x1b[C"
  expect screen_after(right) != screen_after("")
  expect screen_after(right + "\x1b[D") == screen_after("")
  key = each("d", "p")
  expect screen_after(right + key) == screen_after(key)
}

test "a wide screen shows the game master both maps" {
  expect screen_after("", (140, 40)).contains("Their map")
  expect not screen_after("").contains("Their map")
}

test "any size of screen can be drawn" (columns: u8, rows: u8) {
  _ = screen_after(each("d", "dp"), (columns, rows % 64))
}

test "the game master sees where a lost party is, where it thinks it is, and its chart's errors" {
  screen = screen_of(play(small_maze, "d"), "")
  expect screen.contains("They think 3,2: 1 cell off.") and screen.contains("Veering")
  expect screen.contains("?≠")
}

test "the players' view ignores the key that would tell them where they are" {
  lost = play(small_maze, "d")
  expect screen_of(lost, "pr") == screen_of(lost, "p")
  expect screen_of(lost, "rp").contains("We learn where we are")
}

test "an encounter shows a group's name to the game master, and its looks to the players" {
  journey = play(Scene { groups: "Vorn | v | six riders | 2,1 | 1 | | 1" }, "")
  expect screen_of(journey, "d").contains("Here: Vorn")
  screen = screen_of(journey, "pd")
  expect screen.contains("Here: six riders") and screen.contains("Interrupted!")
  expect not screen.contains("Vorn")
}

test "the help explains notes, leads and searching, and fits a screen of 80 by 24" {
  (keys, wanted): (Str, List<Text>) = each(("?", ["l give them a lead"]), ("p?", []))
  screen = screen_after(keys)
  for text in wanted + ["Help", "Six keys", "h search", "n write a note", "X? ", "Any key closes"] {
    expect screen.contains(text)
  }
}

test "a dialog keeps keys from the party, and the players can't open the game master's" {
  expect screen_after("?").contains("tell them where") and screen_after("?d") == screen_after("")
  expect screen_after("gdp\x1b") == screen_after("")
  expect screen_after("p{each("g", "i", "l")}") == screen_after("p")
}

test "the log scrolls back, and returns to its end when there's news" {
  journey = play(Scene {}, "s".repeat(40))
  page_up = "\x1b[5~".repeat(4)
  expect screen_of(journey, page_up).contains("We set out.")
  expect screen_of(journey, page_up + "d").contains("We march east")
}

test "every hint fits on a screen of 80 columns" {
  expect screen_after(each("", "p")).contains("q quit")
  expect screen_after("i").contains("Esc cancel")
}

// The party veers into a troll's cell, with so many kinds of gear beside its food and water.
fn laden(kinds: Int) -> Journey {
  groups = "Grub | g | a troll | 3,3"
  var campaign = Scene { ..small_maze, groups }.campaign()
  for kind in 0..kinds {
    supply = Supply { name: "gear{kind}", daily: 0, slows: 0 }
    campaign.pack.stocks.push(Stock { supply, amount: 1 })
  }

  Journey.new(campaign, 1)
}

test "a long list of supplies doesn't hide an encounter" {
  screen = screen_of(laden(14), "d")
  expect screen.contains("Here: Grub") and screen.contains("We meet a troll!")
  expect screen.contains("1 gear13")
}

test "whatever they carry, the screen has where they are, who's there and the news" (
  kinds: u8,
  more_rows: u8,
) {
  (keys, wanted): (Str, List<Text>) = each(
    ("d", ["At 3,3", "They think 3,2", "Veering", "Here: Grub", "We march", "Encounter: Grub"]),
    ("dp", ["Our reckoning: 1E", "Here: a troll", "We set out", "We march", "We meet a troll!"]),
  )

  screen = screen_of(laden(kinds), keys, (80, 24 + Int(more_rows) % 30))
  for text in wanted + ["Weather: clear", "100 food", "100 water"] { expect screen.contains(text) }
}

test "Down pans back from Up, undo ends a pan, and Esc clears its notice" {
  (up, down) = ("\x1b[A", "\x1b[B")
  expect screen_after(up) != screen_after("") and screen_after(up + down) == screen_after("")
  expect screen_after("d{up}u").contains("Undone.")
  expect screen_after("d{up}u\x1b") == screen_after("")
}
