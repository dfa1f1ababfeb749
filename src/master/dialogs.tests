import ../journey { Journey }
import ../testing/fixtures { Scene, play, sample }
import ../testing/records { log_of }
import ../testing/screens { Sitting, screen_after, screen_of }

test "supplies are changed by Enter, and can't be dialed below nothing" {
  down = "\x1b[B"
  screen = screen_after("i]++-{down}[[[\r")
  expect screen.contains("39 food (9 days)") and screen.contains("0 water (0 days)")
  expect screen_after("i]++\x1b") == screen_after("")
  expect screen_after("i]\rum") == screen_after("m")
}

test "each supply that's changed is a step of its own" {
  change = "i==\x1b[B-\r"
  var sitting = Sitting(App { journey: Journey.new(sample(), 1) })
  screen = sitting.press(change).text()
  expect screen.contains("30 food") and screen.contains("19 water")
  expect log_of(sitting.app.journey).texts().last_items(2)
    == ["Our supplies change: +2 food.", "Our supplies change: -1 water."]

  undone = screen_after("{change}u")
  expect undone.contains("30 food") and undone.contains("20 water")
  expect screen_after("{change}uu").contains("28 food")
}

test "the list of groups opens at the nearest, which k removes" {
  journey = play(Scene { groups: "Far | f | a | 7,1\nNear | n | b | 2,1" }, "d")
  expect screen_of(journey, "g").contains("f Far, at 7,1")
  expect screen_of(journey, "gk").contains("Taken off the map: Near.")
  expect not screen_of(journey, "gkp").contains("Here:")
}

test "k removes the group that's selected, after others have gone" {
  journey = play(Scene { groups: "Ash | a | a | 2,1\nElm | e | b | 3,1\nOak | o | c | 4,1" }, "")
  expect screen_of(journey, "gkg\x1b[Bk").contains("Taken off the map: Oak.")
}

// The names in the list of leads, from the top.
fn offered(journey: Journey) -> List<Text> {
  screen_of(journey, "l").lines().filter(line => line.contains(" away")).flat_map(line => {
    journey.world.places.value.map(place => place.sign.name).filter(name => line.contains(name))
  })
}

test "l lists the places that they haven't seen, nearest first" {
  // The abbey and the cache are both nine cells away.
  expect offered(Journey.new(sample(), 1))
    == ["Witch's Hut", "Broken Tower", "Sunken Abbey", "Vorn's cache", "Old Mine", "Fordhaven"]
}

test "the list of leads goes by their true cell, with ties in the map's order" {
  // They veer right to 3,3, and believe that they're at 3,2.
  places = """
    Yew | Y | 3,1 | site
    Oak | O | 4,3 | landmark
    Ash | A | 2,3 | site
    Elm | E | 3,3 | secret
    """
  lost = play(Scene { map: "f f f f\nf m f f\nf f f f", start: "2,2", places }, "d")
  expect offered(lost) == ["Elm", "Oak", "Ash", "Yew"]
}

test "arrows and Enter give a lead, which undo takes off their map" {
  choose = "l\x1b[B\x1b[B\x1b[B"
  screen = screen_after("{choose}\rpm")
  expect screen.contains("We hear of Vorn's cache, at") and screen.contains("  V?")
  expect not screen.contains("600 gold") and not screen.contains("secret")
  expect screen_after("{choose}\rupm") == screen_after("pm")
  expect screen_after("{choose}d\x1b") == screen_after("")
}

test "an empty list of leads says so" {
  journey = play(Scene { places: "Inn | I | 1,1 | site" }, "")
  expect screen_of(journey, "l").contains("no place that they haven't seen")
  expect screen_of(journey, each("l\r", "l\x1b")) == screen_of(journey, "")
}

test "the dialogs cope with empty lists" {
  var campaign = Scene {}.campaign()
  campaign.pack.stocks.clear()
  expect screen_of(Journey.new(campaign, 1), "i+\rgk\x1b").contains("Day 1, 06:00")
}
