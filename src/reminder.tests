// The row that names an interrupted order, and the key that carries it on.
import random
import server/scenarios { HostProcess }
import ./app { App }
import ./journey { Journey, Order }
import ./keys
import ./testing/fixtures { random_scene }
import ./testing/machine { meets_wolves, press, reopen, screen, start, with_sample }
import ./testing/screens { Sitting }

// It begins and ends in the game master's view.
fn expect_reminder(program: HostProcess, reminder: Str?) {
  for (key, title) in [("p", "PLAYERS' VIEW"), ("G", "GAME MASTER ONLY")] {
    press(program, key, title)
    shown = screen(program).lines().first_where(line => line.contains("carry on"))
    expect shown == reminder.map(text => "Interrupted! {text}")
  }
}

test "both views name an interrupted march and its key, until it's finished or dropped"
    with scenarios {
  reminder = "Press e to carry on with the march northeast."
  with_sample(() => {
    first = start(meets_wolves)
    press(first, "dxdee", "Day 1, 18:00")
    expect_reminder(first, reminder)
    press(first, "??nWolves.\r", "Note: Wolves.")
    expect_reminder(first, reminder)

    next = reopen(first)
    expect_reminder(next, reminder)
    for (key, outcome) in [("e", "Day 1, 20:00"), ("s", "Day 1, 19:00"), ("r", "We learn where")] {
      press(next, key, outcome)
      expect_reminder(next, none)
      press(next, "u", "Undone.")
      expect_reminder(next, reminder)
    }
  })
}

test "both views name an interrupted camp, forage or search, and its key" with scenarios {
  (key, order, end) = each(
    ("c", "camp", "Day 2, 06:00"),
    ("f", "forage", "Day 1, 20:00"),
    ("h", "search", "Day 1, 20:00"),
  )
  with_sample(() => {
    program = start(meets_wolves)
    press(program, "dxde{key}", "Day 1, 18:00")
    expect_reminder(program, "Press {key} to carry on with the {order}.")
    press(program, key, end)
    expect_reminder(program, none)
  })
}

const orders_by_key: List<(Char, Text)> = [
  ('w', "march northwest"),
  ('e', "march northeast"),
  ('a', "march west"),
  ('d', "march east"),
  ('z', "march southwest"),
  ('x', "march southeast"),
  ('c', "camp"),
  ('f', "forage"),
  ('h', "search"),
]

test "whatever is pressed, the screen names an order and its key just while it can be carried on" (
  seed: Int,
) {
  var rng = random.new(seed)
  var sitting = Sitting(App { journey: Journey.new(random_scene(edit rng).campaign(), seed) })
  choices = "weadzxcfhweadzxcfhsruuupGmo?ginl+k\r\r\x1b\x1b".char_list()
  for _ in 0..60 {
    screen = sitting.press("{choices[rng.below(choices.size)]}").text()
    unfinished = sitting.app.journey.world.interrupted.map(task => Order.spend_time(task.activity))
    expect screen.lines().filter(line => line.contains("Interrupted")).map(line => copy line)
      == orders_by_key
        .filter(((key, _)) => keys.order_for(key) == unfinished)
        .map(((key, name)) => "Interrupted! Press {key} to carry on with the {name}.")
  }
}
