import server/scenarios { CommandResult, run_command }
import ./keys
import ./master/export
import ./testing/fixtures {
  carry_on, old_save, old_save_by_tower, sample, sample_map, sample_tables,
}
import ./testing/machine { new_journey, play_sitting, save_path, the_save, with_sample }
import ./testing/records { diary_of, log_of }

test "a journey comes back as it was, whatever was undone" (seed: Int, steps: List<Order?>) {
  var journey = Journey.new(sample(), seed)
  for step in steps.first_items(30) {
    match step {
      some(order) => if journey.allows(order) { journey.give(order) }
      none => _ = journey.undo()
    }
  }

  saved = Saved { map: sample_map(), tables: sample_tables(), seed, orders: journey.orders() }
  replayed = json.decode_saved<Saved>(json.encode(saved)).replay()
  expect replayed.knowledge == journey.knowledge and replayed.diary == journey.diary
  expect export.markdown(replayed) == export.markdown(journey)
}

test "an order that couldn't have been given is refused" {
  order: Order = each(
    :disband(6),
    :restock(2, 1),
    :restock(0, -29),
    :lead(0),
    :lead(7),
    :players_note(""),
    :secret_note("a\nb"),
  )
  saved = Saved { map: sample_map(), tables: sample_tables(), seed: 1, orders: [:guide, order] }
  expect saved.replay() fails ImpossibleOrder { step: 2 }
}

// If this fails, a rule or the order of the rolls has changed, and with it every saved journey.
test "a journey that an earlier version saved has the same past" {
  orders = "dxeecdedcfdd".char_list().filter_map(keys.order_for)
  journey = Saved { map: sample_map(), tables: sample_tables(), seed: 5, orders }.replay()
  expect journey.world.hour == 56 and journey.world.at.grid_name() == "10,10" and journey.gap() == 4
  expect journey.world.pack.stocks.map(stock => stock.amount) == [27, 24]
  expect journey.world.roamers.map(roamer => roamer.at.grid_name()).join(" ")
    == "6,9 11,5 9,8 9,12 11,2 14,8"
}

test "a journey saved before there were notes, leads and searches can use all three" {
  // The orders are as that version wrote them.
  text = old_save(sample_map(), 5, [
    `{"spend_time":{"march":"east"}}`,
    `{"spend_time":"wait"}`,
    `{"spend_time":"forage"}`,
    `{"spend_time":"camp"}`,
    `{"restock":[0,1]}`,
    `{"disband":0}`,
    `"guide"`,
  ])

  var saved = json.decode_saved<Saved>(text)
  past = saved.replay()
  expect export.markdown(past)
    .contains("Day 2, 06:00. Weather: overcast, 25 food (6 days), 21 water (5 days).")
  expect past.world.roamers.map(roamer => roamer.at.grid_name()).join(" ")
    == "13,7 8,8 9,12 10,2 14,8"

  saved.orders += [:players_note("Ours"), :secret_note("Hers"), :lead(6), :spend_time(:search)]
  diary = diary_of(json.decode_saved<Saved>(json.encode(saved)).replay()).texts()
  expect diary[..past.diary.size] == diary_of(past).texts()
  expect diary[past.diary.size..][..2] == ["Note: Ours", "We hear of Vorn's cache, at 3N 7.5E."]
  expect diary.has("We search: nothing.")
}

test "only the orders from before the landmark rule are old, however often they're saved" {
  var saved = json.decode_saved<Saved>(old_save_by_tower(9))
  saved.orders.push(:guide)
  expect json.decode_saved<Saved>(json.encode(saved)).old_orders
    == [:spend_time(:march(:west)), :spend_time(:search)]

  fresh = Saved { map: sample_map(), tables: sample_tables(), seed: 9, orders: saved.orders }
  expect json.decode_saved<Saved>(json.encode(fresh)).old_orders.is_empty()
}

fn old_journey(seed: Int) -> Journey { json.decode_saved<Saved>(old_save_by_tower(seed)).replay() }

test "a march at a landmark that was saved before the landmark rule still has its roll" {
  expect log_of(old_journey(9)).about("rolled").texts()
    == ["They veer right (15% lost, rolled 14).", "Search: rolled 85."]
  expect old_journey(9).world.at.grid_name() == "10,4" and old_journey(9).world.hour == 17
  expect log_of(old_journey(1)).about("rolled").texts()
    == ["On course (15% lost, rolled 58).", "Search: rolled 94."]
}

test "such a march goes the same way if it's undone and ordered again" {
  var journey = old_journey(each(1, 9))
  past = journey.log
  expect journey.undo() and journey.undo() and carry_on(journey, "ah").log == past
}

test "an old journey makes for landmarks from its first step that's new or different" {
  // How many steps are undone, and what's ordered then. From 10,4 the tower lies to the southwest.
  (undone, typed) = each((0, "rz"), (1, "rz"), (2, "ra"), (2, "sa"))
  var journey = old_journey(9)
  for _ in 0..undone { expect journey.undo() }
  journey = carry_on(journey, typed)
  expect log_of(journey).texts().has("On course (making for Broken Tower).")
}

test "a journey with no seed has the same past and future in its next sitting" with scenarios {
  with_sample(() => {
    ahead = play_sitting("trip --map map.txt --tables tables.txt", "deei]\rgkcdfrdc")
    expect ahead is not none and play_sitting("trip", "") == ahead
    expect play_sitting("trip", "uuuu") != ahead
    expect play_sitting("trip", "frdc") == ahead
  })
}

test "a journey from before the landmark rule keeps both kinds of march" with scenarios {
  with_sample(() => {
    scenarios.write_file(save_path, old_save_by_tower(9))
    past = play_sitting("trip", "") else ""
    expect past.contains("They veer right (15% lost, rolled 14).")

    longer = play_sitting("trip", "rz") else ""
    expect longer.contains("rolled 14") and longer.contains("making for Broken Tower")
    expect play_sitting("trip", "") == longer

    // Quitting between an undo and the same orders changes nothing either.
    expect play_sitting("trip", "uuuu") is some(undone) and not undone.contains("rolled")
    expect play_sitting("trip", "ah") == past

    mended = play_sitting("trip", "uunAgain\ra") else ""
    expect mended.contains("We are at Broken Tower.") and play_sitting("trip", "") == mended
  })
}

test "a damaged save is left alone" with scenarios {
  damage = each("\{", `{"map":"","tables":"","seed":1}`)
  with_sample(() => {
    scenarios.write_file(save_path, damage)
    result = run_command("trip")
    expect result.exit_code == 1 and result.stderr.contains("journey.json is damaged")
    expect scenarios.read_file(save_path) == damage
  })
}

test "a save with an impossible step is refused, and left alone" with scenarios {
  with_sample(() => {
    _ = play_sitting(new_journey, "dgk")
    removal = `{"disband":2}`
    edited = the_save().replace(removal, "{removal},{removal}")
    scenarios.write_file(save_path, edited)
    expect run_command("trip") == CommandResult {
      exit_code: 1,
      stderr: "travel-log: trip: journey.json is damaged: step 3 is impossible\n",
    }

    expect the_save() == edited
  })
}
