// When the running program saves, however it's stopped and whatever its disk does.
import json
import tasks
import server/scenarios
import ./saved { Saved }
import ./testing/machine {
  new_journey, press, quit, save_path, saved_orders, screen, start, with_sample,
}
import ./keys

test "every kind of step is saved in a fifth of a second, in either view" with scenarios {
  with_sample(() => {
    program = start(new_journey)
    press(program, "", "At 4,8")
    for (typed, steps) in [
      ("d", 1),
      ("r", 2),
      ("i+\r", 3),
      ("gk", 4),
      ("u", 3),
      ("ps", 4),
      ("u", 3),
      ("nOurs\r", 4),
      ("GnMine\r", 5),
      ("h", 6),
      ("l\r", 7),
      ("d?", 8),
    ] {
      program.type_text(typed)
      _ = tasks.sleep(200ms)
      expect saved_orders().size == steps
    }
  })
}

test "keys that keep coming don't put a save off" with scenarios {
  with_sample(() => {
    program = start(new_journey)
    press(program, "", "At 4,8")
    for typed in 1..=10 {
      program.type_text("r")
      _ = tasks.sleep(70ms)
      expect saved_orders().size >= typed - 2
    }
  })
}

test "a step is saved on leaving, even before it was due to be" with scenarios {
  ending = each("q", "ctrl-c", "term", "hangup", "end of input")
  with_sample(() => {
    program = start(new_journey)
    press(program, "", "At 4,8")
    program.type_text("s")
    _ = tasks.sleep(50ms)
    expect screen(program).contains("07:00") and saved_orders().is_empty()
    match ending {
      "q" => program.type_text("q")
      "ctrl-c" => program.type_text("\x03")
      "term" => program.signal(:term)
      "hangup" => program.signal(:hup)
      else => program.close_input()
    }

    expect program.wait_for_exit(10s) is not none and saved_orders() == [:spend_time(:wait)]
  })
}

test "however the program is stopped, the journey carries on with its undo" with scenarios {
  ending = each("q", "ctrl-c", "term", "hangup", "kill")
  with_sample(() => {
    first = start(new_journey)
    press(first, "ddxu", "At 6,8")
    match ending {
      "q" => first.type_text("q")
      "ctrl-c" => first.type_text("\x03")
      "term" => first.signal(:term)
      "hangup" => first.signal(:hup)
      else => {
        _ = tasks.sleep(1s)
        first.signal(:kill)
      }
    }

    expect first.wait_for_exit(10s) is not none
    second = start("trip")
    press(second, "", "At 6,8")
    press(second, "u", "At 5,8")
  })
}

test "a full disk is reported, and the save is tried again" with scenarios {
  has_room_again = each(false, true)
  with_sample(() => {
    program = start(new_journey)
    press(program, "", "At 4,8")
    scenarios.main_host().edit_disk(disk => disk.free_bytes = 0)
    press(program, "o", "Not exported")
    press(program, "d", "Not saved")
    if has_room_again {
      scenarios.main_host().edit_disk(disk => disk.free_bytes = 1 << 30)
    }

    expect quit(program) == if has_room_again { 0 } else { 1 }
    press(start("trip"), "", if has_room_again { "At 5,8" } else { "At 4,8" })
  })
}

test "whatever fails, the save is the journey as it was after some step" with scenarios {
  with_sample(() => {
    var exit_code: Int? = none
    simulate(() => {
      program = start(new_journey)
      for key in ["d", "d", "s", "q"] {
        _ = tasks.sleep(1s)
        program.type_text(key)
      }

      exit_code = program.wait_for_exit(10s)
    })

    if scenarios.read_file(save_path) is some(text) {
      orders = json.decode_saved<Saved>(text).orders
      expect orders == "dds".char_list().filter_map(keys.order_for).first_items(orders.size)
    }

    // A success means that nothing was lost.
    if exit_code == 0 { expect saved_orders().size == 3 }
  })
}
