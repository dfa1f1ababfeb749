// What the running program does when a save is copied into its folder, or its own is deleted.
import io
import random
import sim
import server/scenarios { HostProcess, becomes_true }
import ./testing/machine {
  master_diary, meets_wolves, new_journey, players_diary, press, press_slowly, quit, reopen,
  save_path, saved_orders, screen, start, the_save, with_sample,
}

const different_save = "the folder has a different journey.json"

const reminder_row = "Interrupted! Press e to carry on with the march northeast."

// Plays six waits in another folder, and returns that journey's save.
fn another_save() -> Text {
  other = start("other --map map.txt --tables tables.txt --seed 2")
  press(other, "ssssss", "Day 1, 12:00")
  expect quit(other) == 0
  scenarios.read_file("other/journey.json") else panic("it was saved")
}

// Copies another journey's save over this one's, and then has wolves interrupt a march. It ends in
// the players' view.
fn interrupt_under(copied: Str) -> HostProcess {
  program = start(meets_wolves)
  press(program, "", "At 4,8")
  press_slowly(program, "dxde")
  expect saved_orders().size == 4
  scenarios.write_file(save_path, copied)
  press_slowly(program, "ep")
  program
}

fn expect_unsaved_exit(program: HostProcess, reason: Str) {
  expect quit(program) == 1
  expect program.terminal_output().contains("travel-log: the journey wasn't saved: {reason}")
}

test "a save that's copied into the open folder is left alone, under a warning" with scenarios {
  (is_backup, takes_step) = (each(false, true), each(true, false))
  with_sample(() => {
    program = start(new_journey)
    press(program, "d", "At 5,8")
    copied = if is_backup { the_save() } else { another_save() }
    press(program, "dd", "At 7,8")
    scenarios.write_file(save_path, copied)
    if takes_step {
      press(program, "s", "Day 1, 16:00")
      expect the_save() == copied and screen(program).contains("Not saved: {different_save}")
    }

    expect_unsaved_exit(program, different_save)
    expect the_save() == copied
  })
}

test "the warning comes below the reminder, and o exports beside a copied save" with scenarios {
  with_sample(() => {
    copied = another_save()
    program = interrupt_under(copied)
    expect screen(program).lines()[1..3] == [reminder_row, "Not saved: {different_save}"]
    press(program, "o", "Wrote players-diary.md.")
    expect players_diary() is some(theirs) and theirs.ends_with("\n- 18:00 (3E) We break off.\n")
    expect screen(program).lines()[2] == "Not saved: {different_save}" and the_save() == copied
  })
}

test "once the copied save is moved away, the journey is saved" with scenarios {
  with_sample(() => {
    program = start(new_journey)
    press(program, "ddd", "At 7,8")
    scenarios.write_file(save_path, another_save())
    press(program, "s", "Not saved")
    scenarios.main_host().run_function(() => io.rename(save_path, "moved.json"))
    next = reopen(program)
    press(next, "", "Day 1, 16:00")
    expect screen(next).contains("At 7,8")
    press(next, "uuuu", "Undone.")
    press(next, "u", "nothing to undo")
  })
}

test "once the copied save is deleted, the journey is saved with no key pressed" with scenarios {
  with_sample(() => {
    program = interrupt_under(another_save())
    scenarios.main_host().run_function(() => io.remove(save_path))
    expect becomes_true(1s, () => not screen(program).contains("Not saved"))
    expect screen(program).lines()[1] == reminder_row and saved_orders().size == 5
    expect screen(program).contains("PLAYERS' VIEW")
    press(reopen(program), "", "GAME MASTER ONLY")
  })
}

test "a copy that lands during a save is only lost if mine replaces it, whole" with scenarios {
  (was_deleted, operation) = (each(false, true), each(1..=30))
  with_sample(() => {
    copied = another_save()
    program = start(new_journey)
    press(program, "d", "At 5,8")
    if was_deleted {
      scenarios.main_host().run_function(() => io.remove(save_path))
    }

    (_, landed) = sim.pause_at_file_operation(
      operation,
      1m,
      () => press_slowly(program, "s"),
      _ => scenarios.write_file(save_path, copied),
    )

    if operation == 30 { expect landed is none }  // So no operation was left out.
    if landed is not none and (was_deleted or operation == 1) { expect the_save() == copied }
    expect quit(program) == if the_save() == copied { 1 } else { 0 }
    expect the_save() == copied
      or saved_orders() == [:spend_time(:march(:east)), :spend_time(:wait)]
  })
}

test "a save that was deleted, even with its folder, is made again by q or o" with scenarios {
  (deleted, exports) = (each("trip", save_path), each(false, true))
  with_sample(() => {
    program = start(new_journey)
    press(program, "ddd", "At 7,8")
    scenarios.main_host().run_function(() => {
      if deleted == "trip" { io.remove_tree("trip") } else { io.remove(save_path) }
      io.make_folders("trip")
    })

    if exports {
      press(program, "o", "Wrote master-diary.md.")
      expect master_diary() is some(hers) and hers.contains("15:00")
      expect saved_orders().size == 3
    }

    next = reopen(program)
    press(next, "", "Day 1, 15:00")
    expect screen(next).contains("At 7,8")
  })
}

test "quitting says so if the folder is gone" with scenarios {
  with_sample(() => {
    program = start(new_journey)
    press(program, "ddd", "At 7,8")
    scenarios.main_host().run_function(() => io.remove_tree("trip"))
    expect_unsaved_exit(program, "the folder is gone")
  })
}

test "Ctrl-C exits with 1, and not 130, if the journey wasn't saved" with scenarios {
  with_sample(() => {
    program = start(new_journey)
    press(program, "d", "At 5,8")
    scenarios.main_host().run_function(() => io.remove_tree("trip"))
    program.type_text("\x03")
    expect program.wait_for_exit(1s) == 1
    expect program.terminal_output()
      .contains("travel-log: the journey wasn't saved: the folder is gone")
  })
}

// What can be done during a sitting, at its keyboard or to its folder.
table Act             | key: Str {
  wait                | "s"
  undo                | "u"
  export              | "o"
  copy_in_another     | ""
  restore_first_save  | ""
  restore_latest_save | ""
  remove_save         | ""
  remove_folder       | ""
  make_folder         | ""
}

fn put_save(text: Str) {
  io.make_folders("trip")
  io.save(save_path, text)
}

// `first` and `latest` are saves that the sitting wrote.
fn meddle(act: Act, first: Str, latest: Str) {
  scenarios.main_host().run_function(() => match act {
    :copy_in_another => put_save(first.replace(`"seed":1`, `"seed":2`))
    :restore_first_save => put_save(first)
    :restore_latest_save => put_save(latest)
    :remove_save => io.remove(save_path)
    :remove_folder => io.remove_tree("trip")
    :make_folder => io.make_folders("trip")
    :wait | :undo | :export => {}
  })
}

// A scenario with parameters is only given a few inputs, so this draws its own.
test "whatever is done to the folder, no journey is overwritten or silently lost" with scenarios {
  var rng = random.new(each(0..150))
  acts = List.filled_by(rng.between(1, 12), _ => Act.all[rng.below(Act.all.size)])
  with_sample(() => {
    program = start(new_journey)
    press(program, "", "At 4,8")
    first = the_save()
    var latest = copy first, different: Text? = none, waits = 0, can_save = true
    for act in acts {
      meddle(act, first, latest)
      different = scenarios.read_file(save_path)
      if different == latest { different = none }
      can_save = different is none and scenarios.main_host().run_function(() => io.exists("trip"))

      press_slowly(program, act.key)
      if act is :wait { waits += 1 }
      if act is :undo and waits > 0 { waits -= 1 }
      if different is some(text) { expect the_save() == text }
      if can_save and scenarios.read_file(save_path) is some(text) { latest = text }
      if act is :wait | :undo | :export {
        expect screen(program).contains("Not saved") == not can_save
        if can_save { expect saved_orders().size == waits }
      }

      if can_save and act is :export { expect master_diary()?.count("We wait") == waits }
    }

    expect quit(program) == if can_save { 0 } else { 1 }
    expect program.terminal_output().contains("wasn't saved") == not can_save
    if different is some(text) { expect the_save() == text }
    if can_save {
      press(start("trip"), "", "Day 1, {(6 + waits).zero_pad(2)}:00")
    }
  })
}
