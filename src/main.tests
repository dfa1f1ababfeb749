// Starting the program and leaving it: its options, its messages and its exit codes.
import json
import server/scenarios { CommandResult, run_command }
import ./testing/machine {
  master_diary, new_journey, play_sitting, players_diary, press, quit, reopen, save_path, start,
  the_save, with_sample,
}

test "the first journey in README.md goes as it's shown there" with scenarios {
  with_sample(() => {
    program = start("trip --map map.txt --tables tables.txt --seed 3")
    for (keys, shown) in [
      ("", "GAME MASTER ONLY"),
      ("", "Day 1, 06:00"),
      ("", "At 4,8, road."),
      ("dxde", "At 7,8, forest."),
      ("e", "They veer right"),
      ("", "Interrupted! Press e to carry on with the march northeast."),
      ("e", "At 8,8, forest."),
      ("", "They think 8,7: 1 cell off."),
      ("p", "PLAYERS' VIEW"),
      ("", "Our reckoning: 1N 3.5E"),
      ("o", "Wrote players-diary.md."),
      ("Go", "Wrote master-diary.md."),
    ] {
      press(program, keys, shown)
    }

    press(reopen(program), "", "At 8,8, forest.")
    expect players_diary() is some(theirs)
      and theirs.contains("- 20:00 (1N 3.5E) We march northeast: forest.")
      and not theirs.contains("veer")
    expect master_diary() is some(hers)
      and hers.contains("- 16:00 (7,8) **Secret:** They veer right (30% lost, rolled 12).")
      and hers.contains("- 20:00 (8,8, believing 8,7) We march northeast: forest.")
  })
}

test "q quits, and Ctrl-C isn't a success" with scenarios {
  (key, exit_code) = each(("q", 0), ("\x03", 130), ("nq\x03", 130))
  with_sample(() => {
    program = start(new_journey)
    press(program, "d", "At 5,8")
    program.type_text(key)
    expect program.wait_for_exit(1s) == exit_code
  })
}

test "a mistake is reported with its file and line" with scenarios {
  with_sample(() => {
    scenarios.write_file("map.txt", "[map]\n. . %")
    expect run_command(new_journey) == CommandResult {
      exit_code: 1,
      stderr: "travel-log: map.txt:2: no terrain has the symbol %\n",
    }

    expect scenarios.read_file(save_path) is none
    expect run_command("trip --tables tables.txt").exit_code == 2
    expect run_command("trip --map none --tables tables.txt").stderr.contains("no such file")
  })
}

test "it says so if there's no terminal" with scenarios {
  with_sample(() => {
    result = run_command(new_journey)
    expect result.exit_code == 1 and result.stderr.contains("can't use the terminal")
  })
}

test "each journey that's given no seed has dice of its own" with scenarios {
  with_sample(() => {
    seeds = ["one", "two"].map(name => {
      press(start("{name} --map map.txt --tables tables.txt"), "", "At 4,8")
      json.decode_saved<Saved>(scenarios.read_file("{name}/journey.json") else "").seed
    })

    expect seeds[0] != seeds[1]
  })
}

test "a journey is never saved over, by a new one or by a second terminal" with scenarios {
  with_sample(() => {
    expect run_command("trip").stderr.contains("trip: it has no journey")
    first = start(new_journey)
    press(first, "d", "At 5,8")
    expect run_command("trip").stderr.contains("open in another terminal")
    press(first, "d", "At 6,8")
    expect quit(first) == 0
    expect run_command(new_journey).stderr.contains("it already has a journey")

    scenarios.write_file("map.txt", "The journey has its own copy of this.")
    press(start("trip"), "", "At 6,8")
  })
}

test "a seed is refused for a journey that has begun" with scenarios {
  with_sample(() => {
    _ = play_sitting(new_journey, "dgk")
    before = the_save()
    expect run_command("trip --seed 3") == CommandResult {
      exit_code: 2,
      stderr: "travel-log: a new journey needs both --map and --tables (see --help)\n",
    }

    expect the_save() == before
  })
}
