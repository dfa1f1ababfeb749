// These tests run the real main on a simulated machine, where waiting takes no time.
import extra/tui
import server/scenarios { CommandResult, HostProcess, becomes_true, run_command, start_command }
import ./fixtures { sample_map, sample_tables }

const new_journey = "trip --map map.txt --tables tables.txt --seed 1"

fn with_sample(scene: fn()) {
  scenarios.run(main, autostart: false, () => {
    scenarios.write_file("map.txt", sample_map())
    scenarios.write_file("tables.txt", sample_tables())
    scene()
  })
}

fn screen(program: HostProcess) -> Text {
  var pane = tui.Pane.new(80, 24, 0)
  _ = pane.push(program.terminal_output().bytes)
  pane.frame(0).text()
}

// Types the keys, and waits for the screen to show the text.
fn press(program: HostProcess, keys: Str, expected: Str) {
  program.type_text(keys)
  expect becomes_true(1s, () => screen(program).contains(expected))
}

fn start(arguments: Str) -> HostProcess { start_command(arguments, has_terminal: true) }

test "q quits, and Ctrl-C isn't a success" with scenarios {
  (key, exit_code) = each(("q", 0), ("\x03", 130))
  with_sample(() => {
    program = start(new_journey)
    press(program, "d", "At 5,8")
    program.type_text(key)
    expect program.wait_for_exit(1s) == exit_code
  })
}

test "a mistake is reported with its file and line" with scenarios {
  with_sample(() => {
    scenarios.write_file("map.txt", "[map]\n. . %")
    expect run_command(new_journey) == CommandResult {
      exit_code: 1,
      stderr: "travel-log: map.txt:2: no terrain has the symbol %\n",
    }

    expect run_command("trip --map none --tables tables.txt").stderr.contains("no such file")
  })
}

test "it says so if there's no terminal" with scenarios {
  with_sample(() => {
    result = run_command(new_journey)
    expect result.exit_code == 1 and result.stderr.contains("can't use the terminal")
  })
}

test "o exports the diary of the view that's showing, and not the other" with scenarios {
  with_sample(() => {
    program = start(new_journey)
    press(program, "dpo", "Wrote players-diary.md.")
    expect scenarios.read_file("trip/master-diary.md") is none
    press(program, "Go", "Wrote master-diary.md.")
    expect scenarios.read_file("trip/master-diary.md") is some(hers) and hers.contains("Vorn")
    expect scenarios.read_file("trip/players-diary.md") is some(theirs)
      and theirs.contains("We march east")
      and not theirs.contains("Vorn")
  })
}
