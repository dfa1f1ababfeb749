// Runs the real main on a simulated machine, where waiting takes no time.
import json
import tasks
import extra/tui
import server/scenarios { HostProcess, becomes_true, start_command }
import ../journey { Order }
import ../main
import ../saved { Saved }
import ./fixtures { sample_map, sample_tables }

// The machine has the sample in map.txt and tables.txt.
pub fn with_sample(scene: fn()) { with_sample_on("TERM=xterm", scene) }

pub fn with_sample_on(setting: Str, scene: fn()) {
  scenarios.run(main.main, autostart: false, settings: [setting], () => {
    scenarios.write_file("map.txt", sample_map())
    scenarios.write_file("tables.txt", sample_tables())
    scene()
  })
}

// ---- Starting and quitting

pub const new_journey = "trip --map map.txt --tables tables.txt --seed 1"

// After dxde, wolves interrupt the next order at 18:00.
pub const meets_wolves = "trip --map map.txt --tables tables.txt --seed 3"

pub fn start(arguments: Str) -> HostProcess { start_command(arguments, has_terminal: true) }

// Presses q, and returns the exit code.
pub fn quit(program: HostProcess) -> Int? {
  program.type_text("q")
  program.wait_for_exit(1s)
}

// Quits with no warning, and opens the journey again.
pub fn reopen(program: HostProcess) -> HostProcess {
  expect quit(program) == 0
  start("trip")
}

// Plays a whole sitting, and returns the game master's diary as it ends.
pub fn play_sitting(arguments: Str, typed: Str) -> Text? {
  program = start(arguments)
  press(program, "{typed}o", "Wrote master-diary.md.")
  expect quit(program) == 0
  master_diary()
}

// ---- Keys and the screen

// Types the keys, and waits for the screen to show the text.
pub fn press(program: HostProcess, keys: Str, expected: Str) {
  program.type_text(keys)
  expect becomes_true(1s, () => screen(program).contains(expected))
}

// Types the keys, and leaves time for a lone Esc to be read and for a save.
pub fn press_slowly(program: HostProcess, keys: Str) {
  program.type_text(keys)
  _ = tasks.sleep(300ms)
}

pub fn frame(program: HostProcess) -> tui.Frame {
  var pane = tui.Pane.new(80, 24, 0)
  _ = pane.push(program.terminal_output().bytes)
  pane.frame(0)
}

pub fn screen(program: HostProcess) -> Text { frame(program).text() }

// ---- The files in the folder trip

pub const save_path = "trip/journey.json"

pub fn the_save() -> Text {
  scenarios.read_file(save_path) else panic("trip has no save")
}

pub fn saved_orders() -> List<Order> { json.decode_saved<Saved>(the_save()).orders }

pub fn master_diary() -> Text? { scenarios.read_file("trip/master-diary.md") }

pub fn players_diary() -> Text? { scenarios.read_file("trip/players-diary.md") }
