// travel-log FOLDER [--map FILE --tables FILE [--seed N]]
//
// Walks a party across a wilderness, one key at a time. The journey is saved in FOLDER as it goes.
import cli
import io
import screen_io { ScreenIo }
import system
import terminal
import extra/term_ui as ui
import ./app { App }
import ./campaign/campaign
import ./folder { Folder }
import ./saved { Saved }
import ./view

// Walks a party across a wilderness. Give a map and tables to start a journey, or only its folder
// to carry on with it.
data Options {
  folder: cli.File,   // where the journey and its diaries are kept
  map: cli.File?,     // the map of the wilderness
  tables: cli.File?,  // the travel tables
  seed: Int?,         // fixes the dice, to repeat a journey
}
  where (map is none) == (tables is none) and (seed is none or map is not none),
    "a new journey needs both --map and --tables"

Options is cli.Cli { folder as "FOLDER" }

type Failure { message: Text }

// How long the program has to finish after a signal such as SIGTERM.
const time_to_stop = 5s

// This leaves time to write the file within a fifth of a second of a step.
const save_interval = 150ms

// Checks both files before anything is saved.
fn read_campaign(map: cli.File, tables: cli.File, seed: Int) -> Saved {
  saved = Saved { map: io.read_text(map.path()), tables: io.read_text(tables.path()), seed }
  _ = campaign.parse(saved.map, saved.tables) catch invalid {
    fail Failure { message: invalid.describe(map.text(), tables.text()) }
  }

  saved
}

fn open_folder(options: Options) -> Folder {
  path = options.folder.path()
  (some(map), some(tables)) = (options.map, options.tables) else return folder.open(path)
  folder.create(path, read_campaign(map, tables, options.seed else Random.below(1 << 48)))
}

fn save_or_warn(edit app: App, edit home: Folder) {
  app.save_status = :saved
  home.save(app.journey) catch e { app.save_status = :failed("{e}") }
}

// The game goes on if a file can't be written, and a save is tried again until it works.
fn write_files(edit app: App, edit home: Folder) {
  if app.save_status is not :saved and ui.every("save", save_interval) {
    save_or_warn(edit app, edit home)
  }

  if app.diary_to_export.take() is some(audience) {
    // This also finds the folder again, if it was deleted and made anew.
    save_or_warn(edit app, edit home)
    app.notice = "Wrote {folder.diary_name(audience)}."
    home.export_diary(app.journey, audience) catch e { app.notice = "Not exported: {e}" }
  }
}

// Takes over the terminal, runs the view until it ends, and then puts the terminal back.
fn run_on_screen(edit app: App, edit home: Folder) -> ui.Ending {
  (ending, received) = terminal.full_screen(time_to_stop, screen => with ScreenIo = screen.io() {
    // `ui.run` would copy the whole journey at each key.
    ui.run_without_undo(
      ui.Options { uses_mouse: false },
      (edit provider) => with ui.View = edit provider {
        view.show(edit app)
        write_files(edit app, edit home)
      },
    )
  }) catch e {
    fail Failure { message: "can't use the terminal: {e}" }
  }

  // If a signal stopped the program, it exits by that signal once main has returned.
  if received is some(signal) { Signals.exit_with_signal(signal) }
  ending
}

fn run(options: Options) -> ui.Ending {
  claim if succeeds { last Folder.save returned _ }

  var home = open_folder(options)
  var app = App { journey: home.journey(), palette: terminal.palette(:output) }
  ending = run_on_screen(edit app, edit home)

  // Even with no new step, the save may have been deleted or replaced.
  home.save(app.journey) catch e { fail Failure { message: "the journey wasn't saved: {e}" } }

  ending
}

pub fn main() -> u8 {
  options = cli.read<Options>("travel-log") catch e { return cli.report(e) }
  ending = run(options) catch e {
    message = match e {
      Failure(failure) => failure.message
      folder.Unusable(unusable) => "{options.folder.text()}: {unusable.reason}"
      io.Error(problem) => "{problem}"
    }

    return io.report(1, "travel-log: {system.unquoted_line(message)}")
  }

  match ending {
    :quit => 0
    :interrupted => 130  // as a shell reports Ctrl-C
  }
}
