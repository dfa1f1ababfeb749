// travel-log FOLDER --map FILE --tables FILE [--seed N]
//
// Walks a party across a wilderness, one key at a time.
import cli
import io
import screen_io { ScreenIo }
import system
import terminal
import extra/term_ui as ui
import ./app { App }
import ./campaign/campaign { Campaign }
import ./folder
import ./journey { Journey }
import ./view

// Walks a party across a wilderness.
data Options {
  folder: cli.File,  // where the diaries are written
  map: cli.File,     // the map of the wilderness
  tables: cli.File,  // the travel tables
  seed: Int?,        // fixes the dice, to repeat a journey
}

Options is cli.Cli { folder as "FOLDER" }

type Failure { message: Text }

// How long the program has to finish after a signal such as SIGTERM.
const time_to_stop = 5s

fn export_if_asked(edit app: App, path: Path) {
  audience = app.diary_to_export.take() else return
  app.notice = "Wrote {folder.diary_name(audience)}."
  folder.export_diary(path, app.journey, audience) catch e { app.notice = "Not exported: {e}" }
}

// Takes over the terminal, runs the view until it ends, and then puts the terminal back.
fn run_on_screen(edit app: App, path: Path) -> ui.Ending {
  (ending, received) = terminal.full_screen(time_to_stop, screen => with ScreenIo = screen.io() {
    // `ui.run` would copy the whole map at each key.
    ui.run_without_undo(
      ui.Options { uses_mouse: false, uses_alt: false },
      (edit provider) => with ui.View = edit provider {
        view.show(edit app)
        export_if_asked(edit app, path)
      },
    )
  })

  // If a signal stopped the program, it exits by that signal once main has returned.
  if received is some(signal) { Signals.exit_with_signal(signal) }
  ending
}

fn load(options: Options) -> Campaign {
  campaign.parse(io.read_text(options.map.path()), io.read_text(options.tables.path())) catch e {
    fail Failure {
      message: match e {
        io.Error(problem) => "{problem}"
        campaign.Invalid(invalid) => invalid.describe(options.map.text(), options.tables.text())
      },
    }
  }
}

fn run(options: Options) -> ui.Ending {
  seed = options.seed else Random.below(1 << 48)
  var app = App { journey: Journey.new(load(options), seed) }
  path = options.folder.path()
  io.make_folders(path) catch e { fail Failure { message: "{e}" } }
  run_on_screen(edit app, path) catch e { fail Failure { message: "can't use the terminal: {e}" } }
}

fn main() -> u8 {
  options = cli.read<Options>("travel-log") catch e { return cli.report(e) }
  ending = run(options) catch failure {
    return io.report(1, "travel-log: {system.unquoted_line(failure.message)}")
  }

  match ending {
    :quit => 0
    :interrupted => 130  // as a shell reports Ctrl-C
  }
}
