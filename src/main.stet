// Takes over the terminal, and runs the game until the player quits.
import cli
import io
import screen_io { ScreenIo }
import terminal
import extra/term_ui as ui
import ./app { App }
import ./easel { Easel }
import ./view
import ./yard { LogNumber }

// Study a log's bark and ends, and saw it into clear panels for six doors.
data Options {
  log: LogNumber?,  // play the log with this number, and not a random one
}

Options is cli.Cli { log as "--log NUMBER" }

// A random log's number is short enough to remember.
const random_logs = 100_000

// How long the program has to finish after a signal such as SIGTERM.
const time_to_stop = 5s

// Takes over the terminal, runs the view until it ends, and then puts the terminal back.
fn run_on_screen(app: App) -> ui.Ending {
  (ending, received) = terminal.full_screen(time_to_stop, screen => with ScreenIo = screen.io() {
    var state = (app, Easel(ScreenIo.palette()))
    options = ui.Options { uses_mouse: false, uses_alt: false }
    ui.run(edit state, options, (edit draft, edit provider) => with ui.View = edit provider {
      view.show(edit draft.0, edit draft.1)
    })
  })

  // If a signal stopped the program, it exits by that signal once main has returned.
  if received is some(signal) { Signals.exit_with_signal(signal) }
  ending
}

fn main() -> u8 {
  options = cli.read<Options>("reading-the-log") catch e { return cli.report(e) }
  var app = App(options.log else u32(Random.below(random_logs)))
  app.is_help_open = true
  ending = run_on_screen(app) catch e {
    return io.report(1, "reading-the-log: can't use the terminal: {e}")
  }

  match ending {
    :quit => 0
    :interrupted => 130  // as a shell reports Ctrl-C
  }
}
