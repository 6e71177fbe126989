// pot
//
// Keep the Pot Boiling, a game for the terminal.
import cli
import io
import screen_io { ScreenIo }
import terminal
import extra/term_ui as ui
import ./app { App }
import ./morning
import ./view

// Keep the Pot Boiling: run New Year errands while the rice cakes simmer.
data Options {
  night: u32?,  // play night N, whose calls come at the same times whenever it's played
}

Options is cli.Cli { night as "--night N" }

// A night that's picked at random has a number that's short enough to pass on to a friend.
const random_nights = 9999

// How long the program has to finish after a signal such as SIGTERM.
const time_to_stop = 5s

// Takes over the terminal, runs the view until it ends, and then puts the terminal back.
fn run_on_screen(edit app: App) -> ui.Ending {
  (ending, received) = terminal.full_screen(time_to_stop, screen => with ScreenIo = screen.io() {
    ui.run(edit app, (edit draft, edit provider) => with ui.View = edit provider {
      view.show(edit draft)
    })
  })

  // If a signal stopped the program, it exits by that signal once main has returned.
  if received is some(signal) { Signals.exit_with_signal(signal) }
  ending
}

fn main() -> u8 {
  options = cli.read<Options>("pot") catch e { return cli.report(e) }
  var app = App.new(options.night else u32(1 + Random.below(random_nights)))
  app.pause = :help
  ending = run_on_screen(edit app) catch e {
    return io.report(1, "pot: can't use the terminal: {e}")
  }

  if app.night.is_over() { Console.print(morning.report(app.night, app.night_number)) }
  match ending {
    :quit => 0
    :interrupted => 130  // as a shell reports Ctrl-C
  }
}
