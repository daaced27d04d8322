// paper-boats [--seed N]
//
// Plays a season of paper boat races on the terminal.
import cli
import io
import screen_io { ScreenIo }
import terminal
import extra/term_ui as ui
import ./app { App }
import ./flow
import ./gutter { Gutter }
import ./view

// Nothing but a tick moves any water, so its claims cover the whole game.
claim never uses Gutter.pour except [flow.tick]
claim never uses Gutter.shift except [flow.tick]
claim never uses Gutter.send_down_drain except [flow.tick]
claim never uses Gutter.send_off_end except [flow.tick]

// Race paper boats down a gutter against three rivals.
data Options {
  seed: Int?,  // play the same streets and shuffles again
}

Options is cli.Cli { seed as "--seed N" }

// A fresh seed is short enough to jot down.
const fresh_seeds = 1_000_000

// How long the program has to finish after a signal such as SIGTERM.
const time_to_stop = 5s

// Takes over the terminal, runs the view until it ends, and then puts the terminal back.
fn run_on_screen(edit app: App) -> ui.Ending {
  (ending, received) = terminal.full_screen(time_to_stop, screen => with ScreenIo = screen.io() {
    ui.run(
      edit app,
      ui.Options { uses_mouse: false },
      (edit draft, edit provider) => with ui.View = edit provider { view.show(edit draft) },
    )
  })

  // If a signal stopped the program, it exits by that signal once main has returned.
  if received is some(signal) { Signals.exit_with_signal(signal) }
  ending
}

fn main() -> u8 {
  options = cli.read<Options>("paper-boats") catch e { return cli.report(e) }
  var app = App.new(options.seed else Random.below(fresh_seeds))
  app.shows_rules = true
  ending = run_on_screen(edit app) catch e {
    return io.report(1, "paper-boats: can't use the terminal: {e}")
  }

  match ending {
    :quit => 0
    :interrupted => 130  // as a shell reports Ctrl-C
  }
}
