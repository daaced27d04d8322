// paper-boats [--seed N]
//
// Plays seasons of paper boat races on the terminal, and saves them unless it's given a seed.
import cli
import io
import screen_io { ScreenIo }
import terminal
import extra/term_ui as ui
import ./app { App }
import ./flow
import ./game { Game, draw_fresh_seed }
import ./gutter { Gutter }
import ./store
import ./view

// Nothing but a tick moves any water, so its claims cover the whole game.
claim never uses Gutter.pour except [flow.tick]
claim never uses Gutter.shift except [flow.tick]
claim never uses Gutter.send_down_drain except [flow.tick]
claim never uses Gutter.send_off_end except [flow.tick]

// Nothing else reaches the disk, so what these claim of practice covers the whole game.
claim never uses files except [store.open, Game.save, Game.catch_up]
claim never uses store.open except [start_game]

// App never swaps its game for practice, or ends a race or a season on the side. So what Game
// claims of its methods holds of App's too.
claim never uses Game.practice except [start_game]
claim never uses Game.go_on except [App.go_on]
claim never uses Game.give_up except [App.give_up]

// Race paper boats down a gutter against three rivals.
data Options {
  seed: Int?,  // practice on these streets and shuffles, and save nothing
}

Options is cli.Cli { seed as "--seed N" }

// How long the program has to finish after a signal such as SIGTERM.
const time_to_stop = 5s

// Takes over the terminal, runs the view until it ends, and then puts the terminal back.
fn run_on_screen(edit app: App) -> ui.Ending {
  (ending, received) = terminal.full_screen(time_to_stop, screen => with ScreenIo = screen.io() {
    ui.run(
      edit app,
      ui.Options { uses_mouse: false },
      (edit draft, edit provider) => with ui.View = edit provider { view.show(edit draft) },
    )
  })

  // If a signal stopped the program, it exits by that signal once main has returned.
  if received is some(signal) { Signals.exit_with_signal(signal) }
  ending
}

// The interface copies the game at each event, so the game can't hold the lock.
fn start_game(practice_seed: Int?) -> (io.Lock?, Game) {
  claim if practice_seed is not none { store.open never called and result.1.is_practice() }

  if practice_seed is some(seed) { return (none, Game.practice(seed)) }

  fresh_seed = draw_fresh_seed()
  (lock, game) = Game.open(fresh_seed) catch trouble {
    return (none, Game.practice(fresh_seed, trouble))
  }

  (lock, game)
}

fn main() -> u8 {
  options = cli.read<Options>("paper-boats") catch e { return cli.report(e) }
  (_lock, game) = start_game(options.seed)
  var app = App(game)
  ending = run_on_screen(edit app) catch e {
    return io.report(1, "paper-boats: can't use the terminal: {e}")
  }

  match ending {
    :quit => 0
    :interrupted => 130  // as a shell reports Ctrl-C
  }
}
