// paper-boats [--seed N]
//
// Plays seasons of paper boat races on the terminal, and saves them unless it's given a seed.
import cli
import io
import screen_io { ScreenIo }
import terminal
import extra/term_ui as ui
import ./app { App }
import ./game as games { Game, draw_fresh_seed }
import ./flow
import ./gutter { Gutter }
import ./store { Store }
import ./view

// Nothing but a tick moves any water, so its claims cover the whole game.
claim never uses Gutter.pour except [flow.tick]
claim never uses Gutter.shift except [flow.tick]
claim never uses Gutter.send_down_drain except [flow.tick]
claim never uses Gutter.send_off_end except [flow.tick]

// Nothing else reaches the disk, so what these claim of practice covers the whole game.
claim never uses files except [store.open, Store.save_if_due, Store.catch_up]
claim never uses store.open except [start_game]

// Race paper boats down a gutter against three rivals.
data Options {
  seed: Int?,  // practice on these streets and shuffles, and save nothing
}

Options is cli.Cli { seed as "--seed N" }

// How long the program has to finish after a signal such as SIGTERM.
const time_to_stop = 5s

// The interface copies this at each event, so it can't hold the lock. Practice has no store.
data Sitting { saves: Store?, app: App }

// Takes over the terminal, runs the view until it ends, and then puts the terminal back.
fn run_on_screen(edit game: Sitting) -> ui.Ending {
  (ending, received) = terminal.full_screen(time_to_stop, screen => with ScreenIo = screen.io() {
    ui.run(
      edit game,
      ui.Options { uses_mouse: false },
      (edit draft, edit provider) => with ui.View = edit provider {
        view.show(edit draft.app, (edit app) => if edit draft.saves is some(saves) {
          saves.catch_up(edit app)
        })

        // The pass that takes a key is never painted, so a pick is saved before its round is shown.
        if edit draft.saves is some(saves) { saves.save_if_due(edit draft.app) }
      },
    )
  })

  // If a signal stopped the program, it exits by that signal once main has returned.
  if received is some(signal) { Signals.exit_with_signal(signal) }
  ending
}

fn start_game(practice_seed: Int?) -> (io.Lock?, Sitting) {
  claim if practice_seed is not none { store.open never called and result.1.saves is none }
  claim (result.1.saves is none) == result.1.app.game.is_practice()

  if practice_seed is some(seed) {
    return (none, Sitting { saves: none, app: App(Game.practice(seed)) })
  }

  fresh_seed = draw_fresh_seed()
  (lock, saves, app) = store.open(fresh_seed) catch trouble {
    return (none, Sitting { saves: none, app: App(Game.practice(fresh_seed, trouble)) })
  }

  (lock, Sitting { saves, app })
}

fn main() -> u8 {
  options = cli.read<Options>("paper-boats") catch e { return cli.report(e) }
  var (_lock, game) = start_game(options.seed)
  ending = run_on_screen(edit game) catch e {
    return io.report(1, "paper-boats: can't use the terminal: {e}")
  }

  match ending {
    :quit => 0
    :interrupted => 130  // as a shell reports Ctrl-C
  }
}
