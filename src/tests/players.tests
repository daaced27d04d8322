// A Player runs the view with no terminal, and can look inside the game. To stop a game and start
// it again, use machine.tests.
import extra/term_ui as ui
import /src/app { App }
import /src/game { Game }
import /src/playback
import /src/position { Position }
import /src/race { Race }
import /src/view

pub data Player { app: App, session: ui.Session }

// Starts on the page of rules, as main does, in a window of 80 by 24. Then it presses these keys.
pub fn Player.new(take game: Game, keys: Str = "") -> Player {
  var me = Player { app: App(game), session: ui.Session.new((80, 24)) }
  _ = me.press(keys)
  me
}

pub fn Player.look(edit self) -> Text {
  @session.render((edit provider) => with ui.View = edit provider { view.show(edit @app) }).text()
}

pub fn Player.press(edit self, keys: Str) -> Text {
  _ = @look()
  @session.send_keys(keys)
  @look()
}

pub type Choices = List<u8> where it.size <= 150

// Presses one of the keys that the screen is listening for.
pub fn Player.choose(edit self, choice: u8) -> Text {
  _ = @look()
  events = @session.active_events()
  @session.send_event(events[choice % events.size])
  @look()
}

pub fn Player.wait(edit self, beats: Int) -> Text {
  for _ in 0..beats {
    @session.advance(playback.beat)
    _ = @look()
  }

  @look()
}

// Waits for the playback to end by itself.
pub fn Player.watch(edit self) -> Text {
  while @app.playback is not none { _ = @wait(1) }
  @look()
}

pub fn Player.position(self) -> read Position { @app.game.position }

pub fn Player.race(self) -> read Race { @app.game.position.heat.race }

// The screen's last line.
pub fn hint_of(screen: Str) -> Text {
  screen.trim().lines().last()?.trim() else panic("it's blank")
}

// The game that a start would find on the test's disk. This lets go of the lock, so that the test
// can open it again.
pub fn saved_game(fresh_seed: Int) -> Game { Game.open(fresh_seed).1 }

// Has the game draw these seeds, in order. Nothing else on a screen has so many digits.
pub fn deal_fresh_seeds(count: Size) -> List<Int> {
  seeds = List.filled_by(count, at => 987_654 - 1_009 * at)
  for seed in seeds { Random.below.answer_next(seed) }
  seeds
}

// Picks this slot, or goes on if there's nothing to pick, without drawing anything. The playback is
// left running.
pub fn step(edit app: App, slot: Int) {
  app.skip_playback()
  if app.game.position.heat.awaits_player() { app.play(slot) } else { app.go_on() }
}
