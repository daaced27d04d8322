// These start and stop the real main on a simulated machine, with one disk for all of its runs.
import codec
import io
import extra/tui
import server/scenarios { HostProcess, main_host, start_command, wait }
import /src/game { Game }
import /src/helpers { squeezed_lines }
import /src/main

pub const folder = "/state/paper-boats"
pub const file = "/state/paper-boats/seasons"

pub fn on_machine(state_home: Str = "/state", scene: fn()) {
  scenarios.run(main.main, autostart: false, settings: ["XDG_STATE_HOME={state_home}"], scene)
}

pub fn start_game(arguments: Str = "") -> HostProcess {
  game = start_command(arguments, has_terminal: true)
  wait(1s)
  game
}

pub fn start_with_fresh_seed(seed: Int) -> HostProcess {
  Random.below.answer_next(seed)
  start_game()
}

// What the screen shows, with a single space between the words of a line.
pub fn screen(game: HostProcess) -> Text {
  var pane = tui.Pane.new(80, 24, 0)
  _ = pane.push(game.terminal_output().bytes)
  squeezed_lines(pane.frame(0).text()).join("\n")
}

// Keys that come together are drawn once, after all of their saves, and each save takes time.
pub fn press(game: HostProcess, keys: Str) -> Text {
  game.type_text(keys)
  wait(50ms * keys.size)
  screen(game)
}

// Fails if the game asks first.
pub fn quit(game: HostProcess) {
  game.type_text("q")
  expect game.wait_for_exit(1s) == 0
}

pub fn kill(game: HostProcess) {
  game.signal(:kill)
  expect game.wait_for_exit(1s) is not none
}

// The heading of a season's first round.
pub fn opening_of(seed: Int) -> Text {
  "{Game.practice(seed).position.heat.race.street.name} · race 1 of 5 · round 1"
}

pub fn points_of(name: Str, standings: Str) -> Int? {
  line =
    try standings.lines().first_where(line => line.words().get(1) == name and line.contains("█"))
  (try line.words().get(7)).to_int()
}

pub fn move(from: Path, to: Path) { main_host().run_function(() => io.rename(from, to)) }

pub fn remove_folder() { main_host().run_function(() => io.remove_tree(folder)) }

// Presses q, which has to ask, and then y.
pub fn quit_anyway(game: HostProcess) {
  question = press(game, "q")
  expect question.contains("Go indoors?") and question.ends_with("not saved")
  game.type_text("y")
  expect game.wait_for_exit(1s) == 0
}

// A file from the first release that saved. Its record has two seasons, and seed 12 has been played
// with card 1 up to the last pick of the last race. If the format or the races change, this still
// has to open.
pub fn before_last_pick() -> List<u8> {
  hex = "c485f96082fc014e8581abeda202842de9ece0186883fdc753db2afa02130118698377123a451971"
    + "c0dfd082ba26e9ec6444030102004403010200440102030044020103000c4d00000000000000000000000000"
  codec.from_hex(hex) else panic("it's hex")
}
