// Runs the built program, PROGRAM, on a terminal of its own. Each scene saves in its own folder.
import exec
import file_details
import io
import settings
import tasks
import extra/tui

// `screen` is a terminal emulator.
type Game { child: exec.Child, screen: tui.Pane }

// A number plays a card and Space skips its playback, and neither does anything once the race is
// over. So this many will finish any race.
const finish_race = "1 ".repeat(40)

const fresh_start = "Enter play   r record"

// The full path of something in this script's folder.
fn scratch(name: Str) -> Text { "{io.real_path(".")}/{name}" }

// Starts the program, and waits for its page of rules.
fn Game.new(state_home: Str, expected: Str, folder: Path = ".") -> Game {
  program = settings.program("PROGRAM") else panic("PROGRAM isn't set")
  options = exec.Start {
    input: :terminal,
    output: :terminal,
    rows: 24,
    columns: 80,
    folder,
    settings: [exec.any_env("XDG_STATE_HOME", state_home), exec.any_env("HOME", scratch("home"))],
    input_permit: exec.any_input(),
  }

  :started(child) = exec.start(program, options) else panic("it didn't start")
  var game = Game { child, screen: tui.Pane.new(80, 24, 0) }
  game.wait_for("P A P E R")
  game.wait_for(expected)
  game
}

fn Game.send(self, keys: Str) {
  terminal = Exec.stream(@child, :input) else panic("it has no terminal")
  terminal.add(keys.bytes)
}

// This is none once the program has ended.
fn Game.next_output(self) -> List<u8>? {
  terminal = Exec.stream(@child, :input) else panic("it has no terminal")
  tasks.limit_waits(30s, () => terminal.next())
}

// Plays the program's output on the screen, until that shows `text`.
fn Game.wait_for(edit self, text: Str) {
  while not @screen.frame(0).text().contains(text) {
    output = @next_output() catch _ { none }
    _ = @screen.push(output else panic("it didn't show {text}, but {@screen.frame(0).text()}"))
  }
}

fn Game.press(edit self, keys: Str, expected: Str) {
  @send(keys)
  @wait_for(expected)
}

fn Game.kill(self) {
  if Exec.signal(@child, :kill, false) is not :done { panic("it couldn't be killed") }
  _ = exec.wait_for_end(@child)
}

fn Game.quit(self) {
  @send("q")

  // Read to the end, since it can't end while the terminal's buffer is full.
  while @next_output() is not none {}
  if not exec.wait_for_end(@child) is :exited(0) { panic("it didn't end cleanly") }
}

fn expect_one_season_in_record(state_home: Str) {
  var game = Game(state_home, fresh_start)
  game.press("r", "1 played")
  game.quit()
}

fn play_a_season_with_a_kill_in_each_race() {
  state = scratch("season")
  var game = Game(state, fresh_start)
  for number in 1..=5 {
    game.press("\r", "race {number} of 5 · round 1")
    game.press("4", "round 2")
    game.press("4", "Space skip ahead")
    game.kill()

    game = Game(state, "Enter carry on: race {number}, round 3")
    game.press("\r{finish_race}", "see the standings")
    game.press("\r", if number < 5 { "the next race" } else { "a new season" })
  }

  game.quit()
  expect_one_season_in_record(state)
}

fn take_back_a_race_in_a_second_game() {
  state = scratch("second")
  var first = Game(state, fresh_start)
  first.press("\r1?gyr", "1 played")

  var practice = Game(state, "Another game is running")
  practice.press("\r{finish_race}", "see the standings   u undo")
  practice.press("u".repeat(40), "Enter play it   ? rules")
  practice.wait_for("race 1 of 5 · round 1")
  practice.quit()
  first.quit()
  expect_one_season_in_record(state)
}

fn start_from_two_folders_with_a_relative_state_home() {
  io.make_folders("one")
  io.make_folders("other")
  var game = Game("rel", fresh_start, folder: "one")
  game.press("\r1", "Space skip ahead")
  game.quit()
  Game("~/st", "Enter carry on: race 1, round 2", folder: "other").quit()
  if not io.exists("home/.local/state/paper-boats/seasons") { panic("it didn't save under HOME") }
  if io.list_names("one").size + io.list_names("other").size > 0 {
    panic("it left something behind")
  }
}

// Reading the pipe would freeze the game.
fn put_a_named_pipe_in_place_of_the_save() {
  var game = Game(scratch("pipe"), fresh_start)
  io.remove("pipe/paper-boats/seasons")
  file_details.make_pipe("pipe/paper-boats/seasons", 0o600)
  game.press("\r1", "not saved")
  game.press("q", "Go indoors?")
  game.kill()
}

fn main() {
  play_a_season_with_a_kill_in_each_race()
  take_back_a_race_in_a_second_game()
  start_from_two_folders_with_a_relative_state_home()
  put_a_named_pipe_in_place_of_the_save()
}
