// Plays a whole season in the built program, PROGRAM, on a terminal of its own, and kills the game
// in each race. A second game plays practice beside it, and takes back a whole race. Last, it
// starts from two folders with a relative XDG_STATE_HOME.
import exec
import file_details
import io
import settings
import tasks
import extra/tui

// `screen` is a terminal emulator.
type Game { child: exec.Child, screen: tui.Pane }

// Starts the program, which saves in this script's folder, and waits for its page of rules.
fn Game.new(expected: Str, state_home: Text? = none, folder: Path = ".") -> Game {
  here = io.real_path(".")
  program = settings.program("PROGRAM") else panic("PROGRAM isn't set")
  options = exec.Start {
    input: :terminal,
    output: :terminal,
    rows: 24,
    columns: 80,
    folder,
    settings: [
      exec.any_env("XDG_STATE_HOME", state_home else "{here}/state"),
      exec.any_env("HOME", "{here}/home"),
    ],
    input_permit: exec.any_input(),
  }

  :started(child) = exec.start(program, options) else panic("it didn't start")
  var game = Game { child, screen: tui.Pane.new(80, 24, 0) }
  game.wait_for("P A P E R")
  game.wait_for(expected)
  game
}

fn Game.send(self, keys: Str) {
  terminal = Exec.stream(@child, :input) else panic("it has no terminal")
  terminal.add(keys.bytes)
}

// This is none once the program has ended.
fn Game.next_output(self) -> List<u8>? {
  terminal = Exec.stream(@child, :input) else panic("it has no terminal")
  tasks.limit_waits(30s, () => terminal.next())
}

// Plays the program's output on the screen, until that shows `text`.
fn Game.wait_for(edit self, text: Str) {
  while not @screen.frame(0).text().contains(text) {
    output = @next_output() catch _ { none }
    _ = @screen.push(output else panic("it didn't show {text}, but {@screen.frame(0).text()}"))
  }
}

fn Game.press(edit self, keys: Str, expected: Str) {
  @send(keys)
  @wait_for(expected)
}

fn Game.kill(self) {
  if Exec.signal(@child, :kill, false) is not :done { panic("it couldn't be killed") }
  _ = exec.wait_for_end(@child)
}

fn Game.quit(self) {
  @send("q")

  // Read to the end, since it can't end while the terminal's buffer is full.
  while @next_output() is not none {}
  if not exec.wait_for_end(@child) is :exited(0) { panic("it didn't end cleanly") }
}

fn main() {
  // A number plays a card and Space skips its playback, and neither does anything once the race is
  // over. So this many will finish any race.
  whole_race = "1 ".repeat(40)
  var game = Game("Enter play   r record")
  for number in 1..=5 {
    game.press("\r", "race {number} of 5 · round 1")
    game.press("4", "round 2")
    game.press("4", "Space skip ahead")
    game.kill()

    game = Game("Enter carry on: race {number}, round 3")
    game.press("\r{whole_race}", "see the standings")
    game.press("\r", if number < 5 { "the next race" } else { "a new season" })
  }

  var practice = Game("Another game is running")
  practice.press("\r{whole_race}", "see the standings   u undo")
  practice.press("u".repeat(40), "Enter play it   ? rules")
  practice.wait_for("race 1 of 5 · round 1")
  practice.quit()
  game.quit()

  game = Game("Enter play   r record")
  game.press("r", "1 played")
  game.quit()

  io.make_folders("one")
  io.make_folders("other")
  game = Game("Enter play   r record", state_home: "rel", folder: "one")
  game.press("\r1", "Space skip ahead")
  game.quit()
  Game("Enter carry on: race 1, round 2", state_home: "~/st", folder: "other").quit()
  if not io.exists("home/.local/state/paper-boats/seasons") { panic("it didn't save under HOME") }
  if io.list_names("one").size + io.list_names("other").size > 0 {
    panic("it left something behind")
  }

  // A named pipe in the saved file's place mustn't freeze a game that's open.
  game = Game("Enter play   r record")
  io.remove("state/paper-boats/seasons")
  file_details.make_pipe("state/paper-boats/seasons", 0o600)
  game.press("\r1", "not saved")
  game.press("q", "Go indoors?")
  game.kill()
}
