// Plays a whole season in the built program, PROGRAM, on a terminal of its own.
import exec
import net
import settings
import tasks
import extra/tui

// Plays the program's output on `screen`, which is a terminal emulator, until that shows `text`.
fn wait_for(terminal: net.Conn, edit screen: tui.Pane, text: Str) {
  while not screen.frame(0).text().contains(text) {
    output = tasks.limit_waits(10s, () => terminal.next()) catch _ { none }
    _ = screen.push(output else panic("it didn't show {text}, but {screen.frame(0).text()}"))
  }
}

fn main() {
  program = settings.program("PROGRAM") else panic("PROGRAM isn't set")
  options = exec.Start {
    input: :terminal,
    output: :terminal,
    rows: 24,
    columns: 80,
    settings: [exec.EnvVar { name: "XDG_STATE_HOME", value: "state" }],
    input_permit: exec.any_input(),
  }

  :started(child) = exec.start(program, options) else panic("it didn't start")
  terminal = Exec.stream(child, :input) else panic("it has no terminal")
  var screen = tui.Pane.new(80, 24, 0)
  wait_for(terminal, edit screen, "P A P E R")
  terminal.add("\r".bytes)
  wait_for(terminal, edit screen, "round 1")
  terminal.add("4".bytes)
  wait_for(terminal, edit screen, "round 2")

  // A number plays a card and Space skips its playback, and neither does anything once the race is
  // over. So this many will finish any race.
  whole_race = "1 ".repeat(40)
  for number in 1..=5 {
    wait_for(terminal, edit screen, "race {number} of 5")
    terminal.add(whole_race.bytes)
    wait_for(terminal, edit screen, "see the standings")
    terminal.add("\r".bytes)
    wait_for(terminal, edit screen, if number < 5 { "the next race" } else { "a new season" })
    terminal.add(if number < 5 { "\r".bytes } else { "q".bytes })
  }

  // Read to the end, since it can't end while the terminal's buffer is full.
  while tasks.limit_waits(10s, () => terminal.next()) is not none {}
  if not exec.wait_for_end(child) is :exited(0) { panic("it didn't end cleanly") }
}
