// These tests run the real main on a fake terminal. Time is simulated, so waiting takes no time.
import sockets { FakeSignals }
import system { FakeDisk, FakeEnv, FakeLog, FakeStdin, FakeStdout }
import unix { FakeTerminal }

with Env = FakeEnv { vars: Map(), arguments: ["--seed", "1"] },
  Fs, Disk, FileInfo, FileControl = FakeDisk.new(),
  Log = FakeLog.new(),
  Signals = FakeSignals.new(),
  Stdin = FakeStdin { input: [], stays_open: true },
  Stdout, Console = FakeStdout.new(),
  Terminal = FakeTerminal.new()

test "q quits, and the terminal is put back" {
  // If the q were lost, the program would rightly keep running.
  run_as_written()
  Stdin.after(1s, "\r4")
  Stdin.after(5s, "qy")
  expect main() == 0 and Terminal.mode is :normal
  expect Stdout.out.contains("runs aground")
}

test "the seed chooses the street" {
  run_as_written()
  seed = each(1, 2, 3)
  Env.arguments = ["--seed", "{seed}"]
  Stdin.after(1s, "\r")
  Stdin.after(2s, "q")
  expect main() == 0 and Stdout.out.contains(Game.practice(seed).position.heat.race.street.name)
}

test "without a seed, it draws a fresh one" {
  run_as_written()
  Env.arguments = []
  Random.below.answer_next(2)
  Stdin.after(1s, "\r")
  Stdin.after(2s, "q")
  expect main() == 0 and Stdout.out.contains(Game.practice(2).position.heat.race.street.name)
}

test "a seed that isn't a number is refused" {
  Env.arguments = ["--seed", "boat"]
  expect main() == 2 and Stdout.out.is_empty()
}

test "Ctrl-C isn't a success" {
  run_as_written()
  Stdin.after(1s, "\x03")
  expect main() == 130
}

test "the terminal is put back after SIGTERM" {
  run_as_written()  // If the signal were lost, the program would rightly keep running.
  Signals.after(1s, :term)
  _ = main()
  expect Terminal.mode is :normal and Signals.exit_signal == :term
}

test "it says so if there's no terminal" {
  Terminal.attached = false
  expect main() == 1 and Log.lines.any(line => line.contains("can't use the terminal"))
}
