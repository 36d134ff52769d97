// These tests run the real main on a fake terminal. Time is simulated, so waiting takes no time.
import sockets { FakeSignals }
import system { FakeEnv, FakeLog, FakeStdin, FakeStdout }
import unix { FakeTerminal }

with Env = FakeEnv.new(),
  Log = FakeLog.new(),
  Signals = FakeSignals.new(),
  Stdin = FakeStdin { input: [], stays_open: true },
  Stdout, Console = FakeStdout.new(),
  Terminal = FakeTerminal.new()

test "Esc and y quit, and the terminal is put back" {
  // If a key were lost, the program would rightly keep running.
  run_as_written()
  Stdin.after(1s, " ship\r")
  Stdin.after(5s, "\x1b")
  Stdin.after(6s, "y")
  expect main() == 0 and Terminal.mode is :normal
  expect Stdout.out.contains("Honk!")
}

test "a verdict's wait goes by the clock" {
  run_as_written()
  (pressed_at, goes_on) = each((2.7s, false), (3.2s, true))
  Stdin.after(1s, " ship\r")  // This flight ends at about 2.5s.
  Stdin.after(pressed_at, "\r")
  Stdin.after(6s, "\x03")
  expect main() == 130 and Stdout.out.contains("Honk!")
  expect Stdout.out.contains("Leg 2 of 12") == goes_on
}

test "Ctrl-C isn't a success" {
  run_as_written()
  Stdin.after(1s, "\x03")
  expect main() == 130
}

test "the terminal is put back after SIGTERM" {
  run_as_written()  // If the signal were lost, the program would rightly keep running.
  Signals.after(1s, :term)
  _ = main()
  expect Terminal.mode is :normal and Signals.exit_signal == :term
}

test "it says so if there's no terminal" {
  Terminal.attached = false
  expect main() == 1 and Log.lines.any(line => line.contains("can't use the terminal"))
}

test "--seed picks the journey" {
  run_as_written()
  Env.arguments = ["--seed", "987654321"]
  Stdin.after(1s, " ")
  Stdin.after(2s, "\x03")
  expect main() == 130 and Stdout.out.contains("987654321")
}

test "a seed that isn't a number is refused" {
  run_as_written()
  Env.arguments = ["--seed", "goose"]
  expect main() == 2 and Log.lines.any(line => line.contains("--seed"))
}
