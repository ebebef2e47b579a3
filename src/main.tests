// These tests run the real main on a fake terminal. Time is simulated, so waiting takes no time.
import sockets { FakeSignals }
import system { FakeEnv, FakeLog, FakeStdin, FakeStdout }
import unix { FakeTerminal }

with Env = FakeEnv.new(),
  Log = FakeLog.new(),
  Signals = FakeSignals.new(),
  Stdin = FakeStdin { input: [], stays_open: true },
  Stdout, Console = FakeStdout.new(),
  Terminal = FakeTerminal.new()

test "q quits, and the terminal is put back" {
  // If the q were lost, the program would rightly keep running.
  run_as_written()
  Stdin.after(1s, "\t")
  Stdin.after(2s, "q")
  expect main() == 0 and Terminal.mode is :normal
  expect Stdout.out.contains("Remarks")
}

test "Ctrl-C isn't a success" {
  run_as_written()
  Stdin.after(1s, "\x03")
  expect main() == 130
}

test "the terminal is put back after SIGTERM" {
  run_as_written()  // If the signal were lost, the program would rightly keep running.
  Signals.after(1s, :term)
  _ = main()
  expect Terminal.mode is :normal and Signals.exit_signal == :term
}

test "it says so if there's no terminal" {
  Terminal.attached = false
  expect main() == 1 and Log.lines.any(line => line.contains("can't use the terminal"))
}

test "a level that doesn't exist is refused" {
  Env.arguments = ["--level", "9"]
  expect main() == 2
}

test "--patterns starts the game in the patterns that it names" {
  run_as_written()
  Env.arguments = ["--patterns", "OMAHA,hawaiian", "--level", "6"]
  Stdin.after(1s, "q")
  expect main() == 0
  expect Stdout.out.contains("bride's side: Omaha")
    and Stdout.out.contains("groom's side: Hawaiian")
}

test "a bad list of patterns is refused before the game starts, with the six names" {
  Env.arguments = ["--patterns", each("inuit", "crow,crow", "crow,", "crow,omaha,eskimo", "")]
  expect main() == 2 and Stdout.out.is_empty()
  for name in ["eskimo", "hawaiian", "sudanese", "iroquois", "crow", "omaha"] {
    expect Log.lines.any(line => line.contains(name))
  }
}

test "of two --patterns options, the last wins" {
  run_as_written()
  Env.arguments = ["-l", "6", "--seed", "1", "--patterns", "crow", "--patterns", "omaha"]
  Stdin.after(1s, "q")
  expect main() == 0
  for text in ["Level 6 of 8", "bride's side: Omaha", "groom's side: Iroquois", "Chosen: Omaha "] {
    expect Stdout.out.contains(text)
  }
}

test "a second pattern without its comma is refused as an operand" {
  Env.arguments = ["--patterns", "crow", "omaha"]
  expect main() == 2 and Log.lines.any(line => line.contains("it doesn't take any operands"))
}
