// These tests run the real main on a fake terminal. Time is simulated, so waiting takes no time.
import sockets { FakeSignals }
import system { FakeEnv, FakeLog, FakeStdin, FakeStdout }
import unix { FakeTerminal }
import ./screen_helpers { render, right }

with Env = FakeEnv.new(),
  Log = FakeLog.new(),
  Signals = FakeSignals.new(),
  Stdin = FakeStdin { input: [], stays_open: true },
  Stdout, Console = FakeStdout.new(),
  Terminal = FakeTerminal.new()

test "q quits, and the terminal is put back" {
  // If the q were lost, the program would rightly keep running.
  run_as_written()
  Stdin.after(1s, " ")
  Stdin.after(2s, "q")
  expect main() == 0 and Terminal.mode is :normal
  expect Stdout.out.contains("Heat")
}

test "the morning's record is left on the terminal" {
  run_as_written()
  Stdin.after(1s, " ".repeat(121) + "q")
  expect main() == 0 and Stdout.out.contains("The cakes: wet rice in a leaf.")
}

test "README.md's first night shows what it says" {
  var game = App { ..App.new(4), pause: :help }
  expect render(edit game, " ").contains("Simmers 12 turns")
  expect render(edit game, "32" + right + "32").contains("Simmers 20 turns")
  expect render(edit game, "p\r").contains("Trip 17 turns, home 21:25: 3 to spare")
  home = render(edit game, "g".repeat(17))
  expect home.starts_with(" 21:25") and home.contains("husks ×28") and game.night.is_at_home()
}

test "README.md's first night prints what it says" {
  run_as_written()
  Env.arguments = ["--night", "4"]
  Stdin.after(1s, " 32" + right + "32p\r" + "g".repeat(17) + " ".repeat(120) + "q")
  expect main() == 0
  expect Stdout.out.ends_with(
    "Night 4. The cakes: wet rice in a leaf.\n"
      + "Simmered 20 of 120 turns. Ran 1 of 8 errands. Heard 0 of 5 stories.\n"
      + "20:20  Scholar  Took Bà Nụ her couplet, and read it to her.\n"
  )
}

test "--night picks the night" {
  run_as_written()
  Env.arguments = ["--night", "4"]
  Stdin.after(1s, " ".repeat(121) + "q")
  expect main() == 0 and Stdout.out.contains("Night 4. The cakes")
}

test "a night that isn't a number in range is refused" {
  Env.arguments = ["--night", each("four", "-1", "4294967296")]
  expect main() == 2
}

test "Ctrl-C isn't a success" {
  run_as_written()
  Stdin.after(1s, "\x03")
  expect main() == 130
}

test "Ctrl-C in the morning prints the record too, of that night alone" {
  run_as_written()
  Env.arguments = ["--night", "4294967295"]
  Stdin.after(1s, " ".repeat(121) + "n" + " ".repeat(120))
  Stdin.after(2s, "\x03")
  expect main() == 130
  expect Console.print.calls.size == 1
  expect Stdout.out.ends_with(
    "Night 0. The cakes: wet rice in a leaf.\n"
      + "Simmered 12 of 120 turns. Ran 0 of 8 errands. Heard 0 of 5 stories.\n"
  )
}

test "the terminal is put back after SIGTERM" {
  run_as_written()  // If the signal were lost, the program would rightly keep running.
  Signals.after(1s, :term)
  _ = main()
  expect Terminal.mode is :normal and Signals.exit_signal == :term
}

test "it says so if there's no terminal" {
  Terminal.attached = false
  expect main() == 1 and Log.lines.any(line => line.contains("can't use the terminal"))
}
