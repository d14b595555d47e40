// These tests run the real main on a fake terminal. Time is simulated, so waiting takes no time.
import sockets { FakeSignals }
import system { FakeEnv, FakeLog, FakeStdin, FakeStdout }
import unix { FakeTerminal }

with Env = FakeEnv.new(),
  Log = FakeLog.new(),
  Signals = FakeSignals.new(),
  Stdin = FakeStdin { input: [], stays_open: true },
  Stdout, Console = FakeStdout.new(),
  Terminal = FakeTerminal.new()

test "q quits, and the terminal is put back" {
  // If the q were lost, the program would rightly keep running.
  run_as_written()
  Stdin.after(2s, "q")
  expect main() == 0 and Terminal.mode is :normal
  expect Stdout.out.contains("Sheet")
}

test "Ctrl-C isn't a success" {
  run_as_written()
  Stdin.after(1s, "\x03")
  expect main() == 130
}

test "Ctrl-C quits without asking, even with work to lose" {
  run_as_written()
  Stdin.after(1s, "\r\t ")
  Stdin.after(2s, "\x03")
  expect main() == 130 and not Stdout.out.contains("lose this survey")
}

test "the terminal is put back after SIGTERM" {
  run_as_written()  // If the signal were lost, the program would rightly keep running.
  Signals.after(1s, :term)
  _ = main()
  expect Terminal.mode is :normal and Signals.exit_signal == :term
}

test "it says so if there's no terminal" {
  Terminal.attached = false
  expect main() == 1 and Log.lines.any(line => line.contains("can't use the terminal"))
}

test "--sheet chooses the sheet" {
  run_as_written()
  Env.arguments = ["--sheet", "4242"]
  Stdin.after(1s, "q")
  expect main() == 0 and Stdout.out.contains("Sheet 4242")
}

test "a sheet's number has to be a whole number" {
  Env.arguments = ["--sheet", each("-1", "x", "1.5")]
  expect main() == 2
}

test "a sheet's number can't be above the largest" {
  Env.arguments = ["--sheet", "18446744073709551616"]
  expect main() == 2 and Log.lines.join("\n").contains("out of range")
}

test "a terminal with only sixteen colors gets a map without any" {
  run_as_written()
  (name, has_color) = each(("xterm", false), ("xterm-256color", true))
  Env.vars["TERM"] = name
  Stdin.after(1s, "\r")
  Stdin.after(2s, "q")
  expect main() == 0
  expect Stdout.out.contains("48;5;") == has_color
  expect not Stdout.out.contains(";103m")  // That's the bright yellow that fields would be.
}

test "--grade chooses the grade, with or without --sheet, and the default is journeyman" {
  run_as_written()
  (words, grade, limit) = each(
    ("", "journeyman", 3),
    ("--grade apprentice", "apprentice", 5),
    ("--grade journeyman", "journeyman", 3),
    ("--grade master", "master", 2),
  )
  Env.arguments = "{words} {each("", "--sheet 77")}".words().map(word => "{word}")
  Stdin.after(1s, "q")
  expect main() == 0 and Stdout.out.contains("· {grade}") and Stdout.out.contains("Wrong 0/{limit}")
}

test "any other grade is refused, and the message names the three" {
  Env.arguments = ["--grade", each("expert", "Master", "1", "")]
  expect main() == 2
  expect Log.lines.join("\n").contains(each("apprentice", "journeyman", "master"))
}
