// These tests run the real main on a fake terminal. Time is simulated, so waiting takes no time.
import sockets { FakeSignals }
import system { FakeDisk, FakeEnv, FakeLog, FakeStdin, FakeStdout }
import unix { FakeTerminal }

with Env = FakeEnv { vars: Map(), arguments: ["policy.txt"] },
  Fs, Disk = FakeDisk.new(),
  Log = FakeLog.new(),
  Signals = FakeSignals.new(),
  Stdin = FakeStdin { input: [], stays_open: true },
  Stdout, Console = FakeStdout.new(),
  Terminal = FakeTerminal.new()

test "q quits, and the terminal is put back" {
  // If the q were lost, the program would rightly keep running.
  run_as_written()
  Stdin.after(2s, "q")
  expect main() == 0 and Terminal.mode is :normal
  expect Stdout.out.contains("Clauses")
}

test "Ctrl-C isn't a success" {
  run_as_written()
  Stdin.after(1s, "\x03")
  expect main() == 130
}

test "the terminal is put back after SIGTERM" {
  run_as_written()  // If the signal were lost, the program would rightly keep running.
  Signals.after(1s, :term)
  _ = main()
  expect Terminal.mode is :normal and Signals.exit_signal == :term
}

test "it says so if there's no terminal" {
  Terminal.attached = false
  expect main() == 1 and Log.lines.any(line => line.contains("can't use the terminal"))
}

test "a change is saved, and the rest of the file is kept byte for byte" {
  run_as_written()
  io.save("policy.txt", "\u{feff}Title \r\n\r\n[a] or [b]\r\n")
  Stdin.after(1s, "\x1b[B\r\rq")
  expect main() == 0
  expect io.read("policy.txt")
    == "\u{feff}Title \r\n\r\n- at least one of these:\r\n    - [a]\r\n    - [b]\r\n".bytes
}

test "a deletion is saved at Enter, and not on leaving" {
  run_as_written()
  (keys, saved) = each(("d", "[a]\n\n[b]\n"), ("dd", "[a]\n\n[b]\n"), ("d\r", "[b]\n"))
  io.save("policy.txt", "[a]\n\n[b]\n")
  Stdin.after(1s, keys)
  Stdin.after(2s, "\x03")
  expect main() == 130 and io.read_text("policy.txt") == saved
}

test "no file is made until there's a change" {
  run_as_written()
  Stdin.after(1s, "q")
  expect main() == 0 and not io.exists("policy.txt")
}

test "a file that isn't UTF-8 is refused" {
  io.save("policy.txt", [0xff])
  expect main() == 1 and io.read("policy.txt") == [0xff]
}

test "wording that can't be saved is reported, and printed at the end" {
  run_as_written()
  Fs.free_bytes = 0
  Stdin.after(1s, "a[flood]\r")
  Stdin.after(2s, "q")
  expect main() == 1 and Stdout.out.contains("Not saved") and Stdout.out.ends_with("[flood]\n")
}

test "with no file, the wording is printed at the end" {
  run_as_written()
  Env.arguments = []
  Stdin.after(1s, "a[flood]\rq")
  expect main() == 0 and Stdout.out.ends_with("[flood]\n")
}

test "a draft is printed after Ctrl-C" {
  run_as_written()
  Stdin.after(1s, "a[flood] or\x03")
  expect main() == 130 and Stdout.out.ends_with("Unfinished draft: [flood] or\n")
}
