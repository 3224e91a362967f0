// These tests run the real main on a fake terminal. Time is simulated, so waiting takes no time.
import sockets { FakeSignals }
import system { FakeDisk, FakeEnv, FakeLog, FakeStdin, FakeStdout }
import tasks
import unix { FakeTerminal }
import ./keyboard { down, interrupt }

with Env = FakeEnv { vars: Map(), arguments: ["policy.txt"] },
  Fs, Disk = FakeDisk.new(),
  Log = FakeLog.new(),
  Signals = FakeSignals.new(),
  Stdin = FakeStdin { input: [], stays_open: true },
  Stdout, Console = FakeStdout.new(),
  Terminal = FakeTerminal.new()

test "q quits, and the terminal is put back" {
  // If the q were lost, the program would rightly keep running.
  run_as_written()
  Stdin.after(2s, "q")
  expect main() == 0 and Terminal.mode is :normal
  expect Stdout.out.contains("Clauses")
}

test "Ctrl-C isn't a success" {
  run_as_written()
  Stdin.after(1s, interrupt)
  expect main() == 130
}

test "the terminal is put back after SIGTERM" {
  run_as_written()  // If the signal were lost, the program would rightly keep running.
  Signals.after(1s, :term)
  _ = main()
  expect Terminal.mode is :normal and Signals.exit_signal == :term
}

test "it says so if there's no terminal" {
  Terminal.attached = false
  expect main() == 1 and Log.lines.any(line => line.contains("can't use the terminal"))
}

test "a change is saved, and the rest of the file is kept byte for byte" {
  run_as_written()
  io.save("policy.txt", "\u{feff}Title \r\n\r\n[a] or [b]\r\n")
  Stdin.after(1s, "{down}\r\rq")
  expect main() == 0
  expect io.read("policy.txt")
    == "\u{feff}Title \r\n\r\n- at least one of these:\r\n    - [a]\r\n    - [b]\r\n".bytes
}

test "a deletion is saved at Enter, and not on leaving" {
  run_as_written()
  (keys, saved) = each(("d", "[a]\n\n[b]\n"), ("dd", "[a]\n\n[b]\n"), ("d\r", "[b]\n"))
  io.save("policy.txt", "[a]\n\n[b]\n")
  Stdin.after(1s, keys)
  Stdin.after(2s, interrupt)
  expect main() == 130 and io.read_text("policy.txt") == saved
}

test "no file is made until there's a change" {
  run_as_written()
  Stdin.after(1s, "q")
  expect main() == 0 and not io.exists("policy.txt")
}

test "a file that isn't UTF-8 is refused" {
  io.save("policy.txt", [0xff])
  expect main() == 1 and io.read("policy.txt") == [0xff]
}

test "wording that can't be saved is reported, and printed at the end" {
  run_as_written()
  Fs.free_bytes = 0
  Stdin.after(1s, "a[flood]\r")
  Stdin.after(2s, "q")
  expect main() == 1 and Stdout.out.contains("Not saved") and Stdout.out.ends_with("[flood]\n")
}

test "with no file, the wording is printed at the end" {
  run_as_written()
  Env.arguments = []
  typed = each("[flood]", "  [flood]\n\n  [storm]")
  Stdin.after(1s, "a{typed}\rq")
  expect main() == 0 and Stdout.out.ends_with("{typed}\n")
}

test "a draft is printed after Ctrl-C" {
  run_as_written()
  Stdin.after(1s, "a[flood] or{interrupt}")
  expect main() == 130 and Stdout.out.ends_with("Unfinished draft: [flood] or\n")
}

test "an edit that's under way is printed after a signal, and not saved" {
  run_as_written()
  io.save("policy.txt", "[a]\n")
  Stdin.after(1s, "e or [b]")
  Signals.after(2s, :term)
  _ = main()
  expect Stdout.out.ends_with("Unfinished draft: [a] or [b]\n")
  expect io.read_text("policy.txt") == "[a]\n"
}

// Runs main, and calls `event` two seconds after it starts.
fn main_with<E>(event: concurrent fn() fails E) -> u8 {
  (code, _) = tasks.all(
    () => main(),
    () => {
      _ = tasks.sleep(2s)
      event()
    },
  )

  code
}

test "a save that failed is tried again at the next change, and on leaving" {
  run_as_written()
  (keys, saved) = each(("q", "[flood]\n"), ("a[storm]\rq", "[flood]\n\n[storm]\n"))
  Fs.free_bytes = 0
  Stdin.after(1s, "a[flood]\r")
  Stdin.after(3s, keys)
  expect main_with(() => { Fs.free_bytes = 1 << 20 }) == 0
  expect Stdout.out.contains("Not saved") and io.read_text("policy.txt") == saved
}

test "what another program writes meanwhile is kept, and this wording is printed" {
  run_as_written()
  if each(false, true) { io.save("policy.txt", "") }
  Stdin.after(3s, "a[flood]\ra[storm]\r")
  Stdin.after(4s, "q")
  expect main_with(() => io.save("policy.txt", "[theirs]\n")) == 1
  expect io.read_text("policy.txt") == "[theirs]\n"
  expect Stdout.out.contains("Not saved") and Stdout.out.ends_with("[flood]\n\n[storm]\n")
}

test "an undo is saved too" {
  run_as_written()
  io.save("policy.txt", "[a]\n")
  Stdin.after(1s, "a[b]\ra[c]\r")
  Stdin.after(2s, "uq")
  expect main() == 0 and io.read_text("policy.txt") == "[a]\n\n[b]\n"
}
