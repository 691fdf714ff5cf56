// These tests run the real main on a fake terminal. Time is simulated, so waiting takes no time.
import sockets { FakeSignals }
import system { FakeEnv, FakeLog, FakeStdin, FakeStdout }
import unix { FakeTerminal }

with Env = FakeEnv.new(),
  Log = FakeLog.new(),
  Signals = FakeSignals.new(),
  Stdin = FakeStdin { input: [], stays_open: true },
  Stdout, Console = FakeStdout.new(),
  Terminal = FakeTerminal.new()

test "Q and then Y quit, and the terminal is put back" {
  // If a key were lost, the program would rightly keep running.
  run_as_written()
  Stdin.after(1s, "\r")
  Stdin.after(2s, "qy")
  expect main() == 0 and Terminal.mode is :normal
  expect Stdout.out.contains("MIXER")
}

test "Ctrl-C isn't a success" {
  run_as_written()
  Stdin.after(1s, "\x03")
  expect main() == 130
}

test "Ctrl-Z suspends the program, and a running belt comes back paused" {
  run_as_written()
  Stdin.after(1s, "\r ")
  Stdin.after(2s, each("\x1a", "q\x1a"))
  Stdin.after(3s, "\x03")
  _ = main()
  expect Terminal.set_input_mode.calls.count(call => call.args.mode is :stopped) == 1
  expect Stdout.out.contains("The dough is resting.")
}

test "the terminal is put back after SIGTERM" {
  run_as_written()  // If the signal were lost, the program would rightly keep running.
  Signals.after(1s, :term)
  _ = main()
  expect Terminal.mode is :normal and Signals.exit_signal == :term
}

test "it says so if there's no terminal" {
  Terminal.attached = false
  expect main() == 1 and Log.lines.any(line => line.contains("can't use the terminal"))
}

test "a seed that's out of range is refused" {
  Env.arguments = ["--seed", each("-1", "4294967296", "rye")]
  expect main() == 2 and Log.lines.any(line => line.contains("--seed"))
}

test "the dough is that of the seed that's given, or else of a random one" {
  run_as_written()
  seed = u32(each(7, 8))
  is_given = each(true, false)
  if is_given { Env.arguments = ["--seed", "{seed}"] } else { Random.below.answer_next(seed) }
  Stdin.after(1s, "\r")
  Stdin.after(2s, "qy")
  expect main() == 0
  expect Stdout.out.contains("Mixed {Game(seed).bench.tally().mixed.with_commas()} g")
}

test "a baker who walks away comes back to three failed trays" {
  run_as_written()
  set_time_limit(120s)
  Env.arguments = ["--seed", "4294967295"]
  Stdin.after(1s, "\r ")
  Stdin.after(5m, "\r")
  Stdin.after(6m, "qy")
  expect main() == 0 and Stdout.out.utf8_lossy().count("Only 0 of 4 loaves") == 3
}
