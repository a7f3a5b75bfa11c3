// What the real main does when a signal comes.
import sockets
import system { FakeEnv, FakeStdin, FakeStdout }
import tasks
import unix
import server/scenarios { start_command }
import ./main {
  SlowStdout, disk_with, first, next_second, one_line_a_second, one_lost, run_main, second,
  with_tool,
}

test "a signal ends all open intervals, however long the wait is" with scenarios {
  with_tool(() => {
    scenarios.write_file("budget", "{one_line_a_second}\nwait {each("1h", "36000y")}")
    process = start_command("budget")
    process.type_text(next_second + first + second)
    _ = tasks.sleep(1m)
    expect process.stdout() == ""
    process.signal(:term)
    expect process.wait_for_exit(1s) == 143
    expect process.stdout() == next_second + first + one_lost
  })
}

test "a signal writes what's held before it ends the tool, but not half a line" with scenarios {
  (signal, exit_code) = each((unix.SignalKind.term, 143), (:int, 130), (:hup, 129))
  with_tool(() => {
    process = start_command("budget")
    process.type_text(first + second + next_second[..25])
    _ = tasks.sleep(100ms)
    process.signal(signal)
    expect process.wait_for_exit(1s) == exit_code
    expect process.stdout() == first + one_lost
  })
}

test "held-back notices have no timer, but the input's end or a signal writes them" with scenarios {
  is_signaled = each(false, true)
  with_tool(() => {
    scenarios.write_file("budget", "{one_line_a_second}\nremind 3s")
    process = start_command("budget")
    process.type_text(first + second + next_second + next_second)
    _ = tasks.sleep(1m)
    expect process.stdout() == first + one_lost + next_second

    if is_signaled { process.signal(:term) } else { process.close_input() }
    expect process.wait_for_exit(1s) == if is_signaled { 143 } else { 0 }
    expect process.stdout()
      == first + one_lost + next_second + one_lost.replace(":00.000Z", ":01.000Z")
  })
}

type Wait = Int where 1 <= it <= 100_000  // seconds

test "whenever a signal comes, and however slow the reader is, every line read is accounted for" (
  write_takes: Wait,
  signal_after: Wait,
)
    with Fs, Disk, FileInfo, FileControl = disk_with(first + second + next_second),
      Env = FakeEnv { arguments: ["budget", "log"] },
      Stdin = FakeStdin.new(""),
      Signals = sockets.FakeSignals.new(),
      Stdout, Console = FakeStdout.new() {
  Signals.after(Duration.from_seconds(signal_after), each(unix.SignalKind.term, :int, :hup))
  with Stdout = SlowStdout { delay: Duration.from_seconds(write_takes) } { _ = run_main() }
  expect Stdout.out.utf8_lossy() == first + one_lost + next_second
}
