// What the real main does when a read or a write fails.
import io
import system { FakeEnv, FakeStdin, FakeStdout }
import server/scenarios { start_command }
import ./main { disk_with, first, next_second, one_lost, run_without_signals, second, with_tool }

test "lost output is reported, with exit code 3" with scenarios {
  with_tool(() => {
    process = start_command("budget log")
    process.close_output()
    expect process.wait_for_exit(1m) == 3
    expect process.stderr().starts_with("logshare: the output is incomplete")
  })
}

// Fails where the input around it would end.
type FailingStdin {}

FailingStdin is Stdin {
  forward read, open_file, stat_file

  fn read_into(self, edit into: [u8]) -> Stdin.read_into {
    answer = Stdin.read_into(edit into)
    if answer is :closed { :failed(:other) } else { answer }
  }
}

test "a failed read writes what's held, but not half a line, and exits with 2"
    with Fs, Disk, FileInfo, FileControl = disk_with(""),
      Env = FakeEnv { arguments: ["budget"] },
      Stdin = FakeStdin.new(first + second + next_second[..25]),
      Stdout, Console = FakeStdout.new() {
  with Stdin = FailingStdin {} { expect run_without_signals() == 2 }
  expect Stdout.out.utf8_lossy() == first + one_lost
}

test "a failed read writes the notices that are held back"
    with Fs, Disk, FileInfo, FileControl = disk_with(""),
      Env = FakeEnv { arguments: ["reminding"] },
      Stdin = FakeStdin.new(first + second + next_second + next_second),
      Stdout, Console = FakeStdout.new() {
  io.save("reminding", "rate 32/s\nremind 1h")
  with Stdin = FailingStdin {} { expect run_without_signals() == 2 }
  expect Stdout.out.utf8_lossy()
    == first + one_lost + next_second + one_lost.replace(":00.000Z", ":01.000Z")
}
