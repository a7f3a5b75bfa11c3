// Checks a pipe's timers through the real main, and that a file has none. pipes.tests checks them
// on the filter alone.
import clock { FakeClock }
import io
import sim
import system { FakeEnv, FakeStdin, FakeStdout }
import tasks
import server/scenarios { start_command }
import ./helpers { Lines, SomeTenths }
import ./main {
  SlowStdout, disk_with, first, next_second, one_lost, run_without_signals, second, with_tool,
}

test "an interval is written as soon as a line ends it" with scenarios {
  with_tool(() => {
    process = start_command("budget")
    process.type_text(first + second + next_second)
    _ = tasks.sleep(100ms)
    expect process.stdout() == first + one_lost
    process.close_input()
    expect process.wait_for_exit(1s) == 0
    expect process.stdout() == first + one_lost + next_second
  })
}

test "when the input goes quiet, held lines are written, and half a line is kept" with scenarios {
  with_tool(() => {
    process = start_command("budget")
    process.type_text(first + second + next_second[..10])
    _ = tasks.sleep(1900ms)
    expect process.stdout() == ""
    _ = tasks.sleep(200ms)
    expect process.stdout() == first + one_lost

    process.type_text(next_second[10..])
    _ = tasks.sleep(2100ms)
    expect process.stdout() == first + one_lost + next_second
  })
}

test "lines with no timestamp get a new allowance each time that the timer ends" with scenarios {
  with_tool(() => {
    line = "  at Cart.add(Cart.java:7)\n"
    interval = line + "- logshare WARN suppressed service=- lines=1 bytes=27 info=1\n"
    process = start_command("budget")
    for count in 1..=2 {
      process.type_text(line + line)
      _ = tasks.sleep(2100ms)
      expect process.stdout() == interval.repeat(count)
    }
  })
}

const unstamped = ".".repeat(99) + "\n"

// Sends so many 100-byte lines with no timestamp, and returns the output.
fn send_unstamped(lines: Int, gap: Duration) -> Text {
  process = start_command("budget")
  for _ in 0..lines {
    process.type_text(unstamped)
    _ = tasks.sleep(gap)
  }

  process.close_input()
  expect process.wait_for_exit(1s) == 0
  process.stdout()
}

test "a pipe with no timestamps loses no line below the rate" with scenarios {
  with_tool(() => {
    scenarios.write_file("budget", "rate 1000/s")
    expect send_unstamped(160, gap: 125ms).count(unstamped) == 160
  })
}

test "after one timestamp, a pipe below the rate only loses lines until the timer runs out"
    with scenarios {
  (wait, gap, count) = each((0s, 125ms, 192), (6s, 200ms, 240))
  stamp = each("", "2027-01-06T10:00:00Z a INFO ")  // The second is from a clock that's stuck.
  with_tool(() => {
    scenarios.write_file("budget", "rate 1KB/s\nwait {wait}")
    process = start_command("budget")
    process.type_text(first)
    lines = List.filled_by(count, at => "{stamp}{at}".pad_end(99, '.') + "\n")
    for line in lines {
      _ = tasks.sleep(gap)
      process.type_text(line)
    }

    process.close_input()
    expect process.wait_for_exit(1s) == 0
    output = process.stdout()
    expect lines[(2s + wait) / gap..].count(line => not output.contains(line)) == 0
  })
}

test "a quiet pipe with no timestamps saves up for a burst" with scenarios {
  with_tool(() => {
    scenarios.write_file("budget", "rate 1KB/s\nburst 1MB\nteam t\nservice -")
    burst = (".".repeat(49) + "\n").repeat(100)
    process = start_command("budget")
    process.type_text("hi\n")
    _ = tasks.sleep(10.5s)
    process.type_text(burst)
    process.close_input()
    expect process.wait_for_exit(1s) == 0
    expect process.stdout() == "hi\n" + burst
  })
}

test "a steady pipe with no timestamps passes all that the rate allows, and no more" (
  interval: SomeTenths,
  gap: SomeTenths,
  allowance: Lines,
) with scenarios {
  // A line can come just as an interval ends, and a delay would decide which one it's in.
  sim.set_max_delay(0ms)
  with_tool(() => {
    length = 100ms * interval
    scenarios.write_file("budget", "rate {100 * allowance}/{length}\ninterval {length}")

    // It lasts for ten intervals.
    sent = (10 * interval).ceil_div(gap)
    expect send_unstamped(sent, 100ms * gap).count(unstamped) == min(sent, 10 * allowance)
  })
}

test "the timer only waits for stragglers once a timestamp moves the clock" with scenarios {
  (earlier, later, wait) = each(
    ("", "", 1s),
    ("", first, 2300ms),
    (first, "", 1s),
    (first, second, 1s),
    (first, next_second, 2300ms),
  )
  with_tool(() => {
    scenarios.write_file("budget", "rate 1KB/s")
    process = start_command("budget")
    process.type_text(unstamped + earlier)
    _ = tasks.sleep(5500ms)

    // After that pause, an interval opens with its first line.
    process.type_text(unstamped)
    _ = tasks.sleep(300ms)
    process.type_text(later)
    _ = tasks.sleep(wait - 400ms)
    expect process.stdout() == unstamped + earlier
    _ = tasks.sleep(200ms)
    expect process.stdout() == unstamped + earlier + unstamped + later
  })
}

fn error_at(seconds: Int) -> Text {
  "2027-01-06T10:00:{seconds.zero_pad(2)}Z app ERROR ".pad_end(99, '.') + "\n"
}

test "a startup banner doesn't cost a pipe lines that are on time" with scenarios {
  with_tool(() => {
    scenarios.write_file("budget", "rate 1KB/s\ninterval 10s")
    process = start_command("budget")
    var sent = "Starting\n", now = 1
    process.type_text(sent)
    for (at, count) in [(10, 1), (13, 60), (21, 60)] {
      _ = tasks.sleep(1s * (at - now))
      now = at
      process.type_text(error_at(at).repeat(count))
      sent.add(error_at(at).repeat(count))
    }

    process.close_input()
    expect process.wait_for_exit(1s) == 0
    expect process.stdout() == sent
  })
}

test "a later line in the same interval doesn't put off the timer" with scenarios {
  with_tool(() => {
    process = start_command("budget")
    process.type_text(first)
    _ = tasks.sleep(1500ms)
    process.type_text(second)
    _ = tasks.sleep(600ms)
    expect process.stdout() == first + one_lost
  })
}

test "the timer waits for an interval, plus that again or one second" with scenarios {
  (interval, wait) = each((200ms, 400ms), (10s, 11s))
  with_tool(() => {
    scenarios.write_file("budget", "rate 1KB/s\ninterval {interval}")
    process = start_command("budget")
    process.type_text(first)
    _ = tasks.sleep(wait - 100ms)
    expect process.stdout() == ""
    _ = tasks.sleep(200ms)
    expect process.stdout() == first
  })
}

test "a straggler after a timeout shares the next interval's allowance" with scenarios {
  with_tool(() => {
    process = start_command("budget")
    process.type_text(first)
    _ = tasks.sleep(3s)
    process.type_text(second + next_second)
    process.close_input()
    expect process.wait_for_exit(1s) == 0
    expect process.stdout() == first + second + one_lost.replace(":00.000Z", ":01.000Z")
  })
}

test "a live stream whose clock is set back gets its full rate again" with scenarios {
  with_tool(() => {
    process = start_command("budget")
    var sent = ""
    for at in [0, 1, 2, 3, 4, 5, 6, 7, 8, 9, 0, 1, 2, 3, 4, 5, 6, 7] {
      line = "2027-01-06T10:00:0{at}Z a INFO  a1\n"
      process.type_text(line)
      sent.add(line)
      _ = tasks.sleep(1s)
    }

    process.close_input()
    expect process.wait_for_exit(1s) == 0
    expect process.stdout().ends_with(sent.last_bytes(5 * 32))
  })
}

test "a pause after a late line doesn't add to a live stream's rate" with scenarios {
  with_tool(() => {
    process = start_command("budget")
    for batch in [[0, 1, 2, 3, 0], [3, 1, 4, 2, 5, 3, 6, 4], [6, 7, 5, 8, 6, 9, 7]] {
      for at in batch { process.type_text("2027-01-06T10:00:0{at}Z a INFO  a1\n") }
      _ = tasks.sleep(3s)
    }

    process.close_input()
    expect process.wait_for_exit(1s) == 0
    expect process.stdout().lines().count(line => line.ends_with(" a1")) == 10
  })
}

fn line_at(seconds: Int) -> Text { "{Moment.from_seconds(seconds)} a INFO ab\n" }  // 35 bytes

// Sends eight 100-byte lines for each second of a minute, five seconds' worth at a time.
fn lines_kept_of_batches(wait: Duration, offset_ms: Int) -> Int {
  scenarios.write_file("budget", "rate 1000/s\nwait {wait}")
  process = start_command("budget")
  for start in 0..60 by 5 {
    _ = tasks.sleep(5s)
    for at in 0..40 {
      process.type_text(
        "{Moment.from_ms(offset_ms + 1000 * start + 125 * at)} a INFO {".".repeat(67)}\n"
      )
    }
  }

  process.close_input()
  expect process.wait_for_exit(1s) == 0
  process.stdout().lines().count(line => line.size == 99)
}

test "with a wait, a service that delivers its lines every five seconds loses none" with scenarios {
  with_tool(() => {
    expect lines_kept_of_batches(wait: 6s, offset_ms: each(0, 500, 875)) == 480
    expect lines_kept_of_batches(wait: 0s, offset_ms: 500) < 480
  })
}

test "each interval has its own timer, which also ends the earlier ones" with scenarios {
  with_tool(() => {
    scenarios.write_file("budget", "rate 1KB/s\nwait 5s")
    process = start_command("budget")
    for seconds in [2, 1, 3] {
      process.type_text(line_at(seconds))
      _ = tasks.sleep(2s)
    }

    // The timers run out at 7, 9 and 11 seconds.
    for (pause, written) in [(900ms, 0), (200ms, 2), (3800ms, 2), (200ms, 3)] {
      _ = tasks.sleep(pause)
      expect process.stdout() == [2, 1, 3][..written].map(seconds => line_at(seconds)).join("")
    }
  })
}

test "after a timer, a line that has no open interval counts in the latest one" with scenarios {
  with_tool(() => {
    scenarios.write_file("budget", "rate 35/s\nwait 5s")
    process = start_command("budget")
    process.type_text(line_at(0))
    _ = tasks.sleep(4s)
    process.type_text(line_at(2) + line_at(1) + line_at(0))
    _ = tasks.sleep(4s)
    process.type_text(line_at(0).replace("INFO", "WARN"))
    process.close_input()
    expect process.wait_for_exit(1s) == 0

    lost = "1970-01-01T00:00:00.000Z logshare WARN suppressed service=a lines=1 bytes=35 info=1"
    expect process.stdout()
      == line_at(0)
        + line_at(1)
        + "{lost}\n"
        + line_at(0).replace("INFO", "WARN")
        + "{lost} late=1\n"
  })
}

test "the wait adds nothing before the first timestamp" with scenarios {
  (later, wait) = each(("", 1s), (first, 7300ms))
  with_tool(() => {
    scenarios.write_file("budget", "rate 1KB/s\nwait 5s")
    process = start_command("budget")
    process.type_text(unstamped)
    _ = tasks.sleep(300ms)
    process.type_text(later)
    _ = tasks.sleep(wait - 400ms)
    expect process.stdout() == ""
    _ = tasks.sleep(200ms)
    expect process.stdout() == unstamped + later
  })
}

test "with a wait too, a clock that's set back gets its full rate again" with scenarios {
  with_tool(() => {
    scenarios.write_file("budget", "rate 35/s\nwait 3s")
    process = start_command("budget")
    lines = List.filled_by(50, at => line_at(at % 30))
    for line in lines {
      process.type_text(line)
      _ = tasks.sleep(1s)
    }

    process.close_input()
    expect process.wait_for_exit(1s) == 0
    expect process.stdout().ends_with(lines.last_items(12).join(""))
  })
}

const flood = line_at(1).repeat(3000)

test "a slow reader of the output doesn't make a pipe's lines late"
    with Fs, Disk, FileInfo, FileControl = disk_with(""),
      Env = FakeEnv { arguments: ["waiting"] },
      Stdin = FakeStdin.new(line_at(0) + flood + line_at(2) + flood),
      Stdout, Console = FakeStdout.new() {
  // Interval 0 is written while 1 is open, and has several reads behind it and several to come.
  io.save("waiting", "rate 35/s\nwait 1s")
  with Stdout = SlowStdout { delay: 1m } { expect run_without_signals() == 0 }

  expect Stdout.out.utf8_lossy()
    == line_at(0)
      + line_at(1)
      + line_at(2)
      + "1970-01-01T00:00:01.000Z logshare WARN suppressed service=a lines=5999 bytes=209965 info=5999\n"
}

// These lines take several reads, and an hour passes whenever the clock is read.
const many_lines = first.repeat(3000)

fn racing_clock() -> FakeClock { FakeClock { step: 3_600_000 } }

test "a regular file is filtered by its timestamps alone, however slow the machine is"
    with Fs, Disk, FileInfo, FileControl = disk_with(many_lines),
      Env = FakeEnv { arguments: ["budget", "log"] },
      Stdin = FakeStdin.new(""),
      Clock = racing_clock(),
      Stdout, Console = FakeStdout.new() {
  expect run_without_signals() == 0
  expect Stdout.out.utf8_lossy()
    == first + one_lost.replace("lines=1 bytes=32 info=1", "lines=2999 bytes=95968 info=2999")
}

test "a regular file with no timestamps gets one allowance, however slow the machine is"
    with Fs, Disk, FileInfo, FileControl =
        disk_with("no timestamp in these 32 bytes.\n".repeat(3000)),
      Env = FakeEnv { arguments: ["budget", "log"] },
      Stdin = FakeStdin.new(""),
      Clock = racing_clock(),
      Stdout, Console = FakeStdout.new() {
  expect run_without_signals() == 0
  expect Stdout.out.utf8_lossy().count("no timestamp") == 1
}

test "on a pipe, the timer ends an interval even while there's more to read"
    with Fs, Disk, FileInfo, FileControl = disk_with(""),
      Env = FakeEnv { arguments: ["budget"] },
      Stdin = FakeStdin.new(many_lines),
      Clock = racing_clock(),
      Stdout, Console = FakeStdout.new() {
  expect run_without_signals() == 0
  expect Stdout.out.utf8_lossy().count(first) > 1
}
