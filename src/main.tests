// Runs the real main on a simulated machine, to test its arguments and what it refuses. The `pub`
// helpers are also for pipes_main.tests, signals.tests and failed_io.tests.
import system { FakeDisk }
import server/scenarios { CommandResult, run_command }
import ./helpers { line, notice }

pub const first = line(0, "a1")
pub const second = line(0, "a2")
pub const next_second = line(1, "a3")
pub const one_lost = notice(0, lines: 1)

pub const one_line_a_second = "rate 32/s\nteam t\nservice a"

pub fn with_tool(scene: fn()) {
  scenarios.run(
    main,
    autostart: false,
    files: [("budget", one_line_a_second), ("bad", "\nrate"), ("log", first + second)],
    scene,
  )
}

// These two run the tool on a test's own fakes, with no simulated machine.
pub fn run_main() -> u8 { main() }

pub fn run_without_signals() -> u8 { run_and_report(cli.read<Options>("logshare")) }

pub fn disk_with(log: Str) -> FakeDisk {
  var disk = FakeDisk.new()
  disk.write_file("budget", one_line_a_second)
  disk.write_file("log", log)
  disk
}

// Takes this long to accept each write.
pub data SlowStdout { delay: Duration }

pub SlowStdout is Stdout {
  forward write, flush

  fn write_unbuffered(self, data: [u8], more_ms: Int) -> Stdout.write_unbuffered {
    if tasks.sleep(@delay) is not :woke { return :failed(:other) }
    Stdout.write_unbuffered(data, more_ms)
  }
}

test "the log comes from a file or from standard input" with scenarios {
  with_tool(() => {
    expected = CommandResult { stdout: first + one_lost }
    expect run_command("budget log") == expected
    expect run_command("budget", input: first + second) == expected
    expect run_command("budget -", input: first + second) == expected
  })
}

test "--shares shows what the weights come to" with scenarios {
  with_tool(() => {
    expect run_command("--shares budget").stdout == """
      TEAM        SERVICE     BYTES/1s  BURST
      t           a           32        0
      (unlisted)  (together)  0         0

      """
    expect run_command("--shares budget log").exit_code == 2
  })
}

test "--shares divides a long interval and the burst among teams and the unlisted" with scenarios {
  settings = """
    # The company's budget
    rate 1KiB/s
    interval 10s
    burst 1MB  # for all
    unlisted 1

    team shop 3
      service cart 2
      service search
    team data 2
      service etl

    """
  shares = """
    TEAM        SERVICE     BYTES/10s  BURST
    shop        cart        3413       333333
    shop        search      1706       166666
    data        etl         3413       333333
    (unlisted)  (together)  1706       0

    """
  with_tool(() => {
    scenarios.write_file("budget", settings)
    expect run_command("--shares budget") == CommandResult { stdout: shares }
  })
}

fn refusal(message: Str) -> CommandResult {
  CommandResult { exit_code: 2, stderr: "logshare: {message}\n" }
}

test "a command that can't start says why, and exits with 2" with scenarios {
  with_tool(() => {
    expect run_command("nowhere log") == refusal("\"nowhere\": no such file or folder")
    expect run_command("budget nowhere") == refusal("\"nowhere\": no such file or folder")
    expect run_command("bad log") == refusal("bad:2: 'rate' takes one value, with no spaces in it")
    scenarios.write_file("empty", "")
    expect run_command("empty log") == refusal("empty: expected a line such as 'rate 64KB/s'")
    expect run_command("").exit_code == 2
    expect run_command("--help").stdout.contains("usage")
  })
}

test "a service can't be in two teams" with scenarios {
  with_tool(() => {
    scenarios.write_file(
      "budget",
      "rate 1KB/s\nteam shop\n  service cart\nteam data\n  service cart\n",
    )
    expect run_command("budget log") == refusal("budget:5: the service 'cart' is listed twice")
  })
}

const too_slow =
  "budget: this rate is under 1000 bytes a second, so set 'interval' to a time in which each share"
    + " can fit a line"

test "a slow rate over a long time needs an interval" with scenarios {
  line = "2027-01-06T10:00:00.1Z api ERROR disk full,"
    + " and this line is longer than the 57 bytes of one second\n"
  with_tool(() => {
    scenarios.write_file("log", line)
    scenarios.write_file("budget", "rate 5MB/d\n")
    expect run_command("budget log") == refusal(too_slow)
    scenarios.write_file("budget", "rate 5MB/d\ninterval 1m\n")
    expect run_command("budget log") == CommandResult { stdout: line }
  })
}

test "--shares asks for an interval too, below 1000 bytes a second" with scenarios {
  with_tool(() => {
    scenarios.write_file("budget", "rate 59999/m\n")
    expect run_command("--shares budget") == refusal(too_slow)
    scenarios.write_file("budget", "rate 60KB/m\n")
    expect run_command("--shares budget") == CommandResult {
      stdout: "TEAM        SERVICE     BYTES/1s  BURST\n(unlisted)  (together)  1000      0\n",
    }
  })
}
