// These tests run the real main on a simulated machine.
import tasks
import server/scenarios { CommandResult, run_command, start_command }

const first = "2027-01-06T10:00:00Z a INFO  a1\n"
const second = "2027-01-06T10:00:00Z a INFO  a2\n"

const one_lost =
  "2027-01-06T10:00:00.000Z logshare WARN suppressed service=a lines=1 bytes=32 info=1\n"

// The budget is one of those lines in each second.
fn with_tool(scene: fn()) {
  scenarios.run(
    main,
    autostart: false,
    files: [("budget", "rate 32/s\nteam t\nservice a"), ("bad", "\nrate"), ("log", first + second)],
    scene,
  )
}

test "the log comes from a file or from standard input" with scenarios {
  with_tool(() => {
    expected = CommandResult { stdout: first + one_lost }
    expect run_command("budget log") == expected
    expect run_command("budget", input: first + second) == expected
    expect run_command("budget -", input: first + second) == expected
  })
}

test "--shares shows what the weights come to" with scenarios {
  with_tool(() => {
    expect run_command("--shares budget").stdout == """
      TEAM        SERVICE     BYTES/1s  BURST
      t           a           32        0
      (unlisted)  (together)  0         0

      """
    expect run_command("--shares budget log").exit_code == 2
  })
}

fn refusal(message: Str) -> CommandResult {
  CommandResult { exit_code: 2, stderr: "logshare: {message}\n" }
}

test "a command that can't start says why, and exits with 2" with scenarios {
  with_tool(() => {
    expect run_command("nowhere log") == refusal("\"nowhere\": no such file or folder")
    expect run_command("budget nowhere") == refusal("\"nowhere\": no such file or folder")
    expect run_command("bad log") == refusal("bad:2: 'rate' takes one value, with no spaces in it")
    expect run_command("").exit_code == 2
    expect run_command("--help").stdout.contains("usage")
  })
}

test "lost output is reported, with exit code 3" with scenarios {
  with_tool(() => {
    process = start_command("budget log")
    process.close_output()
    expect process.wait_for_exit(1m) == 3
    expect process.stderr().starts_with("logshare: the output is incomplete")
  })
}

const next_second = "2027-01-06T10:00:01Z a INFO  a3\n"

test "an interval is written as soon as a line ends it" with scenarios {
  with_tool(() => {
    process = start_command("budget")
    process.type_text(first + second + next_second)
    _ = tasks.sleep(100ms)
    expect process.stdout() == first + one_lost
    process.close_input()
    expect process.wait_for_exit(1s) == 0
    expect process.stdout() == first + one_lost + next_second
  })
}

test "when the input goes quiet, held lines are written, and half a line is kept" with scenarios {
  with_tool(() => {
    process = start_command("budget")
    process.type_text(first + second + next_second[..10])
    _ = tasks.sleep(1900ms)
    expect process.stdout() == ""
    _ = tasks.sleep(200ms)
    expect process.stdout() == first + one_lost

    process.type_text(next_second[10..])
    _ = tasks.sleep(2100ms)
    expect process.stdout() == first + one_lost + next_second
  })
}

test "a straggler after a timeout shares the next interval's allowance" with scenarios {
  with_tool(() => {
    process = start_command("budget")
    process.type_text(first)
    _ = tasks.sleep(3s)
    process.type_text(second + next_second)
    process.close_input()
    expect process.wait_for_exit(1s) == 0
    expect process.stdout() == first + second + one_lost.replace(":00.000Z", ":01.000Z")
  })
}

test "a live stream whose clock is set back gets its full rate again" with scenarios {
  with_tool(() => {
    process = start_command("budget")
    var sent = ""
    for at in [0, 1, 2, 3, 4, 5, 6, 7, 8, 9, 0, 1, 2, 3, 4, 5, 6, 7] {
      line = "2027-01-06T10:00:0{at}Z a INFO  a1\n"
      process.type_text(line)
      sent.add(line)
      _ = tasks.sleep(1s)
    }

    process.close_input()
    expect process.wait_for_exit(1s) == 0
    expect process.stdout().ends_with(sent.last_bytes(5 * 32))
  })
}

test "a pause after a late line doesn't add to a live stream's rate" with scenarios {
  with_tool(() => {
    process = start_command("budget")
    for batch in [[0, 1, 2, 3, 0], [3, 1, 4, 2, 5, 3, 6, 4], [6, 7, 5, 8, 6, 9, 7]] {
      for at in batch { process.type_text("2027-01-06T10:00:0{at}Z a INFO  a1\n") }
      _ = tasks.sleep(3s)
    }

    process.close_input()
    expect process.wait_for_exit(1s) == 0
    expect process.stdout().lines().count(line => line.ends_with(" a1")) == 10
  })
}

test "a signal writes what's held before it ends the tool, but not half a line" with scenarios {
  with_tool(() => {
    process = start_command("budget")
    process.type_text(first + second + next_second[..25])
    _ = tasks.sleep(100ms)
    process.signal(:term)
    expect process.wait_for_exit(1s) == 143
    expect process.stdout() == first + one_lost
  })
}
