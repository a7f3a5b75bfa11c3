// These tests run the real main on a simulated machine.
import server/scenarios { CommandResult, run_command, start_command }

const first = "2027-01-06T10:00:00Z a INFO  a1\n"
const second = "2027-01-06T10:00:00Z a INFO  a2\n"

const one_lost =
  "2027-01-06T10:00:00.000Z logshare WARN suppressed service=a lines=1 bytes=32 info=1\n"

// The budget is one of those lines in each second.
fn with_tool(scene: fn()) {
  scenarios.run(
    main,
    autostart: false,
    files: [("budget", "rate 32/s\nteam t\nservice a"), ("bad", "\nrate"), ("log", first + second)],
    scene,
  )
}

test "the log comes from a file or from standard input" with scenarios {
  with_tool(() => {
    expected = CommandResult { stdout: first + one_lost }
    expect run_command("budget log") == expected
    expect run_command("budget", input: first + second) == expected
    expect run_command("budget -", input: first + second) == expected
  })
}

fn refusal(message: Str) -> CommandResult {
  CommandResult { exit_code: 2, stderr: "logshare: {message}\n" }
}

test "a command that can't start says why, and exits with 2" with scenarios {
  with_tool(() => {
    expect run_command("nowhere log") == refusal("\"nowhere\": no such file or folder")
    expect run_command("budget nowhere") == refusal("\"nowhere\": no such file or folder")
    expect run_command("bad log") == refusal("bad:2: 'rate' takes one value, with no spaces in it")
    expect run_command("").exit_code == 2
    expect run_command("--help").stdout.contains("usage")
  })
}

test "lost output is reported, with exit code 3" with scenarios {
  with_tool(() => {
    process = start_command("budget log")
    process.close_output()
    expect process.wait_for_exit(1m) == 3
    expect process.stderr().starts_with("logshare: the output is incomplete")
  })
}
