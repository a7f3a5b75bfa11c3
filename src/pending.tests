import ./config { parse_config }
import ./log_line { parse_header }

// An interval's allowance is one of these lines.
fn line(second: Int, message: Str) -> Text { "2027-01-06T10:00:0{second}Z a INFO  {message}\n" }

fn notice(second: Int, lines: Int) -> Text {
  "2027-01-06T10:00:0{second}.000Z logshare WARN suppressed service=a"
    + " lines={lines} bytes={32 * lines} info={lines}\n"
}

// Counts each line in the interval that it's stamped in.
fn pending_with(lines: [(Int, Str)]) -> Pending {
  var pending = Pending(parse_config("rate 32/s"))
  for (second, message) in lines {
    text = line(second, message)
    pending.add(second, parse_header(text), text)
  }

  pending
}

fn Pending.output_after(edit self, number: Int) -> Text {
  @end(number, idle_before: 0)
  @take_output().utf8_lossy()
}

test "each interval has its own allowance, and lines wait for the ones before them" {
  var pending = pending_with([(1, "a1"), (0, "a2"), (2, "a3"), (0, "a4")])
  expect pending.output_after(0) == ""
  expect pending.output_after(1) == line(1, "a1") + line(0, "a2")
  expect pending.output_after(2) == line(2, "a3") + notice(0, lines: 1)
}

test "two floods that take turns aren't held, and their notices keep their places" {
  turns = List.filled_by(1000, at => (1 - at % 2, "a1"))
  var pending = pending_with(turns)
  expect pending.spool.end == 4
  expect pending.output_after(0) == ""
  expect pending.output_after(1)
    == line(1, "a1") + line(0, "a1") + notice(1, lines: 499) + notice(0, lines: 499)
}
