import ./config { parse_config }
import ./helpers { line, notice }
import ./log_line { parse_header }

// Counts each line in the interval that it's stamped in. An allowance is one line.
fn pending_with(lines: [(Int, Str)]) -> Pending {
  var pending = Pending(parse_config("rate 32/s"))
  for (second, message) in lines {
    text = line(second, message)
    pending.add(second, parse_header(text), text, is_late: false)
  }

  pending
}

fn Pending.output_after(edit self, number: Int) -> Text {
  @end(number, idle_before: 0)
  @take_output().utf8_lossy()
}

test "each interval has its own allowance, and lines wait for the ones before them" {
  var pending = pending_with([(1, "a1"), (0, "a2"), (2, "a3"), (0, "a4")])
  expect pending.output_after(0) == ""
  expect pending.output_after(1) == line(1, "a1") + line(0, "a2")
  expect pending.output_after(2) == line(2, "a3") + notice(0, lines: 1)
}

test "two floods that take turns aren't held, and their notices keep their places" {
  turns = List.filled_by(1000, at => (1 - at % 2, "a1"))
  var pending = pending_with(turns)
  expect pending.spool.end == 4
  expect pending.output_after(0) == ""
  expect pending.output_after(1)
    == line(1, "a1") + line(0, "a1") + notice(1, lines: 499) + notice(0, lines: 499)
}
