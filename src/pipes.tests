// Checks the rules for a pipe's timers, with generated intervals, waits and times of arrival.
// pipes_main.tests checks them through the real main.
import ./config { parse_config }
import ./filter { Filter }
import ./helpers { Lines, SomeTenths, Tenths, is_notice }
import ./streams { Timed }

data Timing { tenths: SomeTenths, wait_tenths: Tenths? }

fn Timing.interval(self) -> Duration { 100ms * @tenths }

fn Timing.wait(self) -> Duration { 100ms * (@wait_tenths else 0) }

// All lines are this long, so that bytes can be counted in lines.
const line_size = 50

// The one listed service has the whole allowance, so no other can take a line from it.
fn Timing.output_for(
  self,
  allowance: Int,
  service: Str,
  lines: [Timed],
  burst: Int = 0,
) -> List<Timed> {
  settings = """
    rate {line_size * allowance}/{@interval()}
    interval {@interval()}
    wait {@wait()}
    burst {line_size * burst}
    team t
    service {service}
    """
  var filter = Filter(parse_config(settings))
  streams.run_pipe(edit filter, lines.sorted_by(line => line.at))
}

fn padded(start: Str) -> Text { start.pad_end(line_size - 1, '.') + "\n" }

fn stamped(logged: Duration, service: Str) -> Text {
  padded("{Moment.epoch() + logged} {service} INFO ")
}

fn unstamped_after(pauses: [Tenths]) -> List<Timed> {
  var lines = List<Timed>(), at = 0s
  for pause in pauses {
    at += 100ms * pause
    lines.push(Timed { at, text: padded("") })
  }

  lines
}

// When a line is logged within its interval, and how long it's on its way.
data Sending { offset: Tenths, delay: Tenths }

// An interval in which a service logs two lines, which may come after a long silence.
data Pair { silent_intervals: Tenths?, lines: [Sending; 2] }

// Lines from service a, none of which is later than the wait.
fn Timing.on_time(self, pairs: [Pair]) -> List<Timed> {
  var lines = List<Timed>(), number = 0
  for pair in pairs {
    number += 1 + (pair.silent_intervals else 0)
    for Sending { offset, delay } in pair.lines {
      logged = @interval() * number + 100ms * (offset % @tenths)
      lines.push(Timed { at: logged + min(100ms * delay, @wait()), text: stamped(logged, "a") })
    }
  }

  lines
}

fn about_a(output: [Timed]) -> List<Timed> {
  output.filter(line => line.text.contains(" a ") or line.text.contains("service=a"))
}

// Two lines fill an interval, so one that missed its own would cost the next a line.
test "a line that's on time counts in its own interval, whatever unstamped lines come" (
  timing: Timing,
  pairs: List<Pair>,
  pauses: List<Tenths>,
) {
  lines = timing.on_time(pairs)
  output = timing.output_for(allowance: 2, "a", unstamped_after(pauses) + lines)
  expect about_a(output).map(line => line.text)
    == lines.sorted_by(line => line.at).map(line => line.text)
}

// With an allowance of one line, every interval has a notice, which counts any that were late.
test "a banner changes neither what's written for a stamped service, nor when" (
  timing: Timing,
  pairs: List<Pair>,
  pauses: List<Tenths>,
) {
  lines = timing.on_time(pairs)
  first = lines.map(line => line.at).min() else return
  banner = unstamped_after(pauses).filter(line => line.at <= first)
  expect about_a(timing.output_for(allowance: 1, "a", banner + lines))
    == timing.output_for(allowance: 1, "a", lines)
}

type Flood = Int where 1 <= it <= 20
type Burst = Int where 0 <= it <= 20  // lines

// Lines that come together. Any timestamps are from a clock that's stuck.
data Send { pause: Tenths, count: Flood, is_stamped: Bool }

// The lines are all charged to `-`, and are numbered so that no two are alike.
fn with_no_clock(sends: [Send]) -> List<Timed> {
  var lines = List<Timed>(), at = 0s
  for send in sends {
    at += 100ms * send.pause
    stamp = if send.is_stamped { "2027-01-06T10:00:00Z - INFO " } else { "" }
    for _ in 0..send.count {
      lines.push(Timed { at, text: padded("{stamp}#{lines.size}") })
    }
  }

  lines
}

data PlainInterval { end: Duration, saved_before: Int, lines: List<Text> = [] }

// Divides those lines as NOTES.md says, and works out when each interval ends.
fn Timing.plain_intervals(self, lines: [Timed]) -> List<PlainInterval> {
  length = @interval()
  var intervals = List<PlainInterval>(), has_had_stamp = false
  for Timed { at, text } in lines {
    opened = intervals.last()?.end else at
    if at >= opened {
      empty = (at - opened) / length
      intervals.push(PlainInterval {
        end: length + if empty == 0 { opened } else { at },
        saved_before: if has_had_stamp { 0 } else { empty },
      })
    }

    edit interval = intervals[intervals.size - 1]
    interval.lines.push(text)
    if text.starts_with("2027") and not has_had_stamp {
      interval.end = at + length + min(length, 1s) + @wait()
      has_had_stamp = true
    }
  }

  intervals
}

test "while its clock doesn't move, a pipe passes the plain model's lines at its times" (
  timing: Timing,
  allowance: Lines,
  burst: Burst,
  sends: List<Send>,
) {
  lines = with_no_clock(sends)
  var expected = List<Timed>(), funds = 0
  for interval in timing.plain_intervals(lines) {
    funds = min(funds + allowance * interval.saved_before, burst) + allowance
    for text in interval.lines.first_items(funds) {
      expected.push(Timed { at: interval.end, text })
      funds -= 1
    }
  }

  output = timing.output_for(allowance, "-", lines, burst)
  expect output.filter(line => not is_notice(line.text)) == expected
}

test "while its clock doesn't move, a pipe never gets ahead of the rate in real time" (
  timing: Timing,
  allowance: Lines,
  burst: Burst,
  sends: List<Send>,
) {
  lines = with_no_clock(sends)
  written = Set.of(timing.output_for(allowance, "-", lines, burst).map(line => line.text))
  for earlier, line in lines.filter(line => written.has(line.text)) {
    begun = (line.at - lines[0].at) / timing.interval() + 1
    expect earlier < allowance * begun  // Rule 15
  }
}

test "half a line doesn't end a silence, and no part of it is saved twice" {
  line = padded("")
  arrivals = [(0s, line[..]), (2500ms, line[..9]), (3500ms, line[9..20]), (4500ms, line[20..])].map(
    ((at, text)) => Timed { at, text }
  )
  flood = Timed { at: 4500ms, text: line.repeat(9) }
  output = Timing { tenths: 10, wait_tenths: none }.output_for(
    allowance: 1,
    "-",
    arrivals + [flood],
    burst: 9,
  )

  // The first second and the fifth have lines, and the three between them are saved.
  expect output.count(written => not is_notice(written.text)) == 5
}

// Takes lines as the tenths of a second at which they come, and the seconds that they're stamped.
// Returns the tenths at which they're written.
fn written_at(wait: Tenths, lines: [(Int, Int?)]) -> List<Int> {
  arrivals = lines.map(((tenths, second)) => Timed {
    at: 100ms * tenths,
    text: if second is some(known) { stamped(1s * known, "-") } else { padded("") },
  })

  Timing { tenths: 10, wait_tenths: wait }.output_for(allowance: 9, "-", arrivals)
    .map(line => line.at / 100ms)
}

test "only the first line whose clock has moved puts off the end of the timer's interval" {
  // The timer opens interval 6 at 2 seconds, and 5 is the last line's.
  expect written_at(wait: 0, [(0, 5), (22, none), (24, 5)]) == [20, 30, 30]
  expect written_at(wait: 0, [(0, 5), (22, none), (29, 6), (35, 5)]) == [20, 49, 49, 49]

  // This one is late, but still counts in the timer's interval.
  expect written_at(wait: 0, [(0, 4), (0, 5), (22, 5), (24, 4), (26, 5)]) == [0, 20, 44, 44, 44]
}

test "with a wait, the timer's interval and the others each keep their own timer" {
  // The timer opens interval 6 at 5 seconds. A line in another doesn't put off its end.
  expect written_at(wait: 30, [(0, 5), (52, none), (54, 7)]) == [50, 60, 104]

  // Once its timer has started afresh, a later interval's runs out first, and ends it too.
  expect written_at(wait: 30, [(0, 5), (52, none), (54, 7), (56, 6)]) == [50, 104, 104, 104]

  // It's still empty when an earlier one ends, so it ends one length after its first line.
  expect written_at(wait: 30, [(0, 5), (52, 4), (110, none), (123, none)]) == [50, 102, 120, 130]
}

test "time spent writing only puts off the timer's interval once that has lines" {
  start = Clock.monotonic()
  var filter = Filter(parse_config("rate 1KB/s"))
  filter.feed(stamped(0s, "a"))
  _ = filter.run_timers(start, start)
  filter.time_out()
  _ = filter.run_timers(write_began: start + 2s, now: start + 2600ms)

  filter.feed(padded(""))
  expect filter.run_timers(write_began: start + 2700ms, now: start + 2700ms) == start + 3s
  expect filter.run_timers(write_began: start + 2800ms, now: start + 5800ms) == start + 6s
}
