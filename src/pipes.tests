// Checks the rules for a pipe's timers, with generated intervals, waits and times of arrival.
import ./config { parse_config }
import ./filter { Filter }
import ./streams { Timed }

type Tenths = Int where 0 <= it <= 30  // of a second

data Timing { tenths: Tenths, wait_tenths: Tenths? } where tenths > 0

fn Timing.interval(self) -> Duration { 100ms * @tenths }

fn Timing.wait(self) -> Duration { 100ms * (@wait_tenths else 0) }

// All lines are this long, so that bytes can be counted in lines.
const line_size = 50

// The one listed service has the whole allowance, so no other can take a line from it.
fn Timing.output_for(self, allowance: Int, service: Str, lines: [Timed]) -> List<Timed> {
  settings = """
    rate {line_size * allowance}/{@interval()}
    interval {@interval()}
    wait {@wait()}
    team t
    service {service}
    """
  var filter = Filter(parse_config(settings))
  streams.run_pipe(edit filter, lines.sorted_by(line => line.at))
}

fn padded(start: Str) -> Text { start.pad_end(line_size - 1, '.') + "\n" }

fn stamped(logged: Duration, service: Str) -> Text {
  padded("{Moment.epoch() + logged} {service} INFO ")
}

fn unstamped_after(pauses: [Tenths]) -> List<Timed> {
  var lines = List<Timed>(), at = 0s
  for pause in pauses {
    at += 100ms * pause
    lines.push(Timed { at, text: padded("") })
  }

  lines
}

// When a line is logged within its interval, and how long it's on its way.
data Sending { offset: Tenths, delay: Tenths }

// An interval in which a service logs two lines, which may come after a long silence.
data Pair { silent_intervals: Tenths?, lines: [Sending; 2] }

// Lines from service a, none of which is later than the wait.
fn Timing.on_time(self, pairs: [Pair]) -> List<Timed> {
  var lines = List<Timed>(), number = 0
  for pair in pairs {
    number += 1 + (pair.silent_intervals else 0)
    for Sending { offset, delay } in pair.lines {
      logged = @interval() * number + 100ms * (offset % @tenths)
      lines.push(Timed { at: logged + min(100ms * delay, @wait()), text: stamped(logged, "a") })
    }
  }

  lines
}

fn about_a(output: [Timed]) -> List<Timed> {
  output.filter(line => line.text.contains(" a ") or line.text.contains("service=a"))
}

// Two lines fill an interval, so one that missed its own would cost the next a line.
test "a line that's on time counts in its own interval, whatever unstamped lines come" (
  timing: Timing,
  pairs: List<Pair>,
  pauses: List<Tenths>,
) {
  lines = timing.on_time(pairs)
  output = timing.output_for(allowance: 2, "a", unstamped_after(pauses) + lines)
  expect about_a(output).map(line => line.text)
    == lines.sorted_by(line => line.at).map(line => line.text)
}

// With an allowance of one line, every interval has a notice, which counts any that were late.
test "a banner changes neither what's written for a stamped service, nor when" (
  timing: Timing,
  pairs: List<Pair>,
  pauses: List<Tenths>,
) {
  lines = timing.on_time(pairs)
  first = lines.map(line => line.at).min() else return
  banner = unstamped_after(pauses).filter(line => line.at <= first)
  expect about_a(timing.output_for(allowance: 1, "a", banner + lines))
    == timing.output_for(allowance: 1, "a", lines)
}
