// Checks the rules in NOTES.md on generated budgets and streams. It only looks at the text that
// goes in and comes out, and works out each share for itself.
import ./config { parse_config }
import ./filter { Filter }
import ./helpers { reported, totals_reported, without_notices }
import ./streams {
  Batch, Halves, Interval, Line, Name, Rate, Run, Seconds, Settings, SmallWeight, Timed, bytes_of,
}

// The most that a service can save in an interval. If its lines are over its share, that's only
// what's too little for one of them.
fn most_saved(settings: Settings, name: Name, lines: [Line]) -> Int {
  sizes = lines.filter(line => line.name == name).map(line => line.text.size)
  share = settings.share(name)
  unused = if sizes.sum() <= share {
    share - sizes.sum()
  } else {
    min(share, (sizes.max() else 0) - 1)
  }

  min(unused, settings.savings_limit(name))
}

// Checks one interval's output against its input, and returns the bytes that passed.
fn check_interval(settings: Settings, interval: Interval, output: [Text]) -> Int {
  lines = interval.lines
  printed = Set.of(output)
  passed = lines.filter(line => printed.has(line.text))
  expect output[..passed.size] == passed.map(line => line.text)  // Rule 5
  if bytes_of(lines) <= settings.rate { expect passed.size == lines.size }

  unlent =
    settings.rate - bytes_of(passed) - Name.all.sum(name => most_saved(settings, name, lines))
  var notices = List<Text>()
  for name in Name.all {
    own = lines.filter(line => line.name == name)
    lost = own.filter(line => not printed.has(line.text))
    worst_lost = lost.map(line => Int(line.severity)).max() else continue

    notices.push(interval.notice(name, lost))
    expect bytes_of(own) > settings.share_among(name, lines)                              // Rule 1
    expect not passed.any(line => line.name == name and Int(line.severity) < worst_lost)  // Rule 2
    expect lost.all(line => Int(line.severity) < worst_lost or line.text.size > unlent)   // Rule 6
  }

  expect output[passed.size..].sorted() == notices.sorted()  // Rule 3
  bytes_of(passed)
}

fn check_stream(settings: Settings, batches: [Batch]) {
  intervals = streams.intervals_of(streams.lines_of(batches))
  outputs = streams.outputs_of(settings, intervals)

  // One bucket for the whole stream, which starts empty, holds at least what all services do.
  var bucket = 0
  for at, interval in intervals {
    saved = min(bucket + interval.idle_before * settings.rate, settings.burst else 0)
    bucket = saved + settings.rate - check_interval(settings, interval, outputs[at])
    expect bucket >= 0  // Rules 4 and 7
  }
}

test "every stream in time order keeps the rules" (
  settings: Settings,
  batches: List<(Seconds, List<Run>)>,
) {
  check_stream(settings, streams.in_time_order(batches))
}

test "every stream keeps the rules" (settings: Settings, batches: List<Batch>) {
  check_stream(settings, batches)
}

// Few generated budgets list nobody, which is when the most services divide the reserved share.
test "every stream keeps the rules when no service is listed" (rate: Rate, batches: List<Batch>) {
  unlisted: SmallWeight? = each(none, 1)
  settings = Settings { rate, burst: none, team_weights: [1; 3], listings: [none; 6], unlisted }
  check_stream(settings, batches)
}

// The first and last years that a timestamp can have are among these.
table Year | text: Str {
  earliest | "0000"
  now      | "2027"
  latest   | "9999"
}

type Digit = Int where 0 <= it <= 9

test "every line is accounted for, whatever order the timestamps are in" (
  lines: List<(Name, Year, Digit)>,
  has_tiny_interval: Bool,
) {
  interval = if has_tiny_interval { "us" } else { "s" }
  var filter =
    Filter(parse_config("rate 60/{interval}\ninterval 1{interval}\nburst 40\nteam t\nservice a"))
  for (name, year, second) in lines {
    filter.feed("{year.text}-01-01T00:00:0{second}Z {name.text} info\n".repeat(2))
  }

  filter.finish()
  output = filter.take_output().utf8_lossy().lines().map(line => "{line}")
  for name in Name.all {
    passed = output.count(line => line.ends_with(" {name.text} info"))
    expect passed + reported(output, name.text, "info") == 2 * lines.count(line => line.0 == name)
  }
}

// What may follow a timestamp. The last two are 255 and 256 bytes long.
table Word | text: Text            | is_name: Bool {
  plain    | "api"                 | true
  unknown  | "-"                   | true
  array    | "[\{}]"               | true
  brace    | "\{"                  | false
  json     | "\{\"id\":1}"         | false
  longest  | "é".repeat(127) + "a" | true
  too_long | "é".repeat(128)       | false
}

test "every line is accounted for under its own name, or under - if it has none" (
  rate: Rate,
  listed: List<Word>,
  lines: List<(Word, Digit)>,
) {
  var settings = "rate {rate}/s\n"
  for word in Set.of(listed) { settings.add("team {word.name}\nservice {word.text}\n") }

  var filter = Filter(parse_config(settings))
  for (word, second) in lines {
    filter.feed("2027-01-06T10:00:0{second}Z {word.text} info\n")
  }

  filter.finish()
  output = filter.take_output().utf8_lossy().lines().map(line => "{line}")
  names = Word.all.filter(word => word.is_name or listed.has(word))
  for name in Word.all {
    charged = Word.all.filter(word => name == if names.has(word) { word } else { Word.unknown })
    passed = charged.sum(word => output.count(line => line.ends_with(" {word.text} info")))
    expect passed + reported(output, name.text, "info") == lines.count(line => charged.has(line.0))
  }
}

// A run of lines with one timestamp, or with none.
data StampedRun { time: (Year, Digit)?, run: Run }

test "with no burst, a file passes at most one allowance for each interval that it names" (
  settings: Settings,
  runs: List<StampedRun>,
  wait: Halves,
) {
  var filter = Settings { ..settings, burst: none }.new_filter(wait)
  for StampedRun { time, run } in runs {
    when: Text = if time is some((year, second)) {
      "{year.text}-01-01T00:00:0{second}Z"
    } else {
      ""
    }

    line = "{when} {run.name.text} {run.severity.name} {".".repeat(run.padding)}\n"
    filter.feed(line.repeat(run.repeats))
  }

  filter.finish()
  passed = without_notices(streams.lines_from(edit filter)).sum(line => line.size)
  intervals = Set.of(runs.filter_map(stamped => stamped.time)).size
  expect passed <= settings.rate * max(intervals, 1)
}

// An allowance is one line here, so a line too many breaks the rate, and with one too few the clock
// has stopped.
test "in any order, each interval's allowance is handed out just once" (
  lines: List<(Name, Year, Digit)>,
  wait: Digit,
) {
  var filter = Filter(parse_config("rate 28/s\nwait {wait}s"))
  for (name, year, second) in lines {
    filter.feed("{year.text}-01-01T00:00:0{second}Z {name.text} info\n")
  }

  filter.finish()
  passed = filter.take_output().utf8_lossy().lines().count(line => line.ends_with(" info"))
  expect passed == Set.of(lines.map(((_, year, second)) => (year, second))).size
}

fn output_of(settings: Settings, wait: Halves, lines: [Line], remind: Halves = 0) -> List<Text> {
  var filter = settings.new_filter(wait, remind)
  for line in lines { filter.feed(line.text) }
  filter.finish()
  streams.lines_from(edit filter)
}

test "the wait changes nothing for a file in time order" (
  settings: Settings,
  wait: Halves,
  remind: Halves,
  batches: List<(Seconds, List<Run>)>,
) {
  // Rule 11
  lines = streams.lines_of(streams.in_time_order(batches))
  expect output_of(settings, wait, lines) == output_of(settings, 0, lines)
  expect output_of(settings, wait, lines, remind) == output_of(settings, 0, lines, remind)
}

// Lines with timestamps, and when each arrives, which is never more than the wait after it's
// logged.
fn delayed(batches: [(Seconds, List<Run>)], delays: [Halves], wait: Halves) -> List<(Int, Line)> {
  var arrivals = List<(Int, Line)>()
  for at, line in streams.lines_of(streams.in_time_order(batches)) {
    second = line.second else continue
    delay = if delays.is_empty() { 0 } else { delays[at % delays.size] % (wait + 1) }
    arrivals.push((2 * second + delay, line))
  }

  arrivals.sorted_by(((halves, _)) => halves)
}

// The lines that would pass if these were sorted by interval, in the order that they have here.
fn passed_if_sorted(settings: Settings, lines: [Line]) -> List<Text> {
  passed = Set.of(output_of(settings, 0, lines.sorted_by(line => line.second else 0)))
  lines.map(line => line.text).filter(text => passed.has(text))
}

test "if no line is later than the wait, the same lines pass as if the file were sorted" (
  settings: Settings,
  wait: Halves,
  batches: List<(Seconds, List<Run>)>,
  delays: List<Halves>,
) {
  lines = delayed(batches, delays, wait).map(((_, line)) => line)

  // Rule 10
  expect without_notices(output_of(settings, wait, lines)) == passed_if_sorted(settings, lines)
}

// Runs a pipe whose lines arrive so many half seconds after its start. No line may be held for
// longer than `longest_hold` and the wait, and README.md gives two intervals and a second.
fn piped(
  settings: Settings,
  wait: Halves,
  arrivals: [(Int, Line)],
  remind: Halves = 0,
  longest_hold: Duration = 3s,
) -> List<Text> {
  input = arrivals.map(((halves, line)) => Timed { at: 500ms * halves, text: line.text })
  arrived = Map.of(input, line => (line.text, line.at))
  var filter = settings.new_filter(wait, remind), output = List<Text>()
  for Timed { at, text } in streams.run_pipe(edit filter, input) {
    if arrived.get(text) is some(since) { expect at - since <= longest_hold + 500ms * wait }
    output.push(text)
  }

  // No timer writes the notices that are held back.
  if remind > 0 { filter.stop() }
  output + streams.lines_from(edit filter)
}

// With a burst, a pipe can differ, since its timer opens intervals that a file would only save.
test "on a pipe with no burst, delays within the wait don't change which lines pass" (
  any_settings: Settings,
  wait: Halves,
  batches: List<(Seconds, List<Run>)>,
  delays: List<Halves>,
) {
  settings = Settings { ..any_settings, burst: none }
  arrivals = delayed(batches, delays, wait)

  // Every line is stamped and on time, so no timer starts afresh.
  expect without_notices(piped(settings, wait, arrivals, longest_hold: 2s))
    == passed_if_sorted(settings, arrivals.map(((_, line)) => line))
}

// The lines arrive three at a time, after these pauses.
fn in_threes(lines: [Line], pauses: [Halves]) -> List<(Int, Line)> {
  var arrivals = List<(Int, Line)>(), now = 0
  for at, line in lines {
    if at % 3 == 0 { now += pauses.get(at / 3) else 0 }
    arrivals.push((now, line))
  }

  arrivals
}

test "on any pipe, the timers alone see every line passed in order or reported" (
  settings: Settings,
  wait: Halves,
  batches: List<Batch>,
  pauses: List<Halves>,
) {
  lines = streams.lines_of(batches)
  output = piped(settings, wait, in_threes(lines, pauses))
  printed = Set.of(output)
  expect without_notices(output) == lines.map(line => line.text).filter(text => printed.has(text))
  for name in Name.all {
    lost = lines.count(line => line.name == name and not printed.has(line.text))
    expect reported(output, name.text, "lines") == lost
  }
}

fn check_reminding(with_remind: [Text], without: [Text]) {
  expect without_notices(with_remind) == without_notices(without)  // Rule 12
  expect totals_reported(with_remind) == totals_reported(without)  // Rule 3
  expect with_remind.size <= without.size
}

test "on any file or pipe, remind changes neither the lines that pass nor the totals reported" (
  settings: Settings,
  wait: Halves,
  remind: Halves,
  batches: List<Batch>,
  pauses: List<Halves>,
) {
  lines = streams.lines_of(batches)
  check_reminding(output_of(settings, wait, lines, remind), output_of(settings, wait, lines))

  arrivals = in_threes(lines, pauses)
  check_reminding(piped(settings, wait, arrivals, remind), piped(settings, wait, arrivals))
}
