// Checks the rules in NOTES.md on generated budgets and streams. It only looks at the text that
// goes in and comes out, and works out each share for itself.
import ./config { parse_config }
import ./filter { Filter }

// a and b are in one team, and c in another. x and y aren't listed.
type Name = a | b | c | x | y
type Severity = debug | info | error  // from the least to the most
type SmallWeight = Int where 1 <= it <= 5
type Rate = Int where 1 <= it <= 1500
type Burst = Int where 0 <= it <= 1500
type Padding = Int where 0 <= it <= 150
type Repeats = Int where 1 <= it <= 8
type Pause = Int where 1 <= it <= 3

data Settings {
  rate: Rate,
  burst: Burst?,
  first_team: SmallWeight,
  second_team: SmallWeight,
  a: SmallWeight,
  b: SmallWeight,
  unlisted: SmallWeight?,
}

fn Settings.text(self) -> Text {
  var text = "rate {@rate}/s\nteam one {@first_team}\nservice a {@a}\nservice b {@b}\n"
  text.add("team two {@second_team}\nservice c\n")
  if @burst is some(bytes) { text.add("burst {bytes}\n") }
  if @unlisted is some(weight) { text.add("unlisted {weight}\n") }
  text
}

fn Settings.is_within_share(self, name: Name, bytes: Int) -> Bool {
  company = @first_team + @second_team + (@unlisted else 0)
  match name {
    :a => bytes * company * (@a + @b) <= @rate * @first_team * @a
    :b => bytes * company * (@a + @b) <= @rate * @first_team * @b
    :c => bytes * company <= @rate * @second_team
    :x | :y => bytes == 0
  }
}

data Run { name: Name, severity: Severity, padding: Padding, repeats: Repeats }
data Interval { pause: Pause, runs: List<Run> }
data Line { name: Name, severity: Severity, text: Text }

fn timestamp(second: Int) -> Text { "{Moment.from_seconds(second)}" }

// Each line is numbered, so that no two are alike.
fn lines_of(interval: Interval, second: Int) -> List<Line> {
  var lines = List<Line>()
  for run in interval.runs {
    for _ in 0..run.repeats {
      header = "{timestamp(second)} {run.name.name} {run.severity.name}"
      text = "{header} {lines.size}{".".repeat(run.padding)}\n"
      lines.push(Line { name: run.name, severity: run.severity, text })
    }
  }

  lines
}

fn bytes_of(lines: [Line]) -> Int { lines.sum(line => line.text.size) }

fn expected_notice(second: Int, name: Name, lost: [Line]) -> Text {
  var notice = "{timestamp(second)} logshare WARN suppressed service={name.name}"
  notice.add(" lines={lost.size} bytes={bytes_of(lost)}")
  for severity in Severity.all {
    count = lost.count(line => line.severity == severity)
    if count > 0 { notice.add(" {severity.name}={count}") }
  }

  notice + "\n"
}

// Checks one interval's output against its input, and returns the bytes that passed.
fn check_interval(settings: Settings, second: Int, lines: [Line], output: [Text]) -> Int {
  printed = Set.of(output)
  passed = lines.filter(line => printed.has(line.text))
  expect output[..passed.size] == passed.map(line => line.text)
  if bytes_of(lines) <= settings.rate { expect passed.size == lines.size }

  var notices = List<Text>()
  for name in Name.all {
    own = lines.filter(line => line.name == name)
    lost = own.filter(line => not printed.has(line.text))
    worst_lost = lost.map(line => Int(line.severity)).max() else continue

    notices.push(expected_notice(second, name, lost))
    expect not settings.is_within_share(name, bytes_of(own))
    expect not passed.any(line => line.name == name and Int(line.severity) < worst_lost)
    if settings.burst is none {
      unspent = settings.rate - bytes_of(passed)
      expect lost.all(line => Int(line.severity) < worst_lost or line.text.size > unspent)
    }
  }

  expect output[passed.size..].sorted() == notices.sorted()
  bytes_of(passed)
}

test "every stream keeps the rules" (settings: Settings, intervals: List<Interval>) {
  var filter = Filter(parse_config(settings.text())), second = 0
  var inputs = List<(Int, List<Line>)>()
  for interval in intervals {
    second += interval.pause
    lines = lines_of(interval, second)
    for line in lines { filter.feed(line.text) }
    if not lines.is_empty() { inputs.push((second, lines)) }
  }

  filter.finish()
  output = filter.take_output().utf8_lossy().lines().map(line => "{line}\n")

  // One bucket for the whole stream, which starts empty, holds at least what all services do.
  var checked = 0, bucket = 0, previous: Int? = none
  for (at, lines) in inputs {
    part = output[checked..].filter(line => line.starts_with(timestamp(at)))
    expect output[checked..checked + part.size] == part
    checked += part.size

    idle = at - (previous else at - 1) - 1
    bucket = min(bucket + idle * settings.rate, settings.burst else 0) + settings.rate
    bucket -= check_interval(settings, at, lines, part)
    expect bucket >= 0
    previous = at
  }

  expect checked == output.size
}

// The first and last years that a timestamp can have are among these.
table Year | text: Str {
  earliest | "0000"
  now      | "2027"
  latest   | "9999"
}

type Digit = Int where 0 <= it <= 9

test "every line is accounted for, whatever order the timestamps are in" (
  lines: List<(Name, Year, Digit)>,
  has_tiny_interval: Bool,
) {
  interval = if has_tiny_interval { "us" } else { "s" }
  var filter =
    Filter(parse_config("rate 60/{interval}\ninterval 1{interval}\nburst 40\nteam t\nservice a"))
  for (name, year, second) in lines {
    filter.feed("{year.text}-01-01T00:00:0{second}Z {name.name} info\n".repeat(2))
  }

  filter.finish()
  output = filter.take_output().utf8_lossy().lines().map(line => "{line}")
  for name in Name.all {
    passed = output.count(line => line.ends_with(" {name.name} info"))
    reported = output
      .filter(line => line.contains(" service={name.name} "))
      .sum(line => (line.cut_last('=').1 else "").to_int() else panic("a notice ends with a count"))
    expect passed + reported == 2 * lines.count(line => line.0 == name)
  }
}

// A run of lines with one timestamp, or with none.
data StampedRun { time: (Year, Digit)?, run: Run }

test "with no burst, a file passes at most one allowance for each interval that it names" (
  settings: Settings,
  runs: List<StampedRun>,
) {
  var filter = Filter(parse_config(Settings { ..settings, burst: none }.text()))
  for StampedRun { time, run } in runs {
    when: Text = if time is some((year, second)) {
      "{year.text}-01-01T00:00:0{second}Z"
    } else {
      ""
    }

    line = "{when} {run.name.name} {run.severity.name} {".".repeat(run.padding)}\n"
    filter.feed(line.repeat(run.repeats))
  }

  filter.finish()
  passed = filter.take_output()
    .utf8_lossy()
    .lines()
    .filter(line => not line.contains(" logshare "))
    .sum(line => line.size + 1)
  intervals = Set.of(runs.filter_map(stamped => stamped.time)).size
  expect passed <= settings.rate * max(intervals, 1)
}

// An allowance is one line here, so a line too many breaks the rate, and with one too few the clock
// has stopped.
test "in any order, each interval's allowance is handed out just once" (
  lines: List<(Name, Year, Digit)>,
) {
  var filter = Filter(parse_config("rate 28/s"))
  for (name, year, second) in lines {
    filter.feed("{year.text}-01-01T00:00:0{second}Z {name.name} info\n")
  }

  filter.finish()
  passed = filter.take_output().utf8_lossy().lines().count(line => line.ends_with(" info"))
  expect passed == Set.of(lines.map(((_, year, second)) => (year, second))).size
}
