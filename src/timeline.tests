// Takes lines such as "a5", for one from service a at 5 seconds. Puts a bar between intervals, and
// shows the number of empty intervals that were saved before one as "+2".
fn intervals(lines: Str) -> Text {
  var timeline = Timeline(1s, 0s), parts = List<Text>()
  for line in lines.words() {
    seconds = line[1..].to_int() else panic("{line} has no time")
    for ending in timeline.observe(Moment.from_seconds(seconds)) {
      if ending.idle_before > 0 { parts.push("+{ending.idle_before}") }
      parts.push("|")
    }

    parts.push(line)
  }

  idle = timeline.finish()[0].idle_before
  if idle > 0 { parts.push("+{idle}") }
  parts.join(" ")
}

test "lines in order are grouped by their timestamps" {
  expect intervals("a-1 a0 b0 b1 a4 b4 a9") == "a-1 | a0 b0 | b1 | a4 b4 +2 | a9 +4"
}

test "a late line doesn't reopen its interval" {
  expect intervals("a0 a1 a2 b0 b1 a2 b0 a3") == "a0 | a1 | a2 b0 b1 a2 b0 | a3"
}

test "a line from the far future neither stops the clock nor earns savings" {
  expect intervals("a0 x9000 a0 a1 x1 a2 x5") == "a0 | x9000 a0 | a1 x1 | a2 | x5"
  expect intervals("x9000 a0 a1 a2") == "x9000 | a0 | a1 | a2"
  expect intervals("x9000 y5000 a0 a1") == "x9000 | y5000 | a0 | a1"
  expect intervals("a0 a9000 a1 a2") == "a0 | a9000 | a1 | a2"
}

test "a line from the far past doesn't stop the clock" {
  expect intervals("a9000 x0 a9000 a9001 a9002") == "a9000 | x0 a9000 | a9001 | a9002"
}

test "a clock that's always ahead opens its own intervals, and nobody opens them again" {
  expect intervals("a0 x100 a1 x101 a1 a2 x102 a3 x103 a4")
    == "a0 | x100 | a1 | x101 a1 | a2 | x102 | a3 | x103 | a4"
  expect intervals("a0 x2 a1 x3 a2 x4 a3 x5 a4") == "a0 | x2 | a1 | x3 a2 | x4 a3 | x5 a4"
}

test "an empty interval before the latest one isn't saved" {
  expect intervals("a0 x9 a1 x1 x10") == "a0 | x9 | a1 x1 | x10"
}

test "a long jump is remembered after many short ones" {
  var lines = "a0"
  for step in 0..300 { lines.add(" x{9000 + 2 * step}") }
  expect intervals("{lines} a1 a2").ends_with("x9598 | a1 | a2")
}

// How many of the empty intervals keep the count of opened and saved ones within the span's length.
fn savable(opened: [Int], saved: Int, empty: Int) -> Int {
  first = opened[0]
  latest = opened.max() else first
  counted = opened.count(second => first <= second <= latest) + saved
  (latest - first + 1 - counted).clamp(0, empty)
}

// The rules for a file, worked out from a plain list of the intervals that have been opened.
fn plain_intervals(seconds: [Int]) -> Text {
  var opened = List<Int>()
  for second in seconds { opened.push_unique(second) }

  var parts = List<Text>(), saved = 0
  for at, second in opened {
    start = seconds.find(second) else panic("a line opened it")
    next = opened.get(at + 1)
    end = if next is some(later) {
      seconds.find(later) else panic("a line opened it")
    } else {
      seconds.size
    }

    var words = seconds[start..end].map(each => "a{each}")
    if opened[..at].max() is some(latest) and second > latest + 1 {
      if not (next is some(following) and following < second) {
        idle = savable(opened[..=at], saved, empty: second - latest - 1)
        if idle > 0 { words.push("+{idle}") }
        saved += idle
      }
    }

    parts.push(words.join(" "))
  }

  parts.join(" | ")
}

type Second = Int where -3 <= it <= 12

test "a file's intervals and savings agree with a plain list" (lines: List<Second>) {
  seconds = lines.map(second => Int(second))
  expect intervals(seconds.map(second => "a{second}").join(" ")) == plain_intervals(seconds)
}

// A source that's just one interval late can't be told from a clock that was set back.
type Lag = Int where 2 <= it <= 12
type Wait = Int where 0 <= it <= 3

// Two sources each log a line, in either order, and then the stream may pause until the timer ends.
data Step { wait: Wait, is_late_first: Bool, pauses: Bool }

// Returns how many intervals these lines open.
fn Timeline.count_opened(edit self, seconds: [Int]) -> Int {
  var opened = 0
  for second in seconds { opened += @observe(Moment.from_seconds(second)).size }

  opened
}

test "a live stream with a late source gets one allowance for each interval" (
  lag: Lag,
  steps: List<Step>,
) {
  var timeline = Timeline(1s, 0s), now = 0, last_pause = -1, allowances = 1
  for step in steps {
    now += step.wait
    allowances += timeline.count_opened(
      if step.is_late_first { [now - lag, now] } else { [now, now - lag] }
    )

    // A pause takes time, so the clocks move on between one and the next.
    if step.pauses and now > last_pause {
      _ = timeline.time_out(timeline.current)
      allowances += 1
      last_pause = now
    }
  }

  // With a line in every interval, each has been opened, by a line or by the timer.
  end = now + 2
  allowances += timeline.count_opened(List.filled_by(end + lag + 1, back => end - back))
  expect allowances == end + lag + 1
}

test "whatever came before, a clock that was set back has its full rate once the timer ends" (
  before: List<Second>,
  set_back_to: Second,
) {
  var timeline = Timeline(1s, 0s)
  _ = timeline.count_opened((before + [set_back_to]).map(second => Int(second)))
  _ = timeline.time_out(timeline.current)

  // The timer has opened an interval for the next second, and each later one gets its own.
  for second in set_back_to + 1..20 {
    expect timeline.count_opened([second]) == if second == set_back_to + 1 { 0 } else { 1 }
  }
}

type Event = line(Second) | late_line(Lag) | leap(Lag) | time_out

test "a live stream saves as many empty intervals as its span has room for, and no more" (
  events: List<Event>,
) {
  var timeline = Timeline(1s, 0s), opened: List<Int> = [0], last = 0, empty = 0, saved = 0
  _ = timeline.observe(Moment.epoch())
  for event in events {
    latest = opened.max() else 0
    var next = match event {
      :line(second) => Int(second)
      :late_line(lag) => latest - lag
      :leap(lag) => latest + lag
      :time_out => last + 1
    }

    var endings = List<Ending>()
    if event is :time_out {
      while opened.has(next) { next += 1 }
      endings = timeline.time_out(timeline.current)
    } else {
      last = next
      endings = timeline.observe(Moment.from_seconds(next))
    }

    expect endings.size <= 1
    Ending { idle_before, .. } = endings.first() else continue
    expect idle_before == if next > latest { savable(opened, saved, empty) } else { 0 }
    saved += idle_before
    empty = max(next - latest - 1, 0)
    opened.push_unique(next)
  }

  expect timeline.finish()[0].idle_before == savable(opened, saved, empty)
}
