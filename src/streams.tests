// Generated budgets and streams, and ways to run them as a file or a pipe, for rules.tests,
// model.tests and pipes.tests. Shares, intervals and notices are worked out here without the
// filter's own code.
import ./config { parse_config }
import ./filter { Filter }

// Lines with no timestamp are charged to the last of these.
pub table Name | text: Str {
  a            | "a"
  b            | "b"
  c            | "c"
  d            | "d"
  e            | "e"
  unstamped    | "-"
}

pub type Severity = trace | debug | info | warn | error | fatal  // from the least to the most
pub type SmallWeight = Int where 1 <= it <= 5
pub type Rate = Int where 1 <= it <= 1500
pub type Burst = Int where 0 <= it <= 1500
pub type TeamNumber = Int where 0 <= it <= 2

pub data Listing { team: TeamNumber, weight: SmallWeight }

pub data Settings {
  rate: Rate,
  burst: Burst?,
  team_weights: [SmallWeight; 3],  // A team with no services is left out.
  listings: [Listing?; 6],         // by Name
  unlisted: SmallWeight?,
}

pub fn Settings.listing(self, name: Name) -> Listing? { @listings[Int(name)] }

pub fn Settings.weight(self, name: Name) -> Int { @listing(name)?.weight else 1 }

pub fn Settings.members(self, team: Int) -> List<Name> {
  Name.all.filter(name => @listing(name) is some(listing) and listing.team == team)
}

pub fn Settings.company_weight(self) -> Int {
  var total: Int = @unlisted else 0
  for team, weight in @team_weights {
    if not @members(team).is_empty() { total += weight }
  }

  total
}

fn Settings.part_of(self, amount: Int, name: Name) -> Int {
  Listing { team, weight } = @listing(name) else return 0
  teammates = @members(team).sum(member => @weight(member))
  amount * @team_weights[team] * weight / (@company_weight() * teammates)
}

pub fn Settings.share(self, name: Name) -> Int { @part_of(@rate, name) }

pub fn Settings.reserved(self) -> Int {
  if @listings.all(listing => listing is none) { return @rate }
  if @unlisted is some(weight) { @rate * weight / @company_weight() } else { 0 }
}

// What a service is sure of in an interval with these lines, some of which are its own.
pub fn Settings.share_among(self, name: Name, lines: [Line]) -> Int {
  if @listing(name) is not none { return @share(name) }
  names = Set.of(lines.map(line => line.name))
  @reserved() / names.count(other => @listing(other) is none)
}

pub fn Settings.savings_limit(self, name: Name) -> Int { @part_of(@burst else 0, name) }

pub type Halves = Int where 0 <= it <= 12  // of a second

pub fn Settings.new_filter(self, wait: Halves = 0, remind: Halves = 0) -> Filter {
  var text = "rate {@rate}/s\n"
  if wait > 0 { text.add("wait {500ms * wait}\n") }
  if remind > 0 { text.add("remind {500ms * remind}\n") }
  if @burst is some(bytes) { text.add("burst {bytes}\n") }
  if @unlisted is some(weight) { text.add("unlisted {weight}\n") }
  for team, weight in @team_weights {
    if not @members(team).is_empty() { text.add("team t{team} {weight}\n") }
    for name in @members(team) { text.add("service {name.text} {@weight(name)}\n") }
  }

  Filter(parse_config(text))
}

pub type Padding = Int where 0 <= it <= 150
pub type Repeats = Int where 1 <= it <= 8
pub type Seconds = Int where 1 <= it <= 4

// A batch's timestamp. Only `after` moves the stream's clock, and the rest are from wrong ones.
pub type Stamp = after(Seconds) | late(Seconds) | early(Seconds) | far_past | far_future

pub data Run { name: Name, severity: Severity, padding: Padding, repeats: Repeats }
pub data Batch { stamp: Stamp, runs: List<Run> }
pub data Line { second: Int?, name: Name, severity: Severity, text: Text }

pub fn in_time_order(batches: [(Seconds, List<Run>)]) -> List<Batch> {
  batches.map(((pause, runs)) => Batch { stamp: :after(pause), runs })
}

fn timestamp(second: Int?) -> Text {
  if second is some(known) { "{Moment.from_seconds(known)}" } else { "-" }
}

fn Run.line(self, second: Int, number: Int) -> Line {
  message = "{number}{".".repeat(@padding)}\n"
  if @name is :unstamped {
    return Line { second: none, name: @name, severity: :info, text: message }
  }

  text = "{timestamp(second)} {@name.text} {@severity.name} {message}"
  Line { second, name: @name, severity: @severity, text }
}

// Each line is numbered, so that no two are alike.
pub fn lines_of(batches: [Batch]) -> List<Line> {
  var lines = List<Line>(), now = 0
  for batch in batches {
    if batch.stamp is :after(pause) { now += pause }
    second = now + match batch.stamp {
      :after(_) => 0
      :late(seconds) => -seconds
      :early(seconds) => seconds
      :far_past => -60_000_000_000
      :far_future => 250_000_000_000
    }

    for run in batch.runs {
      for _ in 0..run.repeats { lines.push(run.line(second, lines.size)) }
    }
  }

  lines
}

pub fn bytes_of(lines: [Line]) -> Int { lines.sum(line => line.text.size) }

// The lines that are counted together, and the number of empty intervals that are saved for them.
pub data Interval {
  lines: List<Line> = [],
  idle_before: Int = 0,
  late: List<Name> = [],   // one for each line that's reported as late
  last_read: Int? = none,  // the last timestamp up to its last line
}

// Divides a file as README.md and NOTES.md say for no wait, with a plain list of the seconds that
// have been opened.
pub fn intervals_of(lines: [Line]) -> List<Interval> {
  var opened = List<Int>(), intervals: List<Interval> = [Interval {}]
  for line in lines {
    if line.second is some(second) { opened.push_unique(second) }
    intervals.grow_to(opened.size, Interval {})
    edit interval = intervals[intervals.size - 1]
    interval.lines.push(line)
    interval.last_read = line.second else interval.last_read
  }

  for at, second in opened {
    latest = opened[..at].max() else continue
    goes_back = opened.get(at + 1) is some(next) and next < second
    if second < latest or goes_back { continue }

    counted =
      opened[..=at].count(each => each >= opened[0]) + intervals.sum(each => each.idle_before)
    room = second - opened[0] + 1 - counted
    intervals[at].idle_before = room.clamp(0, second - latest - 1)
  }

  intervals
}

// An interval, where its lines are in the file, and the line that ends it, or else the file's size.
pub data Decision { second: Int, interval: Interval, places: List<Int>, ended_by: Int }

// Divides a file as they say for any wait. The intervals are in the order they're decided.
pub fn decisions_of(lines: [Line], wait: Halves) -> List<Decision> {
  reach = (wait + 1) / 2
  var current = lines.filter_map(line => line.second).first() else 0
  var opened: List<Int> = [current], open: List<Int> = [current]
  var homes = List<Int>(), ends = List<(Int, Int)>()
  for at, line in lines {
    if line.second is some(second) and not opened.has(second) {
      for other in open.sorted() {
        if (other - second).abs() > reach { ends.push((other, at)) }
      }

      open.retain(other => (other - second).abs() <= reach)
      open.push(second)
      opened.push(second)
    }

    if line.second is some(second) and open.has(second) { current = second }
    homes.push(current)
  }

  for second in open.sorted() { ends.push((second, lines.size)) }

  var decisions = List<Decision>(), decided = List<Int>()
  for (second, ended_by) in ends {
    var interval = Interval {}, places = List<Int>(), last_read: Int? = none
    for at, line in lines {
      last_read = line.second else last_read
      if homes[at] != second { continue }
      places.push(at)
      interval.lines.push(line)
      interval.last_read = last_read
      if wait > 0 and line.second is some(own) and own != second { interval.late.push(line.name) }
    }

    latest = decided.max() else second
    decided.push(second)
    goes_back = lines.get(ended_by)?.second is some(next) and next < second
    if second > latest and not goes_back {
      saved = decisions.sum(each => each.interval.idle_before)
      room = second - decided[0] + 1 - decided.count(each => each >= decided[0]) - saved
      interval.idle_before = room.clamp(0, second - latest - 1)
    }

    decisions.push(Decision { second, interval, places, ended_by })
  }

  decisions
}

pub fn Interval.notice(self, name: Name, lost: [Line]) -> Text {
  when = timestamp(@last_read)
  var notice = "{when} logshare WARN suppressed service={name.text}"
  notice.add(" lines={lost.size} bytes={bytes_of(lost)}")
  for severity in Severity.all {
    count = lost.count(line => line.severity == severity)
    if count > 0 { notice.add(" {severity.name}={count}") }
  }

  late = @late.count(each => each == name)
  if late > 0 { notice.add(" late={late}") }
  notice + "\n"
}

pub fn lines_from(edit filter: Filter) -> List<Text> {
  filter.take_output().utf8_lossy().lines().map(line => "{line}\n")
}

// Returns what the real filter writes for each interval, which it has to do just as that ends.
pub fn outputs_of(settings: Settings, intervals: [Interval]) -> List<List<Text>> {
  var filter = settings.new_filter(), outputs = List<List<Text>>()
  for number, interval in intervals {
    for at, line in interval.lines {
      filter.feed(line.text)
      output = lines_from(edit filter)
      if number > 0 and at == 0 { outputs.push(output) } else { expect output.is_empty() }
    }
  }

  filter.finish()
  outputs.push(lines_from(edit filter))
  outputs
}

// A line, and how long after a pipe's start it goes in or comes out.
pub data Timed { at: Duration, text: Text }

// Runs a pipe, as main's handle_for_pipe does, until all its lines have come and no timer is left.
pub fn run_pipe(edit filter: Filter, arrivals: [Timed]) -> List<Timed> {
  start = Clock.monotonic()
  var output = List<Timed>(), next = 0, deadline: MonotonicTime? = none
  while next < arrivals.size or deadline is not none {
    arrival = arrivals.get(next).map(line => start + line.at)
    now = [arrival, deadline].filter_map(time => time).min() else panic("one is left")
    filter.save_silence(now)
    if now == deadline {
      filter.time_out()
    } else {
      filter.feed(arrivals[next].text)
      next += 1
    }

    for text in lines_from(edit filter) { output.push(Timed { at: now - start, text }) }
    deadline = filter.run_timers(now, now)
  }

  output
}
