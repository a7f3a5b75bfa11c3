// A slow, plain version of README.md's "How an interval is decided". The rules leave room for many
// outputs, and this says which one is right. It holds every line, and has no cursors or heaps.
import ./streams { Batch, Decision, Halves, Interval, Line, Name, Run, Seconds, Settings, bytes_of }

// Those who borrow from one pool, and what each has borrowed for its weight.
type Borrowers { debts: Map<Int, Int> = Map(), least_debt: Int = 0 }

fn Borrowers.debt(self, borrower: Int) -> Int { @debts.get(borrower) else 0 }

fn Borrowers.charge(edit self, borrower: Int, bytes: Int, weight: Int) {
  if bytes == 0 { return }
  @least_debt = max(@debt(borrower), @least_debt)
  @debts[borrower] = @least_debt + (bytes << 32) / weight
}

const unlisted = 3  // the team after the listed ones

type Model {
  settings: Settings,
  saved: List<Int> = List.filled(Name.all.size, 0),
  teams: Borrowers = Borrowers {},
  teammates: List<Borrowers> = List.filled(unlisted + 1, Borrowers {}),
  members: List<List<Name>> = [],  // of each team, in this interval
  waiting: List<Line> = [],
}

// Returns how much there was room for.
fn Model.save(edit self, name: Name, bytes: Int) -> Int {
  kept = min(bytes, @settings.savings_limit(name) - @saved[Int(name)])
  @saved[Int(name)] += kept
  kept
}

// Finds the earliest of the service's most severe lines that `funds` and its savings can pay for.
fn Model.next_line(self, name: Name, funds: Int) -> Size? {
  var worst = 0
  for line in @waiting {
    if line.name == name { worst = max(worst, Int(line.severity)) }
  }

  @waiting.find_where(line => {
    line.name == name
      and Int(line.severity) == worst
      and line.text.size <= funds + @saved[Int(name)]
  })
}

// Passes that line, and returns what it took from `funds`.
fn Model.pass(edit self, name: Name, funds: Int) -> Int? {
  size = @waiting.remove(try @next_line(name, funds)).text.size
  @saved[Int(name)] -= max(size - funds, 0)
  min(size, funds)
}

fn Model.next_borrower(self, team: Int, pool: Int) -> Name? {
  @members[team]
    .filter(name => @next_line(name, pool) is not none)
    .min_by(name => @teammates[team].debt(Int(name)))
}

fn Model.next_team(self, pool: Int) -> Int? {
  [0, 1, 2, unlisted]
    .filter(team => @next_borrower(team, pool) is not none)
    .min_by(team => @teams.debt(team))
}

// Lends for one line in the team, and returns how much that took.
fn Model.lend(edit self, team: Int, pool: Int) -> Int? {
  name = try @next_borrower(team, pool)
  loan = try @pass(name, pool)
  @teammates[team].charge(Int(name), loan, @settings.weight(name))
  loan
}

fn Model.divide(edit self, lines: [Line]) {
  var company_pool: Int = @settings.rate
  for team in 0..=unlisted {
    var pool = 0
    if team == unlisted {
      pool = @settings.reserved()
      company_pool -= pool
    }

    for name in copy @members[team] {
      var funds = @settings.share_among(name, lines)
      if team == unlisted { pool -= funds } else { company_pool -= funds }
      while funds > 0 and @pass(name, funds) is some(spent) { funds -= spent }
      pool += funds - @save(name, funds)
    }

    while pool > 0 and @lend(team, pool) is some(loan) { pool -= loan }
    company_pool += pool
  }

  while @next_team(company_pool) is some(team) and @lend(team, company_pool) is some(loan) {
    weight = if team == unlisted { @settings.unlisted else 1 } else { @settings.team_weights[team] }
    @teams.charge(team, loan, weight)
    company_pool -= loan
  }
}

fn Model.output_for(edit self, interval: Interval) -> List<Text> {
  @waiting = interval.lines
  @members = List.filled_by(unlisted + 1, team => @settings.members(team))
  @teammates[unlisted] = Borrowers {}
  for line in interval.lines {
    if @settings.listing(line.name) is none { @members[unlisted].push_unique(line.name) }
  }

  names = @members.join([])
  for name in names {
    _ = @save(name, interval.idle_before * @settings.share(name))
  }

  var spare = @settings.rate - bytes_of(interval.lines)
  if spare >= 0 {
    @waiting.clear()
    for name in names {
      unused = @settings.share(name) - bytes_of(interval.lines.filter(line => line.name == name))
      spare -= @save(name, unused.clamp(0, spare))
    }
  } else {
    @divide(interval.lines)
  }

  lost_texts = Set.of(@waiting.map(line => line.text))
  var output = interval.lines.map(line => line.text).filter(text => not lost_texts.has(text))
  for name in names {
    lost = @waiting.filter(line => line.name == name)
    if not lost.is_empty() { output.push(interval.notice(name, lost)) }
  }

  output
}

fn compare_with_model(settings: Settings, batches: [Batch]) {
  intervals = streams.intervals_of(streams.lines_of(batches))
  var model = Model { settings }
  for at, output in streams.outputs_of(settings, intervals) {
    expect output == model.output_for(intervals[at])
  }
}

test "a stream in time order gives the plain model's output" (
  settings: Settings,
  batches: List<(Seconds, List<Run>)>,
) {
  compare_with_model(settings, streams.in_time_order(batches))
}

test "any stream gives the plain model's output" (settings: Settings, batches: List<Batch>) {
  compare_with_model(settings, batches)
}

// A notice that a service would have had with no `remind`.
data Loss { name: Name, lost: List<Line>, late: List<Name> }

// README.md's "Fewer notices", with NOTES.md's rules for pauses. It keeps each unreported notice
// apart, in the order they arose.
type Reminder {
  settings: Settings,
  remind: Halves,
  paused_at: Map<Name, Int> = Map(),
  unreported: List<Loss> = [],
}

// Gives each service that isn't paused one notice for all that's unreported.
fn Reminder.report(edit self, last_read: Int?, second: Int) -> List<Text> {
  var names = [0, 1, 2].flat_map(team => @settings.members(team)), notices = List<Text>()
  for loss in @unreported { names.push_unique(loss.name) }
  for name in names {
    losses = @unreported.filter(loss => loss.name == name)
    if losses.is_empty() or @paused_at.has(name) { continue }

    together = Interval { late: losses.flat_map(loss => loss.late), last_read }
    notices.push(together.notice(name, losses.flat_map(loss => loss.lost)))
    @unreported.retain(loss => loss.name != name)
    @paused_at[name] = second
  }

  notices
}

fn Reminder.notices_for(edit self, decision: Decision, all_lost: [Line]) -> List<Text> {
  Decision { second, interval, .. } = decision
  for name in Set.of(interval.lines.map(line => line.name)) {
    lost = all_lost.filter(line => line.name == name)
    late = interval.late.filter(each => each == name)
    if not lost.is_empty() { @unreported.push(Loss { name, lost, late }) }
  }

  length = (@remind + 1) / 2
  @paused_at.retain((_, start) => (second - start).abs() < length)
  @report(interval.last_read, second)
}

fn Reminder.last_notices(edit self, lines: [Line]) -> List<Text> {
  @paused_at.clear()
  @report(lines.filter_map(line => line.second).last(), second: 0)
}

fn compare_line_by_line(settings: Settings, wait: Halves, remind: Halves, batches: [Batch]) {
  lines = streams.lines_of(batches)
  var model = Model { settings }, reminder = Reminder { settings, remind }
  var due = List.filled(lines.size, List<Text>()), decided_by = List.filled(lines.size, 0)
  for decision in streams.decisions_of(lines, wait) {
    output = model.output_for(decision.interval)
    for at in decision.places {
      decided_by[at] = decision.ended_by
      if output.has(lines[at].text) { due[at].push(lines[at].text) }
    }

    last = decision.places.last() else continue
    due[last].append(
      if remind == 0 {
        output.filter(text => text.contains(" logshare "))
      } else {
        reminder.notices_for(decision, model.waiting)
      }
    )
  }

  if not lines.is_empty() { due[lines.size - 1].append(reminder.last_notices(lines)) }

  var filter = settings.new_filter(wait, remind), written = 0
  for at in 0..=lines.size {
    if lines.get(at) is some(line) { filter.feed(line.text) } else { filter.finish() }
    ready = decided_by.find_where(ended_by => ended_by > at) else lines.size
    expect streams.lines_from(edit filter) == due[written..ready].join([])
    written = ready
  }
}

test "with any wait, the plain model's output is written, each line as soon as it can be" (
  settings: Settings,
  wait: Halves,
  batches: List<Batch>,
) {
  compare_line_by_line(settings, wait, remind: 0, batches)
}

test "with any remind, the plain model's notices are written" (
  settings: Settings,
  wait: Halves,
  remind: Halves,
  batches: List<Batch>,
) {
  compare_line_by_line(settings, wait, remind, batches)
}
