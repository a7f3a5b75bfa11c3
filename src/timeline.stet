// Follows the stream's timestamps, and says which interval a line counts in, and when each one
// ends.
//
// Nobody can tell which source's clock is right, so timestamps are taken as written. A line counts
// in its own interval if that's open or has never been opened, and otherwise goes with the line
// before it. So no allowance is handed out twice, and a line dated 2099 uses up no interval but
// its own.
import ./config { Period, Delay }
import ./history { History, latest_of, named_intervals, skipped_intervals }
import ./unopened { Unopened, horizon }
import ./window { Ending, Window }

// The clock of a live stream since the timer ran out. If it was set back, the intervals after
// `reached` have been opened before, and have to open again.
data Followed { reached: Int, has_moved: Bool }

// Intervals are numbered from the start of 1970, but until there's a timestamp, the only one is 0.
pub type Timeline {
  pub readonly interval: Period,
  pub readonly window: Window,
  unopened: Unopened,
  pub readonly first: Int = 0,    // the first timestamp's interval
  pub readonly current: Int = 0,  // the interval that the last line counts in
  latest: Int? = none,            // the latest interval that has ever been opened
  last_stamped: Int? = none,      // the interval that the last line was stamped in
  followed: Followed? = none,     // A file never has one.
  pub readonly history: ProofOnly<History> = proof_only(History {}),
}
  claim if @last_stamped is some(last) { not @unopened.has(last) and @latest is not none }

pub spec fn Timeline.is_open(self, number: Int) -> Bool {
  if @last_stamped is none { number == 0 } else { @window.intervals.has(number) }
}

pub fn Timeline.new(interval: Period, wait: Delay) -> Timeline {
  reach = wait.micros().ceil_div(interval.micros())
  Timeline { interval, window: Window(reach), unopened: Unopened(reach) }
}

// Says whether the last timestamp is outside the interval that its line counts in, despite a wait.
pub fn Timeline.has_missed(self) -> Bool { @window.reach > 0 and @last_stamped != @current }

fn Timeline.move_to(edit self, number: Int, latest: Int, is_new: Bool) -> List<Ending> {
  @current = number
  @latest = max(latest, number)
  @window.open(number, is_new)
}

// Says whether the clock that's being followed needs a new allowance for this line.
fn Timeline.follow(edit self, previous: Int, number: Int, latest: Int) -> Bool {
  Followed { reached, has_moved } = @followed else return false
  if number <= reached { return false }

  // A leap to where the stream was before shows that a source is late, and no clock was set back.
  // That's the interval before the latest, if the timer opened the latest.
  is_back = number > previous + 1 and number >= latest - 1
  @followed = if is_back { none } else { Followed { reached: number, has_moved: true } }

  // Its first move is into the interval that the timer opened.
  has_moved and not is_back
}

// Moves to the interval that this line counts in, and returns those that end before it.
pub fn Timeline.observe(edit self, timestamp: Moment) -> List<Ending> {
  spec own = timestamp.micros().floor_div((old @interval).micros())
  claim @last_stamped == own

  // Its interval then stays opened for good, and it uses up no other, however wrong its clock is.
  claim not @unopened.has(own)
  claim every other: Int {
    if @unopened.has(other) { (old @unopened).has(other) }
  }

  claim every other: Int {
    if other != own and (old @unopened).has_room() and (old @unopened).has(other) {
      @unopened.has(other)
    }
  }

  claim every later in own..horizon {
    if (old @unopened).has_all_after(later) { @unopened.has_all_after(later) }
  }

  number = timestamp.micros().floor_div(@interval.micros())
  last_stamped = replace(edit @last_stamped, number)
  if last_stamped == number { return [] }

  is_new = @unopened.open(number)
  (some(previous), some(latest)) = (last_stamped, @latest) else {
    // Any lines before the first timestamp share its interval.
    @first = number
    return @move_to(number, number, is_new: true)
  }

  // With no wait, a clock that's being followed even starts the open interval afresh.
  is_followed = @follow(previous, number, latest)
  if @window.intervals.has(number) and not (is_followed and @window.reach == 0) {
    @current = number
    return []
  }

  if is_new or is_followed { @move_to(number, latest, is_new) } else { [] }
}

// Ends an open interval and all earlier ones, without a line to say so. If none is left, the first
// unopened one after the last line's opens, so stragglers get no allowance of their own. The clock
// is then followed from that line, in case it was set back.
pub fn Timeline.time_out(edit self, number: Int) -> List<Ending> {
  (some(last), some(latest)) = (@last_stamped, @latest) else return @finish()

  // With no wait, it's left for the next interval to end, which saves nothing if that's earlier.
  var endings = List<Ending>()
  if @window.reach > 0 {
    endings = @window.end_through(number)
    if @window.latest() is some(still_open) {
      if @current <= number { @current = still_open }
      return endings
    }
  }

  @followed = Followed { reached: last, has_moved: false }
  endings + @move_to(@unopened.open_next(last), latest, is_new: true)
}

pub fn Timeline.finish(edit self) -> List<Ending> {
  if @last_stamped is none { [Ending { number: 0, idle_before: 0 }] } else { @window.finish() }
}
