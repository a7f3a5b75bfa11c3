// Follows the stream's timestamps, to say which interval a line counts in, and when each ends.
//
// Nobody can tell which source's clock is right, so timestamps are taken as written. A line counts
// in its own interval if that's open or has never been opened, and otherwise goes with the line
// before it. So no allowance is handed out twice, and a line dated 2099 uses up no interval but
// its own.
import ./history { History, is_on_time, latest_of, named_intervals, skipped_intervals }
import ./numbering { IntervalNumber, Numbering }
import ./units { Delay, Period }
import ./unopened { Unopened, horizon }
import ./window { Ending, Window, is_ended }

// The clock of a live stream since the timer ran out. If it was set back, the intervals after
// `reached` have been opened before, and have to open again.
data Followed { reached: IntervalNumber, has_moved: Bool }

pub type Timeline {
  pub readonly numbering: Numbering,
  pub readonly window: Window,
  unopened: Unopened,
  pub readonly current: IntervalNumber = 0,           // where the last line counts
  pub readonly last_stamped: IntervalNumber? = none,  // where the last timestamp was
  followed: Followed? = none,                         // A file never has one.
  pub readonly history: ProofOnly<History> = proof_only(History {}),
}
  claim @numbering.is_fixed() == (@last_stamped is not none)
  claim every method {
    if (old @numbering).is_fixed() { @numbering == old @numbering }
  }
  claim @unopened.reach == @window.reach
  claim every number: IntervalNumber {
    if @window.has(number) { not @unopened.has(number) }
  }
  claim @history.is_finished or @is_open(@current)
  // With no wait, only one interval is ever open.
  claim every number: IntervalNumber {
    if @window.reach == 0 and @window.has(number) { number == @current }
  }
  claim if @last_stamped is some(last) {
    not @unopened.has(last) and (@current == last or not @window.has(last))
  } else {
    @followed is none
      and @window.opened == [0]
      and (every number in -horizon..=horizon { number == 0 or @unopened.has(number) })
      and (@history.is_finished or @has_only_first())
  }
  claim if @history.is_led_by_lines { @keeps_to(@history.stamps) }

spec fn Timeline.has_only_first(self) -> Bool {
  @window.counts(0) and every number: IntervalNumber { @window.has(number) == (number == 0) }
}

// Says whether a file has had no more intervals, ended, open or saved, than its timestamps allow,
// and has passed over none that a line could still be on time for.
spec fn Timeline.keeps_to(self, stamps: [IntervalNumber]) -> Bool {
  latest = latest_of(stamps)
  @followed is none
    and @last_stamped == stamps.last()
    and @history.ended + max(@window.intervals.size, 1) <= named_intervals(stamps)
    and skipped_intervals(@window.opened) == skipped_intervals(stamps)
    and (every stamp in stamps { not @unopened.has(stamp) })
    and @window.latest_opened == latest
    and @unopened.has_all_after(latest)
    and if is_on_time(stamps, @window.reach) {
      every number: IntervalNumber {
        if max(latest - @window.reach, 1 - horizon) <= number <= latest {
          @window.has(number) or @unopened.has(number)
        }
      }
    }
}

// Says whether these endings are in order and are counted, and no other interval has stopped being
// open.
pub spec fn Timeline.has_ended(self, before: Timeline, endings: [Ending]) -> Bool {
  @window.has_recorded(before.window, endings)
    and @history.ended == before.history.ended + endings.size
    and every number: IntervalNumber {
      if before.is_open(number) { @is_open(number) or is_ended(endings, number) }
    }
}

// Says whether the last line counts in this interval, which was opened for it. The first
// timestamp's was opened in advance.
pub spec fn Timeline.has_opened_own(self, before: Timeline, number: IntervalNumber) -> Bool {
  @current == number
    and @window.opened
      == if before.last_stamped is none { [number] } else { before.window.opened + [number] }
}

pub spec fn Timeline.is_open(self, number: IntervalNumber) -> Bool {
  Int.min_value() <= number <= Int.max_value() and @window.has(number)
}

pub fn Timeline.new(length: Period, wait: Delay) -> Timeline {
  // The wait is rounded up to a whole number of intervals.
  claim wait.micros() <= result.window.reach * length.micros() < wait.micros() + length.micros()

  reach = wait.micros().ceil_div(length.micros())
  var unopened = Unopened(reach)
  _ = unopened.open(0)
  Timeline { numbering: Numbering(length), window: Window(reach), unopened }
}

// Says whether the last timestamp is in the interval that the last line counts in.
pub fn Timeline.is_in_own_interval(self) -> Bool { @last_stamped == @current }

// Says whether the clock that's being followed needs a new allowance for this line.
fn follow(
  edit followed: Followed?,
  previous: IntervalNumber,
  number: IntervalNumber,
  latest: IntervalNumber,
) -> Bool {
  Followed { reached, has_moved } = followed else return false
  if number <= reached { return false }

  // A leap to where the stream was before shows that a source is late, and no clock was set back.
  // That's the interval before the latest, if the timer opened the latest.
  is_back = number > previous + 1 and number >= latest - 1
  followed = if is_back { none } else { Followed { reached: number, has_moved: true } }

  // Its first move is into the interval that the timer opened.
  has_moved and not is_back
}

// What a line does if it's stamped in another interval than the last timestamp was.
type Move = open_own | join_own | stay

table move_for(is_new: Bool, is_open: Bool, is_followed: Bool, has_wait: Bool) -> Move {
  // Nobody has had this interval's allowance.
  true | _     | _    | _     => :open_own
  // A clock that was set back needs allowances that have been handed out before.
  _    | false | true | _     => :open_own
  // With no wait, its earlier lines have been using the one open interval, so that starts afresh.
  _    | true  | true | false => :open_own
  _    | true  | _    | _     => :join_own
  // Its interval has ended, and opening it again would go over the rate.
  _    | _     | _    | _     => :stay
}

// Moves to the interval that this line counts in, and returns those that end before it.
pub fn Timeline.observe(edit self, timestamp: Moment) -> List<Ending> {
  spec own = (old @numbering).due_number(timestamp)
  spec was = old self
  proved require not @history.is_finished
  claim @numbering.due_number(timestamp) == own
  claim @last_stamped == own and @has_ended(was, result)
  claim @history
    == History { ..was.history, stamps: was.history.stamps + [own], ended: @history.ended }
  claim if was.followed is none { @followed is none }
  claim if was.last_stamped is none {
    result.is_empty() and own == 0 and @current == own and @window.counts(own)
  }

  // A line counts in its own interval if that's open. If it has never been opened, the line opens
  // it, which ends just those that are further from it than the wait.
  claim if was.window.has(own) { @current == own }
  claim if was.unopened.has(own) {
    @current == own and @window.counts(own) and every other: IntervalNumber {
      is_ended(result, other) == was.window.gives_way(other, own)
    }
  }

  // Unless the timer has run out, no other line brings an allowance or ends an interval.
  claim if was.followed is none and not was.unopened.has(own) {
    identical(@window, was.window)
      and result.is_empty()
      and (was.window.has(own) or @current == was.current)
  }

  // Whatever came before, a file's clock goes on when a line is later than all the others.
  claim if was.history.is_led_by_lines and was.history.stamps.all(other => other < own) {
    @has_opened_own(was, own)
  }

  // While no line of a file is later than the wait, each counts in its own interval.
  claim if @history.is_led_by_lines and is_on_time(@history.stamps, @window.reach) {
    @current == own
  }

  // Its interval then stays opened for good, and it uses up no other, however wrong its clock is.
  claim not @unopened.has(own)
  claim every other: IntervalNumber {
    if @unopened.has(other) { (old @unopened).has(other) }
  }

  claim every other: IntervalNumber {
    if other != own and (old @unopened).has_room() and (old @unopened).has(other) {
      @unopened.has(other)
    }
  }

  claim every later in own..horizon {
    if (old @unopened).has_all_after(later) { @unopened.has_all_after(later) }
  }

  number = @numbering.number_of(timestamp)
  last_stamped = replace(edit @last_stamped, number)
  @history = proof_only(History { ..@history, stamps: @history.stamps + [number] })

  // The first timestamp is in interval 0, with any lines before it, and that's already open.
  previous = last_stamped else return []
  if previous == number { return [] }

  spec earlier = was.history.stamps
  prove @history.stamps[..earlier.size] == earlier
  prove if was.history.is_led_by_lines and earlier.size > 0 {
    every later: IntervalNumber {
      if latest_of(earlier) < later <= number { @unopened.has(later) }
    }
  }

  is_new = @unopened.open(number)
  prove every other: IntervalNumber {
    if number - @window.reach <= other <= number + @window.reach
        and other != number
        and was.unopened.has(other) {
      @unopened.has(other)
    }
  }

  is_followed = follow(edit @followed, previous, number, @window.latest_opened)
  move = move_for(is_new, @window.intervals.has(number), is_followed, @window.has_wait())
  if move is not :stay { @current = number }
  if move is not :open_own { return [] }

  endings = @window.open(number, is_new)
  @history = proof_only(@history.with_ended(endings.size))
  endings
}

// Ends an open interval and all earlier ones, without a line to say so.
pub fn Timeline.time_out(edit self, number: IntervalNumber) -> List<Ending> {
  proved require not @history.is_finished and @is_open(number)
  claim @has_ended(old self, result) and not @history.is_finished and not @history.is_led_by_lines
  claim every other: IntervalNumber {
    if (old self).is_open(other) and other <= number { is_ended(result, other) }
  }

  claim every ending in result { ending.number <= number }

  // If it leaves none open, a later one than the last line's opens.
  claim if old @last_stamped is some(last) {
    is_any_left = any other: IntervalNumber { other > number and (old self).is_open(other) }
    if is_any_left {
      @window.opened == old @window.opened
    } else {
      @window.opened == old @window.opened + [@current]
        and @current > last
        and @window.counts(@current)
    }
  }

  @history = proof_only(History { ..@history, is_led_by_lines: false })
  last = @last_stamped else return @repeat_first()
  latest = @window.last_open() else panic("the timer's interval is open")
  if number < latest { @end_earlier(number, latest) } else { @end_all(latest, last) }
}

// Until there's a timestamp, no other interval has a number, so 0 ends and stays open. The window
// isn't told, since rule 9's span leaves these out.
fn Timeline.repeat_first(edit self) -> List<Ending> {
  proved require not @history.is_led_by_lines

  @history = proof_only(@history.with_ended(1))
  [Ending { number: 0, idle_before: 0 }]
}

// Ends the intervals up to `number`. A line that would have followed the last one into any of them
// counts in the latest instead.
fn Timeline.end_earlier(edit self, number: IntervalNumber, latest: IntervalNumber) -> List<Ending> {
  proved require not @history.is_led_by_lines and @last_stamped is not none
  proved require number < latest and @window.has(latest)

  endings = @window.end_through(number, may_save: true)
  if @current <= number { @current = latest }
  @history = proof_only(@history.with_ended(endings.size))
  endings
}

// Ends every open interval, and opens the first unopened one after the last timestamp's, so that
// stragglers get no allowance of their own. The clock is then followed, in case it was set back.
fn Timeline.end_all(edit self, latest: IntervalNumber, last: IntervalNumber) -> List<Ending> {
  proved require not @history.is_led_by_lines and @last_stamped == last
  proved require every number: IntervalNumber {
    if @window.has(number) { number <= latest }
  }

  claim @has_ended(old self, result)
  claim every number: IntervalNumber { is_ended(result, number) == (old @window).has(number) }

  @followed = Followed { reached: last, has_moved: false }
  @current = @unopened.open_next(last)
  may_save = timer_may_save(ended: latest, opened: @current, @window.has_wait())
  var endings = @window.end_through(latest, may_save)
  prove @window.intervals.size == 0 by { prove @window.last_open() is none }
  endings.append(@window.open(@current, is_new: true))
  @history = proof_only(@history.with_ended(endings.size))
  endings
}

// Says whether the empty intervals before those that the timer ends are saved. With no wait, going
// back to an earlier one suggests a wrong clock, as it does when a line goes back. With a wait,
// they've stayed open for all of it, and no line has done that.
fn timer_may_save(ended: IntervalNumber, opened: IntervalNumber, has_wait: Bool) -> Bool {
  has_wait or opened > ended
}

pub fn Timeline.finish(edit self) -> List<Ending> {
  claim @has_ended(old self, result)
  claim every number: IntervalNumber {
    if (old self).is_open(number) { is_ended(result, number) }
  }

  // A file has no more intervals, ended or saved, than its timestamps allow.
  spec stamps = (old @history).stamps
  claim if old @history.is_led_by_lines {
    @history.ended <= named_intervals(stamps)
      and @window.saved() <= skipped_intervals(stamps) + @window.reach
  }

  endings = @window.end_through(@window.latest_opened, may_save: true)
  @history = proof_only(
    History { ..@history.with_ended(endings.size), is_led_by_lines: false, is_finished: true }
  )
  endings
}
