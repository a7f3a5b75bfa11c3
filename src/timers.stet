// Says when each of a pipe's intervals ends, if no line ends it first. Each one that has lines has
// a timer. Before the first timestamp, the only one is interval 0.
import sorted { SortedMap }
import ./numbering { IntervalNumber }
import ./units { Count, Delay, Period }

const max_grace = 1s

pub data Timer { deadline: MonotonicTime, number: IntervalNumber }

// An interval that a timer opened at `since`, and how many whole intervals have been counted as
// silent since then.
data Opened { number: IntervalNumber, since: MonotonicTime, silent: Count = 0 }

// An interval is paced until a timestamp moves the clock into it. It has no late lines to wait for,
// so it lasts for just its length. That's a pipe's first interval, or else one that a timer opened.
type Pacing = first | opened(Opened) | off

fn Pacing.is_for(self, number: IntervalNumber) -> Bool {
  match self {
    :first => number == 0
    :opened(opened) => number == opened.number
    :off => false
  }
}

pub type Timers {
  length: Period,
  usual_time: Duration,
  pacing: Pacing = :first,
  starting: Set<IntervalNumber> = Set(),  // those whose timers start at the next update
  deadlines: Map<IntervalNumber, MonotonicTime> = Map(),  // of the rest, less `postponed`
  by_deadline: SortedMap<(MonotonicTime, IntervalNumber), ()> = SortedMap.new(),
  last_timed: IntervalNumber? = none,  // one that has a timer, which saves most lines a lookup
  postponed: Duration = 0s,
}
  claim @by_deadline.is_valid()
  claim every number in @starting { not @deadlines.has(number) }
  claim if @last_timed is some(number) { @has(number) }
  claim every number: IntervalNumber {
    every deadline: MonotonicTime {
      @by_deadline.has((deadline, number)) == (@deadlines.get(number) == deadline)
    }
  }

pub fn Timers.has(self, number: IntervalNumber) -> Bool {
  @starting.has(number) or @deadlines.has(number)
}

// Says whether a timer opened the interval that's being paced. If not, there's no silence to count.
pub spec fn Timers.has_opened(self) -> Bool { @pacing is :opened(_) }

// A timer usually runs for an interval, a little more for lines that are on the way, and the wait.
pub fn Timers.new(length: Period, wait: Delay) -> Timers {
  Timers { length, usual_time: length + min(length, max_grace) + wait }
}

// The clock has moved if the line is stamped in another interval than the last stamped one was, or
// if it's the first to be stamped.
pub fn Timers.add_line(edit self, number: IntervalNumber, has_clock_moved: Bool) {
  claim every other: IntervalNumber { @has(other) == (other == number or (old self).has(other)) }
  claim if @has_opened() { (old self).has_opened() }

  // A paced interval now has late lines to wait for, so the usual timer starts in place of its own.
  if has_clock_moved and @pacing.is_for(number) {
    @pacing = :off
    @cancel(number)
  }

  if @last_timed == number { return }
  if not @deadlines.has(number) { @starting.add(number) }
  @last_timed = number
}

fn Timers.cancel(edit self, number: IntervalNumber) {
  claim every other: IntervalNumber { @has(other) == (other != number and (old self).has(other)) }

  @last_timed = none
  _ = @starting.swap_remove(number)
  if @deadlines.swap_remove(number) is some(deadline) {
    _ = @by_deadline.remove((deadline, number))
  }
}

// Forgets an interval that has ended, with its timer and any pacing.
pub fn Timers.end(edit self, number: IntervalNumber) {
  claim every other: IntervalNumber { @has(other) == (other != number and (old self).has(other)) }

  if @pacing.is_for(number) { @pacing = :off }
  @cancel(number)
}

// Call this once a timer's intervals have ended. If none is left, it has opened `current`.
pub fn Timers.open_next(edit self, expired: Timer, current: IntervalNumber) {
  if @pacing is :off and @deadlines.is_empty() {
    @pacing = :opened(Opened { number: current, since: expired.deadline })
  }
}

// Puts off the timers that are running.
pub fn Timers.postpone(edit self, length: Duration) { @postponed += length }

// Returns how many more whole intervals have gone by since a timer opened one that's still empty.
pub fn Timers.count_silence(edit self, now: MonotonicTime) -> Count {
  claim result == 0 or (old self).has_opened()

  :opened(opened) = @pacing else return 0
  if @has(opened.number) { return 0 }

  silent = (now - opened.since) / @length
  if silent <= opened.silent { return 0 }
  @pacing = :opened(Opened { ..opened, silent })
  silent - opened.silent
}

// A timer opens each interval as the one before it ends, since waiting for its first line would
// cost a steady stream some of the rate. If it stays empty for its length, it opens with that line,
// as a pipe's first does.
fn paced_end(pacing: Pacing, first_line: MonotonicTime, length: Period) -> MonotonicTime {
  // Real time pays for this interval, and for each silent one that could be saved before it.
  claim if pacing is :opened(Opened { since, .. }) {
    result >= since + length * (max((first_line - since) / length, 0) + 1)
  }

  if pacing is :opened(Opened { since, .. }) and first_line < since + length {
    return since + length
  }

  first_line + length
}

// Starts the timers that the lines since the last update call for.
pub fn Timers.update(edit self, now: MonotonicTime) {
  claim every number: IntervalNumber {
    @has(number) == (old self).has(number) and @deadlines.has(number) == @has(number)
  }

  for number in @starting {
    invariant @by_deadline.is_valid()
    invariant every other: IntervalNumber {
      @deadlines.has(other) == ((old self).has(other) and not _rest.has(other))
    }

    invariant every other: IntervalNumber {
      every deadline: MonotonicTime {
        @by_deadline.has((deadline, other)) == (@deadlines.get(other) == deadline)
      }
    }

    end = if @pacing.is_for(number) { paced_end(@pacing, now, @length) } else { now + @usual_time }
    @deadlines[number] = end - @postponed
    _ = @by_deadline.put((end - @postponed, number), ())
  }

  @starting.clear()
}

// The next to run out, as of the last update.
pub fn Timers.next(self) -> Timer? {
  claim if result is some(timer) { @has(timer.number) } else { @deadlines.is_empty() }

  (deadline, number) = try @by_deadline.first()?.key
  Timer { deadline: deadline + @postponed, number }
}
