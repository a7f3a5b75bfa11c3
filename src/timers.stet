// Says when each of a pipe's intervals ends, if no line ends it first. Each one that has lines has
// a timer. They're numbered as in Pending, so the only one before the first timestamp is 0.
import sorted { SortedMap }
import ./units { Count, Delay, Period }

const max_grace = 1s

pub data Timer { deadline: MonotonicTime, interval: Int }

// An interval that no timestamp has moved the clock into, so it has no late lines to wait for. It's
// a pipe's first, or else a timer opened it.
data Paced {
  interval: Int,
  opened: MonotonicTime?,
  silent: Count = 0,  // the whole intervals that have been counted since then, with no line
}

pub type Timers {
  length: Period,
  usual_time: Duration,
  paced: Paced? = Paced { interval: 0, opened: none },
  starting: Set<Int> = Set(),                  // those whose timers start at the next update
  deadlines: Map<Int, MonotonicTime> = Map(),  // of the rest, less `postponed`
  by_deadline: SortedMap<(MonotonicTime, Int), ()> = SortedMap.new(),
  last_timed: Int? = none,  // one that has a timer, which saves most lines a lookup
  postponed: Duration = 0s,
}
  claim @by_deadline.is_valid()
  claim every interval in @starting { not @deadlines.has(interval) }
  claim if @last_timed is some(interval) { @has(interval) }
  claim every interval: Int {
    every deadline: MonotonicTime {
      @by_deadline.has((deadline, interval)) == (@deadlines.get(interval) == deadline)
    }
  }

pub fn Timers.has(self, interval: Int) -> Bool {
  @starting.has(interval) or @deadlines.has(interval)
}

// Says whether a timer opened the interval that's being paced. If not, there's no silence to count.
pub spec fn Timers.has_opened(self) -> Bool { @paced is some(paced) and paced.opened is not none }

// A timer usually runs for an interval, a little more for lines that are on the way, and the wait.
pub fn Timers.new(length: Period, wait: Delay) -> Timers {
  Timers { length, usual_time: length + min(length, max_grace) + wait }
}

// The clock has moved if the line is stamped in another interval than the last stamped one was, or
// if it's the first to be stamped.
pub fn Timers.add_line(edit self, interval: Int, has_clock_moved: Bool) {
  claim every other: Int { @has(other) == (other == interval or (old self).has(other)) }
  claim if @has_opened() { (old self).has_opened() }

  if has_clock_moved and @paced?.interval == interval { @stop(interval) }
  if @last_timed == interval { return }
  if not @deadlines.has(interval) { @starting.add(interval) }
  @last_timed = interval
}

pub fn Timers.stop(edit self, interval: Int) {
  claim every other: Int { @has(other) == (other != interval and (old self).has(other)) }

  if @paced?.interval == interval { @paced = none }
  @last_timed = none
  _ = @starting.swap_remove(interval)
  if @deadlines.swap_remove(interval) is some(deadline) {
    _ = @by_deadline.remove((deadline, interval))
  }
}

// Call this once a timer's intervals have been stopped. If none is left, it has opened `current`.
pub fn Timers.open_next(edit self, expired: Timer, current: Int) {
  if @paced is none and @deadlines.is_empty() {
    @paced = Paced { interval: current, opened: expired.deadline }
  }
}

// Puts off the timers that are running.
pub fn Timers.postpone(edit self, length: Duration) { @postponed += length }

// Returns how many more whole intervals have gone by since a timer opened one that's still empty.
pub fn Timers.count_silence(edit self, now: MonotonicTime) -> Count {
  claim result == 0 or (old self).has_opened()

  paced = @paced else return 0
  opened = paced.opened else return 0
  if @has(paced.interval) { return 0 }

  silent = (now - opened) / @length
  if silent <= paced.silent { return 0 }
  @paced = Paced { ..paced, silent }
  silent - paced.silent
}

// Each paced interval opens as the one before it ends, since waiting for its first line would cost
// a steady stream some of the rate. If it stays empty for its length, it opens with that line.
fn paced_end(opened: MonotonicTime?, first_line: MonotonicTime, length: Period) -> MonotonicTime {
  // Real time pays for this interval, and for each silent one that could be saved before it.
  claim if opened is some(since) {
    result >= since + length * (max((first_line - since) / length, 0) + 1)
  }

  if opened is some(since) and first_line < since + length { return since + length }
  first_line + length
}

// Starts the timers that the lines since the last update call for.
pub fn Timers.update(edit self, now: MonotonicTime) {
  claim every interval: Int {
    @has(interval) == (old self).has(interval) and @deadlines.has(interval) == @has(interval)
  }

  for interval in @starting {
    invariant @by_deadline.is_valid()
    invariant every other: Int {
      @deadlines.has(other) == ((old self).has(other) and not _rest.has(other))
    }

    invariant every other: Int {
      every deadline: MonotonicTime {
        @by_deadline.has((deadline, other)) == (@deadlines.get(other) == deadline)
      }
    }

    end = if @paced is some(paced) and paced.interval == interval {
      paced_end(paced.opened, now, @length)
    } else {
      now + @usual_time
    }

    @deadlines[interval] = end - @postponed
    _ = @by_deadline.put((end - @postponed, interval), ())
  }

  @starting.clear()
}

// The next to run out, as of the last update.
pub fn Timers.next(self) -> Timer? {
  claim if result is some(timer) { @has(timer.interval) } else { @deadlines.is_empty() }

  (deadline, interval) = try @by_deadline.first()?.key
  Timer { deadline: deadline + @postponed, interval }
}
