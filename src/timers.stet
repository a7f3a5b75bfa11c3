// Says when each of a pipe's intervals ends, if no line ends it first. Each one that has lines has
// a timer. Before the first timestamp, the only one is interval 0.
import sorted { SortedMap }
import ./numbering { IntervalNumber }
import ./units { Count, Delay, Period }

const max_grace = 1s

pub data Timer { deadline: MonotonicTime, number: IntervalNumber }

// An interval that no timestamp has moved the clock into, so it has no late lines to wait for. It's
// a pipe's first, or else a timer opened it.
data Paced {
  number: IntervalNumber,
  opened: MonotonicTime?,
  silent: Count = 0,  // the whole intervals that have been counted since then, with no line
}

pub type Timers {
  length: Period,
  usual_time: Duration,
  paced: Paced? = Paced { number: 0, opened: none },
  starting: Set<IntervalNumber> = Set(),  // those whose timers start at the next update
  deadlines: Map<IntervalNumber, MonotonicTime> = Map(),  // of the rest, less `postponed`
  by_deadline: SortedMap<(MonotonicTime, IntervalNumber), ()> = SortedMap.new(),
  last_timed: IntervalNumber? = none,  // one that has a timer, which saves most lines a lookup
  postponed: Duration = 0s,
}
  claim @by_deadline.is_valid()
  claim every number in @starting { not @deadlines.has(number) }
  claim if @last_timed is some(number) { @has(number) }
  claim every number: IntervalNumber {
    every deadline: MonotonicTime {
      @by_deadline.has((deadline, number)) == (@deadlines.get(number) == deadline)
    }
  }

pub fn Timers.has(self, number: IntervalNumber) -> Bool {
  @starting.has(number) or @deadlines.has(number)
}

// Says whether a timer opened the interval that's being paced. If not, there's no silence to count.
pub spec fn Timers.has_opened(self) -> Bool { @paced is some(paced) and paced.opened is not none }

// A timer usually runs for an interval, a little more for lines that are on the way, and the wait.
pub fn Timers.new(length: Period, wait: Delay) -> Timers {
  Timers { length, usual_time: length + min(length, max_grace) + wait }
}

// The clock has moved if the line is stamped in another interval than the last stamped one was, or
// if it's the first to be stamped.
pub fn Timers.add_line(edit self, number: IntervalNumber, has_clock_moved: Bool) {
  claim every other: IntervalNumber { @has(other) == (other == number or (old self).has(other)) }
  claim if @has_opened() { (old self).has_opened() }

  if has_clock_moved and @paced?.number == number { @stop(number) }
  if @last_timed == number { return }
  if not @deadlines.has(number) { @starting.add(number) }
  @last_timed = number
}

pub fn Timers.stop(edit self, number: IntervalNumber) {
  claim every other: IntervalNumber { @has(other) == (other != number and (old self).has(other)) }

  if @paced?.number == number { @paced = none }
  @last_timed = none
  _ = @starting.swap_remove(number)
  if @deadlines.swap_remove(number) is some(deadline) {
    _ = @by_deadline.remove((deadline, number))
  }
}

// Call this once a timer's intervals have been stopped. If none is left, it has opened `current`.
pub fn Timers.open_next(edit self, expired: Timer, current: IntervalNumber) {
  if @paced is none and @deadlines.is_empty() {
    @paced = Paced { number: current, opened: expired.deadline }
  }
}

// Puts off the timers that are running.
pub fn Timers.postpone(edit self, length: Duration) { @postponed += length }

// Returns how many more whole intervals have gone by since a timer opened one that's still empty.
pub fn Timers.count_silence(edit self, now: MonotonicTime) -> Count {
  claim result == 0 or (old self).has_opened()

  paced = @paced else return 0
  opened = paced.opened else return 0
  if @has(paced.number) { return 0 }

  silent = (now - opened) / @length
  if silent <= paced.silent { return 0 }
  @paced = Paced { ..paced, silent }
  silent - paced.silent
}

// Each paced interval opens as the one before it ends, since waiting for its first line would cost
// a steady stream some of the rate. If it stays empty for its length, it opens with that line.
fn paced_end(opened: MonotonicTime?, first_line: MonotonicTime, length: Period) -> MonotonicTime {
  // Real time pays for this interval, and for each silent one that could be saved before it.
  claim if opened is some(since) {
    result >= since + length * (max((first_line - since) / length, 0) + 1)
  }

  if opened is some(since) and first_line < since + length { return since + length }
  first_line + length
}

// Starts the timers that the lines since the last update call for.
pub fn Timers.update(edit self, now: MonotonicTime) {
  claim every number: IntervalNumber {
    @has(number) == (old self).has(number) and @deadlines.has(number) == @has(number)
  }

  for number in @starting {
    invariant @by_deadline.is_valid()
    invariant every other: IntervalNumber {
      @deadlines.has(other) == ((old self).has(other) and not _rest.has(other))
    }

    invariant every other: IntervalNumber {
      every deadline: MonotonicTime {
        @by_deadline.has((deadline, other)) == (@deadlines.get(other) == deadline)
      }
    }

    end = if @paced is some(paced) and paced.number == number {
      paced_end(paced.opened, now, @length)
    } else {
      now + @usual_time
    }

    @deadlines[number] = end - @postponed
    _ = @by_deadline.put((end - @postponed, number), ())
  }

  @starting.clear()
}

// The next to run out, as of the last update.
pub fn Timers.next(self) -> Timer? {
  claim if result is some(timer) { @has(timer.number) } else { @deadlines.is_empty() }

  (deadline, number) = try @by_deadline.first()?.key
  Timer { deadline: deadline + @postponed, number }
}
