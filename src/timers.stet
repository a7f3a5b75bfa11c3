// Knows how long the first waiting line has been held. It's the first line of the open interval
// whose timer started first, and all timers are equally long, so that's the next to run out.

// The lines before this position in the spool had been held by this time, less the pauses before
// it.
data Reading { end: Size, time: MonotonicTime }

pub type Timers { readings: Deque<Reading> = Deque(), paused: Duration = 0s }

pub fn Timers.new() -> Timers { Timers {} }

// Puts off the timers that are running.
pub fn Timers.pause(edit self, length: Duration) { @paused += length }

// Makes the timers start afresh at the next update.
pub fn Timers.restart(edit self) { @readings.clear() }

// Takes the spool's range of positions, and starts to time the lines that are new in it.
pub fn Timers.update(edit self, start: Size, end: Size, now: MonotonicTime) {
  while @readings.first() is some(first) and first.end <= start { @readings.pop_front() }
  if end > (@readings.last()?.end else start) {
    @readings.push_back(Reading { end, time: now - @paused })
  }
}

// When the earliest timer started, as of the last update.
pub fn Timers.earliest(self) -> MonotonicTime? { (try @readings.first()).time + @paused }
