// Follows the stream's timestamps, and says when one interval ends and another begins.
import ./config { Period }

// Intervals are numbered from the start of 1970.
pub type Timeline { interval: Period, current: Int? = none }

pub fn Timeline.new(interval: Period) -> Timeline { Timeline { interval } }

// Returns true if the open interval ends before this line. A late line joins the open interval.
pub fn Timeline.observe(edit self, timestamp: Moment) -> Bool {
  number = timestamp.micros().floor_div(@interval.micros())
  current = @current else number
  @current = max(current, number)
  number > current
}
