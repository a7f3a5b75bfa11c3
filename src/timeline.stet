// Follows the stream's timestamps, and says when one interval ends and another begins.
import ./config { Period }

pub type Count = Int where it >= 0

// Intervals are numbered from the start of 1970.
pub type Timeline { interval: Period, current: Int? = none }

pub fn Timeline.new(interval: Period) -> Timeline { Timeline { interval } }

// If the open interval ends before this line, returns the number of empty ones between the two.
// A late line joins the open interval.
pub fn Timeline.observe(edit self, timestamp: Moment) -> Count? {
  number = timestamp.micros().floor_div(@interval.micros())
  current = @current else number
  @current = max(current, number)
  if number > current { number - current - 1 } else { none }
}
