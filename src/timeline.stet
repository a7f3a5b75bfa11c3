// Follows the stream's timestamps, and says when one interval ends and another begins.
//
// Nobody can tell which source's clock is right, so timestamps are taken as written. A line opens
// its own interval if that has never been opened, and otherwise joins the open one. So no allowance
// is handed out twice, and a line dated 2099 uses up no interval but its own.
import ./config { Period }
import ./unopened { Unopened }

pub type Count = Int where it >= 0

// The end of an interval, and the number of empty ones just before it. Their shares are only saved
// now, when it's known that the stream doesn't go back next.
pub data Ending { idle_before: Count }

// Intervals are numbered from the start of 1970.
pub type Timeline {
  pub readonly interval: Period,
  unopened: Unopened = Unopened(),
  latest: Int? = none,        // the latest interval that has ever been opened
  last_stamped: Int? = none,  // the interval that the last line was stamped in
  idle_before: Count = 0,
  // How far a live stream has come since the timer ran out. If its clock was set back, the
  // intervals after this one have been opened before, and have to open again. A file never has
  // this.
  followed: Int? = none,
}

pub fn Timeline.new(interval: Period) -> Timeline { Timeline { interval } }

// Ends the open interval, for this one to take its place.
fn Timeline.move_to(edit self, number: Int, latest: Int) -> Ending {
  if number <= latest {
    @idle_before = 0
    return Ending { idle_before: 0 }
  }

  @latest = number
  Ending { idle_before: replace(edit @idle_before, number - latest - 1) }
}

// Says whether this line moves on the clock that's being followed.
fn Timeline.follow(edit self, number: Int) -> Bool {
  if number <= (@followed else return false) { return false }
  @followed = number
  true
}

// Says whether the open interval ends before this line.
pub fn Timeline.observe(edit self, timestamp: Moment) -> Ending? {
  number = timestamp.micros().floor_div(@interval.micros())
  if replace(edit @last_stamped, number) == number { return none }

  is_new = @unopened.open(number)
  latest = @latest else {
    // Any lines before the first timestamp share its interval.
    @latest = number
    return none
  }

  is_followed = @follow(number)
  if is_new or is_followed { @move_to(number, latest) } else { none }
}

// Ends the open interval without a line to say so. The one after the last line's is opened, so
// stragglers get no allowance of their own, and a stream whose clock was set back is followed.
pub fn Timeline.time_out(edit self) -> Ending {
  (some(last), some(latest)) = (@last_stamped, @latest) else return @finish()
  @followed = last + 1
  _ = @unopened.open(last + 1)
  @move_to(last + 1, latest)
}

pub fn Timeline.finish(edit self) -> Ending {
  Ending { idle_before: replace(edit @idle_before, 0) }
}
