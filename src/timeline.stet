// Follows the stream's timestamps, and says when one interval ends and another begins.
//
// A late line joins the open interval. If that were all, one line dated 2099 would make every
// later line late, and they would share one allowance for good. So each jump is remembered, and a
// line from an interval that was jumped over shows that the jump was a mistake.
import ./config { Period }

pub type Count = Int where it >= 0

// Beyond this many, the shortest jump is forgotten, as it's the one that can do the least harm.
const max_jumps = 100

// A line from `service` skipped the intervals between `from` and `to`.
data Jump { from: Int, to: Int, service: List<u8> }

// The end of an interval, and the number of empty ones just before it. Their shares are only saved
// now, when it's known that the jump over them has stood.
pub data Ending { idle_before: Count }

// Intervals are numbered from the start of 1970.
pub type Timeline {
  pub readonly interval: Period,
  current: Int? = none,
  latest: Int? = none,  // the interval that the last line belongs to
  idle_before: Count = 0,
  jumps: List<Jump> = [],  // in order, and none ends after `current`
  // How many intervals ahead each service was found to be. Without this, a clock that's always
  // ahead would jump again and again, and open a new allowance each time.
  leads: Map<List<u8>, Int> = Map(),
}

pub fn Timeline.new(interval: Period) -> Timeline { Timeline { interval } }

// Takes off the service's lead. If that doesn't bring it nearer, its clock has been put right.
fn Timeline.corrected(edit self, service: [u8], number: Int, current: Int) -> Int {
  behind = number - (@leads.get(service) else return number)
  if (behind - current).abs() < (number - current).abs() { return behind }
  _ = @leads.swap_remove(service)
  number
}

fn Timeline.remember(edit self, take jump: Jump) {
  if @jumps.size == max_jumps {
    shortest = @jumps.find_min_by(each => each.to - each.from) else panic("there are jumps")
    _ = @jumps.remove(shortest)
  }

  @jumps.push(jump)
}

// Ends the open interval, and opens this one.
fn Timeline.move_to(edit self, number: Int, idle_before: Count = 0) -> Ending {
  @current = number
  Ending { idle_before: replace(edit @idle_before, idle_before) }
}

// Takes back the part of a jump that went beyond `number`, and all of the jumps after it.
fn Timeline.undo_jump(edit self, at: Size, number: Int, current: Int, service: [u8]) {
  // If the stream goes on from where it left off, the stray line was logged in that last interval.
  from = @jumps[at].from
  @leads[@jumps[at].service] = current - if number == from + 1 { from } else { number }

  @jumps.truncate(at)
  @remember(Jump { from, to: number, service })
  @idle_before = 0
}

// Says whether the open interval ends before this line.
pub fn Timeline.observe(edit self, service: [u8], timestamp: Moment) -> Ending? {
  stated = timestamp.micros().floor_div(@interval.micros())
  current = @current else {
    // The first line can be wrong too, so it counts as a jump from before any timestamp.
    @remember(Jump { from: -(1 << 60), to: stated, service })
    @current = stated
    @latest = stated
    return none
  }

  number = @corrected(service, stated, current)
  @latest = number
  if number == current { return none }
  if number > current {
    idle = number - current - 1
    if idle > 0 { @remember(Jump { from: current, to: number, service }) }
    return @move_to(number, idle)
  }

  mistake = try @jumps.find_where(jump => jump.from < number < jump.to)
  @undo_jump(mistake, number, current, service)
  @move_to(number)
}

// Ends the open interval without a line to say so. The one after the last line's is opened, so
// stragglers get no allowance of their own, and a stream whose clock was set back is followed.
pub fn Timeline.time_out(edit self) -> Ending {
  next = (@latest else return @finish()) + 1
  @jumps.retain(jump => jump.to <= next)
  @move_to(next)
}

pub fn Timeline.finish(edit self) -> Ending {
  Ending { idle_before: replace(edit @idle_before, 0) }
}
