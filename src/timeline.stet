// Follows the stream's timestamps, and says when one interval ends and another begins.
//
// Nobody can tell which source's clock is right, so timestamps are taken as written. A line opens
// its own interval if that has never been opened, and otherwise joins the open one. So no allowance
// is handed out twice, and a line dated 2099 uses up no interval but its own. A late line may
// open an interval that was saved while it was empty, and later saving makes up for that.
import ./config { Period }
import ./history { History, Ledger, Totals, latest_of, named_intervals, skipped_intervals }
import ./unopened { Unopened, horizon }

pub type Count = Int where it >= 0

// The end of an interval, and the number of empty ones just before it. Their shares are only saved
// now, when it's known that the stream doesn't go back next.
pub data Ending { idle_before: Count }

// The clock of a live stream since the timer ran out. If it was set back, the intervals after
// `reached` have been opened before, and have to open again.
data Followed { reached: Int, has_moved: Bool }

// Intervals are numbered from the start of 1970.
pub type Timeline {
  pub readonly interval: Period,
  unopened: Unopened = Unopened(),
  first: Int = 0,             // the first timestamp's interval, once there has been one
  latest: Int? = none,        // the latest interval that has ever been opened
  counted: Int = 0,           // those from `first` on that were opened, plus those that were saved
  last_stamped: Int? = none,  // the interval that the last line was stamped in
  idle_before: Count = 0,
  followed: Followed? = none,  // A file never has one.
  pub readonly ledger: ProofOnly<Ledger> = proof_only(Ledger {}),
}
  claim if @last_stamped is some(last) { not @unopened.has(last) and @latest is not none }
  claim @counted == @ledger.counted()
  claim if @last_stamped is none {
    @ledger == Ledger {}
  } else {
    @ledger.opened.first() == @first
      and @latest is some(latest)
      and latest == latest_of(@ledger.opened)
  }
  // Saving empty intervals never takes the count of opened and saved ones beyond the span's length.
  claim @ledger.may_save(@idle_before)

// Says whether the ledger had room for this many more empty intervals, and now counts them.
spec fn Timeline.has_saved(self, before: Timeline, idle: Int) -> Bool {
  before.ledger.may_save(idle) and @ledger.saved == before.ledger.saved + idle
}

// Says whether a file has had no more intervals, ended or saved, than its timestamps allow.
pub spec fn Timeline.keeps_to(self, history: History, totals: Totals) -> Bool {
  stamps = history.stamps
  @followed is none
    and @last_stamped == stamps.last()
    and (stamps.is_empty() or (@latest is some(latest) and latest == latest_of(stamps)))
    and @unopened.has_all_after(if stamps.is_empty() { -horizon } else { latest_of(stamps) })
    and totals.ended < named_intervals(stamps)
    and totals.idle + @idle_before <= skipped_intervals(stamps)
    and every stamp in stamps { not @unopened.has(stamp) }
}

pub fn Timeline.new(interval: Period) -> Timeline { Timeline { interval } }

// Ends the open interval, for this one to take its place.
fn Timeline.move_to(edit self, number: Int, latest: Int, is_new: Bool) -> Ending {
  proved require @last_stamped is not none and @latest == latest

  if number <= latest {
    @idle_before = 0
    if is_new {
      @ledger = proof_only(@ledger.with_opened(number))
      if number >= @first { @counted += 1 }
    }

    return Ending { idle_before: 0 }
  }

  ending = @finish()
  @latest = number
  @ledger = proof_only(@ledger.with_opened(number))
  @counted += 1

  // Nothing else is counted until this interval ends, so the room for saving is already known.
  room = number - @first + 1 - @counted
  @idle_before = room.clamp(0, number - latest - 1)
  ending
}

// Says whether the clock that's being followed needs a new allowance for this line.
fn Timeline.follow(edit self, previous: Int, number: Int, latest: Int) -> Bool {
  Followed { reached, has_moved } = @followed else return false
  if number <= reached { return false }

  // A leap to where the stream was before shows that a source is late, and no clock was set back.
  // That's the interval before the latest, if the timer opened the latest.
  is_back = number > previous + 1 and number >= latest - 1
  @followed = if is_back { none } else { Followed { reached: number, has_moved: true } }

  // Its first move is into the interval that the timer opened.
  has_moved and not is_back
}

// Says whether the open interval ends before this line.
pub fn Timeline.observe(edit self, timestamp: Moment) -> Ending? {
  spec own = timestamp.micros().floor_div((old @interval).micros())

  // Unless the timer has run out, a line brings a new allowance just if its interval is unopened.
  claim if old @followed is none and old @last_stamped is not none {
    (result is not none) == (old @unopened).has(own)
  }

  claim if old @followed is none { @followed is none }
  claim if old @last_stamped is none {
    result is none and @latest == own and @idle_before == old @idle_before
  }

  claim @last_stamped == own

  // The ledger has each interval that a line opens, and each empty one that's saved.
  claim @has_saved(old self, result?.idle_before else 0)
  claim if (old @unopened).has(own) { @ledger.opened == (old @ledger).opened + [own] }

  // A line beyond the latest interval always opens its own, and only those between can be saved.
  claim if old @last_stamped is some(last)
      and old @latest is some(latest)
      and last <= latest
      and (old @unopened).has_all_after(latest) {
    @latest == max(latest, own)
      and (own <= latest or result is not none)
      and @idle_before + (result?.idle_before else 0) <= old @idle_before + max(own - latest - 1, 0)
  }

  // Its interval then stays opened for good, and it uses up no other, however wrong its clock is.
  claim not @unopened.has(own)
  claim every other: Int {
    if @unopened.has(other) { (old @unopened).has(other) }
  }

  claim every other: Int {
    if other != own and (old @unopened).has_room() and (old @unopened).has(other) {
      @unopened.has(other)
    }
  }

  claim every later in own..horizon {
    if (old @unopened).has_all_after(later) { @unopened.has_all_after(later) }
  }

  number = timestamp.micros().floor_div(@interval.micros())
  last_stamped = replace(edit @last_stamped, number)
  if last_stamped == number { return none }

  is_new = @unopened.open(number)
  (some(previous), some(latest)) = (last_stamped, @latest) else {
    // Any lines before the first timestamp share its interval.
    @first = number
    @latest = number
    @ledger = proof_only(@ledger.with_opened(number))
    @counted = 1
    return none
  }

  is_followed = @follow(previous, number, latest)
  if is_new or is_followed { @move_to(number, latest, is_new) } else { none }
}

// Ends the open interval without a line to say so. The first unopened one after the last line's
// takes its place, so stragglers get no allowance of their own. The clock is then followed from
// that line, in case it was set back.
pub fn Timeline.time_out(edit self) -> Ending {
  claim @has_saved(old self, result.idle_before)
  claim if old @last_stamped is some(last) {
    @ledger.opened.last() is some(next)
      and next > last
      and @ledger.opened == (old @ledger).opened + [next]
  }

  (some(last), some(latest)) = (@last_stamped, @latest) else return @finish()
  @followed = Followed { reached: last, has_moved: false }
  @move_to(@unopened.open_next(last), latest, is_new: true)
}

pub fn Timeline.finish(edit self) -> Ending {
  claim @has_saved(old self, result.idle_before)

  @ledger = proof_only(Ledger { ..@ledger, saved: @ledger.saved + @idle_before })
  @counted += @idle_before
  Ending { idle_before: replace(edit @idle_before, 0) }
}
