// The intervals that are open. Those that end together do so from the earliest to the latest.
import sorted { SortedMap }
import ./gaps { Count, Gaps }

// The end of an interval, and the number of empty ones just before it whose shares are saved.
pub data Ending { number: Int, idle_before: Count }

pub type Window {
  pub readonly reach: Count,  // the wait in intervals
  // true if open for the first time
  pub readonly intervals: SortedMap<Int, Bool> = SortedMap.new(),
  pub readonly gaps: Gaps = Gaps(),
}
  claim @intervals.is_valid()

pub fn Window.new(reach: Count) -> Window { Window { reach } }

pub fn Window.latest(self) -> Int? { @intervals.last()?.key }

fn Window.first_after(self, number: Int) -> Int? {
  var later = @intervals.iter().greater_than(number)
  later.next()?.key
}

fn Window.end(edit self, number: Int, may_save: Bool) -> Ending {
  is_new = @intervals.remove(number) else panic("only an open interval ends")
  Ending { number, idle_before: @gaps.decide(number, is_new, may_save) }
}

// Ends this interval and all earlier ones.
pub fn Window.end_through(edit self, last: Int) -> List<Ending> {
  var endings = List<Ending>()
  while @intervals.first()?.key is some(number) and number <= last {
    endings.push(@end(number, may_save: true))
  }

  endings
}

// Opens an interval, and ends those that are out of its reach. If it's open, it ends first itself.
pub fn Window.open(edit self, number: Int, is_new: Bool) -> List<Ending> {
  var endings = @end_through(if @intervals.has(number) { number } else { number - @reach - 1 })

  // The stream has gone back from these, so they may be from a wrong clock, and earn no savings.
  while @first_after(number + @reach) is some(later) { endings.push(@end(later, may_save: false)) }

  _ = @intervals.put(number, is_new)
  endings
}

// Ends them all, for good.
pub fn Window.finish(edit self) -> List<Ending> {
  @intervals.iter().map((number, is_new) => {
    Ending { number, idle_before: @gaps.decide(number, is_new, may_save: true) }
  })
}
