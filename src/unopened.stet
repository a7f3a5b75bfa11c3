// The intervals that have never been opened, kept as runs of consecutive numbers.
import sorted { SortedMap }

// No timestamp comes near this, so the runs at the two ends are always the longest.
const horizon = 1 << 60

// This many of the longest runs are always remembered. Shorter ones may count as opened.
const kept_runs = 10_000

pub type Unopened {
  runs: SortedMap<Int, Int>,  // from each run's last interval to its first
}

pub fn Unopened.new() -> Unopened {
  var runs = SortedMap<Int, Int>.new()
  _ = runs.put(horizon, -horizon)
  Unopened { runs }
}

// The first and last intervals of the run that has this one, or else of the next run.
fn Unopened.run_from(self, number: Int) -> (Int, Int) {
  var later = @runs.iter().at_least(number)
  run = later.next() else panic("the last run goes beyond any timestamp")
  (run.value, run.key)
}

// Of runs that are equally long, the earliest go first, since late lines are usually recent.
fn Unopened.forget_shortest(edit self) {
  ranks = @runs.iter().map((last, first) => (last - first, last)).sorted()
  least_kept = ranks[ranks.size - kept_runs]
  @runs.retain((last, first) => (last - first, last) >= least_kept)
}

// Opens the interval, or returns false if that has been done before.
pub fn Unopened.open(edit self, number: Int) -> Bool {
  (first, last) = @run_from(number)
  if number < first { return false }

  // Runs are forgotten many at a time, to spread the cost. The one that's being split is taken out
  // first, since the stream is moving through it, and its clock would stop if that were forgotten.
  _ = @runs.remove(last)
  if @runs.size >= 2 * kept_runs { @forget_shortest() }
  if first < number { _ = @runs.put(number - 1, first) }
  if number < last { _ = @runs.put(last, number + 1) }
  true
}

// Opens the first unopened interval after this one, and returns it.
pub fn Unopened.open_next(edit self, after: Int) -> Int {
  (first, _) = @run_from(after + 1)
  next = max(first, after + 1)
  _ = @open(next)
  next
}
