// The intervals that have never been opened, kept as runs of consecutive numbers.
import sorted { SortedMap }
import ./numbering { IntervalNumber }
import ./units { Count }

// No timestamp's interval comes near this, so the runs at the two ends are always the longest.
pub const horizon = 1 << 61

// This many of the longest runs are always remembered. Shorter ones may count as opened.
const kept_runs = 10_000

pub type Unopened {
  runs: SortedMap<IntervalNumber, IntervalNumber>,  // from each run's last interval to its first
  // No run is forgotten while it's this near the interval that's opened.
  pub readonly reach: Count,
}
  claim @runs.is_valid()
  // No run is empty, and no two overlap.
  claim every run in @runs.entries() { run.value <= run.key }
  claim every earlier in @runs.entries() {
    every later in @runs.entries() {
      if earlier.key < later.key { earlier.key < later.value }
    }
  }

pub spec fn Unopened.has(self, number: IntervalNumber) -> Bool {
  @runs.entries().any(run => run.value <= number <= run.key)
}

pub spec fn Unopened.has_all_after(self, number: IntervalNumber) -> Bool {
  @runs.get(horizon) is some(first) and first <= number + 1
}

// Says whether there are too few runs for any to be forgotten.
pub spec fn Unopened.has_room(self) -> Bool { @runs.size <= 10_000 }

pub fn Unopened.new(reach: Count) -> Unopened {
  claim every number in -horizon..=horizon { result.has(number) }
  claim result.has_all_after(-horizon) and result.reach == reach

  var runs = SortedMap<IntervalNumber, IntervalNumber>.new()
  _ = runs.put(horizon, -horizon)
  Unopened { runs, reach }
}

// The first and last intervals of the run that has this one, or else of the next run.
fn Unopened.run_from(self, number: IntervalNumber) -> (IntervalNumber, IntervalNumber) {
  claim result.1 >= number
  claim @runs.entries().any(run => run.value == result.0 and run.key == result.1)
  claim every run in @runs.entries() { run.key < number or run.key >= result.1 }

  var later = @runs.iter().at_least(number)
  run = later.next() else panic("the last run goes beyond any timestamp")
  (run.value, run.key)
}

// Of runs that are equally long, the earliest go first, since late lines are usually recent.
fn Unopened.forget_shortest(edit self, opened: IntervalNumber) {
  claim every run in @runs.entries() { (old @runs).entries().has(run) }
  claim @runs.get(horizon) == (old @runs).get(horizon)
  claim every run in (old @runs).entries() {
    if run.value <= opened + @reach and opened - @reach <= run.key { @runs.entries().has(run) }
  }

  ranks = @runs.iter().map((last, first) => (last - first, last)).sorted()
  least_kept = ranks[ranks.size - kept_runs]
  (near_first, near_last) = (opened - @reach, opened + @reach)
  @runs.retain((last, first) => {
    is_near = first <= near_last and near_first <= last
    is_near or last == horizon or (last - first, last) >= least_kept
  })
}

// Opens the interval, or returns false if that has been done before.
pub fn Unopened.open(edit self, number: IntervalNumber) -> Bool {
  claim result == (old self).has(number)
  claim not @has(number)
  claim every other: IntervalNumber {
    if @has(other) { (old self).has(other) }
  }

  claim every other: IntervalNumber {
    if other != number and (old self).has_room() and (old self).has(other) { @has(other) }
  }

  // However many runs there are, neither those within reach nor the last one are forgotten.
  claim every other in number - @reach..=number + @reach {
    if other != number and (old self).has(other) { @has(other) }
  }

  claim every later in number..horizon {
    if (old self).has_all_after(later) { @has_all_after(later) }
  }

  (first, last) = @run_from(number)
  if number < first { return false }

  // Runs are forgotten many at a time, to spread the cost. The one that's being split is taken out
  // first, since the stream is moving through it, and its clock would stop if that were forgotten.
  _ = @runs.remove(last)
  prove every run in @runs.entries() { run.key < first or last < run.value }
  if @runs.size >= 2 * (kept_runs + @reach) { @forget_shortest(number) }
  prove every run in @runs.entries() { run.key < first or last < run.value }
  if first < number { _ = @runs.put(number - 1, first) }
  if number < last { _ = @runs.put(last, number + 1) }
  true
}

// Opens the first unopened interval after this one, and returns it.
pub fn Unopened.open_next(edit self, after: IntervalNumber) -> IntervalNumber {
  claim result > after and (old self).has(result) and not @has(result)
  claim every other: IntervalNumber {
    if @has(other) { (old self).has(other) }
  }

  (first, _) = @run_from(after + 1)
  next = max(first, after + 1)
  _ = @open(next)
  next
}
