// The intervals that are open. Those that end together do so from the earliest to the latest.
// Interval 0 is open from the start, for the first timestamp and any lines before it.
part proofs/window

import sorted { Entry, SortedMap }
import ./gaps { Gaps }
import ./history { latest_of, skipped_intervals }
import ./numbering { IntervalNumber }
import ./units { Count }

// The end of an interval, and the number of empty ones just before it whose shares are saved.
pub data Ending { number: IntervalNumber, idle_before: Count }

pub type Window {
  pub readonly reach: Count,  // the wait in intervals
  // Each is true if it's open for the first time.
  pub readonly intervals: SortedMap<IntervalNumber, Bool>,
  pub readonly latest_opened: IntervalNumber = 0,
  pub readonly gaps: Gaps = Gaps(),
  pub readonly opened: ProofOnly<List<IntervalNumber>> = proof_only([0]),
}
  claim @intervals.is_valid()
  claim @opened.size > 0 and @latest_opened == latest_of(@opened)
  claim @has_room_to_save()

pub spec fn Window.has(self, number: IntervalNumber) -> Bool { @intervals.has(number) }

pub spec fn Window.saved(self) -> Int {
  // Only intervals that were leapt over, or are within the wait before the first, are ever saved.
  claim result <= skipped_intervals(@opened) + @reach by {
    few_between(@intervals.entries(), @decided_through(), @latest_opened)
  }

  @gaps.ledger.saved
}

// Says whether the interval is in rule 9's ledger, or will be when it ends.
pub spec fn Window.counts(self, number: IntervalNumber) -> Bool {
  @intervals.get(number) == true or @gaps.ledger.decided.has(number)
}

// Says whether these endings are in order, and the ledger has all that they save.
pub spec fn Window.has_recorded(self, before: Window, endings: [Ending]) -> Bool {
  endings.strictly_sorted((a, b) => a.number < b.number)
    and @saved() == before.saved() + endings.sum(ending => ending.idle_before)
    and every number: IntervalNumber {
      if before.counts(number) { @counts(number) }
    }
}

pub spec fn is_ended(endings: [Ending], number: IntervalNumber) -> Bool {
  endings.any(ending => ending.number == number)
}

pub fn Window.new(reach: Count) -> Window {
  var intervals = SortedMap<IntervalNumber, Bool>.new()
  _ = intervals.put(0, true)
  Window { reach, intervals }
}

pub fn Window.has_wait(self) -> Bool { @reach > 0 }

pub fn Window.last_open(self) -> IntervalNumber? {
  claim if result is some(latest) { @has(latest) } else { @intervals.size == 0 }
  claim every number: IntervalNumber {
    if @has(number) { result is some(latest) and number <= latest }
  }

  @intervals.last()?.key
}

fn Window.first_after(self, number: IntervalNumber) -> IntervalNumber? {
  claim if result is some(next) { next > number and @has(next) }
  claim every entry in @intervals.entries() {
    entry.key <= number or (result is some(next) and next <= entry.key)
  }

  var later = @intervals.iter().greater_than(number)
  later.next()?.key
}

fn Window.end(edit self, number: IntervalNumber, may_save: Bool) -> Ending {
  proved require if may_save {
    every entry in @intervals.entries() { number <= entry.key }
  }

  claim result.number == number and @has_recorded(old self, [result])
  claim @intervals.size == old @intervals.size - 1
  claim every other: IntervalNumber { @has(other) == (other != number and (old self).has(other)) }
  claim @gaps.latest is not none

  spec before = @decided_through()
  proof if before <= number { few_between(@intervals.entries(), before, number) }
  is_new = @intervals.remove(number) else panic("only an open interval ends")
  Ending { number, idle_before: @gaps.decide(number, is_new, may_save) }
}

// Ends this interval and all earlier ones.
pub fn Window.end_through(edit self, last: IntervalNumber, may_save: Bool) -> List<Ending> {
  claim @has_recorded(old self, result) and @intervals.size + result.size == old @intervals.size
  claim every number: IntervalNumber { @has(number) == ((old self).has(number) and number > last) }
  claim every ending in result { ending.number <= last }
  claim every number: IntervalNumber {
    is_ended(result, number) == ((old self).has(number) and number <= last)
  }

  var endings = List<Ending>()
  while @intervals.first()?.key is some(number) and number <= last {
    invariant @has_recorded(old self, endings)
    invariant @intervals.size + endings.size == old @intervals.size
    invariant every other: IntervalNumber {
      (old self).has(other) == (@has(other) or is_ended(endings, other))
    }

    invariant every ending in endings {
      ending.number <= last and every other: IntervalNumber {
        if @has(other) { ending.number < other }
      }
    }

    endings.push(@end(number, may_save))
  }

  endings
}

// Says whether opening `number` ends `other`.
pub spec fn Window.gives_way(self, other: IntervalNumber, number: IntervalNumber) -> Bool {
  @has(other) and (other == number or other < number - @reach or other > number + @reach)
}

// Opens an interval, and ends those that are out of its reach. If it's open, it ends first itself.
pub fn Window.open(edit self, number: IntervalNumber, is_new: Bool) -> List<Ending> {
  proved require if @has(number) { @reach == 0 }
  claim @has_recorded(old self, result) and @intervals.size + result.size == old @intervals.size + 1
  claim every other: IntervalNumber {
    is_ended(result, other) == (old self).gives_way(other, number)
  }

  claim every other: IntervalNumber {
    @has(other)
      == (other == number or ((old self).has(other) and not (old self).gives_way(other, number)))
  }

  claim @opened == old @opened + [number] and if is_new { @counts(number) }

  last = if @intervals.has(number) { number } else { number - @reach - 1 }
  var endings = @end_through(last, may_save: true)

  // The stream has gone back from these, so they may be from a wrong clock, and earn no savings.
  while @first_after(number + @reach) is some(later) {
    invariant @has_recorded(old self, endings)
    invariant @intervals.size + endings.size == old @intervals.size
    invariant every other: IntervalNumber {
      (old self).has(other) == (@has(other) or is_ended(endings, other))
    }

    invariant every other: IntervalNumber {
      if @has(other) { other > last }
    }

    invariant every ending in endings {
      ending.number <= last
        or (ending.number > number + @reach and every other: IntervalNumber {
          if @has(other) { other <= number + @reach or ending.number < other }
        })
    }

    endings.push(@end(later, may_save: false))
  }

  _ = @intervals.put(number, is_new)
  @latest_opened = max(@latest_opened, number)
  @opened = proof_only(@opened + [number])
  endings
}
