// Why no more empty intervals are saved than were leapt over.
part of window

// Only the empty intervals after this one can still be saved.
spec fn Window.decided_through(self) -> IntervalNumber {
  @gaps.latest else ((@opened.first() else 0) - @reach)
}

spec fn count_after(entries: [Entry<IntervalNumber, Bool>], number: IntervalNumber) -> Int {
  entries.count(entry => entry.key > number)
}

// Says whether all the empty intervals that are still to be decided could be saved too.
spec fn Window.has_room_to_save(self) -> Bool {
  latest = @latest_opened
  decided = @decided_through()
  empty = latest - decided - count_after(@intervals.entries(), decided)
  @gaps.ledger.saved + empty <= skipped_intervals(@opened) + @reach
    and decided <= latest
    and (every entry in @intervals.entries() { entry.key <= latest })
    and if @gaps.latest is none {
      @has(decided + @reach) and every entry in @intervals.entries() { decided <= entry.key }
    }
}

proof fn few_between(
  entries: [Entry<IntervalNumber, Bool>],
  low: IntervalNumber,
  high: IntervalNumber,
) {
  require entries.strictly_sorted((a, b) => a.key < b.key), low <= high
  claim count_after(entries, low) <= count_after(entries, high) + high - low

  if entries.size > 0 {
    few_between(entries[1..], entries[0].key.clamp(low, high), high)
  }
}
