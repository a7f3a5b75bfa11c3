// What a filter has done since it started, and how much its timestamps allow. Only proofs use
// this, so it takes no time or memory.
import ./numbering { IntervalNumber }

pub spec data History {
  stamps: List<IntervalNumber> = [],  // the interval that each timestamp was in
  ended: Int = 0,                     // intervals
  // Only lines have ended intervals so far, and not a timer or the end of the input.
  is_led_by_lines: Bool = true,
  is_finished: Bool = false,
}

pub spec fn History.with_ended(self, intervals: Int) -> History {
  History { ..self, ended: @ended + intervals }
}

// The intervals that have brought an allowance.
pub spec data Totals {
  ended: Int = 0,
  idle: Int = 0,    // empty ones between timestamps, which were saved
  silent: Int = 0,  // empty ones that a pipe saved before its first timestamp
}

pub spec fn Totals.with_ended(self, intervals: Int, idle: Int) -> Totals {
  Totals { ..self, ended: @ended + intervals, idle: @idle + idle }
}

// The intervals that have been decided, in that order, and the number of empty ones that were
// saved.
pub spec data Ledger { decided: List<IntervalNumber> = [], saved: Int = 0 }

// The span runs from the first interval to the latest. An interval in it counts once if it has been
// decided, and once if it has been saved.
pub spec fn Ledger.counted(self) -> Int {
  first = @decided.first() else return 0
  @decided.count(number => number >= first) + @saved
}

// Says whether saving so many empty intervals would keep that count within the span's length.
pub spec fn Ledger.may_save(self, idle: Int) -> Bool {
  idle == 0
    or (@decided.first() is some(first) and @counted() + idle <= latest_of(@decided) - first + 1)
}

// The number of distinct intervals, or one if there are none.
pub spec fn named_intervals(stamps: [IntervalNumber]) -> Int {
  claim result >= 1

  if stamps.size <= 1 { return 1 }
  earlier = stamps[..stamps.size - 1]
  named_intervals(earlier) + Int(not earlier.has(stamps[stamps.size - 1]))
}

pub spec fn latest_of(stamps: [IntervalNumber]) -> IntervalNumber {
  claim every stamp in stamps { stamp <= result }
  claim stamps.is_empty() or stamps.has(result)

  last = stamps.last() else return 0
  if stamps.size == 1 { last } else { max(latest_of(stamps[..stamps.size - 1]), last) }
}

// The number of intervals that lines leapt over, when they went beyond all the lines before them.
pub spec fn skipped_intervals(stamps: [IntervalNumber]) -> Int {
  if stamps.size <= 1 { return 0 }
  earlier = stamps[..stamps.size - 1]
  skipped_intervals(earlier) + max(stamps[stamps.size - 1] - latest_of(earlier) - 1, 0)
}

// Says whether no line is more than `reach` intervals before any line above it.
pub spec fn is_on_time(stamps: [IntervalNumber], reach: Int) -> Bool {
  if stamps.size <= 1 { return true }
  earlier = stamps[..stamps.size - 1]
  is_on_time(earlier, reach) and stamps[stamps.size - 1] >= latest_of(earlier) - reach
}

// In time order, named and skipped intervals come to just those from the first line's to the
// last's.
pub proof fn time_order_counts_each_once(stamps: [IntervalNumber]) {
  require stamps.size > 0, stamps.sorted((a, b) => a < b)
  claim named_intervals(stamps) + skipped_intervals(stamps)
    == stamps[stamps.size - 1] - stamps[0] + 1

  if stamps.size > 1 { time_order_counts_each_once(stamps[..stamps.size - 1]) }
}
