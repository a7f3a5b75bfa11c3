import ./line_queue { Tally }

// A line's position is its index in the list.
fn backlog_of(lines: [(Level, Size)], ceiling: Size = 1000) -> Backlog {
  var backlog = Backlog(ceiling)
  for start, (level, size) in lines { _ = backlog.add(level, Span { position: start, size }) }
  backlog
}

// Passes all that fits, and returns the positions of all the lines that have passed.
fn Backlog.spend(edit self, bytes: Int) -> List<Int> {
  var room = bytes
  while @pass_next(room) is some(size) { room -= size }
  var spans = List<Span>()
  @list_passed(edit spans)
  spans.map(span => Int(span.position)).sorted()
}

test "severe lines pass first, and then the earliest" {
  var backlog = backlog_of([(:debug, 10), (:info, 10), (:info, 10), (:error, 10)])
  expect backlog.spend(25) == [1, 3]
  expect backlog.queues[Int(Level.info)].suppressed() == Tally { lines: 1, bytes: 10 }
}

test "an error that doesn't fit holds back debug lines, but not other errors" {
  var backlog = backlog_of([(:debug, 1), (:error, 100), (:error, 10)])
  expect backlog.spend(50) == [2]
}

test "a line that didn't fit gets another try after a rewind" {
  var backlog = backlog_of([(:debug, 1), (:error, 100), (:error, 10)])
  expect backlog.spend(50) == [2]
  backlog.rewind()
  expect backlog.spend(101) == [0, 1, 2]
  expect backlog.is_all_passed()
}

test "everything can pass at once" {
  var backlog = backlog_of([(:trace, 5), (:fatal, 7)])
  backlog.pass_all()
  expect backlog.spend(0) == [0, 1]
  expect backlog.passed_bytes == 12
}

test "a flood is counted, but little of it is held" {
  backlog = backlog_of(List.filled(5000, (Level.info, Size(100))))
  expect backlog.queues[Int(Level.info)].held.size == 11
  expect backlog.queues[Int(Level.info)].suppressed() == Tally { lines: 5000, bytes: 500_000 }
}

type SmallSize = Int where 1 <= it <= 12

test "the lines that aren't held would not have passed" (
  sizes: List<SmallSize>,
  first: SmallSize,
  second: SmallSize,
) {
  lines = sizes.map(size => (Level.info, Size(size)))
  var thrifty = backlog_of(lines, ceiling: first + second), roomy = backlog_of(lines, 1 << 40)
  for bytes in [first, second] {
    expect thrifty.spend(bytes) == roomy.spend(bytes)
    thrifty.rewind()
    roomy.rewind()
  }
}
