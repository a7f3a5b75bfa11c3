import ./line_queue { Tally }

// Each line's start is its position in the list.
fn backlog_of(lines: [(Level, Size)]) -> Backlog {
  var backlog = Backlog.new()
  for start, (level, size) in lines { backlog.add(level, Span { start, size }) }
  backlog
}

// Passes all that fits, and returns the positions of all the lines that have passed.
fn Backlog.spend(edit self, bytes: Int) -> List<Int> {
  var room = bytes
  while @pass_next(room) is some(size) { room -= size }
  @passed_spans().map(span => Int(span.start)).sorted()
}

test "severe lines pass first, and then the earliest" {
  var backlog = backlog_of([(:debug, 10), (:info, 10), (:info, 10), (:error, 10)])
  expect backlog.spend(25) == [1, 3]
  expect backlog.queues[Int(Level.info)].suppressed() == Tally { lines: 1, bytes: 10 }
}

test "an error that doesn't fit holds back debug lines, but not other errors" {
  var backlog = backlog_of([(:debug, 1), (:error, 100), (:error, 10)])
  expect backlog.spend(50) == [2]
}

test "a line that didn't fit gets another try after a rewind" {
  var backlog = backlog_of([(:debug, 1), (:error, 100), (:error, 10)])
  expect backlog.spend(50) == [2]
  backlog.rewind()
  expect backlog.spend(101) == [0, 1, 2]
  expect backlog.is_all_passed()
}

test "everything can pass at once" {
  var backlog = backlog_of([(:trace, 5), (:fatal, 7)])
  backlog.pass_all()
  expect backlog.spend(0) == [0, 1]
  expect backlog.passed_bytes == 12
}
