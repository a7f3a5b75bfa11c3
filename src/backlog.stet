// One service's lines in one interval. It lets them pass from the most severe to the least.
import ./line_queue { LineQueue, Span }
import ./log_line { Level }

pub type Backlog {
  pub readonly queues: List<LineQueue>,  // one for each Level, in its order
  pub readonly ceiling: Size,            // No more bytes than this can ever pass.
  pub readonly read_bytes: Int = 0,
  pub readonly passed_bytes: Int = 0,
}
  claim @queues.size == Level.all.size
  claim every queue in @queues { queue.ceiling == @ceiling }
  claim @read_bytes == @queues.sum(queue => queue.read.bytes)
  claim @passed_bytes == @queues.sum(queue => queue.passed.bytes)
  // No line passes unless all of the more severe lines do.
  claim every lower in 0..@queues.size {
    every higher in lower + 1..@queues.size {
      @queues[lower].passed.lines == 0 or @queues[higher].is_all_passed()
    }
  }

pub fn Backlog.new(ceiling: Size) -> Backlog {
  Backlog { queues: List.filled(Level.all.size, LineQueue(ceiling)), ceiling }
}

// Counts the line, and returns whether its text is needed, because it may pass.
pub fn Backlog.add(edit self, level: Level, span: Span) -> Bool {
  require @queues.all(queue => queue.passed.lines == 0)

  @read_bytes += span.size
  @queues[Int(level)].add(span)
}

pub fn Backlog.is_empty(self) -> Bool { @queues.all(queue => queue.read.lines == 0) }

pub fn Backlog.is_all_passed(self) -> Bool { @queues.all(queue => queue.is_all_passed()) }

pub fn Backlog.pass_all(edit self) {
  require @read_bytes <= @ceiling
  claim @is_all_passed()
  claim @read_bytes == old @read_bytes and @passed_bytes == @read_bytes

  for edit queue in @queues { queue.pass_all() }
  @passed_bytes = @read_bytes
}

// Passes the earliest line that fits in `room`, of the most severe that are waiting, and returns
// its size. As with a LineQueue, rewind whenever there's more room than before.
pub fn Backlog.pass_next(edit self, room: Int) -> Size? {
  claim @read_bytes == old @read_bytes
  claim @passed_bytes == old @passed_bytes + (result else 0)
  claim if result is some(size) { size <= room }
  claim if old @is_all_passed() { @is_all_passed() }

  level = try @queues.find_last_where(queue => not queue.is_all_passed())
  size = try @queues[level].pass_next(room)
  @passed_bytes += size
  size
}

pub fn Backlog.rewind(edit self) {
  for edit queue in @queues { queue.rewind() }
}

pub fn Backlog.passed_spans(self) -> List<Span> {
  var spans = List<Span>()
  for queue in @queues {
    for line in queue.held {
      if line.is_passed { spans.push(line.span) }
    }
  }

  spans
}
