// One service's lines in one interval. It lets them pass from the most severe to the least.
import ./line_queue { LineQueue, Span, Tally }
import ./log_line { Level }

pub type Backlog {
  pub readonly queues: List<LineQueue>,  // one for each Level, in its order
  pub readonly ceiling: Size,            // No more bytes than this can ever pass.
  pub readonly read_bytes: Int = 0,
  pub readonly passed_bytes: Int = 0,
}
  claim @queues.size == Level.all.size
  claim every queue in @queues { queue.ceiling == @ceiling }
  claim @read_bytes == @queues.sum(queue => queue.read.bytes)
  claim @passed_bytes == @queues.sum(queue => queue.passed.bytes) and @passed_bytes >= 0
  // No line passes unless all of the more severe lines do.
  claim every lower in 0..@queues.size {
    every higher in lower + 1..@queues.size {
      @queues[lower].passed.lines == 0 or @queues[higher].is_all_passed()
    }
  }

// What has been counted at each level, and where the held lines are. Passing lines doesn't change
// it.
pub spec fn Backlog.input(self) -> [(Tally, List<Span>)] {
  @queues.map(queue => (queue.read, queue.spans()))
}

pub spec fn Backlog.counted(self, level: Level) -> Tally { @queues[Int(level)].read }

pub spec fn Backlog.times_held(self, span: Span) -> Int {
  claim if @is_empty() { result == 0 }

  @input().sum(((_, spans)) => spans.count_of(span))
}

pub spec fn Backlog.times_marked(self, span: Span) -> Int {
  claim 0 <= result <= @times_held(span)

  @queues.sum(queue => queue.marked_spans().count_of(span))
}

// Says whether each held line that's waiting is too long for `room`, or is behind a more severe
// one.
pub spec fn Backlog.is_stuck(self, room: Int) -> Bool {
  every level, queue in @queues {
    queue.is_stuck(room)
      or any higher in level + 1..@queues.size { not @queues[higher].is_all_passed() }
  }
}

pub spec fn Backlog.is_ready(self, room: Int) -> Bool {
  every queue in @queues { queue.is_ready(room) }
}

pub spec fn Backlog.is_rewound(self) -> Bool { @queues.all(queue => queue.is_rewound()) }

pub fn Backlog.new(ceiling: Size) -> Backlog {
  claim result.is_empty() and result.passed_bytes == 0

  Backlog { queues: List.filled_by(Level.all.size, _ => LineQueue(ceiling)), ceiling }
}

// Counts the line, and returns whether its text is needed, because it may pass.
pub fn Backlog.add(edit self, level: Level, span: Span) -> Bool {
  require @queues.all(queue => queue.passed.lines == 0)
  claim every other: Level {
    @counted(other).has_more((old self).counted(other), Int(other == level), span.size)
  }

  claim every other: Span {
    @times_held(other) == (old self).times_held(other) + Int(result and other == span)
  }

  @read_bytes += span.size
  @queues[Int(level)].add(span)
}

pub fn Backlog.is_empty(self) -> Bool { @queues.all(queue => queue.read.lines == 0) }

pub fn Backlog.is_all_passed(self) -> Bool { @queues.all(queue => queue.is_all_passed()) }

pub fn Backlog.pass_all(edit self) {
  require @read_bytes <= @ceiling
  claim @is_all_passed() and @input() == (old self).input()
  claim @read_bytes == old @read_bytes and @passed_bytes == @read_bytes

  for edit queue in @queues { queue.pass_all() }
  @passed_bytes = @read_bytes
}

// Passes the earliest line that fits in `room`, of the most severe that are waiting, and returns
// its size. As with a LineQueue, rewind whenever there's more room than before.
pub fn Backlog.pass_next(edit self, room: Int) -> Size? {
  claim @read_bytes == old @read_bytes and @input() == (old self).input()
  claim @passed_bytes == old @passed_bytes + (result else 0)
  claim if result is some(size) { size <= room }
  claim if old @is_all_passed() { @is_all_passed() }
  claim if (old self).is_ready(room) { @is_ready(room) and (result is not none or @is_stuck(room)) }

  level = try @queues.find_last_where(queue => not queue.is_all_passed())
  size = try @queues[level].pass_next(room)
  @passed_bytes += size
  size
}

pub fn Backlog.rewind(edit self) {
  claim @input() == (old self).input() and @is_rewound()

  for edit queue in @queues { queue.rewind() }
}

pub fn Backlog.list_passed(self, edit spans: List<Span>) {
  claim every span: Span {
    spans.count_of(span) == (old spans).count_of(span) + @times_marked(span)
  }

  claim spans.sum(span => span.size) == (old spans).sum(span => span.size) + @passed_bytes

  for at, queue in @queues {
    invariant spans.sum(span => span.size)
      == (old spans).sum(span => span.size) + @queues[..at].sum(each => each.passed.bytes)

    queue.list_passed(edit spans)
  }
}
