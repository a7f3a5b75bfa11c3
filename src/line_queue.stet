// The lines that one service logged at one level in one interval, and which of them have passed.

// Where a line is in the spool. Its size includes its line ending.
pub data Span { position: Size, size: Size }

pub data HeldLine { span: Span, is_passed: Bool }
pub data Tally { lines: Int = 0, bytes: Int = 0 }

pub type LineQueue {
  pub readonly ceiling: Size,              // No more bytes than this can ever pass.
  pub readonly held: List<HeldLine> = [],  // the lines that have a chance to pass
  pub readonly read: Tally = Tally {},
  pub readonly passed: Tally = Tally {},
  cursor: Size = 0,  // Lines before this one have passed, or didn't fit.
  // The sizes of the shortest lines so far, as few as add up to more than the ceiling.
  shortest: Heap<Size> = Heap(),
  shortest_bytes: Int = 0,
}
  claim @held.size <= @read.lines and @shortest_bytes <= @read.bytes
  claim @held.sum(line => line.span.size) <= @read.bytes
  claim if @read.lines == 0 { @read.bytes == 0 }
  // Up to the ceiling, every line is held.
  claim if @read.bytes <= @ceiling {
    @read.lines == @held.size and @read.bytes == @held.sum(line => line.span.size)
  }
  claim @passed.lines == @held.count(line => line.is_passed)
  claim @passed.bytes == @held.sum(line => if line.is_passed { line.span.size } else { 0 })

// What was read and isn't marked to pass.
pub spec fn LineQueue.lost_lines(self) -> Int { @read.lines - @held.count(line => line.is_passed) }

pub spec fn LineQueue.lost_bytes(self) -> Int {
  @read.bytes - @held.sum(line => if line.is_passed { line.span.size } else { 0 })
}

pub spec fn LineQueue.spans(self) -> [Span] { @held.map(line => line.span) }

pub spec fn LineQueue.marked_spans(self) -> [Span] {
  claim every span: Span { result.count_of(span) <= @spans().count_of(span) }
  claim result.sum(span => span.size) == @passed.bytes

  @held.filter(line => line.is_passed).map(line => line.span)
}

// Says whether no held line that's still waiting would fit in `room`.
pub spec fn LineQueue.is_stuck(self, room: Int) -> Bool {
  claim if @is_all_passed() { result }

  every line in @held { line.is_passed or line.span.size > room }
}

// The same, for just the lines that won't be tried again.
pub spec fn LineQueue.is_ready(self, room: Int) -> Bool {
  claim if @is_all_passed() { result }

  every at, line in @held { at >= @cursor or line.is_passed or line.span.size > room }
}

pub spec fn LineQueue.is_rewound(self) -> Bool { @cursor == 0 }

pub fn LineQueue.new(ceiling: Size) -> LineQueue { LineQueue { ceiling } }

// Says whether this is `before` with so many more lines of this size.
pub spec fn Tally.has_more(self, before: Tally, lines: Int, size: Int) -> Bool {
  @lines == before.lines + lines and @bytes == before.bytes + lines * size
}

fn Tally.add(edit self, size: Size) {
  @lines += 1
  @bytes += size
}

fn is_longer(a: Size, b: Size) -> Bool { a > b }

// A line only passes after every earlier one that's no longer. If those alone are over the ceiling,
// it has no chance.
fn LineQueue.is_hopeless(self, size: Size) -> Bool {
  @shortest_bytes > @ceiling and @shortest.peek() is some(longest) and size >= longest
}

// Counts the line, and returns whether it's held. Most of a flood isn't, so it takes little memory.
pub fn LineQueue.add(edit self, span: Span) -> Bool {
  claim @read.lines == old @read.lines + 1 and @read.bytes == old @read.bytes + span.size
  claim @spans() == if result { (old self).spans() + [span] } else { (old self).spans() }

  is_held = not @is_hopeless(span.size)
  @read.add(span.size)
  if not is_held { return false }

  @held.push(HeldLine { span, is_passed: false })
  @shortest.push(span.size, is_longer)
  @shortest_bytes += span.size
  while @shortest.peek() is some(longest) and @shortest_bytes - longest > @ceiling {
    @shortest_bytes -= longest
    @shortest.pop(is_longer)
  }

  true
}

pub fn LineQueue.suppressed(self) -> Tally {
  // Each line that was read has either passed or is counted here.
  claim @held.count(line => line.is_passed) + result.lines == @read.lines
  claim @passed.bytes + result.bytes == @read.bytes

  Tally { lines: @read.lines - @passed.lines, bytes: @read.bytes - @passed.bytes }
}

pub fn LineQueue.is_all_passed(self) -> Bool { @passed.lines == @read.lines }

pub fn LineQueue.pass_all(edit self) {
  proved require @read.bytes <= @ceiling
  claim @passed == @read and @read == old @read and @spans() == (old self).spans()

  for edit line in @held { line.is_passed = true }
  @passed = @read
}

// Passes the earliest waiting line that fits in `room`, and returns its size. A line that doesn't
// fit isn't tried again until `rewind`, so rewind whenever there's more room than before.
pub fn LineQueue.pass_next(edit self, room: Int) -> Size? {
  claim @read == old @read and @spans() == (old self).spans()
  claim if result is some(size) {
    size <= room and @passed.bytes == old @passed.bytes + size and @passed.lines > old @passed.lines
  } else {
    @passed == old @passed
  }

  claim if (old self).is_ready(room) { @is_ready(room) and (result is not none or @is_stuck(room)) }

  while @cursor < @held.size {
    at = @cursor
    @cursor += 1
    size = @held[at].span.size
    if not @held[at].is_passed and size <= room {
      @held[at].is_passed = true
      @passed.add(size)
      return size
    }
  }

  none
}

pub fn LineQueue.rewind(edit self) { @cursor = 0 }

pub fn LineQueue.list_passed(self, edit spans: List<Span>) {
  claim spans == old spans + @marked_spans()

  for line in @held {
    if line.is_passed { spans.push(line.span) }
  }
}
