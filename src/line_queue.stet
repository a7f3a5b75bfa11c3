// The lines that one service logged at one level in one interval, and which of them have passed.

// Where a line is in the interval's text. Its size includes its line ending.
pub data Span { start: Size, size: Size }

pub data HeldLine { span: Span, is_passed: Bool }
pub data Tally { lines: Int = 0, bytes: Int = 0 }

pub type LineQueue {
  pub readonly held: List<HeldLine> = [],
  pub readonly read: Tally = Tally {},
  pub readonly passed: Tally = Tally {},
  cursor: Size = 0,  // Lines before this one have passed, or didn't fit.
}
  claim @read.lines == @held.size and @read.bytes == @held.sum(line => line.span.size)
  claim @passed.lines == @held.count(line => line.is_passed)
  claim @passed.bytes == @held.sum(line => if line.is_passed { line.span.size } else { 0 })

pub fn LineQueue.new() -> LineQueue { LineQueue {} }

fn Tally.add(edit self, size: Size) {
  @lines += 1
  @bytes += size
}

pub fn LineQueue.add(edit self, span: Span) {
  @read.add(span.size)
  @held.push(HeldLine { span, is_passed: false })
}

pub fn LineQueue.suppressed(self) -> Tally {
  // Each line that was read has either passed or is counted here.
  claim @held.count(line => line.is_passed) + result.lines == @read.lines
  claim @passed.bytes + result.bytes == @read.bytes

  Tally { lines: @read.lines - @passed.lines, bytes: @read.bytes - @passed.bytes }
}

pub fn LineQueue.is_all_passed(self) -> Bool { @passed.lines == @read.lines }

pub fn LineQueue.pass_all(edit self) {
  claim @passed == @read and @read == old @read

  for edit line in @held { line.is_passed = true }
  @passed = @read
}

// Passes the earliest waiting line that fits in `room`, and returns its size. A line that doesn't
// fit isn't tried again until `rewind`, so rewind whenever there's more room than before.
pub fn LineQueue.pass_next(edit self, room: Int) -> Size? {
  claim @read == old @read
  claim if result is some(size) {
    size <= room and @passed.bytes == old @passed.bytes + size and @passed.lines > old @passed.lines
  } else {
    @passed == old @passed
  }

  while @cursor < @held.size {
    at = @cursor
    @cursor += 1
    size = @held[at].span.size
    if not @held[at].is_passed and size <= room {
      @held[at].is_passed = true
      @passed.add(size)
      return size
    }
  }

  none
}

pub fn LineQueue.rewind(edit self) { @cursor = 0 }
