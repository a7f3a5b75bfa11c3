// Keeps the held lines in their input order, and writes each one as soon as it and all before it
// have been decided. A line's position is the number of lines that were held before it.
import ./line_queue { Span }
import ./numbering { IntervalNumber }

// A waiting line has the number of the interval that it's counted in.
pub type Fate = waiting(IntervalNumber) | passed | lost

// The text of an interval's notices, and the number in the input of the line that they come after.
pub data NoticeText { line_number: Int, text: List<u8> }

// Its notices are those whose place is after this line, and before the next one that's held.
data Slot { size: Size, fate: Fate, notices: List<NoticeText> = [] }

// The same with its text, which only proofs keep.
pub spec data SpooledLine { text: List<u8>, fate: Fate, notices: List<NoticeText> = [] }

pub type Spool {
  pub readonly start: Size = 0,      // the position of the first line that hasn't been written
  pub readonly end: Size = 0,        // the position that the next line will have
  slots: Deque<Slot> = Deque(),      // for the lines from there on
  pub readonly text: List<u8> = [],  // ends with those lines
  text_start: Size = 0,
  pub readonly output: List<u8> = [],
  pub readonly lines: ProofOnly<List<SpooledLine>> = proof_only([]),  // all that were ever held
  taken: ProofOnly<List<u8>> = proof_only([]),
}
  claim @lines.size == @end and @end == @start + @slots.size and @text_start <= @text.size
  claim every at, slot in @slots.items() { slot.stands_for(@lines[@start + at]) }
  claim @text[@text_start..] == @lines[@start..].flat_map(line => line.text)
  // The output so far is for just the lines before `start`, once each and in order.
  claim @taken + @output == @lines[..@start].flat_map(line => line.printed())
  claim every line in @lines[..@start] { line.fate is not :waiting(_) }

spec fn Slot.stands_for(self, line: SpooledLine) -> Bool {
  @size == line.text.size and @fate == line.fate and @notices == line.notices
}

fn in_input_order(notices: [NoticeText]) -> List<u8> {
  notices.sorted_by(each => each.line_number).flat_map(each => each.text)
}

spec fn SpooledLine.printed(self) -> [u8] {
  text = if @fate is :passed { @text[..] } else { [] }
  if 0 < @notices.size <= Size.max_items() { text + in_input_order(@notices) } else { text }
}

// Says whether the line has the notices that it had before, and these too.
pub spec fn SpooledLine.has_added(self, before: SpooledLine, line_number: Int, text: [u8]) -> Bool {
  @notices.last() is some(last)
    and last.line_number == line_number
    and last.text == text
    and @notices == before.notices + [last]
}

// All of the output but its notices, including what's still to be written.
pub spec fn Spool.passed_bytes(self) -> Int {
  @lines.sum(line => if line.fate is :passed { line.text.size } else { 0 })
}

pub spec fn Spool.is_waiting(self, span: Span, number: IntervalNumber) -> Bool {
  @lines.get(span.position) is some(line)
    and line.fate == :waiting(number)
    and line.text.size == span.size
}

pub proof fn first_is_waiting(spool: Spool) {
  require spool.is_up_to_date(), spool.start < spool.end
  claim any number: IntervalNumber {
    any span: Span { spool.is_waiting(span, number) }
  }

  slot = spool.slots.items()[0]
  if slot.fate is :waiting(number) {
    prove spool.is_waiting(Span { position: spool.start, size: slot.size }, number)
  }
}

pub spec fn Spool.is_up_to_date(self) -> Bool {
  @start == @lines.size or @lines[@start].fate is :waiting(_)
}

pub fn Spool.new() -> Spool { Spool {} }

pub fn Spool.hold(edit self, text: [u8], number: IntervalNumber) {
  claim @lines == old @lines + [SpooledLine { text, fate: :waiting(number) }]

  @slots.push_back(Slot { size: text.size, fate: :waiting(number) })
  @text.extend(text)
  @end += 1
  @lines = proof_only(@lines + [SpooledLine { text, fate: :waiting(number) }])
}

// Adds notices after the line at this position, which can't have been written yet.
pub fn Spool.add_notices(edit self, position: Size, take notices: NoticeText) {
  require @start <= position < @end
  spec line = (old @lines)[position]
  claim @lines == (old @lines).with_item_at(position, SpooledLine {
    ..line,
    notices: line.notices + [notices],
  })

  @lines = proof_only(
    @lines.with_item_at(position, SpooledLine { ..line, notices: line.notices + [notices] })
  )
  @slots[position - @start].notices.push(notices)
}

// Adds notices after all the lines so far. Those may have been written, so an empty one holds them.
pub fn Spool.add_last(edit self, take notices: NoticeText) {
  spec holder = SpooledLine { text: [], fate: :lost, notices: [old notices] }
  claim @lines == old @lines + [holder]

  @slots.push_back(Slot { size: 0, fate: :lost, notices: [notices] })
  @end += 1
  @lines = proof_only(@lines + [holder])
}

// Decides all of an interval's `held` lines, which are lost unless they're `passed`.
pub fn Spool.decide(edit self, number: ProofOnly<IntervalNumber>, held: [Span], passed: [Span]) {
  proved require every span: Span { held.has(span) == @is_waiting(span, number) }
  proved require every span in passed { held.has(span) }
  claim @lines.size == old @lines.size and if held.is_empty() { @lines == old @lines }
  claim every span in held {
    @lines[span.position].fate == if passed.has(span) { Fate.passed } else { Fate.lost }
  }

  claim every position, line in old @lines {
    now = @lines[position]
    now.text == line.text
      and now.notices == line.notices
      and if line.fate == :waiting(number) {
        now.fate is not :waiting(_)
      } else {
        now.fate == line.fate
      }
  }

  claim @passed_bytes() <= (old self).passed_bytes() + passed.sum(span => span.size)

  prove every at, slot in @slots.items() {
    span = Span { position: @start + at, size: slot.size }
    if slot.fate == :waiting(number) { @is_waiting(span, number) and held.has(span) }
  }

  prove every position, line in @lines {
    if line.fate == :waiting(number) {
      @slots.items()[position - @start].stands_for(line)
        and held.any(span => span.position == position)
    }
  }

  @mark(held, :lost)
  @mark(passed, :passed)
}

// Gives these lines a fate. None of them can have been written yet.
fn Spool.mark(edit self, spans: [Span], fate: Fate) {
  claim @lines.size == old @lines.size
  claim every position, line in old @lines {
    is_marked = spans.any(span => span.position == position)
    @lines[position] == if is_marked { SpooledLine { ..line, fate } } else { line }
  }

  claim if fate is :lost { @passed_bytes() <= (old self).passed_bytes() }
  claim if spans.all(span => (old @lines).get(span.position)?.text.size == span.size) {
    @passed_bytes() <= (old self).passed_bytes() + spans.sum(span => span.size)
  }

  for span in spans { @mark_line(span.position, fate) }
}

fn Spool.mark_line(edit self, position: Size, fate: Fate) {
  require @start <= position < @end
  spec line = (old @lines)[position]
  claim @lines == (old @lines).with_item_at(position, SpooledLine { ..line, fate })

  @lines = proof_only(@lines.with_item_at(position, SpooledLine { ..line, fate }))
  @slots[position - @start].fate = fate
}

fn Spool.write_first(edit self) {
  proved require not @is_up_to_date()
  claim (old @output).is_prefix_of(@output)

  slot = @slots.pop_front() else panic("a line has been decided")
  if slot.fate is :passed { @output.extend(@text[@text_start..@text_start + slot.size]) }
  if not slot.notices.is_empty() { @output.append(in_input_order(slot.notices)) }
  @text_start += slot.size
  @start += 1
}

// Writes the lines before the first that's waiting.
pub fn Spool.write_decided(edit self) {
  claim @is_up_to_date() and (old @output).is_prefix_of(@output)

  while @slots.first() is some(first) and first.fate is not :waiting(_) { @write_first() }

  // Text is only moved once as much has been written, which spreads the cost.
  if 2 * @text_start >= @text.size {
    @text.remove_range(0, @text_start)
    @text_start = 0
  }
}

pub fn Spool.take_output(edit self) -> List<u8> {
  claim result == old @output and @output.is_empty()

  @taken = proof_only(@taken + @output)
  replace(edit @output, [])
}
