// The whole filter, as bytes in and bytes out. It holds an interval's lines until the interval
// ends, since an error at its end can take the place of a debug line at its start.
part proofs/filter

import ./budget { Budget, charged_service }
import ./config { Config }
import ./history { History, named_intervals, skipped_intervals }
import ./line_queue { Span }
import ./log_line { Header, parse_header }
import ./notice { due_notices, notices }
import ./timeline { Ending, Timeline }

const max_grace = 1s

// A held line as it came in, which only proofs keep.
data InputLine { span: Span, text: List<u8> }

pub type Filter {
  budget: Budget,
  timeline: Timeline,
  unfinished_line: List<u8> = [],
  held_text: List<u8> = [],  // The budget's spans point into this.
  last_timestamp: Moment? = none,
  held_since: MonotonicTime? = none,     // when the open interval's first line was held
  last_deadline: MonotonicTime? = none,  // the last that ran out
  output: List<u8> = [],
  held_lines: ProofOnly<List<InputLine>> = proof_only([]),
  history: ProofOnly<History> = proof_only(History {}),
}
  claim not @unfinished_line.has('\n')
  // The budget holds each of the held lines once, and its span points at its own text.
  claim every span: Span {
    @budget.times_held(span) == @held_lines.count(line => line.span == span)
  }
  claim every line in @held_lines {
    line.span.position < @held_text.size
      and text_at(@held_text, line.span) == line.text
      and line.span.position + line.span.size <= @held_text.size
  }
  claim @held_lines.strictly_sorted((a, b) => a.span.position < b.span.position)
  // No more bytes have passed than the intervals so far have allowed.
  claim @budget.passed_bytes() == 0
  claim @history.passed_bytes + @budget.received()
    <= @budget.allowance * (@history.ended + @history.idle)
  claim @history.passed_bytes <= (@budget.allowance + @budget.config.burst) * @history.ended
  claim @history.idle <= @timeline.ledger.saved
  claim @timeline.interval == @budget.config.interval
  claim if @history.is_file { @timeline.keeps_to(@history) }

spec fn text_at(text: [u8], span: Span) -> [u8] {
  if span.position + span.size <= text.size {
    text[span.position..span.position + span.size]
  } else {
    []
  }
}

spec fn marked_text(lines: [InputLine], decided: Budget) -> [u8] {
  lines.filter(line => decided.times_marked(line.span) > 0).flat_map(line => line.text)
}

// Says whether `decided` is a decision on the lines that `before` held, and all that's been written
// since is the lines that it marks, unchanged, once and in order, and then its notices.
spec fn Filter.has_written(self, before: Filter, decided: Budget) -> Bool {
  decided.has_same_input(before.budget)
    and decided.has_its_due()
    and @history.passed_bytes
      == before.history.passed_bytes + marked_text(before.held_lines, decided).size
    and @output
      == before.output
        + marked_text(before.held_lines, decided)
        + due_notices(before.last_timestamp, decided)
}

pub fn Filter.new(config: Config) -> Filter {
  claim result.budget.config == config and result.history == History {}

  Filter { budget: Budget(config), timeline: Timeline(config.interval) }
}

fn write_spans(edit output: List<u8>, text: [u8], spans: [Span]) {
  claim output == old output + spans.flat_map(span => text_at(text, span))
  claim output.size == old output.size + spans.sum(span => span.size)

  for span in spans {
    output.extend(text[span.position..span.position + span.size])
  }
}

// Writes the lines that pass in their order, and then the notices.
fn Filter.end_interval(edit self, ending: Ending) {
  proved require if @history.is_file { @timeline.keeps_to(@history.after(ending, passed_bytes: 0)) }
  proved require @history.idle + ending.idle_before <= @timeline.ledger.saved
  claim any decided: Budget { @has_written(old self, decided) }
  claim @history == (old @history).after(ending, @history.passed_bytes - old @history.passed_bytes)
  claim @held_lines == [] and @budget.is_empty()

  if ending.idle_before > 0 { @budget.save_idle(ending.idle_before) }
  prove @budget.received() == @budget.saved()
  @budget.decide()
  spec decided = @budget

  passed = @budget.passed_spans()
  proof spans_give_marked_text(old self, decided, passed)
  write_spans(edit @output, @held_text, passed)
  @output.append(notices(@last_timestamp, @budget))
  @history = proof_only(@history.after(ending, decided.passed_bytes()))

  @budget.clear()
  @held_text.clear()
  @held_lines = proof_only([])
  @held_since = none
  prove @has_written(old self, decided)
}

// Counts the line in the open interval, and keeps its text if it may pass.
fn Filter.hold(edit self, header: Header, line: [u8]) {
  proved require line.size > 0
  spec service = charged_service(header.service, (old @budget).config)
  claim @budget.has_one_more(old @budget, service, header.level, line.size)
  claim @held_lines == old @held_lines
    or (@held_lines.last() is some(last)
      and last.text == line
      and @held_lines == old @held_lines + [last])

  span = Span { position: @held_text.size, size: line.size }
  if @budget.add(header.service, header.level, span) {
    @held_text.extend(line)
    @held_lines = proof_only(@held_lines + [InputLine { span, text: line }])
  }
}

// Ends the open interval, if a line with this timestamp opens another.
fn Filter.advance(edit self, timestamp: Moment) {
  spec stamp = timestamp.micros().floor_div((old @budget).config.interval.micros())
  spec earlier = (old @history).stamps
  claim @history.stamps == earlier + [stamp] and @last_timestamp == timestamp
  claim @history.input == old @history.input and @history.is_file == old @history.is_file
  claim if @history.ended == old @history.ended {
    @output == old @output and identical(@budget, old @budget) and @held_lines == old @held_lines
  } else {
    @budget.is_empty() and any decided: Budget { @has_written(old self, decided) }
  }

  // Whatever came before, a file's clock goes on when a line is later than all the others.
  claim if @history.is_file and earlier.size > 0 and earlier.all(other => other < stamp) {
    @history.ended == old @history.ended + 1
  }

  ending = @timeline.observe(timestamp)
  @history = proof_only(History { ..@history, stamps: earlier + [stamp] })
  if ending is some(ended) { @end_interval(ended) }
  @last_timestamp = timestamp
}

fn Filter.add_line(edit self, line: [u8]) {
  proved require line.last() == '\n' and not line[..line.size - 1].has('\n')
  claim @history.input == old @history.input + line and @history.is_file == old @history.is_file
  claim (old @output).is_prefix_of(@output)

  // Every line is counted once, by its own header, and after its timestamp has been seen.
  claim Filter.hold.calls.size == 1
  claim before Filter.advance(_, timestamp) { parse_header(line).timestamp == timestamp }
  claim before Filter.hold(_, header, text) {
    text == line
      and header == parse_header(line)
      and if header.timestamp is some(timestamp) { Filter.advance(_, timestamp) called }
  }

  header = parse_header(line)
  if header.timestamp is some(timestamp) { @advance(timestamp) }
  @hold(header, line)
  @history = proof_only(History { ..@history, input: @history.input + line })
}

// Takes the next piece of the input, which may begin or end in the middle of a line.
pub fn Filter.feed(edit self, chunk: [u8]) {
  // Wherever the input is cut, no byte of it is left out or counted twice.
  claim @history.input + @unfinished_line == old @history.input + old @unfinished_line + chunk
  claim if chunk.last() == '\n' { @unfinished_line.is_empty() }
  claim @history.is_file == old @history.is_file

  // Nothing that an interval has written is taken back.
  claim (old @output).is_prefix_of(@output)

  var rest = chunk
  while rest.find('\n') is some(newline) {
    // Each byte has been counted, is in the unfinished line, or is still to come.
    invariant @history.input + @unfinished_line + rest
      == old @history.input + old @unfinished_line + chunk

    if @unfinished_line.is_empty() {
      @add_line(rest[..=newline])
    } else {
      @unfinished_line.extend(rest[..=newline])
      @add_line(replace(edit @unfinished_line, []))
    }

    rest = rest[newline + 1..]
  }

  @unfinished_line.extend(rest)
}

// Call this after writing, so that a slow reader of the output doesn't use up the timer's wait.
pub fn Filter.start_timer(edit self, now: MonotonicTime) {
  if @held_since is none and not @held_text.is_empty() { @held_since = now }
}

// In a live stream, the line that would end an interval may be a long time coming. So an interval
// also ends once it has been open for its length, and a little more for lines that are on the way.
pub fn Filter.deadline(self) -> MonotonicTime? {
  since = try @held_since
  length = @timeline.interval
  if @last_timestamp is not none { return since + length + min(length, max_grace) }

  // With no timestamps, no line can be late. Each interval opens as the one before it ends, since
  // waiting for its first line would cost a steady stream some of the rate.
  if @last_deadline is some(opened) and since < opened + length { return opened + length }
  since + length
}

pub fn Filter.time_out(edit self) {
  claim any decided: Budget { @has_written(old self, decided) }

  @last_deadline = @deadline()
  @history = proof_only(History { ..@history, is_file: false })
  @end_interval(@timeline.time_out())
}

// Stops before the input has ended. A line that's only partly read is left out with the rest.
pub fn Filter.stop(edit self) {
  claim any decided: Budget { @has_written(old self, decided) }

  // A file passes at most one allowance for each interval that it names or skips. With no burst,
  // those that it skips don't count.
  spec allowance = (old @budget).config.allowance
  spec stamps = (old @history).stamps
  claim if old @history.is_file {
    @history.passed_bytes <= allowance * (named_intervals(stamps) + skipped_intervals(stamps))
      and @history.passed_bytes <= (allowance + @budget.config.burst) * named_intervals(stamps)
  }

  @history = proof_only(History { ..@history, is_file: false })
  @end_interval(@timeline.finish())
}

// Ends the input. A last line with no newline is given one, so that a notice can follow it.
pub fn Filter.finish(edit self) {
  claim @unfinished_line.is_empty()
    and (old @history.input + old @unfinished_line).is_prefix_of(@history.input)
  claim (old @output).is_prefix_of(@output)

  if not @unfinished_line.is_empty() { @feed("\n") }
  @stop()
}

pub fn Filter.take_output(edit self) -> List<u8> {
  claim result == old @output and @output.is_empty()

  replace(edit @output, [])
}
