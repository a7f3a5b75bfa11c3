// The whole filter, as bytes in and bytes out.
import ./config { Config }
import ./history { History, named_intervals, skipped_intervals }
import ./log_line { parse_header }
import ./pending { Pending }
import ./timeline { Ending, Timeline }

const max_grace = 1s

pub type Filter {
  pending: Pending,
  timeline: Timeline,
  unfinished_line: List<u8> = [],
  held_since: MonotonicTime? = none,     // when the open interval's first line was held
  last_deadline: MonotonicTime? = none,  // the last that ran out
  history: ProofOnly<History> = proof_only(History {}),
}
  claim not @unfinished_line.has('\n')
  claim @pending.totals.idle <= @timeline.ledger.saved
  claim @timeline.interval == @pending.budget.config.interval
  claim if @history.is_file { @timeline.keeps_to(@history, @pending.totals) }

spec fn Filter.output(self) -> [u8] { @pending.spool.output }

pub fn Filter.new(config: Config) -> Filter {
  claim result.pending.budget.config == config and result.history == History {}

  Filter { pending: Pending(config), timeline: Timeline(config.interval) }
}

fn Filter.end_interval(edit self, ending: Ending) {
  @pending.end(0, ending)
  @held_since = none
}

// Ends the open interval, if a line with this timestamp opens another.
fn Filter.advance(edit self, timestamp: Moment) {
  spec stamp = timestamp.micros().floor_div((old @timeline).interval.micros())
  spec earlier = (old @history).stamps
  claim @history.stamps == earlier + [stamp]
  claim @history.input == old @history.input and @history.is_file == old @history.is_file

  // Whatever came before, a file's clock goes on when a line is later than all the others.
  claim if @history.is_file and earlier.size > 0 and earlier.all(other => other < stamp) {
    @pending.totals.ended == old @pending.totals.ended + 1
  }

  ending = @timeline.observe(timestamp)
  @history = proof_only(History { ..@history, stamps: earlier + [stamp] })
  if ending is some(ended) { @end_interval(ended) }
}

fn Filter.add_line(edit self, line: [u8]) {
  proved require line.last() == '\n' and not line[..line.size - 1].has('\n')
  claim @history.input == old @history.input + line and @history.is_file == old @history.is_file
  claim (old self).output().is_prefix_of(@output())

  // Every line is counted once, by its own header, and after its timestamp has been seen.
  claim Pending.add.calls.size == 1
  claim before Filter.advance(_, timestamp) { parse_header(line).timestamp == timestamp }
  claim before Pending.add(_, _, header, text) {
    text == line
      and header == parse_header(line)
      and if header.timestamp is some(timestamp) { Filter.advance(_, timestamp) called }
  }

  header = parse_header(line)
  if header.timestamp is some(timestamp) { @advance(timestamp) }
  @pending.add(0, header, line)
  @history = proof_only(History { ..@history, input: @history.input + line })
}

// Takes the next piece of the input, which may begin or end in the middle of a line.
pub fn Filter.feed(edit self, chunk: [u8]) {
  // Wherever the input is cut, no byte of it is left out or counted twice.
  claim @history.input + @unfinished_line == old @history.input + old @unfinished_line + chunk
  claim if chunk.last() == '\n' { @unfinished_line.is_empty() }
  claim @history.is_file == old @history.is_file

  // Nothing that an interval has written is taken back.
  claim (old self).output().is_prefix_of(@output())

  var rest = chunk
  while rest.find('\n') is some(newline) {
    // Each byte has been counted, is in the unfinished line, or is still to come.
    invariant @history.input + @unfinished_line + rest
      == old @history.input + old @unfinished_line + chunk

    if @unfinished_line.is_empty() {
      @add_line(rest[..=newline])
    } else {
      @unfinished_line.extend(rest[..=newline])
      @add_line(replace(edit @unfinished_line, []))
    }

    rest = rest[newline + 1..]
  }

  @unfinished_line.extend(rest)
}

// Call this after writing, so that a slow reader of the output doesn't use up the timer's wait.
pub fn Filter.start_timer(edit self, now: MonotonicTime) {
  if @held_since is none and not @pending.intervals.is_empty() { @held_since = now }
}

// In a live stream, the line that would end an interval may be a long time coming. So an interval
// also ends once it has been open for its length, and a little more for lines that are on the way.
pub fn Filter.deadline(self) -> MonotonicTime? {
  since = try @held_since
  length = @timeline.interval
  if @pending.last_timestamp is not none { return since + length + min(length, max_grace) }

  // With no timestamps, no line can be late. Each interval opens as the one before it ends, since
  // waiting for its first line would cost a steady stream some of the rate.
  if @last_deadline is some(opened) and since < opened + length { return opened + length }
  since + length
}

pub fn Filter.time_out(edit self) {
  @last_deadline = @deadline()
  @history = proof_only(History { ..@history, is_file: false })
  @end_interval(@timeline.time_out())
}

// Stops before the input has ended. A line that's only partly read is left out with the rest.
pub fn Filter.stop(edit self) {
  // A file passes at most one allowance for each interval that it names or skips. With no burst,
  // those that it skips don't count.
  spec allowance = (old @pending).budget.config.allowance
  spec stamps = (old @history).stamps
  claim if old @history.is_file {
    @pending.spool.passed_bytes()
        <= allowance * (named_intervals(stamps) + skipped_intervals(stamps))
      and @pending.spool.passed_bytes()
        <= (allowance + @pending.budget.config.burst) * named_intervals(stamps)
  }

  @history = proof_only(History { ..@history, is_file: false })
  @end_interval(@timeline.finish())
}

// Ends the input. A last line with no newline is given one, so that a notice can follow it.
pub fn Filter.finish(edit self) {
  claim @unfinished_line.is_empty()
    and (old @history.input + old @unfinished_line).is_prefix_of(@history.input)
  claim (old self).output().is_prefix_of(@output())

  if not @unfinished_line.is_empty() { @feed("\n") }
  @stop()
}

pub fn Filter.take_output(edit self) -> List<u8> {
  claim result == (old self).output() and @output().is_empty()

  @pending.take_output()
}
