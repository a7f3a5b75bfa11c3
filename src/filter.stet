// The whole filter, as bytes in and bytes out.
import ./config { Config }
import ./history { History, named_intervals, skipped_intervals }
import ./log_line { Header, parse_header }
import ./numbering { IntervalNumber }
import ./pending { Pending }
import ./timeline { Timeline }
import ./timers { Timers }
import ./window { Ending, is_ended }

pub type Filter {
  pending: Pending,
  timeline: Timeline,
  unfinished_line: List<u8> = [],
  timers: Timers,
  input: ProofOnly<List<u8>> = proof_only([]),  // the lines that have been counted
}
  claim not @unfinished_line.has('\n')
  claim @timeline.numbering.length == @pending.budget.config.interval_length
  // Every interval that has lines is open, and only those that the timeline ended were decided.
  claim every number, _ in @pending.intervals { @timeline.is_open(number) }
  claim @pending.totals.ended == @timeline.history.ended
  claim @pending.totals.idle == @timeline.window.saved()
  claim if @timeline.history.is_led_by_lines {
    @pending.totals.silent == 0 and not @timers.has_opened()
  }
  // Every interval that has lines has a timer, and no other does.
  claim every number: IntervalNumber { @timers.has(number) == @pending.intervals.has(number) }

spec fn Filter.output(self) -> [u8] { @pending.spool.output }

pub spec fn Filter.is_stopped(self) -> Bool { @timeline.history.is_finished }

pub fn Filter.new(config: Config) -> Filter {
  claim result.pending.budget.config == config and result.timeline.history == History {}
  claim result.timeline.window.reach
    == config.wait.micros().ceil_div(config.interval_length.micros())

  Filter {
    pending: Pending(config),
    timeline: Timeline(config.interval_length, config.wait),
    timers: Timers(config.interval_length, config.wait),
  }
}

fn end_intervals(edit pending: Pending, edit timers: Timers, endings: [Ending]) {
  claim pending.totals.ended == (old pending).totals.ended + endings.size
  claim pending.totals.idle == (old pending).totals.idle + endings.sum(ending => ending.idle_before)
  claim pending.totals.silent == (old pending).totals.silent
  claim if endings.is_empty() { identical(pending, old pending) }

  // Just these are decided, and nothing that has been written is taken back.
  claim every number: IntervalNumber {
    if is_ended(endings, number) {
      not pending.intervals.has(number)
    } else {
      identical(pending.intervals.get(number), (old pending).intervals.get(number))
    }
  }

  claim every number: IntervalNumber {
    timers.has(number) == ((old timers).has(number) and not is_ended(endings, number))
  }

  claim if timers.has_opened() { (old timers).has_opened() }
  claim (old pending).spool.output.is_prefix_of(pending.spool.output)

  for ending in endings {
    pending.end(ending.number, ending.idle_before)
    timers.end(ending.number)
  }
}

// Moves to the interval that a line with this timestamp counts in, and decides those that it ends.
fn Filter.advance(edit self, timestamp: Moment) {
  proved require not @is_stopped()
  spec stamp = (old @timeline).numbering.due_number(timestamp)
  claim @timeline.history.stamps == old @timeline.history.stamps + [stamp]
  claim @timeline.history.is_led_by_lines == old @timeline.history.is_led_by_lines
    and not @is_stopped()
  claim (old self).output().is_prefix_of(@output())
  claim if @pending.totals.ended == old @pending.totals.ended { identical(@pending, old @pending) }

  // Whatever came before, a file's clock goes on when a line is later than all the others.
  claim if @timeline.history.is_led_by_lines
      and (old @timeline).history.stamps.all(other => other < stamp) {
    @timeline.has_opened_own(old @timeline, stamp)
  }

  // Most lines end no interval, and the call alone would add 2% to their cost.
  endings = @timeline.observe(timestamp)
  if not endings.is_empty() { end_intervals(edit @pending, edit @timers, endings) }
}

// Says whether the line that was just read counts in `late=`. That's there to show that the wait is
// too short, so it needs a wait. A line with no timestamp has no interval of its own to miss.
fn is_reported_late(timeline: Timeline, header: Header) -> Bool {
  timeline.window.has_wait() and header.timestamp is not none and not timeline.is_in_own_interval()
}

fn Filter.add_line(edit self, line: [u8]) {
  proved require not @is_stopped()
  proved require line.last() == '\n' and not line[..line.size - 1].has('\n')
  claim not @is_stopped()
  claim @input == old @input + line
    and @timeline.history.is_led_by_lines == old @timeline.history.is_led_by_lines
  claim (old self).output().is_prefix_of(@output())

  // Every line is counted once, by its own header, and after its timestamp has been seen.
  claim Pending.add.calls.size == 1
  claim before Filter.advance(_, timestamp) { parse_header(line).timestamp == timestamp }
  claim before Pending.add(_, _, header, text, _) {
    text == line
      and header == parse_header(line)
      and if header.timestamp is some(timestamp) { Filter.advance(_, timestamp) called }
  }

  // It's the last line so far of the interval that the timeline is then in.
  claim @pending.interval(@timeline.current).last_place.line_number == @pending.lines_read

  header = parse_header(line)
  last_stamped = @timeline.last_stamped
  if header.timestamp is some(timestamp) { @advance(timestamp) }
  @pending.add(@timeline.current, header, line, is_late: is_reported_late(@timeline, header))
  @timers.add_line(@timeline.current, has_clock_moved: @timeline.last_stamped != last_stamped)
  @input = proof_only(@input + line)
}

// Takes the next piece of the input, which may begin or end in the middle of a line.
pub fn Filter.feed(edit self, chunk: [u8]) {
  proved require not @is_stopped()
  claim not @is_stopped()

  // Wherever the input is cut, no byte of it is left out or counted twice.
  claim @input + @unfinished_line == old @input + old @unfinished_line + chunk
  claim if chunk.last() == '\n' { @unfinished_line.is_empty() }
  claim @timeline.history.is_led_by_lines == old @timeline.history.is_led_by_lines

  // Nothing that an interval has written is taken back.
  claim (old self).output().is_prefix_of(@output())

  var rest = chunk
  while rest.find('\n') is some(newline) {
    // Each byte has been counted, is in the unfinished line, or is still to come.
    invariant @input + @unfinished_line + rest == old @input + old @unfinished_line + chunk

    if @unfinished_line.is_empty() {
      @add_line(rest[..=newline])
    } else {
      @unfinished_line.extend(rest[..=newline])
      @add_line(replace(edit @unfinished_line, []))
    }

    rest = rest[newline + 1..]
  }

  @unfinished_line.extend(rest)
}

// Saves the whole intervals for which a pipe has been silent. Until there's a timestamp, only real
// time shows that they were empty.
pub fn Filter.save_silence(edit self, now: MonotonicTime) {
  if @timeline.last_stamped is not none { return }
  silent = @timers.count_silence(now)
  if silent > 0 { @pending.save_silence(silent) }
}

// On a pipe, the line that would end an interval may be a long time coming, so each has a timer.
// This starts any new ones, and returns when to call `time_out`. They stand still while the output
// is written, so that a slow reader doesn't use up their wait.
pub fn Filter.run_timers(
  edit self,
  write_began: MonotonicTime,
  now: MonotonicTime,
) -> MonotonicTime? {
  @timers.postpone(now - write_began)
  @timers.update(now)
  @timers.next()?.deadline
}

pub fn Filter.time_out(edit self) {
  proved require not @is_stopped()
  claim not @is_stopped() and (old self).output().is_prefix_of(@output())

  timer = @timers.next() else panic("only a running timer runs out")
  endings = @timeline.time_out(timer.number)
  end_intervals(edit @pending, edit @timers, endings)
  @timers.open_next(timer, @timeline.current)
}

// Stops before the input has ended. A line that's only partly read is left out with the rest.
pub fn Filter.stop(edit self) {
  // Every line that was held has been decided and written, and so has every notice.
  claim @pending.intervals.is_empty()
    and @pending.is_all_written()
    and @pending.reminders.is_empty()
  claim (old self).output().is_prefix_of(@output())

  // A file passes at most one allowance for each interval that it names or skips, which includes
  // those within the wait before its first line. With no burst, only those that it names count.
  spec allowance = (old @pending).budget.config.allowance
  spec stamps = (old @timeline).history.stamps
  claim if old @timeline.history.is_led_by_lines {
    @pending.spool.passed_bytes()
        <= allowance
          * (named_intervals(stamps) + skipped_intervals(stamps) + @timeline.window.reach)
      and @pending.spool.passed_bytes()
        <= (allowance + @pending.budget.config.burst) * named_intervals(stamps)
  }

  end_intervals(edit @pending, edit @timers, @timeline.finish())
  prove if @pending.intervals.entry_list().first() is some(left) {
    not @pending.intervals.has(left.key)
  }

  prove if old @timeline.history.is_led_by_lines { @pending.totals.silent == 0 }
  prove if old @timeline.history.is_led_by_lines {
    @pending.totals.ended <= named_intervals(stamps)
  }

  @pending.report_held_back()
}

// Ends the input. A last line with no newline is given one, so that a notice can follow it.
pub fn Filter.finish(edit self) {
  proved require not @is_stopped()
  claim @unfinished_line.is_empty() and (old @input + old @unfinished_line).is_prefix_of(@input)
  claim @pending.intervals.is_empty()
    and @pending.is_all_written()
    and @pending.reminders.is_empty()
  claim (old self).output().is_prefix_of(@output())

  if not @unfinished_line.is_empty() { @feed("\n") }
  @stop()
}

pub fn Filter.take_output(edit self) -> List<u8> {
  claim result == (old self).output() and @output().is_empty()

  @pending.take_output()
}
