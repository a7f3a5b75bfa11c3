// The whole filter, as bytes in and bytes out. It holds an interval's lines until the interval
// ends, since an error at its end can take the place of a debug line at its start.
import ./budget { Budget }
import ./config { Config }
import ./line_queue { Span }
import ./log_line { parse_header }
import ./notice { notices }
import ./timeline { Ending, Timeline }

const max_grace = 1s

pub type Filter {
  budget: Budget,
  timeline: Timeline,
  unfinished_line: List<u8> = [],
  held_text: List<u8> = [],  // The budget's spans point into this.
  last_timestamp: Moment? = none,
  pub readonly deadline: MonotonicTime? = none,
  output: List<u8> = [],
}

pub fn Filter.new(config: Config) -> Filter {
  Filter { budget: Budget(config), timeline: Timeline(config.interval) }
}

// Writes the lines that pass in their order, and then the notices.
fn Filter.end_interval(edit self, ending: Ending) {
  if ending.idle_before > 0 { @budget.save_idle(ending.idle_before) }
  @budget.decide()

  for span in @budget.passed_spans() {
    @output.extend(@held_text[span.start..span.start + span.size])
  }

  @output.append(notices(@last_timestamp, @budget))

  @budget.clear()
  @held_text.clear()
  @deadline = none
}

fn Filter.add_line(edit self, line: [u8]) {
  header = parse_header(line)
  if header.timestamp is some(timestamp) {
    if @timeline.observe(timestamp) is some(ending) { @end_interval(ending) }
    @last_timestamp = timestamp
  }

  span = Span { start: @held_text.size, size: line.size }
  if @budget.add(header.service, header.level, span) { @held_text.extend(line) }
}

// Takes the next piece of the input, which may begin or end in the middle of a line.
pub fn Filter.feed(edit self, chunk: [u8]) {
  var rest = chunk
  while rest.find('\n') is some(newline) {
    if @unfinished_line.is_empty() {
      @add_line(rest[..=newline])
    } else {
      @unfinished_line.extend(rest[..=newline])
      @add_line(replace(edit @unfinished_line, []))
    }

    rest = rest[newline + 1..]
  }

  @unfinished_line.extend(rest)
}

// In a live stream, the line that would end an interval may be a long time coming. So an interval
// also ends once it has been open for its length, and a little more for lines that are on the way.
// Call this after writing, so that a slow reader of the output doesn't use up that time.
pub fn Filter.start_timer(edit self, now: MonotonicTime) {
  if @deadline is none and not @held_text.is_empty() {
    @deadline = now + @timeline.interval + min(@timeline.interval, max_grace)
  }
}

pub fn Filter.time_out(edit self) { @end_interval(@timeline.time_out()) }

// Stops before the input has ended. A line that's only partly read is left out with the rest.
pub fn Filter.stop(edit self) { @end_interval(@timeline.finish()) }

// Ends the input. A last line with no newline is given one, so that a notice can follow it.
pub fn Filter.finish(edit self) {
  if not @unfinished_line.is_empty() { @feed("\n") }
  @stop()
}

pub fn Filter.take_output(edit self) -> List<u8> { replace(edit @output, []) }
