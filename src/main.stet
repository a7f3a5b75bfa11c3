// logshare [--shares] CONFIG [FILE]
//
// This module reads and writes. All that's decided is decided in filter.stet and below it.
import cli
import io
import sockets
import system
import tasks
import ./config { Config, parse_config }
import ./filter { Filter }
import ./shares { describe }

// Limits a log stream to a byte rate, which is shared fairly among teams and their services.
// It reads FILE, or standard input, whose lines look like: TIMESTAMP SERVICE LEVEL MESSAGE
data Options {
  config: cli.File,       // the rate, the teams and the services
  file: cli.FileOrDash?,  // the log
  shares: Bool,           // print each service's share, and read no log
} where not (shares and file is not none), "--shares takes no FILE"

Options is cli.Cli { config as "CONFIG", file as "FILE" }

// Each case holds the message for the user.
type Failure = bad_config(Text) | read_failed(Text) | write_failed(Text)

fn load_config(file: cli.File) -> Config {
  text = io.read_text(file.path()) catch e { fail Failure.bad_config("{e}") }
  parse_config(text) catch e {
    place: Text = if e.line_number is some(number) { ":{number}" } else { "" }
    fail Failure.bad_config("{file.text()}{place}: {e.message}")
  }
}

// A signal doesn't interrupt this, since the lines have already been counted as passed.
fn write(bytes: [u8]) {
  claim if succeeds and not bytes.is_empty() { io.write_stdout(bytes) returned _ }

  if bytes.is_empty() { return }
  tasks.uncanceled(forever, () => io.write_stdout(bytes)) catch e {
    fail Failure.write_failed("the output is incomplete: {e}")
  }
}

type Event = chunk(List<u8>) | timed_out | ended | signaled | failed(io.Error)

fn next_event(edit reader: io.Reader, deadline: MonotonicTime?) -> Event {
  // Whatever is read is passed on whole.
  claim every bytes: List<u8> {
    if io.Reader.next(_) returned some(bytes) { result == :chunk(bytes) }
  }

  claim if result is :timed_out { deadline is not none }

  time_left = if deadline is some(at) { at - Clock.monotonic() } else { forever }
  if time_left <= 0s { return :timed_out }

  chunk = tasks.limit_waits(time_left, () => reader.next()) catch e {
    if tasks.is_canceled() { return :signaled }
    return if e.reason is :busy | :canceled and deadline is not none {
      :timed_out
    } else {
      :failed(e)
    }
  }

  if chunk is some(bytes) { :chunk(bytes) } else { :ended }
}

fn apply(edit filter: Filter, event: Event) {
  proved require not filter.is_stopped()
  claim if event is :chunk(_) | :timed_out { not filter.is_stopped() }

  match event {
    :chunk(bytes) => filter.feed(bytes)
    :timed_out => filter.time_out()
    :ended => filter.finish()
    :signaled | :failed(_) => filter.stop()
  }
}

// A regular file has no deadlines, so it gives the same output on a machine of any speed.
fn handle_for_file(edit filter: Filter, event: Event) {
  proved require not filter.is_stopped()

  apply(edit filter, event)
  write(filter.take_output())
}

// Does the same in real time, and returns the deadline for the next event.
fn handle_for_pipe(edit filter: Filter, event: Event) -> MonotonicTime? {
  proved require not filter.is_stopped()

  // A silence is saved before the lines that end it are counted, since they may spend it.
  filter.save_silence(Clock.monotonic())
  apply(edit filter, event)

  write_began = Clock.monotonic()
  write(filter.take_output())

  // The timers come last, so that they cover the new lines and leave out the time spent writing.
  filter.run_timers(write_began, Clock.monotonic())
}

fn filter_stream(config: Config, file: cli.FileOrDash?) {
  // However the input ends, the lines that are held are decided and written first.
  claim after Filter.feed(_, _) returned _ { Filter.stop called or write failed _ }
  claim after Filter.stop(_) returned _ { Filter.take_output called }
  claim after Filter.take_output(_) returned output { write(output) called }

  // All that's read goes to one filter, which is only stopped at the end.
  claim after next_event(_, _) returned :chunk(bytes) { Filter.feed(_, bytes) called }
  claim Filter.new.calls.size <= 1
  claim before Filter.feed(_, _) { not Filter.stop called }

  // Only input that has no size, such as a pipe, has a timer.
  claim before Filter.time_out(_) {
    any io.reader_or_stdin(_) returned opened { opened.size() is none }
  }

  var reader = io.reader_or_stdin(file?.path()) catch e { fail Failure.read_failed("{e}") }
  var filter = Filter(config)
  is_pipe = reader.size() is none
  var deadline: MonotonicTime? = none
  loop {
    event = next_event(edit reader, deadline)
    if is_pipe {
      deadline = handle_for_pipe(edit filter, event)
    } else {
      handle_for_file(edit filter, event)
    }

    if event is :failed(e) { fail Failure.read_failed("{e}") }
    if event is :ended | :signaled { return }
  }
}

fn report_error(exit_code: u8, message: Str) -> u8 {
  io.report(exit_code, "logshare: {system.unquoted_line(message)}")
}

fn run(options: Options) {
  config = load_config(options.config)
  if options.shares { write(describe(config)) } else { filter_stream(config, options.file) }
}

fn run_and_report(options: Options) -> u8 {
  run(options) catch failure {
    return match failure {
      :bad_config(message) | :read_failed(message) => report_error(2, message)
      :write_failed(message) => report_error(3, message)
    }
  }

  0
}

fn main() -> u8 {
  options = cli.read<Options>("logshare") catch e { return cli.report(e) }

  // After a signal, the held lines wait for the output's reader, however slow it is.
  (exit_code, received) =
    sockets.until_signal([:int, :term, :hup], forever, () => run_and_report(options))
  if received is some(signal) { Signals.exit_with_signal(signal) }
  exit_code
}
