// logshare CONFIG [FILE]
//
// This module reads and writes. All that's decided is decided in filter.stet and below it.
import cli
import io
import system
import ./config { Config, parse_config }
import ./filter { Filter }

// Limits a log stream to a byte rate, which is shared fairly among teams and their services.
// It reads FILE, or standard input, whose lines look like: TIMESTAMP SERVICE LEVEL MESSAGE
data Options {
  config: cli.File,       // the rate, the teams and the services
  file: cli.FileOrDash?,  // the log
}

Options is cli.Cli { config as "CONFIG", file as "FILE" }

// Each case holds the message for the user.
type Failure = bad_config(Text) | read_failed(Text) | write_failed(Text)

fn load_config(file: cli.File) -> Config {
  text = io.read_text(file.path()) catch e { fail Failure.bad_config("{e}") }
  parse_config(text) catch e {
    place: Text = if e.line_number is some(number) { ":{number}" } else { "" }
    fail Failure.bad_config("{file.text()}{place}: {e.message}")
  }
}

fn write(bytes: [u8]) {
  if bytes.is_empty() { return }
  io.write_stdout(bytes) catch e { fail Failure.write_failed("the output is incomplete: {e}") }
}

fn filter_stream(config: Config, file: cli.FileOrDash?) {
  var reader = io.reader_or_stdin(file?.path()) catch e { fail Failure.read_failed("{e}") }
  var filter = Filter(config)
  while (reader.next() catch e { fail Failure.read_failed("{e}") }) is some(chunk) {
    filter.feed(chunk)
    write(filter.take_output())
  }

  filter.finish()
  write(filter.take_output())
}

fn report_error(exit_code: u8, message: Str) -> u8 {
  io.report(exit_code, "logshare: {system.unquoted_line(message)}")
}

fn main() -> u8 {
  options = cli.read<Options>("logshare") catch e { return cli.report(e) }
  filter_stream(load_config(options.config), options.file) catch failure {
    return match failure {
      :bad_config(message) | :read_failed(message) => report_error(2, message)
      :write_failed(message) => report_error(3, message)
    }
  }

  0
}
