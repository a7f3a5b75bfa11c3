// Words the line that says what a service lost in an interval.
import time
import ./backlog { Backlog }
import ./log_line { Level }

// A notice has the form of any other log line, so whatever reads the output can parse it.
pub fn notice(timestamp: Moment?, service: [u8], backlog: Backlog) -> List<u8> {
  var lines = 0, bytes = 0, by_level = ""
  for level in Level.all {
    lost = backlog.queues[Int(level)].suppressed()
    lines += lost.lines
    bytes += lost.bytes
    if lost.lines > 0 { by_level.add(" {level.name}={lost.lines}") }
  }

  when: Text = if timestamp is some(moment) { time.format(moment) } else { "-" }
  concat([
    "{when} logshare WARN suppressed service=",
    service,
    " lines={lines} bytes={bytes}{by_level}\n",
  ])
}
