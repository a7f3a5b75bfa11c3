// Words the line that says what a service lost in an interval.
import time
import ./backlog { Backlog }
import ./log_line { Level }

spec fn level_count(backlog: Backlog, level: Level) -> [u8] {
  lost = backlog.queues[Int(level)].lost_lines()
  if lost == 0 { [] } else { " {level.name}=".bytes + signed_decimal(lost) }
}

// A notice counts every line that was read and isn't marked to pass.
pub spec fn notice_text(timestamp: Moment?, service: [u8], backlog: Backlog) -> [u8] {
  when = if timestamp is some(moment) { time.format(moment).bytes } else { "-".bytes }
  when
    + " logshare WARN suppressed service=".bytes
    + service
    + " lines=".bytes
    + signed_decimal(backlog.queues.sum(queue => queue.lost_lines()))
    + " bytes=".bytes
    + signed_decimal(backlog.queues.sum(queue => queue.lost_bytes()))
    + Level.all.flat_map(level => level_count(backlog, level))
    + "\n".bytes
}

// A notice has the form of any other log line, so whatever reads the output can parse it.
pub fn notice(timestamp: Moment?, service: [u8], backlog: Backlog) -> List<u8> {
  claim result == notice_text(timestamp, service, backlog)

  var lines = 0, bytes = 0, by_level = ""
  for at, level in Level.all {
    invariant lines == backlog.queues[..at].sum(queue => queue.lost_lines())
    invariant bytes == backlog.queues[..at].sum(queue => queue.lost_bytes())
    invariant by_level.bytes == Level.all[..at].flat_map(each => level_count(backlog, each))

    lost = backlog.queues[Int(level)].suppressed()
    lines += lost.lines
    bytes += lost.bytes
    if lost.lines > 0 { by_level.add(" {level.name}={lost.lines}") }
  }

  when: Text = if timestamp is some(moment) { time.format(moment) } else { "-" }
  concat([
    "{when} logshare WARN suppressed service=",
    service,
    " lines={lines} bytes={bytes}{by_level}\n",
  ])
}
