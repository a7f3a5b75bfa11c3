// Words the lines that say what each service lost in an interval.
import time
import ./backlog { Backlog }
import ./budget { Budget }
import ./log_line { Level }
import ./service { Service }
import ./team { Team }

// How many of each service's lines in an interval were stamped in another.
pub type LateCounts = Map<List<u8>, Int>

spec fn level_count(backlog: Backlog, level: Level) -> [u8] {
  lost = backlog.queues[Int(level)].lost_lines()
  if lost == 0 { [] } else { " {level.name}=".bytes + signed_decimal(lost) }
}

// A notice counts every line that was read and isn't marked to pass.
spec fn notice_text(timestamp: Moment?, service: [u8], backlog: Backlog, late: Int) -> [u8] {
  when = if timestamp is some(moment) { time.format(moment).bytes } else { "-".bytes }
  when
    + " logshare WARN suppressed service=".bytes
    + service
    + " lines=".bytes
    + signed_decimal(backlog.queues.sum(queue => queue.lost_lines()))
    + " bytes=".bytes
    + signed_decimal(backlog.queues.sum(queue => queue.lost_bytes()))
    + Level.all.flat_map(level => level_count(backlog, level))
    + (if late > 0 { " late=".bytes + signed_decimal(late) } else { [] })
    + "\n".bytes
}

// A notice has the form of any other log line, so whatever reads the output can parse it.
fn notice(timestamp: Moment?, service: [u8], backlog: Backlog, late: Int) -> List<u8> {
  claim result == notice_text(timestamp, service, backlog, late)

  var lines = 0, bytes = 0, by_level = ""
  for at, level in Level.all {
    invariant lines == backlog.queues[..at].sum(queue => queue.lost_lines())
    invariant bytes == backlog.queues[..at].sum(queue => queue.lost_bytes())
    invariant by_level.bytes == Level.all[..at].flat_map(each => level_count(backlog, each))

    lost = backlog.queues[Int(level)].suppressed()
    lines += lost.lines
    bytes += lost.bytes
    if lost.lines > 0 { by_level.add(" {level.name}={lost.lines}") }
  }

  when: Text = if timestamp is some(moment) { time.format(moment) } else { "-" }
  lateness: Text = if late > 0 { " late={late}" } else { "" }
  concat([
    "{when} logshare WARN suppressed service=",
    service,
    " lines={lines} bytes={bytes}{by_level}{lateness}\n",
  ])
}

spec fn notice_if_due(timestamp: Moment?, service: Service, late: LateCounts) -> [u8] {
  has_lost = service.backlog.queues.any(queue => queue.lost_lines() != 0)
  if has_lost {
    notice_text(timestamp, service.name, service.backlog, late.get(service.name) else 0)
  } else {
    []
  }
}

spec fn team_notices(timestamp: Moment?, team: Team, late: LateCounts) -> [u8] {
  team.services.flat_map(service => notice_if_due(timestamp, service, late))
}

// There's one notice for each service that lost a line, and none for any other.
pub spec fn due_notices(timestamp: Moment?, budget: Budget, late: LateCounts) -> [u8] {
  budget.teams.flat_map(team => team_notices(timestamp, team, late))
}

pub fn notices(timestamp: Moment?, budget: Budget, late: LateCounts) -> List<u8> {
  claim result == due_notices(timestamp, budget, late)

  var text = List<u8>()
  for index, team in budget.teams {
    invariant text == budget.teams[..index].flat_map(each => team_notices(timestamp, each, late))

    spec before = text
    for member, service in team.services {
      invariant text
        == before + team.services[..member].flat_map(each => notice_if_due(timestamp, each, late))

      if not service.backlog.is_all_passed() {
        text.append(notice(timestamp, service.name, service.backlog, late.get(service.name) else 0))
      }
    }
  }

  text
}
