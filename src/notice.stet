// The lines that say what each service lost: what they count, and how they're worded.
import arrays
import time
import ./budget { Budget }
import ./log_line { Level }
import ./service { Service }
import ./team { Team }

// How many of each service's lines in an interval were stamped in another.
pub type LateCounts = Map<List<u8>, Int>

pub data Notice {
  service: List<u8>,
  lines: [Int; 6],  // by Level
  bytes: Int,
  late: Int,
}

// Makes it stand for another of its service's notices too.
pub fn Notice.add(edit self, other: Notice) {
  for level, lost in other.lines { @lines[level] += lost }
  @bytes += other.bytes
  @late += other.late
}

spec fn Notice.level_count(self, level: Level) -> [u8] {
  lost = @lines[Int(level)]
  if lost > 0 { " {level.name}=".bytes + signed_decimal(lost) } else { [] }
}

spec fn Notice.wording(self, timestamp: Moment?) -> [u8] {
  when = if timestamp is some(moment) { time.format(moment).bytes } else { "-".bytes }
  when
    + " logshare WARN suppressed service=".bytes
    + @service
    + " lines=".bytes
    + signed_decimal(@lines.sum())
    + " bytes=".bytes
    + signed_decimal(@bytes)
    + Level.all.flat_map(level => @level_count(level))
    + (if @late > 0 { " late=".bytes + signed_decimal(@late) } else { [] })
    + "\n".bytes
}

// A notice has the form of any other log line, so whatever reads the output can parse it.
fn Notice.text(self, timestamp: Moment?) -> List<u8> {
  claim result == @wording(timestamp)

  var by_level = ""
  for at, level in Level.all {
    invariant by_level.bytes == Level.all[..at].flat_map(each => @level_count(each))

    lost = @lines[Int(level)]
    if lost > 0 { by_level.add(" {level.name}={lost}") }
  }

  when: Text = if timestamp is some(moment) { time.format(moment) } else { "-" }
  lateness: Text = if @late > 0 { " late={@late}" } else { "" }
  concat([
    "{when} logshare WARN suppressed service=",
    @service,
    " lines={@lines.sum()} bytes={@bytes}{by_level}{lateness}\n",
  ])
}

pub spec fn wording_of(notices: [Notice], timestamp: Moment?) -> [u8] {
  notices.flat_map(notice => notice.wording(timestamp))
}

pub fn text_of(notices: [Notice], timestamp: Moment?) -> List<u8> {
  claim result == wording_of(notices, timestamp)

  var text = List<u8>()
  for notice in notices { text.append(notice.text(timestamp)) }
  text
}

// A notice counts every line that was read and isn't marked to pass.
spec fn due_notice(service: Service, late: LateCounts) -> Notice {
  queues = service.backlog.queues
  Notice {
    service: service.name,
    lines: arrays.map([0, 1, 2, 3, 4, 5], level => queues[level].lost_lines()),
    bytes: queues.sum(queue => queue.lost_bytes()),
    late: late.get(service.name) else 0,
  }
}

fn notice_for(service: Service, late: LateCounts) -> Notice {
  claim result == due_notice(service, late)

  var lines = [0; 6], bytes = 0
  for level, queue in service.backlog.queues {
    lost = queue.suppressed()
    lines[level] = lost.lines
    bytes += lost.bytes
  }

  Notice { service: service.name, lines, bytes, late: late.get(service.name) else 0 }
}

spec fn notice_if_due(service: Service, late: LateCounts) -> [Notice] {
  has_lost = service.backlog.queues.any(queue => queue.lost_lines() != 0)
  if has_lost { [due_notice(service, late)] } else { [] }
}

spec fn team_notices(team: Team, late: LateCounts) -> [Notice] {
  team.services.flat_map(service => notice_if_due(service, late))
}

// There's one notice for each service that lost a line, and none for any other.
pub spec fn due_notices(budget: Budget, late: LateCounts) -> [Notice] {
  budget.teams.flat_map(team => team_notices(team, late))
}

pub fn notices_for(budget: Budget, late: LateCounts) -> List<Notice> {
  claim result == due_notices(budget, late)

  var notices = List<Notice>()
  for index, team in budget.teams {
    invariant notices == budget.teams[..index].flat_map(each => team_notices(each, late))

    spec before = notices
    for member, service in team.services {
      invariant notices
        == before + team.services[..member].flat_map(each => notice_if_due(each, late))

      if not service.backlog.is_all_passed() { notices.push(notice_for(service, late)) }
    }
  }

  notices
}
