// The lines that say what each service lost: what they count, and how they're worded.
import time
import ./backlog { Backlog }
import ./budget { Budget }
import ./log_line { Level }
import ./service { Service }

// How many of each service's lines in an interval were stamped in another.
pub type LateCounts = Map<List<u8>, Int>

pub data Notice {
  service: List<u8>,
  lines: [Int; 6],  // by Level
  bytes: Int,
  late: Int,
}

// One of the counts in a notice.
pub spec type Figure = lines(Level) | bytes | late

pub spec fn Notice.count(self, figure: Figure) -> Int {
  match figure {
    :lines(level) => @lines[Int(level)]
    :bytes => @bytes
    :late => @late
  }
}

pub spec fn number_for(notices: [Notice], service: List<u8>) -> Int {
  notices.count(notice => notice.service == service)
}

pub spec fn total_for(notices: [Notice], service: List<u8>, figure: Figure) -> Int {
  notices.sum(notice => if notice.service == service { notice.count(figure) } else { 0 })
}

// Makes it stand for another of its service's notices too.
pub fn Notice.add(edit self, other: Notice) {
  claim every figure: Figure {
    @count(figure) == (old self).count(figure) + other.count(figure)
  }

  for level, lost in other.lines { @lines[level] += lost }
  @bytes += other.bytes
  @late += other.late
}

spec fn Notice.level_count(self, level: Level) -> [u8] {
  lost = @lines[Int(level)]
  if lost > 0 { " {level.name}=".bytes + signed_decimal(lost) } else { [] }
}

spec fn Notice.wording(self, timestamp: Moment?) -> [u8] {
  when = if timestamp is some(moment) { time.format(moment).bytes } else { "-".bytes }
  when
    + " logshare WARN suppressed service=".bytes
    + @service
    + " lines=".bytes
    + signed_decimal(@lines.sum())
    + " bytes=".bytes
    + signed_decimal(@bytes)
    + Level.all.flat_map(level => @level_count(level))
    + (if @late > 0 { " late=".bytes + signed_decimal(@late) } else { [] })
    + "\n".bytes
}

// A notice has the form of any other log line, so whatever reads the output can parse it.
fn Notice.text(self, timestamp: Moment?) -> List<u8> {
  claim result == @wording(timestamp)

  var by_level = ""
  for at, level in Level.all {
    invariant by_level.bytes == Level.all[..at].flat_map(each => @level_count(each))

    lost = @lines[Int(level)]
    if lost > 0 { by_level.add(" {level.name}={lost}") }
  }

  when: Text = if timestamp is some(moment) { time.format(moment) } else { "-" }
  lateness: Text = if @late > 0 { " late={@late}" } else { "" }
  concat([
    "{when} logshare WARN suppressed service=",
    @service,
    " lines={@lines.sum()} bytes={@bytes}{by_level}{lateness}\n",
  ])
}

pub spec fn wording_of(notices: [Notice], timestamp: Moment?) -> [u8] {
  notices.flat_map(notice => notice.wording(timestamp))
}

pub fn text_of(notices: [Notice], timestamp: Moment?) -> List<u8> {
  claim result == wording_of(notices, timestamp)

  var text = List<u8>()
  for notice in notices { text.append(notice.text(timestamp)) }
  text
}

spec fn lost_lines(backlog: Backlog, level: Level) -> Int {
  claim 0 <= result <= Int.max_value()

  backlog.queues[Int(level)].lost_lines()
}

spec fn lost_bytes(backlog: Backlog) -> Int {
  claim 0 <= result <= backlog.read_bytes

  backlog.queues.sum(queue => queue.lost_bytes())
}

// A notice counts every line that was read and isn't marked to pass.
spec fn due_notice(service: Service, late: LateCounts) -> Notice {
  backlog = service.backlog
  Notice {
    service: service.name,
    lines: [
      lost_lines(backlog, :trace),
      lost_lines(backlog, :debug),
      lost_lines(backlog, :info),
      lost_lines(backlog, :warn),
      lost_lines(backlog, :error),
      lost_lines(backlog, :fatal),
    ],
    bytes: lost_bytes(backlog),
    late: late.get(service.name) else 0,
  }
}

fn notice_for(service: Service, late: LateCounts) -> Notice {
  claim result == due_notice(service, late)

  var lines = [0; 6], bytes = 0
  for level, queue in service.backlog.queues {
    lost = queue.suppressed()
    lines[level] = lost.lines
    bytes += lost.bytes
  }

  Notice { service: service.name, lines, bytes, late: late.get(service.name) else 0 }
}

spec fn has_lost(service: Service) -> Bool {
  service.backlog.queues.any(queue => queue.lost_lines() != 0)
}

spec fn service_notices(services: [Service], late: LateCounts) -> [Notice] {
  services.filter(service => has_lost(service)).map(service => due_notice(service, late))
}

// There's one notice for each service that lost a line, and none for any other.
pub spec fn due_notices(budget: Budget, late: LateCounts) -> [Notice] {
  budget.teams.flat_map(team => service_notices(team.services, late))
}

pub fn notices_for(budget: Budget, late: LateCounts) -> List<Notice> {
  claim result == due_notices(budget, late)

  var notices = List<Notice>()
  for index, team in budget.teams {
    invariant notices
      == budget.teams[..index].flat_map(each => service_notices(each.services, late))

    spec before = notices
    for member, service in team.services {
      invariant notices == before + service_notices(team.services[..member], late)

      if not service.backlog.is_all_passed() { notices.push(notice_for(service, late)) }
    }
  }

  notices
}
