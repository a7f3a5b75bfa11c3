// Holds back a service's notices during the pause that follows each one that's written, and then
// lets them out as one.
import ./config { Config }
import ./notice { Figure, Notice, number_for, total_for }
import ./numbering { IntervalNumber }
import ./pauses { Pauses }

// All that's unreported for a service, and its rank among notices that are written together.
data Entry { notice: Notice, rank: Int }

// A listed service always has the same rank. Any other gets the next with its oldest notice.
type Unreported {
  entries: Map<List<u8>, Entry> = Map(),
  listed_ranks: Map<List<u8>, Int> = Map(),
  last_rank: Int = 0,
}
  claim every service, entry in @entries { entry.notice.service == service }

spec fn Unreported.count(self, service: List<u8>, figure: Figure) -> Int {
  if @entries.get(service) is some(entry) { entry.notice.count(figure) } else { 0 }
}

fn Unreported.new(config: Config) -> Unreported {
  var unreported = Unreported {}
  for team in config.teams {
    for service in team.services {
      unreported.last_rank += 1
      unreported.listed_ranks[service.name.bytes] = unreported.last_rank
    }
  }

  unreported
}

fn Unreported.add(edit self, take notice: Notice) {
  claim every service: List<u8> {
    is_own = service == (old notice).service
    @entries.has(service) == (is_own or (old @entries).has(service)) and every figure: Figure {
      @count(service, figure)
        == (old self).count(service, figure) + if is_own { (old notice).count(figure) } else { 0 }
    }
  }

  if edit @entries.get(notice.service) is some(entry) {
    entry.notice.add(notice)
    return
  }

  @last_rank += 1
  rank = @listed_ranks.get(notice.service) else @last_rank
  service = copy notice.service
  @entries.put(service, Entry { notice, rank })
}

// Removes the notices of these services, for those that have one, and returns them by rank.
fn Unreported.remove(edit self, services: [List<u8>]) -> List<Notice> {
  claim every service: List<u8> {
    had = (old @entries).has(service)
    number_for(result, service) == Int(had and services.has(service))
      and @entries.has(service) == (had and not services.has(service))
      and every figure: Figure {
        total_for(result, service, figure) + @count(service, figure)
          == (old self).count(service, figure)
      }
  }

  var removed = List<Entry>()
  for at, service in services {
    invariant every other: List<u8> {
      notices = removed.map(entry => entry.notice)
      had = (old @entries).has(other)
      number_for(notices, other) == Int(had and services[..at].has(other))
        and @entries.has(other) == (had and not services[..at].has(other))
        and every figure: Figure {
          total_for(notices, other, figure) + @count(other, figure)
            == (old self).count(other, figure)
        }
    }

    if @entries.swap_remove(service) is some(entry) { removed.push(entry) }
  }

  removed.sort_by_int(entry => entry.rank)
  removed.map(entry => entry.notice)
}

pub type Reminders { pub readonly pauses: Pauses, unreported: Unreported }
  // Only a pause holds a notice back, and with no `remind` there's none.
  claim every service, _ in @unreported.entries { @pauses.length > 0 and @pauses.has(service) }

pub spec fn Reminders.holds(self, service: List<u8>) -> Bool { @unreported.entries.has(service) }

pub spec fn Reminders.is_empty(self) -> Bool {
  every service: List<u8> { not @holds(service) }
}

// Says whether each count, for each service, has been either written or held back, just once.
pub spec fn Reminders.accounts_for(
  self,
  before: Reminders,
  arisen: [Notice],
  written: [Notice],
) -> Bool {
  every service: List<u8> {
    every figure: Figure {
      total_for(written, service, figure) + @unreported.count(service, figure)
        == total_for(arisen, service, figure) + before.unreported.count(service, figure)
    }
  }
}

// Says whether just those that have something to report and no pause that lasts got a notice, which
// left nothing held back and started a pause.
pub spec fn Reminders.keeps_pauses(
  self,
  before: Reminders,
  number: IntervalNumber,
  arisen: [Notice],
  written: [Notice],
) -> Bool {
  if before.pauses.length == 0 { return written == arisen and @is_empty() }
  every service: List<u8> {
    has_news = before.holds(service) or number_for(arisen, service) > 0
    if before.pauses.lasts(service, number) {
      number_for(written, service) == 0
        and @holds(service) == has_news
        and @pauses.starts.get(service) == before.pauses.starts.get(service)
    } else {
      number_for(written, service) == Int(has_news)
        and not @holds(service)
        and @pauses.starts.get(service) == if has_news { some(number) } else { none }
    }
  }
}

pub fn Reminders.new(config: Config) -> Reminders {
  // The time is rounded up to a whole number of intervals.
  spec step = config.interval_length.micros()
  claim config.remind.micros() <= result.pauses.length * step < config.remind.micros() + step
  claim result.is_empty() and result.pauses.starts.is_empty()

  length = config.remind.micros().ceil_div(config.interval_length.micros())
  Reminders { pauses: Pauses(length), unreported: Unreported(config) }
}

// Takes the notices that arose in an interval that has been decided, and returns those to write.
pub fn Reminders.sift(
  edit self,
  number: IntervalNumber,
  take arisen: List<Notice>,
) -> List<Notice> {
  claim @accounts_for(old self, old arisen, result)
  claim @keeps_pauses(old self, number, old arisen, result)

  if @pauses.length == 0 { return arisen }

  var unpaused = @pauses.end(number)
  for at, notice in take arisen {
    invariant every service: List<u8> {
      done = (old arisen)[..at]
      @unreported.entries.has(service)
          == ((old self).holds(service) or number_for(done, service) > 0)
        and every figure: Figure {
          @unreported.count(service, figure)
            == (old self).unreported.count(service, figure) + total_for(done, service, figure)
        }
    }

    invariant every service: List<u8> {
      if @unreported.entries.has(service) { unpaused.has(service) != @pauses.has(service) }
    }

    invariant every service in unpaused { not @pauses.has(service) }

    if not @pauses.has(notice.service) { unpaused.push(notice.service) }
    @unreported.add(notice)
  }

  notices = @unreported.remove(unpaused)
  spec lasting = @pauses.starts
  for at, notice in notices {
    invariant every service: List<u8> {
      @pauses.starts.get(service)
        == if number_for(notices[..at], service) > 0 { some(number) } else { lasting.get(service) }
    }

    @pauses.start(notice.service, number)
  }

  notices
}

// Returns all that's held back, whatever pauses there are.
pub fn Reminders.take_all(edit self) -> List<Notice> {
  claim @is_empty() and @accounts_for(old self, [], result)
  claim every service: List<u8> {
    number_for(result, service) == Int((old self).holds(service))
  }

  @unreported.remove(@unreported.entries.keys())
}
