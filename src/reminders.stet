// Holds back a service's notices during the pause that follows each one that's written, and then
// lets them out as one.
import ./config { Config }
import ./notice { Notice }
import ./pauses { Pauses }

// All that's unreported for a service, and its turn among notices that are written together.
data Entry { notice: Notice, turn: Int }

// A listed service always has the same turn. Any other gets the next with its oldest notice.
type Unreported {
  entries: Map<List<u8>, Entry> = Map(),
  listed_turns: Map<List<u8>, Int> = Map(),
  last_turn: Int = 0,
}

fn Unreported.new(config: Config) -> Unreported {
  var unreported = Unreported {}
  for team in config.teams {
    for service in team.services {
      unreported.last_turn += 1
      unreported.listed_turns[service.name.bytes] = unreported.last_turn
    }
  }

  unreported
}

fn Unreported.add(edit self, take notice: Notice) {
  if edit @entries.get(notice.service) is some(entry) {
    entry.notice.add(notice)
    return
  }

  @last_turn += 1
  turn = @listed_turns.get(notice.service) else @last_turn
  service = copy notice.service
  @entries.put(service, Entry { notice, turn })
}

// Removes the notices of these services, for those that have one, and returns them in their turns.
fn Unreported.remove(edit self, services: [List<u8>]) -> List<Notice> {
  var removed = List<Entry>()
  for service in services {
    if @entries.swap_remove(service) is some(entry) { removed.push(entry) }
  }

  removed.sort_by_int(entry => entry.turn)
  removed.map(entry => entry.notice)
}

pub type Reminders { pauses: Pauses, unreported: Unreported }

pub fn Reminders.new(config: Config) -> Reminders {
  length = config.remind.micros().ceil_div(config.interval.micros())
  Reminders { pauses: Pauses(length), unreported: Unreported(config) }
}

// Takes the notices that arose in an interval that has been decided, and returns those to write.
pub fn Reminders.sift(edit self, interval: Int, take arisen: List<Notice>) -> List<Notice> {
  if @pauses.length == 0 { return arisen }

  var unpaused = @pauses.end(interval)
  for notice in take arisen {
    if not @pauses.has(notice.service) { unpaused.push(notice.service) }
    @unreported.add(notice)
  }

  notices = @unreported.remove(unpaused)
  for notice in notices { @pauses.start(notice.service, interval) }
  notices
}

// Returns all that's held back, whatever pauses there are.
pub fn Reminders.take_all(edit self) -> List<Notice> {
  @unreported.remove(@unreported.entries.keys())
}
