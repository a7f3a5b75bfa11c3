// The lines that have been counted in one open interval, by service. It only has the services that
// have logged in it, so that many can be open at once.
import ./backlog { Backlog }
import ./budget { Budget, charged_service, is_service_name }
import ./config { Config }
import ./line_queue { Span, Tally }
import ./log_line { Header, Level }
import ./notice { LateCounts }

// Where a line is in the input.
pub data Place {
  line_number: Int = 0,
  held: Size = 0,             // how many lines have been held, up to and including it
  timestamp: Moment? = none,  // the last that has been read
}

pub type Interval {
  pub readonly backlogs: Map<List<u8>, Backlog> = Map(),  // in the order of their first lines
  pub readonly held: List<Span> = [],
  pub readonly late: LateCounts = Map(),
  pub readonly last_place: Place = Place {},
}
  claim every _, backlog in @backlogs { backlog.passed_bytes == 0 }
  claim every span: Span {
    @backlogs.values().sum(backlog => backlog.times_held(span)) == @held.count_of(span)
  }

// What has been counted for the service with this name.
pub spec fn Interval.counted(self, name: [u8], level: Level) -> Tally {
  backlog = @backlogs.get(name) else return Tally {}
  backlog.counted(level)
}

// Says whether the line has been counted for its own service and level, and for no other.
pub spec fn Interval.has_one_more(
  self,
  before: Interval,
  service: [u8],
  level: Level,
  size: Int,
) -> Bool {
  every name: List<u8> {
    every other: Level {
      lines = Int(name == service and other == level)
      @counted(name, other).has_more(before.counted(name, other), lines, size)
    }
  }
}

// No JSON or overlong word becomes a service, and so is copied into a notice, unless it's listed.
pub spec fn Interval.has_only_services(self, config: Config) -> Bool {
  every name, _ in @backlogs { is_service_name(name, config) }
}

pub fn Interval.new() -> Interval { Interval {} }

// Counts the line, and returns whether its text is needed, because it may pass. `place` is where
// the line is if it isn't.
pub fn Interval.add(edit self, budget: Budget, header: Header, size: Size, place: Place) -> Bool {
  claim @has_one_more(old self, charged_service(header.service, budget.config), header.level, size)
  claim if (old self).has_only_services(budget.config) { @has_only_services(budget.config) }
  claim @held == if result { old @held + [Span { position: place.held, size }] } else { old @held }
  claim @last_place == Place { ..place, held: place.held + Int(result) }

  name = budget.charged_name(header.service)
  span = Span { position: place.held, size }
  edit backlog = @backlogs.get_or_insert_by(name, () => budget.new_backlog(name))

  // allow(slow-guard): it only looks at one count for each level.
  is_held = backlog.add(header.level, span)
  if is_held { @held.push(span) }
  @last_place = Place { ..place, held: place.held + Int(is_held) }
  is_held
}

// Notes that a line with this word after its timestamp was stamped in another interval.
pub fn Interval.count_late(edit self, budget: Budget, word: [u8]) {
  claim every name: List<u8> {
    (@late.get(name) else 0)
      == ((old @late).get(name) else 0) + Int(name == charged_service(word, budget.config))
  }

  @late.get_or_insert(budget.charged_name(word), 0) += 1
}

// Hands the lines to an empty budget, to be decided, and returns those that are held, with the
// counts of late ones.
pub fn Interval.load_into(take self, edit budget: Budget) -> (List<Span>, LateCounts) {
  proved require budget.is_empty() and @has_only_services(budget.config)
  claim every name: List<u8> {
    every level: Level {
      budget.counted(name, level) == (old self).counted(name, level)
    }
  }

  claim result.0 == old @held and identical(result.1, old @late)
  claim every span: Span { budget.times_held(span) == result.0.count_of(span) }
  claim budget.received() == (old budget).received() and budget.passed_bytes() == 0
  claim budget.config == old budget.config

  Interval { backlogs, held, late, .. } = take self
  spec entries = backlogs.entry_list()
  spec var done = 0
  for name, backlog in take backlogs {
    invariant 0 <= done <= entries.size
    invariant every other: List<u8> {
      is_loaded = entries[..done].any(entry => entry.key == other)
      every level: Level {
        budget.counted(other, level)
          == if is_loaded { (old self).counted(other, level) } else { Tally {} }
      }
    }

    invariant every span: Span {
      budget.times_held(span) == entries[..done].sum(entry => entry.value.times_held(span))
    }

    prove name == entries[done].key and identical(backlog, entries[done].value)
    budget.load(name, backlog)
    spec done += 1
  }

  (held, late)
}
