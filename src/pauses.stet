// Knows which services have had a notice too recently to get another.
import sorted { SortedMap }
import ./numbering { IntervalNumber }
import ./units { Count }

pub type Pauses {
  pub readonly length: Count,  // in intervals
  // The interval of each paused service's notice.
  pub readonly starts: Map<List<u8>, IntervalNumber> = Map(),
  // The same, so that those that end can be found without looking at the rest.
  by_start: SortedMap<IntervalNumber, List<List<u8>>> = SortedMap.new(),
}
  claim @by_start.is_valid()
  claim every service, start in @starts { @is_indexed(service, start) }
  claim every start: IntervalNumber {
    every service: List<u8> {
      if @is_indexed(service, start) { @starts.get(service) == start }
    }
  }

spec fn Pauses.is_indexed(self, service: List<u8>, start: IntervalNumber) -> Bool {
  @by_start.get(start) is some(services) and services.has(service)
}

// Says whether the service has a pause that this interval doesn't end.
pub spec fn Pauses.lasts(self, service: List<u8>, number: IntervalNumber) -> Bool {
  @starts.get(service) is some(start) and start - @length < number < start + @length
}

pub fn Pauses.new(length: Count) -> Pauses { Pauses { length } }

pub fn Pauses.has(self, service: [u8]) -> Bool { @starts.has(service) }

pub fn Pauses.start(edit self, service: List<u8>, number: IntervalNumber) {
  proved require not @has(service)
  claim every other: List<u8> {
    @starts.get(other) == if other == service { some(number) } else { (old @starts).get(other) }
  }

  @starts[service] = number
  var services = @by_start.remove(number) else []
  services.push(service)
  _ = @by_start.put(number, services)
}

// The start of some pause that this interval ends. If there's any, the earliest or the latest is.
fn Pauses.far_from(self, number: IntervalNumber) -> IntervalNumber? {
  claim if result is some(start) { @by_start.has(start) and (start - number).abs() >= @length }
  claim every service, _ in @starts { result is not none or @lasts(service, number) }

  earliest = (try @by_start.first()).key
  if number - earliest >= @length { return earliest }
  latest = (try @by_start.last()).key
  if latest - number >= @length { latest } else { none }
}

// Ends the pauses that began in this interval, and returns their services.
fn Pauses.remove(edit self, start: IntervalNumber) -> List<List<u8>> {
  claim every service: List<u8> {
    was = (old @starts).get(service)
    result.has(service) == (was == start)
      and @starts.get(service) == if was == start { none } else { was }
  }

  services = @by_start.remove(start) else panic("a pause began there")
  for at, service in services {
    invariant every other: List<u8> {
      @starts.get(other) == if services[..at].has(other) { none } else { (old @starts).get(other) }
    }

    @starts.swap_remove(service)
  }

  services
}

// Ends the pauses that began their length or more from this interval, earlier or later, and returns
// their services.
pub fn Pauses.end(edit self, number: IntervalNumber) -> List<List<u8>> {
  claim every service: List<u8> {
    if (old self).lasts(service, number) {
      @starts.get(service) == (old @starts).get(service) and not result.has(service)
    } else {
      not @has(service) and result.has(service) == (old self).has(service)
    }
  }

  var ended = List<List<u8>>()
  while @far_from(number) is some(start) {
    invariant every service: List<u8> {
      if ended.has(service) {
        (old self).has(service) and not (old self).lasts(service, number) and not @has(service)
      } else {
        @starts.get(service) == (old @starts).get(service)
      }
    }

    ended.append(@remove(start))
  }

  ended
}
