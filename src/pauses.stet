// Knows which services have had a notice too recently to get another.
import sorted { SortedMap }
import ./gaps { Count }

pub type Pauses {
  pub readonly length: Count,                       // in intervals
  pub readonly starts: Map<List<u8>, Int> = Map(),  // the interval of each paused service's notice
  // The same, so that those that end can be found without looking at the rest.
  by_start: SortedMap<Int, List<List<u8>>> = SortedMap.new(),
}

pub fn Pauses.new(length: Count) -> Pauses { Pauses { length } }

pub fn Pauses.has(self, service: [u8]) -> Bool { @starts.has(service) }

pub fn Pauses.start(edit self, service: [u8], interval: Int) {
  @starts[service] = interval
  @by_start.get_or_insert(interval, []).push(service)
}

// The start of some pause that this interval ends. If there's any, the earliest or the latest is.
fn Pauses.far_from(self, interval: Int) -> Int? {
  earliest = (try @by_start.first()).key
  if interval - earliest >= @length { return earliest }
  latest = (try @by_start.last()).key
  if latest - interval >= @length { latest } else { none }
}

// Ends the pauses that began their length or more from this interval, earlier or later, and returns
// their services.
pub fn Pauses.end(edit self, interval: Int) -> List<List<u8>> {
  var ended = List<List<u8>>()
  while @far_from(interval) is some(start) {
    services = @by_start.remove(start) else panic("a pause began there")
    for service in services { @starts.swap_remove(service) }
    ended.append(services)
  }

  ended
}
