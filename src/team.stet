// A team's services, which lend to each other before they lend to other teams.
import ./config { ByteCount, Weight }
import ./line_queue { Span }
import ./log_line { Level }
import ./timeline { Count }
import ./service { Service }
import ./turns { Turns }

pub type Team {
  pub readonly weight: Weight,
  pub readonly services: List<Service>,
  pub readonly common_share: ByteCount,  // bytes in each interval that are no one service's
  turns: Turns = Turns(),
}

pub fn Team.new(weight: Weight, take services: List<Service>, common_share: ByteCount = 0) -> Team {
  Team { weight, services, common_share }
}

// Returns the new service's position.
pub fn Team.add_service(edit self, take service: Service) -> Size {
  @services.push(service)
  @services.size - 1
}

pub fn Team.add(edit self, member: Size, level: Level, span: Span) -> Bool {
  @services[member].add(level, span)
}

pub fn Team.share(self) -> Int { @common_share + @services.sum(service => service.share) }

pub fn Team.read_bytes(self) -> Int { @services.sum(service => service.backlog.read_bytes) }

pub fn Team.save_idle(edit self, intervals: Count) {
  for edit service in @services { service.save_idle(intervals) }
}

// Passes everything, and returns how many of the `spare` bytes were saved.
pub fn Team.pass_all(edit self, spare: Size) -> Size {
  var kept: Size = 0
  for edit service in @services { kept += service.pass_all(spare - kept) }
  kept
}

// Lines up the services that have lines waiting, to borrow from a new pool.
pub fn Team.start_borrowing(edit self) {
  @turns.dismiss_all()
  for member in 0..@services.size {
    if not @services[member].backlog.is_all_passed() {
      @services[member].rewind()
      @turns.join(member)
    }
  }
}

// Passes one more line if `pool` and a service's savings can pay for it, and returns the bytes
// that it took from the pool.
pub fn Team.borrow_line(edit self, pool: Size) -> Size? {
  while @turns.next() is some(member) {
    if @services[member].pass_line(pool) is some(borrowed) {
      @turns.charge(member, borrowed, @services[member].weight)
      return borrowed
    }
  }

  none
}

// Spends the team's share, and returns the bytes that it lends to other teams.
pub fn Team.spend_own(edit self) -> Size {
  var pool: Size = @common_share
  for edit service in @services { pool += service.spend_own() }

  @start_borrowing()
  while pool > 0 and @borrow_line(pool) is some(borrowed) { pool -= borrowed }
  pool
}

pub fn Team.clear(edit self) {
  for edit service in @services { service.clear() }
}
