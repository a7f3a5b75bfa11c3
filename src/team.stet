// A team's services, which lend to each other before they lend to other teams.
import ./config { Weight }
import ./line_queue { Span }
import ./log_line { Level }
import ./service { Service }
import ./turns { Turns }

pub type Team {
  pub readonly weight: Weight,
  pub readonly services: List<Service>,
  turns: Turns = Turns(),
}

pub fn Team.new(weight: Weight, take services: List<Service>) -> Team { Team { weight, services } }

// Returns the new service's position.
pub fn Team.add_service(edit self, take service: Service) -> Size {
  @services.push(service)
  @services.size - 1
}

pub fn Team.add(edit self, member: Size, level: Level, span: Span) {
  @services[member].add(level, span)
}

pub fn Team.share(self) -> Int { @services.sum(service => service.share) }

// Lines up the services that have lines waiting. Call `borrow_line` after this until it's none.
pub fn Team.start_borrowing(edit self) {
  for member in 0..@services.size {
    if not @services[member].backlog.is_all_passed() {
      @services[member].rewind()
      @turns.join(member)
    }
  }
}

// Passes one more line if `pool` can pay for it, and returns the bytes that it took.
pub fn Team.borrow_line(edit self, pool: Size) -> Size? {
  while @turns.next() is some(member) {
    if @services[member].borrow_line(pool) is some(borrowed) {
      @turns.charge(member, borrowed, @services[member].weight)
      return borrowed
    }
  }

  none
}

// Passes what the team can pay for by itself, and returns the bytes that it has to lend.
pub fn Team.spend_own(edit self) -> Size {
  var pool: Size = 0
  for edit service in @services { pool += service.spend_own() }

  @start_borrowing()
  while @borrow_line(pool) is some(borrowed) { pool -= borrowed }
  pool
}

pub fn Team.clear(edit self) {
  for edit service in @services { service.clear() }
}
