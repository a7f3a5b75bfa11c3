// A team's services, which lend to each other before they lend to other teams.
import ./backlog { Backlog }
import ./line_queue { Span }
import ./service { Service }
import ./turns { Turns }
import ./units { ByteCount, Count, Weight }

pub type Team {
  pub readonly weight: Weight,
  pub readonly services: List<Service>,
  pub readonly common_share: ByteCount,  // bytes in each interval that its services divide equally
  pub readonly share: Int,
  turns: Turns = Turns(),
}
  claim @share == @common_share + @services.sum(service => service.share)

pub spec fn Team.received(self) -> Int { @services.sum(service => service.received()) }

pub spec fn Team.saved(self) -> Int { @services.sum(service => service.saved) }

pub spec fn Team.savings_limit(self) -> Int { @services.sum(service => service.savings_limit) }

pub spec fn Team.demand(self) -> Int { @services.sum(service => service.backlog.read_bytes) }

pub spec fn Team.passed_bytes(self) -> Int {
  claim if @is_empty() { result == 0 }

  @services.sum(service => service.backlog.passed_bytes)
}

pub spec fn Team.is_empty(self) -> Bool {
  every service in @services { service.backlog.is_empty() }
}

pub spec fn Team.times_held(self, span: Span) -> Int {
  claim if @is_empty() { result == 0 }

  @services.sum(service => service.backlog.times_held(span))
}

pub spec fn Team.times_marked(self, span: Span) -> Int {
  claim 0 <= result <= @times_held(span)

  @services.sum(service => service.backlog.times_marked(span))
}

// A service is sure of its own share, and of an equal part of the common one.
pub spec fn Team.has_its_due(self) -> Bool {
  every service in @services { service.has_its_due(@common_share / @services.size) }
}

pub spec fn Team.has_same_input(self, other: Team) -> Bool {
  @services.size == other.services.size and every member in 0..@services.size {
    @services[member].has_same_input(other.services[member])
  }
}

pub spec fn Team.is_stuck(self, pool: Int) -> Bool {
  every service in @services { service.is_stuck(pool) }
}

// Says whether every line that `pool` could pay for is still to be tried.
pub spec fn Team.is_ready(self, pool: Int) -> Bool {
  every member, service in @services {
    service.is_ready(pool) and (@turns.is_waiting(member) or service.is_stuck(pool))
  }
}

pub fn Team.new(weight: Weight, take services: List<Service>, common_share: ByteCount = 0) -> Team {
  share = common_share + services.sum(service => service.share)
  Team { weight, services, common_share, share }
}

// Returns the new service's position.
pub fn Team.add_service(edit self, take service: Service) -> Size {
  require service.share == 0
  claim @share == old @share and @received() == (old self).received() + service.received()
  claim every span: Span {
    @times_held(span) == (old self).times_held(span) + service.backlog.times_held(span)
  }

  @services.push(service)
  @services.size - 1
}

pub fn Team.load(edit self, member: Size, take backlog: Backlog) {
  proved require member < @services.size and @services[member].backlog.is_empty()
  proved require backlog.passed_bytes == 0
  claim @share == old @share and @received() == (old self).received()
  claim every span: Span {
    @times_held(span) == (old self).times_held(span) + (old backlog).times_held(span)
  }

  @services[member].load(backlog)
}

pub fn Team.read_bytes(self) -> Int {
  claim result == @demand()

  @services.sum(service => service.backlog.read_bytes)
}

pub fn Team.save_idle(edit self, intervals: Count) {
  claim @has_same_input(old self) and @share == old @share
  claim @received() <= (old self).received() + @share * intervals
  claim @passed_bytes() == (old self).passed_bytes()

  spec before = @services
  for at, edit service in @services {
    invariant @services[..at].sum(each => each.received())
      <= before[..at].sum(each => each.received())
        + before[..at].sum(each => each.share) * intervals

    service.save_idle(intervals)
  }
}

// Passes everything, and returns how many of the `spare` bytes were saved.
pub fn Team.pass_all(edit self, spare: Size) -> Size {
  claim every service in @services { service.backlog.is_all_passed() }
  claim @has_same_input(old self) and @share == old @share
  claim result <= spare and @received() <= (old self).received() + (old self).demand() + result

  var kept: Size = 0
  spec before = @services
  for at, edit service in @services {
    invariant @services[..at].sum(each => each.received())
      <= before[..at].sum(each => each.received())
        + before[..at].sum(each => each.backlog.read_bytes)
        + kept

    kept += service.pass_all(spare - kept)
  }

  kept
}

// Lines up the services that have lines waiting, to borrow from a new pool.
pub fn Team.start_borrowing(edit self) {
  claim @received() == (old self).received()
  claim @has_same_input(old self) and @share == old @share
  claim if (old self).has_its_due() { @has_its_due() }
  claim every pool: Size { @is_ready(pool) }

  @turns.dismiss_all()
  for member in 0..@services.size {
    invariant every other: Size {
      if @turns.is_waiting(other) { other < member }
    }

    invariant every other in 0..member {
      backlog = @services[other].backlog
      backlog.is_all_passed() or (backlog.is_rewound() and @turns.is_waiting(other))
    }

    if not @services[member].backlog.is_all_passed() {
      @services[member].rewind()
      @turns.join(member)
    }
  }
}

// Passes one more line if `pool` and a service's savings can pay for it, and returns the bytes
// that it took from the pool.
pub fn Team.borrow_line(edit self, pool: Size) -> Size? {
  claim (result else 0) <= pool and @received() == (old self).received() + (result else 0)
  claim @has_same_input(old self) and @share == old @share
  claim if (old self).has_its_due() { @has_its_due() }
  claim if (old self).is_ready(pool) {
    @is_ready(pool - (result else 0)) and (result is not none or @is_stuck(pool))
  }

  // The service that gets the loan is the one whose turn it is, and is charged by its own weight.
  claim if result is some(loan) {
    any member in 0..@services.size {
      @services[member].received() == (old @services)[member].received() + loan
        and @turns.has_charged(old @turns, member, loan, @services[member].weight)
    }
  }

  while @turns.next() is some(member) {
    if @services[member].pass_line(pool) is some(borrowed) {
      @turns.charge(member, borrowed, @services[member].weight)
      return borrowed
    }
  }

  none
}

// Spends the team's share, and returns the bytes that it lends to other teams.
pub fn Team.spend_own(edit self) -> Size {
  claim @has_its_due() and @has_same_input(old self) and @share == old @share
  claim @received() + result <= (old self).received() + @share
  claim @received() + result >= (old self).saved() + @share

  if @services.is_empty() { return @common_share }

  common_part = @common_share / @services.size
  var pool: Size = @common_share % @services.size
  spec before = @services
  for at, edit service in @services {
    invariant @services[..at].sum(each => each.received()) + pool
      <= before[..at].sum(each => each.received())
        + before[..at].sum(each => each.share)
        + @common_share
        - common_part * (before.size - at)

    invariant @services[..at].sum(each => each.received()) + pool
      >= before[..at].sum(each => each.saved)
        + before[..at].sum(each => each.share)
        + @common_share
        - common_part * (before.size - at)

    pool += service.spend_own(common_part)
  }

  @start_borrowing()
  while pool > 0 and @borrow_line(pool) is some(borrowed) { pool -= borrowed }

  pool
}

pub fn Team.list_passed(self, edit spans: List<Span>) {
  claim every span: Span {
    spans.count_of(span) == (old spans).count_of(span) + @times_marked(span)
  }

  claim spans.sum(span => span.size) == (old spans).sum(span => span.size) + @passed_bytes()

  for at, service in @services {
    invariant every span: Span {
      spans.count_of(span)
        == (old spans).count_of(span) + @services[..at].sum(each => each.backlog.times_marked(span))
    }

    if not service.backlog.is_empty() { service.backlog.list_passed(edit spans) }
  }
}

pub fn Team.clear(edit self) {
  claim @share == old @share and @received() == (old self).saved()
  claim @is_empty() and @services.size == old @services.size
  claim every member, service in @services { service.has_same_terms((old @services)[member]) }

  for edit service in @services { service.clear() }
}
