// Decides which of an interval's lines pass. For each interval, `load` its backlogs, `decide`, read
// the outcome in `teams`, and `clear`.
import ./backlog { Backlog }
import ./config { Config }
import ./line_queue { Span, Tally }
import ./log_line { Level, looks_like_name, unknown_service }
import ./service { Service }
import ./shares
import ./team { Team }
import ./turns { Turns }
import ./units { ByteCount, Count }

// Where a service is in `teams`.
data Address { team: Size, member: Size }

pub type Budget {
  // The last team is made of this interval's services that the configuration doesn't list.
  pub readonly teams: List<Team>,
  pub readonly allowance: ByteCount,
  unassigned: Size,  // what was left of the allowance when the shares were rounded down
  addresses: Map<List<u8>, Address>,
  turns: Turns = Turns(),
  pub readonly config: ProofOnly<Config>,
}
  claim @unassigned + @teams.sum(team => team.share) == @allowance
  // Every service always has the share and the savings limit that its weights come to.
  claim @allowance == @config.allowance and @teams.size == @config.teams.size + 1
  claim every index, listing in @config.teams {
    shares.is_as_listed(@teams[index], listing, @config)
  }
  claim shares.is_for_unlisted(@teams[@config.teams.size], @config)
  // A name leads to a service with that name, and a listed name never to an unlisted one.
  claim every name, address in @addresses {
    address.team < @teams.size
      and address.member < @teams[address.team].services.size
      and @teams[address.team].services[address.member].name == name
  }
  claim every index, team in @teams {
    every service in team.services {
      @addresses.get(service.name) is some(address)
        and (address.team < @config.teams.size) == (index < @config.teams.size)
    }
  }
  // No JSON or overlong word becomes a service, and so is copied into a notice, unless it's listed.
  claim every name, _ in @addresses { is_service_name(name, @config) }

pub spec fn is_service_name(word: [u8], config: Config) -> Bool {
  (word.first() != '{' and word.size <= 255)
    or config.teams.any(team => team.services.any(service => service.name.bytes == word))
}

// The service that's charged for a line with this word after its timestamp.
pub spec fn charged_service(word: [u8], config: Config) -> [u8] {
  if is_service_name(word, config) { word } else { "-".bytes }
}

// What has been counted in this interval for the service with this name.
pub spec fn Budget.counted(self, name: [u8], level: Level) -> Tally {
  claim if @is_empty() { result == Tally {} }

  address = @addresses.get(name) else return Tally {}
  @teams[address.team].services[address.member].backlog.counted(level)
}

// The bytes that have passed in this interval, and all that's saved.
pub spec fn Budget.received(self) -> Int { @teams.sum(team => team.received()) }

pub spec fn Budget.saved(self) -> Int {
  // No more is ever saved than the burst.
  claim 0 <= result <= @config.burst by {
    shares.limits_fit_burst(@teams[..@config.teams.size], @config)
    prove @teams[@config.teams.size].savings_limit() == 0
    prove every team in @teams { team.saved() <= team.savings_limit() }
  }

  claim result + @passed_bytes() == @received()

  @teams.sum(team => team.saved())
}

pub spec fn Budget.is_empty(self) -> Bool {
  every team in @teams { team.is_empty() }
}

pub spec fn Budget.passed_bytes(self) -> Int {
  claim if @is_empty() { result == 0 }

  @teams.sum(team => team.passed_bytes())
}

pub spec fn Budget.times_held(self, span: Span) -> Int {
  claim if @is_empty() { result == 0 }

  @teams.sum(team => team.times_held(span))
}

pub spec fn Budget.times_marked(self, span: Span) -> Int {
  claim 0 <= result <= @times_held(span)

  @teams.sum(team => team.times_marked(span))
}

pub spec fn Budget.has_its_due(self) -> Bool {
  // With no teams, a service within an equal part of the whole allowance never loses a line.
  claim if result and @config.teams.is_empty() {
    services = @teams[0].services
    every service in services {
      service.backlog.read_bytes > @allowance / services.size or service.backlog.is_all_passed()
    }
  }

  every team in @teams { team.has_its_due() }
}

pub spec fn Budget.has_same_input(self, other: Budget) -> Bool {
  claim every span: Span {
    if result { @times_held(span) == other.times_held(span) }
  }

  @teams.size == other.teams.size
    and every index in 0..@teams.size { @teams[index].has_same_input(other.teams[index]) }
}

pub spec fn Budget.is_stuck(self, pool: Int) -> Bool {
  every team in @teams { team.is_stuck(pool) }
}

spec fn Budget.is_ready(self, pool: Int) -> Bool {
  every index, team in @teams {
    team.is_ready(pool) and (@turns.is_waiting(index) or team.is_stuck(pool))
  }
}

pub fn Budget.new(config: Config) -> Budget {
  claim result.config == config and result.is_empty() and result.received() == 0

  var teams = shares.listed_teams(config), addresses = Map<List<u8>, Address>()
  for index, team in teams {
    for member, service in team.services {
      addresses[service.name] = Address { team: index, member }
    }
  }

  teams.push(shares.unlisted_team(config))
  unassigned = config.allowance - teams.sum(team => team.share)
  Budget { teams, allowance: config.allowance, unassigned, addresses, config: proof_only(config) }
}

// Only a listed service can have an address under a word that doesn't look like a name.
pub fn Budget.charged_name(self, word: [u8]) -> [u8] {
  from word
  claim result == charged_service(word, @config)

  if looks_like_name(word) or @addresses.has(word) { word } else { unknown_service }
}

// Somewhere to count this service's lines until their interval is decided.
pub fn Budget.new_backlog(self, name: [u8]) -> Backlog {
  claim result.is_empty() and result.passed_bytes == 0

  address = @addresses.get(name) else return Backlog(@allowance)
  Backlog(@teams[address.team].services[address.member].backlog.ceiling)
}

// A service that isn't listed is given an address, and no share but its part of that team's.
fn Budget.address_of(edit self, name: [u8]) -> Address {
  proved require is_service_name(name, @config)
  claim @addresses.get(name) == result
  claim every other: List<u8> {
    every level: Level { @counted(other, level) == (old self).counted(other, level) }
  }

  claim @received() == (old self).received() and @passed_bytes() == (old self).passed_bytes()
  claim every span: Span { @times_held(span) == (old self).times_held(span) }

  if @addresses.get(name) is some(address) { return address }

  service = Service(name, weight: 1, share: 0, savings_limit: 0, allowance: @allowance)
  team = @teams.size - 1
  address = Address { team, member: @teams[team].add_service(service) }
  @addresses[name] = address
  address
}

// Gives a service all of its lines in this interval.
pub fn Budget.load(edit self, name: [u8], take backlog: Backlog) {
  proved require is_service_name(name, @config) and backlog.passed_bytes == 0
  proved require every level: Level { @counted(name, level) == Tally {} }
  claim every other: List<u8> {
    every level: Level {
      @counted(other, level)
        == if other == name {
          (old backlog).counted(level)
        } else {
          (old self).counted(other, level)
        }
    }
  }

  claim @received() == (old self).received() and @passed_bytes() == (old self).passed_bytes()
  claim every span: Span {
    @times_held(span) == (old self).times_held(span) + (old backlog).times_held(span)
  }

  address = @address_of(name)
  @teams[address.team].load(address.member, backlog)
}

// Saves the shares of intervals in which nobody logged.
pub fn Budget.save_idle(edit self, intervals: Count) {
  claim @received() <= (old self).received() + @allowance * intervals
  claim @has_same_input(old self) and @passed_bytes() == (old self).passed_bytes()

  spec before = @teams
  for at, edit team in @teams {
    invariant @teams[..at].sum(each => each.received())
      <= before[..at].sum(each => each.received())
        + before[..at].sum(each => each.share) * intervals

    team.save_idle(intervals)
  }
}

// Passes one more line in some team, and returns the bytes that it took from `pool`.
fn Budget.lend_line(edit self, pool: Size) -> Size? {
  claim (result else 0) <= pool and @received() == (old self).received() + (result else 0)
  claim @has_same_input(old self) and if (old self).has_its_due() { @has_its_due() }
  claim if (old self).is_ready(pool) {
    @is_ready(pool - (result else 0)) and (result is not none or @is_stuck(pool))
  }

  // The team that gets the loan is the one whose turn it is, and is charged by its own weight.
  claim if result is some(loan) {
    any index in 0..@teams.size {
      @teams[index].received() == (old @teams)[index].received() + loan
        and @turns.has_charged(old @turns, index, loan, @teams[index].weight)
    }
  }

  while @turns.next() is some(index) {
    if @teams[index].borrow_line(pool) is some(borrowed) {
      @turns.charge(index, borrowed, @teams[index].weight)
      return borrowed
    }
  }

  none
}

// This goes on after the pool is empty, which is when services spend their savings.
fn Budget.lend_among_teams(edit self, bytes: Size) {
  claim @received() <= (old self).received() + bytes
  claim @has_same_input(old self) and if (old self).has_its_due() { @has_its_due() }
  claim @is_stuck((old self).received() + bytes - @received())

  @turns.dismiss_all()
  for index in 0..@teams.size {
    invariant every other: Size { @turns.is_waiting(other) == (other < index) }

    @teams[index].start_borrowing()
    @turns.join(index)
  }

  var pool = bytes
  while @lend_line(pool) is some(borrowed) {
    invariant @is_ready(pool) and @received() + pool == (old self).received() + bytes

    pool -= borrowed
  }
}

pub fn Budget.decide(edit self) {
  // A service within its own share never loses a line.
  claim @has_its_due() and @has_same_input(old self)

  // An interval hands out no more than its allowance. Any other bytes that pass were saved before.
  claim @received() <= (old self).received() + @allowance

  // What's neither passed nor saved is too little for any service's next held line.
  claim @is_stuck((old self).saved() + @allowance - @received())

  spec before = @teams

  // An interval that fits the allowance passes whole, so nobody loses a line to another's saving.
  var spare = @allowance - @teams.sum(team => team.read_bytes())
  if spare >= 0 {
    for at, edit team in @teams {
      invariant @teams[..at].sum(each => each.received())
          + spare
          + before.sum(each => each.demand())
        <= before[..at].sum(each => each.received())
          + before[..at].sum(each => each.demand())
          + @allowance

      spare -= team.pass_all(spare)
    }

    return
  }

  var pool = @unassigned
  for at, edit team in @teams {
    invariant @teams[..at].sum(each => each.received()) + pool
      <= before[..at].sum(each => each.received())
        + before[..at].sum(each => each.share)
        + @unassigned

    invariant @teams[..at].sum(each => each.received()) + pool
      >= before[..at].sum(each => each.saved()) + before[..at].sum(each => each.share) + @unassigned

    pool += team.spend_own()
  }

  @lend_among_teams(pool)
}

// Returns where the lines that pass are.
pub fn Budget.passed_spans(self) -> List<Span> {
  claim every span: Span { result.count_of(span) == @times_marked(span) }
  claim result.sum(span => span.size) == @passed_bytes()

  var spans = List<Span>()
  for at, team in @teams {
    invariant every span: Span {
      spans.count_of(span) == @teams[..at].sum(each => each.times_marked(span))
    }

    team.list_passed(edit spans)
  }

  spans
}

// Unlisted services are forgotten, so that names which come and go don't pile up.
pub fn Budget.clear(edit self) {
  // Only savings carry over to the next interval.
  claim @received() <= (old self).saved() and @is_empty()

  edit unlisted = @teams[@teams.size - 1]
  for at, service in unlisted.services {
    invariant every name: List<u8> {
      is_gone = unlisted.services[..at].any(each => each.name == name)
      @addresses.get(name) == if is_gone { none } else { (old @addresses).get(name) }
    }

    _ = @addresses.swap_remove(service.name)
  }

  unlisted = Team(unlisted.weight, [], unlisted.share)
  for edit team in @teams { team.clear() }
}
