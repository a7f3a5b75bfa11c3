// One service's part of the budget, and the lines that it's waiting to spend it on.
import ./backlog { Backlog }
import ./units { ByteCount, Count, Weight }

pub type Service {
  pub readonly name: List<u8>,
  pub readonly weight: Weight,
  pub readonly share: ByteCount,  // what it's sure of in each interval
  pub readonly savings_limit: ByteCount,
  pub readonly saved: ByteCount = 0,
  pub readonly backlog: Backlog,
}
  claim @saved <= @savings_limit

// The bytes that have come to rest with this service, either spent on lines or saved.
pub spec fn Service.received(self) -> Int { @backlog.passed_bytes + @saved }

pub spec fn Service.has_its_due(self, common_part: Int) -> Bool {
  if @backlog.read_bytes <= @share + common_part { @backlog.is_all_passed() }
}

pub spec fn Service.has_same_terms(self, other: Service) -> Bool {
  @name == other.name
    and @weight == other.weight
    and @share == other.share
    and @savings_limit == other.savings_limit
}

pub spec fn Service.has_same_input(self, other: Service) -> Bool {
  @has_same_terms(other)
    and @backlog.read_bytes == other.backlog.read_bytes
    and @backlog.input() == other.backlog.input()
}

// Says whether `funds` and its savings together can't pay for another line.
pub spec fn Service.is_stuck(self, funds: Int) -> Bool { @backlog.is_stuck(funds + @saved) }

pub spec fn Service.is_ready(self, funds: Int) -> Bool { @backlog.is_ready(funds + @saved) }

pub fn Service.new(
  name: [u8],
  weight: Weight,
  share: ByteCount,
  savings_limit: ByteCount,
  allowance: ByteCount,
) -> Service {
  // At best, it gets all of an interval's allowance and its own savings.
  Service { name, weight, share, savings_limit, backlog: Backlog(allowance + savings_limit) }
}

pub fn Service.load(edit self, take backlog: Backlog) { @backlog = backlog }

// Saves as much of `offered` as there's room for, and returns how much that was.
fn Service.save(edit self, offered: Size) -> Size {
  kept = min(offered, @savings_limit - @saved)
  @saved += kept
  kept
}

// Saves the shares of intervals in which nobody logged.
pub fn Service.save_idle(edit self, intervals: Count) {
  claim @received() <= (old self).received() + @share * intervals
  claim @has_same_input(old self)

  @saved = Int(min(@saved + i128(@share) * intervals, i128(@savings_limit)))
}

// Passes everything, in an interval that fits the allowance with `spare` bytes left over. Returns
// how many of those it saved.
pub fn Service.pass_all(edit self, spare: Size) -> Size {
  claim @backlog.is_all_passed() and @has_same_input(old self)
  claim result <= spare and @received() <= (old self).received() + @backlog.read_bytes + result

  @backlog.pass_all()
  unused = max(@share - @backlog.read_bytes, 0)
  @save(min(unused, spare))
}

// Passes one more line, and returns what it took from `funds`. Savings pay for what those can't.
pub fn Service.pass_line(edit self, funds: Size) -> Size? {
  claim (result else 0) <= funds and @received() == (old self).received() + (result else 0)
  claim @has_same_input(old self) and if (old @backlog).is_all_passed() { @backlog.is_all_passed() }
  claim if (old self).is_ready(funds) {
    @is_ready(funds - (result else 0)) and (result is not none or @is_stuck(funds))
  }

  size = try @backlog.pass_next(funds + @saved)
  taken = min(size, funds)
  @saved -= size - taken
  taken
}

// Spends the service's share and its part of its team's common one, saves what it may of the rest,
// and returns the bytes that it lends. It draws on its savings only for the line in which its share
// runs out, since borrowing may yet pay for the others.
pub fn Service.spend_own(edit self, common_part: ByteCount) -> Size {
  claim @has_its_due(common_part) and @has_same_input(old self)
  claim @received() + result <= (old self).received() + @share + common_part
  claim @received() + result >= old @saved + @share + common_part

  var unused: Size = @share + common_part
  if @backlog.read_bytes <= unused {
    @backlog.pass_all()
    unused -= @backlog.read_bytes
  } else {
    while unused > 0 and @pass_line(unused) is some(taken) { unused -= taken }
  }

  unused - @save(unused)
}

pub fn Service.rewind(edit self) {
  claim @received() == (old self).received()
  claim @has_same_input(old self) and if (old @backlog).is_all_passed() { @backlog.is_all_passed() }
  claim @backlog.is_rewound()

  @backlog.rewind()
}

pub fn Service.clear(edit self) {
  claim @received() == old @saved and @share == old @share
  claim @backlog.is_empty()

  if not @backlog.is_empty() { @backlog = Backlog(@backlog.ceiling) }
}
