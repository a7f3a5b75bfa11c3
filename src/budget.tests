import ./config { parse_config }

// The shares are 400 bytes for cart, 200 for search, and 300 each for etl and mail.
const company = """
  rate 1200/s
  team shop 2
    service cart 2
    service search 1
  team data 1
    service etl
  team office 1
    service mail
  """

fn budget_of(settings: Str) -> Budget { Budget(parse_config("{company}\n{settings}")) }

fn Budget.load_lines(edit self, name: Str, lines: Int, size: Size) {
  var backlog = @new_backlog(name)
  for _ in 0..lines { _ = backlog.add(:info, Span { position: 0, size }) }
  @load(name, backlog)
}

// Runs an interval in which each service logs this many bytes, and returns what each passed.
fn Budget.run(edit self, demands: [(Str, Int)], line_size: Size = 10) -> List<Int> {
  for (name, bytes) in demands { @load_lines(name, bytes / line_size, line_size) }
  @decide()
  passed = demands.map(((name, _)) => {
    address = @addresses.get(name.bytes) else panic("{name} has no address")
    @teams[address.team].services[address.member].backlog.passed_bytes
  })

  @clear()
  passed
}

const flood = 9000

test "when every service is busy, each gets its own share in each interval" {
  var budget = budget_of("")
  for _ in 0..2 {
    expect budget.run([("cart", flood), ("search", flood), ("etl", flood), ("mail", 300)])
      == [400, 200, 300, 300]
  }
}

test "an unlisted service takes nothing from the listed ones, and is then forgotten" {
  var budget = budget_of("")
  expect budget.run([("new", flood), ("cart", 400), ("search", 200), ("etl", 300), ("mail", 300)])
    == [0, 400, 200, 300, 300]
  expect budget.addresses.size == 4
}

test "a service that's alone can use the whole allowance" {
  var budget = budget_of("")
  expect budget.run([(each("cart", "mail", "new"), flood)]) == [1200]
}

test "an unused share goes to teammates first" {
  var budget = budget_of("")
  expect budget.run([("cart", 100), ("search", flood), ("etl", flood), ("mail", flood)])
    == [100, 500, 300, 300]
}

test "what a team doesn't use is lent by the weights of teams, and then of their services" {
  var budget = budget_of("")
  expect budget.run([("cart", flood), ("search", flood), ("etl", flood), ("mail", 30)])
    == [520, 260, 390, 30]
}

test "a noisy unlisted service doesn't drown a quiet one" {
  var budget = budget_of("")
  expect budget.run([("noisy", flood), ("quiet", 200)]) == [1000, 200]
}

test "the weights hold over time, even if no share is as large as a line" {
  var budget = Budget(parse_config("rate 100/s\nteam t\nservice a 3\nservice b 1"))
  var totals = [0, 0]
  for _ in 0..40 {
    passed = budget.run([("a", 500), ("b", 500)], line_size: 100)
    totals = [totals[0] + passed[0], totals[1] + passed[1]]
  }

  expect totals == [3000, 1000]
}

test "a service that has been quiet doesn't shut out one that has borrowed all along" {
  var budget = budget_of("")
  for _ in 0..50 { _ = budget.run([("etl", flood)]) }
  expect budget.run([("etl", flood), ("mail", flood)]) == [600, 600]
}

// With this, each service may save two intervals' worth of its share.
const burst = "burst 2400"

fn Budget.savings(self) -> List<Int> {
  @teams.flat_map(team => team.services.map(service => Int(service.saved)))
}

test "savings start empty, grow up to their limit, and are spent once" {
  var budget = budget_of(burst)
  expect budget.savings() == [0, 0, 0, 0]
  _ = budget.run([("mail", 100)])
  expect budget.savings() == [400, 200, 300, 200]
  budget.save_idle(Int.max_value())
  expect budget.savings() == [800, 400, 600, 600]

  expect budget.run([("mail", flood)]) == [1800]
  expect budget.run([("mail", flood)]) == [1200]
}

test "a quiet service saves for a burst even while its neighbors flood" {
  var budget = budget_of(burst)
  for expected in [400, 400, 600] {
    expect budget.run([("cart", flood), ("etl", 300), ("mail", 300)])[0] == expected
  }

  expect budget.run([("cart", flood), ("search", 600), ("etl", flood), ("mail", flood)])
    == [400, 600, 300, 300]
}

test "an interval that fits the allowance passes whole, and only the rest is saved" {
  var budget = budget_of(burst)
  expect budget.run([("mail", 1150)]) == [1150]
  expect budget.savings() == [50, 0, 0, 0]
}

test "an interval that just fits the allowance passes whole" {
  var budget = budget_of(burst)
  expect budget.run([("mail", 1200)]) == [1200]
}

test "a service borrows before it spends its savings" {
  var budget = budget_of(burst)
  budget.save_idle(2)
  expect budget.run([("mail", 1300)]) == [1300]
  expect budget.savings() == [800, 400, 600, 500]
}

test "one line can be paid for by a share, a loan and savings together" {
  var budget = budget_of(burst)
  budget.save_idle(2)
  expect budget.run([("mail", 1810)], line_size: 1810) == [0]
  expect budget.run([("mail", 1800)], line_size: 1800) == [1800]
}

test "unlisted services can be given a share, which they divide equally" {
  var budget = budget_of("unlisted 1")
  for _ in 0..2 {
    expect budget.run([
      ("x", flood),
      ("y", flood),
      ("cart", flood),
      ("etl", flood),
      ("mail", flood),
    ]) == [120, 120, 480, 240, 240]
  }
}

test "with no share, unlisted services borrow as a team of weight 1" {
  var budget = budget_of("")
  expect budget.run([("new", flood), ("etl", flood)]) == [450, 750]
}

test "with no teams, all services are equal" {
  var budget = Budget(parse_config("rate 900/s"))
  expect budget.run([("x", flood), ("y", 100), ("z", flood)]) == [400, 100, 400]
}

type SmallWeight = Int where 1 <= it <= 9

// Says whether two loans are as their weights are, to within one line.
fn is_fair(loans: [Int; 2], weights: [SmallWeight; 2], line_size: Int) -> Bool {
  (loans[0] - line_size) * weights[1] <= loans[1] * weights[0]
    and (loans[1] - line_size) * weights[0] <= loans[0] * weights[1]
}

type LineSize = Int where 20 <= it <= 200

// Nearly all of the allowance is an idle team's, so whatever x and y pass is borrowed.
test "two floods borrow by their weights, to within a line, however long they last" (
  weights: [SmallWeight; 2],
  line_size: LineSize,
  are_teammates: Bool,
) {
  borrowers = if are_teammates {
    "team t\nservice x {weights[0]}\nservice y {weights[1]}"
  } else {
    "team t {weights[0]}\nservice x 5\nteam u {weights[1]}\nservice y"
  }

  var budget = Budget(parse_config("rate 200/s\nteam idle 1000000\nservice idle\n{borrowers}"))
  var loans = [0, 0]
  for intervals in 1..=20 {
    passed = budget.run([("x", 400), ("y", 400)], line_size)
    loans = [loans[0] + passed[0], loans[1] + passed[1]]
    expect is_fair(loans, weights, line_size)
    expect loans.sum() == intervals * (200 - 200 % line_size)
  }
}

// Runs an interval in which each service floods with lines of its own size, and returns the bytes
// that the last of them passed.
fn Budget.run_floods(edit self, line_sizes: [(Str, Size)]) -> Int {
  for (name, size) in line_sizes { @load_lines(name, @allowance / size + 1, size) }
  @decide()
  (last, _) = line_sizes[line_sizes.size - 1]
  address = @addresses.get(last.bytes) else panic("{last} has no address")
  passed = @teams[address.team].services[address.member].backlog.passed_bytes
  @clear()
  passed
}

const idle_lender = "rate 1000/s\nteam idle 1000000\nservice idle"

test "a service with long lines gets a loan, though its teammates' debts are level with its own" {
  var budget = Budget(parse_config("{idle_lender}\nteam t\nservice y\nservice z\nservice x"))
  _ = budget.run([("idle", 240), ("y", flood), ("z", flood)], line_size: 240)
  var passed = 0
  for _ in 0..100 {
    passed += budget.run_floods([("y", 240), ("z", 240), ("x", 800)])
  }

  expect passed > 0
}

type Floods = Int where 1 <= it <= 4
type ShortLine = Int where 100 <= it <= 500
type LongLine = Int where 100 <= it <= 999

test "a flood whose line fits what's lent keeps getting loans, whoever else floods" (
  others: Floods,
  short: ShortLine,
  long: LongLine,
  first_lent: LongLine,
  are_teammates: Bool,
) {
  floods = ["a", "b", "c", "d"][..others].map(name => (name, Size(short))) + [("x", Size(long))]
  var text = "{idle_lender}\n"
  for at, (name, _) in floods {
    if at == 0 or not are_teammates { text.add("team {name}\n") }
    text.add("service {name}\n")
  }

  // Less is lent at first, which leaves the debts uneven.
  var budget = Budget(parse_config(text))
  budget.load_lines("idle", 1, 1000 - first_lent)
  _ = budget.run_floods(floods)

  for _ in 0..3 {
    var passed = 0
    for _ in 0..20 { passed += budget.run_floods(floods) }
    expect passed > 0
  }
}
