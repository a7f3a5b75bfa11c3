import ./config { parse_config }

// The shares are 400 bytes for cart, 200 for search, and 300 each for etl and mail.
const company = """
  rate 1200/s
  team shop 2
    service cart 2
    service search 1
  team data 1
    service etl
  team office 1
    service mail
  """

fn budget_of(settings: Str) -> Budget { Budget(parse_config("{company}\n{settings}")) }

// Runs an interval in which each service logs this many bytes, and returns what each passed.
fn Budget.run(edit self, demands: [(Str, Int)], line_size: Size = 10) -> List<Int> {
  for (name, bytes) in demands {
    for _ in 0..bytes / line_size { @add(name, :info, Span { start: 0, size: line_size }) }
  }

  @decide()
  passed = demands.map(((name, _)) => {
    place = @places.get(name.bytes) else panic("{name} has no place")
    @teams[place.team].services[place.member].backlog.passed_bytes
  })

  @clear()
  passed
}

const flood = 9000

test "when every service is busy, each gets its own share in each interval" {
  var budget = budget_of("")
  for _ in 0..2 {
    expect budget.run([("cart", flood), ("search", flood), ("etl", flood), ("mail", 300)])
      == [400, 200, 300, 300]
  }
}

test "an unlisted service takes nothing from the listed ones, and is then forgotten" {
  var budget = budget_of("")
  expect budget.run([("new", flood), ("cart", 400), ("search", 200), ("etl", 300), ("mail", 300)])
    == [0, 400, 200, 300, 300]
  expect budget.places.size == 4
}
