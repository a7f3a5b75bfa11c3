type Number = Int where -8 <= it <= 8

test "an interval opens the first time, and never again" (numbers: List<Number>) {
  var unopened = Unopened(reach: 0)
  for at, number in numbers {
    expect unopened.open(number) == not numbers[..at].has(number)
  }
}

test "the next interval to open is the first that hasn't been" {
  var unopened = Unopened(reach: 0)
  for number in [1, 2, 4] { expect unopened.open(number) }
  for expected in [3, 5, 6] { expect unopened.open_next(1) == expected }
}

// Opens `count` intervals after `start`, with `gap` unopened ones before each, and returns the
// last.
fn Unopened.open_every(edit self, start: Int, gap: Int, count: Int) -> Int {
  for step in 1..=count { expect @open(start + step * (gap + 1)) }
  start + count * (gap + 1)
}

test "the longest runs outlast any number of shorter ones, in bounded memory" {
  var unopened = Unopened(reach: 0)
  expect unopened.open(0)
  middle = unopened.open_every(0, gap: 2, count: 9998)  // With the two ends, that's 10,000 runs.
  end = unopened.open_every(middle, gap: 1, count: 25_000)
  expect unopened.runs.size <= 20_002

  for number in 0..middle { expect unopened.open(number) == (number % 3 != 0) }
  for number in middle..=end by 2 { expect not unopened.open(number) }
  expect unopened.open(-1) and unopened.open(end + 1)
}

test "the run that a stream is moving through is kept, even if it's the shortest" {
  var unopened = Unopened(reach: 0)
  expect unopened.open(0)
  now = unopened.open_every(0, gap: 100, count: each(19_997..20_000))
  expect unopened.open(now + 50)
  _ = unopened.open_every(now, gap: 1, count: 24)
}

test "the shortest runs aren't forgotten while they're within reach" {
  var unopened = Unopened(reach: 20), last = 0
  expect unopened.open(0)
  last = unopened.open_every(last, gap: 5, count: kept_runs)

  // Every other interval is left, and every other one of those is opened as late as can be.
  for step in 1..=3 * kept_runs {
    expect unopened.open(last + 4 * step) and unopened.open(last + 4 * step - 2)
    if step > 5 { expect unopened.open(last + 4 * step - 19) }
  }

  expect unopened.runs.size < 3 * kept_runs
}
