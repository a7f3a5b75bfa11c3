// Files whose timestamps are out of order, from input to output. Every line is 37 bytes.
import ./helpers { filtered }

test "a late line doesn't let an interval open twice" {
  input = """
    2027-01-06T10:00:00Z api INFO line a
    2027-01-06T10:00:02Z api INFO line b
    2027-01-06T10:00:01Z api INFO line c
    2027-01-06T10:00:02Z api INFO line d

    """
  expect filtered("rate 40/s", input) == """
    2027-01-06T10:00:00Z api INFO line a
    2027-01-06T10:00:02Z api INFO line b
    2027-01-06T10:00:01Z api INFO line c
    2027-01-06T10:00:02.000Z logshare WARN suppressed service=api lines=1 bytes=37 info=1

    """
}

test "a source that's always late gets nothing extra" {
  input = """
    2027-01-06T10:00:00Z api INFO line a
    2027-01-06T10:00:02Z api INFO line b
    2027-01-06T10:00:01Z api INFO line c
    2027-01-06T10:00:03Z api INFO line d
    2027-01-06T10:00:02Z api INFO line e
    2027-01-06T10:00:04Z api INFO line f
    2027-01-06T10:00:03Z api INFO line g
    2027-01-06T10:00:05Z api INFO line h
    2027-01-06T10:00:04Z api INFO line i
    2027-01-06T10:00:06Z api INFO line j

    """
  expect filtered("rate 40/s\nteam shop\nservice api", input) == """
    2027-01-06T10:00:00Z api INFO line a
    2027-01-06T10:00:02Z api INFO line b
    2027-01-06T10:00:01Z api INFO line c
    2027-01-06T10:00:03Z api INFO line d
    2027-01-06T10:00:02.000Z logshare WARN suppressed service=api lines=1 bytes=37 info=1
    2027-01-06T10:00:04Z api INFO line f
    2027-01-06T10:00:03.000Z logshare WARN suppressed service=api lines=1 bytes=37 info=1
    2027-01-06T10:00:05Z api INFO line h
    2027-01-06T10:00:04.000Z logshare WARN suppressed service=api lines=1 bytes=37 info=1
    2027-01-06T10:00:06Z api INFO line j

    """
}

test "a service that's late only opens the intervals from before the first line" {
  input = """
    2027-01-06T10:00:02Z api INFO line a
    2027-01-06T10:00:02Z api INFO line b
    2027-01-06T10:00:00Z etl INFO line c
    2027-01-06T10:00:03Z api INFO line d
    2027-01-06T10:00:03Z api INFO line e
    2027-01-06T10:00:01Z etl INFO line f
    2027-01-06T10:00:04Z api INFO line g
    2027-01-06T10:00:04Z api INFO line h
    2027-01-06T10:00:02Z etl INFO line i
    2027-01-06T10:00:05Z api INFO line j
    2027-01-06T10:00:05Z api INFO line k
    2027-01-06T10:00:03Z etl INFO line l

    """
  expect filtered("rate 80/s\nteam shop\nservice api\nservice etl", input) == """
    2027-01-06T10:00:02Z api INFO line a
    2027-01-06T10:00:02Z api INFO line b
    2027-01-06T10:00:00Z etl INFO line c
    2027-01-06T10:00:03Z api INFO line d
    2027-01-06T10:00:03Z api INFO line e
    2027-01-06T10:00:01Z etl INFO line f
    2027-01-06T10:00:04Z api INFO line g
    2027-01-06T10:00:02Z etl INFO line i
    2027-01-06T10:00:02.000Z logshare WARN suppressed service=api lines=1 bytes=37 info=1
    2027-01-06T10:00:05Z api INFO line j
    2027-01-06T10:00:03Z etl INFO line l
    2027-01-06T10:00:03.000Z logshare WARN suppressed service=api lines=1 bytes=37 info=1

    """
}

test "late lines fill a gap, but don't reopen the interval after it" {
  input = """
    2027-01-06T10:00:00Z api INFO line a
    2027-01-06T10:00:03Z api INFO line b
    2027-01-06T10:00:01Z api INFO line c
    2027-01-06T10:00:02Z api INFO line d
    2027-01-06T10:00:03Z api INFO line e
    2027-01-06T10:00:04Z api INFO line f

    """
  expect filtered("rate 40/s\nteam shop\nservice api", input) == """
    2027-01-06T10:00:00Z api INFO line a
    2027-01-06T10:00:03Z api INFO line b
    2027-01-06T10:00:01Z api INFO line c
    2027-01-06T10:00:02Z api INFO line d
    2027-01-06T10:00:03.000Z logshare WARN suppressed service=api lines=1 bytes=37 info=1
    2027-01-06T10:00:04Z api INFO line f

    """
}

test "a service that runs ahead is taken at its word" {
  input = """
    2027-01-06T10:00:00Z api INFO line a
    2027-01-06T10:00:00Z api INFO line b
    2027-01-06T10:00:30Z etl INFO line c
    2027-01-06T10:00:01Z api INFO line d
    2027-01-06T10:00:01Z api INFO line e
    2027-01-06T10:00:31Z etl INFO line f
    2027-01-06T10:00:02Z api INFO line g
    2027-01-06T10:00:02Z api INFO line h
    2027-01-06T10:00:32Z etl INFO line i

    """
  expect filtered("rate 80/s\nteam shop\nservice api\nservice etl", input) == input
}

test "a line from the far future earns no savings" {
  input = """
    2027-01-06T10:00:00Z api INFO line a
    2099-01-06T10:00:00Z api INFO line b
    2027-01-06T10:00:01Z api INFO line c
    2027-01-06T10:00:01Z api INFO line d
    2027-01-06T10:00:02Z api INFO line e
    2027-01-06T10:00:02Z api INFO line f

    """
  expect filtered("rate 40/s\nburst 400\nteam shop\nservice api", input) == """
    2027-01-06T10:00:00Z api INFO line a
    2099-01-06T10:00:00Z api INFO line b
    2027-01-06T10:00:01Z api INFO line c
    2027-01-06T10:00:01.000Z logshare WARN suppressed service=api lines=1 bytes=37 info=1
    2027-01-06T10:00:02Z api INFO line e
    2027-01-06T10:00:02.000Z logshare WARN suppressed service=api lines=1 bytes=37 info=1

    """
}

test "only the empty intervals beyond the latest one are saved" {
  input = """
    2027-01-06T10:00:00Z api INFO line a
    2027-01-06T10:00:10Z api INFO line b
    2027-01-06T10:00:01Z api INFO line c
    2027-01-06T10:00:05Z api INFO line d
    2027-01-06T10:00:05Z api INFO line e
    2027-01-06T10:00:05Z api INFO line f
    2027-01-06T10:00:13Z api INFO line g
    2027-01-06T10:00:13Z api INFO line h
    2027-01-06T10:00:13Z api INFO line i
    2027-01-06T10:00:13Z api INFO line j

    """
  expect filtered("rate 40/s\nburst 400\nteam shop\nservice api", input) == """
    2027-01-06T10:00:00Z api INFO line a
    2027-01-06T10:00:10Z api INFO line b
    2027-01-06T10:00:01Z api INFO line c
    2027-01-06T10:00:05Z api INFO line d
    2027-01-06T10:00:05.000Z logshare WARN suppressed service=api lines=2 bytes=74 info=2
    2027-01-06T10:00:13Z api INFO line g
    2027-01-06T10:00:13Z api INFO line h
    2027-01-06T10:00:13Z api INFO line i
    2027-01-06T10:00:13.000Z logshare WARN suppressed service=api lines=1 bytes=37 info=1

    """
}

test "empty intervals aren't saved if the next interval is an earlier one" {
  input = """
    2027-01-06T10:00:00Z api INFO line a
    2027-01-06T10:00:04Z api INFO line b
    2027-01-06T10:00:04Z api INFO line c
    2027-01-06T10:00:04Z api INFO line d
    2027-01-06T10:00:01Z api INFO line e
    2027-01-06T10:00:01Z api INFO line f

    """
  expect filtered("rate 40/s\nburst 400\nteam shop\nservice api", input) == """
    2027-01-06T10:00:00Z api INFO line a
    2027-01-06T10:00:04Z api INFO line b
    2027-01-06T10:00:04.000Z logshare WARN suppressed service=api lines=2 bytes=74 info=2
    2027-01-06T10:00:01Z api INFO line e
    2027-01-06T10:00:01.000Z logshare WARN suppressed service=api lines=1 bytes=37 info=1

    """
}

// Five lines pass in four seconds, since bytes that have passed can't be taken back.
test "an empty interval that was saved still has an allowance when a late line opens it" {
  input = """
    2027-01-06T10:00:00Z api INFO line a
    2027-01-06T10:00:02Z api INFO line b
    2027-01-06T10:00:02Z api INFO line c
    2027-01-06T10:00:03Z api INFO line d
    2027-01-06T10:00:01Z api INFO line e

    """
  expect filtered("rate 40/s\nburst 400\nteam shop\nservice api", input) == input
}

test "later saving makes up for saved intervals that late lines opened" {
  input = """
    2027-01-06T10:00:00Z api INFO line a
    2027-01-06T10:00:03Z api INFO line b
    2027-01-06T10:00:03Z api INFO line c
    2027-01-06T10:00:03Z api INFO line d
    2027-01-06T10:00:04Z api INFO line e
    2027-01-06T10:00:01Z api INFO line f
    2027-01-06T10:00:02Z api INFO line g
    2027-01-06T10:00:07Z api INFO line h
    2027-01-06T10:00:07Z api INFO line i
    2027-01-06T10:00:07Z api INFO line j

    """
  expect filtered("rate 40/s\nburst 400\nteam shop\nservice api", input) == """
    2027-01-06T10:00:00Z api INFO line a
    2027-01-06T10:00:03Z api INFO line b
    2027-01-06T10:00:03Z api INFO line c
    2027-01-06T10:00:03Z api INFO line d
    2027-01-06T10:00:04Z api INFO line e
    2027-01-06T10:00:01Z api INFO line f
    2027-01-06T10:00:02Z api INFO line g
    2027-01-06T10:00:07Z api INFO line h
    2027-01-06T10:00:07.000Z logshare WARN suppressed service=api lines=2 bytes=74 info=2

    """
}

test "empty intervals are saved again once the late ones are made up for" {
  input = """
    2027-01-06T10:00:00Z api INFO line a
    2027-01-06T10:00:03Z api INFO line b
    2027-01-06T10:00:03Z api INFO line c
    2027-01-06T10:00:03Z api INFO line d
    2027-01-06T10:00:04Z api INFO line e
    2027-01-06T10:00:01Z api INFO line f
    2027-01-06T10:00:02Z api INFO line g
    2027-01-06T10:00:08Z api INFO line h
    2027-01-06T10:00:08Z api INFO line i
    2027-01-06T10:00:08Z api INFO line j
    2027-01-06T10:00:08Z api INFO line k

    """
  expect filtered("rate 40/s\nburst 400\nteam shop\nservice api", input) == """
    2027-01-06T10:00:00Z api INFO line a
    2027-01-06T10:00:03Z api INFO line b
    2027-01-06T10:00:03Z api INFO line c
    2027-01-06T10:00:03Z api INFO line d
    2027-01-06T10:00:04Z api INFO line e
    2027-01-06T10:00:01Z api INFO line f
    2027-01-06T10:00:02Z api INFO line g
    2027-01-06T10:00:08Z api INFO line h
    2027-01-06T10:00:08Z api INFO line i
    2027-01-06T10:00:08.000Z logshare WARN suppressed service=api lines=2 bytes=74 info=2

    """
}

test "late lines from before the first timestamp take nothing from later savings" {
  input = """
    2027-01-06T10:00:05Z api INFO line a
    2027-01-06T10:00:01Z api INFO line b
    2027-01-06T10:00:02Z api INFO line c
    2027-01-06T10:00:08Z api INFO line d
    2027-01-06T10:00:08Z api INFO line e
    2027-01-06T10:00:08Z api INFO line f
    2027-01-06T10:00:08Z api INFO line g

    """
  expect filtered("rate 40/s\nburst 400\nteam shop\nservice api", input) == """
    2027-01-06T10:00:05Z api INFO line a
    2027-01-06T10:00:01Z api INFO line b
    2027-01-06T10:00:02Z api INFO line c
    2027-01-06T10:00:08Z api INFO line d
    2027-01-06T10:00:08Z api INFO line e
    2027-01-06T10:00:08Z api INFO line f
    2027-01-06T10:00:08.000Z logshare WARN suppressed service=api lines=1 bytes=37 info=1

    """
}

test "a noisy source that's shipped every ten seconds doesn't gain on the rate" {
  var input = ""
  for start in 0..600 by 10 {
    live = [4, 4, 4, 4, 4, 5]
    shipped = List.filled_by(20, at => at / 2)
    for second in live + shipped {
      input.add("{Moment.from_seconds(start + second)} api INFO ab\n")
    }
  }

  // Nothing comes after the last shipment, to make up for the four saved intervals that it opened.
  output = filtered("rate 37/s\nburst 400\nteam shop\nservice api", input)
  expect output.count(" INFO ab") == 600 + 4
}
