// Files that are filtered with a wait, from input to output.
import ./helpers { filtered }

test "two logs that are joined end to end keep their lines" {
  input = """
    2027-01-06T10:00:00Z etl INFO line a
    2027-01-06T10:00:01Z etl INFO line b
    2027-01-06T10:00:02Z etl INFO line c
    2027-01-06T10:00:00Z api INFO line d
    2027-01-06T10:00:01Z api INFO line e
    2027-01-06T10:00:02Z api INFO line f

    """
  expect filtered("rate 80/s\nwait 2s\nteam shop\nservice api\nservice etl", input) == input
}

test "a late error takes the place of a debug line in its own interval" {
  input = """
    2027-01-06T10:00:00Z api DEBUG line a
    2027-01-06T10:00:00Z api DEBUG line b
    2027-01-06T10:00:01Z api DEBUG line c
    2027-01-06T10:00:00Z api ERROR line d
    2027-01-06T10:00:01Z api DEBUG line e
    2027-01-06T10:00:02Z api DEBUG line f

    """
  expect filtered("rate 80/s\nwait 1s\nteam shop\nservice api", input) == """
    2027-01-06T10:00:00Z api DEBUG line a
    2027-01-06T10:00:01Z api DEBUG line c
    2027-01-06T10:00:00Z api ERROR line d
    2027-01-06T10:00:00.000Z logshare WARN suppressed service=api lines=1 bytes=38 debug=1
    2027-01-06T10:00:01Z api DEBUG line e
    2027-01-06T10:00:02Z api DEBUG line f

    """
}

test "notices come after their interval's last line, and a stack trace follows a late line" {
  input = """
    2027-01-06T10:00:00Z api INFO line a
    2027-01-06T10:00:01Z api INFO line b
    2027-01-06T10:00:01Z api INFO line c
    2027-01-06T10:00:00Z api INFO line d
      at frame 1
    2027-01-06T10:00:02Z api INFO line e

    """
  expect filtered("rate 40/s\nwait 1s\nteam shop\nservice api", input) == """
    2027-01-06T10:00:00Z api INFO line a
    2027-01-06T10:00:01Z api INFO line b
    2027-01-06T10:00:01.000Z logshare WARN suppressed service=api lines=1 bytes=37 info=1
    2027-01-06T10:00:00.000Z logshare WARN suppressed service=api lines=1 bytes=37 info=1
    2027-01-06T10:00:00.000Z logshare WARN suppressed service=- lines=1 bytes=13 info=1
    2027-01-06T10:00:02Z api INFO line e

    """
}

test "empty intervals are saved in the order of time, and not of the input" {
  input = """
    2027-01-06T10:00:03Z api INFO line a
    2027-01-06T10:00:03Z api INFO line b
    2027-01-06T10:00:03Z api INFO line c
    2027-01-06T10:00:00Z api INFO line d
    2027-01-06T10:00:01Z api INFO line e

    """
  expect filtered("rate 40/s\nburst 400\nwait 5s\nteam shop\nservice api", input) == """
    2027-01-06T10:00:03Z api INFO line a
    2027-01-06T10:00:03Z api INFO line b
    2027-01-06T10:00:03.000Z logshare WARN suppressed service=api lines=1 bytes=37 info=1
    2027-01-06T10:00:00Z api INFO line d
    2027-01-06T10:00:01Z api INFO line e

    """
}

test "a wait of 0s changes nothing" {
  input = """
    2027-01-06T10:00:00Z etl INFO line a
    2027-01-06T10:00:01Z etl INFO line b
    2027-01-06T10:00:02Z etl INFO line c
    2027-01-06T10:00:00Z api INFO line d
    2027-01-06T10:00:01Z api INFO line e
    2027-01-06T10:00:02Z api INFO line f

    """
  expect filtered("rate 80/s\nwait 0s\nteam shop\nservice api\nservice etl", input) == """
    2027-01-06T10:00:00Z etl INFO line a
    2027-01-06T10:00:01Z etl INFO line b
    2027-01-06T10:00:02Z etl INFO line c
    2027-01-06T10:00:00Z api INFO line d
    2027-01-06T10:00:02.000Z logshare WARN suppressed service=api lines=2 bytes=74 info=2

    """
}

test "a wait is rounded up, and a line beyond it is reported as late" {
  input = """
    2027-01-06T10:00:00Z api INFO line a
    2027-01-06T10:00:01Z api INFO line b
    2027-01-06T10:00:03Z api INFO line c
    2027-01-06T10:00:01Z api INFO line d
    2027-01-06T10:00:00Z api INFO line e
    2027-01-06T10:00:03Z api INFO line f

    """
  expect filtered("rate 80/s\nwait 1500ms\nteam shop\nservice api", input) == """
    2027-01-06T10:00:00Z api INFO line a
    2027-01-06T10:00:01Z api INFO line b
    2027-01-06T10:00:03Z api INFO line c
    2027-01-06T10:00:01Z api INFO line d
    2027-01-06T10:00:00.000Z logshare WARN suppressed service=api lines=1 bytes=37 info=1 late=1
    2027-01-06T10:00:03Z api INFO line f

    """
}

test "a line from the far future ends the open intervals early" {
  input = """
    2027-01-06T10:00:00Z api INFO line a
    2099-01-01T00:00:00Z api INFO line b
    2027-01-06T10:00:00Z api INFO line c
    2027-01-06T10:00:01Z api INFO line d
    2027-01-06T10:00:02Z api INFO line e
    2027-01-06T10:00:01Z api WARN line f

    """
  expect filtered("rate 40/s\nwait 2s\nteam shop\nservice api", input) == """
    2027-01-06T10:00:00Z api INFO line a
    2099-01-01T00:00:00Z api INFO line b
    2027-01-06T10:00:00.000Z logshare WARN suppressed service=api lines=1 bytes=37 info=1 late=1
    2027-01-06T10:00:02Z api INFO line e
    2027-01-06T10:00:01Z api WARN line f
    2027-01-06T10:00:01.000Z logshare WARN suppressed service=api lines=1 bytes=37 info=1

    """
}

test "late lines are counted whether they pass or not, but lines with no timestamp aren't" {
  input = """
    2027-01-06T10:00:00Z - INFO line a
    2027-01-06T10:00:05Z - INFO line b
    2027-01-06T10:00:00Z - ERROR line c
      at frame 1
    2027-01-06T10:00:00Z \{} INFO line d

    """
  expect filtered("rate 40/s\nwait 1s", input) == """
    2027-01-06T10:00:00Z - INFO line a
    2027-01-06T10:00:00Z - ERROR line c
    2027-01-06T10:00:00.000Z logshare WARN suppressed service=- lines=3 bytes=84 info=3 late=2

    """
}

test "a line within the wait opens its own interval, however many gaps came before" {
  // The long gaps fill all the room for remembering unopened intervals, and then the short ones are
  // left for a while.
  var input = ""
  for step in 0..10_500 {
    input.add("{Moment.from_seconds(10 * step - 105_000)} a INFO ab\n")
  }

  for step in 0..10_500 { input.add("{Moment.from_seconds(2 * step)} a INFO ab\n") }
  for step in 0..10_500 { input.add("{Moment.from_seconds(2 * step + 1)} a INFO ab\n") }
  expect filtered("rate 35/s\nwait 6h", input).count(" a INFO ") == 3 * 10_500
}
