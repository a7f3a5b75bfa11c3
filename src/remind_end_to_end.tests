// Streams that are filtered with `remind`, from input to output.
import ./config { parse_config }
import ./filter { Filter }
import ./helpers { filtered, line, notice }

test "a service that stays noisy gets a notice at once, and then one for each pause" {
  input = """
    2027-01-06T10:00:00.1Z etl INFO a0...............
    2027-01-06T10:00:00.2Z etl DEBUG b0..............
    2027-01-06T10:00:01.1Z etl INFO a1...............
    2027-01-06T10:00:01.2Z etl INFO b1...............
    2027-01-06T10:00:02.1Z etl INFO a2...............
    2027-01-06T10:00:02.2Z etl DEBUG b2..............
    2027-01-06T10:00:03.1Z etl INFO a3...............
    2027-01-06T10:00:03.2Z etl INFO b3...............
    2027-01-06T10:00:04.1Z etl INFO a4...............
    2027-01-06T10:00:04.2Z etl DEBUG b4..............
    2027-01-06T10:00:05.1Z etl INFO a5...............
    2027-01-06T10:00:05.2Z etl INFO b5...............
    2027-01-06T10:00:06.1Z etl INFO a6...............
    2027-01-06T10:00:06.2Z etl DEBUG b6..............

    """
  expect filtered("rate 50/s\nremind 3s", input) == """
    2027-01-06T10:00:00.1Z etl INFO a0...............
    2027-01-06T10:00:00.200Z logshare WARN suppressed service=etl lines=1 bytes=50 debug=1
    2027-01-06T10:00:01.1Z etl INFO a1...............
    2027-01-06T10:00:02.1Z etl INFO a2...............
    2027-01-06T10:00:03.1Z etl INFO a3...............
    2027-01-06T10:00:03.200Z logshare WARN suppressed service=etl lines=3 bytes=150 debug=1 info=2
    2027-01-06T10:00:04.1Z etl INFO a4...............
    2027-01-06T10:00:05.1Z etl INFO a5...............
    2027-01-06T10:00:06.1Z etl INFO a6...............
    2027-01-06T10:00:06.200Z logshare WARN suppressed service=etl lines=3 bytes=150 debug=2 info=1

    """
}

test "each service has its own pause, and gets its notice even where it logs nothing" {
  input = """
    2027-01-06T10:00:00.1Z etl INFO a................
    2027-01-06T10:00:00.2Z etl INFO b................
    2027-01-06T10:00:00.3Z etl DEBUG c...............
    2027-01-06T10:00:01.1Z etl INFO d................
    2027-01-06T10:00:01.2Z etl WARN e................
    2027-01-06T10:00:01.3Z cart INFO f...............
    2027-01-06T10:00:01.4Z cart DEBUG g..............
    2027-01-06T10:00:02.1Z cart INFO h...............
    2027-01-06T10:00:03.1Z cart INFO i...............
    2027-01-06T10:00:04.1Z cart INFO j...............
    2027-01-06T10:00:05.1Z cart INFO k...............
    2027-01-06T10:00:05.2Z cart INFO l...............
    2027-01-06T10:00:05.3Z cart INFO m...............

    """
  expect filtered("rate 100/s\nremind 3s\nteam shop\nservice cart\nservice etl", input) == """
    2027-01-06T10:00:00.1Z etl INFO a................
    2027-01-06T10:00:00.2Z etl INFO b................
    2027-01-06T10:00:00.300Z logshare WARN suppressed service=etl lines=1 bytes=50 debug=1
    2027-01-06T10:00:01.2Z etl WARN e................
    2027-01-06T10:00:01.3Z cart INFO f...............
    2027-01-06T10:00:01.400Z logshare WARN suppressed service=cart lines=1 bytes=50 debug=1
    2027-01-06T10:00:02.1Z cart INFO h...............
    2027-01-06T10:00:03.1Z cart INFO i...............
    2027-01-06T10:00:03.100Z logshare WARN suppressed service=etl lines=1 bytes=50 info=1
    2027-01-06T10:00:04.1Z cart INFO j...............
    2027-01-06T10:00:05.1Z cart INFO k...............
    2027-01-06T10:00:05.2Z cart INFO l...............
    2027-01-06T10:00:05.300Z logshare WARN suppressed service=cart lines=1 bytes=50 info=1

    """
}

test "a pause is counted in whole intervals, rounded up" {
  input = """
    2027-01-06T10:00:01.1Z etl INFO a................
    2027-01-06T10:00:01.2Z etl INFO b................
    2027-01-06T10:00:03.1Z etl INFO c................
    2027-01-06T10:00:03.2Z etl INFO d................
    2027-01-06T10:00:05.5Z etl INFO e................
    2027-01-06T10:00:05.6Z etl ERROR f...............
    2027-01-06T10:00:06.0Z etl INFO g................
    2027-01-06T10:00:10.1Z etl INFO h................
    2027-01-06T10:00:10.2Z etl TRACE i...............
    2027-01-06T10:00:40.1Z etl INFO j................

    """
  expect filtered("rate 25/s\ninterval 2s\nremind 4100ms", input) == """
    2027-01-06T10:00:01.1Z etl INFO a................
    2027-01-06T10:00:01.200Z logshare WARN suppressed service=etl lines=1 bytes=50 info=1
    2027-01-06T10:00:03.1Z etl INFO c................
    2027-01-06T10:00:05.6Z etl ERROR f...............
    2027-01-06T10:00:06.0Z etl INFO g................
    2027-01-06T10:00:06.000Z logshare WARN suppressed service=etl lines=2 bytes=100 info=2
    2027-01-06T10:00:10.1Z etl INFO h................
    2027-01-06T10:00:40.1Z etl INFO j................
    2027-01-06T10:00:40.100Z logshare WARN suppressed service=etl lines=1 bytes=50 trace=1

    """
}

test "unlisted services' notices follow the listed ones', with the oldest unreported first" {
  input = """
    2027-01-06T10:00:00.1Z x INFO a......................................
    2027-01-06T10:00:00.2Z y INFO b......................................
    2027-01-06T10:00:00.3Z z INFO c......................................
    2027-01-06T10:00:00.4Z cart INFO d...................................
    2027-01-06T10:00:01.1Z z INFO e......................................
    2027-01-06T10:00:01.2Z y INFO f......................................
    2027-01-06T10:00:02.1Z x INFO g......................................
    2027-01-06T10:00:02.2Z y INFO h......................................
    2027-01-06T10:00:03.1Z w INFO i......................................
    2027-01-06T10:00:03.2Z x INFO j......................................
    2027-01-06T10:00:03.3Z cart INFO k...................................

    """
  expect filtered("rate 60/s\nremind 3s\nunlisted 1\nteam shop\nservice cart", input) == """
    2027-01-06T10:00:00.400Z logshare WARN suppressed service=cart lines=1 bytes=70 info=1
    2027-01-06T10:00:00.400Z logshare WARN suppressed service=x lines=1 bytes=70 info=1
    2027-01-06T10:00:00.400Z logshare WARN suppressed service=y lines=1 bytes=70 info=1
    2027-01-06T10:00:00.400Z logshare WARN suppressed service=z lines=1 bytes=70 info=1
    2027-01-06T10:00:03.300Z logshare WARN suppressed service=cart lines=1 bytes=70 info=1
    2027-01-06T10:00:03.300Z logshare WARN suppressed service=z lines=1 bytes=70 info=1
    2027-01-06T10:00:03.300Z logshare WARN suppressed service=y lines=2 bytes=140 info=2
    2027-01-06T10:00:03.300Z logshare WARN suppressed service=x lines=2 bytes=140 info=2
    2027-01-06T10:00:03.300Z logshare WARN suppressed service=w lines=1 bytes=70 info=1

    """
}

test "an earlier interval ends a pause too" {
  input = """
    2027-01-06T10:00:30.1Z etl INFO a................
    2027-01-06T10:00:30.2Z etl INFO b................
    2027-01-06T10:00:31.1Z etl INFO c................
    2027-01-06T10:00:31.2Z etl INFO d................
    2027-01-06T10:00:28.1Z etl INFO e................
    2027-01-06T10:00:28.2Z etl DEBUG f...............
    2027-01-06T10:00:27.1Z etl INFO g................

    """
  expect filtered("rate 50/s\nremind 3s", input) == """
    2027-01-06T10:00:30.1Z etl INFO a................
    2027-01-06T10:00:30.200Z logshare WARN suppressed service=etl lines=1 bytes=50 info=1
    2027-01-06T10:00:31.1Z etl INFO c................
    2027-01-06T10:00:28.1Z etl INFO e................
    2027-01-06T10:00:27.1Z etl INFO g................
    2027-01-06T10:00:27.100Z logshare WARN suppressed service=etl lines=2 bytes=100 debug=1 info=1

    """
}

test "late lines are added up like the other counts" {
  input = """
    2027-01-06T10:00:00.1Z etl INFO a................
    2027-01-06T10:00:00.2Z etl INFO b................
    2027-01-06T10:00:02.1Z etl INFO c................
    2027-01-06T10:00:00.3Z etl INFO d................
    2027-01-06T10:00:03.1Z etl INFO e................
    2027-01-06T10:00:00.4Z etl DEBUG f...............
    2027-01-06T10:00:00.5Z etl DEBUG g...............
    2027-01-06T10:00:04.1Z etl INFO h................
    2027-01-06T10:00:00.6Z etl ERROR i...............
    2027-01-06T10:00:03.2Z etl INFO j................

    """
  expect filtered("rate 50/s\nwait 1s\nremind 4s", input) == """
    2027-01-06T10:00:00.1Z etl INFO a................
    2027-01-06T10:00:00.200Z logshare WARN suppressed service=etl lines=1 bytes=50 info=1
    2027-01-06T10:00:02.1Z etl INFO c................
    2027-01-06T10:00:03.1Z etl INFO e................
    2027-01-06T10:00:00.6Z etl ERROR i...............
    2027-01-06T10:00:00.600Z logshare WARN suppressed service=etl lines=5 bytes=250 debug=2 info=3 late=4

    """
}

// With this, an allowance is one `line`.
const every_3s = "rate 32/s\nremind 3s"

fn Filter.written(edit self) -> Text { @take_output().utf8_lossy() }

fn Filter.wait_for_timer(edit self) {
  now = Clock.monotonic()
  _ = @run_timers(now, now)
  @time_out()
}

test "an interval that the timer opened ends a pause, even if it has no lines" {
  var filter = Filter(parse_config("{every_3s}\nwait {each(0, 1)}s"))
  filter.feed(line(0).repeat(2) + line(2).repeat(3))
  filter.wait_for_timer()
  expect filter.written() == line(0) + notice(0, lines: 1) + line(2)

  // The timer has opened interval 3, which this line ends.
  filter.feed(line(9))
  expect filter.written() == notice(2, lines: 2)
}

test "until a pipe has had a timestamp, its notices aren't held back and start no pause" {
  unstamped = ".".repeat(31) + "\n"
  lost = " logshare WARN suppressed service=- lines=1 bytes=32 info=1\n"
  var filter = Filter(parse_config("{every_3s}\nteam t\nservice -"))
  for _ in 0..2 {
    filter.feed(unstamped.repeat(2))
    filter.wait_for_timer()
    expect filter.written() == unstamped + "-" + lost
  }

  filter.feed(unstamped + line(0).replace(" a ", " - "))
  filter.wait_for_timer()
  expect filter.written() == unstamped + "2027-01-06T10:00:00.000Z" + lost
}

test "what's held back when the input ends comes last, with the last timestamp that was read" {
  input = line(0).repeat(2) + line(2).repeat(2) + line(1).repeat(3)
  expect filtered("{every_3s}\nwait {each(0, 2)}s", input)
    == line(0) + notice(0, lines: 1) + line(2) + line(1) + notice(1, lines: 3)
}

test "the longest pause ends with the input, however far apart the lines are" {
  ends = ["0000-01-01T00:00:00", "9999-12-31T23:59:59"]
  (first, last) = each((ends[0], ends[1]), (ends[1], ends[0]))
  lost = ".000Z logshare WARN suppressed service=a lines=1 bytes=23 info=1\n"
  expect filtered("rate 1/us\ninterval 1us\nremind 36000y", "{first}Z a\n{last}Z a\n")
    == first + lost + last + lost
}

test "a banner shares the first timestamp's interval, even if earlier ones are decided first" {
  settings = "rate 50/s\nwait 2s\nremind 5s"
  input = """
    Starting.
    2027-01-06T10:00:05.1Z api INFO a................
    2027-01-06T10:00:03.1Z api INFO b................
    2027-01-06T10:00:03.2Z api DEBUG c...............
    2027-01-06T10:00:04.1Z api DEBUG d...............
    2027-01-06T10:00:04.2Z api WARN e................

    """
  expect filtered(settings, input) == """
    Starting.
    2027-01-06T10:00:03.1Z api INFO b................
    2027-01-06T10:00:03.200Z logshare WARN suppressed service=api lines=1 bytes=50 debug=1
    2027-01-06T10:00:04.2Z api WARN e................
    2027-01-06T10:00:04.200Z logshare WARN suppressed service=api lines=2 bytes=100 debug=1 info=1

    """
}
