import ./config { parse_config }
import ./helpers { filtered, filtered_chunks }

// Each line in these tests is 32 bytes, so each service's share is two of them.
const two_services = "rate 128/s\nteam t\nservice a\nservice b"

test "passed lines keep their order, and an interval ends with its notices" {
  input = """
    2027-01-06T10:00:00Z a DEBUG a1
    2027-01-06T10:00:00Z b DEBUG b1
    2027-01-06T10:00:00Z a INFO  a2
    2027-01-06T10:00:00Z a INFO  a3
    2027-01-06T10:00:00Z b DEBUG b2
    2027-01-06T10:00:00Z a ERROR a4
    2027-01-06T10:00:01Z a DEBUG a5

    """
  expect filtered(two_services, input) == """
    2027-01-06T10:00:00Z b DEBUG b1
    2027-01-06T10:00:00Z a INFO  a2
    2027-01-06T10:00:00Z b DEBUG b2
    2027-01-06T10:00:00Z a ERROR a4
    2027-01-06T10:00:00.000Z logshare WARN suppressed service=a lines=2 bytes=64 debug=1 info=1
    2027-01-06T10:00:01Z a DEBUG a5

    """
}

test "a notice counts the lines of every level" {
  var input = ""
  for at, level in ["TRACE", "DEBUG", "INFO ", "WARN ", "ERROR", "FATAL"] {
    input.add("2027-01-06T10:00:00Z a {level} a1\n".repeat(at + 1))
  }

  expect filtered("rate 1/s", input)
    == "2027-01-06T10:00:00.000Z logshare WARN suppressed service=a lines=21 bytes=672"
      + " trace=1 debug=2 info=3 warn=4 error=5 fatal=6\n"
}

test "a late line is counted in the open interval" {
  input = """
    2027-01-06T10:00:00Z a INFO  a1
    2027-01-06T10:00:01Z a INFO  a2
    2027-01-06T10:00:00Z a INFO  a3
    2027-01-06T10:00:01Z a INFO  a4

    """
  expect filtered("rate 64/s\nteam t\nservice a", input) == """
    2027-01-06T10:00:00Z a INFO  a1
    2027-01-06T10:00:01Z a INFO  a2
    2027-01-06T10:00:00Z a INFO  a3
    2027-01-06T10:00:01.000Z logshare WARN suppressed service=a lines=1 bytes=32 info=1

    """
}

expect filtered(two_services, "") == ""

test "lines with no timestamp are counted too" {
  expect filtered("rate 4/s\nteam t\nservice -", "one\ntwo\n")
    == "one\n- logshare WARN suppressed service=- lines=1 bytes=4 info=1\n"
}

test "any bytes that fit come out unchanged, however they're cut up" (chunks: List<List<u8>>) {
  var input = chunks.join([])
  if input.last() is some(last) and last != '\n' { input.push('\n') }
  expect filtered_chunks("rate 1GB/s\nteam t\nservice -", chunks.map(chunk => chunk[..])) == input
}

test "the shares of empty intervals are saved" {
  first = "2027-01-06T10:00:00Z a INFO  a1\n"
  later = "2027-01-06T10:00:03Z a INFO  a2\n"
  expect filtered("rate 32/s\nburst 1KB\nteam t\nservice a", first + later.repeat(4))
    == first
      + later.repeat(3)
      + "2027-01-06T10:00:03.000Z logshare WARN suppressed service=a lines=1 bytes=32 info=1\n"
}

test "a line from the far future costs nobody a line" {
  var input = ""
  for second in 0..5 {
    input.add("2027-01-06T10:00:0{second}Z a INFO  a1\n")
    if second == 1 { input.add("9999-12-31T23:59:59Z b INFO  b1\n") }
    input.add("2027-01-06T10:00:0{second}Z a INFO  a2\n")
    input.add("2027-01-06T10:00:0{second}Z b INFO  b2\n")
  }

  expect filtered(two_services, input) == input
}

test "little of a flood's text is kept, and none once its interval has ended" {
  var filter = Filter(parse_config(two_services))
  filter.feed("2027-01-06T10:00:00Z a INFO  a1\n".repeat(1000))
  expect filter.pending.spool.text.size == 5 * 32
  filter.feed("2027-01-06T10:00:01Z a INFO  a2\n")
  expect filter.pending.spool.text.size == 32
}

test "a quiet unlisted service keeps its lines within its part of the reserved share" {
  noise = "2027-01-06T10:00:00Z noisy DEBUG {".".repeat(936)}\n"
  error = "2027-01-06T10:00:00Z quiet ERROR disk full\n"
  expect filtered("rate 1000/s\nunlisted 1", noise + noise + error)
    == error
      + "2027-01-06T10:00:00.000Z logshare WARN suppressed service=noisy lines=2 bytes=1940 debug=2\n"
}

test "unlisted services that log first don't use up the part of one that logs last" {
  var input = ""
  for name in ["a", "b", "c"] {
    input.add("2027-01-06T10:00:00Z {name} DEBUG {".".repeat(20)}\n")
  }

  error = "2027-01-06T10:00:00Z d ERROR d1\n"
  expect filtered("rate 150/s\nunlisted 1", input + error).contains(error)
}

test "a timestamp may have a space in place of its T" {
  input = """
    2027-01-06 10:00:00Z a INFO  a1
    2027-01-06 10:00:01Z a INFO  a2

    """
  expect filtered("rate 32/s\nteam t\nservice a", input) == input
}

test "a file's first line is its own service's, even after a byte-order mark" {
  error = "\u{feff}2027-01-06T10:00:00Z a ERROR a1\n"
  flood = "2027-01-06T10:00:00Z b DEBUG b1\n".repeat(9)
  expect filtered("rate 96/s\nteam t\nservice a 37\nservice b 59", error + flood).starts_with(error)
}

test "with no teams, a noisy service doesn't cost a quiet one its errors" {
  noise = "2027-01-06T10:00:00Z etl DEBUG row {".".repeat(114)}\n"
  errors = "2027-01-06T10:00:00Z api ERROR disk full\n2027-01-06T10:00:00Z api ERROR disk gone\n"
  expect filtered("rate 200/s", noise + errors)
    == errors
      + "2027-01-06T10:00:00.000Z logshare WARN suppressed service=etl lines=1 bytes=150 debug=1\n"
}

test "lines of JSON are charged to the unknown service, and pass unchanged" {
  input = """
    2027-01-06T10:00:00Z \{"id":1,"msg":"cart opened"}
    2027-01-06T10:00:00Z \{"id":2,"msg":"cart opened"}
    2027-01-06T10:00:00Z \{"id":3,"msg":"cart opened"}
    2027-01-06T10:00:00Z \{"id":4,"msg":"cart opened"}
    2027-01-06T10:00:01Z \{"id":5,"msg":"cart opened"}

    """
  expect filtered("rate 100/s", input) == """
    2027-01-06T10:00:00Z \{"id":1,"msg":"cart opened"}
    2027-01-06T10:00:00Z \{"id":2,"msg":"cart opened"}
    2027-01-06T10:00:00.000Z logshare WARN suppressed service=- lines=2 bytes=100 info=2
    2027-01-06T10:00:01Z \{"id":5,"msg":"cart opened"}

    """
}

test "a listed service's name may begin with a brace" {
  input = """
    2027-01-06T10:00:00Z \{etl} INFO line a
    2027-01-06T10:00:00Z \{job} INFO line b
    2027-01-06T10:00:00Z \{api} INFO line c
    2027-01-06T10:00:00Z \{api} INFO line d

    """
  expect filtered("rate 80/s\nteam shop\nservice \{api}\nservice -", input) == """
    2027-01-06T10:00:00Z \{etl} INFO line a
    2027-01-06T10:00:00Z \{api} INFO line c
    2027-01-06T10:00:00.000Z logshare WARN suppressed service=\{api} lines=1 bytes=39 info=1
    2027-01-06T10:00:00.000Z logshare WARN suppressed service=- lines=1 bytes=39 info=1

    """
}

test "a word of more than 255 bytes isn't a name, but its line keeps its level" {
  input = """
    2027-01-06T10:00:00Z {"a".repeat(255)} INFO x
    2027-01-06T10:00:00Z {"b".repeat(256)} ERROR x
    2027-01-06T10:00:00Z {"c".repeat(256)} DEBUG x

    """
  expect filtered("rate 100/s", input) == """
    2027-01-06T10:00:00.000Z logshare WARN suppressed service={"a".repeat(255)} lines=1 bytes=284 info=1
    2027-01-06T10:00:00.000Z logshare WARN suppressed service=- lines=2 bytes=572 debug=1 error=1

    """
}

test "offsets, a byte-order mark and line endings don't change a line's interval" {
  settings = "rate 80/s"
  input = "\u{feff}2027-01-06T10:00:00Z api DEBUG a\r\n"
    + "2027-01-06 11:00:00.5+01:00 api ERROR b\n"
    + "2027-01-06T04:30:00.75-05:30 api INFO c\n"
    + "2027-01-06T10:00:01Z api INFO d"
  expect filtered(settings, input) == """
    2027-01-06 11:00:00.5+01:00 api ERROR b
    2027-01-06T04:30:00.75-05:30 api INFO c
    2027-01-06T10:00:00.750Z logshare WARN suppressed service=api lines=1 bytes=37 debug=1
    2027-01-06T10:00:01Z api INFO d

    """
}
