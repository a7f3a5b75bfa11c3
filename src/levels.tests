// The ways to write a level, from input to output.
import ./config { parse_config }
import ./filter { Filter }

fn filtered(settings: Str, input: Str) -> Text {
  var filter = Filter(parse_config(settings))
  filter.feed(input)
  filter.finish()
  filter.take_output().into_text() else panic("the output isn't UTF-8")
}

test "a level may be in color, and the color codes count in its line's size" {
  input = """
    2027-01-06T10:00:00.1Z api \u{1b}[34mDEBUG\u{1b}[0m row 1
    2027-01-06T10:00:00.2Z api \u{1b}[34mDEBUG\u{1b}[0m row 2
    2027-01-06T10:00:00.3Z api [\u{1b}[1;31mERROR\u{1b}[m] down

    """
  expect filtered("rate 100/s", input) == """
    2027-01-06T10:00:00.1Z api \u{1b}[34mDEBUG\u{1b}[0m row 1
    2027-01-06T10:00:00.3Z api [\u{1b}[1;31mERROR\u{1b}[m] down
    2027-01-06T10:00:00.300Z logshare WARN suppressed service=api lines=1 bytes=48 debug=1

    """
}

test "a level may be padded on the left" {
  input = """
    2027-01-06T10:00:00.1Z api [ INFO] row 1
    2027-01-06T10:00:00.2Z api \u{1b}[33m WARN\u{1b}[0;39m slow
    2027-01-06T10:00:00.3Z api [  WARN] slower
    2027-01-06T10:00:00.4Z api [DEBUG] row 2

    """
  expect filtered("rate 50/s", input) == """
    2027-01-06T10:00:00.2Z api \u{1b}[33m WARN\u{1b}[0;39m slow
    2027-01-06T10:00:00.400Z logshare WARN suppressed service=api lines=3 bytes=125 debug=1 info=1 warn=1

    """
}

test "a level may follow level=, end in a comma, or be SEVERE" {
  input = """
    2027-01-06T10:00:00.1Z api level=debug row 1
    2027-01-06T10:00:00.2Z api DEBUG, row 2
    2027-01-06T10:00:00.3Z api LEVEL=Error, down
    2027-01-06T10:00:00.4Z api SEVERE: down
    2027-01-06T10:00:00.5Z api ERROR, down

    """
  expect filtered("rate 120/s", input) == """
    2027-01-06T10:00:00.3Z api LEVEL=Error, down
    2027-01-06T10:00:00.4Z api SEVERE: down
    2027-01-06T10:00:00.500Z logshare WARN suppressed service=api lines=3 bytes=124 debug=2 error=1

    """
}

test "only one more word, one level= and true color codes are passed over" {
  input = """
    2027-01-06T10:00:00.1Z api [ ] ERROR twice empty
    2027-01-06T10:00:00.2Z api level=level=error x
    2027-01-06T10:00:00.3Z api \u{1b}[2KERROR no color
    2027-01-06T10:00:00.4Z api hello ERROR
    2027-01-06T10:00:00.5Z api [
    2027-01-06T10:00:00.6Z api : fatal x

    """
  expect filtered("rate 1/s", input) == """
    2027-01-06T10:00:00.600Z logshare WARN suppressed service=api lines=6 bytes=247 info=5 fatal=1

    """
}
