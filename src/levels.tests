// The ways to write a level, from input to output.
import ./helpers { filtered }
import ./log_line { Level, parse_header }

test "a level may be in color, and the color codes count in its line's size" {
  input = """
    2027-01-06T10:00:00.1Z api \u{1b}[34mDEBUG\u{1b}[0m row 1
    2027-01-06T10:00:00.2Z api \u{1b}[34mDEBUG\u{1b}[0m row 2
    2027-01-06T10:00:00.3Z api [\u{1b}[1;31mERROR\u{1b}[m] down

    """
  expect filtered("rate 100/s", input) == """
    2027-01-06T10:00:00.1Z api \u{1b}[34mDEBUG\u{1b}[0m row 1
    2027-01-06T10:00:00.3Z api [\u{1b}[1;31mERROR\u{1b}[m] down
    2027-01-06T10:00:00.300Z logshare WARN suppressed service=api lines=1 bytes=48 debug=1

    """
}

test "a level may be padded on the left" {
  input = """
    2027-01-06T10:00:00.1Z api [ INFO] row 1
    2027-01-06T10:00:00.2Z api \u{1b}[33m WARN\u{1b}[0;39m slow
    2027-01-06T10:00:00.3Z api [  WARN] slower
    2027-01-06T10:00:00.4Z api [DEBUG] row 2

    """
  expect filtered("rate 50/s", input) == """
    2027-01-06T10:00:00.2Z api \u{1b}[33m WARN\u{1b}[0;39m slow
    2027-01-06T10:00:00.400Z logshare WARN suppressed service=api lines=3 bytes=125 debug=1 info=1 warn=1

    """
}

test "a level may follow level=, end in a comma, or be SEVERE" {
  input = """
    2027-01-06T10:00:00.1Z api level=debug row 1
    2027-01-06T10:00:00.2Z api DEBUG, row 2
    2027-01-06T10:00:00.3Z api LEVEL=Error, down
    2027-01-06T10:00:00.4Z api SEVERE: down
    2027-01-06T10:00:00.5Z api ERROR, down

    """
  expect filtered("rate 120/s", input) == """
    2027-01-06T10:00:00.3Z api LEVEL=Error, down
    2027-01-06T10:00:00.4Z api SEVERE: down
    2027-01-06T10:00:00.500Z logshare WARN suppressed service=api lines=3 bytes=124 debug=2 error=1

    """
}

test "only one more word, one level= and true color codes are passed over" {
  input = """
    2027-01-06T10:00:00.1Z api [ ] ERROR twice empty
    2027-01-06T10:00:00.2Z api level=level=error x
    2027-01-06T10:00:00.3Z api \u{1b}[2KERROR no color
    2027-01-06T10:00:00.4Z api hello ERROR
    2027-01-06T10:00:00.5Z api [
    2027-01-06T10:00:00.6Z api : fatal x

    """
  expect filtered("rate 1/s", input) == """
    2027-01-06T10:00:00.600Z logshare WARN suppressed service=api lines=6 bytes=247 info=5 fatal=1

    """
}

table Word | level: Level {
  trace    | :trace
  debug    | :debug
  info     | :info
  warn     | :warn
  warning  | :warn
  error    | :error
  err      | :error
  severe   | :error
  fatal    | :fatal
  critical | :fatal
  crit     | :fatal
  alert    | :fatal
  emerg    | :fatal
  panic    | :fatal
  errors   | :info
  notice   | :info
}

table Mark | text: Str {
  open     | "["
  close    | "]"
  colon    | ":"
  comma    | ","
}

type Parameter = Int where 0 <= it <= 10  // a digit, or else a semicolon

data Color { place: u8, parameters: List<Parameter> }

// All that may be done to a word without changing its level.
data Dressing {
  before: List<Mark>,
  has_key: Bool,
  after: List<Mark>,
  capitals: u16,
  colors: List<Color>,
}

fn Dressing.on(self, word: Str) -> Text {
  plain = @before.map(mark => mark.text).join("")
    + (if @has_key { "level=" } else { "" })
    + word
    + @after.map(mark => mark.text).join("")
  var text = ""
  for at in 0..=plain.size {
    for color in @colors.filter(color => Int(color.place) % (plain.size + 1) == at) {
      parameters = color.parameters.map(digit => "0123456789;"[digit..=digit])
      text.add("\u{1b}[{parameters.join("")}m")
    }

    letter = plain[at..].first_bytes(1)
    if ((@capitals >> (at % 16)) & 1) == 1 {
      text.add(letter.upper_ascii())
    } else {
      text.add(letter)
    }
  }

  text
}

// A word that has nothing but its dressing may come first.
data Spelling { padding: Dressing?, dressing: Dressing }

// Its message begins with another level, which mustn't be read.
fn Spelling.line(self, word: Str, message: Str) -> Text {
  padding = if @padding is some(dressing) { dressing.on("") } else { "" }
  "2027-01-06T10:00:00Z api {padding} {@dressing.on(word)} WARN {message}\n"
}

test "a level is read back, however it's spelled" (spelling: Spelling) {
  for word in Word.all {
    expect parse_header(spelling.line(word.name, "hello")).level == word.level
  }
}

type Percent = Int where 0 <= it <= 100

test "a service loses its debug lines before any of its errors, however they're spelled" (
  debugs: List<Spelling>,
  errors: List<Spelling>,
  fitting: Percent,
) {
  debug_lines = debugs.map(spelling => spelling.line("debug", "row"))
  error_lines =
    errors.flat_map(spelling => ["error", "severe"].map(word => spelling.line(word, "down")))
  input = (debug_lines + error_lines).join("")
  output = filtered("rate {1 + input.size * fitting / 100}/s", input)

  // Rule 2
  expect output.count(" row\n") == 0 or output.count(" down\n") == error_lines.size
}
