fn level_of(word: Str) -> Level { parse_header("1970-01-01T00:00:00Z cart {word} hello").level }

test "a line starts with a timestamp, a service and a level" {
  expect parse_header("1970-01-01T01:00:05.25+01:00 \t cart  ERROR no stock\r\n")
    == Header { timestamp: Moment.from_ms(5250), service: "cart", level: :error }
}

type Second = Int where 0 <= it <= 250_000_000_000

test "a header is read back, however its timestamp is written" (second: Second, level: Level) {
  moment = Moment.from_seconds(second)
  (ahead, zone) = each((0s, "Z"), (0s, "z"), (330m, "+05:30"), (-8h, "-08:00"))
  local = time.format(moment + ahead)
  written = "{local[..10]}{each("T", "t", " ")}{local[11..19]}{each("", ".000000000")}{zone}"
  expect parse_header("{each("", "\u{feff}")}{written} cart {level.name} no stock\n")
    == Header { timestamp: moment, service: "cart", level }
}

test "a level is known by its name, in either case" {
  level = each(Level.all)
  expect level_of(level.name) == level
  expect level_of(level.name.upper_ascii()) == level
}

expect level_of("[Warning]") == :warn
expect level_of("ERR:") == :error

test "the other words for the worst lines mean fatal" {
  expect level_of(each("critical", "crit", "alert", "emerg", "panic")) == :fatal
}

test "a line with no known level is info" {
  expect level_of(each("errors", "notice", "[]")) == :info
  expect parse_header("1970-01-01T00:00:00Z cart\n")
    == Header { timestamp: Moment.epoch(), service: "cart", level: :info }
}

test "nothing but whole color codes, the ends' punctuation and one key is ignored" {
  word = each(
    "\u{1b}[31ERROR",
    "ERROR\u{1b}[0",
    "\u{1b}ERROR",
    "\u{1b}[\u{1b}[0m31mERROR",
    "ER:ROR",
    "level=[error]",
    "errorlevel=",
  )
  expect level_of(word) == :info
}

test "a line with no timestamp belongs to the unknown service" {
  line = each(
    "\n",
    "  at Cart.add(Cart.java:7)\n",
    "2027-02-30T00:00:00Z cart ERROR hello\n",
    "2027-01-06\n",
    "2027-01-06 cart ERROR hello\n",
    "2027-01-06 10:00:00 cart ERROR hello\n",
  )
  expect parse_header(line) == Header { timestamp: none, service: "-", level: :info }
}

expect parse_header("1970-01-01T00:00:00Z\n").service == "-".bytes

test "any bytes have a service that's one word" (line: List<u8>) {
  expect parse_header(line).service.words().count() == 1
}
