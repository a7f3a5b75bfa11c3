// Reads the start of a log line: TIMESTAMP SERVICE LEVEL MESSAGE.
import time

// From the least severe to the most, which is the order in which a service loses its lines.
pub type Level = trace | debug | info | warn | error | fatal

// All that the filter needs to know of a line. The message is never looked at.
pub data Header { timestamp: Moment?, service: [u8], level: Level }

// The service that's charged for a line which doesn't name one.
pub const unknown_service = "-"

const max_name_size = 255

// A line that names no service has its message where the name would be, and that's often JSON.
pub fn looks_like_name(word: [u8]) -> Bool { word.size <= max_name_size and word.first() != '{' }

const level_words: List<(Text, Level)> = [
  ("trace", :trace),
  ("debug", :debug),
  ("info", :info),
  ("warn", :warn),
  ("warning", :warn),
  ("error", :error),
  ("err", :error),
  ("severe", :error),
  ("fatal", :fatal),
  ("critical", :fatal),
  ("crit", :fatal),
  ("alert", :fatal),
  ("emerg", :fatal),
  ("panic", :fatal),
]

const escape: u8 = 0x1b
const color_start = "\u{1b}["
const color_parameters = ascii_set("0123456789;")

fn without_colors(word: [u8]) -> List<u8> {
  var plain = List<u8>(), rest = word
  while rest.cut_bytes(color_start) is (before, some(after)) {
    plain.extend(before)
    end = after.skip(0, color_parameters)
    if after.get(end) == 'm' {
      rest = after[end + 1..]
    } else {
      plain.extend(color_start)
      rest = after
    }
  }

  plain.extend(rest)
  plain
}

const level_punctuation = ascii_set("[]:,")
const level_key = "level="

fn parse_plain_level(word: [u8]) -> Level? {
  var bare = word.trim_chars(level_punctuation)
  if bare.first_items(level_key.size).equals_no_case_ascii(level_key) {
    bare = bare[level_key.size..]
  }

  if bare.is_empty() { return none }

  for (spelling, level) in level_words {
    if bare.equals_no_case_ascii(spelling) { return level }
  }

  :info
}

// Returns none if the word has nothing but color codes, punctuation and the key.
fn parse_level(word: [u8]) -> Level? {
  if word.has(escape) { parse_plain_level(without_colors(word)) } else { parse_plain_level(word) }
}

const byte_order_mark = "\u{feff}"
const date_size = "2027-01-06".size

// Every line has a header, so that every line is counted somewhere, however damaged it is.
pub fn parse_header(line: [u8]) -> Header {
  var words = (line.strip_prefix(byte_order_mark) else line).words()
  first = words.next() else "".bytes

  // RFC 3339 allows a space between the date and the time.
  parsed = if first.size == date_size {
    time.parse(concat([first, " ", words.next() else ""]))
  } else {
    time.parse(first)
  }

  timestamp = parsed else return Header { timestamp: none, service: unknown_service, level: :info }

  service = words.next() else unknown_service.bytes

  // A level that's padded, as in [ WARN], takes two words.
  level = parse_level(words.next() else "") else parse_level(words.next() else "") else :info
  Header { timestamp, service, level }
}
