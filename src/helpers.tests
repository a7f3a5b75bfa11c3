// What several files of tests use to run the filter, and to write and read its lines.
import ./config { parse_config }
import ./filter { Filter }

pub type Tenths = Int where 0 <= it <= 30  // of a second
pub type SomeTenths = Tenths where it > 0
pub type Lines = Int where 1 <= it <= 5  // in an allowance

// Filters a file that's read in these pieces.
pub fn filtered_chunks(settings: Str, chunks: [[u8]]) -> List<u8> {
  var filter = Filter(parse_config(settings))
  for chunk in chunks { filter.feed(chunk) }
  filter.finish()
  filter.take_output()
}

pub fn filtered(settings: Str, input: Str) -> Text {
  filtered_chunks(settings, [input.bytes]).into_text() else panic("the output isn't UTF-8")
}

// A line from service a, which is 32 bytes long if its message has two letters.
pub fn line(second: Int, message: Str = "a1") -> Text {
  "2027-01-06T10:00:{second.zero_pad(2)}Z a INFO  {message}\n"
}

// The notice for so many of those lines.
pub fn notice(second: Int, lines: Int) -> Text {
  "2027-01-06T10:00:{second.zero_pad(2)}.000Z logshare WARN suppressed service=a"
    + " lines={lines} bytes={32 * lines} info={lines}\n"
}

pub fn is_notice(text: Str) -> Bool { text.contains(" logshare ") }

pub fn without_notices(output: [Text]) -> List<Text> { output.filter(text => not is_notice(text)) }

// Adds up each count in each service's notices, under a key such as "service=a bytes".
pub fn totals_reported(output: [Text]) -> Map<Text, Int> {
  var totals = Map<Text, Int>()
  for text in output {
    words = (text.cut_text(" logshare WARN suppressed ").1 else continue).words().list()
    for word in words[1..] {
      (kind, count) = word.cut('=')
      totals.get_or_insert("{words[0]} {kind}", 0) += (count?.to_int() else panic("it's a count"))
    }
  }

  totals
}

// One of those totals, such as a service's "lines" or "info".
pub fn reported(output: [Text], service: Str, kind: Str) -> Int {
  totals_reported(output).get("service={service} {kind}") else 0
}
