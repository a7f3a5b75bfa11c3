// Reads the configuration file. README.md describes its format.
import settings
import time
import ./units { ByteCount, Delay, Period, Weight }

pub data ServiceConfig { name: Text, weight: Weight }
pub data TeamConfig { name: Text, weight: Weight, services: List<ServiceConfig> }

pub data Config {
  interval_length: Period,
  wait: Delay,           // for late lines
  remind: Delay,         // from a service's notice to its next
  allowance: ByteCount,  // for each interval
  burst: ByteCount,      // the most that all services together may save
  teams: List<TeamConfig>,
  unlisted_weight: Weight?,  // of the services that no team lists, if they have a share
} where not teams.is_empty() or unlisted_weight is not none

pub data ConfigError { line_number: Int?, message: Text }

// A mistake on the line that's being read.
type Mistake { message: Text }

type Rate { bytes: ByteCount, per: Period }

// What the lines so far have said.
type Draft {
  rate: Rate? = none,
  interval: Period? = none,
  wait: Delay? = none,
  remind: Delay? = none,
  burst: ByteCount? = none,
  unlisted_weight: Weight? = none,
  teams: List<TeamConfig> = [],
  team_names: Set<Text> = Set(),
  service_names: Set<Text> = Set(),
}

fn parse_bytes(word: Str) -> ByteCount {
  size = settings.SizeBase.decimal.parse_size(word)
    else fail Mistake { message: "expected a size such as 500, 64KB or 1MiB, but found '{word}'" }

  ByteCount.of(size) else fail Mistake { message: "a size can't be more than 1PB" }
}

fn parse_time(word: Str) -> Duration {
  time.parse_duration(word)
    else fail Mistake { message: "expected a time such as 500ms, 10s or 1m, but found '{word}'" }
}

fn parse_period(word: Str) -> Period {
  Period.of(parse_time(word)) else fail Mistake { message: "a time has to be more than 0" }
}

fn parse_delay(word: Str, what: Str) -> Delay {
  Delay.of(parse_time(word)) else fail Mistake { message: "{what} can't be negative" }
}

// Reads 64KB/s or 1MB/10s.
fn parse_rate(word: Str) -> Rate {
  (size, some(period)) = word.cut('/')
    else fail Mistake { message: "expected a rate such as 64KB/s or 1MB/10s, but found '{word}'" }

  is_bare_unit = period.get(0) is some(first) and first.is_letter()
  Rate {
    bytes: parse_bytes(size),
    per: parse_period(if is_bare_unit { "1{period}" } else { period }),
  }
}

fn parse_weight(word: Str) -> Weight {
  if word.to_int() is some(number) and Weight.of(number) is some(weight) { return weight }
  fail Mistake { message: "expected a weight from 1 to 1000000000, but found '{word}'" }
}

fn set_once<T>(edit setting: T?, name: Str, take value: T) {
  if setting is not none { fail Mistake { message: "'{name}' is set twice" } }
  setting = value
}

fn Draft.add_team(edit self, name: Str, weight: Weight) {
  if @team_names.has(name) {
    fail Mistake { message: "the team '{name}' is listed twice" }
  }

  @team_names.add(name)
  @teams.push(TeamConfig { name, weight, services: [] })
}

fn Draft.add_service(edit self, name: Str, weight: Weight) {
  if @teams.is_empty() {
    fail Mistake { message: "a service has to come after its team" }
  }

  if @service_names.has(name) {
    fail Mistake { message: "the service '{name}' is listed twice" }
  }

  @service_names.add(name)
  @teams[@teams.size - 1].services.push(ServiceConfig { name, weight })
}

fn Draft.add_line(edit self, words: [Str]) {
  match words {
    [] => {}
    ["rate", rate] => set_once(edit @rate, "rate", parse_rate(rate))
    ["interval", period] => set_once(edit @interval, "interval", parse_period(period))
    ["wait", wait] => set_once(edit @wait, "wait", parse_delay(wait, "a wait"))
    ["remind", pause] => set_once(edit @remind, "remind", parse_delay(pause, "a time to remind"))
    ["burst", size] => set_once(edit @burst, "burst", parse_bytes(size))
    ["unlisted", weight] => set_once(edit @unlisted_weight, "unlisted", parse_weight(weight))
    ["team", name] => @add_team(name, 1)
    ["team", name, weight] => @add_team(name, parse_weight(weight))
    ["service", name] => @add_service(name, 1)
    ["service", name, weight] => @add_service(name, parse_weight(weight))
    ["rate" | "interval" | "wait" | "remind" | "burst" | "unlisted", ..] => fail Mistake {
      message: "'{words[0]}' takes one value, with no spaces in it",
    }
    ["team" | "service", ..] => fail Mistake {
      message: "expected '{words[0]} NAME' or '{words[0]} NAME WEIGHT'",
    }
    else => fail Mistake { message: "there's no setting called '{words[0]}'" }
  }
}

// The bytes that one interval may pass. It's rounded down, so that the rate is never exceeded.
fn allowance_for(rate: Rate, interval: Period) -> ByteCount? {
  bytes = try rate.bytes.mul_div(interval.micros(), rate.per.micros(), :floor)
  if bytes > 0 { ByteCount.of(bytes) } else { none }
}

// A rate such as 5MB/d looks ample, but one second of it is too little for a line. The limit is
// 1000 bytes a second, which is one each millisecond.
fn needs_interval(rate: Rate) -> Bool { rate.per > 1s and 1ms * rate.bytes < rate.per }

fn file_error(message: Str) -> ConfigError { ConfigError { line_number: none, message } }

fn Draft.finish(take self) -> Config {
  rate = @rate else fail file_error("expected a line such as 'rate 64KB/s'")
  if @interval is none and needs_interval(rate) {
    fail file_error(
      "this rate is under 1000 bytes a second, so set 'interval' to a time in which each share"
        + " can fit a line"
    )
  }

  interval: Period = @interval else 1s
  allowance = allowance_for(rate, interval)
    else fail file_error("the rate has to allow from 1 byte to 1PB in each interval")

  if @teams.first_where(team => team.services.is_empty()) is some(empty) {
    fail file_error("the team '{empty.name}' has no services")
  }

  // With no teams, every service is unlisted, and needs a share to be safe from the others.
  unlisted_weight: Weight? = if @teams.is_empty() {
    @unlisted_weight else 1
  } else {
    @unlisted_weight
  }

  Config {
    interval_length: interval,
    wait: @wait else 0s,
    remind: @remind else 0s,
    allowance,
    burst: @burst else 0,
    teams: @teams,
    unlisted_weight,
  }
}

pub fn parse_config(text: Str) -> Config {
  var draft = Draft {}
  for index, line in text.lines() {
    words = line.words().list()
    comment_start = words.find_where(word => word.starts_with("#")) else words.size
    draft.add_line(words[..comment_start]) catch mistake {
      fail ConfigError { line_number: index + 1, message: mistake.message }
    }
  }

  draft.finish()
}
