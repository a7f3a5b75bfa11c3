test "teams and their services are read in order, and a weight is 1 unless it's given" {
  text = """
    # The whole company
    rate 2KB/s
    interval 500ms
    wait 1m
    remind 5m
    burst 3KB
    unlisted 4

    team shop 3  # the largest
      service cart 2
      service search#2
    team data
      service etl
    """
  shop = TeamConfig {
    name: "shop",
    weight: 3,
    services: [
      ServiceConfig { name: "cart", weight: 2 },
      ServiceConfig { name: "search#2", weight: 1 },
    ],
  }

  data_team = TeamConfig {
    name: "data",
    weight: 1,
    services: [ServiceConfig { name: "etl", weight: 1 }],
  }

  expect parse_config(text) == Config {
    interval_length: 500ms,
    wait: 1m,
    remind: 5m,
    allowance: 1000,
    burst: 3000,
    teams: [shop, data_team],
    unlisted_weight: 4,
  }
}

expect parse_config("rate 1KiB/s").allowance == 1024
expect parse_config("rate 100/m\ninterval 1s").allowance == 1
expect parse_config("rate 1MB/10s\r\ninterval 1m\r\n").allowance == 6_000_000
expect parse_config("rate 1PB/s").allowance == 1_000_000_000_000_000
expect parse_config(each("rate 1/s", "rate 1/s\nwait 0s")).wait == 0s
expect parse_config(each("rate 1/s", "rate 1/s\nremind 0s")).remind == 0s

fn error_in(text: Str) -> Text {
  _ = parse_config(text) catch e { return "{e.line_number else 0}: {e.message}" }
  "no error"
}

test "a mistake on a line is reported with the line's number" {
  expect error_in("\nrate 5") == "2: expected a rate such as 64KB/s or 1MB/10s, but found '5'"
  expect error_in("rate -5/s") == "1: expected a size such as 500, 64KB or 1MiB, but found '-5'"
  expect error_in("rate 2PB/s") == "1: a size can't be more than 1PB"
  expect error_in("rate 5/") == "1: expected a time such as 500ms, 10s or 1m, but found ''"
  expect error_in("rate 5 KB/s") == "1: 'rate' takes one value, with no spaces in it"
  expect error_in("rate 5/s\nrate 5/s") == "2: 'rate' is set twice"
  expect error_in("interval 0s") == "1: a time has to be more than 0"
  expect error_in("wait -1s") == "1: a wait can't be negative"
  expect error_in("wait soon") == "1: expected a time such as 500ms, 10s or 1m, but found 'soon'"
  expect error_in("wait 2 s") == "1: 'wait' takes one value, with no spaces in it"
  expect error_in("wait 0s\nwait 3s") == "2: 'wait' is set twice"
  expect error_in("rate 50/s\nremind -1s") == "2: a time to remind can't be negative"
  expect error_in("remind 3") == "1: expected a time such as 500ms, 10s or 1m, but found '3'"
  expect error_in("remind 2 s") == "1: 'remind' takes one value, with no spaces in it"
  expect error_in("rate 50/s\nremind 1m\nremind 1m") == "3: 'remind' is set twice"
  expect error_in("team a 0") == "1: expected a weight from 1 to 1000000000, but found '0'"
  expect error_in("team") == "1: expected 'team NAME' or 'team NAME WEIGHT'"
  expect error_in("team a\nteam a") == "2: the team 'a' is listed twice"
  expect error_in("service a") == "1: a service has to come after its team"
  expect error_in("team a\nservice x\nteam b\nservice x") == "4: the service 'x' is listed twice"
  expect error_in("speed 5") == "1: there's no setting called 'speed'"
}

test "a file that can't be used is refused" {
  expect error_in("") == "0: expected a line such as 'rate 64KB/s'"
  expect error_in("rate 5/s\nteam a") == "0: the team 'a' has no services"
  expect error_in(
    each("rate 0/s", "rate 1/m\ninterval 1s", "rate 1PB/s\ninterval 2s", "rate 1PB/us\ninterval 9y")
  ) == "0: the rate has to allow from 1 byte to 1PB in each interval"
}

type RateBytes = Int where 1 <= it <= 200_000_000

// Whoever writes a rate for a long time hasn't chosen what one second allows.
test "the default interval never cuts a rate down to under 1000 bytes" (drawn: RateBytes) {
  per = each(10ms, 1s, 1001ms, 10s, 1m, 1h, 24h)
  bytes = each(drawn, per.ms() - 1, per.ms())
  rate = "rate {bytes}/{per}"
  if per > 1s and bytes < per.ms() {
    expect error_in(rate).contains("set 'interval'")
  } else {
    expect parse_config(rate).allowance >= min(bytes, 1000)
  }

  // An interval that's given is taken as it is, even if it's the default.
  expect parse_config("{rate}\ninterval {per}").allowance == bytes
  if 1000 * bytes >= per.ms() {
    expect parse_config("interval 1s\n{rate}").allowance == 1000 * bytes / per.ms()
  }
}
