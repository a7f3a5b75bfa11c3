import ./config { parse_config }

fn shares_in(text: Str) -> List<Int> {
  listed_teams(parse_config(text)).flat_map(team => team.services.map(each => Int(each.share)))
}

test "the allowance is divided among teams, and then among their services" {
  expect shares_in("rate 1200/s\nteam a 3\nservice x 2\nservice y\nteam b\nservice z 50")
    == [600, 300, 300]
}

test "a team's share isn't rounded before it's divided" {
  expect shares_in("rate 100/s\nteam a\nservice x 9\nservice y\nteam b 2\nservice z") == [30, 3, 66]
}

test "the largest rate and weights don't overflow" {
  expect shares_in("rate 1PB/s\nteam a 1000000000\nservice x 1000000000\nservice y 1000000000")
    == [500_000_000_000_000, 500_000_000_000_000]
}

test "the burst is divided as the rate is, and unlisted services get none of it" {
  config = parse_config("rate 800/s\nburst 8KB\nunlisted 1\nteam a 3\nservice x 2\nservice y")
  expect describe(config) == """
    TEAM        SERVICE     BYTES/1s  BURST
    a           x           400       4000
    a           y           200       2000
    (unlisted)  (together)  200       0

    """
}

test "with no teams, the whole allowance is reserved for the unlisted services" {
  expect describe(parse_config("rate 1000/s")) == """
    TEAM        SERVICE     BYTES/1s  BURST
    (unlisted)  (together)  1000      0

    """
}
