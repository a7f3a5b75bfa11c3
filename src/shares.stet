// Turns the configured weights into bytes.
part proofs/shares

import unicode
import ./config { Config, TeamConfig }
import ./service { Service }
import ./team { Team }
import ./units { ByteCount, Weight }

// Says whether `bytes` is `amount * weight / total`, rounded down.
spec fn is_portion(bytes: Int, amount: Int, weight: Int, total: Int) -> Bool {
  bytes * total <= amount * weight < (bytes + 1) * total
}

spec fn all_weights(config: Config) -> Int {
  config.teams.sum(team => team.weight) + (config.unlisted_weight else 0)
}

// A service's part of the rate and of the burst is its team's part of the company, times its own
// part of its team.
pub spec fn is_as_listed(team: Team, listing: TeamConfig, config: Config) -> Bool {
  total = all_weights(config) * listing.services.sum(service => service.weight)
  team.weight == listing.weight
    and team.common_share == 0
    and team.services.size == listing.services.size
    and every member, service in team.services {
      weight = listing.weight * listing.services[member].weight
      service.name == listing.services[member].name.bytes
        and service.weight == listing.services[member].weight
        and is_portion(service.share, config.allowance, weight, total)
        and is_portion(service.savings_limit, config.burst, weight, total)
    }
}

pub spec fn is_for_unlisted(team: Team, config: Config) -> Bool {
  if team.services.any(service => service.weight != 1 or service.savings_limit != 0) {
    return false
  }

  if config.unlisted_weight is some(weight) {
    team.weight == weight
      and team.common_share == team.share
      and is_portion(team.share, config.allowance, weight, all_weights(config))
  } else {
    team.weight == 1 and team.share == 0
  }
}

// A weight, out of the sum of it and its neighbors' weights.
data Fraction { weight: Weight, total: Int } where weight <= total

// Rounds down just once, so that a service never gets a whole byte less than its weights say.
fn portion(amount: ByteCount, of_company: Fraction, of_team: Fraction) -> ByteCount {
  claim result * of_company.total * of_team.total <= amount * of_company.weight * of_team.weight
  claim amount * of_company.weight * of_team.weight
    < (result + 1) * of_company.total * of_team.total

  numerator = i128(amount) * of_company.weight * of_team.weight
  Int(numerator / (i128(of_company.total) * of_team.total))
}

fn company_weight(config: Config) -> Int {
  config.teams.sum(team => team.weight) + (config.unlisted_weight else 0)
}

pub fn listed_teams(config: Config) -> List<Team> {
  claim result.size == config.teams.size
  claim every index, team in result { is_as_listed(team, config.teams[index], config) }
  claim every team in result { team.is_empty() and team.received() == 0 }

  total = company_weight(config)
  config.teams.map(team => {
    of_company = Fraction { weight: team.weight, total }
    team_weight = team.services.sum(service => service.weight)
    services = team.services.map(service => {
      of_team = Fraction { weight: service.weight, total: team_weight }
      share = portion(config.allowance, of_company, of_team)
      savings_limit = portion(config.burst, of_company, of_team)
      Service(service.name, service.weight, share, savings_limit, config.allowance)
    })

    Team(team.weight, services)
  })
}

// The team of services that the configuration doesn't list. With no weight, it can only borrow.
pub fn unlisted_team(config: Config) -> Team {
  claim is_for_unlisted(result, config) and result.services.is_empty()

  weight = config.unlisted_weight else return Team(1, [])
  of_company = Fraction { weight, total: company_weight(config) }
  Team(weight, [], portion(config.allowance, of_company, Fraction { weight: 1, total: 1 }))
}

// Shows what each service is sure of in an interval, and the most that it may save.
pub fn describe(config: Config) -> Text {
  var rows: List<List<Text>> = [["TEAM", "SERVICE", "BYTES/{config.interval_length}", "BURST"]]
  for index, team in listed_teams(config) {
    listing = config.teams[index]
    for member, service in team.services {
      name = listing.services[member].name
      rows.push([listing.name, name, "{service.share}", "{service.savings_limit}"])
    }
  }

  rows.push(["(unlisted)", "(together)", "{unlisted_team(config).share}", "0"])
  unicode.format_table(rows, [])
}
