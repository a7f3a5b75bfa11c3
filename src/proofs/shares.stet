// Why portions that are each rounded down add up to no more than the whole.
part of shares

proof fn portions_add_up(parts: [Int], weights: [Int], amount: Int, total: Int) {
  require parts.size == weights.size
  require every at in 0..parts.size { parts[at] * total <= amount * weights[at] }
  claim parts.sum() * total <= amount * weights.sum()

  if parts.size > 0 { portions_add_up(parts[1..], weights[1..], amount, total) }
}

proof fn limits_fit_team(team: Team, listing: TeamConfig, config: Config) {
  require is_as_listed(team, listing, config)
  claim team.savings_limit() * all_weights(config) <= config.burst * listing.weight

  limits = team.services.map(service => Int(service.savings_limit))
  weights = listing.services.map(service => Int(service.weight))
  portions_add_up(
    limits,
    weights,
    config.burst * listing.weight,
    all_weights(config) * weights.sum(),
  )
}

pub proof fn limits_fit_burst(teams: [Team], config: Config) {
  require teams.size == config.teams.size
  require every index, team in teams { is_as_listed(team, config.teams[index], config) }
  claim teams.sum(team => team.savings_limit()) <= config.burst

  limits = teams.map(team => team.savings_limit())
  weights = config.teams.map(team => Int(team.weight))
  prove every at in 0..teams.size {
    limits[at] * all_weights(config) <= config.burst * weights[at]
  } by {
    limits_fit_team(teams[at], config.teams[at], config)
  }

  portions_add_up(limits, weights, config.burst, all_weights(config))
}
