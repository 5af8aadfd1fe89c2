// These hold the searches against trying every bracket, on queues too long for the brute-force
// model.
import random { Rng }

import ./policy { Amount }
import ./teams { fill }
import ./ticket { headcount }

// Most parties are of one or two sizes, and skills come in steps, so that brackets often tie.
fn long_queue(team_size: Int, edit rng: Rng) -> List<Ticket> {
  usual = if team_size > 2 and rng.chance(0.5) {
    [2, 2 * ((team_size - 1) / 2)]
  } else {
    [rng.between(1, team_size), rng.between(1, team_size)]
  }

  (strays, steps) = ([0.04, 0.08, 0.5][rng.below(3)], [12, 40, 200][rng.below(3)])
  tightest = [0, steps / 2][rng.below(2)]
  List.filled_by(rng.between(2, 80), id => {
    size = if rng.chance(strays) { rng.between(1, team_size) } else { usual[rng.below(8) / 7] }
    low = 500 + 10 * rng.below(steps)
    Ticket {
      id,
      size,
      skills: Bracket { low, high: low + 10 * rng.below(size) },
      skill_limit: Amount(if id == 0 { 10 * steps } else { 10 * rng.between(tightest, steps) }),
      queues: [true; 6],
      servers: [true; 6],
    }
  })
}

// Narrowest first.
fn every_bracket(own: Ticket, others: [Ticket]) -> List<Bracket> {
  spans = [own.skills] + others.map(other => other.skills)
  spans
    .flat_map(from => spans.map(to => Bracket { low: from.low, high: to.high }))
    .filter(bracket => own.fits(bracket))
    .sorted_by(bracket => bracket.high - bracket.low)
}

fn inside(bracket: Bracket, others: [Ticket]) -> List<Ticket> {
  others.filter(other => other.fits(bracket))
}

type Outcome = found | ruled_out_quickly | not_found

fn search_checked_by_trying(seed: Int) -> Outcome {
  var rng = random.new(seed)
  team_size = Headcount(rng.between(1, largest_team))
  tickets = long_queue(team_size, edit rng)
  first = tickets[0]
  pool = tickets[1..].filter(other => first.suits(other))
  brackets = every_bracket(first, pool)

  expect fullest(first, tickets[1..])
    == brackets.max_by(bracket => headcount(inside(bracket, pool)))
  best = brackets.first_where(bracket => fill(first, inside(bracket, pool), team_size) is not none)
  expect narrowest(first, pool, team_size) == best
  is_worth_it = is_worth_searching(first, tickets[1..], team_size, other => first.suits(other))
  if best is not none {
    expect is_worth_it
    return :found
  }

  is_ruled_out = fill(first, pool, team_size) is not none and not is_worth_it
  if is_ruled_out { :ruled_out_quickly } else { :not_found }
}

test "each search finds the very bracket that trying them all does" (seed: u32) {
  _ = search_checked_by_trying(seed)
}

test "that holds of queues with a match, and of those whose scarce parties don't suit each other" {
  set_time_limit(120s)
  outcomes = List.filled_by(3000, seed => search_checked_by_trying(seed))
  for outcome in Outcome.all { expect outcomes.count(other => other == outcome) >= 10 }
}
