// The longest queues that the console allows. The page does nothing else while the matcher runs, so
// these fail by running out of time. Each takes a second or two, so don't raise their limits.
import ../rules/diagnosis { Survey }
import ../rules/policy { loosest_ping, loosest_skill }
import ../rules/world { Mode, minute }
import ./audience { Audience, launch_time }
import ./simulation { Simulation }

// The largest audience, all in one queue and with the loosest limits, so that nearly everyone who's
// waiting suits everyone else.
fn crowded_into(queue: Mode, with_friends: audience.Percent) -> Simulation {
  var simulation = Simulation(Audience { daily_players: 100_000, with_friends })
  simulation.change(:widen_skill(loosest_skill))
  simulation.change(:widen_ping(loosest_ping))
  for mode in Mode.all { simulation.change(:merge(mode, queue)) }
  simulation
}

test "a long queue of pairs, who can never make teams of three, doesn't freeze the page" {
  var simulation = crowded_into(:arena, 100)
  simulation.advance_to(launch_time + 10 * minute)
  lobby = simulation.actual.lobby
  (survey, pairs) = (Survey(lobby), lobby.waiting.values().filter(party => party.size() == 2))
  expect pairs.size > 50
  expect survey.diagnose(pairs[0]) is :short(best) and best.shortage() == :of_small_parties
}
