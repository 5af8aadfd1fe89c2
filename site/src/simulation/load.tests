// The longest queues that the console allows. The page does nothing else while the matcher runs, so
// these fail by running out of time. Each run takes under a second, so don't raise the limit.
import ../rules/design { Design, sample_design }
import ../rules/diagnosis { Survey }
import ../rules/model { is_playing }
import ../rules/policy { loosest_ping, loosest_skill }
import ../rules/world { Mode, minute }
import ../rules/samples { arena, design_of }
import ./audience { Audience, launch_time }
import ./simulation { Simulation }

// The largest audience, all in one queue and with the loosest limits, so that nearly everyone who's
// waiting suits everyone else.
fn crowded_into(queue: Mode, with_friends: audience.Percent) -> Simulation {
  var simulation = Simulation(Audience { daily_players: 100_000, with_friends })
  simulation.change(:widen_skill(loosest_skill))
  simulation.change(:widen_ping(loosest_ping))
  for mode in sample_design().modes() { simulation.change(:merge(mode, queue)) }
  simulation
}

test "a long queue of pairs, who can never make teams of three, doesn't freeze the page" {
  var simulation = crowded_into(arena, 100)
  simulation.advance_to(launch_time + 10 * minute)
  lobby = simulation.real_run.lobby
  (survey, pairs) = (Survey(lobby), lobby.waiting.values().filter(party => party.size() == 2))
  expect pairs.size > 50
  expect survey.diagnose(pairs[0]) is :short(best) and best.shortage() == :of_small_parties
}

test "no queue is slow to match or to explain, whatever sizes of party are left in it" {
  var simulation = crowded_into(Mode.all[each(0..4)], each(30, 95, 100))
  if each(false, true) {
    // Everyone is kept waiting, and then let in at once.
    simulation.change(:widen_ping(policy.Widening { start: 0, per_minute: 0, most: 0 }))
  }

  simulation.advance_to(launch_time + 5 * minute)
  simulation.change(:widen_ping(loosest_ping))
  for _ in 0..2 {
    survey = Survey(simulation.real_run.lobby)
    ready =
      simulation.real_run.lobby.waiting.values().filter(party => survey.diagnose(party) == :ready)
    simulation.advance()
    expect ready.all(party => is_playing(simulation.real_run.lobby, party.id))
  }
}

// With ten minutes' patience and one region, a studio's own queue can be several times as long.
test "no game's queue is slow to match or to explain" {
  (team_size, with_friends) = each((3, 90), (3, 100), (5, 98), (5, 100), (6, 0))
  design = Design {
    ..design_of([("Only", team_size)]),
    shares: [0, 1, 0, 0, 0, 0],
    least_patience: 600,
    most_patience: 600,
    skill: each(loosest_skill, sample_design().skill, policy.Widening {
      start: 0,
      per_minute: 0,
      most: 0,
    }),
    ping: loosest_ping,
  }

  var simulation = Simulation(Audience { daily_players: 100_000, with_friends }, design: design)
  simulation.advance_to(launch_time + 10 * minute)
  survey = Survey(simulation.real_run.lobby)
  asked = simulation.real_run.lobby.waiting.values()
  ready = asked[..min(20, asked.size)].filter(party => survey.diagnose(party) == :ready)
  simulation.advance()
  expect ready.all(party => is_playing(simulation.real_run.lobby, party.id))
  if with_friends > 0 { expect asked.size > 200 }
}
