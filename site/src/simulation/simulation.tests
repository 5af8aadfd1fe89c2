import ../rules/crowds { any_game }
import ../rules/model { fair_lineups }
import ../rules/samples { game_of, offered, arena, duos, party_of, payload, siege }
import ../rules/world { Region, day, hour, minute }
import ./ledger { Tally }

const nobody = Audience { daily_players: 0 }

test "the ledger counts each player, under their own region and hour" {
  var simulation = Simulation(nobody)
  simulation.advance_to(19 * hour - 20)
  _ = simulation.send_in(party_of([1500, 1540], home: :europe, away: 50))
  _ = simulation.send_in(party_of([100], patience: 60))
  simulation.advance_to(19 * hour)
  for _ in 0..2 { _ = simulation.send_in(party_of([1480])) }
  simulation.advance_to(19 * hour + minute)

  ledger = simulation.actual.ledger
  expect ledger.between(18, 19) == Tally { joined: 3 }
  expect ledger.between(19, 20, group: :from(:europe))
    == Tally { matched: 2, total_wait: 50, total_ping: 100, total_spread: 120 }
  all = ledger.past_hour(simulation.now())
  expect all == ledger.between(0, 99)
  expect (all.joined, all.percent_gave_up()) == (5, some(20))
  expect [all.average_wait(), all.average_ping(), all.average_spread()]
    == [some(15), some(35), some(60)]
  expect ledger.past_hour(20 * hour - 1).joined == 2
  expect ledger.past_hour(20 * hour) == Tally {}
  expect Tally {}.average_wait() is none
}

test "through any changes, everyone is accounted for and nobody is matched twice" (
  changes: [Change; 4],
  seed: u8,
) {
  var simulation = Simulation(Audience { seed, with_friends: 50 }), match_of = Map<Int, Int>()
  for change in changes {
    simulation.change(offered(change))
    for _ in 0..20 {
      simulation.advance()
      for number, game in simulation.actual.lobby.playing {
        for entry in game.entries {
          expect match_of.get_or_insert(entry.party.id, number) == number
        }
      }
    }

    all = simulation.actual.ledger.between(0, 99)
    expect all.joined == all.matched + all.gave_up + simulation.actual.lobby.players_waiting()
  }
}

test "the untouched run is just what would have happened with no changes" {
  var changed = Simulation(Audience {}), left_alone = Simulation(Audience {})
  changed.advance_to(launch_time + 10 * minute)
  left_alone.advance_to(launch_time + 10 * minute)
  changed.change(:close(:europe))
  expect changed.send_in(party_of([1500])) == left_alone.send_in(party_of([1500]))
  changed.advance_to(launch_time + 20 * minute)
  changed.change(:merge(siege, arena))
  changed.advance_to(launch_time + 30 * minute)
  left_alone.advance_to(launch_time + 30 * minute)
  expect changed.untouched == left_alone.actual
  expect changed.actual.ledger != left_alone.actual.ledger
}

test "a change that changes nothing isn't a decision, and a slider's moves are one" {
  var simulation = Simulation(nobody)
  simulation.change(:reopen(:asia))
  expect simulation.decisions.is_empty() and simulation.untouched is none
  for most in [700, 800] {
    simulation.change(:widen_skill(policy.Widening { ..sample_game().skill, most }))
  }

  expect simulation.decisions.size == 1
  simulation.advance()
  simulation.change(:widen_skill(sample_game().skill))
  expect simulation.decisions.map(decision => decision.at - launch_time) == [0, 5]
}

test "a followed party's fate is remembered" {
  var simulation = Simulation(nobody)
  simulation.follow(simulation.send_in(party_of([1500], patience: 30)))
  simulation.advance_to(launch_time + hour)
  expect simulation.followed?.fate == Fate.gave_up(launch_time + 30)

  _ = simulation.send_in(party_of([1500, 1500]))
  simulation.follow(simulation.send_in(party_of([1500, 1500])))
  simulation.advance_to(launch_time + 2 * hour)
  expect simulation.followed?.fate is some(:matched(_))
}

test "only moves of the same limit are one decision" {
  var simulation = Simulation(nobody)
  (tight, loose) = (policy.Widening { start: 10, per_minute: 10, most: 10 }, policy.loosest_ping)
  changes: List<Change> = [
    :widen_ping(tight),
    :widen_ping(loose),
    :close(:asia),
    :widen_skill(tight),
    :widen_ping(tight),
  ]
  for change in changes { simulation.change(change) }
  expect simulation.decisions.map(decision => decision.change) == changes[1..]
}

test "a party that has given up is remembered for half a minute" {
  var simulation = Simulation(nobody)
  id = simulation.send_in(party_of([1500], patience: 10))
  simulation.advance_to(launch_time + 35)
  expect simulation.recent_losses.map(loss => (loss.party.id, loss.at - launch_time)) == [(id, 10)]
  simulation.advance()
  expect simulation.recent_losses.is_empty()
}

test "everyone who arrives joins the queue, as they came" {
  audience = Audience { with_friends: 80 }
  var simulation = Simulation(audience), rng = random.new(audience.seed)
  for _ in 0..100 {
    arrivals = audience.arrivals(sample_game(), simulation.now(), 5, edit rng)
    simulation.advance()
    joined = simulation.actual.lobby.waiting.values()
      .filter(party => party.joined_at == simulation.now())
      .sorted_by(party => party.id)
    expect joined.map(party => Party { ..party, id: 0, joined_at: 0 }) == arrivals
  }
}

// These queues are several times as long as the generated crowds.
test "no round leaves a fair match unplayed, in the queues that a real audience makes" (seed: u8) {
  var simulation = Simulation(Audience { seed, with_friends: 50 }), longest = 0
  for change in [Change.close(:us_east), :merge(siege, payload), :merge(duos, arena)] {
    simulation.change(change)
    for _ in 0..4 {
      simulation.advance_to(simulation.now() + minute)
      var lobby = copy simulation.actual.lobby
      longest = max(longest, lobby.waiting.size)
      _ = play_round(edit lobby)
      expect fair_lineups(lobby).is_empty()
    }
  }

  expect longest > 24
}

test "a small audience does better with one mode in one region, as the ticket found" {
  one_mode = Design { ..game_of([("Brawl", 3)]), shares: [0, 0, 0, 100, 0, 0] }
  (design, gave_up) = each((sample_game(), 88), (one_mode, 46))
  var simulation = Simulation(Audience { daily_players: 3000 }, design: design)
  simulation.advance_to(2 * day)
  expect simulation.actual.ledger.between(24, 48).percent_gave_up() == gave_up
}

test "in any game, no round leaves a fair match unplayed, and the other run keeps its launch settings" (
  seed: u16,
  change: Change,
) {
  design = any_game(seed)
  audience = Audience { seed, daily_players: 10_000, with_friends: 50 }
  var changed = Simulation(audience, design: design)
  var left_alone = Simulation(audience, design: design)
  changed.change(offered(change, design: design))
  for _ in 0..4 {
    changed.advance_to(changed.now() + 30)
    var lobby = copy changed.actual.lobby
    _ = play_round(edit lobby)
    expect fair_lineups(lobby).is_empty()
  }

  left_alone.advance_to(changed.now())
  expect (changed.untouched else changed.actual) == left_alone.actual
  changed.change(:restore)
  settings = changed.actual.lobby.policy
  expect (settings.skill, settings.ping) == (design.skill, design.ping)
  expect Region.all.map(server => settings.is_open(server)) == design.open
}
