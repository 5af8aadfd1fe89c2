import ../rules/crowds { any_change, any_design }
import ../rules/model { fair_lineups }
import ../rules/samples { design_of, offered, arena, duos, party_of, payload, siege }
import ../rules/world { Region, day, hour, minute }
import ./ledger { Tally }

const nobody = Audience { daily_players: 0 }

test "the ledger counts each player, under their own region and hour" {
  var simulation = Simulation(nobody)
  simulation.advance_to(19 * hour - 20)
  _ = simulation.send_in(party_of([1500, 1540], home: :europe, away: 50))
  _ = simulation.send_in(party_of([100], patience: 60))
  simulation.advance_to(19 * hour)
  for _ in 0..2 { _ = simulation.send_in(party_of([1480])) }
  simulation.advance_to(19 * hour + minute)

  ledger = simulation.real_run.ledger
  expect ledger.between(18, 19) == Tally { joined: 3 }
  expect ledger.between(19, 20, group: :from(:europe))
    == Tally { matched: 2, total_wait: 50, total_ping: 100, total_spread: 120 }
  all = ledger.past_hour(simulation.now())
  expect all == ledger.between(0, 99)
  expect (all.joined, all.percent_gave_up()) == (5, some(20))
  expect [all.average_wait(), all.average_ping(), all.average_spread()]
    == [some(15), some(35), some(60)]
  expect ledger.past_hour(20 * hour - 1).joined == 2
  expect ledger.past_hour(20 * hour) == Tally {}
  expect Tally {}.average_wait() is none
}

test "through any changes, everyone is accounted for and nobody is matched twice" (
  changes: [Change; 4],
  seed: u8,
) {
  var simulation = Simulation(Audience { seed, with_friends: 50 }), match_of = Map<Int, Int>()
  for change in changes {
    simulation.change(offered(change))
    for _ in 0..20 {
      simulation.advance()
      for number, matchup in simulation.real_run.lobby.playing {
        for entry in matchup.entries {
          expect match_of.get_or_insert(entry.party.id, number) == number
        }
      }
    }

    all = simulation.real_run.ledger.between(0, 99)
    expect all.joined == all.matched + all.gave_up + simulation.real_run.lobby.players_waiting()
  }
}

test "the launch run is just what would have happened with no changes" {
  var changed = Simulation(Audience {}), unchanged = Simulation(Audience {})
  changed.advance_to(launch_time + 10 * minute)
  unchanged.advance_to(launch_time + 10 * minute)
  changed.change(:close(:europe))
  expect changed.send_in(party_of([1500])) == unchanged.send_in(party_of([1500]))
  changed.advance_to(launch_time + 20 * minute)
  changed.change(:merge(siege, arena))
  changed.advance_to(launch_time + 30 * minute)
  unchanged.advance_to(launch_time + 30 * minute)
  expect changed.launch_run == unchanged.real_run
  expect changed.real_run.ledger != unchanged.real_run.ledger
}

test "a change that changes nothing isn't a decision, and a slider's moves are one" {
  var simulation = Simulation(nobody)
  simulation.change(:open(:asia))
  expect simulation.decisions.is_empty() and simulation.launch_run is none
  for most in [700, 800] {
    simulation.change(:widen_skill(policy.Widening { ..sample_design().skill, most }))
  }

  expect simulation.decisions.size == 1
  simulation.advance()
  simulation.change(:widen_skill(sample_design().skill))
  expect simulation.decisions.map(decision => decision.at - launch_time) == [0, 5]
}

test "a followed party's fate is remembered" {
  var simulation = Simulation(nobody)
  simulation.follow(simulation.send_in(party_of([1500], patience: 30)))
  simulation.advance_to(launch_time + hour)
  expect simulation.followed?.fate == Fate.gave_up(launch_time + 30)

  _ = simulation.send_in(party_of([1500, 1500]))
  simulation.follow(simulation.send_in(party_of([1500, 1500])))
  simulation.advance_to(launch_time + 2 * hour)
  expect simulation.followed?.fate is some(:matched(_))
}

test "only moves of the same limit are one decision" {
  var simulation = Simulation(nobody)
  (tight, loose) = (policy.Widening { start: 10, per_minute: 10, most: 10 }, policy.loosest_ping)
  changes: List<Change> = [
    :widen_ping(tight),
    :widen_ping(loose),
    :close(:asia),
    :widen_skill(tight),
    :widen_ping(tight),
  ]
  for change in changes { simulation.change(change) }
  expect simulation.decisions.map(decision => decision.change) == changes[1..]
}

test "a party that has given up is remembered for half a minute" {
  var simulation = Simulation(nobody)
  id = simulation.send_in(party_of([1500], patience: 10))
  simulation.advance_to(launch_time + 35)
  expect simulation.recent_losses.map(loss => (loss.party.id, loss.at - launch_time)) == [(id, 10)]
  simulation.advance()
  expect simulation.recent_losses.is_empty()
}

test "everyone who arrives joins the queue, as they came" {
  audience = Audience { with_friends: 80 }
  var simulation = Simulation(audience), rng = random.new(audience.seed)
  for _ in 0..100 {
    arrivals = audience.arrivals(sample_design(), simulation.now(), 5, edit rng)
    simulation.advance()
    joined = simulation.real_run.lobby.waiting.values()
      .filter(party => party.joined_at == simulation.now())
      .sorted_by(party => party.id)
    expect joined.map(party => Party { ..party, id: 0, joined_at: 0 }) == arrivals
  }
}

// These queues are several times as long as the generated crowds.
test "no round leaves a fair match unplayed, in the queues that a real audience makes" (seed: u8) {
  var simulation = Simulation(Audience { seed, with_friends: 50 }), longest = 0
  for change in [Change.close(:us_east), :merge(siege, payload), :merge(duos, arena)] {
    simulation.change(change)
    for _ in 0..4 {
      simulation.advance_to(simulation.now() + minute)
      var lobby = copy simulation.real_run.lobby
      longest = max(longest, lobby.waiting.size)
      _ = play_round(edit lobby)
      expect fair_lineups(lobby).is_empty()
    }
  }

  expect longest > 24
}

test "a small audience does better with one mode in one region" {
  one_mode = Design { ..design_of([("Brawl", 3)]), shares: [0, 0, 0, 100, 0, 0] }
  (design, gave_up) = each((sample_design(), 88), (one_mode, 46))
  var simulation = Simulation(Audience { daily_players: 3000 }, design: design)
  simulation.advance_to(2 * day)
  expect simulation.real_run.ledger.between(24, 48).percent_gave_up() == gave_up
}

test "in any game, no round leaves a fair match unplayed, and the launch run keeps its launch settings" (
  seed: u16,
  change: Change,
) {
  design = any_design(seed)
  audience = Audience { seed, daily_players: 10_000, with_friends: 50 }
  var changed = Simulation(audience, design: design)
  var unchanged = Simulation(audience, design: design)
  changed.change(offered(change, design: design))
  for _ in 0..4 {
    changed.advance_to(changed.now() + 30)
    var lobby = copy changed.real_run.lobby
    _ = play_round(edit lobby)
    expect fair_lineups(lobby).is_empty()
  }

  unchanged.advance_to(changed.now())
  expect (changed.launch_run else changed.real_run) == unchanged.real_run
  changed.change(:restore)
  settings = changed.real_run.lobby.policy
  expect (settings.skill, settings.ping) == (design.skill, design.ping)
  expect Region.all.map(server => settings.is_open(server)) == design.open
}

fn players_joined(run: Run?) -> Int? { run.map(real => real.ledger.between(0, 99).joined) }

test "a party that queues again is the same people, and remembers just its previous wait" {
  var simulation = Simulation(nobody), friends = party_of([1500, 1540], patience: 32)
  friends.members[1].pings = [70; 6]
  friends.members[1].modes = [duos, arena]
  simulation.follow(simulation.send_in(friends))
  simulation.advance_to(launch_time + minute)
  simulation.queue_again()
  expect simulation.real_run.lobby.waiting.values()
    == [Party { ..friends, id: 1, joined_at: launch_time + minute, last_time: :gave_up(35) }]

  // The slower friend's 70 ms is within their limit after ten seconds.
  _ = simulation.send_in(party_of([1500, 1500]))
  simulation.advance_to(launch_time + hour)
  simulation.queue_again()
  expect simulation.real_run.lobby.waiting.values()
    == [Party { ..friends, id: 1, joined_at: launch_time + hour, last_time: :matched(10) }]
  expect players_joined(simulation.real_run) == 8
  expect simulation.decisions.is_empty() and simulation.launch_run is none
}

test "nothing happens if nobody was asked about, or if they're still waiting or playing" {
  var simulation = Simulation(nobody)
  simulation.change(:close(:asia))
  _ = simulation.send_in(party_of([1500, 1500]))
  id = simulation.send_in(party_of([1500, 1500]))
  (is_asked_about, seconds) = each((false, 605), (true, 0), (true, 5), (true, 600))
  if is_asked_about { simulation.follow(id) }
  simulation.advance_to(launch_time + seconds)
  before = copy simulation
  simulation.queue_again()
  expect not simulation.can_queue_again() and simulation.held_back.is_empty()
  expect (simulation.real_run, simulation.launch_run, simulation.followed)
    == (before.real_run, before.launch_run, before.followed)
}

test "tries wait their turn under the launch settings, while the same people are playing there" {
  var simulation = Simulation(nobody)
  simulation.change(:close(:us_east))
  _ = simulation.send_in(party_of([1500, 1500], away: 300, patience: 60))
  simulation.follow(simulation.send_in(party_of([1500, 1500], away: 300, patience: 60)))
  for minutes in 1..=2 {
    simulation.advance_to(launch_time + minutes * minute)
    simulation.queue_again()
    expect simulation.real_run.lobby.waiting.keys() == [2]
  }

  // There they play from 0:05 to 10:05, and then wait for a minute, twice over.
  for (seconds, joined) in [(600, 4), (605, 6), (660, 6), (665, 8), (hour, 8)] {
    simulation.advance_to(launch_time + seconds)
    expect players_joined(simulation.launch_run) == joined
  }

  expect players_joined(simulation.real_run) == 8
  expect simulation.launch_run?.ledger.between(0, 99).gave_up == 4
}

fn expect_nobody_in_two_places(run: Run) {
  playing =
    run.lobby.playing.values().flat_map(matchup => matchup.entries.map(entry => entry.party.id))
  everyone = run.lobby.waiting.keys() + playing
  expect Set.of(everyone).size == everyone.size
  all = run.ledger.between(0, 99)
  expect all.joined == all.matched + all.gave_up + run.lobby.players_waiting()
}

// For half an hour the settings change, and parties are sent back whenever they can be. Returns how
// many tries there were, and how many of them the launch run couldn't take at once.
fn tries_checked(seed: Int) -> (Int, Int) {
  design = any_design(seed)
  audience = Audience { seed, daily_players: 5000, with_friends: 50 }
  var simulation = Simulation(audience, design: design), rng = random.new(seed)
  var tries = 0, late = 0, players_sent_back = 0
  for _ in 0..360 {
    simulation.advance()
    if rng.chance(0.05) { simulation.change(any_change(design, edit rng)) }
    if simulation.followed is none or rng.chance(0.005) {
      simulation.follow(simulation.real_run.lobby.waiting.keys().last() else continue)
    }

    if simulation.can_queue_again() {
      tries += 1
      players_sent_back += simulation.followed?.party.size() else panic("they're followed")
      simulation.queue_again()
      if not simulation.held_back.is_empty() { late += 1 }
    }

    expect_nobody_in_two_places(simulation.real_run)
    if simulation.launch_run is some(run) { expect_nobody_in_two_places(run) }
  }

  // In the end both runs have had every try, and the same newcomers as if there had been none.
  while not simulation.held_back.is_empty() { simulation.advance() }
  var unchanged = Simulation(audience, design: design)
  unchanged.advance_to(simulation.now())
  expected = unchanged.real_run.ledger.between(0, 99).joined + players_sent_back
  expect players_joined(simulation.real_run) == expected
  expect players_joined(simulation.launch_run else simulation.real_run) == expected
  (tries, late)
}

test "in any game, both runs count every try once, and never have anyone in two places" {
  set_time_limit(120s)
  counts = List.filled_by(40, tries_checked)
  expect counts.sum(((tries, _)) => tries) >= 100 and counts.sum(((_, late)) => late) >= 10
}
