import random

import ../rules/crowds { any_change }
import ../rules/design { sample_design }
import ../rules/lobby { Lobby }
import ./audience { Audience, launch_time }
import ./simulation { Simulation }

type News = joined | gave_up | matched(wait: Seconds, ping: Int, spread: Int)

// One thing that happened to one player.
data Event { at: Seconds, home: Region, chose: Mode, news: News }

// Works out what a round did from the lobby alone, without the round's own report.
fn events_between(before: Lobby, after: Lobby) -> List<Event> {
  var events = List<Event>()
  for id, party in after.waiting {
    if before.waiting.has(id) { continue }
    for member in party.members {
      events.push(Event { at: after.now, home: party.home, chose: member.modes[0], news: :joined })
    }
  }

  for id, party in before.waiting {
    if after.waiting.has(id) { continue }
    found = after.playing.values().first_where(matchup => matchup.has(id))
    for member in party.members {
      news = if found is some(matchup) {
        News.matched(
          after.now - party.joined_at,
          member.pings[Int(matchup.server)],
          spread_of(matchup),
        )
      } else {
        News.gave_up
      }

      events.push(Event { at: after.now, home: party.home, chose: member.modes[0], news })
    }
  }

  events
}

fn spread_of(matchup: Match) -> Int {
  skills =
    matchup.entries.flat_map(entry => entry.party.members).map(member => member.skill).sorted()
  skills[skills.size - 1] - skills[0]
}

fn tally_of(events: [Event]) -> Tally {
  var tally = Tally {}
  for event in events {
    match event.news {
      :joined => tally.joined += 1
      :gave_up => tally.gave_up += 1
      :matched(wait, ping, spread) => {
        tally.matched += 1
        tally.total_wait += wait
        tally.total_ping += ping
        tally.total_spread += spread
      }
    }
  }

  tally
}

// With the smaller audience, most minutes have no news.
test "the totals agree with a plain list of what happened to each player" {
  set_time_limit(120s)
  daily_players = each(300, 10_000)
  var simulation = Simulation(Audience { daily_players }), rng = random.new(daily_players)
  var events = List<Event>()
  while simulation.now() < launch_time + 2 * hour + 30 * minute {
    if rng.chance(0.005) { simulation.change(any_change(sample_design(), edit rng)) }
    before = copy simulation.real_run.lobby
    simulation.advance()
    events.append(events_between(before, simulation.real_run.lobby))
    now = simulation.now()
    if now % 65 == 0 {
      recent = events.filter(event => now / minute - event.at / minute < 60)
      expect simulation.real_run.ledger.past_hour(now) == tally_of(recent)
    }
  }

  for (first, end) in [(-5, 18), (18, 19), (19, 20), (20, 21), (19, 99), (0, 99)] {
    within = events.filter(event => first * hour <= event.at < end * hour)
    expect simulation.real_run.ledger.between(first, end) == tally_of(within)
    for home in Region.all {
      expect simulation.real_run.ledger.between(first, end, group: :from(home))
        == tally_of(within.filter(event => event.home == home))
    }

    for mode in Mode.all {
      expect simulation.real_run.ledger.between(first, end, group: :choosing(mode))
        == tally_of(within.filter(event => event.chose == mode))
    }
  }

  if daily_players == 10_000 {
    expect tally_of(events).matched > 100 and tally_of(events).gave_up > 100
  }
}

test "a figure is rounded to the nearest whole number, and a half goes up" {
  expect [9, 10, 11, 13].map(total_wait => Tally { matched: 4, total_wait }.average_wait())
    == [some(2), some(3), some(3), some(3)]
  expect Tally { joined: 9, matched: 1, gave_up: 2 }.percent_gave_up() == 67
  expect Tally { joined: 9 }.percent_gave_up() is none
}
