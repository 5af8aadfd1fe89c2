import ../rules/crowds { any_design }
import ../rules/design { sample_design }
import ../rules/policy { Policy }
import ../rules/samples { design_of }

fn arrivals_between(
  audience: Audience,
  from: Seconds,
  to: Seconds,
  design: Design = sample_design(),
) -> List<Party> {
  var rng = random.new(audience.seed), parties = List<Party>()
  for now in from..to by 60 { parties.append(audience.arrivals(design, now, 60, edit rng)) }

  parties
}

fn players(parties: [Party]) -> Int { parties.sum(party => party.size()) }

test "a day brings the number of players that was asked for, however many come with friends" {
  with_friends = each(0, 30, 100)
  audience = Audience { daily_players: 20_000, daily_loss: 0, with_friends }
  parties = arrivals_between(audience, day, 2 * day)
  expect 19_400 < players(parties) < 20_600
  expect (100 * parties.count(party => party.size() > 1) / parties.size - with_friends).abs() <= 1
}

test "the audience shrinks by the same share each day" {
  audience = Audience { daily_loss: 50 }
  expect [0, 1, 3].map(days => audience.remaining(launch_time + days * day)) == [1.0, 0.5, 0.125]
  expect arrivals_between(Audience { daily_loss: 100 }, day, day + hour).is_empty()
}

test "when it's four at night in the studio, the Americas are asleep and Asia is busy" {
  parties = arrivals_between(Audience { daily_loss: 0 }, day + 4 * hour, day + 6 * hour)
  expect parties.count(party => party.home == :asia)
    > 2 * parties.count(party => party.home == :us_east)
}

test "every party shares a mode that it fits in, and is nearest to its own server" {
  for party in arrivals_between(Audience { with_friends: 80 }, day, day + hour) {
    expect Policy(sample_design())
      .queues_of(party)
      .any(queue => sample_design().team_size(queue) >= party.size())
    expect Region.all.min_by(server => party.worst_ping(server)) == party.home
  }
}

test "patience runs from two and a half minutes to five" {
  patiences = arrivals_between(Audience {}, day, day + 2 * hour).map(party => party.patience)
  expect patiences.min() == 150 and patiences.max() == 300
}

test "a distance is the same in both directions" {
  (a, b) = (each(0..region_count), each(0..region_count))
  expect distances[a][b] == distances[b][a]
}

fn friends_in_europe(team_size: Int) -> List<Party> {
  audience = Audience { daily_players: 20_000, daily_loss: 0, with_friends: 100 }
  design = Design { ..design_of([("Only", team_size)]), shares: [0, 0, 0, 1, 0, 0] }
  parties = arrivals_between(audience, day, 2 * day, design: design)
  expect 19_000 <= players(parties) <= 21_000
  expect parties.all(party => party.home == :europe)
  parties
}

test "with only 1v1, everyone comes alone, and as many come" {
  expect friends_in_europe(1).all(party => party.size() == 1)
}

test "the sizes of party that fit keep their proportions, and as many players come" {
  team_size = each(2..=6)
  parties = friends_in_europe(team_size)
  weights = [0, 0, 60, 24, 10, 6, 0]
  for size in 1..=6 {
    count = parties.count(party => party.size() == size)
    if size > team_size or weights[size] == 0 {
      expect count == 0
    } else {
      expected = 1000 * weights[size] / weights[..team_size + 1].sum()
      expect (1000 * count / parties.size - expected).abs() <= 15
    }
  }
}

test "1 and 3 are a quarter and three quarters, for regions and for modes of one size" {
  var modes = design_of([("Rare", 2), ("Usual", 2)]).listed
  modes[0].popularity = 1
  modes[1].popularity = 3
  design = Design { ..sample_design(), listed: modes, shares: [0, 0, 3, 0, 1, 0] }
  parties = arrivals_between(
    Audience { daily_players: 20_000, daily_loss: 0 },
    day,
    2 * day,
    design: design,
  )
  expect 240
    <= 1000 * parties.count(party => party.members[0].modes[0] == :first) / parties.size
    <= 260
  expect 240 <= 1000 * parties.count(party => party.home == :asia) / parties.size <= 260
  expect parties.all(party => party.home is :brazil | :asia)
}

test "patience runs from the game's least to its most, which may be equal" {
  (least_patience, most_patience) = each((30, 120), (600, 600))
  design = Design { ..sample_design(), least_patience, most_patience }
  patiences =
    arrivals_between(Audience {}, day, day + hour, design: design).map(party => party.patience)
  expect patiences.min() == least_patience and patiences.max() == most_patience
}

// Follows each size of party to the modes that it fits, and returns each mode's unrounded
// percentage.
fn plain_percents(modes: [(Headcount, Popularity)], with_friends: Percent) -> List<F64> {
  sizes = [(2, 60.0), (3, 24.0), (4, 10.0), (5, 6.0)].filter(
    ((size, _)) => modes.any(mode => mode.0 >= size)
  )
  friendly = if sizes.is_empty() { 0.0 } else { F64(with_friends) / 100.0 }
  var chances = sizes.map(((size, weight)) => (size, friendly * weight / sizes.sum(pair => pair.1)))
  chances.push((1, 1.0 - friendly))

  var players = List.filled(modes.size, 0.0)
  for (size, chance) in chances {
    rivals = modes.filter(mode => mode.0 >= size).sum(mode => Int(mode.1))
    for at, (team_size, popularity) in modes {
      if team_size >= size {
        players[at] += chance * F64(size) * F64(popularity) / F64(rivals)
      }
    }
  }

  players.map(choosing => 100.0 * choosing / players.sum())
}

test "in any game, a mode's share is the nearest percent to its average" (
  seed: u32,
  with_friends: Percent,
) {
  modes = any_design(seed).listed.map(mode => (mode.team_size, mode.popularity))
  shown = percents_choosing(modes, with_friends)
  expect shown.size == modes.size
  for at, exact in plain_percents(modes, with_friends) {
    expect (F64(shown[at]) - exact).abs() < 0.500_000_001
  }
}

// Modes of one size share the players as their popularities do, and 25 of 200 is 12.5%.
test "an exact half is rounded up, with any teams and any share of friends" {
  (size, with_friends) = (Headcount(each(1..=6)), Percent(each(0, 7, 30, 99, 100)))
  for odd in 1..100 by 2 {
    modes: List<(Headcount, Popularity)> = [
      (size, Popularity(odd)),
      (size, Popularity(100 - odd)),
      (size, 100),
    ]
    expect percents_choosing(modes, with_friends) == [(odd + 1) / 2, (101 - odd) / 2, 50]
  }
}
