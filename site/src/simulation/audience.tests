import ../rules/design { sample_game }
import ../rules/policy { Policy }

fn arrivals_between(audience: Audience, from: Seconds, to: Seconds) -> List<Party> {
  var rng = random.new(audience.seed), parties = List<Party>()
  for now in from..to by 60 {
    parties.append(audience.arrivals(sample_game(), now, 60, edit rng))
  }

  parties
}

fn players(parties: [Party]) -> Int { parties.sum(party => party.size()) }

test "a day brings the number of players that was asked for, however many come with friends" {
  with_friends = each(0, 30, 100)
  audience = Audience { daily_players: 20_000, daily_loss: 0, with_friends }
  parties = arrivals_between(audience, day, 2 * day)
  expect 19_400 < players(parties) < 20_600
  expect (100 * parties.count(party => party.size() > 1) / parties.size - with_friends).abs() <= 1
}

test "the audience shrinks by the same share each day" {
  audience = Audience { daily_loss: 50 }
  expect [0, 1, 3].map(days => audience.remaining(launch_time + days * day)) == [1.0, 0.5, 0.125]
  expect arrivals_between(Audience { daily_loss: 100 }, day, day + hour).is_empty()
}

test "when it's four at night in the studio, the Americas are asleep and Asia is busy" {
  parties = arrivals_between(Audience { daily_loss: 0 }, day + 4 * hour, day + 6 * hour)
  expect parties.count(party => party.home == :asia)
    > 2 * parties.count(party => party.home == :us_east)
}

test "every party shares a mode that it fits in, and is nearest to its own server" {
  for party in arrivals_between(Audience { with_friends: 80 }, day, day + hour) {
    expect Policy(sample_game())
      .queues_of(party)
      .any(queue => sample_game().team_size(queue) >= party.size())
    expect Region.all.min_by(server => party.worst_ping(server)) == party.home
  }
}

test "patience runs from two and a half minutes to five" {
  patiences = arrivals_between(Audience {}, day, day + 2 * hour).map(party => party.patience)
  expect patiences.min() == 150 and patiences.max() == 300
}

test "a distance is the same in both directions" {
  (a, b) = (each(0..region_count), each(0..region_count))
  expect distances[a][b] == distances[b][a]
}
