import ./design { sample_design }
import ./fairness { Team }
import ./crowds { crowd, crowd_in_any_design, returning_crowd }
import ./model { Lineup, fair_lineups, players, slowest_ping }
import ./policy { Change }
import ./samples { arena, duos, design_of, lobby_of, party_of }
import ./sketches { Sketch, matchable_by_brute_force, sketched_lobby }

fn teams_of(matchup: Match) -> (List<Int>, List<Int>) {
  (
    matchup.parties(:gold).map(party => party.id).sorted(),
    matchup.parties(:teal).map(party => party.id).sorted(),
  )
}

fn solos(skills: [Int]) -> Lobby { lobby_of(skills.map(skill => party_of([skill]))) }

test "the teams are as even in skill as they can be" {
  var lobby = solos([1500, 1510, 1590, 1600])
  expect form_matches(edit lobby).map(teams_of) == [([1, 4], [2, 3])]
}

test "the longest wait is served first, with the players closest in skill" {
  var lobby = solos([1500, 1590, 1580, 1510, 1520, 1530])
  expect form_matches(edit lobby).map(teams_of) == [([1, 6], [4, 5])]
}

test "three pairs can't make two teams of three, until two solo players come" {
  var lobby = lobby_of(List.filled(3, party_of([1500, 1500], modes: [arena])))
  expect form_matches(edit lobby).is_empty()
  for _ in 0..2 { _ = lobby.join(party_of([1500], modes: [arena])) }
  expect form_matches(edit lobby).map(teams_of) == [([1, 4], [2, 5])]
  expect lobby.waiting.keys() == [3]
}

test "the largest mode is tried first, on the nearest server" {
  var lobby =
    lobby_of(List.filled(6, party_of([1500], modes: [duos, arena], home: :asia, away: 40)))
  expect form_matches(edit lobby).map(matchup => (matchup.mode, matchup.server)) == [(arena, :asia)]
}

test "players who'd play anything get the largest mode that they can fill" {
  mode = Mode.all[each(0..4)]
  var lobby = lobby_of(
    List.filled(
      2 * sample_design().team_size(mode) + 1,
      party_of([1500], modes: sample_design().modes()),
    )
  )
  expect form_matches(edit lobby).map(matchup => matchup.mode) == [mode]
}

test "a match goes to the server that's best for most, unless someone can't reach it" {
  away = each(60, 61)
  locals = List.filled(3, party_of([1500], away: 50))
  var lobby = lobby_of([party_of([1500], home: :brazil, away: away)] + locals)
  expect form_matches(edit lobby)[0].server
    == if away == 60 { Region.us_east } else { Region.brazil }
}

test "friends wait for the slowest connection among them" {
  var friends = party_of([1500, 1500])
  friends.members[each(0, 1)].pings = [70; 6]
  var lobby = lobby_of([friends, party_of([1500, 1500])])
  expect play_round(edit lobby).matches.is_empty()
  expect play_round(edit lobby).matches.size == 1
}

test "a party gets a last try in the round where its patience runs out" {
  var lobby = lobby_of([
    party_of([1500, 1500], patience: 5),
    party_of([1500, 1500]),
    party_of([9], patience: 5),
  ])
  round = play_round(edit lobby)
  expect round.matches.size == 1 and round.gave_up.map(party => party.id) == [3]
}

test "an empty lobby has no matches" {
  var lobby = lobby_of([])
  expect play_round(edit lobby) == Round { matches: [], gave_up: [] }
}

test "the search finds a match for just the parties that brute force does" (
  sketches: [Sketch; 6],
  change: Change?,
) {
  var lobby = sketched_lobby(sketches, if change is some(made) { [made] } else { [] })
  matchable = matchable_by_brute_force(lobby)
  tickets = tickets_in(lobby)
  for ticket in tickets {
    others = tickets.filter(other => other.id != ticket.id)
    expect (plan_for(ticket, others, lobby) is not none) == matchable.has(ticket.id)
  }

  matches = form_matches(edit lobby)
  expect matchable_by_brute_force(lobby).is_empty()
  if matchable.keys().min() is some(oldest) { expect matches[0].has(oldest) }
}

fn place_of(id: Int, lobby: Lobby) -> Int {
  lobby.waiting.keys().find(id) else panic("{id} isn't waiting")
}

// `left` is every fair lineup among those who were still waiting when this match formed.
fn expect_the_best_of(left: [Lineup], matchup: Match, lobby: Lobby) {
  ids = matchup.entries.map(entry => entry.party.id).sorted()
  played = left.first_where(lineup => lineup.ids == ids and lineup.mode == matchup.mode)
    else panic("{ids} isn't a fair lineup")
  expect played.servers.has(matchup.server)

  // The longest wait is served first, in the largest mode that they can have. Of those that are as
  // large, it's the one that's listed first. Of equal waits, the one that began first is longest.
  first = left
      .flat_map(lineup => lineup.ids)
      .min_by(id => (lobby.waiting[id].joined_at, place_of(id, lobby)))
    else panic("there's a lineup")
  expect ids.has(first)
  theirs = left.filter(lineup => lineup.ids.has(first))
  expect theirs.map(lineup => model.team_size(lineup.mode, lobby)).max() == matchup.team_size()
  as_large = theirs.filter(lineup => model.team_size(lineup.mode, lobby) == matchup.team_size())
  expect as_large.all(lineup => Int(lineup.mode) >= Int(matchup.mode))

  // Their partners are the closest in skill, on the nearest server that has a match for them.
  in_mode = theirs.filter(lineup => lineup.mode == matchup.mode)
  nearest = Region.all
      .filter(server => in_mode.any(lineup => lineup.servers.has(server)))
      .min_by(server => slowest_ping(lobby.waiting[first], server))
    else panic("a lineup has a server")
  expect played.servers.has(nearest)
  expect in_mode.filter(lineup => lineup.servers.has(nearest)).map(lineup => lineup.spread).min()
    == matchup.skill_spread()

  // No other split of these players is more even, and no other server has a lower total ping.
  totals = Team.all.map(team => players(matchup.parties(team)).sum(player => player.skill))
  expect (totals[0] - totals[1]).abs() == played.least_gap
  everyone = players(matchup.entries.map(entry => entry.party))
  pings = Region.all.map(server => everyone.sum(player => player.pings[Int(server)]))
  expect played.servers.map(server => pings[Int(server)]).min() == pings[Int(matchup.server)]
}

fn matches_checked_by_brute_force(lobby: Lobby) -> List<Match> {
  var after = copy lobby, left = fair_lineups(lobby)
  matches = form_matches(edit after)
  for matchup in matches {
    expect_the_best_of(left, matchup, lobby)
    left.retain(lineup => not lineup.ids.any(id => matchup.has(id)))
  }

  expect left.is_empty()
  matches
}

test "in any crowd, each match is the one that brute force would choose, and none is missed" (
  seed: u32,
) {
  _ = matches_checked_by_brute_force(crowd(seed))
}

test "that holds of matches in every mode, on every server and with parties of every size" {
  set_time_limit(120s)
  matches = List.filled_by(400, seed => crowd(seed)).flat_map(matches_checked_by_brute_force)
  parties = matches.flat_map(matchup => matchup.entries.map(entry => entry.party))
  for mode in sample_design().modes() {
    expect matches.count(matchup => matchup.mode == mode) >= 30
  }

  for server in Region.all {
    expect matches.count(matchup => matchup.server == server) >= 30
  }

  for size in 1..=5 { expect parties.count(party => party.size() == size) >= 10 }
  expect matches.any(matchup => matchup.entries.size == 10)
}

test "in any game, each match is the one that brute force would choose, and none is missed" (
  seed: u32,
) {
  _ = matches_checked_by_brute_force(crowd_in_any_design(seed))
}

test "that holds of teams of every size, in every place of a game's list" {
  set_time_limit(120s)
  matches =
    List.filled_by(800, seed => crowd_in_any_design(seed)).flat_map(matches_checked_by_brute_force)
  for mode in Mode.all { expect matches.count(matchup => matchup.mode == mode) >= 10 }
  for size in 1..=6 {
    expect matches.count(matchup => matchup.team_size() == size) >= 30
  }

  expect matches.count(matchup => matchup.entries.any(entry => entry.party.size() == 6)) >= 10
  expect matches.any(matchup => matchup.entries.size == 12)
}

test "those who have come back are served by their new waits, as brute force would" (seed: u32) {
  _ = matches_checked_by_brute_force(returning_crowd(seed))
}

test "of two modes of one size, the one that's listed first is played" {
  design = design_of([("Raid", 6), ("Duel", 1), ("Brawl", 3), ("Ranked", 3)])
  var lobby =
    lobby_of(List.filled(6, party_of([1500], modes: [:second, :fourth, :third])), design: design)
  expect form_matches(edit lobby).map(matchup => design.name_of(matchup.mode)) == ["Brawl"]
}
