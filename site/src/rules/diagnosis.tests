import ./crowds { crowd, crowd_in_any_design }
import ./model {
  can_play, can_reach, fair_lineups, groups_close_in_skill, is_playing, slowest_ping,
}
import ./policy { Change }
import ./samples { arena, duos, lobby_of, party_of }
import ./sketches { Sketch, matchable_by_brute_force, sketched_lobby }

fn first_of(parties: [Party], changes: [Change] = []) -> Diagnosis {
  var lobby = lobby_of(parties)
  for change in changes { lobby.change(change) }
  Survey(lobby).diagnose(lobby.waiting[1])
}

fn counts(diagnosis: Diagnosis) -> (Shortage, Int, Int, Int) {
  :short(best) = diagnosis else panic("they aren't short of anyone")
  (best.shortage(), best.in_queue, best.on_server, best.in_range)
}

test "a party can be held up by nobody but itself" {
  trio = party_of([1500, 1500, 1500], modes: [arena], away: 61)
  expect first_of([trio], changes: [:merge(arena, duos)]) == :too_large
  expect first_of([trio], changes: Region.all.map(server => Change.close(server)))
    == :no_open_server
  expect first_of([trio], changes: [:close(:us_east)]) == :too_far(:us_west)
  expect first_of([party_of([1500, 1651])]) == :friends_apart
  expect first_of([party_of([1500, 1650])]) is :short(_)
}

test "each shortage is named, with the counts that show it" {
  pair = party_of([1500, 1500])
  expect first_of([pair, pair]) == :ready
  expect counts(first_of([pair, party_of([1500]), party_of([1500], modes: [arena])]))
    == (:of_players, 3, 3, 3)
  expect counts(first_of([pair, party_of([1500, 1500], home: :asia)])) == (:of_connections, 4, 2, 2)
  expect counts(first_of([pair, party_of([1500]), party_of([1700])])) == (:of_skill, 4, 4, 3)
  expect counts(first_of(List.filled(3, party_of([1500, 1500], modes: [arena]))))
    == (:of_small_parties, 6, 6, 6)
}

test "players who each suit the party, but not one another, don't count together" {
  diagnosis = first_of([party_of([1500]), party_of([1400]), party_of([1600]), party_of([1610])])
  expect counts(diagnosis) == (:of_skill, 4, 4, 3)
  expect diagnosis is :short(best) and best.companions == [3, 4]
}

test "the prospect that's shown is the one that lacks the fewest players" {
  others = List.filled(5, party_of([100], modes: [arena]))
  diagnosis = first_of([party_of([1500], modes: [duos, arena]), party_of([1500, 1500])] + others)
  expect diagnosis is :short(best) and best.mode == duos and best.shortage() == :of_players
}

test "a prospect with enough players, whose parties don't add up, comes before one that lacks any" {
  pairs = List.filled(2, party_of([1500, 1500], modes: [arena]))
  diagnosis = first_of([party_of([1500, 1500], modes: [duos, arena]), party_of([1500])] + pairs)
  expect diagnosis is :short(best) and best.mode == arena and best.shortage() == :of_small_parties
}

test "of two servers that are as good as each other, the nearer one is shown" {
  expect first_of([party_of([1500], home: :asia, away: 50)]) is :short(best)
    and best.server == :asia
}

test "a party is called ready or passed over just when brute force finds it a match" (
  sketches: [Sketch; 6],
  change: Change,
) {
  lobby = sketched_lobby(sketches, [change])
  matchable = matchable_by_brute_force(lobby)
  for id, party in lobby.waiting {
    expect (Survey(lobby).diagnose(party) is :ready | :passed_over) == matchable.has(id)
  }
}

// The players who could play this mode, those of them who can reach the server, and the most of
// those who all suit each other and the party.
fn counted_by_hand(party: Party, mode: Mode, server: Region, lobby: Lobby) -> [Int; 3] {
  in_queue = lobby.waiting.values().filter(other => can_play(other, mode, lobby))
  on_server = in_queue.filter(other => can_reach(other, server, lobby))
  groups = groups_close_in_skill(on_server, lobby).filter(ids => ids.has(party.id))
  in_range = groups.map(ids => model.headcount(ids, lobby)).max() else panic("they suit themselves")
  [model.players(in_queue).size, model.players(on_server).size, in_range]
}

fn expect_the_best_prospect(best: Prospect, party: Party, lobby: Lobby) {
  expect can_play(party, best.mode, lobby) and can_reach(party, best.server, lobby)
  shown = counted_by_hand(party, best.mode, best.server, lobby)
  expect [best.in_queue, best.on_server, best.in_range] == shown

  // The shortage that's named is the first count that falls short.
  needed = 2 * model.team_size(best.mode, lobby)
  passed = shown.count(count => count >= needed)
  expect best.shortage()
    == [Shortage.of_players, :of_connections, :of_skill, :of_small_parties][passed]

  // The companions are the very players who were counted.
  group = (best.companions + [party.id]).sorted().map(id => lobby.waiting[id])
  expect group.all(
    other => can_play(other, best.mode, lobby) and can_reach(other, best.server, lobby)
  )
  expect groups_close_in_skill(group, lobby).any(ids => ids.size == group.size)
  expect Set.of(group.map(other => other.id)).size == group.size
  expect model.players(group).size == best.in_range

  // No other mode and server lacks fewer players. Of those that lack as many, none gets further, or
  // as far with more players close in skill, or then on the server.
  lacking = max(0, needed - shown[2])
  for mode in model.modes(lobby).filter(mode => can_play(party, mode, lobby)) {
    for server in Region.all.filter(server => can_reach(party, server, lobby)) {
      other = counted_by_hand(party, mode, server, lobby)
      seats = 2 * model.team_size(mode, lobby)
      expect max(0, seats - other[2]) >= lacking
      if seats - other[2] > lacking { continue }
      theirs = (other.count(count => count >= seats), other[2] - seats, other[1] - seats)
      ours = (passed, shown[2] - needed, shown[1] - needed)
      expect theirs <= ours

      // A tie goes to the smaller mode, then to the one listed first, and then to the nearer
      // server.
      if theirs == ours {
        expect (needed, Int(best.mode), slowest_ping(party, best.server))
          <= (seats, Int(mode), slowest_ping(party, server))
      }
    }
  }
}

fn diagnoses_checked_by_brute_force(lobby: Lobby) -> List<Diagnosis> {
  var after = copy lobby, diagnoses = List<Diagnosis>()
  _ = play_round(edit after)
  (survey, lineups) = (Survey(lobby), fair_lineups(lobby))
  open = Region.all.filter(server => lobby.policy.is_open(server))
  for id, party in lobby.waiting {
    diagnosis = survey.diagnose(party)
    diagnoses.push(diagnosis)
    if lineups.any(lineup => lineup.ids.has(id)) {
      expect diagnosis
        == if is_playing(after, id) { Diagnosis.ready } else { Diagnosis.passed_over }
    } else if not model.modes(lobby).any(mode => can_play(party, mode, lobby)) {
      expect diagnosis == :too_large
    } else if not open.any(server => can_reach(party, server, lobby)) {
      nearest = open.min_by(server => slowest_ping(party, server))
      expect diagnosis == (nearest.map(server => Diagnosis.too_far(server)) else :no_open_server)
    } else if not groups_close_in_skill([party], lobby).any(ids => ids.has(id)) {
      expect diagnosis == :friends_apart
    } else {
      :short(best) = diagnosis else panic("party {id} lacks only other players")
      expect_the_best_prospect(best, party, lobby)
    }
  }

  diagnoses
}

test "in any crowd, each reason and each of its counts is what brute force finds" (seed: u32) {
  _ = diagnoses_checked_by_brute_force(crowd(seed))
}

test "in any game, each reason and each of its counts is what brute force finds" (seed: u32) {
  _ = diagnoses_checked_by_brute_force(crowd_in_any_design(seed))
}

test "that holds of every kind of reason that a crowd has, in the sample game and in others" {
  set_time_limit(120s)
  is_sample = each(true, false)
  found = List
    .filled_by(300, seed => if is_sample { crowd(seed) } else { crowd_in_any_design(seed) })
    .flat_map(diagnoses_checked_by_brute_force)
  for plain in [Diagnosis.ready, :passed_over, :too_large, :friends_apart] {
    expect found.count(diagnosis => diagnosis == plain) >= 30
  }

  expect found.count(diagnosis => diagnosis is :too_far(_)) >= 30
  for shortage in Shortage.all {
    expect found.count(diagnosis => diagnosis is :short(best) and best.shortage() == shortage) >= 30
  }
}
