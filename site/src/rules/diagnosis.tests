import ./policy { Change }
import ./samples { Sketch, lobby_of, matchable_by_brute_force, party_of, sketched_lobby }

fn first_of(parties: [Party], changes: [Change] = []) -> Diagnosis {
  var lobby = lobby_of(parties)
  for change in changes { lobby.change(change) }
  Survey(lobby).diagnose(lobby.waiting[1])
}

fn counts(diagnosis: Diagnosis) -> (Shortage, Int, Int, Int) {
  :short(best) = diagnosis else panic("they aren't short of anyone")
  (best.shortage(), best.in_queue, best.on_server, best.in_range)
}

test "a party can be held up by nobody but itself" {
  trio = party_of([1500, 1500, 1500], modes: [:arena], away: 61)
  expect first_of([trio], changes: [:merge(:arena, :duos)]) == :too_large
  expect first_of([trio], changes: Region.all.map(server => Change.close(server)))
    == :no_open_server
  expect first_of([trio], changes: [:close(:us_east)]) == :too_far(:us_west)
  expect first_of([party_of([1500, 1651])]) == :friends_apart
  expect first_of([party_of([1500, 1650])]) is :short(_)
}

test "each shortage is named, with the counts that show it" {
  pair = party_of([1500, 1500])
  expect first_of([pair, pair]) == :ready
  expect counts(first_of([pair, party_of([1500]), party_of([1500], modes: [:arena])]))
    == (:of_players, 3, 3, 3)
  expect counts(first_of([pair, party_of([1500, 1500], home: :asia)])) == (:of_connections, 4, 2, 2)
  expect counts(first_of([pair, party_of([1500]), party_of([1700])])) == (:of_skill, 4, 4, 3)
  expect counts(first_of(List.filled(3, party_of([1500, 1500], modes: [:arena]))))
    == (:of_small_parties, 6, 6, 6)
}

test "players who each suit the party, but not one another, don't count together" {
  diagnosis = first_of([party_of([1500]), party_of([1400]), party_of([1600]), party_of([1610])])
  expect counts(diagnosis) == (:of_skill, 4, 4, 3)
  expect diagnosis is :short(best) and best.companions == [3, 4]
}

test "the prospect that's shown is the one that got furthest" {
  others = List.filled(5, party_of([100], modes: [:arena]))
  diagnosis = first_of([party_of([1500], modes: [:duos, :arena]), party_of([1500, 1500])] + others)
  expect diagnosis is :short(best) and best.mode == :arena and best.shortage() == :of_skill
}

test "a party is called ready or passed over just when brute force finds it a match" (
  sketches: [Sketch; 6],
  change: Change,
) {
  lobby = sketched_lobby(sketches, [change])
  matchable = matchable_by_brute_force(lobby)
  for id, party in lobby.waiting {
    expect (Survey(lobby).diagnose(party) is :ready | :passed_over) == matchable.has(id)
  }
}
