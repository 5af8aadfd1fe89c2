import ./samples { arena, duos, lobby_of, party_of, siege }

fn duos_plan(gold: [Int], teal: [Int], server: Region = :us_east) -> Plan {
  picks = gold.map(id => Pick { id, team: :gold }) + teal.map(id => Pick { id, team: :teal })
  Plan { mode: duos, server, picks }
}

fn two_pairs(skill: Int = 1500) -> Lobby {
  lobby_of([party_of([1500, 1500]), party_of([skill, skill])])
}

test "a fair plan takes its players from the queue to a match, which later ends" {
  var lobby = lobby_of([party_of([1500, 1560]), party_of([1480]), party_of([1520]), party_of([9])])
  expect lobby.start(duos_plan([1], [2, 3])) == 1
  expect (lobby.players_waiting(), lobby.players_in_matches()) == (1, 4)
  matchup = copy lobby.playing[1]
  expect (matchup.average_skill(:gold), matchup.average_skill(:teal)) == (1530, 1500)
  expect matchup.skill_spread() == 80
  lobby.pass_time(599)
  expect lobby.players_in_matches() == 4
  lobby.pass_time(1)
  expect lobby.players_in_matches() == 0
}

test "a match of five a side counts and averages all ten players" {
  var lobby = lobby_of([
    party_of([1500, 1510, 1520, 1530, 1590], modes: [siege]),
    party_of([1460, 1500, 1540], modes: [siege]),
    party_of([1550, 1550], modes: [siege]),
  ])
  expect lobby.waiting.values().map(party => party.average_skill()) == [1530, 1500, 1550]
  expect lobby.start(Plan { ..duos_plan([1], [2, 3]), mode: siege }) == 1
  expect lobby.players_in_matches() == 10
  matchup = lobby.playing[1]
  expect (matchup.average_skill(:gold), matchup.average_skill(:teal)) == (1530, 1520)
  expect [1460, 1500, 1550, 1590].map(skill => matchup.widest_gap_from(skill)) == [130, 90, 90, 130]
}

test "a plan can't be used twice, even after its match has ended" {
  var lobby = two_pairs()
  expect lobby.start(duos_plan([1], [2])) == 1
  expect lobby.start(duos_plan([1], [2])) is none
  lobby.pass_time(match_length)
  expect lobby.start(duos_plan([1], [2])) is none
}

test "uneven teams, a party on both teams and a stranger are all refused" {
  var lobby = lobby_of([party_of([1500, 1500]), party_of([1500]), party_of([1500])])
  expect lobby.start(
    each(duos_plan([1], [2]), duos_plan([1, 2], [3]), duos_plan([1], [1]), duos_plan([1], [2, 9]))
  ) is none
}

test "a skill gap is refused until the limit has widened to just that" {
  var lobby = two_pairs(skill: 1800)
  lobby.pass_time(59)
  expect lobby.start(duos_plan([1], [2])) is none
  lobby.pass_time(1)
  expect lobby.start(duos_plan([1], [2])) == 1
}

test "one party's long wait doesn't loosen a newcomer's limit" {
  var lobby = lobby_of([party_of([1500, 1500])])
  lobby.pass_time(200)
  _ = lobby.join(party_of([1700, 1700]))
  expect lobby.start(duos_plan([1], [2])) is none
}

test "a distant server is refused until the limit has widened to its ping" {
  var lobby = two_pairs()
  lobby.pass_time(39)
  expect lobby.start(duos_plan([1], [2], server: :europe)) is none
  lobby.pass_time(1)
  expect lobby.start(duos_plan([1], [2], server: :europe)) == 1
}

test "a closed server and a mode that's merged away get no matches" {
  var lobby = two_pairs()
  lobby.change(each(Change.close(:us_east), Change.merge(duos, arena)))
  expect lobby.start(duos_plan([1], [2])) is none
}

test "a party leaves when its patience runs out, and not before" {
  var lobby = lobby_of([party_of([1500], patience: 90), party_of([1500], patience: 91)])
  lobby.pass_time(90)
  expect lobby.drop_impatient().map(party => party.id) == [1]
  expect lobby.waiting.keys() == [2]
}

test "a plan for a mode that the game doesn't have is refused" {
  var lobby = lobby_of(List.filled(2, party_of([1500, 1500], modes: [:fifth])))
  expect lobby.start(Plan { ..duos_plan([1], [2]), mode: :fifth }) is none
}

test "the queue keeps its order as parties leave it" {
  var lobby = lobby_of(List.filled_by(7, at => party_of([1500, 1500], patience: 10 * at)))
  expect lobby.start(duos_plan([2], [4])) == 1
  _ = lobby.drop_impatient()
  _ = lobby.join(party_of([1500]))
  expect lobby.waiting.keys() == [3, 5, 6, 7, 8]
}

test "a party that comes back starts a new wait, behind one that joined in the same second" {
  var lobby = lobby_of([party_of([1500, 1600], patience: 90)])
  lobby.pass_time(90)
  gone = lobby.drop_impatient()[0]
  _ = lobby.join(party_of([1500]))
  expect lobby.rejoin(gone)
  _ = lobby.join(party_of([1500]))
  expect lobby.waiting.keys() == [2, 1, 3]
  expect lobby.waiting[1] == Party { ..gone, joined_at: 90 }
}

test "a party can't come back while it's waiting, or until its match has ended" {
  var lobby = two_pairs()
  party = copy lobby.waiting[1]
  lobby.pass_time(5)
  expect not lobby.rejoin(party) and lobby.waiting[1].joined_at == 0
  expect lobby.start(duos_plan([1], [2])) == 1
  lobby.pass_time(599)
  expect not lobby.rejoin(party) and lobby.waiting.is_empty()
  lobby.pass_time(1)
  expect lobby.rejoin(party) and lobby.waiting.keys() == [1]
}
