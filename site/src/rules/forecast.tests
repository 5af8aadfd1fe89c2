import ./samples { lobby_of, party_of }

fn remedies_for_first(lobby: Lobby) -> List<(Change, Seconds)> {
  remedies(lobby, lobby.waiting[1]).map(remedy => (remedy.change, remedy.matched_after))
}

test "the outlook says when the limits will meet, or when patience will run out" {
  lobby = lobby_of([party_of([1500, 1500]), party_of([1800, 1800]), party_of([9], patience: 152)])
  expect outlook(lobby, 1) == :matched(60)
  expect outlook(lobby, 3) == :gives_up(155)
}

test "a party whose partners will go to a longer wait isn't promised them" {
  expect outlook(lobby_of(List.filled(3, party_of([1500, 1500]))), 3) == :gives_up(300)
}

test "only changes that bring the match sooner are offered, with the soonest first" {
  var lobby = lobby_of([party_of([1500, 1500]), party_of([1500, 1500])])
  expect remedies_for_first(lobby).is_empty()
  lobby.change(:close(:us_east))
  lobby.change(:widen_ping(Widening { start: 40, per_minute: 60, most: 300 }))
  expect remedies_for_first(lobby) == [
    (:reopen(:us_east), 5),
    (:widen_ping(Widening { start: 80, per_minute: 120, most: 400 }), 10),
  ]
}

test "a merge is offered in the direction that fills a match" {
  lobby = lobby_of([party_of([1500, 1500], modes: [:siege]), party_of([1500, 1500])])
  expect remedies_for_first(lobby) == [(:merge(:siege, :duos), 5)]
}

test "a merge that has stranded a party can be undone" {
  var lobby = lobby_of(List.filled(2, party_of([1500, 1500, 1500], modes: [:arena])))
  lobby.change(:merge(:arena, :duos))
  expect remedies_for_first(lobby) == [(:split(:arena), 5)]
}

test "of several merges that would do, the one that changes the teams least is offered" {
  lobby = lobby_of(List.filled(8, party_of([1500], modes: [:siege])))
  expect remedies_for_first(lobby) == [(:merge(:siege, :payload), 5)]
}
