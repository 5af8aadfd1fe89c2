import ./crowds { any_design, crowd, merge_some_mode }
import ./model { is_playing }
import ./samples { arena, duos, lobby_of, party_of, payload, siege }

fn remedies_for_first(lobby: Lobby) -> List<(Change, Seconds)> {
  remedies(lobby, lobby.waiting[1]).map(remedy => (remedy.change, remedy.matched_after))
}

test "the outlook says when the limits will meet, or when patience will run out" {
  lobby = lobby_of([party_of([1500, 1500]), party_of([1800, 1800]), party_of([9], patience: 152)])
  expect outlook(lobby, 1) == :matched(60)
  expect outlook(lobby, 3) == :gives_up(155)
}

test "a party whose partners will go to a longer wait isn't promised them" {
  expect outlook(lobby_of(List.filled(3, party_of([1500, 1500]))), 3) == :gives_up(300)
}

test "only changes that bring the match sooner are offered, with the soonest first" {
  var lobby = lobby_of([party_of([1500, 1500]), party_of([1500, 1500])])
  expect remedies_for_first(lobby).is_empty()
  lobby.change(:close(:us_east))
  lobby.change(:widen_ping(Widening { start: 40, per_minute: 60, most: 300 }))
  expect remedies_for_first(lobby)
    == [(:open(:us_east), 5), (:widen_ping(Widening { start: 80, per_minute: 120, most: 400 }), 10)]
}

test "a merge is offered in the direction that fills a match" {
  lobby = lobby_of([party_of([1500, 1500], modes: [siege]), party_of([1500, 1500])])
  expect remedies_for_first(lobby) == [(:merge(siege, duos), 5)]
}

test "a merge that has stranded a party can be undone" {
  var lobby = lobby_of(List.filled(2, party_of([1500, 1500, 1500], modes: [arena])))
  lobby.change(:merge(arena, duos))
  expect remedies_for_first(lobby) == [(:split(arena), 5)]
}

test "of several merges that would do, the one that changes the teams least is offered" {
  lobby = lobby_of(List.filled(8, party_of([1500], modes: [siege])))
  expect remedies_for_first(lobby) == [(:merge(siege, payload), 5)]
}

test "a doubled limit stops at the ends of its sliders" {
  var lobby = lobby_of(List.filled(2, party_of([1500, 1500], away: 390)))
  lobby.change(:close(:us_east))
  lobby.change(:widen_ping(Widening { start: 250, per_minute: 150, most: 300 }))
  expect remedies_for_first(lobby)
    .has((:widen_ping(Widening { start: 400, per_minute: 200, most: 400 }), 5))
}

// Makes the change, if there is one, and watches the queue until the party has left it.
fn what_happens(take lobby: Lobby, id: Int, change: Change?) -> Outlook {
  if change is some(made) { lobby.change(made) }
  var waited = 0
  while lobby.waiting.has(id) {
    _ = play_round(edit lobby)
    waited += 5
  }

  if is_playing(lobby, id) { :matched(waited) } else { :gives_up(waited) }
}

// Everything that one use of the Modes or Servers controls can open up, and each limit doubled.
fn every_loosening(current: Policy) -> List<Change> {
  var changes = Region.all.map(server => Change.open(server))
  for mode in current.design.modes() {
    changes.push(:split(mode))
    for into in current.design.modes() { changes.push(:merge(mode, into)) }
  }

  changes.push(:widen_skill(twice(current.skill, [150, 150, 600], [1000, 1000, 2000])))
  changes.push(:widen_ping(twice(current.ping, [60, 60, 200], [400, 200, 400])))
  changes.filter(change => current.with_change(change) != current)
}

// Twice each number, but at least what it is in the sample game, and at most what its slider
// allows.
fn twice(widening: Widening, least: [Int; 3], slider: [Int; 3]) -> Widening {
  Widening {
    start: (2 * widening.start).clamp(least[0], slider[0]),
    per_minute: (2 * widening.per_minute).clamp(least[1], slider[1]),
    most: (2 * widening.most).clamp(least[2], slider[2]),
  }
}

// Soonest first. In a tie the servers lead, by the party's worst ping and then as they're listed.
// After them come the splits, the skill limit, the ping limit and the merge.
fn place_in_list(remedy: Remedy, party: Party) -> (Seconds, Int, Int, Int) {
  after = remedy.matched_after
  match remedy.change {
    :open(server) => (after, 0, party.worst_ping(server), Int(server))
    :split(mode) => (after, 1, 0, Int(mode))
    :widen_skill(_) => (after, 2, 0, 0)
    :widen_ping(_) => (after, 3, 0, 0)
    else => (after, 4, 0, 0)
  }
}

// Asks about one party of a crowd, and tries every change on it.
fn remedies_checked_by_trying(seed: Int, design: Design = sample_design()) -> List<Remedy> {
  var lobby = crowd(seed, parties: 8, design: design)

  // Most often a mode is merged already, and could be moved again.
  merge_some_mode(edit lobby, seed)
  party = lobby.waiting.values()[seed / 16 % lobby.waiting.size]
  left_alone = what_happens(lobby, party.id, none)
  expect outlook(lobby, party.id) == left_alone

  var helpful = List<Remedy>()
  for change in every_loosening(lobby.policy) {
    :matched(after) = what_happens(lobby, party.id, change) else continue
    if left_alone is :matched(anyway) and anyway <= after { continue }
    helpful.push(Remedy { change, matched_after: after })
  }

  // Each remedy keeps its promise. None is left out, but for a merge that's no quicker than another
  // merge, or than giving its mode its own queue.
  offered = remedies(lobby, party)
  expect offered.all(remedy => helpful.has(remedy))
  for remedy in helpful.filter(remedy => not offered.has(remedy)) {
    :merge(mode, _) = remedy.change else panic("a change that helps was left out")
    rivals = offered.filter(other => other.change is :merge(_, _) or other.change == :split(mode))
    expect rivals.any(other => other.matched_after <= remedy.matched_after)
  }

  expect offered.count(remedy => remedy.change is :merge(_, _)) <= 1
  expect offered == offered.sorted_by(remedy => place_in_list(remedy, party))
  offered
}

test "in any crowd, the outlook comes true, and the remedies are the changes that help" (
  seed: u32,
) {
  _ = remedies_checked_by_trying(seed)
}

test "in any game, the outlook comes true, and the remedies are the changes that help" (seed: u32) {
  _ = remedies_checked_by_trying(seed, design: any_design(seed))
}

test "that holds of every kind of remedy, in the sample game and in others" {
  set_time_limit(120s)
  (is_sample, crowds) = each((true, 1000), (false, 400))
  changes = List
    .filled_by(crowds, seed => seed)
    .flat_map(
      seed => remedies_checked_by_trying(
        seed,
        design: if is_sample { sample_design() } else { any_design(seed) },
      )
    )
    .map(remedy => remedy.change)
  expect changes.any(change => change is :open(_)) and changes.any(change => change is :split(_))
  expect changes.any(change => change is :merge(_, _))
  expect changes.any(change => change is :widen_skill(_))
  expect changes.any(change => change is :widen_ping(_))
}
