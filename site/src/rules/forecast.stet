// What will become of a party if nobody else joins, and which changes would bring its match sooner.
import ./design { Design, sample_design }
import ./lobby { Lobby }
import ./matcher { play_round }
import ./party { Party }
import ./policy { Change, Policy, Widening, loosest_ping, loosest_skill }
import ./world { Region, Seconds }

pub type Outlook = matched(after: Seconds) | gives_up(after: Seconds)

// Plays the real matcher forward on a copy of the lobby.
pub fn outlook(take lobby: Lobby, id: Int) -> Outlook {
  require lobby.waiting.has(id)

  start = lobby.now
  loop {
    round = play_round(edit lobby)
    if round.matches.any(matchup => matchup.has(id)) { return :matched(lobby.now - start) }
    if not lobby.waiting.has(id) { return :gives_up(lobby.now - start) }
  }
}

pub data Remedy { change: Change, matched_after: Seconds }

pub data Forecast { outlook: Outlook, remedies: List<Remedy> }

pub fn foresee(lobby: Lobby, party: Party) -> Forecast {
  Forecast { outlook: outlook(lobby, party.id), remedies: remedies(lobby, party) }
}

// The changes that would each get this party a match sooner, with the soonest first.
pub fn remedies(lobby: Lobby, party: Party) -> List<Remedy> {
  claim every later in 0..result.size {
    every earlier in 0..later { not is_better(result[later], result[earlier], party) }
  }

  to_beat = if outlook(lobby, party.id) is :matched(after) { after } else { Int.max_value() }
  var found = List<Remedy>()
  for change in worth_trying(lobby.policy) {
    var changed = copy lobby
    changed.change(change)
    if outlook(changed, party.id) is :matched(after) and after < to_beat {
      found.push(Remedy { change, matched_after: after })
    }
  }

  // Merges tend to help alike, and would crowd out the other ideas, so only the best is offered.
  var offered = found.filter(remedy => not is_merge(remedy))
  merges = found.filter(remedy => is_merge(remedy) and not is_needless(remedy, found))
  best =
    merges.min_by(remedy => (remedy.matched_after, upheaval(remedy.change, lobby.policy.design)))
  if best is some(merge) { offered.push(merge) }
  offered.sorted_by(remedy => (remedy.matched_after, tie_break(remedy.change, party)))
}

// Of changes that are equally quick, the servers come first, from the nearest.
fn tie_break(change: Change, party: Party) -> Int {
  if change is :open(server) { party.worst_ping(server) } else { Int.max_value() }
}

// It's sooner, or it opens a server that's as quick and gives the party a lower ping.
spec fn is_better(remedy: Remedy, other: Remedy, party: Party) -> Bool {
  if remedy.matched_after != other.matched_after {
    return remedy.matched_after < other.matched_after
  }

  (remedy.change, other.change) is (:open(server), :open(rival))
    and party.worst_ping(server) < party.worst_ping(rival)
}

fn is_merge(remedy: Remedy) -> Bool { remedy.change is :merge(_, _) }

// There's no need to move a merged mode to another queue if its own would be as quick.
fn is_needless(remedy: Remedy, found: [Remedy]) -> Bool {
  :merge(mode, _) = remedy.change else return false
  found.any(other => other.change == :split(mode) and other.matched_after <= remedy.matched_after)
}

// How much a merge changes the size of team that its players asked for.
fn upheaval(change: Change, design: Design) -> Int {
  :merge(mode, into) = change else return 0
  (design.team_size(mode) - design.team_size(into)).abs()
}

fn worth_trying(current: Policy) -> List<Change> {
  var changes = List<Change>()
  for server in Region.all.filter(server => not current.is_open(server)) {
    changes.push(:open(server))
  }

  for mode in current.design.modes().filter(mode => not current.has_queue(mode)) {
    changes.push(:split(mode))
  }

  changes.push(:widen_skill(doubled(current.skill, sample_design().skill, loosest_skill)))
  changes.push(:widen_ping(doubled(current.ping, sample_design().ping, loosest_ping)))

  // A mode that's merged already can be moved to another queue, without its host.
  running = current.design.modes().filter(mode => current.has_queue(mode))
  for mode in current.design.modes() {
    for into in running {
      if into != current.queue_for(mode) { changes.push(:merge(mode, into)) }
    }
  }

  changes
}

// Doubling would do little for a number that's been turned right down, so each has a floor. It's
// the same in every game, since one may launch with its numbers turned right down.
fn doubled(widening: Widening, floor: Widening, ceiling: Widening) -> Widening {
  Widening {
    start: min(max(2 * widening.start, floor.start), ceiling.start),
    per_minute: min(max(2 * widening.per_minute, floor.per_minute), ceiling.per_minute),
    most: min(max(2 * widening.most, floor.most), ceiling.most),
  }
}
