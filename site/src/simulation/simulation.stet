// The audience and the matcher together, run a round at a time.
import random { Rng }

import ../rules/fairness { Match }
import ../rules/lobby { Lobby }
import ../rules/matcher { Round, play_round, round_length }
import ../rules/party { Party }
import ../rules/policy { Change }
import ../rules/world { Seconds }
import ./audience { Audience, launch_time }
import ./ledger { Ledger }

// One way that things went.
pub data Run { lobby: Lobby, ledger: Ledger }

fn Run.join(edit self, party: Party) -> Int {
  @ledger.note_arrival(party, @lobby.now)
  @lobby.join(party)
}

fn Run.advance(edit self, arrivals: [Party]) -> Round {
  round = play_round(edit @lobby)
  for game in round.matches { @ledger.note_match(game) }
  for party in round.gave_up { @ledger.note_giving_up(party, @lobby.now) }
  for party in arrivals { _ = @join(party) }
  round
}

pub data Decision { at: Seconds, change: Change }

// How long a party that has given up is remembered, and a new match is marked.
pub const afterglow = 30

pub data Loss { party: Party, at: Seconds }

pub type Fate = waiting | matched(Match) | gave_up(at: Seconds)

// The party that the developer has asked about, which is remembered after it leaves the queue.
pub data Followed { party: Party, fate: Fate }

pub type Simulation {
  pub readonly audience: Audience,
  rng: Rng,
  pub readonly actual: Run,
  // The same people under the launch settings. It branches off at the first change.
  pub readonly untouched: Run? = none,
  pub readonly decisions: List<Decision> = [],
  pub readonly followed: Followed? = none,
  pub readonly recent_losses: List<Loss> = [],
}

pub fn Simulation.new(audience: Audience) -> Simulation {
  actual = Run { lobby: Lobby(launch_time), ledger: Ledger() }
  Simulation { audience, rng: random.new(audience.seed), actual }
}

pub fn Simulation.now(self) -> Seconds { @actual.lobby.now }

pub fn Simulation.advance(edit self) {
  arrivals = @audience.arrivals(@now(), round_length, edit @rng)
  round = @actual.advance(arrivals)
  if edit @untouched is some(run) { _ = run.advance(arrivals) }
  now = @now()
  if edit @followed is some(followed) { followed.notice(round, now) }
  @recent_losses.retain(loss => now - loss.at < afterglow)
  for party in round.gave_up { @recent_losses.push(Loss { party, at: now }) }
}

pub fn Simulation.advance_to(edit self, time: Seconds) {
  while @now() < time { @advance() }
}

fn Followed.notice(edit self, round: Round, now: Seconds) {
  id = @party.id
  if round.matches.first_where(game => game.has(id)) is some(game) { @fate = :matched(game) }
  if round.gave_up.any(party => party.id == id) { @fate = :gave_up(now) }
}

pub fn Simulation.change(edit self, change: Change) {
  if @actual.lobby.policy.with_change(change) == @actual.lobby.policy { return }
  if @untouched is none { @untouched = @actual }
  @actual.lobby.change(change)

  // Several moves of one limit's sliders, with no time between them, are one decision.
  now = @now()
  if @decisions.last() is some(last) and last.at == now and replaces(change, last.change) {
    _ = @decisions.pop()
  }

  @decisions.push(Decision { at: now, change })
}

table replaces(later: Change, earlier: Change) -> Bool {
  :widen_skill(_) | :widen_skill(_) => true
  :widen_ping(_)  | :widen_ping(_)  => true
  _               | _               => false
}

// Adds a party that the developer has made up, and returns its id.
pub fn Simulation.send_in(edit self, party: Party) -> Int {
  if edit @untouched is some(run) { _ = run.join(party) }
  @actual.join(party)
}

// Nothing changes if that party isn't waiting.
pub fn Simulation.follow(edit self, id: Int) {
  party = @actual.lobby.waiting.get(id) else return
  @followed = Followed { party, fate: :waiting }
}

pub fn Simulation.stop_following(edit self) { @followed = none }
