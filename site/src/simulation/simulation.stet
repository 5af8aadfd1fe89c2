// The audience and the matcher together, run a round at a time.
import random { Rng }

import ../rules/design { Design, sample_design }
import ../rules/fairness { Match }
import ../rules/lobby { Lobby }
import ../rules/matcher { Round, is_report_of, play_round, round_length }
import ../rules/party { Ending, Party }
import ../rules/policy { Change, Policy, is_changed_by }
import ../rules/world { Seconds }
import ./audience { Audience, launch_time }
import ./ledger { Ledger }
import ./setup { Setup }

// One way that things went.
pub data Run { lobby: Lobby, ledger: Ledger }

fn Run.join(edit self, party: Party) -> Int {
  @ledger.note_arrival(party, @lobby.now)
  @lobby.join(party)
}

fn Run.rejoin(edit self, party: Party) -> Bool {
  proved require party.id < @lobby.next_id

  if not @lobby.rejoin(party) { return false }
  @ledger.note_arrival(party, @lobby.now)
  true
}

// Lets each party back in if it's free, and returns those that aren't.
fn Run.rejoin_the_free(edit self, parties: [Party]) -> List<Party> {
  proved require every party in parties { party.id < @lobby.next_id }
  claim identical(@lobby.playing, old @lobby.playing) and @lobby.next_id == old @lobby.next_id
  claim @lobby.now == old @lobby.now and @lobby.policy == old @lobby.policy
  claim every party in result { parties.has(party) and @lobby.has(party.id) }

  // None is lost, and none gets two places.
  claim @lobby.waiting.size + result.size == old @lobby.waiting.size + parties.size

  var busy = List<Party>()
  for party in parties {
    if not @rejoin(party) { busy.push(party) }
  }

  busy
}

spec fn adds_only_newcomers(before: Lobby, after: Lobby) -> Bool {
  before.next_id <= after.next_id
    and every id, _ in after.waiting { before.waiting.has(id) or id >= before.next_id }
}

fn Run.advance(edit self, arrivals: [Party]) -> Round {
  claim @lobby.now == old @lobby.now + round_length and @lobby.policy == old @lobby.policy
  claim is_report_of(result, old @lobby, @lobby)
  claim adds_only_newcomers(old @lobby, @lobby)

  // No arrival is given a second id.
  claim @lobby.next_id == old @lobby.next_id + arrivals.size

  round = play_round(edit @lobby)
  for matchup in round.matches { @ledger.note_match(matchup) }
  for party in round.gave_up { @ledger.note_giving_up(party, @lobby.now) }
  for at, party in arrivals {
    invariant @lobby.next_id == old @lobby.next_id + at
    invariant is_report_of(round, old @lobby, @lobby) and adds_only_newcomers(old @lobby, @lobby)

    _ = @join(party)
  }

  round
}

pub data Decision { at: Seconds, change: Change }

// How long a party that has given up is remembered, and a new match is marked.
pub const afterglow = 30

pub data Loss { party: Party, at: Seconds }

pub type Fate = waiting | matched(Match) | gave_up(at: Seconds)

// The party that the developer has asked about, which is remembered after it leaves the queue.
pub data Followed { party: Party, fate: Fate }

pub fn Followed.ending(self) -> Ending? {
  match @fate {
    :waiting => none
    :matched(matchup) => :matched(@party.waited(matchup.formed_at))
    :gave_up(at) => :gave_up(@party.waited(at))
  }
}

pub type Simulation {
  pub readonly audience: Audience,
  rng: Rng,
  // The one that the developer watches and changes.
  pub readonly real_run: Run,
  // The same people under the launch settings. It branches off at the first change.
  pub readonly launch_run: Run? = none,
  // Tries that the launch run has yet to let in, since those people are still playing or waiting
  // there.
  held_back: List<Party> = [],
  pub readonly decisions: List<Decision> = [],
  pub readonly followed: Followed? = none,
  pub readonly recent_losses: List<Loss> = [],
}
  // The launch run keeps the launch settings and the same clock. Until there is one, the
  // real run has those settings.
  claim if @launch_run is some(run) {
    run.lobby.policy == Policy(@real_run.lobby.policy.design)
      and run.lobby.now == @real_run.lobby.now
  } else {
    @real_run.lobby.policy == Policy(@real_run.lobby.policy.design)
  }
  // The two runs have let in as many new parties as each other.
  claim if @launch_run is some(run) { run.lobby.next_id == @real_run.lobby.next_id }
  // A try is held back only for as long as it has to be.
  claim every party in @held_back {
    party.id < @real_run.lobby.next_id and @launch_run is some(run) and run.lobby.has(party.id)
  }
  // Nobody comes back by themselves.
  claim every method except [queue_again] {
    adds_only_newcomers(old @real_run.lobby, @real_run.lobby)
  }
  // The party that was asked about is said to be waiting just while it is, and any other fate fits.
  claim if @followed is some(followed) { is_true_of(followed, @real_run.lobby) }
  // Only the developer changes the settings, and nothing changes the game.
  claim every method {
    @real_run.lobby.policy.design == old @real_run.lobby.policy.design
  }
  claim every method except [change] { @real_run.lobby.policy == old @real_run.lobby.policy }

spec fn is_true_of(followed: Followed, lobby: Lobby) -> Bool {
  party = followed.party
  party.id < lobby.next_id and match followed.fate {
    :waiting => lobby.waiting.get(party.id) == party
    :matched(matchup) => matchup.has(party.id) and not lobby.waiting.has(party.id)
    :gave_up(at) => at - party.joined_at >= party.patience and not lobby.waiting.has(party.id)
  }
}

pub fn Simulation.new(audience: Audience, design: Design = sample_design()) -> Simulation {
  claim result.audience == audience and result.real_run.lobby.policy == Policy(design)
  claim result.decisions.is_empty() and result.launch_run is none

  real_run = Run { lobby: Lobby(launch_time, design), ledger: Ledger() }
  Simulation { audience, rng: random.new(audience.seed), real_run }
}

pub fn Simulation.setup(self) -> Setup {
  Setup { audience: @audience, design: @real_run.lobby.policy.design }
}

pub fn Simulation.now(self) -> Seconds { @real_run.lobby.now }

pub fn Simulation.advance(edit self) {
  claim @followed?.party == (old @followed)?.party

  arrivals = @audience.arrivals(@real_run.lobby.policy.design, @now(), round_length, edit @rng)
  round = @real_run.advance(arrivals)
  if edit @launch_run is some(run) {
    _ = run.advance(arrivals)
    @held_back = run.rejoin_the_free(@held_back)
  }

  now = @real_run.lobby.now
  if edit @followed is some(followed) { followed.notice(round, now) }
  @recent_losses.retain(loss => now - loss.at < afterglow)
  for party in round.gave_up { @recent_losses.push(Loss { party, at: now }) }
}

pub fn Simulation.advance_to(edit self, time: Seconds) {
  while @now() < time { @advance() }
}

fn Followed.notice(edit self, round: Round, now: Seconds) {
  id = @party.id
  if round.matches.first_where(matchup => matchup.has(id)) is some(matchup) {
    @fate = :matched(matchup)
  }

  if round.gave_up.any(party => party.id == id) { @fate = :gave_up(now) }
}

pub fn Simulation.change(edit self, change: Change) {
  claim is_changed_by(change, old @real_run.lobby.policy, @real_run.lobby.policy)
  claim @real_run.lobby.waiting == old @real_run.lobby.waiting
  claim @real_run.lobby.playing == old @real_run.lobby.playing

  if @real_run.lobby.policy.with_change(change) == @real_run.lobby.policy { return }
  if @launch_run is none { @launch_run = @real_run }
  @real_run.lobby.change(change)

  // Several moves of one limit's sliders, with no time between them, are one decision.
  now = @now()
  if @decisions.last() is some(last) and last.at == now and replaces(change, last.change) {
    _ = @decisions.pop()
  }

  @decisions.push(Decision { at: now, change })
}

table replaces(later: Change, earlier: Change) -> Bool {
  :widen_skill(_) | :widen_skill(_) => true
  :widen_ping(_)  | :widen_ping(_)  => true
  _               | _               => false
}

// Adds a party that the developer has made up, and returns its id.
pub fn Simulation.send_in(edit self, party: Party) -> Int {
  claim result == old @real_run.lobby.next_id and @real_run.lobby.next_id == result + 1

  if edit @launch_run is some(run) { _ = run.join(party) }
  @real_run.join(party)
}

// Whether the party that was asked about has left, by giving up or by finishing its match.
pub fn Simulation.can_queue_again(self) -> Bool {
  @followed is some(followed) and not @real_run.lobby.has(followed.party.id)
}

// Sends the party that was asked about back in, and goes on following it.
pub fn Simulation.queue_again(edit self) {
  claim if not (old self).can_queue_again() { identical(self, old self) }
  claim if (old self).can_queue_again() and old @followed is some(was) {
    is_back(was, old self, self)
  }

  // The launch run gets one try too, now or once they're free there.
  claim if (old self).can_queue_again()
      and old @launch_run is some(was)
      and @launch_run is some(run) {
    run.lobby.waiting.size + @held_back.size == was.lobby.waiting.size + old @held_back.size + 1
  }

  // It isn't a change, and it has no effect on who else comes.
  claim @decisions == old @decisions and (@launch_run is none) == (old @launch_run is none)
  claim identical(@rng, old @rng) and @real_run.lobby.next_id == old @real_run.lobby.next_id

  followed = @followed else return
  party = Party { ..followed.party, last_time: followed.ending() }
  if not @real_run.rejoin(party) { return }
  if edit @launch_run is some(run) { @held_back = run.rejoin_the_free(@held_back + [party]) }
  @followed = Followed { party: @real_run.lobby.waiting[party.id], fate: :waiting }
}

// The very same people have begun a new wait at the back of the queue, and nobody else has moved.
spec fn is_back(was: Followed, before: Simulation, after: Simulation) -> Bool {
  party = Party { ..was.party, joined_at: before.real_run.lobby.now, last_time: was.ending() }
  after.followed == Followed { party, fate: :waiting }
    and after.real_run.lobby.waiting.keys() == before.real_run.lobby.waiting.keys() + [party.id]
    and (every id, other in before.real_run.lobby.waiting {
      after.real_run.lobby.waiting.get(id) == other
    })
    and after.real_run.lobby.playing == before.real_run.lobby.playing
}

// Nothing changes if that party isn't waiting.
pub fn Simulation.follow(edit self, id: Int) {
  claim identical(self, Simulation { ..old self, followed: @followed })
  claim if @real_run.lobby.waiting.get(id) is some(party) {
    @followed == Followed { party, fate: :waiting }
  }

  party = @real_run.lobby.waiting.get(id) else return
  @followed = Followed { party, fate: :waiting }
}

pub fn Simulation.stop_following(edit self) {
  claim identical(self, Simulation { ..old self, followed: none })

  @followed = none
}
