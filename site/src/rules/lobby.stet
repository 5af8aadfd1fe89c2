// Who is waiting and who is playing. Only this file can move anyone from one to the other.
import ./design { Design }
import ./fairness { Entry, Match, Team, is_fair }
import ./party { Party }
import ./policy { Change, Policy, is_changed_by }
import ./world { Mode, Region, Seconds, minute }

pub const match_length = 10 * minute

pub data Pick { id: Int, team: Team }

// A match that's been proposed, which the lobby may refuse.
pub data Plan { mode: Mode, server: Region, picks: List<Pick> }

pub type Lobby {
  pub readonly now: Seconds,
  pub readonly policy: Policy,
  // In the order that they joined, which is the order that they're served in.
  pub readonly waiting: Map<Int, Party> = Map(),
  // These are found by their numbers.
  pub readonly playing: Map<Int, Match> = Map(),
  pub readonly next_id: Int = 1,
  next_number: Int = 1,
}
  claim every id, party in @waiting { party.id == id and id < @next_id }
  claim every number, _ in @playing { number < @next_number }
  // Nobody is both waiting and playing.
  claim every _, matchup in @playing {
    every entry in matchup.entries {
      entry.party.id < @next_id and not @waiting.has(entry.party.id)
    }
  }
  // Nobody is in two matches at once.
  claim every i, first in @playing {
    every j, second in @playing { i == j or have_nobody_in_common(first, second) }
  }
  // Nor is anyone matched twice for one wait, since only those who are waiting can be matched, and
  // `rejoin` is the one way back into the queue.
  claim every method { matches_only_the_waiting(old self, self) }
  claim every method except [rejoin] { lets_nobody_back(old self, self) }
  // Nobody is thrown out of the queue while they're still willing to wait.
  claim every method { loses_nobody(old self, self) }
  // A match lasts ten minutes, no more and no less, and nothing about it changes on the way.
  claim every _, matchup in @playing { 0 <= @now - matchup.formed_at < 10 * 60 }
  claim every method { cuts_no_match_short(old self, self) }
  claim every method except [change] { @policy == old @policy }
  claim every method except [pass_time] { @now == old @now }

spec fn have_nobody_in_common(first: Match, second: Match) -> Bool {
  every a in first.entries {
    every b in second.entries { a.party.id != b.party.id }
  }
}

spec fn matches_only_the_waiting(before: Lobby, after: Lobby) -> Bool {
  every number, matchup in after.playing {
    before.playing.get(number) == matchup or is_drawn_from(matchup, before)
  }
}

// The match is judged by the real time and settings, and has the parties just as they joined.
spec fn is_drawn_from(matchup: Match, lobby: Lobby) -> Bool {
  matchup.formed_at == lobby.now
    and matchup.policy == lobby.policy
    and every entry in matchup.entries { lobby.waiting.get(entry.party.id) == entry.party }
}

spec fn lets_nobody_back(before: Lobby, after: Lobby) -> Bool {
  before.next_id <= after.next_id and every id, party in after.waiting {
    before.waiting.get(id) == party or (id >= before.next_id and party.joined_at == before.now)
  }
}

spec fn loses_nobody(before: Lobby, after: Lobby) -> Bool {
  every id, party in before.waiting {
    after.waiting.has(id)
      or after.now - party.joined_at >= party.patience
      or any _, matchup in after.playing { matchup.has(id) }
  }
}

spec fn cuts_no_match_short(before: Lobby, after: Lobby) -> Bool {
  every number, matchup in before.playing {
    after.playing.get(number) == matchup or after.now - matchup.formed_at >= 10 * 60
  }
}

// The parties that these picks name, each on its team.
pub spec fn lineup(picks: [Pick], waiting: Map<Int, Party>) -> [Entry] {
  require every pick in picks { waiting.has(pick.id) }

  picks.map(pick => Entry { party: waiting[pick.id], team: pick.team })
}

// Everyone in the plan is waiting, and it keeps every rule at this moment.
pub spec fn is_fair_now(plan: Plan, lobby: Lobby) -> Bool {
  (every pick in plan.picks { lobby.waiting.has(pick.id) })
    and is_fair(lineup(plan.picks, lobby.waiting), plan.mode, plan.server, lobby.policy, lobby.now)
}

pub fn Lobby.new(now: Seconds, design: Design) -> Lobby {
  claim result.now == now and result.policy == Policy(design)
  claim result.waiting.is_empty() and result.playing.is_empty()

  Lobby { now, policy: Policy(design) }
}

pub fn Lobby.change(edit self, change: Change) {
  claim is_changed_by(change, old @policy, @policy)

  // It moves nobody, and stops no match.
  claim identical(self, Lobby { ..old self, policy: @policy })

  @policy.apply(change)
}

// Gives the party its id, which is returned, and starts its wait.
pub fn Lobby.join(edit self, take party: Party) -> Int {
  claim @waiting.get(result) == Party { ..party, id: result, joined_at: @now }
  claim every id, other in old @waiting { @waiting.get(id) == other }
  claim @waiting.keys() == (old @waiting).keys() + [result]

  // They get one place. With a second id, the same people could be in two matches.
  claim result == old @next_id and @next_id == result + 1
  claim every id, _ in @waiting { id == result or (old @waiting).has(id) }

  id = @next_id
  @waiting[id] = Party { ..party, id, joined_at: @now }
  @next_id += 1
  id
}

// Whether that party is waiting or playing.
pub fn Lobby.has(self, id: Int) -> Bool {
  claim result == (@waiting.has(id) or any _, matchup in @playing { matchup.has(id) })

  @waiting.has(id) or @playing.any((_, matchup) => matchup.has(id))
}

// Starts a new wait for a party that has been here before, behind everyone who's waiting. It keeps
// its id, so the rules above are about the people and not just one of their waits. Returns false
// if they haven't left yet.
pub fn Lobby.rejoin(edit self, party: Party) -> Bool {
  proved require party.id < @next_id
  claim result == not (old self).has(party.id)
  claim if not result { identical(self, old self) }
  claim if result {
    @waiting.get(party.id) == Party { ..party, joined_at: @now }
      and @waiting.keys() == (old @waiting).keys() + [party.id]
  }

  // Nobody else comes back with them, and nothing else changes.
  claim every id, _ in @waiting { id == party.id or (old @waiting).has(id) }
  claim every id, other in old @waiting { @waiting.get(id) == other }
  claim identical(self, Lobby { ..old self, waiting: @waiting })

  if @has(party.id) { return false }
  @waiting[party.id] = Party { ..party, joined_at: @now }
  true
}

// Returns the new match's number, or none if the plan is unfair or names a party that isn't
// waiting.
pub fn Lobby.start(edit self, plan: Plan) -> Int? {
  claim (result is not none) == is_fair_now(plan, old self)
  claim if result is none { identical(self, old self) }
  claim if result is some(number) { @playing.has(number) and not (old @playing).has(number) }

  // The match is the one that was planned.
  claim if result is some(number) {
    @playing[number].mode == plan.mode
      and @playing[number].server == plan.server
      and @playing[number].entries == lineup(plan.picks, old @waiting)
  }

  // It's the only one that starts.
  claim every number, _ in @playing { result == number or (old @playing).has(number) }

  // Nobody is dropped from the queue without being given their match.
  claim if result is some(number) {
    every id, _ in old @waiting { @waiting.has(id) or @playing[number].has(id) }
  }

  entries = try entries_for(plan.picks, @waiting)
  matchup = try fairness.form(entries, plan.mode, plan.server, @policy, @now)
  number = @next_number
  @waiting.retain((id, _) => not matchup.has(id))
  @playing[number] = matchup
  @next_number = number_after(number)
  number
}

// This stands alone, so that the claim on `form_matches` can allow its overflow. Listing
// `Lobby.start` there instead would allow every panic that's written in it.
fn number_after(number: Int) -> Int { number + 1 }

fn entries_for(picks: [Pick], waiting: Map<Int, Party>) -> List<Entry>? {
  proved require every id, party in waiting { party.id == id }
  claim (result is not none) == every pick in picks { waiting.has(pick.id) }
  claim if result is some(found) { found == lineup(picks, waiting) }
  claim if result is some(found) {
    every entry in found { waiting.get(entry.party.id) == entry.party }
  }

  var entries = List<Entry>()
  for pick in picks {
    entries.push(Entry { party: try waiting.get(pick.id), team: pick.team })
  }

  entries
}

// Removes and returns the parties that have run out of patience.
pub fn Lobby.drop_impatient(edit self) -> List<Party> {
  claim every id, party in old @waiting {
    @waiting.has(id) == (@now - party.joined_at < party.patience)
  }

  claim result == (old @waiting).values().filter(party => not @waiting.has(party.id))

  now = @now
  gone = @waiting.values().filter(party => party.waited(now) >= party.patience)
  @waiting.retain((_, party) => party.waited(now) < party.patience)
  gone
}

pub fn Lobby.pass_time(edit self, seconds: Seconds) {
  require seconds >= 0
  claim @now == old @now + seconds and identical(@waiting, old @waiting)

  now = @now + seconds
  @now = now
  @playing.retain((_, matchup) => now < matchup.formed_at + match_length)
}

pub fn Lobby.players_waiting(self) -> Int { @waiting.values().sum(party => party.size()) }

pub fn Lobby.players_in_matches(self) -> Int {
  @playing.values().sum(matchup => 2 * matchup.team_size())
}
